// The clock. It stops once every copy has caught up, so a replay skips the time spent thinking.
import ./hand
import ./studio
import ../paint/scene { Scene }
import ../rules/drawing { Frame, max_frame }
import ../rules/mirror { frames_per_second }

// A hidden tab gets no frames, so a longer gap than this counts as this.
const longest_gap_ms = 100.0

// A change to the mirrors is shown off on this much of the end of the drawing.
const preview_frames = 4 * frames_per_second

// A loop rests on the finished pattern for this long.
const loop_rest = 2s

// The page opens with the ripple under way, so that its first picture isn't empty.
const opening_frame = 70

// A playhead here stays on the last frame, even if a larger stage brings slower cells into view.
const past_the_end = Int.max_value()

var playhead = if wants_stillness() { past_the_end } else { opening_frame }
var is_paused = false
pub var is_looping = false

pub live last_frame = scene.final_frame(studio.pattern.drawing, studio.cells)
pub live frame = min(@playhead, @last_frame)
pub live is_playing = not @is_paused and (@frame < @last_frame or @is_resting)
live is_resting = @is_looping and @frame == @last_frame and @last_frame > 0

pub live current_scene = Scene {
  layout: studio.cells,
  drawing: studio.pattern.drawing,
  frame: @frame,
}

// The clock never stops by itself, or rests in a loop, while a copy is still behind.
tested claim if not @is_paused and (not @is_playing or @is_resting) {
  studio.cells.reflections.all(
    it => @current_scene.count_shown(it) == studio.pattern.drawing.marks.size
  )
}

// Gives the frame for a mark that's being drawn now. In the middle of a replay, the clock skips to
// the end of the drawing, so that marks stay in order.
pub fn record() -> Frame {
  play_from(max(@frame, studio.pattern.drawing.last_frame()))
  min(@playhead, max_frame)
}

pub fn replay() { play_from(0) }

pub fn introduce() { play_unasked(0) }

pub fn preview() {
  play_unasked(max(studio.pattern.drawing.last_frame() - preview_frames, 0))
}

// Someone who wants less motion sees only the replays that they ask for.
fn play_unasked(start: Int) {
  play_from(if wants_stillness() { past_the_end } else { start })
}

fn wants_stillness() -> Bool { Window.matches_media("(prefers-reduced-motion: reduce)") }

pub fn skip_to_end() { play_from(@last_frame) }

fn play_from(start: Int) {
  @playhead = start
  @is_paused = false
}

pub fn play_or_pause() {
  if @is_playing {
    @is_paused = true
  } else if @frame < @last_frame {
    play_from(@frame)
  } else {
    replay()
  }
}

// Looking at one frame pauses the clock, unless it's the last.
pub fn seek(target: Int) {
  @playhead = target.clamp(0, @last_frame)
  @is_paused = @playhead < @last_frame
}

pub fn toggle_loop() { @is_looping = not @is_looping }

// However the last frame was reached, only a replay or a new mark leaves it.
task stay_finished {
  run while not @is_paused and @last_frame <= @playhead < past_the_end

  @playhead = past_the_end
}

task start_again {
  run while @is_playing and @is_resting and not hand.is_drawing

  await sleep(loop_rest)
  replay()
}

task run_clock {
  run while @is_playing and not @is_resting

  var before = await Window.next_frame()

  // Starting from a half keeps a 60 Hz screen's jitter from skipping and doubling frames.
  var frames_due = 0.5
  loop {
    now = await Window.next_frame()
    frames_due += min(now - before, longest_gap_ms) * F64(frames_per_second) / 1000.0
    before = now
    @playhead = @frame + frames_due.floor().to_int_clamped()
    frames_due -= frames_due.floor()
  }
}
