// The clock. It stops once every copy has caught up, so a replay skips the time spent thinking.
import ./studio
import ../paint/scene
import ../rules/drawing { Frame }
import ../rules/mirror { frames_per_second }

// A hidden tab gets no frames, so a longer gap than this counts as this.
const longest_gap_ms = 100.0

// A change to the mirrors is shown off on this much of the end of the drawing.
const preview_frames = 4 * frames_per_second

var playhead = 0

pub live last_frame = scene.final_frame(studio.pattern.drawing, studio.cells)
pub live frame = min(@playhead, @last_frame)
pub live is_playing = @frame < @last_frame

// Gives the frame for a mark that's being drawn now.
pub fn record() -> Frame {
  @playhead = max(@frame, studio.pattern.drawing.last_frame())
  @playhead
}

pub fn preview() {
  @playhead = max(studio.pattern.drawing.last_frame() - preview_frames, 0)
}

task run_clock {
  run while @is_playing

  var before = await Window.next_frame()

  // Starting from a half keeps a 60 Hz screen's jitter from skipping and doubling frames.
  var frames_due = 0.5
  loop {
    now = await Window.next_frame()
    frames_due += min(now - before, longest_gap_ms) * F64(frames_per_second) / 1000.0
    before = now
    @playhead = @frame + frames_due.floor().to_int_clamped()
    frames_due -= frames_due.floor()
  }
}
