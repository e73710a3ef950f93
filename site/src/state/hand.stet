// Turns the pointer's events on the stage into strokes.
import browser
import ./overlay
import ./studio
import ../geometry/vector { Vector }

// A move of fewer pixels than this is a tremor, and makes no mark.
const least_step = 3.0

// While delays are showing, a finger only traces routes until it has gone this many pixels.
const least_drag = 10.0

// The pointer that's down, and where it made its last mark. Any other pointer is ignored.
data Stroke {
  pointer: Int,
  tip: Vector,
  stage_size: (F64, F64),
  // The pixel where a finger came down, if it has made no mark yet.
  held_at: Vector? = none,
}

var stroke: Stroke? = none

pub live is_drawing = @stroke is some(current) and current.held_at is none

pub fn press(event: PointerEvent) {
  // A pointer that comes down twice was lifted unheard, so it starts afresh.
  release(event)
  if event.button != 0 or @stroke is not none or studio.pattern.drawing.is_full() { return }
  tip = studio.viewport.to_plane(event.x, event.y)
  pressed = Stroke { pointer: event.id, tip, stage_size: (event.width, event.height) }
  if event.touch and overlay.shown.shows_delays {
    @stroke = Stroke { ..pressed, held_at: Vector { x: event.x, y: event.y } }
  } else {
    begin(pressed)
  }
}

fn begin(first: Stroke) {
  studio.begin_stroke()
  @stroke = first
  studio.add_mark(first.tip, :down)
}

pub fn move(event: PointerEvent) {
  Stroke { pointer, tip, stage_size, held_at } = @stroke else return

  // The pattern has moved under the pen, which would drag a line across it.
  if (event.width, event.height) != stage_size { return lift() }
  if event.id != pointer { return }
  if not is_main_button_down(event) { return lift() }
  if held_at is some(start) {
    if (Vector { x: event.x, y: event.y } - start).length() < least_drag { return }
    begin(Stroke { pointer, tip, stage_size })
  }

  point = studio.viewport.to_plane(event.x, event.y)
  if (point - tip).length() * studio.viewport.scale() < least_step { return }
  @stroke = Stroke { pointer, tip: point, stage_size }
  studio.add_mark(point, :move)
}

// While another button is held, letting go of this one is reported only as a move.
fn is_main_button_down(event: PointerEvent) -> Bool {
  mouse = browser.event_of(event.handle)?.as<MouseEvent>() else panic("a pointer has buttons")
  (mouse.buttons & 1) == 1
}

pub fn release(event: PointerEvent) {
  if @stroke?.pointer == event.id { lift() }
}

// A canceled touch has no position, so a stroke always ends at its last mark.
pub fn lift() {
  ended = replace(edit @stroke, none) else return
  if ended.held_at is none { studio.add_mark(ended.tip, :up) }
}

// A button that's let go in another window may never be reported.
task lift_on_leaving {
  loop {
    await Window.wait_for(["blur", "visibilitychange"])
    lift()
  }
}
