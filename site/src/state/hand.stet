// Turns the pointer's events on the stage into strokes.
import ./studio
import ../geometry/vector { Vector }

// A move of fewer pixels than this is a tremor, and makes no mark.
const least_step = 3.0

// The pointer that's drawing, and where it made its last mark. Any other pointer is ignored.
data Stroke { pointer: Int, tip: Vector, stage_size: (F64, F64) }

var stroke: Stroke? = none

pub live is_drawing = @stroke is not none

pub fn press(event: PointerEvent) {
  // A pointer that comes down twice was lifted unheard, so it starts afresh.
  release(event)
  if event.button != 0 or @is_drawing or studio.pattern.drawing.is_full() { return }
  studio.begin_stroke()
  tip = studio.viewport.to_plane(event.x, event.y)
  @stroke = Stroke { pointer: event.id, tip, stage_size: (event.width, event.height) }
  studio.add_mark(tip, :down)
}

pub fn move(event: PointerEvent) {
  Stroke { pointer, tip, stage_size } = @stroke else return

  // The pattern has moved under the pen, which would drag a line across it.
  if (event.width, event.height) != stage_size { return lift() }
  point = studio.viewport.to_plane(event.x, event.y)
  if event.id != pointer or (point - tip).length() * studio.viewport.scale() < least_step { return }
  @stroke = Stroke { pointer, tip: point, stage_size }
  studio.add_mark(point, :move)
}

pub fn release(event: PointerEvent) {
  if @stroke?.pointer == event.id { lift() }
}

// A canceled touch has no position, so a stroke always ends at its last mark.
pub fn lift() {
  tip = @stroke?.tip else return
  @stroke = none
  studio.add_mark(tip, :up)
}

// A button that's let go in another window may never be reported.
task lift_on_leaving {
  loop {
    await Window.wait_for(["blur", "visibilitychange"])
    lift()
  }
}
