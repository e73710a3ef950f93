// Which guides show over the pattern.
import ./studio
import ../geometry/vector { Vector }
import ../paint/guides { Guides }

var shows_mirrors = true
var shows_delays = false
var pointer: Vector? = none

pub live shown = Guides {
  glazing: studio.glazing,
  shows_mirrors: @shows_mirrors,
  shows_delays: @shows_delays,
  traced: if @shows_delays and @pointer is some(point) {
    studio.cells.reflection_at(point)
  } else {
    none
  },
}

pub fn toggle_mirrors() { @shows_mirrors = not @shows_mirrors }

pub fn toggle_delays() { @shows_delays = not @shows_delays }

pub fn point(event: PointerEvent) { @pointer = studio.viewport.to_plane(event.x, event.y) }

// A finger leaves as soon as it's lifted, so its route stays to be read.
pub fn leave(event: PointerEvent) {
  if not event.touch { @pointer = none }
}
