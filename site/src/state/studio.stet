// The pattern that's being made, and the ways to change it.
import ./playback
import ../geometry/dab
import ../geometry/layout { Layout, Viewport, Zoom }
import ../geometry/vector { Vector }
import ../pattern { Pattern }
import ../rules/cell { Shape }
import ../rules/drawing { Brush, Ink, Mark, Pen, Touch }
import ../rules/mirror { Delay, Mirror, Tint }

pub var pattern = Pattern {}
pub var pen = Pen {}
var stage_size = (960.0, 800.0)

// Each of these is a live value of its own, so that a new mark doesn't lay the cells out again.
pub live shape = @pattern.shape
pub live glazing = @pattern.glazing
pub live viewport = Viewport { width: @stage_size.0, height: @stage_size.1, zoom: @pattern.zoom }
pub live cells = Layout(@shape, @glazing, @viewport)

pub fn resize(width: F64, height: F64) { @stage_size = (max(width, 1.0), max(height, 1.0)) }

pub fn set_shape(shape: Shape) { @pattern.shape = shape }

pub fn set_zoom(zoom: Zoom) { @pattern.zoom = zoom }

pub fn set_delay(mirror: Mirror, delay: Delay) { @pattern.glazing.glass(mirror).delay = delay }

pub fn set_tint(mirror: Mirror, tint: Tint) { @pattern.glazing.glass(mirror).tint = tint }

pub fn set_ink(ink: Ink) { @pen.ink = ink }

pub fn set_brush(brush: Brush) { @pen.brush = brush }

pub fn add_mark(point: Vector, touch: Touch) {
  frame = playback.record()
  @pattern.drawing.add(Mark {
    x: dab.coordinate(point.x),
    y: dab.coordinate(point.y),
    frame,
    touch,
    pen: @pen,
  })
}
