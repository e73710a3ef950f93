// A canvas that's drawn on in the plane's units.
import browser
import math { tau }
import ../geometry/layout { Reflection, Viewport }
import ../geometry/plane { Placement }
import ../geometry/vector { Vector }

pub data Sheet { context: CanvasRenderingContext2D }

pub fn Sheet.on(canvas: HTMLCanvasElement) -> Sheet {
  Sheet { context: canvas.get_context("2d") else panic("a new canvas has a 2D context") }
}

pub fn Sheet.offscreen() -> Sheet { Sheet.on(document.create_element("canvas")) }

// Wipes the sheet, and gives it `density` pixels across each of the viewport's.
pub fn Sheet.reset(self, viewport: Viewport, density: F64) {
  canvas = @context.canvas
  width = (viewport.width * density).round().to_int_clamped(1)
  height = (viewport.height * density).round().to_int_clamped(1)
  if canvas.width != width or canvas.height != height {
    canvas.width = width
    canvas.height = height
  }

  @context.reset_transform()
  @context.clear_rect(0, 0, width, height)
  scale = viewport.scale() * density
  @context.set_transform(scale, 0, 0, scale, F64(width) / 2.0, F64(height) / 2.0)
  @context.line_cap = :round
  @context.line_join = :round
}

// Whether it still has all that's been painted since it was reset. A browser that wipes a canvas
// also forgets its settings. One that can't say whether a context is lost is judged by those alone.
pub fn Sheet.is_intact(self) -> Bool {
  is_lost = @context.is_context_lost() catch _ { false }
  not is_lost and @context.line_cap == :round
}

// Until the context is restored, what's drawn in the chamber lands in a reflection. A wide line is
// cut off at the mirrors. Its other half belongs to the next cell, which may be late.
pub fn Sheet.enter(self, reflection: Reflection) {
  @begin_path(reflection.outline)
  @context.clip()
  Placement { x_axis, y_axis, origin } = reflection.placement
  @context.transform(x_axis.x, x_axis.y, y_axis.x, y_axis.y, origin.x, origin.y)
}

pub fn Sheet.begin_path(self, points: [Vector]) {
  @context.begin_path()
  @extend_path(points)
}

pub fn Sheet.extend_path(self, points: [Vector]) {
  first = points.first() else return
  @context.move_to(first.x, first.y)
  for point in points[1..] { @context.line_to(point.x, point.y) }
}

pub fn Sheet.stroke(self, color: Str, width: F64) {
  @context.stroke_style = color
  @context.line_width = width
  @context.stroke()
}

pub fn Sheet.fill_circle(self, center: Vector, radius: F64) {
  @context.begin_path()
  @context.arc(center.x, center.y, radius, 0, tau)
  @context.fill()
}

// Stretches another sheet over all of this one.
pub fn Sheet.cover_with(self, other: Sheet, opacity: F64, blend: GlobalCompositeOperation) {
  @context.save()
  @context.reset_transform()
  @context.global_alpha = opacity
  @context.global_composite_operation = blend
  @context.draw_image(other.context.canvas, 0, 0, @context.canvas.width, @context.canvas.height)
  @context.restore()
}

pub fn Sheet.flood(self, color: Str) {
  @context.save()
  @context.reset_transform()
  @context.fill_style = color
  @context.fill_rect(0, 0, @context.canvas.width, @context.canvas.height)
  @context.restore()
}
