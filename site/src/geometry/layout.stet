// The reflections that a screen of some size shows.
import ./plane { Placement }
import ./vector { Vector }
import ../rules/cell { Cell, Shape }
import ../rules/mirror { Glazing }
import ../rules/tiling { Reach, Route }

// The size of the cells, in percent.
pub type Zoom = Int where 40 <= it <= 200

// The part of the plane that shows. The width and the height are in CSS pixels.
pub data Viewport { width: F64, height: F64, zoom: Zoom = 100 } where width >= 1.0 and height >= 1.0

// Pixels to a unit of the plane. It follows the shorter side, unless that would fill a long, thin
// window with thousands of cells. A phone has fewer cells, to leave room for a finger.
pub fn Viewport.scale(self) -> F64 {
  side = max(min(@width, @height), max(@width, @height) / 2.5)
  max(side / 4.0, min(side / 2.6, 150.0)) * F64(@zoom) / 100.0
}

pub fn Viewport.to_plane(self, x: F64, y: F64) -> Vector {
  Vector { x: x - @width / 2.0, y: y - @height / 2.0 } / @scale()
}

pub fn Viewport.to_screen(self, point: Vector) -> Vector {
  point * @scale() + Vector { x: @width / 2.0, y: @height / 2.0 }
}

fn Viewport.outline(self) -> List<Vector> {
  [@to_plane(0.0, 0.0), @to_plane(@width, 0.0), @to_plane(@width, @height), @to_plane(0.0, @height)]
}

// No grid's lines are closer together than the square's, and the origin is under a line from the
// grid's middle.
fn Viewport.reach(self) -> Reach {
  lines = @to_plane(0.0, 0.0).length() / plane.square_side
  lines.ceil().to_int_clamped(0, 999) + 1
}

pub data Reflection { cell: Cell, route: Route, outline: List<Vector>, placement: Placement }

pub fn Reflection.has(self, point: Vector) -> Bool {
  plane.sides(@outline).all(side => side.depth(point) >= 0.0)
}

// The chamber is the first of the reflections.
pub data Layout { shape: Shape, viewport: Viewport, reflections: List<Reflection> }

pub fn Layout.new(shape: Shape, glazing: Glazing, viewport: Viewport) -> Layout {
  screen = viewport.outline()
  var reflections = List<Reflection>()
  for cell, route in tiling.tile(shape, glazing, viewport.reach()) {
    outline = plane.corners(cell)
    if is_outside(outline, screen) or is_outside(screen, outline) { continue }
    reflections.push(Reflection {
      cell,
      route,
      outline,
      placement: Placement(shape.chamber(), cell),
    })
  }

  Layout { shape, viewport, reflections }
}

// Two convex outlines are apart just if one of them has a side that the other is wholly outside.
fn is_outside(points: [Vector], outline: [Vector]) -> Bool {
  plane.sides(outline).any(side => points.all(point => side.depth(point) <= 0.0))
}

// A wedge has no middle, so its center is a spot that's well out from the tip, but on the screen.
pub fn Layout.center_of(self, placement: Placement) -> Vector {
  if @shape is not :wedge(_) { return placement.origin }
  radius = 0.31 * min(@viewport.width, @viewport.height) / @viewport.scale()
  placement.place(Vector { y: -radius })
}

pub fn Layout.delays(self) -> List<Size> { @reflections.map(reflection => reflection.route.delay) }

pub fn Layout.reflection_at(self, point: Vector) -> read Reflection? {
  @reflections.first_where(reflection => reflection.has(point))
}
