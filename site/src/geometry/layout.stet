// The reflections that a screen of some size shows.
import ./plane { Placement }
import ./vector { Vector }
import ../rules/cell { Cell, Shape }
import ../rules/mirror { Glazing, Mirror }
import ../rules/tiling { Reach, Route }

// The size of the cells, in percent.
pub type Zoom = Int where 40 <= it <= 200

// The part of the plane that shows. The width and the height are in CSS pixels.
pub data Viewport { width: F64, height: F64, zoom: Zoom = 100 } where width >= 1.0 and height >= 1.0

// Pixels to a unit of the plane. It follows the shorter side, unless that would fill a long, thin
// window with thousands of cells. A phone has fewer cells, to leave room for a finger.
pub fn Viewport.scale(self) -> F64 {
  side = max(min(@width, @height), max(@width, @height) / 2.5)
  max(side / 4.0, min(side / 2.6, 150.0)) * F64(@zoom) / 100.0
}

pub fn Viewport.to_plane(self, x: F64, y: F64) -> Vector {
  Vector { x: x - @width / 2.0, y: y - @height / 2.0 } / @scale()
}

fn Viewport.outline(self) -> List<Vector> {
  [@to_plane(0.0, 0.0), @to_plane(@width, 0.0), @to_plane(@width, @height), @to_plane(0.0, @height)]
}

// No grid's lines are closer together than the square's, and the origin is under a line from the
// grid's middle.
fn Viewport.reach(self) -> Reach {
  lines = @to_plane(0.0, 0.0).length() / plane.square_side
  lines.ceil().to_int_clamped(0, 999) + 1
}

pub data Reflection { cell: Cell, route: Route, outline: List<Vector>, placement: Placement }

pub fn Reflection.has(self, point: Vector) -> Bool {
  plane.sides(@outline).all(side => side.depth(point) >= 0.0)
}

// The chamber is the first of the reflections.
pub type Layout {
  pub readonly shape: Shape,
  pub readonly glazing: Glazing,
  pub readonly viewport: Viewport,
  pub readonly reflections: List<Reflection>,
}
  // No place has two copies.
  claim every i, one in @reflections {
    every j, other in @reflections { i == j or not one.cell.coincides_with(other.cell) }
  }
  // Each copy has the best route to its own cell, with that route's delay and tint.
  claim every it in @reflections { it.route.is_best_to(it.cell, @shape, @glazing) }
  // It's cut to that cell's outline, and placed there.
  claim every it in @reflections {
    identical(it.outline, plane.corners(it.cell))
      and identical(it.placement, Placement(@shape.chamber(), it.cell))
  }

pub fn Layout.new(shape: Shape, glazing: Glazing, viewport: Viewport) -> Layout {
  claim result.shape == shape and result.glazing == glazing and identical(result.viewport, viewport)

  // A cell that any route ends in is left out only if it's out of reach or off the screen.
  claim every bounces: List<Mirror> {
    cell = tiling.end_of(bounces, shape)
    if tiling.is_within(cell, viewport.reach())
        and overlap(plane.corners(cell), viewport.outline()) {
      any it in result.reflections { it.cell == cell }
    }
  }

  screen = viewport.outline()
  var reflections = List<Reflection>()
  routes = tiling.tile(shape, glazing, viewport.reach())
  for cell, route in routes {
    invariant every it in reflections { routes.get(it.cell) == it.route and not _rest.has(it.cell) }
    invariant every i, one in reflections {
      every j, other in reflections { i == j or one.cell != other.cell }
    }

    invariant every it in reflections {
      identical(it.outline, plane.corners(it.cell))
        and identical(it.placement, Placement(shape.chamber(), it.cell))
    }

    invariant every done, _ in routes {
      if not _rest.has(done) and overlap(plane.corners(done), screen) {
        any it in reflections { it.cell == done }
      }
    }

    outline = plane.corners(cell)
    if not overlap(outline, screen) { continue }
    reflections.push(Reflection {
      cell,
      route,
      outline,
      placement: Placement(shape.chamber(), cell),
    })
  }

  Layout { shape, glazing, viewport, reflections }
}

// Two convex outlines are apart just if one of them has a side that the other is wholly outside.
fn overlap(one: [Vector], other: [Vector]) -> Bool {
  not is_outside(one, other) and not is_outside(other, one)
}

fn is_outside(points: [Vector], outline: [Vector]) -> Bool {
  plane.sides(outline).any(side => points.all(point => side.depth(point) <= 0.0))
}

pub fn Layout.delays(self) -> List<Size> { @reflections.map(reflection => reflection.route.delay) }

pub fn Layout.reflection_at(self, point: Vector) -> read Reflection? {
  @reflections.first_where(reflection => reflection.has(point))
}
