// Where cells lie in the plane. Its unit is the triangle's side, and its origin is the middle of
// the chamber, or a wedge's tip.
import math { pi }
import ./vector { Edge, Vector, polar }
import ../rules/cell { Cell, Corner }
import ../rules/mirror { Mirror }

const triangle_height = 0.75.sqrt()

// This gives a square about the same room as a triangle.
pub const square_side = 0.72

// A wedge has no end, so it's cut off far outside any screen.
const wedge_length = 40.0

// A cell's corners, in an order that its reflections share.
pub fn corners(cell: Cell) -> List<Vector> {
  match cell {
    :wedge(wedge) => [Vector {}, spoke_end(wedge.a, wedge.petals), spoke_end(wedge.b, wedge.petals)]
    :square(square) => [
      grid_point(square.a, square.d),
      grid_point(square.a, square.b),
      grid_point(square.c, square.b),
      grid_point(square.c, square.d),
    ]
    :triangle(triangle) => [triangle.b, triangle.c, triangle.a].map(corner_point)
  }
}

fn spoke_end(spoke: Int, petals: Int) -> Vector {
  polar((F64(spoke) - 0.5) * pi / F64(petals), wedge_length)
}

fn grid_point(column: Int, row: Int) -> Vector {
  Vector { x: F64(column) - 0.5, y: F64(row) - 0.5 } * square_side
}

fn corner_point(corner: Corner) -> Vector {
  (x, y) = (F64(corner.x), F64(corner.y))
  Vector { x: 0.5 - x - y / 2.0, y: (1.0 / 3.0 - y) * triangle_height }
}

// Where one of a cell's mirrors stands. The chamber's own face inward.
pub fn mirror_edge(cell: Cell, mirror: Mirror) -> Edge {
  points = corners(cell)
  index = if cell is :wedge(_) and mirror == :b { 2 } else { Int(mirror) }
  Edge { from: points[index], to: points[(index + 1) % points.size] }
}

// Takes the chamber onto one of its reflections. The fields are those of a canvas's transform.
pub data Placement { x_axis: Vector, y_axis: Vector, origin: Vector }

// Three corners are enough to fix where everything else goes.
pub fn Placement.new(chamber: Cell, cell: Cell) -> Placement {
  (from, to) = (corners(chamber), corners(cell))
  (u, v) = (from[1] - from[0], from[2] - from[0])
  (placed_u, placed_v) = (to[1] - to[0], to[2] - to[0])
  x_axis = (placed_u * v.y - placed_v * u.y) / u.cross(v)
  y_axis = (placed_v * u.x - placed_u * v.x) / u.cross(v)
  Placement { x_axis, y_axis, origin: to[0] - x_axis * from[0].x - y_axis * from[0].y }
}

pub fn Placement.place(self, point: Vector) -> Vector {
  @origin + @x_axis * point.x + @y_axis * point.y
}

// The sides of a convex outline, all facing inward, whichever way round its corners go.
pub fn sides(outline: [Vector]) -> List<Edge> {
  is_clockwise = (outline[1] - outline[0]).cross(outline[2] - outline[0]) > 0.0
  List.filled_by(outline.size, i => {
    (one, next) = (outline[i], outline[(i + 1) % outline.size])
    if is_clockwise { Edge { from: one, to: next } } else { Edge { from: next, to: one } }
  })
}
