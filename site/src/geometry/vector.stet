// A point or a step in the plane, with y pointing down as it does on a screen.
pub data Vector { x: F64 = 0.0, y: F64 = 0.0 }
pub Vector is vector

// The point at an angle that's measured clockwise from straight up.
pub fn polar(angle: F64, radius: F64) -> Vector {
  Vector { x: angle.sin() * radius, y: -angle.cos() * radius }
}

pub fn Vector.length(self) -> F64 { (@x * @x + @y * @y).sqrt() }

pub fn Vector.cross(self, other: Vector) -> F64 { @x * other.y - @y * other.x }

pub fn Vector.toward(self, other: Vector, share: F64) -> Vector { self + (other - self) * share }

// A straight edge. Its inner side is on the right of someone who walks from `from` to `to`.
pub data Edge { from: Vector, to: Vector }

// The step of length 1 that leads straight in from the edge.
pub fn Edge.inward(self) -> Vector {
  along = @to - @from
  Vector { x: -along.y, y: along.x } / along.length()
}

// How far a point is inside the edge's line. It's negative outside.
pub fn Edge.depth(self, point: Vector) -> F64 {
  along = @to - @from
  along.cross(point - @from) / along.length()
}

pub fn Edge.reflect(self, point: Vector) -> Vector { point - @inward() * (2.0 * @depth(point)) }
