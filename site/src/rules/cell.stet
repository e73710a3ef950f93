// A cell is the chamber that the person draws in, or one of its reflections. Each is described by
// where its mirrors or corners are, in whole numbers, so that two routes to the same cell give
// exactly the same value.
import ./mirror { Mirror }

// A wedge makes a flower, and each of its petals is two cells.
pub type Petals = Int where 2 <= it <= 16

pub type Shape = wedge(Petals) | square | triangle

pub type Cell = wedge(Wedge) | square(Square) | triangle(Triangle)

// Mirrors A and B lie along two of the spokes that divide the circle, which are numbered clockwise.
pub data Wedge { petals: Petals, a: Int, b: Int }

// Mirrors A and C lie along two columns of a grid, and B and D along two rows.
pub data Square { a: Int, b: Int, c: Int, d: Int }

// Each corner is named for the mirror that it faces.
pub data Triangle { a: Corner, b: Corner, c: Corner }

// A point of a grid whose axes are 60 degrees apart.
pub data Corner { x: Int, y: Int }

pub fn Shape.mirrors(self) -> List<Mirror> {
  match self {
    :wedge(_) => [:a, :b]
    :triangle => [:a, :b, :c]
    :square => [:a, :b, :c, :d]
  }
}

pub fn Shape.chamber(self) -> Cell {
  claim result.is_sound()

  match self {
    :wedge(petals) => :wedge(Wedge { petals, a: 0, b: 1 })
    :square => :square(Square { a: 0, b: 0, c: 1, d: 1 })
    :triangle => :triangle(Triangle {
      a: Corner { x: 0, y: 0 },
      b: Corner { x: 1, y: 0 },
      c: Corner { x: 0, y: 1 },
    })
  }
}

// The cell that's seen in one of this cell's mirrors. A mirror that it hasn't got leads nowhere.
pub fn Cell.across(self, mirror: Mirror) -> Cell {
  claim if @is_sound() { result.is_sound() }

  match self {
    :wedge(wedge) => :wedge(wedge.across(mirror))
    :square(square) => :square(square.across(mirror))
    :triangle(triangle) => :triangle(triangle.across(mirror))
  }
}

fn Wedge.across(self, mirror: Mirror) -> Wedge {
  match mirror {
    :a => Wedge { ..self, b: @wrapped(2 * @a - @b) }
    :b => Wedge { ..self, a: @wrapped(2 * @b - @a) }
    :c | :d => self
  }
}

// Brings back a spoke's number that has gone past either end.
fn Wedge.wrapped(self, spoke: Int) -> Int {
  spokes = 2 * @petals
  if spoke < 0 { spoke + spokes } else if spoke >= spokes { spoke - spokes } else { spoke }
}

fn Square.across(self, mirror: Mirror) -> Square {
  match mirror {
    :a => Square { ..self, c: 2 * @a - @c }
    :b => Square { ..self, d: 2 * @b - @d }
    :c => Square { ..self, a: 2 * @c - @a }
    :d => Square { ..self, b: 2 * @d - @b }
  }
}

fn Triangle.across(self, mirror: Mirror) -> Triangle {
  match mirror {
    :a => Triangle { ..self, a: @a.flipped_over(@b, @c) }
    :b => Triangle { ..self, b: @b.flipped_over(@c, @a) }
    :c => Triangle { ..self, c: @c.flipped_over(@a, @b) }
    :d => self
  }
}

fn Corner.flipped_over(self, one: Corner, other: Corner) -> Corner {
  Corner { x: one.x + other.x - @x, y: one.y + other.y - @y }
}

// A sound cell is one tile of its grid, turned the one way that reflections can turn it there: each
// line or corner of the grid only ever plays one part.
pub spec fn Cell.is_sound(self) -> Bool {
  match self {
    :wedge(Wedge { petals, a, b }) => 0 <= a < 2 * petals
      and 0 <= b < 2 * petals
      and a % 2 == 0
      and (are_adjacent(a, b) or (a == 0 and b == 2 * petals - 1))
    :square(Square { a, b, c, d }) =>
      are_adjacent(a, c) and are_adjacent(b, d) and a % 2 == 0 and b % 2 == 0
    :triangle(Triangle { a, b, c }) =>
      a.leads_to(b) and b.leads_to(c) and c.leads_to(a) and (a.x - a.y) % 3 == 0
  }
}

spec fn are_adjacent(one: Int, other: Int) -> Bool { one - other == 1 or other - one == 1 }

// A sound triangle's sides run from A to B to C in these three directions, which are 120 degrees
// apart and all one unit long.
spec fn Corner.leads_to(self, next: Corner) -> Bool {
  (x, y) = (next.x - @x, next.y - @y)
  (x == 1 and y == 0) or (x == -1 and y == 1) or (x == 0 and y == -1)
}

// Whether two cells cover the same ground, however each is turned.
pub spec fn Cell.coincides_with(self, other: Cell) -> Bool {
  match (self, other) {
    (:wedge(one), :wedge(two)) => one.petals == two.petals and same_pair(one.a, one.b, two.a, two.b)
    (:square(one), :square(two)) =>
      same_pair(one.a, one.c, two.a, two.c) and same_pair(one.b, one.d, two.b, two.d)
    (:triangle(one), :triangle(two)) => two.has(one.a) and two.has(one.b) and two.has(one.c)
    else => false
  }
}

spec fn same_pair(a: Int, b: Int, c: Int, d: Int) -> Bool {
  (a == c and b == d) or (a == d and b == c)
}

spec fn Triangle.has(self, corner: Corner) -> Bool { corner == @a or corner == @b or corner == @c }

// Routes that end in the same place agree on which way round the picture is there. Without this, a
// kaleidoscope has seams.
pub proof fn one_cell_to_a_place(one: Cell, other: Cell) {
  require one.is_sound() and other.is_sound()
  claim one.coincides_with(other) == (one == other)
}

// Whether two cells have one of their mirrors in the same place.
spec fn Cell.shares(self, mirror: Mirror, other: Cell) -> Bool {
  match (self, other, mirror) {
    (:wedge(one), :wedge(two), :a) => one.petals == two.petals and one.a == two.a
    (:wedge(one), :wedge(two), :b) => one.petals == two.petals and one.b == two.b
    (:square(one), :square(two), :a) => one.a == two.a and one.b == two.b and one.d == two.d
    (:square(one), :square(two), :b) => one.b == two.b and one.a == two.a and one.c == two.c
    (:square(one), :square(two), :c) => one.c == two.c and one.b == two.b and one.d == two.d
    (:square(one), :square(two), :d) => one.d == two.d and one.a == two.a and one.c == two.c
    (:triangle(one), :triangle(two), :a) => one.b == two.b and one.c == two.c
    (:triangle(one), :triangle(two), :b) => one.c == two.c and one.a == two.a
    (:triangle(one), :triangle(two), :c) => one.a == two.a and one.b == two.b
    else => false
  }
}

// A bounce gives the one other cell that stands against the same mirror.
pub proof fn a_bounce_is_a_reflection(cell: Cell, mirror: Mirror, other: Cell) {
  require cell.is_sound() and other.is_sound() and other != cell
  claim cell.shares(mirror, other) == (cell.across(mirror) == other)
}
