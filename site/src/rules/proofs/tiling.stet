// Why the search in tiling.stet finds the best of all routes, though it looks at few of them.
part of tiling

// No list is longer than this, so it leaves no route out. It shows that no coordinate overflows.
const longest_route = 1 << 56

spec fn is_near(cell: Cell, limit: Int) -> Bool {
  match cell {
    :wedge(_) => true
    :square(square) => -limit <= square.a <= limit
      and -limit <= square.b <= limit
      and -limit <= square.c <= limit
      and -limit <= square.d <= limit
    :triangle(triangle) => is_corner_near(triangle.a, limit)
      and is_corner_near(triangle.b, limit)
      and is_corner_near(triangle.c, limit)
  }
}

spec fn is_corner_near(corner: Corner, limit: Int) -> Bool {
  -limit <= corner.x <= limit and -limit <= corner.y <= limit
}

proof fn comparing_follows_the_rule(one: Route, other: Route, glazing: Glazing) {
  require one.delay == delay_of(one.bounces, glazing)
  require other.delay == delay_of(other.bounces, glazing)
  claim one.is_better_than(other) == beats(one.bounces, other.bounces, glazing)
}

// Of two different routes, exactly one beats the other.
proof fn one_route_wins(one: [Mirror], other: [Mirror], glazing: Glazing) {
  about beats(one, other, glazing)
  claim not (beats(one, other, glazing) and beats(other, one, glazing))
  claim beats(one, other, glazing) or beats(other, one, glazing) or one == other

  if one.size == other.size { the_alphabet_decides(one, other) }
}

proof fn the_alphabet_decides(one: [Mirror], other: [Mirror]) {
  require one.size == other.size
  claim one == other or is_alphabetically_before(one, other) or is_alphabetically_before(other, one)

  if one.is_empty() { return }
  last = one.size - 1
  the_alphabet_decides(one[..last], other[..last])
}

proof fn winning_is_transitive(
  first: [Mirror],
  second: [Mirror],
  third: [Mirror],
  glazing: Glazing,
) {
  about beats(first, second, glazing), beats(second, third, glazing)
  claim if beats(first, second, glazing) and beats(second, third, glazing) {
    beats(first, third, glazing)
  }
}

proof fn a_bounce_keeps_the_winner(
  one: [Mirror],
  other: [Mirror],
  mirror: Mirror,
  glazing: Glazing,
) {
  claim beats(one + [mirror], other + [mirror], glazing) == beats(one, other, glazing)
}

// One more bounce from this cell would help none of its neighbors.
spec fn is_settled(cell: Cell, routes: Map<Cell, Route>, glazing: Glazing, reach: Reach) -> Bool {
  every mirror: Mirror { is_settled_across(cell, mirror, routes, glazing, reach) }
}

spec fn is_settled_across(
  cell: Cell,
  mirror: Mirror,
  routes: Map<Cell, Route>,
  glazing: Glazing,
  reach: Reach,
) -> Bool {
  next = cell.across(mirror)
  routes.has(cell)
    and (not is_within(next, reach)
      or (routes.has(next)
        and not beats(routes[cell].bounces + [mirror], routes[next].bounces, glazing)))
}

proof fn settled_routes_are_best(bounces: [Mirror], search: Search) {
  require bounces.size <= longest_route and search.pending.is_empty()
  claim is_no_better(bounces, search.routes, search.shape, search.glazing, search.reach)
  decreases bounces.size

  Search { shape, glazing, reach, routes, .. } = search
  last = bounces.last() else return
  earlier = bounces[..bounces.size - 1]
  from = end_of(earlier, shape)
  to = end_of(bounces, shape)
  if not is_within(to, reach) { return }

  if is_within(from, reach) {
    settled_routes_are_best(earlier, search)
    prove is_settled_across(from, last, routes, glazing, reach)
    a_bounce_keeps_the_winner(earlier, routes[from].bounces, last, glazing)
  } else {
    // The last bounce came back in through a wall. Folding the route over that wall gives a shorter
    // one to the same cell, which is no slower.
    wall = wall_passed(from, reach)
    folding_keeps_the_end(earlier, wall, shape, glazing)
    crossing_reflects(from, last, wall)
    settled_routes_are_best(folded(earlier, wall, shape), search)
    prove beats(folded(earlier, wall, shape), bounces, glazing)
  }
}

// A wall is a whole line of the grid, `at` lines from the middle. A square's are only :x and :y.
type Axis = x | y | diagonal
data Wall { axis: Axis, at: Reach, is_negative: Bool }

spec fn Wall.line(self) -> Int {
  if @is_negative { -@at } else { @at }
}

spec fn Wall.is_short_of(self, height: Int) -> Bool {
  if @is_negative { height < -@at } else { height > @at }
}

spec fn Wall.hides_corner(self, corner: Corner) -> Bool {
  @is_short_of(match @axis {
    :x => corner.x
    :y => corner.y
    :diagonal => corner.x + corner.y
  })
}

// Whether the cell is on the far side of the wall.
spec fn Wall.hides(self, cell: Cell) -> Bool {
  match (cell, @axis) {
    (:square(square), :x) => @is_short_of(square.a) or @is_short_of(square.c)
    (:square(square), :y) => @is_short_of(square.b) or @is_short_of(square.d)
    (:triangle(triangle), _) =>
      @hides_corner(triangle.a) or @hides_corner(triangle.b) or @hides_corner(triangle.c)
    else => false
  }
}

spec fn wall_passed(cell: Cell, reach: Reach) -> Wall {
  require is_near(cell, longest_route + 1) and not is_within(cell, reach)
  claim result.at == reach and result.hides(cell)

  axis: Axis = if is_past(cell, :x, reach) {
    :x
  } else if is_past(cell, :y, reach) {
    :y
  } else {
    :diagonal
  }

  Wall { axis, at: reach, is_negative: Wall { axis, at: reach, is_negative: true }.hides(cell) }
}

spec fn is_past(cell: Cell, axis: Axis, reach: Reach) -> Bool {
  Wall { axis, at: reach, is_negative: true }.hides(cell)
    or Wall { axis, at: reach, is_negative: false }.hides(cell)
}

// Whether `image` is the reflection of `corner` in the wall.
spec fn Wall.reflects_corner(self, corner: Corner, image: Corner) -> Bool {
  line = @line()
  match @axis {
    :x => image.x == 2 * line - corner.x and image.y == corner.y + corner.x - line
    :y => image.y == 2 * line - corner.y and image.x == corner.x + corner.y - line
    :diagonal => image.x == line - corner.y and image.y == line - corner.x
  }
}

spec fn Wall.reflects(self, cell: Cell, image: Cell) -> Bool {
  twice = 2 * @line()
  match (cell, image, @axis) {
    (:square(one), :square(two), :x) =>
      two.a == twice - one.a and two.c == twice - one.c and two.b == one.b and two.d == one.d
    (:square(one), :square(two), :y) =>
      two.b == twice - one.b and two.d == twice - one.d and two.a == one.a and two.c == one.c
    (:triangle(one), :triangle(two), _) => @reflects_corner(one.a, two.a)
      and @reflects_corner(one.b, two.b)
      and @reflects_corner(one.c, two.c)
    else => false
  }
}

// A bounce that crosses a wall, in either direction, is a reflection in that wall.
proof fn crossing_reflects(cell: Cell, mirror: Mirror, wall: Wall) {
  require cell.is_sound() and is_near(cell, longest_route + 1)
  claim if wall.hides(cell) != wall.hides(cell.across(mirror)) {
    wall.reflects(cell, cell.across(mirror)) and wall.reflects(cell.across(mirror), cell)
  }
}

// The route without the bounces that cross the wall, which therefore stays on the near side.
spec fn folded(bounces: [Mirror], wall: Wall, shape: Shape) -> [Mirror] {
  require bounces.size <= longest_route
  claim result.size <= bounces.size

  last = bounces.last() else return []
  earlier = bounces[..bounces.size - 1]
  crosses = wall.hides(end_of(earlier, shape)) != wall.hides(end_of(bounces, shape))
  if crosses { folded(earlier, wall, shape) } else { folded(earlier, wall, shape) + [last] }
}

// A folded route is no slower, and ends in the same cell, or in its reflection if that's hidden.
proof fn folding_keeps_the_end(bounces: [Mirror], wall: Wall, shape: Shape, glazing: Glazing) {
  require bounces.size <= longest_route

  spec end = end_of(bounces, shape)
  spec folded_end = end_of(folded(bounces, wall, shape), shape)
  claim if wall.hides(end) { wall.reflects(end, folded_end) } else { folded_end == end }
  claim delay_of(folded(bounces, wall, shape), glazing) <= delay_of(bounces, glazing)

  last = bounces.last() else return
  earlier = bounces[..bounces.size - 1]
  folding_keeps_the_end(earlier, wall, shape, glazing)
  crossing_reflects(end_of(earlier, shape), last, wall)
}
