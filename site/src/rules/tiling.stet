// Finds the reflections of reflections, and the quickest route to each.
import ./cell { Cell, Corner, Shape }
import ./mirror { Glazing, Mirror }

part proofs/tiling

// How many lines of the grid a tiling extends from its middle, in every direction.
pub type Reach = Int where 1 <= it <= 1000

// The mirrors that the light bounces off, in order, and what they add up to.
pub data Route { bounces: List<Mirror> = [], delay: Size = 0, tint: Int = 0 }

pub fn tile(shape: Shape, glazing: Glazing, reach: Reach) -> Map<Cell, Route> {
  // No place has two cells.
  claim every one, _ in result {
    every other, _ in result {
      if one.coincides_with(other) { one == other }
    }
  }

  // Each cell's route leads to it, and its delay and tint are the totals along that route.
  claim every cell, route in result {
    route.is_true_to(cell, shape, glazing) and is_within(cell, reach)
  }

  // Take any route at all, even one that strays out of reach on its way. If it ends within reach,
  // then its cell is here, with a delay that's no longer than that route's. And if the two are
  // equally quick, that route doesn't win the tie.
  claim every bounces: List<Mirror> { is_no_better(bounces, result, shape, glazing, reach) }

  var search = Search(shape, glazing, reach)
  while not search.pending.is_empty() { search.settle_first() }

  prove every one, _ in search.routes {
    every other, _ in search.routes {
      if one.coincides_with(other) { one == other }
    }
  } by {
    prove every cell, _ in search.routes { cell.is_sound() }
  }

  prove every bounces: List<Mirror> {
    is_no_better(bounces, search.routes, shape, glazing, reach)
  } by {
    settled_routes_are_best(bounces, search)
  }

  search.routes
}

// A cell's route, and so its delay and its tint, are the same on every screen that shows it.
pub proof fn reach_changes_no_route(shape: Shape, glazing: Glazing, one: Reach, other: Reach) {
  claim if tile(shape, glazing, one) returns these and tile(shape, glazing, other) returns those {
    every cell, route in these {
      if those.has(cell) { those[cell] == route }
    }
  }
}

// The best routes so far, and the cells whose neighbors have yet to hear of them.
type Search {
  shape: Shape,
  glazing: Glazing,
  reach: Reach,
  routes: Map<Cell, Route>,
  pending: Deque<Cell>,
}
  claim @routes.has(@shape.chamber()) and @routes[@shape.chamber()] == Route {}
  claim every cell, route in @routes {
    route.is_true_to(cell, @shape, @glazing) and is_within(cell, @reach)
  }
  claim every cell in @pending { @routes.has(cell) }
  claim every cell, _ in @routes {
    @pending.has(cell) or is_settled(cell, @routes, @glazing, @reach)
  }

fn Search.new(shape: Shape, glazing: Glazing, reach: Reach) -> Search {
  var routes = Map<Cell, Route>()
  routes[shape.chamber()] = Route {}
  Search { shape, glazing, reach, routes, pending: Deque.of([shape.chamber()]) }
}

fn Search.settle_first(edit self) {
  proved require not @pending.is_empty()
  claim @shape == old @shape and @glazing == old @glazing and @reach == old @reach

  cell = copy @pending[0]
  for done, mirror in Mirror.all {
    invariant @pending.first() == cell
    invariant every tried: Mirror {
      if Int(tried) < done { is_settled_across(cell, tried, @routes, @glazing, @reach) }
    }

    @bounce(cell, mirror)
  }

  @pending.pop_front()
}

// Tries one more bounce from a cell, and keeps the route if it's the best so far.
fn Search.bounce(edit self, cell: Cell, mirror: Mirror) {
  proved require @routes.has(cell)
  claim @shape == old @shape and @glazing == old @glazing and @reach == old @reach
  claim every other: Mirror {
    if is_settled_across(cell, other, old @routes, @glazing, @reach) {
      is_settled_across(cell, other, @routes, @glazing, @reach)
    }
  }

  claim is_settled_across(cell, mirror, @routes, @glazing, @reach)
  claim if not (old @pending).is_empty() { @pending.first() == (old @pending).first() }

  next = cell.across(mirror)
  if not is_within(next, @reach) { return }
  route = @routes[cell].then(mirror, @glazing)
  if @routes.get(next) is some(known) {
    proof comparing_follows_the_rule(route, known, @glazing)
    if not route.is_better_than(known) { return }
  }

  @routes[next] = route
  @pending.push_back(next)
}

fn Route.then(self, mirror: Mirror, glazing: Glazing) -> Route {
  glass = glazing.glass(mirror)
  Route { bounces: @bounces + [mirror], delay: @delay + glass.delay, tint: @tint + glass.tint }
}

// Routes that are equally quick may differ in tint, so the tie is broken the same way on every
// screen: by the fewest bounces, and then by the alphabet.
fn Route.is_better_than(self, other: Route) -> Bool {
  if @delay != other.delay { return @delay < other.delay }
  if @bounces.size != other.bounces.size { return @bounces.size < other.bounces.size }
  @bounces.map(mirror => Int(mirror)) < other.bounces.map(mirror => Int(mirror))
}

// The cells within reach make a square or a hexagon, whose sides lie along the grid. The proof
// depends on that: the quickest route between two triangles on a screen may leave that screen.
pub fn is_within(cell: Cell, reach: Reach) -> Bool {
  match cell {
    :wedge(_) => true
    :square(square) => -reach <= square.a <= reach
      and -reach <= square.b <= reach
      and -reach <= square.c <= reach
      and -reach <= square.d <= reach
    :triangle(triangle) => is_in_hexagon(triangle.a, reach)
      and is_in_hexagon(triangle.b, reach)
      and is_in_hexagon(triangle.c, reach)
  }
}

fn is_in_hexagon(corner: Corner, reach: Reach) -> Bool {
  -reach <= corner.x <= reach
    and -reach <= corner.y <= reach
    and -reach <= corner.x + corner.y <= reach
}

// The cell that a route ends in.
pub spec fn end_of(bounces: [Mirror], shape: Shape) -> Cell {
  require bounces.size <= longest_route
  claim result.is_sound() and is_near(result, bounces.size + 1)

  last = bounces.last() else return shape.chamber()
  end_of(bounces[..bounces.size - 1], shape).across(last)
}

pub spec fn delay_of(bounces: [Mirror], glazing: Glazing) -> Int {
  bounces.sum(mirror => glazing.glass(mirror).delay)
}

pub spec fn Route.is_true_to(self, cell: Cell, shape: Shape, glazing: Glazing) -> Bool {
  end_of(@bounces, shape) == cell
    and @delay == delay_of(@bounces, glazing)
    and @tint == @bounces.sum(mirror => glazing.glass(mirror).tint)
}

// It's true to the cell, and no other route that ends there beats it.
pub spec fn Route.is_best_to(self, cell: Cell, shape: Shape, glazing: Glazing) -> Bool {
  @is_true_to(cell, shape, glazing) and every bounces: List<Mirror> {
    if end_of(bounces, shape) == cell { not beats(bounces, @bounces, glazing) }
  }
}

pub spec fn is_no_better(
  bounces: [Mirror],
  routes: Map<Cell, Route>,
  shape: Shape,
  glazing: Glazing,
  reach: Reach,
) -> Bool {
  require bounces.size <= longest_route

  cell = end_of(bounces, shape)
  not is_within(cell, reach)
    or (routes.has(cell) and not beats(bounces, routes[cell].bounces, glazing))
}

// The quicker route wins, then the one with fewer bounces, and then the first in the alphabet.
pub spec fn beats(one: [Mirror], other: [Mirror], glazing: Glazing) -> Bool {
  opaque

  if delay_of(one, glazing) != delay_of(other, glazing) {
    return delay_of(one, glazing) < delay_of(other, glazing)
  }

  if one.size != other.size { return one.size < other.size }
  is_alphabetically_before(one, other)
}

pub spec fn is_alphabetically_before(one: [Mirror], other: [Mirror]) -> Bool {
  any i in 0..min(one.size, other.size) {
    one[..i] == other[..i] and one[i].letter < other[i].letter
  }
}
