import ./mirror { Glass }

const slow_a = Glazing { a: Glass { delay: 10, tint: 30 }, b: Glass { delay: 1, tint: -5 } }

fn route_to(bounces: [Mirror], shape: Shape, glazing: Glazing) -> Route {
  var cell = shape.chamber()
  for mirror in bounces { cell = cell.across(mirror) }
  tile(shape, glazing, 4)[cell]
}

test "there's one cell for each tile within reach" {
  expect tile(:wedge(7), slow_a, 1).size == 14
  expect tile(:square, slow_a, 3).size == 6 * 6
  expect tile(:triangle, slow_a, 3).size == 6 * 3 * 3
}

test "a cell that has two routes takes the quicker one, with its tint" {
  quicker = Route { bounces: [:b, :a, :b], delay: 12, tint: 20 }
  expect route_to([:a, :b, :a], :triangle, slow_a) == quicker
  expect route_to([:a, :b, :a], :wedge(3), slow_a) == quicker
}

test "a tie goes to the fewest bounces, and then to the alphabet" {
  tinted = Glazing { a: Glass { tint: 30 }, b: Glass { tint: 1 } }
  expect route_to([:b, :a, :b], :triangle, tinted) == Route { bounces: [:a, :b, :a], tint: 61 }
  expect route_to([:a, :a, :b], :square, tinted) == Route { bounces: [:b], tint: 1 }
}

// Walks every route of up to `most` bounces, shortest first and in the order of the alphabet.
fn tile_by_brute_force(shape: Shape, glazing: Glazing, most: Int) -> Map<Cell, Route> {
  var best = Map<Cell, Route>()
  var walks: List<(Cell, Route)> = [(shape.chamber(), Route {})]
  for _ in 0..=most {
    var longer = List<(Cell, Route)>()
    for (cell, route) in walks {
      if not best.has(cell) or route.delay < best[cell].delay { best[cell] = route }
      for mirror in shape.mirrors() {
        glass = glazing.glass(mirror)
        (delay, tint) = (route.delay + glass.delay, route.tint + glass.tint)
        longer.push((cell.across(mirror), Route { bounces: route.bounces + [mirror], delay, tint }))
      }
    }

    walks = longer
  }

  best
}

test "the search agrees with trying every route" (shape: Shape, glazing: Glazing) {
  expected = tile_by_brute_force(shape, glazing, 5)
  for cell, route in tile(shape, glazing, 2) {
    if route.bounces.size <= 5 { expect route == expected[cell] }
  }
}

test "a larger screen changes no cell's route" (shape: Shape, glazing: Glazing) {
  larger = tile(shape, glazing, 4)
  for cell, route in tile(shape, glazing, 2) { expect larger[cell] == route }
}
