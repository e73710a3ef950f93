fn after(shape: Shape, route: [Mirror]) -> Cell {
  var cell = shape.chamber()
  for mirror in route { cell = cell.across(mirror) }
  cell
}

test "a second bounce off the same mirror comes back" (shape: Shape, route: List<Mirror>) {
  cell = after(shape, route)
  for mirror in Mirror.all {
    expect cell.across(mirror).across(mirror) == cell
    expect (cell.across(mirror) != cell) == shape.mirrors().has(mirror)
  }
}

test "both ways round a corner meet in the same cell" {
  expect after(:square, [:a, :b]) == after(:square, [:b, :a])
  expect after(:triangle, [:a, :b, :a]) == after(:triangle, [:b, :a, :b])
  expect after(:wedge(4), [:a, :b, :a, :b]) == after(:wedge(4), [:b, :a, :b, :a])
  expect after(:wedge(5), [:a, :b, :a, :b]) != after(:wedge(5), [:b, :a, :b, :a])
}

test "facing mirrors make a corridor" {
  expect after(:square, [:c, :a, :c]) == :square(Square { a: 4, b: 0, c: 3, d: 1 })
}
