import ./layout { Layout, Viewport }
import ../rules/drawing { Coordinate }
import ../rules/mirror { Glazing }

type Hundredths = Int where -190 <= it <= 190

fn to_vector(spot: (Hundredths, Hundredths)) -> Vector {
  Vector { x: F64(spot.0), y: F64(spot.1) } / 100.0
}

fn length_of(path: [Vector]) -> F64 {
  var length = 0.0
  for i in 1..path.size { length += (path[i] - path[i - 1]).length() }
  length
}

test "a line that meets a mirror comes back from it" {
  folded = fold([Vector {}, Vector { x: 0.6, y: 0.3 }], mirror_edges(:square))
  expect folded.map(point => "{point.x.to_fixed(2)} {point.y.to_fixed(2)}")
    == ["0.00 0.00", "0.36 0.18", "0.12 0.30"]
}

test "a folded path is as long as it was, and stays inside the mirrors" (
  shape: Shape,
  spots: List<(Hundredths, Hundredths)>,
) {
  path = spots.map(to_vector)
  folded = fold(path, mirror_edges(shape))
  expect length_of(folded).is_near(length_of(path), 1e-6)
  expect folded.all(point => mirror_edges(shape).all(mirror => mirror.depth(point) > -1e-6))
}

test "a line straight through a wedge's tip comes out again" (shape: Shape) {
  folded = fold([Vector { y: -0.2 }, Vector {}, Vector { y: 0.2 }], mirror_edges(shape))
  expect length_of(folded).is_near(0.4, 1e-6)
}

test "the copy under the hand ends up where the hand went" (
  shape: Shape,
  from: (Hundredths, Hundredths),
  to: (Hundredths, Hundredths),
) {
  layout = Layout(shape, Glazing {}, Viewport { width: 800.0, height: 800.0 })
  end = fold([to_vector(from), to_vector(to)], mirror_edges(shape)).last() else panic("it's empty")
  expect layout.reflections.any(it => (it.placement.place(end) - to_vector(to)).length() < 1e-6)
}

// A hand can reach this far at the smallest size, and a link can say anything.
test "the longest lines stay inside the mirrors too" (
  shape: Shape,
  spots: List<(Coordinate, Coordinate)>,
) {
  path = spots.map(((x, y)) => Vector { x: F64(x), y: F64(y) } / 1000.0)
  folded = fold(path, mirror_edges(shape))
  expect length_of(folded).is_near(length_of(path), 1e-6)
  expect folded.all(point => mirror_edges(shape).all(mirror => mirror.depth(point) > -1e-6))
}
