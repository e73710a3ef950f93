import ../rules/mirror { Glass }

type Pixels = Int where 1 <= it <= 4000
type Percent = Int where 0 <= it <= 100

fn is_near(one: Vector, other: Vector) -> Bool { (one - other).length() < 1e-9 }

// How far a point is inside a reflection's nearest side.
fn depth_in(reflection: Reflection, point: Vector) -> F64 {
  plane.sides(reflection.outline).map(side => side.depth(point)).min() else panic("it has sides")
}

test "the cells fill any screen, with no gap and no overlap" (
  shape: Shape,
  width: Pixels,
  height: Pixels,
  zoom: Zoom,
  spots: List<(Percent, Percent)>,
) {
  viewport = Viewport { width: F64(width), height: F64(height), zoom }
  layout = Layout(shape, Glazing {}, viewport)
  expect layout.reflections[0].cell == shape.chamber() and layout.reflections.size < 900
  points = spots.map(((x, y)) => viewport.to_plane(F64(width * x) / 100.0, F64(height * y) / 100.0))
  for point in points + viewport.outline() {
    expect layout.reflections.any(reflection => depth_in(reflection, point) > -1e-9)
    expect layout.reflections.count(reflection => depth_in(reflection, point) > 1e-9) <= 1
  }
}

test "neighbors are mirror images in the side that they share" (
  shape: Shape,
  x: Percent,
  y: Percent,
) {
  point = Vector { x: F64(x), y: F64(y) } / 100.0
  for reflection in Layout(
    shape,
    Glazing {},
    Viewport { width: 900.0, height: 600.0 },
  ).reflections {
    for mirror in shape.mirrors() {
      image = plane.mirror_edge(reflection.cell, mirror).reflect(reflection.placement.place(point))
      expect is_near(Placement(shape.chamber(), reflection.cell.across(mirror)).place(point), image)
    }
  }
}

test "a cell that's off the screen is left out, and nobody waits for it" {
  // The squares are 144 pixels wide, so 7 columns and 7 rows show.
  glazing = Glazing { a: Glass { delay: 10 }, d: Glass { delay: 1 } }
  layout = Layout(:square, glazing, Viewport { width: 1000.0, height: 800.0 })
  expect layout.reflections.size == 49
  expect layout.delays().max() == 22
}

test "mirror A is on the left" (shape: Shape) {
  layout = Layout(shape, Glazing {}, Viewport { width: 1000.0, height: 800.0 })
  inside = Vector { x: 0.0, y: -0.2 }
  image = plane.mirror_edge(shape.chamber(), :a).reflect(inside)
  expect image.x < 0.0
  expect layout.reflection_at(image)?.route.bounces == [:a]
}
