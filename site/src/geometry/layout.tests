import ../model { Image, Model, distance }
import ../rules/mirror { Delay, Glass }

type Pixels = Int where 1 <= it <= 4000
type Percent = Int where 0 <= it <= 100

fn is_near(one: Vector, other: Vector) -> Bool { (one - other).length() < 1e-9 }

// How far a point is inside a reflection's nearest side.
fn depth_in(reflection: Reflection, point: Vector) -> F64 {
  plane.sides(reflection.outline).map(side => side.depth(point)).min() else panic("it has sides")
}

test "the cells fill any screen, with no gap and no overlap" (
  shape: Shape,
  width: Pixels,
  height: Pixels,
  zoom: Zoom,
  spots: List<(Percent, Percent)>,
) {
  viewport = Viewport { width: F64(width), height: F64(height), zoom }
  layout = Layout(shape, Glazing {}, viewport)
  expect layout.reflections[0].cell == shape.chamber() and layout.reflections.size < 900
  points = spots.map(((x, y)) => viewport.to_plane(F64(width * x) / 100.0, F64(height * y) / 100.0))
  for point in points + viewport.outline() {
    expect layout.reflections.any(reflection => depth_in(reflection, point) > -1e-9)
    expect layout.reflections.count(reflection => depth_in(reflection, point) > 1e-9) <= 1
  }
}

test "neighbors are mirror images in the side that they share" (
  shape: Shape,
  x: Percent,
  y: Percent,
) {
  point = Vector { x: F64(x), y: F64(y) } / 100.0
  for reflection in Layout(
    shape,
    Glazing {},
    Viewport { width: 900.0, height: 600.0 },
  ).reflections {
    for mirror in shape.mirrors() {
      image = plane.mirror_edge(reflection.cell, mirror).reflect(reflection.placement.place(point))
      expect is_near(Placement(shape.chamber(), reflection.cell.across(mirror)).place(point), image)
    }
  }
}

test "a cell that's off the screen is left out, and nobody waits for it" {
  // The squares are 144 pixels wide, so 7 columns and 7 rows show.
  glazing = Glazing { a: Glass { delay: 10 }, d: Glass { delay: 1 } }
  layout = Layout(:square, glazing, Viewport { width: 1000.0, height: 800.0 })
  expect layout.reflections.size == 49
  expect layout.delays().max() == 22
}

test "mirror A is on the left" (shape: Shape) {
  layout = Layout(shape, Glazing {}, Viewport { width: 1000.0, height: 800.0 })
  inside = Vector { x: 0.0, y: -0.2 }
  image = plane.mirror_edge(shape.chamber(), :a).reflect(inside)
  expect image.x < 0.0
  expect layout.reflection_at(image)?.route.bounces == [:a]
}

// Returns the most bounces that any copy takes.
fn expect_as_in_the_model(shape: Shape, glazing: Glazing, viewport: Viewport) -> Int {
  scale = viewport.scale()
  model = Model(shape, glazing, scale)
  (x, y) = model.landmark()
  var unmatched = model.images(viewport.width, viewport.height)
  var most_bounces = 0
  for reflection in Layout(shape, glazing, viewport).reflections {
    Route { bounces, delay, tint } = reflection.route
    image = Image { route: bounces.map(mirror => mirror.letter).join(""), delay, tint }
    expect unmatched.has(image)
    unmatched.retain(other => other != image)
    placed = reflection.placement.place(Vector { x, y } / scale) * scale
    expect distance((placed.x, placed.y), model.place(image, (x, y))) < 1e-6
    most_bounces = max(most_bounces, bounces.size)
  }

  for image in unmatched {
    (across, down) = model.place(image, (x, y))
    expect across.abs() > viewport.width / 2.0 or down.abs() > viewport.height / 2.0
  }

  most_bounces
}

const smallest_cells = Viewport { width: 960.0, height: 800.0, zoom: 40 }

fn glazed(a: Delay, b: Delay, c: Delay, d: Delay) -> Glazing {
  Glazing {
    a: Glass { delay: a, tint: 1 },
    b: Glass { delay: b, tint: -17 },
    c: Glass { delay: c, tint: 53 },
    d: Glass { delay: d, tint: 90 },
  }
}

test "ties are broken as in the model, out to the longest routes on a screen" {
  for glazing in [glazed(0, 0, 0, 0), glazed(1, 1, 1, 1), glazed(2, 1, 1, 0), glazed(0, 2, 0, 1)] {
    for shape in [Shape.triangle, Shape.square, Shape.wedge(16)] {
      expect expect_as_in_the_model(shape, glazing, smallest_cells) >= 14
    }
  }
}

test "any screen has the model's copies, with their routes, delays and tints" (
  shape: Shape,
  glazing: Glazing,
  width: Pixels,
  height: Pixels,
  zoom: Zoom,
) {
  _ = expect_as_in_the_model(shape, glazing, Viewport {
    width: F64(width),
    height: F64(height),
    zoom,
  })
}

test "the search ends, with the longest delays on the screens that have most cells" {
  (width, height) = each((4000.0, 1600.0), (1600.0, 4000.0))
  viewport = Viewport { width, height, zoom: 40 }
  shape = each(Shape.triangle, Shape.square)
  expect expect_as_in_the_model(shape, glazed(60, 60, 60, each(0, 60)), viewport) >= 24
}
