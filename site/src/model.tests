// A slow, plain kaleidoscope for tests to compare with. It's written from README.md, and must not
// use the page's own geometry or search. Its spots are pixels from the middle of the stage.
import ./helpers { Spot }
import ./rules/cell { Shape }
import ./rules/mirror { Glass, Glazing }

// A mirror goes through a point, at an angle to the vertical.
data Line { letter: Text, through: Spot, degrees: F64, glass: Glass }

// What's seen by one route, such as "ABA".
pub data Image { route: Text = "", delay: Int = 0, tint: Int = 0 }

// `side` is the length of the triangle's side, which sets the size of every shape.
pub type Model { mirrors: List<Line>, side: F64 }

pub fn Model.new(shape: Shape, glazing: Glazing, side: F64) -> Model {
  top = (0.0, -side / 3.0.sqrt())
  bottom = (0.0, side / 12.0.sqrt())
  top_left = (-0.36 * side, -0.36 * side)
  bottom_right = (0.36 * side, 0.36 * side)
  lines: List<(Spot, F64)> = match shape {
    :triangle => [(top, 30.0), (top, -30.0), (bottom, 90.0)]
    :square => [(top_left, 0.0), (top_left, 90.0), (bottom_right, 0.0), (bottom_right, 90.0)]
    :wedge(petals) => [((0.0, 0.0), -90.0 / F64(petals)), ((0.0, 0.0), 90.0 / F64(petals))]
  }

  glasses = [glazing.a, glazing.b, glazing.c, glazing.d]
  mirrors = List.filled_by(lines.size, i => {
    Line { letter: "ABCD"[i..=i], through: lines[i].0, degrees: lines[i].1, glass: glasses[i] }
  })

  Model { mirrors, side }
}

// A spot that's well inside the chamber of every shape, and on none of its axes.
pub fn Model.landmark(self) -> Spot { (0.004 * @side, -0.2 * @side) }

// Where an image has a spot of the chamber.
pub fn Model.place(self, image: Image, spot: Spot) -> Spot {
  var placed = spot
  for letter in image.route.bytes.reversed() {
    placed = reflected(placed, @mirrors[Int(letter - 'A')])
  }

  placed
}

fn reflected(spot: Spot, mirror: Line) -> Spot {
  (normal_x, normal_y) = (mirror.degrees.to_radians().cos(), mirror.degrees.to_radians().sin())
  depth = (spot.0 - mirror.through.0) * normal_x + (spot.1 - mirror.through.1) * normal_y
  (spot.0 - 2.0 * depth * normal_x, spot.1 - 2.0 * depth * normal_y)
}

pub fn distance(one: Spot, other: Spot) -> F64 { (one.0 - other.0).hypot(one.1 - other.1) }

// One image for each place out to well beyond a stage's corners. Routes are tried from the best to
// the worst, so the first to reach a place keeps it.
pub fn Model.images(self, width: F64, height: F64) -> List<Image> {
  radius = width.hypot(height) / 2.0 + 2.0 * @side
  var found = List<Image>(), places = List<Spot>(), waiting: List<Image> = [Image {}]
  while waiting.min_by(it => (it.delay, it.route.size, it.route[..])) is some(next) {
    best = copy next
    waiting.retain(other => other.route != best.route)
    place = @place(best, @landmark())
    if distance(place, (0.0, 0.0)) > radius { continue }
    if places.any(other => distance(place, other) < 1e-6 * @side) { continue }
    places.push(place)
    found.push(best)
    for mirror in @mirrors {
      waiting.push(Image {
        route: best.route + mirror.letter,
        delay: best.delay + mirror.glass.delay,
        tint: best.tint + mirror.glass.tint,
      })
    }
  }

  found
}

// Every image of some spots that's on a stage. The spots needn't be inside the chamber.
pub fn Model.multiplied(self, spots: [Spot], width: F64, height: F64) -> List<Spot> {
  @images(width, height)
    .flat_map(image => spots.map(spot => @place(image, spot)))
    .filter(spot => is_on_stage(spot, width, height))
}

pub fn is_on_stage(spot: Spot, width: F64, height: F64) -> Bool {
  spot.0.abs() < width / 2.0 - 1.0 and spot.1.abs() < height / 2.0 - 1.0
}

test "the model agrees with what was worked out by hand" {
  glazing = Glazing { a: Glass { delay: 24, tint: -40 }, b: Glass { delay: 5, tint: -10 } }
  model = Model(:triangle, glazing, 200.0)
  for (route, spot) in [("A", helpers.in_a), ("B", helpers.in_b), ("C", helpers.in_c)] {
    expect distance(model.place(Image { route }, helpers.drop), spot) < 0.1
  }

  images = model.images(960.0, 800.0)
  expect images.has(Image { route: "BAB", delay: 34, tint: -60 })
  expect not images.any(image => image.route == "ABA")
  expect Model(:wedge(7), glazing, 200.0).images(960.0, 800.0).size == 14
}
