import ../rules/drawing { Frame, Mark, Pen, Touch }
import ../rules/mirror { Glass, Glazing }

// A square whose mirror A is 20 frames slow, with a bold drop in the middle at each of the frames.
pub fn drops(frames: [Frame]) -> Pattern {
  var drawing = Drawing()
  for frame in frames {
    for touch in [Touch.down, Touch.up] {
      expect drawing.add(Mark { x: 0, y: 0, frame, touch, pen: Pen { brush: :bold } })
    }
  }

  Pattern { shape: :square, glazing: Glazing { a: Glass { delay: 20 } }, drawing }
}

// The last frame, the speed and the count of pictures.
fn figures(pattern: Pattern, format: Format) -> (Int, Int, Int) {
  timing = Movie.of(pattern, format)?.timing else panic("it has drops")
  (timing.last_frame, timing.speed(), timing.count_pictures())
}

test "a movie lasts until the slowest cell of its own format has settled" {
  expect figures(drops([0]), :square) == (70, 1, 190)
  expect figures(drops([0]), :wide) == (90, 1, 210)
  expect figures(drops([0, 1130]), :square) == (1200, 1, 1320)
  expect figures(drops([0, 1130]), :tall) == (1200, 1, 1320)
  expect figures(drops([0, 1130]), :wide) == (1220, 2, 730)
  expect figures(drops([0, 1131]), :square) == (1201, 2, 721)
  expect figures(drops([0, 10_800]), :square) == (10_870, 10, 1207)
}

test "a movie has the pattern's own size" {
  expect figures(Pattern { ..drops([0]), zoom: 200 }, :square) == (50, 1, 170)
  expect figures(Pattern { ..drops([0]), zoom: 40 }, :square) == (110, 1, 230)
}

expect Movie.of(drops([]), :square) is none
