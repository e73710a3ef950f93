// Reads whole screens back from the canvas, and compares them with the model.
import test_tabs { BrowserTab, TestColor, becomes_true, css, open_blank_tab }
import ../geometry/layout { Zoom }
import ../helpers { Spot, is_ink, link_to }
import ../model { Image, Model, is_on_stage }
import ../pattern { Pattern }
import ../rules/cell { Shape }
import ../rules/drawing { Drawing, Mark, Pen, Touch }
import ../rules/mirror { Glass, Glazing }
import ../scribble { bare_spots, inked_spots, scribble }

with test_tabs

const width = 960.0
const height = 800.0

const uneven = Glazing {
  a: Glass { delay: 5, tint: 35 },
  b: Glass { delay: 2, tint: -20 },
  c: Glass { delay: 0, tint: 90 },
  d: Glass { delay: 1, tint: 5 },
}

// With no delays, every route to a cell is as quick as any other.
const all_tied = Glazing {
  a: Glass { tint: 35 },
  b: Glass { tint: -20 },
  c: Glass { tint: 90 },
  d: Glass { tint: 5 },
}

// The screen is a dense one, so that even the thinnest line fills a pixel.
fn open_pattern(pattern: Pattern) -> BrowserTab {
  tab = open_blank_tab()
  tab.resize(1280, 800, pixel_ratio: 2.0)
  tab.set_frame_rate(10)
  tab.visit(link_to(pattern))
  tab.click("Show mirrors")
  tab
}

// These tests read thousands of pixels, so this doesn't ask for the stage's size each time.
fn color_at(tab: BrowserTab, spot: Spot) -> TestColor {
  tab.color_at(css("canvas"), width / 2.0 + spot.0, height / 2.0 + spot.1)
}

// This lets the ripple play until the clock stops, so the ink builds up as it does for a person.
fn expect_whole_copies(shape: Shape, zoom: Zoom, spots_per_line: Int) {
  tab = open_pattern(Pattern { shape, zoom, glazing: uneven, drawing: scribble() })
  expect tab.is_visible("Pause")
  expect becomes_true(10s, () => tab.is_visible("Play"))

  side = 2.0 * F64(zoom)
  model = Model(shape, uneven, side)
  inked = model.multiplied(inked_spots(side, spots_per_line), width, height)
  bare = model.multiplied(bare_spots(model, side, spots_per_line), width, height)
  expect inked.size > 100 and bare.size > 30
  expect inked.filter(spot => not is_ink(color_at(tab, spot))) == []
  expect bare.filter(spot => is_ink(color_at(tab, spot))) == []
}

test "when the clock stops, every copy has all of every line, and nothing else" {
  set_time_limit(120s)
  expect_whole_copies(each(Shape.triangle, Shape.square, Shape.wedge(5)), 100, 6)
}

test "at the smallest size, copies that are 14 bounces away have every line too" {
  set_time_limit(120s)
  expect_whole_copies(:triangle, 40, 3)
}

const drop_frame = 3

// Both drops fit any of the chambers. The second takes the spark, which would hide the first.
fn two_drops() -> Drawing {
  var drawing = Drawing()
  for y in [-330, -180] {
    for touch in [Touch.down, Touch.up] {
      drawing.add(Mark { x: 10, y, frame: drop_frame, touch, pen: Pen {} })
    }
  }

  drawing
}

// Each image of the first drop that's on the stage, and where it is.
fn images_of_drop(shape: Shape, glazing: Glazing, side: F64) -> List<(Image, Spot)> {
  model = Model(shape, glazing, side)
  model.images(width, height)
    .map(image => (image, model.place(image, (0.01 * side, -0.33 * side))))
    .filter(((_, spot)) => is_on_stage(spot, width, height))
}

// The shine of fresh ink comes to about 440 by itself, and to 600 if the ink is under it.
fn is_fresh_ink(color: TestColor) -> Bool { color.r + color.g + color.b > 520 }

fn expect_exact_frames(shape: Shape, zoom: Zoom) {
  tab = open_pattern(Pattern { shape, zoom, glazing: uneven, drawing: two_drops() })
  images = images_of_drop(shape, uneven, 2.0 * F64(zoom))
  slowest = images.map(((image, _)) => image.delay).max() else panic("there's the original")
  var early = List<Image>(), late = List<Image>()
  for frame in 0..=drop_frame + slowest {
    tab.type("Frame", "{frame}")
    for (image, spot) in images {
      due = drop_frame + image.delay
      if frame == due - 1 and is_ink(color_at(tab, spot)) { early.push(image) }
      if frame == due and not is_fresh_ink(color_at(tab, spot)) { late.push(image) }
    }
  }

  expect early == [] and late == []
}

test "every copy appears in exactly the frame of its quickest route" {
  set_time_limit(120s)
  expect_exact_frames(each(Shape.triangle, Shape.square, Shape.wedge(5)), 100)
}

test "at the smallest size, the farthest copies appear in the right frame too" {
  set_time_limit(120s)
  expect_exact_frames(:triangle, 40)
}

test "copies have the same color just if the routes that win their ties have the same tint" {
  set_time_limit(120s)
  shape = each(Shape.triangle, Shape.square, Shape.wedge(5))
  tab = open_pattern(Pattern { shape, zoom: 40, glazing: all_tied, drawing: two_drops() })
  tab.press_in("Frame", "end")
  images = images_of_drop(shape, all_tied, 80.0)
  colors = images.map(((_, spot)) => color_at(tab, spot))
  tints = images.map(((image, _)) => image.tint.floor_mod(360))
  expect colors.map(color => colors.find(color)) == tints.map(tint => tints.find(tint))
}
