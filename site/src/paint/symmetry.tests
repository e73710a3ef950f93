// Reads whole screens back from the canvas, and compares them with the model.
import test_tabs { BrowserTab, TestColor, becomes_true, css, open_blank_tab }
import ../geometry/layout { Zoom }
import ../helpers { Spot, is_ink }
import ../model { Model }
import ../pattern { Pattern }
import ../pattern_code
import ../rules/cell { Shape }
import ../rules/mirror { Glass, Glazing }
import ../scribble { bare_spots, inked_spots, scribble }

with test_tabs

const width = 960.0
const height = 800.0

const glazing = Glazing {
  a: Glass { delay: 5, tint: 35 },
  b: Glass { delay: 2, tint: -20 },
  c: Glass { delay: 0, tint: 90 },
  d: Glass { delay: 1, tint: 5 },
}

// The screen is a dense one, so that even the thinnest line fills a pixel.
fn open_pattern(pattern: Pattern) -> BrowserTab {
  tab = open_blank_tab()
  tab.resize(1280, 800, pixel_ratio: 2.0)
  tab.set_frame_rate(10)
  tab.visit("/#{pattern_code.encode(pattern)}")
  tab.click("Show mirrors")
  tab
}

// These tests read thousands of pixels, so this doesn't ask for the stage's size each time.
fn color_at(tab: BrowserTab, spot: Spot) -> TestColor {
  tab.color_at(css("canvas"), width / 2.0 + spot.0, height / 2.0 + spot.1)
}

// This lets the ripple play until the clock stops, so the ink builds up as it does for a person.
fn expect_whole_copies(shape: Shape, zoom: Zoom, spots_per_line: Int) {
  tab = open_pattern(Pattern { shape, zoom, glazing, drawing: scribble() })
  expect tab.is_visible("Pause")
  expect becomes_true(10s, () => tab.is_visible("Play"))

  side = 2.0 * F64(zoom)
  model = Model(shape, glazing, side)
  inked = model.multiplied(inked_spots(side, spots_per_line), width, height)
  bare = model.multiplied(bare_spots(model, side, spots_per_line), width, height)
  expect inked.size > 100 and bare.size > 30
  expect inked.filter(spot => not is_ink(color_at(tab, spot))) == []
  expect bare.filter(spot => is_ink(color_at(tab, spot))) == []
}

test "when the clock stops, every copy has all of every line, and nothing else" {
  set_time_limit(120s)
  expect_whole_copies(each(Shape.triangle, Shape.square, Shape.wedge(5)), 100, 6)
}

test "so does every copy at the smallest size, some of which are 14 bounces away" {
  set_time_limit(120s)
  expect_whole_copies(:triangle, 40, 3)
}
