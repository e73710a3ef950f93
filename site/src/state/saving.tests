import test_tabs { BrowserTab, open_tab, wait }
import ../helpers { Spot, draw, drop, is_ink, link_to, open_page, other_drop }
import ../model { Model }
import ../pattern { Pattern }
import ../picture { Picture }
import ../rules/cell { Shape }
import ../rules/drawing { Drawing, Mark, Pen, max_marks }
import ../scribble { add_scribble, bare_spots, inked_spots, scribble }

with test_tabs

fn saved(tab: BrowserTab) -> List<u8> {
  before = tab.downloads().size
  tab.click("Save picture")

  // The browser encodes a PNG in real time, which no wait on the test's clock covers. So this asks
  // until it's done, and the test's time limit ends it if it never is.
  while tab.downloads().size == before { wait(100ms) }
  tab.downloads()[before].body
}

test "the picture is a PNG of the stage's shape, once there's something to save" {
  set_time_limit(120s)
  tab = open_page()
  expect tab.is_disabled("Save picture")
  draw(tab, [drop])
  picture = saved(tab)
  expect tab.downloads()[0].name == "kaleidoscope.png" and picture[1..4] == "PNG".bytes
  expect (picture.be32(16), picture.be32(20)) == (2400, 2000)
}

test "a picture saved mid-ripple has every copy, and no guides" {
  set_time_limit(120s)
  tab = open_page()
  tab.click("Square")
  draw(tab, [drop])
  tab.click("Show delays")
  tab.type("Frame", "1")
  mid_ripple = saved(tab)

  // With no delays, there's no copy that could be missing.
  tab.type("Delay of mirror A", "0")
  tab.click("Show delays")
  tab.click("Show mirrors")
  is_same = saved(tab) == mid_ripple
  expect is_same

  draw(tab, [other_drop])
  has_changed = saved(tab) != mid_ripple
  expect has_changed
}

test "a picture has nothing of an ink that was erased" {
  set_time_limit(120s)
  tab = open_page()
  draw(tab, [drop])
  before = saved(tab)
  tab.click("Rose")
  draw(tab, [other_drop, drop])
  tab.click("Erase this ink")
  is_same = saved(tab) == before
  expect is_same
}

// The picture is the stage of 960 by 800, two and a half times as large.
fn has_ink(picture: Picture, spot: Spot) -> Bool {
  x = ((480.0 + spot.0) * 2.5).to_int_clamped()
  y = ((400.0 + spot.1) * 2.5).to_int_clamped()
  is_ink(picture.color_at(x, y))
}

// It's saved as soon as the link opens, when the screen has hardly any of it.
fn expect_whole_picture(pattern: Pattern) {
  tab = open_tab(link_to(pattern))
  tab.type("Frame", "0")
  picture = Picture(saved(tab))
  side = 2.0 * F64(pattern.zoom)
  model = Model(pattern.shape, pattern.glazing, side)
  inked = model.multiplied(inked_spots(side, 20), 960.0, 800.0)
  bare = model.multiplied(bare_spots(model, side, 16), 960.0, 800.0)
  expect inked.size > 500 and bare.size > 500
  expect inked.count(spot => not has_ink(picture, spot)) == 0
  expect bare.count(spot => has_ink(picture, spot)) == 0
}

test "the picture has all of every line in every copy, and nothing else" {
  set_time_limit(120s)
  (shape, zoom) = each((Shape.triangle, 40), (Shape.wedge(5), 100))
  expect_whole_picture(Pattern { shape, zoom, drawing: scribble() })
}

test "the picture of the largest drawing is complete, though it takes many batches to paint" {
  set_time_limit(120s)
  var drawing = Drawing()

  // The pen goes to and fro under the scribble's drop, so that the scribble gets the last marks.
  for i in 0..max_marks - scribble().marks.size {
    drawing.add(Mark { x: -100 + i % 2 * 5, y: -60, frame: 1, touch: :move, pen: Pen {} })
  }

  add_scribble(edit drawing)
  expect drawing.is_full()
  expect_whole_picture(Pattern { shape: :square, drawing })
}
