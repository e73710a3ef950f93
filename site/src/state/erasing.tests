import test_tabs { BrowserTab, css, open_tab, role, wait }
import ../doodle
import ../helpers {
  Spot, brought_back, color_at, copied_link, draw, drop, erase, finger_down, finger_move, has_ink,
  line, link_to, offers_last, open_page, open_still, reload, remembered, showing, store_pattern,
}
import ../model { Model }
import ../pattern { Pattern }
import ../rules/drawing { Drawing, Frame, Ink, Mark, Pen, Touch }
import ../rules/mirror { Glass, Glazing }

with test_tabs

// Each is 40 pixels from the middle.
table Place | x: Int | y: Int {
  left      | -40    | 0
  above     | 0      | -40
  right     | 40     | 0
  below     | 0      | 40
}

fn Place.spot(self) -> Spot { (F64(@x), F64(@y)) }

const slow_a = Glazing { a: Glass { delay: 20 } }

fn drops(placed: [(Ink, Place, Frame)]) -> Pattern {
  var drawing = Drawing()
  for (ink, place, frame) in placed {
    for touch in [Touch.down, Touch.up] {
      pen = Pen { ink, brush: :bold }
      expect drawing.add(Mark { x: 5 * place.x, y: 5 * place.y, frame, touch, pen })
    }
  }

  Pattern { shape: :square, glazing: slow_a, drawing }
}

fn four_drops() -> Pattern {
  drops([(:rose, :left, 0), (:gold, :above, 40), (:rose, :right, 100), (:sky, :below, 130)])
}

// Opens the page as if the person had drawn this pattern on an earlier visit.
fn open_with(pattern: Pattern) -> BrowserTab {
  tab = open_tab("/")
  store_pattern(tab, :remembered, pattern)
  tab.reload()
  tab.set_frame_rate(20)
  tab
}

fn copies_of(place: Place) -> List<Spot> {
  Model(:square, slow_a, 200.0).multiplied([place.spot()], 960.0, 800.0)
}

// Every cell has a drop at each of these places, and none at the others.
fn expect_drops(tab: BrowserTab, places: [Place]) {
  for place in Place.all {
    copies = copies_of(place)
    expect copies.size >= 35
    expect copies.filter(spot => has_ink(tab, spot) != places.has(place)) == []
  }
}

test "an erased ink goes from every cell, and so does its time" {
  set_time_limit(120s)
  tab = open_with(four_drops())
  tab.click("Fine")
  tab.type("Frame", "45")
  expect tab.is_visible("45 / 200")
  erase(tab, :rose)
  expect tab.is_visible("130 / 130")
  expect_drops(tab, [:above, :below])
  expect remembered(tab) == drops([(:gold, :above, 0), (:sky, :below, 60)])
  expect tab.is_checked("Rose") and tab.is_checked("Fine") and tab.is_disabled("Erase this ink")

  tab.type("Frame", "59")
  expect not has_ink(tab, Place.below.spot())
  tab.type("Frame", "60")
  expect has_ink(tab, Place.below.spot())
}

test "erasing is one step for Undo and Redo, and is what a link and a reload have" {
  set_time_limit(120s)
  tab = open_with(four_drops())
  link = copied_link(tab)
  erased = drops([(:rose, :left, 0), (:rose, :right, 40), (:sky, :below, 70)])
  tab.click("Gold")
  tab.press("e")
  expect tab.is_visible("140 / 140")
  expect showing(tab) == erased

  tab.click("Undo")
  expect copied_link(tab) == link and tab.is_visible("200 / 200") and tab.is_disabled("Undo")
  expect_drops(tab, Place.all)
  tab.click("Redo")
  expect remembered(tab) == erased and not offers_last(tab)
  tab.reload()
  tab.press_in("Frame", "end")
  expect tab.is_visible("140 / 140")
  expect_drops(tab, [:left, :right, :below])
}

test "erasing the last ink leaves the others' frames, and ends the ripple sooner" {
  tab = open_with(four_drops())
  erase(tab, :sky)
  expect remembered(tab) == drops([(:rose, :left, 0), (:gold, :above, 40), (:rose, :right, 100)])
  expect tab.is_visible("170 / 170")
}

test "keys still work when the button has made itself unavailable" {
  tab = open_with(four_drops())
  erase(tab, :sky)
  tab.press("ctrl+z")
  expect remembered(tab) == four_drops()
}

test "copies that are only tinted like the erased ink stay" {
  tab = open_with(four_drops())
  tab.type("Tint of mirror A", "90")
  tab.press_in("Frame", "end")
  (gold, beyond_a) = (color_at(tab, Place.above.spot()), [(-104.0, 0.0), (-184.0, 0.0)])
  expect beyond_a.all(spot => color_at(tab, spot) == gold)
  erase(tab, :gold)
  expect beyond_a.all(spot => color_at(tab, spot) == gold)
  expect_drops(tab, [:left, :right, :below])
  expect tab.value("Tint of mirror A") == "90"
}

test "an ink that the drawing lacks can't be erased" {
  tab = open_with(four_drops())
  tab.type("Frame", "45")
  tab.click("Leaf")
  tab.press("e")
  expect tab.is_disabled("Erase this ink") and tab.is_disabled("Undo")
  expect remembered(tab) == four_drops() and tab.is_visible("45 / 200")
}

test "no ink of the opening sample can be erased" {
  tab = open_tab("/")
  for ink in Ink.all {
    tab.click(ink.label)
    tab.press("e")
    expect tab.is_disabled("Erase this ink") and tab.is_disabled("Undo")
    expect tab.has_text(css(".caption"), "Your turn")
  }
}

test "erasing in the middle of a stroke ends it, and Undo brings that back too" {
  tab = open_with(drops([(:sky, :below, 0)]))
  finger_down(tab, Place.left.spot(), 1)
  finger_move(tab, Place.right.spot(), 1)
  tab.press("e")
  finger_move(tab, Place.above.spot(), 1)
  tab.finger_up()
  expect remembered(tab) == drops([(:sky, :below, 0)])
  tab.click("Undo")

  // A test's finger gets there in eight moves.
  moves = List.filled_by(8, i => (50 * i - 150, Touch.move))
  expect remembered(tab).drawing.marks[2..].map(mark => (Int(mark.x), mark.touch))
    == [(-200, Touch.down)] + moves + [(200, Touch.up)]
}

fn slide_across(tab: BrowserTab, xs: [F64]) {
  for x in xs {
    wait(50ms)
    finger_move(tab, (x, -40.0), 1)
  }
}

test "when the ink changed during a stroke, erasing draws no line across a gap" {
  set_time_limit(120s)
  tab = open_with(drops([(:sky, :below, 0)]))
  tab.click("Bold")
  tab.click("Rose")
  finger_down(tab, (-60.0, -40.0), 1)
  slide_across(tab, [-50.0, -40.0, -30.0])
  tab.press_in(role(:radio, "Rose"), "right")
  slide_across(tab, [-20.0, -10.0, 0.0, 10.0, 20.0])
  tab.press_in(role(:radio, "Ember"), "left")
  slide_across(tab, [30.0, 40.0, 50.0, 60.0])
  tab.finger_up()

  ink = each(Ink.rose, Ink.ember)
  erase(tab, ink)
  along = [-45.0, 0.0, 45.0].map(x => has_ink(tab, (x, -40.0)))
  expect along == if ink == :rose { [false, true, false] } else { [true, false, true] }

  // Nor is what's left joined to the drop before it.
  expect List.filled_by(80, i => (F64(i) - 60.0, 0.0)).all(spot => not has_ink(tab, spot))
}

test "erasing makes room for a pen that has run dry" {
  set_time_limit(120s)
  var full = Pattern { shape: :square }
  for i in 0..12_000 {
    touch: Touch = if i % 100 == 0 { :down } else if i % 100 == 99 { :up } else { :move }
    pen = Pen { ink: if i / 100 % 4 == 1 { :rose } else { :sky } }
    expect full.drawing.add(Mark { x: i % 2 * 20, y: -150, frame: i, touch, pen })
  }

  tab = open_with(full)
  expect tab.has_text(css(".caption"), "run dry")
  erase(tab, :rose)
  left = remembered(tab).drawing
  expect left.marks.size == 9000 and left.last_frame() == 8999 and tab.count(css(".caption p")) == 0
  draw(tab, [Place.below.spot()])
  wait(100ms)
  expect remembered(tab).drawing.marks.size == 9002 and has_ink(tab, Place.below.spot())
}

test "erasing the only ink keeps the drawing, as Clear does" {
  tab = open_page()
  draw(tab, line)
  draw(tab, line.map(spot => (spot.0, 0.0)))
  drawn = remembered(tab)
  tab.click("Erase this ink")
  expect not has_ink(tab, line[1]) and not has_ink(tab, (line[1].0, 0.0))
  expect tab.is_disabled("Clear") and brought_back(tab) == drawn
  wait(500ms)
  expect has_ink(tab, line[1]) and has_ink(tab, (line[1].0, 0.0))
}

test "erasing from a surprise or a link doesn't count as drawing on it, even after a reload" {
  set_time_limit(120s)
  tab = open_still()
  draw(tab, line)
  drawn = remembered(tab)
  is_link = each(false, true)
  if is_link { tab.visit(link_to(doodle.surprise(1))) } else { tab.click("Surprise me") }
  whole = if is_link { doodle.surprise(1) } else { remembered(tab) }
  erase(tab, whole.drawing.marks[0].pen.ink)
  expect 0 < remembered(tab).drawing.marks.size < whole.drawing.marks.size
  if each(false, true) { reload(tab) }
  tab.click("Surprise me")
  expect brought_back(tab) == drawn
}

test "erasing one ink of several leaves the last drawing alone, and what's left is still drawn on" {
  tab = open_still()
  draw(tab, line)
  first = remembered(tab)
  tab.click("Clear")
  draw(tab, line.reversed())
  tab.click("Rose")
  draw(tab, [drop])
  tab.click("Erase this ink")
  left = remembered(tab)
  expect brought_back(tab) == first and brought_back(tab) == left
}
