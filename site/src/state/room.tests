// What the page says when storage has no room.
import test_tabs { BrowserTab, css }
import ../helpers { finger_down, finger_move }
import ../rules/drawing { Ink }
import ./visits { draw_in, open_still, quota, remembered, showing }

with test_tabs

type Warning = present | last

// Gives the warnings that are showing, and dismisses them.
fn take_warnings(tab: BrowserTab) -> List<Warning> {
  present = List.filled(tab.count(css(".toast"), showing: "won't remember"), Warning.present)
  last = List.filled(tab.count(css(".toast"), showing: "no room to keep"), Warning.last)
  while tab.count("Dismiss") > 0 { tab.click(css(".toast:first-of-type [aria-label=Dismiss]")) }
  present + last
}

fn open_with_room(characters: Int) -> BrowserTab {
  tab = open_still()
  tab.store(:local, "x", "x".repeat(quota - characters - 1))
  tab
}

// It has 202 marks, since a test's finger gets to each place in eight moves.
fn draw_long(tab: BrowserTab, ink: Ink) {
  tab.click(ink.label)
  finger_down(tab, (-20.0, 0.0), 1)
  for i in 0..25 {
    finger_move(tab, (if i % 2 == 0 { 20.0 } else { -20.0 }, 0.0), 1)
  }

  tab.finger_up()
}

test "the page warns again if the last drawing doesn't fit, after others have" {
  set_time_limit(120s)
  tab = open_with_room(1500)
  draw_long(tab, :leaf)
  tab.click("Surprise me")
  expect take_warnings(tab) == [:last]
  tab.click("Clear")
  _ = draw_in(tab, :violet)
  tab.click("Clear")
  expect take_warnings(tab) == []

  draw_long(tab, :sky)
  sky = remembered(tab)
  tab.click("Surprise me")
  expect take_warnings(tab) == [:last]
  tab.click("Last drawing")
  expect showing(tab) == sky and sky.drawing.marks.size == 202
}

test "the page warns again if the present pattern doesn't fit, after another has" {
  set_time_limit(120s)
  tab = open_with_room(600)
  draw_long(tab, :leaf)
  expect take_warnings(tab) == [:present]
  tab.click("Undo")
  expect draw_in(tab, :violet).drawing.has_ink(:violet) and take_warnings(tab) == []
  draw_long(tab, :sky)
  expect take_warnings(tab) == [:present]
  _ = draw_in(tab, :rose)
  expect take_warnings(tab) == []
}
