// What the page says when storage has no room.
import random
import test_tabs { BrowserTab, css }
import ../doodle
import ../helpers { draw, drop, finger_down, finger_move }
import ../pattern_code
import ../rules/drawing { Ink }
import ./visits { draw_in, open_still, quota, remembered, showing }

with test_tabs

type Warning = present | last

// Gives the warnings that are showing, and dismisses them.
fn take_warnings(tab: BrowserTab) -> List<Warning> {
  present = List.filled(tab.count(css(".toast"), showing: "won't remember"), Warning.present)
  last = List.filled(tab.count(css(".toast"), showing: "no room to keep"), Warning.last)
  while tab.count("Dismiss") > 0 { tab.click(css(".toast:first-of-type [aria-label=Dismiss]")) }
  present + last
}

fn open_with_room(characters: Int) -> BrowserTab {
  tab = open_still()
  tab.store(:local, "x", "x".repeat(quota - characters - 1))
  tab
}

// It has 202 marks, since a test's finger gets to each place in eight moves.
fn draw_long(tab: BrowserTab, ink: Ink) {
  tab.click(ink.label)
  finger_down(tab, (-20.0, 0.0), 1)
  for i in 0..25 {
    finger_move(tab, (if i % 2 == 0 { 20.0 } else { -20.0 }, 0.0), 1)
  }

  tab.finger_up()
}

test "the page warns again if the last drawing doesn't fit, after others have" {
  set_time_limit(120s)
  tab = open_with_room(1500)
  draw_long(tab, :leaf)
  tab.click("Surprise me")
  expect take_warnings(tab) == [:last]
  tab.click("Clear")
  _ = draw_in(tab, :violet)
  tab.click("Clear")
  expect take_warnings(tab) == []

  draw_long(tab, :sky)
  sky = remembered(tab)
  tab.click("Surprise me")
  expect take_warnings(tab) == [:last]
  tab.click("Last drawing")
  expect showing(tab) == sky and sky.drawing.marks.size == 202
}

test "the page warns again if the present pattern doesn't fit, after another has" {
  set_time_limit(120s)
  tab = open_with_room(600)
  draw_long(tab, :leaf)
  expect take_warnings(tab) == [:present]
  tab.click("Undo")
  expect draw_in(tab, :violet).drawing.has_ink(:violet) and take_warnings(tab) == []
  draw_long(tab, :sky)
  expect take_warnings(tab) == [:present]
  _ = draw_in(tab, :rose)
  expect take_warnings(tab) == []
}

test "however storage comes and goes, each run of failures to store a thing has one warning" {
  set_time_limit(120s)
  var rng = random.new(each(0..3))
  tab = open_still()
  var is_drawn_on = false, is_last_waiting = false
  var failing = List<Warning>()
  for _ in 0..24 {
    is_full = rng.below(2) == 0
    tab.set_storage_full(is_full)
    if is_drawn_on and rng.below(3) > 0 {
      tab.press(rng.sample(["c", "n"], 1)[0])
      is_last_waiting = true
      is_drawn_on = false
    } else {
      draw(tab, [drop])
      is_drawn_on = true
    }

    if not is_full { is_last_waiting = false }
    failed = Warning.all.filter(it => is_full and (it == :present or is_last_waiting))
    expect take_warnings(tab) == failed.filter(it => not failing.has(it))
    failing = failed
  }
}

test "the page warns again after another tab has stored a last drawing" {
  set_time_limit(120s)
  tab = open_still()
  tab.set_storage_full(true)
  for seed in 0..2 {
    draw(tab, [drop])
    tab.click("Clear")
    expect take_warnings(tab).has(:last)
    tab.store(:local, "kaleidoscope.last", pattern_code.encode(doodle.surprise(seed)))
  }
}
