// What the page keeps, and what it says, when storage has no room.
import random
import test_tabs { BrowserTab, css }
import ../doodle
import ../helpers {
  Key, brought_back, draw, draw_in, drop, finger_down, finger_move, has_ink, line, offers_last,
  open_page, open_still, other_drop, reload, remembered, showing, store_pattern,
}
import ../pattern { Pattern }
import ../rules/drawing { Ink, Mark, Pen }

with test_tabs

type Warning = present | last

// Gives the warnings that are showing, and dismisses them.
fn take_warnings(tab: BrowserTab) -> List<Warning> {
  present = List.filled(tab.count(css(".toast"), showing: "won't remember"), Warning.present)
  last = List.filled(tab.count(css(".toast"), showing: "no room to keep"), Warning.last)
  while tab.count("Dismiss") > 0 { tab.click(css(".toast:first-of-type [aria-label=Dismiss]")) }
  present + last
}

// Chromium has room for this many characters of keys and values.
const quota = 5 * 1024 * 1024

// Fills storage until patterns have only this many more characters.
fn leave_room(tab: BrowserTab, characters: Int) {
  // The drawings' order gives up its room to any pattern.
  tab.store(:local, Key.order.text, none)
  used = tab.stored_keys(:local).sum(key => key.size + (tab.stored(:local, key) else "").size)
  tab.store(:local, "x", "x".repeat(quota - used - characters - 1))
}

// It has 202 marks, since a test's finger gets to each place in eight moves.
fn draw_long(tab: BrowserTab, ink: Ink) {
  tab.click(ink.label)
  finger_down(tab, (-20.0, 0.0), 1)
  for i in 0..25 {
    finger_move(tab, (if i % 2 == 0 { 20.0 } else { -20.0 }, 0.0), 1)
  }

  tab.finger_up()
}

test "the page warns again if the last drawing doesn't fit, after others have" {
  set_time_limit(120s)
  tab = open_still()
  leave_room(tab, 1500)
  draw_long(tab, :leaf)
  tab.click("Surprise me")
  expect take_warnings(tab) == [:last]
  tab.click("Clear")
  _ = draw_in(tab, :violet)
  tab.click("Clear")
  expect take_warnings(tab) == []

  draw_long(tab, :sky)
  sky = remembered(tab)
  tab.click("Surprise me")
  expect take_warnings(tab) == [:last]
  tab.click("Last drawing")
  expect showing(tab) == sky and sky.drawing.marks.size == 202
}

test "the page warns again if the present pattern doesn't fit, after another has" {
  set_time_limit(120s)
  tab = open_still()
  leave_room(tab, 600)
  draw_long(tab, :leaf)
  expect take_warnings(tab) == [:present]
  tab.click("Undo")
  expect draw_in(tab, :violet).drawing.has_ink(:violet) and take_warnings(tab) == []
  draw_long(tab, :sky)
  expect take_warnings(tab) == [:present]
  _ = draw_in(tab, :rose)
  expect take_warnings(tab) == []
}

test "however storage comes and goes, each run of failures to store a thing has one warning" {
  set_time_limit(120s)
  var rng = random.new(each(0..3))
  tab = open_still()
  var is_drawn_on = false, is_last_waiting = false
  var failing = List<Warning>()
  for _ in 0..24 {
    is_full = rng.below(2) == 0
    tab.set_storage_full(is_full)
    if is_drawn_on and rng.below(3) > 0 {
      tab.press(rng.sample(["c", "n"], 1)[0])
      is_last_waiting = true
      is_drawn_on = false
    } else {
      draw(tab, [drop])
      is_drawn_on = true
    }

    if not is_full { is_last_waiting = false }
    failed = Warning.all.filter(it => is_full and (it == :present or is_last_waiting))
    expect take_warnings(tab) == failed.filter(it => not failing.has(it))
    failing = failed
  }
}

test "the page warns again after another tab has stored a last drawing" {
  set_time_limit(120s)
  tab = open_still()
  tab.set_storage_full(true)
  for seed in 0..2 {
    draw(tab, [drop])
    tab.click("Clear")
    expect take_warnings(tab).has(:last)
    store_pattern(tab, :last, doodle.surprise(seed))
  }
}

test "full storage is mentioned once, and drawing goes on" {
  tab = open_page()
  tab.set_storage_full(true)
  draw(tab, [drop])
  draw(tab, [other_drop])
  expect tab.count(css(".toast"), showing: "won't remember") == 1 and has_ink(tab, other_drop)
}

test "storage that refuses everything doesn't lose the drawing that it has kept" {
  set_time_limit(120s)
  tab = open_still()
  draw(tab, line)
  drawn = remembered(tab)
  tab.click("Clear")
  tab.set_storage_full(true)
  tab.click("Surprise me")
  reload(tab)
  tab.set_storage_full(false)
  expect brought_back(tab) == drawn
}

test "a drawing that's replaced while storage is full is kept once there's room" {
  set_time_limit(120s)
  tab = open_still()
  draw(tab, line)
  drawn = remembered(tab)
  tab.set_storage_full(true)
  tab.click("Surprise me")
  expect tab.count(css(".toast"), showing: "won't remember") == 1 and offers_last(tab)
  tab.set_storage_full(false)
  tab.click("Surprise me")
  expect brought_back(tab) == drawn
}

test "a pattern that needs the kept drawing's room takes it, and the page says so" {
  set_time_limit(120s)
  tab = open_still()
  draw(tab, line)
  tab.click("Clear")
  leave_room(tab, 0)

  // A surprise wouldn't fit even by itself, so nothing is given up for it.
  tab.click("Surprise me")
  expect tab.has_text(css(".toast"), "won't remember")
  reload(tab)
  expect offers_last(tab)

  draw(tab, [drop])
  expect tab.has_text(css(".toast"), "no room to keep your last drawing") and offers_last(tab)
  reload(tab)
  expect remembered(tab).drawing.marks.size == 2 and not offers_last(tab)
}

test "with room for only one, a surprise is remembered before the drawing that it replaces" {
  set_time_limit(120s)
  var drawn = Pattern {}
  for _ in 0..400 {
    drawn.drawing.add(Mark { x: 0, y: 0, frame: 0, touch: :move, pen: Pen {} })
  }

  tab = open_still()
  store_pattern(tab, :remembered, drawn)
  reload(tab)
  leave_room(tab, 0)
  tab.click("Surprise me")
  expect remembered(tab) != drawn and tab.has_text(css(".toast"), "no room to keep")
  tab.click("Last drawing")
  expect remembered(tab) == drawn
}
