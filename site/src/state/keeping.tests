// The pattern that the browser remembers, and the offer to bring back one that was overwritten.
import test_tabs { BrowserTab, css, open_tab, wait }
import ../doodle
import ../helpers {
  Key, Replacing, brought_back, draw, draw_in, drop, gold_drop, has_ink, in_a, link_to, offers_last,
  open_page, open_still, other_drop, pattern_of, reload, remembered, replace_by, showing, sky_drop,
  store_pattern,
}

with test_tabs

test "a pattern and its mirrors are still there after a reload" {
  tab = open_page()
  tab.click("Square")
  draw(tab, [drop])
  tab.type("Tint of mirror D", "35")
  reload(tab)
  expect has_ink(tab, drop) and tab.value("Tint of mirror D") == "35" and tab.is_disabled("Undo")
}

test "damaged storage gives the sample" {
  tab = open_tab("/")
  tab.store(:local, Key.remembered.text, "not a pattern")
  reload(tab)
  expect tab.has_text(css(".caption"), "Your turn")
}

test "a pattern that an older page remembered counts as drawn on, unless it's empty" {
  set_time_limit(120s)
  way = each(Replacing.all)
  tab = open_still()
  tab.click("Surprise me")
  store_pattern(tab, :remembered, doodle.surprise(2))
  reload(tab)
  replace_by(tab, way)
  store_pattern(tab, :remembered, Pattern {})
  reload(tab)
  replace_by(tab, way)
  expect brought_back(tab) == doodle.surprise(2)
}

test "a stored pattern that's marked as undrawn doesn't take the last drawing's place" {
  set_time_limit(120s)
  is_marked = each(true, false)
  tab = open_still()
  tab.store(:local, Key.remembered.text, gold_drop)
  tab.store(:local, Key.last.text, sky_drop)
  if is_marked { tab.store(:local, Key.undrawn.text, "3244200960") }
  reload(tab)
  tab.click("Clear")
  expect brought_back(tab) == pattern_of(if is_marked { sky_drop } else { gold_drop })
}

// Every way to change a pattern.
type Way = stroke | shape | size | delay | tint | clear | surprise | undo | redo

fn make(tab: BrowserTab, way: Way) {
  match way {
    :stroke => draw(tab, [other_drop])
    :shape => tab.click("Square")
    :size => tab.type("Size", "150")
    :delay => tab.type("Delay of mirror B", "3")
    :tint => tab.type("Tint of mirror C", "30")
    :clear => tab.click("Clear")
    :surprise => tab.click("Surprise me")
    :undo => tab.click("Undo")
    :redo => tab.click("Redo")
  }
}

test "a change that overwrites any pattern but the one it was made to offers that back" {
  set_time_limit(120s)
  way = each(Way.all)
  tab = open_page()
  draw(tab, [drop])
  draw(tab, [in_a])
  tab.click("Undo")
  expect not tab.is_visible("Bring it back")

  // A tab that was frozen meanwhile doesn't even hear of another's work.
  theirs = doodle.surprise(1)
  store_pattern(tab, :remembered, theirs, is_heard: false)
  make(tab, way)
  changed = remembered(tab)
  expect changed != theirs
  tab.click("Bring it back")
  expect remembered(tab) == theirs and not tab.is_visible("Bring it back")
  tab.click("Undo")
  expect remembered(tab) == changed
}

test "the offer of the person's own pattern outlasts an hour, later changes and later offers" {
  set_time_limit(120s)
  tab = open_page()
  draw(tab, [other_drop])
  own = remembered(tab)
  tab.visit(link_to(doodle.surprise(1)))
  tab.click("Clear")
  tab.click("Undo")
  store_pattern(tab, :remembered, doodle.surprise(2))
  tab.click("Clear")
  wait(1h)
  expect tab.count("Bring it back") == 2

  // The newest is at the top.
  tab.click(css(".toast:last-of-type button", text: "Bring it back"))
  expect remembered(tab) == own
}

test "Bring it back changes nothing if that pattern is already back" {
  set_time_limit(120s)
  tab = open_still()
  violet = draw_in(tab, :violet)
  tab.visit(link_to(doodle.surprise(1)))
  with_sky = draw_in(tab, :sky)
  tab.click("Last drawing")
  tab.click("Bring it back")
  expect showing(tab) == violet and offers_last(tab)

  // It has added no step, so one Undo takes back Last drawing.
  tab.click("Undo")
  expect showing(tab) == with_sky
  tab.click("Redo")
  with_rose = draw_in(tab, :rose)
  expect with_rose.drawing.without(:rose) == violet.drawing and with_rose != violet
  reload(tab)
  expect showing(tab) == with_rose and brought_back(tab) == with_sky
}
