import test_tabs { BrowserTab, css, open_blank_tab, open_tab, wait }
import ../doodle
import ../helpers {
  Key, copied_link, draw, drop, has_ink, in_a, link_to, open_page, other_drop, reload, remembered,
  store_pattern, stored_pattern,
}
import ../rules/drawing { Drawing, Mark, Pen, max_frame }

with test_tabs

// The address of a pattern with one drop, whose mirror A is a second slow.
fn friends_link() -> Text {
  tab = open_page(browser: "friend")
  tab.type("Delay of mirror A", "60")
  draw(tab, [drop])
  link = copied_link(tab)
  tab.close()
  link
}

test "a pattern and its mirrors are still there after a reload" {
  tab = open_page()
  tab.click("Square")
  draw(tab, [drop])
  tab.type("Tint of mirror D", "35")
  reload(tab)
  expect has_ink(tab, drop) and tab.value("Tint of mirror D") == "35" and tab.is_disabled("Undo")
}

test "a link replays its pattern in another browser" {
  tab = open_tab(friends_link())
  tab.set_frame_rate(20)
  wait(500ms)
  expect has_ink(tab, drop) and not has_ink(tab, in_a)
  wait(1s)
  expect has_ink(tab, in_a)
}

test "looking at a link doesn't lose the person's own pattern" {
  link = friends_link()
  tab = open_page()
  draw(tab, [other_drop])
  other = open_tab(link)
  expect has_ink(other, drop) and not has_ink(other, other_drop)
  reload(tab)
  expect has_ink(tab, other_drop)
  other.click("Undo")
  expect has_ink(other, other_drop) and not has_ink(other, drop)
}

test "what's added to a link's pattern outlasts a reload" {
  link = friends_link()
  tab = open_page()
  tab.visit(link)
  draw(tab, [other_drop])
  reload(tab)
  expect has_ink(tab, drop) and has_ink(tab, other_drop)
}

test "a damaged link says so, and damaged storage gives the sample" {
  tab = open_tab("/#AQVQ")
  expect tab.has_text(css(".toast"), "damaged")
  tab.store(:local, Key.remembered.text, "not a pattern")
  tab.visit("/")
  expect tab.has_text(css(".caption"), "Your turn")
}

test "a made-up link whose clock is at its limit can still be drawn on" {
  var late = Drawing()
  late.add(Mark { x: 0, y: 0, frame: max_frame, touch: :down, pen: Pen {} })
  tab = open_tab(link_to(Pattern { drawing: late }))
  tab.press_in("Frame", "end")
  draw(tab, [drop])
  wait(100ms)
  expect has_ink(tab, drop)
}

test "of two tabs that are open at once, the last to be changed is remembered" {
  first = open_page()
  second = open_tab("/")
  first.type("Delay of mirror B", "1")
  second.type("Delay of mirror C", "2")
  first.type("Tint of mirror C", "15")

  // Playing, and choosing a pen, change no pattern.
  second.click("Loop")
  second.click("Bold")
  reload(second)
  expect ["Delay of mirror B", "Delay of mirror C", "Tint of mirror C"].map(it => second.value(it))
    == ["1", "0", "15"]
}

test "what's drawn while a link is open in another tab isn't lost when the link is changed" {
  set_time_limit(120s)
  link = friends_link()
  own = open_page()
  other = open_tab(link)
  draw(own, [other_drop])
  own.close()
  other.type("Size", "105")
  other.click("Bring it back")
  reload(other)
  expect has_ink(other, other_drop) and not has_ink(other, drop)
}

// Every way to change a pattern.
type Change = stroke | shape | size | delay | tint | clear | surprise | undo | redo

fn make(tab: BrowserTab, change: Change) {
  match change {
    :stroke => draw(tab, [other_drop])
    :shape => tab.click("Square")
    :size => tab.type("Size", "150")
    :delay => tab.type("Delay of mirror B", "3")
    :tint => tab.type("Tint of mirror C", "30")
    :clear => tab.click("Clear")
    :surprise => tab.click("Surprise me")
    :undo => tab.click("Undo")
    :redo => tab.click("Redo")
  }
}

test "a change that overwrites any pattern but the one it was made to offers that back" {
  set_time_limit(120s)
  change = each(Change.all)
  tab = open_page()
  draw(tab, [drop])
  draw(tab, [in_a])
  tab.click("Undo")
  expect not tab.is_visible("Bring it back")

  // A tab that was frozen meanwhile doesn't even hear of another's work.
  theirs = doodle.surprise(1)
  store_pattern(tab, :remembered, theirs, is_heard: false)
  make(tab, change)
  changed = remembered(tab)
  expect changed != theirs
  tab.click("Bring it back")
  expect remembered(tab) == theirs and not tab.is_visible("Bring it back")
  tab.click("Undo")
  expect remembered(tab) == changed
}

test "the offer of the person's own pattern outlasts an hour, later changes and later offers" {
  set_time_limit(120s)
  tab = open_page()
  draw(tab, [other_drop])
  own = remembered(tab)
  tab.visit(link_to(doodle.surprise(1)))
  tab.click("Clear")
  tab.click("Undo")
  store_pattern(tab, :remembered, doodle.surprise(2))
  tab.click("Clear")
  wait(1h)
  expect tab.count("Bring it back") == 2

  // The newest is at the top.
  tab.click(css(".toast:last-of-type button", text: "Bring it back"))
  expect remembered(tab) == own
}

// A pattern that took far longer to draw than the four seconds that a reload replays.
fn long_pattern() -> Pattern {
  var drawing = Drawing()
  drawing.add(Mark { x: 0, y: 0, frame: 1000, touch: :down, pen: Pen {} })
  Pattern { drawing }
}

test "the person's own link replays all of their pattern" {
  store_pattern(open_tab("/"), :remembered, long_pattern())
  expect open_tab(link_to(long_pattern())).value("Frame") == "0"
}

test "a link plays from its first frame and stores nothing, whatever the browser had before" {
  set_time_limit(120s)
  before: Pattern? = each(none, some(long_pattern()), some(doodle.surprise(1)))
  tab = open_blank_tab()
  if before is some(pattern) { store_pattern(tab, :remembered, pattern) }
  is_page_open = each(true, false)
  if is_page_open {
    tab.visit("/")
    tab.type("Frame", "5")
  }

  tab.visit(link_to(long_pattern()))
  expect tab.value("Frame") == "0" and tab.is_visible("Pause")
  expect stored_pattern(tab, :remembered) == before

  // There's something to undo just if the link has taken another pattern's place.
  expect tab.is_enabled("Undo") == (before != long_pattern())
}
