// Opening a link, looking at it and changing it.
import random
import test_tabs { BrowserTab, css, open_blank_tab, open_tab, wait }
import ../doodle
import ../helpers {
  brought_back, draw, draw_in, draw_two, drop, friends_link, gold_drop, has_ink, has_link, in_a,
  link_to, offers_last, open_page, open_still, other_drop, pattern_of, reload, remembered, showing,
  store_pattern, stored_pattern,
}
import ../pattern { Pattern }
import ../rules/drawing { Drawing, Mark, Pen, max_frame }

with test_tabs

test "a link replays its pattern in another browser" {
  tab = open_tab(friends_link())
  tab.set_frame_rate(20)
  wait(500ms)
  expect has_ink(tab, drop) and not has_ink(tab, in_a)
  wait(1s)
  expect has_ink(tab, in_a)
}

// A pattern that took far longer to draw than the four seconds that a reload replays.
fn long_pattern() -> Pattern {
  var drawing = Drawing()
  drawing.add(Mark { x: 0, y: 0, frame: 1000, touch: :down, pen: Pen {} })
  Pattern { drawing }
}

test "the person's own link replays all of their pattern" {
  store_pattern(open_tab("/"), :remembered, long_pattern())
  expect open_tab(link_to(long_pattern())).value("Frame") == "0"
}

test "a link plays from its first frame and stores nothing, whatever the browser had before" {
  set_time_limit(120s)
  before: Pattern? = each(none, some(long_pattern()), some(doodle.surprise(1)))
  tab = open_blank_tab()
  if before is some(pattern) { store_pattern(tab, :remembered, pattern) }
  is_page_open = each(true, false)
  if is_page_open {
    tab.visit("/")
    tab.type("Frame", "5")
  }

  tab.visit(link_to(long_pattern()))
  expect tab.value("Frame") == "0" and tab.is_visible("Pause")
  expect stored_pattern(tab, :remembered) == before

  // There's something to undo just if the link has taken another pattern's place.
  expect tab.is_enabled("Undo") == (before != long_pattern())
}

test "a damaged link says so" { expect open_tab("/#AQVQ").has_text(css(".toast"), "damaged") }

test "a link that's cut short replaces nothing, and leaves the address at the next change" {
  set_time_limit(120s)
  tab = open_still()
  (leaf, violet) = draw_two(tab)
  reload(tab)
  tab.visit("/#{gold_drop.first_bytes(gold_drop.size - 4)}")
  expect tab.has_text(css(".toast"), "damaged") and has_link(tab)
  expect showing(tab) == violet and tab.is_disabled("Undo")
  tab.click("Last drawing")
  expect showing(tab) == leaf and stored_pattern(tab, :last) == violet and not has_link(tab)
}

test "a link to the pattern that's showing adds no step, and Clear keeps that drawing as usual" {
  set_time_limit(120s)
  tab = open_still()
  (_, violet) = draw_two(tab)
  reload(tab)
  tab.visit(link_to(violet))
  expect tab.is_disabled("Undo") and has_link(tab)
  tab.click("Clear")
  expect not has_link(tab) and not tab.is_visible("Bring it back") and brought_back(tab) == violet
}

test "a made-up link whose clock is at its limit can still be drawn on" {
  var late = Drawing()
  late.add(Mark { x: 0, y: 0, frame: max_frame, touch: :down, pen: Pen {} })
  tab = open_tab(link_to(Pattern { drawing: late }))
  tab.press_in("Frame", "end")
  draw(tab, [drop])
  wait(100ms)
  expect has_ink(tab, drop)
}

test "looking at a link doesn't lose the person's own pattern" {
  link = friends_link()
  tab = open_page()
  draw(tab, [other_drop])
  other = open_tab(link)
  expect has_ink(other, drop) and not has_ink(other, other_drop)
  reload(tab)
  expect has_ink(tab, other_drop)
  other.click("Undo")
  expect has_ink(other, other_drop) and not has_ink(other, drop)
}

test "what's added to a link's pattern outlasts a reload" {
  link = friends_link()
  tab = open_page()
  tab.visit(link)
  draw(tab, [other_drop])
  reload(tab)
  expect has_ink(tab, drop) and has_ink(tab, other_drop)
}

test "coming back to a link by Redo is still only looking at it" {
  set_time_limit(120s)
  tab = open_still()
  (leaf, violet) = draw_two(tab)
  tab.visit(link_to(doodle.surprise(1)))
  tab.click("Undo")
  tab.click("Redo")
  expect showing(tab) == doodle.surprise(1) and not tab.is_visible("Bring it back")
  tab.visit("/")
  expect showing(tab) == violet and brought_back(tab) == leaf
}

test "the first change to a link that has come back keeps the remembered drawing, and offers it" {
  set_time_limit(120s)
  tab = open_still()
  (_, violet) = draw_two(tab)
  tab.visit(link_to(doodle.surprise(1)))
  tab.click("Undo")
  tab.click("Redo")
  with_sky = draw_in(tab, :sky)
  expect with_sky.drawing.without(:sky).marks.size
    == doodle.surprise(1).drawing.without(:sky).marks.size
  expect tab.count("Bring it back") == 1
  tab.visit("/")
  expect showing(tab) == with_sky and brought_back(tab) == violet
}

test "Last drawing and then Undo, on a link, loses neither drawing" {
  set_time_limit(120s)
  tab = open_still()
  (leaf, violet) = draw_two(tab)
  tab.visit(link_to(doodle.surprise(1)))
  tab.click("Last drawing")
  expect showing(tab) == leaf
  tab.click("Undo")
  expect showing(tab) == doodle.surprise(1)
  tab.visit("/")
  expect showing(tab) == leaf and brought_back(tab) == violet
}

test "opening two links and undoing both loses neither drawing" {
  set_time_limit(120s)
  tab = open_still()
  (leaf, violet) = draw_two(tab)
  tab.visit(link_to(doodle.surprise(1)))
  tab.visit(link_to(doodle.surprise(2)))
  tab.click("Undo")
  tab.click("Undo")
  expect showing(tab) == violet
  tab.visit("/")
  expect showing(tab) == violet and brought_back(tab) == leaf
}

test "a reload shows the link that Undo or Redo came back to" {
  set_time_limit(120s)
  tab = open_still()
  tab.visit(link_to(doodle.surprise(1)))
  if each(true, false) {
    tab.visit(link_to(doodle.surprise(2)))
    tab.click("Undo")
  } else {
    tab.click("Undo")
    tab.click("Redo")
  }

  reload(tab)
  expect showing(tab) == doodle.surprise(1)
}

test "undoing a change to a link takes it out of the remembered pattern too" {
  set_time_limit(120s)
  tab = open_still()
  (_, violet) = draw_two(tab)
  tab.visit(link_to(doodle.surprise(1)))
  if each(true, false) { _ = draw_in(tab, :sky) } else { tab.click("Clear") }
  tab.click("Undo")
  expect remembered(tab) == doodle.surprise(1) and stored_pattern(tab, :last) == violet
}

test "Surprise me is a change to a link, so Undo comes back to it as the remembered pattern" {
  set_time_limit(120s)
  tab = open_still()
  (_, violet) = draw_two(tab)
  tab.visit("/#{gold_drop}")
  tab.click("Surprise me")
  expect tab.count("Bring it back") == 1 and not has_link(tab)
  tab.click("Undo")
  expect remembered(tab) == pattern_of(gold_drop) and stored_pattern(tab, :last) == violet
  expect not has_link(tab)
}

type Look = link | undo | redo | last_drawing | bring_it_back | reload

test "no run of links, Undo, Redo and bringing back, in one tab or two, loses either drawing" {
  set_time_limit(120s)
  seed = each(0..6)
  var rng = random.new(seed)
  first = open_still()
  (leaf, violet) = draw_two(first)
  reload(first)
  var tabs: List<BrowserTab> = [first]
  if seed % 2 == 1 { tabs.push(open_still()) }

  // A link may be to one of the person's own drawings, or to nothing at all.
  links = [doodle.surprise(1), doodle.surprise(2), leaf, violet, Pattern {}]
  likelier: List<Look> = [:link, :link, :undo, :undo, :redo, :last_drawing, :bring_it_back]

  // A reload forgets Undo and the offers, so it's the rarest.
  for _ in 0..50 {
    tab = rng.sample(tabs, 1)[0]
    match rng.sample(likelier + likelier + Look.all, 1)[0] {
      :link => tab.visit(link_to(rng.sample(links, 1)[0]))
      :undo => tab.press("ctrl+z")
      :redo => tab.press("ctrl+shift+z")
      :last_drawing => if offers_last(tab) { tab.click("Last drawing") }
      :bring_it_back => if tab.count("Bring it back") > 0 {
        offer = 1 + rng.below(tab.count("Bring it back"))
        tab.press_in(css(".toast:nth-of-type({offer}) button", text: "Bring it back"), "enter")
      }
      :reload => tab.reload()
    }

    (present, last) = (remembered(tab), stored_pattern(tab, :last))
    expect (present == violet and last == leaf) or (present == leaf and last == violet)
  }
}
