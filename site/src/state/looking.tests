// Looking at links, and at the drawings that the browser has, loses none of them.
import random
import test_tabs { BrowserTab, css }
import ../doodle
import ../helpers {
  brought_back, draw_in, draw_two, link_to, offers_last, open_still, reload, remembered, showing,
  store_pattern, stored_pattern,
}
import ../pattern { Pattern }

with test_tabs

test "coming back to a link by Redo is still only looking at it" {
  set_time_limit(120s)
  tab = open_still()
  (leaf, violet) = draw_two(tab)
  tab.visit(link_to(doodle.surprise(1)))
  tab.click("Undo")
  tab.click("Redo")
  expect showing(tab) == doodle.surprise(1) and not tab.is_visible("Bring it back")
  tab.visit("/")
  expect showing(tab) == violet and brought_back(tab) == leaf
}

test "the first change to a link that has come back keeps the remembered drawing, and offers it" {
  set_time_limit(120s)
  tab = open_still()
  (_, violet) = draw_two(tab)
  tab.visit(link_to(doodle.surprise(1)))
  tab.click("Undo")
  tab.click("Redo")
  with_sky = draw_in(tab, :sky)
  expect with_sky.drawing.without(:sky).marks.size
    == doodle.surprise(1).drawing.without(:sky).marks.size
  expect tab.count("Bring it back") == 1
  tab.visit("/")
  expect showing(tab) == with_sky and brought_back(tab) == violet
}

test "Last drawing and then Undo, on a link, loses neither drawing" {
  set_time_limit(120s)
  tab = open_still()
  (leaf, violet) = draw_two(tab)
  tab.visit(link_to(doodle.surprise(1)))
  tab.click("Last drawing")
  expect showing(tab) == leaf
  tab.click("Undo")
  expect showing(tab) == doodle.surprise(1)
  tab.visit("/")
  expect showing(tab) == leaf and brought_back(tab) == violet
}

test "opening two links and undoing both loses neither drawing" {
  set_time_limit(120s)
  tab = open_still()
  (leaf, violet) = draw_two(tab)
  tab.visit(link_to(doodle.surprise(1)))
  tab.visit(link_to(doodle.surprise(2)))
  tab.click("Undo")
  tab.click("Undo")
  expect showing(tab) == violet
  tab.visit("/")
  expect showing(tab) == violet and brought_back(tab) == leaf
}

test "a reload shows the link that Undo or Redo came back to" {
  set_time_limit(120s)
  tab = open_still()
  tab.visit(link_to(doodle.surprise(1)))
  if each(true, false) {
    tab.visit(link_to(doodle.surprise(2)))
    tab.click("Undo")
  } else {
    tab.click("Undo")
    tab.click("Redo")
  }

  reload(tab)
  expect showing(tab) == doodle.surprise(1)
}

test "undoing a change to a link takes it out of the remembered pattern too" {
  set_time_limit(120s)
  tab = open_still()
  (_, violet) = draw_two(tab)
  tab.visit(link_to(doodle.surprise(1)))
  if each(true, false) { _ = draw_in(tab, :sky) } else { tab.click("Clear") }
  tab.click("Undo")
  expect remembered(tab) == doodle.surprise(1) and stored_pattern(tab, :last) == violet
}

test "Bring it back changes nothing if that pattern is already back" {
  set_time_limit(120s)
  tab = open_still()
  violet = draw_in(tab, :violet)
  tab.visit(link_to(doodle.surprise(1)))
  with_sky = draw_in(tab, :sky)
  tab.click("Last drawing")
  tab.click("Bring it back")
  expect showing(tab) == violet and offers_last(tab)

  // It has added no step, so one Undo takes back Last drawing.
  tab.click("Undo")
  expect showing(tab) == with_sky
  tab.click("Redo")
  with_rose = draw_in(tab, :rose)
  expect with_rose.drawing.without(:rose) == violet.drawing and with_rose != violet
  reload(tab)
  expect showing(tab) == with_rose and brought_back(tab) == with_sky
}

test "nor does Last drawing, in a frozen tab whose pattern another has kept" {
  set_time_limit(120s)
  tab = open_still()
  (_, violet) = draw_two(tab)
  reload(tab)
  store_pattern(tab, :last, violet, is_heard: false)
  tab.click("Last drawing")
  expect showing(tab) == violet and tab.is_disabled("Undo")
}

type Look = link | undo | redo | last_drawing | bring_it_back | reload

test "no run of links, Undo, Redo and bringing back, in one tab or two, loses either drawing" {
  set_time_limit(120s)
  seed = each(0..6)
  var rng = random.new(seed)
  first = open_still()
  (leaf, violet) = draw_two(first)
  reload(first)
  var tabs: List<BrowserTab> = [first]
  if seed % 2 == 1 { tabs.push(open_still()) }

  // A link may be to one of the person's own drawings, or to nothing at all.
  links = [doodle.surprise(1), doodle.surprise(2), leaf, violet, Pattern {}]
  likelier: List<Look> = [:link, :link, :undo, :undo, :redo, :last_drawing, :bring_it_back]

  // A reload forgets Undo and the offers, so it's the rarest.
  for _ in 0..50 {
    tab = rng.sample(tabs, 1)[0]
    match rng.sample(likelier + likelier + Look.all, 1)[0] {
      :link => tab.visit(link_to(rng.sample(links, 1)[0]))
      :undo => tab.press("ctrl+z")
      :redo => tab.press("ctrl+shift+z")
      :last_drawing => if offers_last(tab) { tab.click("Last drawing") }
      :bring_it_back => if tab.count("Bring it back") > 0 {
        offer = 1 + rng.below(tab.count("Bring it back"))
        tab.press_in(css(".toast:nth-of-type({offer}) button", text: "Bring it back"), "enter")
      }
      :reload => tab.reload()
    }

    (present, last) = (remembered(tab), stored_pattern(tab, :last))
    expect (present == violet and last == leaf) or (present == leaf and last == violet)
  }
}
