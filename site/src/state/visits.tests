// Steps for the tests of what the browser keeps from one visit to the next.
import test_tabs { BrowserTab, open_blank_tab, wait }
import ../helpers { draw }
import ../pattern { Pattern }
import ../pattern_code
import ../rules/drawing { Ink }

// Chromium has room for this many characters of keys and values.
pub const quota = 5 * 1024 * 1024

// Nothing plays in this tab, so it's quick to test.
pub fn open_still(address: Str = "/") -> BrowserTab {
  tab = open_blank_tab()
  tab.set_reduced_motion(true)
  tab.resize(720, 400)
  tab.visit(address)
  tab
}

pub fn reload(tab: BrowserTab) {
  tab.reload()
  tab.set_frame_rate(20)
  wait(100ms)
}

pub fn link_to(pattern: Pattern) -> Text { "/#{pattern_code.encode(pattern)}" }

pub fn remembered(tab: BrowserTab) -> Pattern {
  pattern_code.decode(tab.stored(:local, "kaleidoscope") else "") else panic("it's stored")
}

pub fn brought_back(tab: BrowserTab) -> Pattern {
  reload(tab)
  tab.click("Last drawing")
  remembered(tab)
}

pub fn showing(tab: BrowserTab) -> Pattern {
  tab.click("Copy link")
  link = tab.copied() else panic("nothing was copied")
  pattern_code.decode(link.cut('#').1 else "") else panic("a link has a pattern")
}

// What Last drawing would bring back after a reload.
pub fn stored_last(tab: BrowserTab) -> Pattern? {
  pattern_code.decode(try tab.stored(:local, "kaleidoscope.last"))
}

// Gives the pattern that's remembered afterward.
pub fn draw_in(tab: BrowserTab, ink: Ink) -> Pattern {
  tab.click(ink.label)
  draw(tab, [(-20.0, 10.0), (20.0, 10.0)])
  remembered(tab)
}

// Draws a Leaf line, clears it and draws a Violet one, so Violet is remembered and Leaf is kept.
pub fn draw_two(tab: BrowserTab) -> (Pattern, Pattern) {
  leaf = draw_in(tab, :leaf)
  tab.click("Clear")
  (leaf, draw_in(tab, :violet))
}
