// The steps that page tests share. One that only a single file needs stays in that file.
import test_tabs { BrowserTab, TestColor, css, open_blank_tab, open_tab, role, wait }
import ./doodle
import ./pattern { Pattern }
import ./pattern_code
import ./rules/drawing { Ink }

// Pixels from the middle of the stage. In a window of the usual size, a triangle's side is 200
// pixels at first, and a square's is 144.
pub type Spot = (F64, F64)

// A drop in the triangle, and its images in mirrors A, B and C, worked out by hand.
pub const drop: Spot = (10.0, 20.0)
pub const in_a: Spot = (-122.3, -56.4)
pub const in_b: Spot = (112.3, -39.1)
pub const in_c: Spot = (10.0, 95.5)

// These are clear of that drop, and of each other.
pub const other_drop: Spot = (-30.0, 20.0)
pub const line: List<Spot> = [(-40.0, 30.0), (-30.0, 30.0), (-20.0, 30.0)]

// Opening the page

// Opens the page and clears its sample. Frames are slow to paint without a GPU, so it has fewer.
pub fn open_page(browser: Str = "tab") -> BrowserTab {
  tab = open_tab("/", browser: browser)
  tab.set_frame_rate(20)
  tab.click("Clear")
  tab
}

// Nothing plays in this tab, so it's quick to test.
pub fn open_still() -> BrowserTab {
  tab = open_blank_tab()
  tab.set_reduced_motion(true)
  tab.resize(720, 400)
  tab.visit("/")
  tab
}

// Waits for the stage to be painted again.
pub fn reload(tab: BrowserTab) {
  tab.reload()
  tab.set_frame_rate(20)
  wait(100ms)
}

// Drawing, and reading the stage

fn on_canvas(tab: BrowserTab, spot: Spot) -> Spot {
  box = tab.bounding_box(css("canvas"))
  (box.width / 2.0 + spot.0, box.height / 2.0 + spot.1)
}

pub fn point_at(tab: BrowserTab, spot: Spot) {
  (x, y) = on_canvas(tab, spot)
  tab.point_at(css("canvas"), x, y)
}

pub fn finger_down(tab: BrowserTab, spot: Spot, finger: Int) {
  (x, y) = on_canvas(tab, spot)
  tab.finger_down(css("canvas"), x, y, finger: finger)
}

pub fn finger_move(tab: BrowserTab, spot: Spot, finger: Int) {
  (x, y) = on_canvas(tab, spot)
  tab.finger_move(css("canvas"), x, y, finger: finger)
}

// A single spot makes a round drop, which is 14 pixels wide.
pub fn draw(tab: BrowserTab, spots: [Spot]) {
  point_at(tab, spots[0])
  tab.pointer_down()
  for spot in spots[1..] {
    wait(50ms)
    point_at(tab, spot)
  }

  tab.pointer_up()
}

pub fn erase(tab: BrowserTab, ink: Ink) {
  tab.click(role(:radio, ink.label))
  tab.click("Erase this ink")
}

pub fn color_at(tab: BrowserTab, spot: Spot) -> TestColor {
  (x, y) = on_canvas(tab, spot)
  tab.color_at(css("canvas"), x, y)
}

// Ink of any hue is far brighter than the glass, the glow or a mirror's line.
pub fn is_ink(color: TestColor) -> Bool { color.r + color.g + color.b > 340 }

pub fn has_ink(tab: BrowserTab, spot: Spot) -> Bool { is_ink(color_at(tab, spot)) }

// Links

// Each is the code of one bold drop in the middle of a square.
pub const gold_drop = "AQHkABQAAAAAAAAAAhgAAAAaAAAA"
pub const sky_drop = "AQHkABQAAAAAAAAAAjMAAAA1AAAA"

pub fn pattern_of(code: Str) -> Pattern { pattern_code.decode(code) else panic("it's a pattern") }

pub fn link_to(pattern: Pattern) -> Text { "/#{pattern_code.encode(pattern)}" }

// Leaves out the site's name, as `link_to` does, since a tab can't be sent to one.
pub fn copied_link(tab: BrowserTab) -> Text {
  tab.click("Copy link")
  link = tab.copied() else panic("nothing was copied")
  "/#{link.cut('#').1 else panic("a link has a code")}"
}

// The address of a pattern with one drop, whose mirror A is a second slow.
pub fn friends_link() -> Text {
  tab = open_page(browser: "friend")
  tab.type("Delay of mirror A", "60")
  draw(tab, [drop])
  link = copied_link(tab)
  tab.close()
  link
}

pub fn showing(tab: BrowserTab) -> Pattern { pattern_of(copied_link(tab).cut('#').1 else "") }

pub fn has_link(tab: BrowserTab) -> Bool { not (tab.address().cut('#').1 else "").is_empty() }

// What the browser keeps

// These aren't taken from the page's code, so that a change to one of them fails the tests.
pub table Key | text: Str {
  remembered  | "kaleidoscope"
  undrawn     | "kaleidoscope.undrawn"
  last        | "kaleidoscope.last"
  order       | "kaleidoscope.turns"
}

// It's as if another tab had stored it. A frozen tab doesn't hear of that.
pub fn store_pattern(tab: BrowserTab, key: Key, pattern: Pattern, is_heard: Bool = true) {
  tab.store(:local, key.text, pattern_code.encode(pattern), is_heard: is_heard)
}

pub fn stored_pattern(tab: BrowserTab, key: Key) -> Pattern? {
  pattern_of(try tab.stored(:local, key.text))
}

pub fn remembered(tab: BrowserTab) -> Pattern {
  stored_pattern(tab, :remembered) else panic("it's stored")
}

pub fn offers_last(tab: BrowserTab) -> Bool { tab.is_visible("Last drawing") }

pub fn brought_back(tab: BrowserTab) -> Pattern {
  reload(tab)
  tab.click("Last drawing")
  remembered(tab)
}

// Gives the pattern that's remembered afterward.
pub fn draw_in(tab: BrowserTab, ink: Ink) -> Pattern {
  tab.click(ink.label)
  draw(tab, [(-20.0, 10.0), (20.0, 10.0)])
  remembered(tab)
}

// Draws a Leaf line, clears it and draws a Violet one, so Violet is remembered and Leaf is kept.
pub fn draw_two(tab: BrowserTab) -> (Pattern, Pattern) {
  leaf = draw_in(tab, :leaf)
  tab.click("Clear")
  (leaf, draw_in(tab, :violet))
}

// Every way to put another pattern in a drawing's place.
pub type Replacing = clear | surprise | changed_link

pub fn replace_by(tab: BrowserTab, way: Replacing) {
  match way {
    :clear => tab.press("c")
    :surprise => tab.press("n")
    :changed_link => {
      tab.visit(link_to(doodle.surprise(1)))
      tab.type("Size", "150")
    }
  }
}
