// Steps for page tests. Their points are pixels from the middle of the stage. In a window of the
// usual size, a triangle's side is 200 pixels at first, and a square's is 144.
import test_tabs { BrowserTab, TestColor, css, open_tab, wait }

pub type Spot = (F64, F64)

// A drop in the triangle, and its images in mirrors A, B and C, worked out by hand.
pub const drop: Spot = (10.0, 20.0)
pub const in_a: Spot = (-122.3, -56.4)
pub const in_b: Spot = (112.3, -39.1)
pub const in_c: Spot = (10.0, 95.5)

// Opens the page and clears its sample. Frames are slow to paint without a GPU, so it has fewer.
pub fn open_page(browser: Str = "tab") -> BrowserTab {
  tab = open_tab("/", browser: browser)
  tab.set_frame_rate(20)
  tab.click("Clear")
  tab
}

fn on_canvas(tab: BrowserTab, spot: Spot) -> Spot {
  box = tab.bounding_box(css("canvas"))
  (box.width / 2.0 + spot.0, box.height / 2.0 + spot.1)
}

pub fn point_at(tab: BrowserTab, spot: Spot) {
  (x, y) = on_canvas(tab, spot)
  tab.point_at(css("canvas"), x, y)
}

pub fn finger_down(tab: BrowserTab, spot: Spot, finger: Int) {
  (x, y) = on_canvas(tab, spot)
  tab.finger_down(css("canvas"), x, y, finger: finger)
}

pub fn finger_move(tab: BrowserTab, spot: Spot, finger: Int) {
  (x, y) = on_canvas(tab, spot)
  tab.finger_move(css("canvas"), x, y, finger: finger)
}

// A single spot makes a round drop, which is 14 pixels wide.
pub fn draw(tab: BrowserTab, spots: [Spot]) {
  point_at(tab, spots[0])
  tab.pointer_down()
  for spot in spots[1..] {
    wait(50ms)
    point_at(tab, spot)
  }

  tab.pointer_up()
}

pub fn color_at(tab: BrowserTab, spot: Spot) -> TestColor {
  (x, y) = on_canvas(tab, spot)
  tab.color_at(css("canvas"), x, y)
}

// Ink of any hue is far brighter than the glass, the glow or a mirror's line.
pub fn is_ink(color: TestColor) -> Bool { color.r + color.g + color.b > 340 }

pub fn has_ink(tab: BrowserTab, spot: Spot) -> Bool { is_ink(color_at(tab, spot)) }
