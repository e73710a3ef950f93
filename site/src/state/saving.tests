import test_tabs { BrowserTab, wait }
import ../helpers { draw, drop, open_page }

with test_tabs

fn saved(tab: BrowserTab) -> List<u8> {
  before = tab.downloads().size
  tab.click("Save picture")

  // The browser encodes a PNG in real time, which no wait on the test's clock covers. So this asks
  // until it's done, and the test's time limit ends it if it never is.
  while tab.downloads().size == before { wait(100ms) }
  tab.downloads()[before].body
}

test "the picture is a PNG of the stage's shape, once there's something to save" {
  set_time_limit(120s)
  tab = open_page()
  expect tab.is_disabled("Save picture")
  draw(tab, [drop])
  picture = saved(tab)
  expect tab.downloads()[0].name == "kaleidoscope.png" and picture[1..4] == "PNG".bytes
  expect (picture.be32(16), picture.be32(20)) == (2400, 2000)
}

test "a picture saved mid-ripple has every copy, and no guides" {
  set_time_limit(120s)
  tab = open_page()
  tab.click("Square")
  draw(tab, [drop])
  tab.click("Show delays")
  tab.type("Frame", "1")
  mid_ripple = saved(tab)

  // With no delays, there's no copy that could be missing.
  tab.type("Delay of mirror A", "0")
  tab.click("Show delays")
  tab.click("Show mirrors")
  is_same = saved(tab) == mid_ripple
  expect is_same

  draw(tab, [(-30.0, 20.0)])
  has_changed = saved(tab) != mid_ripple
  expect has_changed
}
