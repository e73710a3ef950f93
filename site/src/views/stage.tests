import test_tabs { BrowserTab, css, wait }
import ../helpers { draw, drop, has_ink, in_a, open_page }

with test_tabs

fn canvas_size(tab: BrowserTab) -> (Text?, Text?) {
  (tab.attribute(css("canvas"), "width"), tab.attribute(css("canvas"), "height"))
}

test "a finished pattern is repainted for a denser screen, and doesn't replay" {
  tab = open_page()
  draw(tab, [drop])
  wait(2s)
  finished = tab.value("Frame")
  expect canvas_size(tab) == ("960", "800") and tab.is_visible("Play")
  tab.resize(1280, 800, pixel_ratio: 2.0)
  wait(100ms)
  expect canvas_size(tab) == ("1920", "1600") and has_ink(tab, drop) and has_ink(tab, in_a)
  expect tab.value("Frame") == finished and tab.is_visible("Play")
}
