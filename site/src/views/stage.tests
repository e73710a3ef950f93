import test_tabs { BrowserTab, css, wait }
import ../helpers { draw, drop, has_ink, in_a, open_page }

with test_tabs

fn canvas_size(tab: BrowserTab) -> (Text?, Text?) {
  (tab.attribute(css("canvas"), "width"), tab.attribute(css("canvas"), "height"))
}

test "a finished pattern is repainted for a denser screen, and doesn't replay" {
  tab = open_page()
  draw(tab, [drop])
  wait(2s)
  finished = tab.value("Frame")
  expect canvas_size(tab) == ("960", "800") and tab.is_visible("Play")
  tab.resize(1280, 800, pixel_ratio: 2.0)
  wait(100ms)
  expect canvas_size(tab) == ("1920", "1600") and has_ink(tab, drop) and has_ink(tab, in_a)
  expect tab.value("Frame") == finished and tab.is_visible("Play")
}

test "a still picture follows every change of ratio, up to 2, and stays on its frame" {
  set_time_limit(120s)
  tab = open_page()
  draw(tab, [drop])
  frame = each("10", "54")
  tab.type("Frame", frame)
  for (ratio, width) in [
    (1.5, 1440), (3.0, 1920), (1.1, 1056), (2.0, 1920), (0.75, 720), (1.0, 960),
  ] {
    tab.resize(1280, 800, pixel_ratio: ratio)
    wait(100ms)
    expect canvas_size(tab) == ("{width}", "{width * 5 / 6}")
    expect has_ink(tab, drop) and has_ink(tab, in_a) == (frame == "54")
    expect tab.value("Frame") == frame and tab.is_visible("Play")
  }
}
