import test_tabs { BrowserTab, open_tab, wait }
import ../helpers { Spot, draw, drop, has_ink, open_page }
import ../pattern { Pattern }
import ../pattern_code

with test_tabs

const line: List<Spot> = [(-40.0, 30.0), (-30.0, 30.0), (-20.0, 30.0)]

fn reload(tab: BrowserTab) {
  tab.reload()
  tab.set_frame_rate(20)
  wait(100ms)
}

fn remembered(tab: BrowserTab) -> Pattern {
  pattern_code.decode(tab.stored(:local, "kaleidoscope") else "") else panic("it's stored")
}

fn is_offered(tab: BrowserTab) -> Bool { tab.is_visible("Last drawing") }

test "a drawing outlasts surprises and reloads, with its shape and its mirrors" {
  set_time_limit(120s)
  tab = open_tab("/")
  tab.set_frame_rate(20)
  tab.click("Square")
  tab.type("Delay of mirror A", "10")
  draw(tab, line)
  drawn = remembered(tab)
  tab.click("Surprise me")
  tab.click("Surprise me")
  reload(tab)
  tab.click("Surprise me")
  surprise = remembered(tab)
  reload(tab)
  expect tab.value("Delay of mirror A") == "{surprise.glazing.a.delay}"

  tab.click("Last drawing")
  wait(500ms)
  expect remembered(tab) == drawn and has_ink(tab, line[1]) and not is_offered(tab)
  expect tab.value("Delay of mirror A") == "10" and tab.is_visible("Delay of mirror D")
  tab.click("Undo")
  expect remembered(tab) == surprise and is_offered(tab) and tab.is_disabled("Undo")
}

test "a cleared drawing outlasts a reload, and changes places with the next" {
  set_time_limit(120s)
  tab = open_page()
  draw(tab, line)
  tab.click("Clear")
  draw(tab, [drop])
  reload(tab)
  expect has_ink(tab, drop) and not has_ink(tab, line[1])
  tab.click("Last drawing")
  wait(500ms)
  expect has_ink(tab, line[1]) and not has_ink(tab, drop)
  reload(tab)
  tab.click("Last drawing")
  expect has_ink(tab, drop) and not has_ink(tab, line[1])
}

test "a surprise that nobody drew on isn't kept" {
  tab = open_tab("/")
  tab.click("Surprise me")
  tab.click("Clear")
  reload(tab)
  expect not is_offered(tab)
}
