import test_tabs { BrowserTab, css, role, wait }
import ../helpers { draw, drop, has_ink, in_a, open_page, stored_pattern }
import ../pattern { Pattern }

with test_tabs

test "keys replay, step a frame at a time, clear and undo" {
  tab = open_page()
  draw(tab, [drop])
  tab.press("r")
  tab.press("p")
  for _ in 0..24 { tab.press(".") }
  expect tab.value("Frame") == "24" and has_ink(tab, in_a)
  tab.press(",")
  expect tab.value("Frame") == "23" and not has_ink(tab, in_a)
  tab.press("c")
  expect not has_ink(tab, drop)
  tab.press("ctrl+z")
  expect has_ink(tab, drop)
}

test "with the controls hidden, the pattern fills the window" {
  tab = open_page()
  draw(tab, [drop])
  tab.click("Hide the controls")
  wait(100ms)
  expect tab.bounding_box(css("canvas")).width == 1280.0 and has_ink(tab, drop)
  expect not tab.is_visible("Square")
  tab.press("f")
  expect tab.is_visible("Square")
}

test "keys switch the guides, make up a pattern, and redo" {
  tab = open_page()
  tab.press("m")
  expect not tab.is_checked("Show mirrors") and not tab.is_checked("Show delays")
  tab.press("d")
  expect not tab.is_checked("Show mirrors") and tab.is_checked("Show delays")
  tab.press("n")
  tab.press("ctrl+z")
  expect tab.is_disabled("Clear")
  tab.press("ctrl+shift+z")
  expect tab.is_enabled("Clear")
}

test "holding down the key for a surprise leaves the person's drawing one Undo away" {
  tab = open_page()
  draw(tab, [drop])
  tab.key_down("n")
  for _ in 0..3 { tab.key_repeat("n") }
  tab.key_up("n")
  tab.click("Undo")
  expect has_ink(tab, drop) and tab.value("Delay of mirror A") == "24"
  tab.click("Undo")
  expect tab.is_disabled("Clear")
}

fn state_of(tab: BrowserTab) -> (Text, Pattern?, Int) {
  (tab.screen(), stored_pattern(tab, :remembered), tab.count(css("[role=switch]:checked")))
}

test "a key that's held down acts again just if it steps through frames or through changes" {
  set_time_limit(120s)
  tab = open_page()
  for x in [-30.0, -10.0, 10.0, 30.0] { draw(tab, [(x, 20.0)]) }
  var repeating = List<Text>()
  for command in all {
    keys = command.keys.replace("mod", "ctrl").split('+').list()
    if tab.is_enabled("Frame") { tab.type("Frame", "10") }
    for key in keys { tab.key_down(key) }
    once = state_of(tab)
    tab.key_repeat(keys[keys.size - 1])
    if state_of(tab) != once { repeating.push(command.label) }
    for key in keys { tab.key_up(key) }

    // A dialog would keep the later keys from the page.
    if tab.is_visible(role(:dialog)) { tab.press("escape") }
  }

  expect repeating == ["One frame back", "One frame on", "Undo", "Redo"]
}
