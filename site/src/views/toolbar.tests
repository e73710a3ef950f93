import test_tabs { open_blank_tab }
import ../helpers { draw, drop }

with test_tabs

test "Last drawing fits a narrow phone, and moves no other button when it appears" {
  tab = open_blank_tab()
  tab.add_touch_screen()
  tab.resize(each(320, 360, 390), 640)
  tab.visit("/")
  draw(tab, [drop])
  before = tab.bounding_box("Undo")
  tab.click("Clear")
  expect tab.bounding_box("Last drawing").x >= 0.0 and tab.bounding_box("Undo") == before
}
