import test_tabs { BrowserTab, css, open_blank_tab, wait }
import ../helpers { Spot, finger_down, finger_move }
import ../pattern_code
import ../rules/drawing { Mark }

with test_tabs

// The triangle's side is 150 pixels here.
fn open_phone() -> BrowserTab {
  tab = open_blank_tab()
  tab.add_touch_screen()
  tab.resize(390, 800)
  tab.visit("/")
  tab.set_frame_rate(20)
  tab
}

// Gives none if nothing has been changed.
fn stored_marks(tab: BrowserTab) -> List<Mark>? {
  code = try tab.stored(:local, "kaleidoscope")
  (pattern_code.decode(code) else panic("it's a pattern")).drawing.marks
}

fn spot_of(mark: Mark) -> Spot { ((F64(mark.x) * 0.15).round(), (F64(mark.y) * 0.15).round()) }

test "with delays showing, a tap reads a route and a drag draws" {
  set_time_limit(120s)
  tab = open_phone()
  tab.click("Show delays")
  finger_down(tab, (75.0, -43.0), 1)
  finger_move(tab, (79.0, -43.0), 1)
  tab.finger_up()
  expect tab.texts(css(".caption")) == ["B · 0 frames late · tint −10°"]
  expect tab.is_disabled("Undo") and stored_marks(tab) is none
  tab.click("Show delays")
  expect tab.has_text(css(".caption"), "Your turn")

  tab.click("Show delays")
  finger_down(tab, (-20.0, 20.0), 1)
  finger_move(tab, (20.0, 20.0), 1)
  tab.finger_up()
  marks = stored_marks(tab) else panic("it's stored")
  expect (spot_of(marks[0]), marks[0].touch) == ((-20.0, 20.0), :down)
  expect spot_of(marks[marks.size - 1]) == (20.0, 20.0)
  tab.click("Undo")
  expect tab.is_disabled("Undo")
}
