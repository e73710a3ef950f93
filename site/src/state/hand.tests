import test_tabs { BrowserTab, css, open_blank_tab, wait }
import ../helpers { Spot, draw, finger_down, finger_move, remembered, stored_pattern }
import ../rules/drawing { Mark }

with test_tabs

// The triangle's side is 150 pixels here.
fn open_phone() -> BrowserTab {
  tab = open_blank_tab()
  tab.add_touch_screen()
  tab.resize(390, 800)
  tab.visit("/")
  tab.set_frame_rate(20)
  tab
}

fn spot_of(mark: Mark) -> Spot { ((F64(mark.x) * 0.15).round(), (F64(mark.y) * 0.15).round()) }

test "with delays showing, a tap reads a route and a drag draws" {
  set_time_limit(120s)
  tab = open_phone()
  tab.click("Show delays")
  finger_down(tab, (75.0, -43.0), 1)
  finger_move(tab, (79.0, -43.0), 1)
  tab.finger_up()
  expect tab.texts(css(".caption")) == ["B · 0 frames late · tint −10°"]
  expect tab.is_disabled("Undo") and stored_pattern(tab, :remembered) is none
  tab.click("Show delays")
  expect tab.has_text(css(".caption"), "Your turn")

  tab.click("Show delays")
  finger_down(tab, (-20.0, 20.0), 1)
  finger_move(tab, (20.0, 20.0), 1)
  tab.finger_up()
  marks = remembered(tab).drawing.marks
  expect (spot_of(marks[0]), marks[0].touch) == ((-20.0, 20.0), :down)
  expect spot_of(marks[marks.size - 1]) == (20.0, 20.0)
  tab.click("Undo")
  expect tab.is_disabled("Undo")
}

// A pointer's path, in pixels from where it comes down, and whether it ever gets 10 pixels away.
data Gesture { path: List<Spot>, goes_far: Bool }

const gestures: List<Gesture> = [
  Gesture { path: [], goes_far: false },
  Gesture { path: [(0.0, 9.0)], goes_far: false },
  Gesture { path: [(-7.0, 7.0)], goes_far: false },
  Gesture { path: [(8.0, 0.0), (-8.0, 0.0), (0.0, -8.0)], goes_far: false },
  Gesture { path: [(10.0, 0.0)], goes_far: true },
  Gesture { path: [(8.0, -8.0)], goes_far: true },
  Gesture { path: [(-24.0, 0.0), (0.0, 0.0)], goes_far: true },
]

type Way = mouse | finger | interrupted_finger | finger_beside_another

fn make(tab: BrowserTab, gesture: Gesture, way: Way) {
  if way == :mouse { return draw(tab, [(0.0, 0.0)] + gesture.path) }
  finger_down(tab, (0.0, 0.0), 1)
  if way == :finger_beside_another {
    finger_down(tab, (60.0, 0.0), 2)
    finger_move(tab, (90.0, 0.0), 2)
    tab.finger_up(finger: 2)
  }

  for spot in gesture.path { finger_move(tab, spot, 1) }
  if way == :interrupted_finger { tab.cancel_touch() } else { tab.finger_up() }
}

test "a pointer makes one stroke from where it came down, unless it's a finger reading a route" {
  set_time_limit(120s)
  (way, shows_delays) = (each(Way.all), each(true, false))
  tab = open_phone()
  tab.click("Clear")
  if shows_delays { tab.click("Show delays") }
  tab.type("Size", "40")
  for gesture in gestures {
    make(tab, gesture, way)
    marks = remembered(tab).drawing.marks
    if shows_delays and way != :mouse and not gesture.goes_far {
      expect marks == []
    } else {
      expect marks.filter(mark => mark.touch == :down).map(spot_of) == [(0.0, 0.0)]
      expect marks[marks.size - 1].touch == :up
      tab.press("ctrl+z")
    }
  }

  // No step is left over.
  tab.press("ctrl+z")
  expect tab.value("Size") == "100"
}

test "reading a route leaves a paused ripple paused, and what was undone can be redone" {
  tab = open_phone()
  tab.click("Show delays")
  tab.click("Clear")
  tab.click("Undo")
  tab.type("Frame", "20")
  make(tab, gestures[1], :finger)
  wait(200ms)
  expect tab.value("Frame") == "20" and tab.is_enabled("Redo")
}
