import test_tabs { BrowserTab, css, open_blank_tab, wait }
import ../helpers {
  Spot, draw, drop, finger_down, finger_move, has_ink, open_page, point_at, remembered,
  stored_pattern,
}
import ../rules/drawing { Mark }

with test_tabs

// The triangle's side is 150 pixels here.
fn open_phone() -> BrowserTab {
  tab = open_blank_tab()
  tab.add_touch_screen()
  tab.resize(390, 800)
  tab.visit("/")
  tab.set_frame_rate(20)
  tab
}

fn spot_of(mark: Mark) -> Spot { ((F64(mark.x) * 0.15).round(), (F64(mark.y) * 0.15).round()) }

test "with delays showing, a tap reads a route and a drag draws" {
  set_time_limit(120s)
  tab = open_phone()
  tab.click("Show delays")
  finger_down(tab, (75.0, -43.0), 1)
  finger_move(tab, (79.0, -43.0), 1)
  tab.finger_up()
  expect tab.texts(css(".caption")) == ["B · 0 frames late · tint −10°"]
  expect tab.is_disabled("Undo") and stored_pattern(tab, :remembered) is none
  tab.click("Show delays")
  expect tab.has_text(css(".caption"), "Your turn")

  tab.click("Show delays")
  finger_down(tab, (-20.0, 20.0), 1)
  finger_move(tab, (20.0, 20.0), 1)
  tab.finger_up()
  marks = remembered(tab).drawing.marks
  expect (spot_of(marks[0]), marks[0].touch) == ((-20.0, 20.0), :down)
  expect spot_of(marks[marks.size - 1]) == (20.0, 20.0)
  tab.click("Undo")
  expect tab.is_disabled("Undo")
}

// A pointer's path, in pixels from where it comes down, and whether it ever gets 10 pixels away.
data Gesture { path: List<Spot>, goes_far: Bool }

const gestures: List<Gesture> = [
  Gesture { path: [], goes_far: false },
  Gesture { path: [(0.0, 9.0)], goes_far: false },
  Gesture { path: [(-7.0, 7.0)], goes_far: false },
  Gesture { path: [(8.0, 0.0), (-8.0, 0.0), (0.0, -8.0)], goes_far: false },
  Gesture { path: [(10.0, 0.0)], goes_far: true },
  Gesture { path: [(8.0, -8.0)], goes_far: true },
  Gesture { path: [(-24.0, 0.0), (0.0, 0.0)], goes_far: true },
]

type Way = mouse | finger | interrupted_finger | finger_beside_another

fn make(tab: BrowserTab, gesture: Gesture, way: Way) {
  if way == :mouse { return draw(tab, [(0.0, 0.0)] + gesture.path) }
  finger_down(tab, (0.0, 0.0), 1)
  if way == :finger_beside_another {
    finger_down(tab, (60.0, 0.0), 2)
    finger_move(tab, (90.0, 0.0), 2)
    tab.finger_up(finger: 2)
  }

  for spot in gesture.path { finger_move(tab, spot, 1) }
  if way == :interrupted_finger { tab.cancel_touch() } else { tab.finger_up() }
}

test "a pointer makes one stroke from where it came down, unless it's a finger reading a route" {
  set_time_limit(120s)
  (way, shows_delays) = (each(Way.all), each(true, false))
  tab = open_phone()
  tab.click("Clear")
  if shows_delays { tab.click("Show delays") }
  tab.type("Size", "40")
  for gesture in gestures {
    make(tab, gesture, way)
    marks = remembered(tab).drawing.marks
    if shows_delays and way != :mouse and not gesture.goes_far {
      expect marks == []
    } else {
      expect marks.filter(mark => mark.touch == :down).map(spot_of) == [(0.0, 0.0)]
      expect marks[marks.size - 1].touch == :up
      tab.press("ctrl+z")
    }
  }

  // No step is left over.
  tab.press("ctrl+z")
  expect tab.value("Size") == "100"
}

test "reading a route leaves a paused ripple paused, and what was undone can be redone" {
  tab = open_phone()
  tab.click("Show delays")
  tab.click("Clear")
  tab.click("Undo")
  tab.type("Frame", "20")
  make(tab, gestures[1], :finger)
  wait(200ms)
  expect tab.value("Frame") == "20" and tab.is_enabled("Redo")
}

test "the pointer leaves no ink between strokes" {
  tab = open_page()
  draw(tab, [(-40.0, 30.0)])
  point_at(tab, (0.0, 30.0))
  draw(tab, [(40.0, 30.0)])
  wait(1s)
  expect has_ink(tab, (-40.0, 30.0)) and has_ink(tab, (40.0, 30.0))
  expect not has_ink(tab, (0.0, 30.0))
}

test "a second finger doesn't disturb a stroke, and an interrupted touch ends it" {
  tab = open_page()
  finger_down(tab, (-40.0, 30.0), 1)
  finger_down(tab, (0.0, -50.0), 2)
  finger_move(tab, (0.0, -20.0), 2)
  tab.finger_up(finger: 2)
  wait(500ms)
  finger_move(tab, (0.0, 30.0), 1)
  tab.cancel_touch()
  draw(tab, [(50.0, 30.0)])
  wait(1s)
  expect has_ink(tab, (-10.0, 30.0)) and has_ink(tab, (50.0, 30.0))
  expect not has_ink(tab, (0.0, -30.0)) and not has_ink(tab, (25.0, 30.0))
}

test "leaving the window ends a stroke" {
  tab = open_page()
  point_at(tab, (-40.0, 30.0))
  tab.pointer_down()
  tab.hide()
  tab.show()
  point_at(tab, (40.0, 30.0))
  tab.pointer_up()
  wait(100ms)
  expect has_ink(tab, (-40.0, 30.0)) and not has_ink(tab, (0.0, 30.0))
}

test "resizing the window in the middle of a stroke draws no line" {
  tab = open_page()
  point_at(tab, (-40.0, 30.0))
  tab.pointer_down()
  tab.resize(1120, 800)
  wait(100ms)

  // The pointer has hardly moved, but the stage's middle has gone 80 pixels to the left.
  point_at(tab, (41.0, 30.0))
  tab.pointer_up()
  wait(100ms)
  expect has_ink(tab, (-40.0, 30.0)) and not has_ink(tab, (0.0, 30.0))
}

// Every way that the pattern can move under a pen that's down.
type Shift = narrower | shorter | turned | controls_hidden | larger_cells

test "however the pattern moves under the pen, the stroke ends where it had got to" {
  set_time_limit(120s)
  shift = each(Shift.all)
  tab = open_page()
  finger_down(tab, (-40.0, 30.0), 1)
  match shift {
    :narrower => tab.resize(1000, 800)
    :shorter => tab.resize(1280, 600)
    :turned => tab.resize(800, 1280)
    :controls_hidden => tab.press("f")
    :larger_cells => tab.press_in("Size", "end")
  }

  finger_move(tab, (40.0, 30.0), 1)
  tab.finger_up()
  expect remembered(tab).drawing.marks.map(mark => (mark.x, mark.y, mark.touch))
    == [(-200, 150, :down), (-200, 150, :up)]
}

test "the right button doesn't draw" {
  tab = open_page()
  point_at(tab, drop)
  tab.right_click(css("canvas"))
  expect tab.is_disabled("Clear")
}
