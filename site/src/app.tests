import test_tabs { TestColor, css, role, wait }
import ./helpers {
  color_at, draw, drop, finger_down, finger_move, has_ink, in_a, in_b, in_c, open_page, point_at,
  remembered,
}

with test_tabs

test "a drop shows at once in the quick mirrors, and later in the slow one" {
  tab = open_page()
  draw(tab, [drop])
  wait(100ms)
  expect has_ink(tab, drop) and has_ink(tab, in_b) and has_ink(tab, in_c)
  expect not has_ink(tab, in_a)
  wait(400ms)
  expect has_ink(tab, in_a)
}

test "a line that crosses a mirror bounces back into the chamber" {
  tab = open_page()
  draw(tab, [(0.0, 40.0), (0.0, 70.0), (0.0, 100.0)])
  wait(100ms)
  expect has_ink(tab, (0.0, 20.0)) and not has_ink(tab, (0.0, 0.0))
}

test "the pointer leaves no ink between strokes" {
  tab = open_page()
  draw(tab, [(-40.0, 30.0)])
  point_at(tab, (0.0, 30.0))
  draw(tab, [(40.0, 30.0)])
  wait(1s)
  expect has_ink(tab, (-40.0, 30.0)) and has_ink(tab, (40.0, 30.0))
  expect not has_ink(tab, (0.0, 30.0))
}

test "a second finger doesn't disturb a stroke, and an interrupted touch ends it" {
  tab = open_page()
  finger_down(tab, (-40.0, 30.0), 1)
  finger_down(tab, (0.0, -50.0), 2)
  finger_move(tab, (0.0, -20.0), 2)
  tab.finger_up(finger: 2)
  wait(500ms)
  finger_move(tab, (0.0, 30.0), 1)
  tab.cancel_touch()
  draw(tab, [(50.0, 30.0)])
  wait(1s)
  expect has_ink(tab, (-10.0, 30.0)) and has_ink(tab, (50.0, 30.0))
  expect not has_ink(tab, (0.0, -30.0)) and not has_ink(tab, (25.0, 30.0))
}

test "a square has four mirrors, and a wedge has two and keeps its petals" {
  tab = open_page()
  expect tab.texts(css(".letter")) == ["A", "B", "C"]
  tab.click("Square")
  expect tab.texts(css(".letter")) == ["A", "B", "C", "D"]
  expect tab.is_visible(role(:img, "A kaleidoscope of 49 cells"))
  tab.click("Wedge")
  tab.type("Petals", "5")
  tab.click("Triangle")
  tab.click("Wedge")
  expect tab.texts(css(".letter")) == ["A", "B"]
  expect tab.is_visible(role(:img, "A kaleidoscope of 10 cells"))
}

test "a drawing stays where it is when the shape changes, and grows with the size" {
  tab = open_page()
  draw(tab, [drop])
  tab.press_in("Frame", "end")
  tab.click("Square")
  expect tab.value("Frame") == "0"
  wait(1s)
  expect has_ink(tab, drop) and has_ink(tab, (134.0, 20.0)) and not has_ink(tab, in_c)
  tab.type("Size", "200")
  wait(100ms)
  expect has_ink(tab, (20.0, 40.0)) and not has_ink(tab, drop)
}

test "slowing a mirror shows the ripple again" {
  tab = open_page()
  draw(tab, [drop])
  wait(1s)
  tab.type("Delay of mirror C", "60")
  tab.press("tab")
  wait(800ms)
  expect has_ink(tab, in_a) and not has_ink(tab, in_c)
  wait(400ms)
  expect has_ink(tab, in_c)
  expect tab.texts(css(".mirror .reading"))
    == ["24 frames", "−40°", "0 frames", "−10°", "60 frames", "0°"]
}

test "tints add up along a copy's bounces" {
  tab = open_page()
  tab.click("Square")
  tab.type("Delay of mirror A", "0")
  tab.type("Tint of mirror A", "15")
  tab.type("Tint of mirror C", "45")
  tab.click("Rose")
  draw(tab, [(0.0, -30.0)])
  tab.click("Ember")
  draw(tab, [(0.0, 30.0)])
  wait(1s)

  // Ember is 45 degrees on from rose, so rose's image in C is the color of ember.
  expect color_at(tab, (144.0, -30.0)) == color_at(tab, (0.0, 30.0))
  expect color_at(tab, (0.0, -30.0)) != color_at(tab, (0.0, 30.0))

  // Rose after C, A and C again is 105 degrees on, as is ember after A and C.
  expect color_at(tab, (432.0, -30.0)) == color_at(tab, (-288.0, 30.0))
  expect color_at(tab, (432.0, -30.0)) != color_at(tab, (144.0, -30.0))
}

test "a bold brush is wider than a fine one" {
  tab = open_page()
  tab.click("Bold")
  draw(tab, [(-30.0, 20.0)])
  tab.click("Fine")
  draw(tab, [(30.0, 20.0)])
  wait(1s)
  expect has_ink(tab, (-30.0, 31.0))
  expect has_ink(tab, (30.0, 20.0)) and not has_ink(tab, (30.0, 25.0))
}

test "pointing at a cell tells its quickest route, and what that adds up to" {
  tab = open_page()
  tab.type("Delay of mirror B", "5")
  tab.click("Show delays")
  point_at(tab, (0.0, 0.0))
  expect tab.texts(css(".caption")) == ["This is the original."]

  // Two routes lead to the cell beyond the top corner.
  point_at(tab, (0.0, -230.0))
  expect tab.texts(css(".caption")) == ["B → A → B · 34 frames late · tint −60°"]
  tab.type("Delay of mirror B", "30")
  point_at(tab, (0.0, -231.0))
  expect tab.texts(css(".caption")) == ["A → B → A · 78 frames late · tint −90°"]
  tab.hover("Square")
  expect tab.has_text(css(".caption"), "Point at a cell")
}

test "cells are labeled alike just when their delays are alike" {
  tab = open_page()
  tab.click("Square")
  tab.click("Show delays")

  // This is a strip through each label in the middle row, from left to right.
  labels = [-432.0, -288.0, -144.0, 0.0, 144.0, 288.0].map(x => {
    List.filled_by(12, i => color_at(tab, (x - 6.0 + F64(i), 0.0)))
  })

  // Their delays are 48, 24, 24, 0, 0 and 24.
  expect labels.map(label => labels.find(label)) == [0, 1, 1, 3, 3, 1]
}

test "a slow mirror is drawn in gold, until the mirrors are hidden" {
  tab = open_page()
  tab.click("Square")
  expect color_at(tab, (-72.0, 30.0)) == TestColor { r: 255, g: 200, b: 97, a: 255 }
  expect color_at(tab, (72.0, 30.0)).b > color_at(tab, (72.0, 30.0)).r
  tab.click("Show mirrors")
  expect not has_ink(tab, (-72.0, 30.0))
}

test "the page fits a phone, with a chamber that a finger can draw in" {
  tab = open_page()
  tab.resize(390, 800)
  wait(100ms)
  expect not tab.overflows_horizontally(css("html, aside, .floating"))

  // The triangle's side is 150 pixels, so mirror C is 43 below the middle.
  finger_down(tab, (10.0, 20.0), 1)
  tab.finger_up()
  wait(100ms)
  expect has_ink(tab, (10.0, 20.0)) and has_ink(tab, (10.0, 66.6))
}

test "leaving the window ends a stroke" {
  tab = open_page()
  point_at(tab, (-40.0, 30.0))
  tab.pointer_down()
  tab.hide()
  tab.show()
  point_at(tab, (40.0, 30.0))
  tab.pointer_up()
  wait(100ms)
  expect has_ink(tab, (-40.0, 30.0)) and not has_ink(tab, (0.0, 30.0))
}

test "resizing the window in the middle of a stroke draws no line" {
  tab = open_page()
  point_at(tab, (-40.0, 30.0))
  tab.pointer_down()
  tab.resize(1120, 800)
  wait(100ms)

  // The pointer has hardly moved, but the stage's middle has gone 80 pixels to the left.
  point_at(tab, (41.0, 30.0))
  tab.pointer_up()
  wait(100ms)
  expect has_ink(tab, (-40.0, 30.0)) and not has_ink(tab, (0.0, 30.0))
}

// Every way that the pattern can move under a pen that's down.
type Shift = narrower | shorter | turned | controls_hidden | larger_cells

test "however the pattern moves under the pen, the stroke ends where it had got to" {
  set_time_limit(120s)
  shift = each(Shift.all)
  tab = open_page()
  finger_down(tab, (-40.0, 30.0), 1)
  match shift {
    :narrower => tab.resize(1000, 800)
    :shorter => tab.resize(1280, 600)
    :turned => tab.resize(800, 1280)
    :controls_hidden => tab.press("f")
    :larger_cells => tab.press_in("Size", "end")
  }

  finger_move(tab, (40.0, 30.0), 1)
  tab.finger_up()
  expect remembered(tab).drawing.marks.map(mark => (mark.x, mark.y, mark.touch))
    == [(-200, 150, :down), (-200, 150, :up)]
}

test "the right button doesn't draw" {
  tab = open_page()
  point_at(tab, drop)
  tab.right_click(css("canvas"))
  expect tab.is_disabled("Clear")
}

test "random use breaks nothing" {
  // A step may make a whole movie.
  set_time_limit(300s)
  tab = open_page()
  tab.set_frame_rate(4)
  draw(tab, [drop, in_b])
  tab.run_random_steps(60)
}
