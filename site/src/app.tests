import test_tabs { css, open_tab, wait }
import ./helpers { Spot, draw, finger_down, finger_move, has_ink, point_at }

with test_tabs

// A drop in the triangle, and its images in mirrors A, B and C, worked out by hand.
const drop: Spot = (10.0, 20.0)
const in_a: Spot = (-122.3, -56.4)
const in_b: Spot = (112.3, -39.1)
const in_c: Spot = (10.0, 95.5)

test "a drop shows at once in the quick mirrors, and later in the slow one" {
  tab = open_tab("/")
  draw(tab, [drop])
  wait(100ms)
  expect has_ink(tab, drop) and has_ink(tab, in_b) and has_ink(tab, in_c)
  expect not has_ink(tab, in_a)
  wait(400ms)
  expect has_ink(tab, in_a)
}

test "a line that crosses a mirror bounces back into the chamber" {
  tab = open_tab("/")
  draw(tab, [(0.0, 40.0), (0.0, 70.0), (0.0, 100.0)])
  wait(100ms)
  expect has_ink(tab, (0.0, 20.0)) and not has_ink(tab, (0.0, 0.0))
}

test "the pointer leaves no ink between strokes" {
  tab = open_tab("/")
  draw(tab, [(-40.0, 30.0)])
  point_at(tab, (0.0, 30.0))
  draw(tab, [(40.0, 30.0)])
  wait(1s)
  expect has_ink(tab, (-40.0, 30.0)) and has_ink(tab, (40.0, 30.0))
  expect not has_ink(tab, (0.0, 30.0))
}

test "a second finger doesn't disturb a stroke, and an interrupted touch ends it" {
  tab = open_tab("/")
  finger_down(tab, (-40.0, 30.0), 1)
  finger_down(tab, (0.0, -50.0), 2)
  finger_move(tab, (0.0, -20.0), 2)
  tab.finger_up(finger: 2)
  wait(500ms)
  finger_move(tab, (0.0, 30.0), 1)
  tab.cancel_touch()
  draw(tab, [(50.0, 30.0)])
  wait(1s)
  expect has_ink(tab, (-10.0, 30.0)) and has_ink(tab, (50.0, 30.0))
  expect not has_ink(tab, (0.0, -30.0)) and not has_ink(tab, (25.0, 30.0))
}
