// The page as a whole: its shapes, mirrors and pen. README.md says where other tests go.
import test_tabs { css, open_tab, role, wait }
import ./helpers { color_at, draw, drop, finger_down, has_ink, in_a, in_b, in_c, open_page }

with test_tabs

// state/filming.tests and state/saving.tests have its last step.
test "README.md's example goes as it says" {
  set_time_limit(120s)
  tab = open_tab("/")
  tab.set_frame_rate(20)
  expect tab.texts(css(".letter.slow")) == ["A"] and tab.value("Delay of mirror A") == "24"
  tab.press_in("Delay of mirror B", "end")
  expect tab.texts(css(".letter.slow")) == ["A", "B"] and tab.is_visible("60 frames")
  draw(tab, [drop])
  for _ in ["as it's drawn", "as it's replayed"] {
    wait(200ms)
    expect [drop, in_c, in_a, in_b].map(spot => has_ink(tab, spot)) == [true, true, false, false]
    wait(700ms)
    expect has_ink(tab, in_a) and not has_ink(tab, in_b)
    wait(200ms)
    expect has_ink(tab, in_b)
    tab.click("Replay")
  }
}

test "a drop shows at once in the quick mirrors, and later in the slow one" {
  tab = open_page()
  draw(tab, [drop])
  wait(100ms)
  expect has_ink(tab, drop) and has_ink(tab, in_b) and has_ink(tab, in_c)
  expect not has_ink(tab, in_a)
  wait(400ms)
  expect has_ink(tab, in_a)
}

test "a line that crosses a mirror bounces back into the chamber" {
  tab = open_page()
  draw(tab, [(0.0, 40.0), (0.0, 70.0), (0.0, 100.0)])
  wait(100ms)
  expect has_ink(tab, (0.0, 20.0)) and not has_ink(tab, (0.0, 0.0))
}

test "a square has four mirrors, and a wedge has two and keeps its petals" {
  tab = open_page()
  expect tab.texts(css(".letter")) == ["A", "B", "C"]
  tab.click("Square")
  expect tab.texts(css(".letter")) == ["A", "B", "C", "D"]
  expect tab.is_visible(role(:img, "A kaleidoscope of 49 cells"))
  tab.click("Wedge")
  tab.type("Petals", "5")
  tab.click("Triangle")
  tab.click("Wedge")
  expect tab.texts(css(".letter")) == ["A", "B"]
  expect tab.is_visible(role(:img, "A kaleidoscope of 10 cells"))
}

test "a drawing stays where it is when the shape changes, and grows with the size" {
  tab = open_page()
  draw(tab, [drop])
  tab.press_in("Frame", "end")
  tab.click("Square")
  expect tab.value("Frame") == "0"
  wait(1s)
  expect has_ink(tab, drop) and has_ink(tab, (134.0, 20.0)) and not has_ink(tab, in_c)
  tab.type("Size", "200")
  wait(100ms)
  expect has_ink(tab, (20.0, 40.0)) and not has_ink(tab, drop)
}

test "slowing a mirror shows the ripple again" {
  tab = open_page()
  draw(tab, [drop])
  wait(1s)
  tab.type("Delay of mirror C", "60")
  tab.press("tab")
  wait(800ms)
  expect has_ink(tab, in_a) and not has_ink(tab, in_c)
  wait(400ms)
  expect has_ink(tab, in_c)
  expect tab.texts(css(".mirror .reading"))
    == ["24 frames", "−40°", "0 frames", "−10°", "60 frames", "0°"]
}

test "tints add up along a copy's bounces" {
  tab = open_page()
  tab.click("Square")
  tab.type("Delay of mirror A", "0")
  tab.type("Tint of mirror A", "15")
  tab.type("Tint of mirror C", "45")
  tab.click("Rose")
  draw(tab, [(0.0, -30.0)])
  tab.click("Ember")
  draw(tab, [(0.0, 30.0)])
  wait(1s)

  // Ember is 45 degrees on from rose, so rose's image in C is the color of ember.
  expect color_at(tab, (144.0, -30.0)) == color_at(tab, (0.0, 30.0))
  expect color_at(tab, (0.0, -30.0)) != color_at(tab, (0.0, 30.0))

  // Rose after C, A and C again is 105 degrees on, as is ember after A and C.
  expect color_at(tab, (432.0, -30.0)) == color_at(tab, (-288.0, 30.0))
  expect color_at(tab, (432.0, -30.0)) != color_at(tab, (144.0, -30.0))
}

test "a bold brush is wider than a fine one" {
  tab = open_page()
  tab.click("Bold")
  draw(tab, [(-30.0, 20.0)])
  tab.click("Fine")
  draw(tab, [(30.0, 20.0)])
  wait(1s)
  expect has_ink(tab, (-30.0, 31.0))
  expect has_ink(tab, (30.0, 20.0)) and not has_ink(tab, (30.0, 25.0))
}

test "the page fits a phone, with a chamber that a finger can draw in" {
  tab = open_page()
  tab.resize(390, 800)
  wait(100ms)
  expect not tab.overflows_horizontally(css("html, aside, .floating"))

  // The triangle's side is 150 pixels, so mirror C is 43 below the middle.
  finger_down(tab, (10.0, 20.0), 1)
  tab.finger_up()
  wait(100ms)
  expect has_ink(tab, (10.0, 20.0)) and has_ink(tab, (10.0, 66.6))
}

test "random use breaks nothing" {
  // A step may make a whole movie.
  set_time_limit(300s)
  tab = open_page()
  tab.set_frame_rate(4)
  draw(tab, [drop, in_b])
  tab.run_random_steps(60)
}
