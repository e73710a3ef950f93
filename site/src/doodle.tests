import test_tabs { css, open_blank_tab, open_tab, wait }
import ./helpers { draw, drop, has_ink }

test "a surprise is drawn between its mirrors, and the first is slow" (seed: Int) {
  made = surprise(seed)
  expect made.glazing.a.delay > 0 and made.drawing.marks.size > 100
  for side in plane.sides(plane.corners(made.shape.chamber())) {
    expect made.drawing.marks.all(mark => side.depth(dab.position(mark)) > -0.01)
  }
}

// The sample has a drop here, on mirror C.
const in_sample = (42.0, 57.7)

test "the page opens on a sample that plays, and the first stroke replaces it" with test_tabs {
  tab = open_tab("/")
  tab.set_frame_rate(20)
  expect tab.is_visible("Pause") and tab.has_text(css(".caption"), "Your turn")
  tab.click("Show mirrors")
  expect has_ink(tab, in_sample)
  draw(tab, [drop])
  wait(100ms)
  expect has_ink(tab, drop) and not has_ink(tab, in_sample)
  expect tab.texts(css(".caption p")) == []
  tab.click("Undo")
  expect has_ink(tab, in_sample) and not has_ink(tab, drop)
}

test "the sample follows the shape, and still makes way" with test_tabs {
  tab = open_tab("/")
  tab.click("Wedge")
  tab.type("Petals", "4")
  expect tab.has_text(css(".caption"), "Your turn")
}

test "a surprise can be undone" with test_tabs {
  tab = helpers.open_page()
  draw(tab, [drop])
  tab.click("Surprise me")
  expect tab.is_visible("Pause") and tab.value("Tint of mirror A") != "-40"
  tab.click("Undo")
  expect has_ink(tab, drop) and tab.value("Tint of mirror A") == "-40"
}

test "nothing moves by itself for someone who wants less motion" with test_tabs {
  tab = open_blank_tab()
  tab.set_reduced_motion(true)
  tab.visit("/")
  expect tab.is_visible("Play")
  tab.click("Square")
  expect tab.is_visible("Play")
  tab.click("Replay")
  expect tab.is_visible("Pause")
}
