import test_tabs { BrowserTab, becomes_true, open_tab }
import ../helpers { draw, has_ink, link_to, open_page }
import ../model { Model }
import ../pattern { Pattern }
import ../rules/cell { Shape }
import ../rules/drawing { Drawing, Mark, Pen, max_marks }
import ../rules/mirror { Glazing }

// A short line that's gone over until there's room for only a drop, at 30 pixels down.
fn full_drawing() -> Drawing {
  var drawing = Drawing()
  for i in 0..max_marks - 2 {
    drawing.add(Mark { x: i % 2 * 20, y: -150, frame: 0, touch: :move, pen: Pen {} })
  }

  drawing.add(Mark { x: 0, y: 150, frame: 0, touch: :down, pen: Pen {} })
  drawing.add(Mark { x: 0, y: 150, frame: 0, touch: :up, pen: Pen {} })
  drawing
}

test "the largest drawing reaches the farthest cell, and says that the pen is dry" with test_tabs {
  set_time_limit(120s)
  tab = open_tab(link_to(Pattern { shape: :square, drawing: full_drawing() }))
  tab.press_in("Frame", "end")
  expect becomes_true(2s, () => has_ink(tab, (-432.0, 318.0)) and has_ink(tab, (432.0, 318.0)))
  draw(tab, [(40.0, 0.0)])
  expect not has_ink(tab, (40.0, 0.0))
    and tab.is_visible("The pen has run dry. Undo or clear to draw more.")
  tab.click("Clear")
  expect not has_ink(tab, (0.0, 30.0))
}

fn expect_symmetry(tab: BrowserTab, shape: Shape, least_count: Int) {
  inked = (8.0, -50.0)
  bare = (-8.0, -30.0)
  tab.type("Delay of mirror B", "7")
  tab.click("Show mirrors")
  draw(tab, [inked])
  tab.press_in("Frame", "end")
  model = Model(shape, Glazing {}, 200.0)
  images = model.multiplied([inked], 960.0, 800.0)
  expect images.size >= least_count
  expect images.filter(spot => not has_ink(tab, spot)) == []
  expect model.multiplied([bare], 960.0, 800.0).filter(spot => has_ink(tab, spot)) == []
}

test "once a triangle has caught up, every image has the ink" with test_tabs {
  expect_symmetry(open_page(), :triangle, 40)
}

test "once a square has caught up, every image has the ink" with test_tabs {
  tab = open_page()
  tab.click("Square")
  expect_symmetry(tab, :square, 35)
}

test "once a wedge has caught up, every image has the ink" with test_tabs {
  tab = open_page()
  tab.click("Wedge")
  tab.type("Petals", "5")
  expect_symmetry(tab, :wedge(5), 10)
}

test "a wide drop on a slow mirror doesn't spill into the late cell" with test_tabs {
  tab = open_page()
  tab.click("Square")
  tab.click("Bold")
  tab.click("Show mirrors")
  draw(tab, [(-70.0, 0.0)])

  // Nor does its shine, which is brightest in the first frame.
  for frame in [0, 5, 23] {
    tab.type("Frame", "{frame}")
    expect has_ink(tab, (-62.0, 0.0)) and not has_ink(tab, (-80.0, 0.0))
  }

  tab.type("Frame", "24")
  expect has_ink(tab, (-80.0, 0.0))
}
