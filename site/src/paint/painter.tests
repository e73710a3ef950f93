import test_tabs { BrowserTab, becomes_true, open_tab }
import ../helpers { Spot, has_ink }
import ../pattern { Pattern }
import ../pattern_code
import ../rules/drawing { Drawing, Mark, Pen, max_marks }

// A short line that's gone over until there's room for only a drop, at 30 pixels down.
fn full_drawing() -> Drawing {
  var drawing = Drawing()
  for i in 0..max_marks - 2 {
    drawing.add(Mark { x: i % 2 * 20, y: -150, frame: 0, touch: :move, pen: Pen {} })
  }

  drawing.add(Mark { x: 0, y: 150, frame: 0, touch: :down, pen: Pen {} })
  drawing.add(Mark { x: 0, y: 150, frame: 0, touch: :up, pen: Pen {} })
  drawing
}

test "the largest drawing reaches the farthest cell, and says that the pen is dry" with test_tabs {
  set_time_limit(120s)
  tab = open_tab("/#{pattern_code.encode(Pattern { shape: :square, drawing: full_drawing() })}")
  tab.press_in("Frame", "end")
  expect becomes_true(2s, () => has_ink(tab, (-432.0, 318.0)) and has_ink(tab, (432.0, 318.0)))
  helpers.draw(tab, [(40.0, 0.0)])
  expect not has_ink(tab, (40.0, 0.0))
    and tab.is_visible("The pen has run dry. Undo or clear to draw more.")
  tab.click("Clear")
  expect not has_ink(tab, (0.0, 30.0))
}

// A mirror, as a point on it and the angle that it makes with the vertical.
type Line = (Spot, F64)

fn reflected(spot: Spot, mirror: Line) -> Spot {
  ((x, y), degrees) = mirror
  (normal_x, normal_y) = (degrees.to_radians().cos(), degrees.to_radians().sin())
  depth = (spot.0 - x) * normal_x + (spot.1 - y) * normal_y
  (spot.0 - 2.0 * depth * normal_x, spot.1 - 2.0 * depth * normal_y)
}

// Every image of a spot that's on the stage, found without any of the page's own geometry.
fn images(spot: Spot, mirrors: [Line]) -> List<Spot> {
  var found: List<Spot> = [spot]
  var next = 0
  while next < found.size {
    for mirror in mirrors {
      (x, y) = reflected(found[next], mirror)
      is_new = found.all(other => (other.0 - x).hypot(other.1 - y) > 1.0)
      if is_new and x.hypot(y) < 700.0 { found.push((x, y)) }
    }

    next += 1
  }

  found.filter(((x, y)) => x.abs() < 475.0 and y.abs() < 395.0)
}

fn expect_symmetry(tab: BrowserTab, mirrors: [Line], least_count: Int) {
  inked = (8.0, -50.0)
  bare = (-8.0, -30.0)
  tab.type("Delay of mirror B", "7")
  tab.click("Show mirrors")
  helpers.draw(tab, [inked])
  tab.press_in("Frame", "end")
  expect images(inked, mirrors).size >= least_count
  expect images(inked, mirrors).filter(spot => not has_ink(tab, spot)) == []
  expect images(bare, mirrors).filter(spot => has_ink(tab, spot)) == []
}

test "once a triangle has caught up, every image has the ink" with test_tabs {
  top = (0.0, -115.47)
  expect_symmetry(helpers.open_page(), [(top, 30.0), (top, -30.0), ((0.0, 57.735), 90.0)], 40)
}

test "once a square has caught up, every image has the ink" with test_tabs {
  tab = helpers.open_page()
  tab.click("Square")
  top_left = (-72.0, -72.0)
  bottom_right = (72.0, 72.0)
  expect_symmetry(
    tab,
    [(top_left, 0.0), (top_left, 90.0), (bottom_right, 0.0), (bottom_right, 90.0)],
    35,
  )
}

test "once a wedge has caught up, every image has the ink" with test_tabs {
  tab = helpers.open_page()
  tab.click("Wedge")
  tab.type("Petals", "5")
  expect_symmetry(tab, [((0.0, 0.0), 18.0), ((0.0, 0.0), -18.0)], 10)
}

test "a wide drop on a slow mirror doesn't spill into the late cell" with test_tabs {
  tab = helpers.open_page()
  tab.click("Square")
  tab.click("Bold")
  tab.click("Show mirrors")
  helpers.draw(tab, [(-70.0, 0.0)])
  tab.type("Frame", "23")
  expect has_ink(tab, (-62.0, 0.0)) and not has_ink(tab, (-80.0, 0.0))
  tab.type("Frame", "24")
  expect has_ink(tab, (-80.0, 0.0))
}
