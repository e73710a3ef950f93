import test_tabs { becomes_true, open_tab }
import ../helpers { has_ink }
import ../pattern { Pattern }
import ../pattern_code
import ../rules/drawing { Drawing, Mark, Pen, max_marks }

// A short line that's gone over until there's room for only a drop, at 30 pixels down.
fn full_drawing() -> Drawing {
  var drawing = Drawing()
  for i in 0..max_marks - 2 {
    drawing.add(Mark { x: i % 2 * 20, y: -150, frame: 0, touch: :move, pen: Pen {} })
  }

  drawing.add(Mark { x: 0, y: 150, frame: 0, touch: :down, pen: Pen {} })
  drawing.add(Mark { x: 0, y: 150, frame: 0, touch: :up, pen: Pen {} })
  drawing
}

test "the largest drawing reaches the farthest cell, and says that the pen is dry" with test_tabs {
  set_time_limit(120s)
  tab = open_tab("/#{pattern_code.encode(Pattern { shape: :square, drawing: full_drawing() })}")
  tab.press_in("Frame", "end")
  expect becomes_true(2s, () => has_ink(tab, (-432.0, 318.0)) and has_ink(tab, (432.0, 318.0)))
  helpers.draw(tab, [(40.0, 0.0)])
  expect not has_ink(tab, (40.0, 0.0))
    and tab.is_visible("The pen has run dry. Undo or clear to draw more.")
  tab.click("Clear")
  expect not has_ink(tab, (0.0, 30.0))
}
