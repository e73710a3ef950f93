// Which drawing is kept when one tab has fallen behind another.
import test_tabs { BrowserTab }
import ./visits { brought_back, draw_in, draw_two, open_still }

with test_tabs

fn discard(tab: BrowserTab) { tab.click(each("Clear", "Surprise me")) }

test "a drawing that another tab has undone is kept, and not an older one or an empty stage" {
  set_time_limit(120s)
  first = open_still()
  (_, violet) = draw_two(first)
  second = open_still()

  // The first tab goes back to its empty stage, or on to the Leaf line.
  for _ in 0..each(1, 2) { first.click("Undo") }
  discard(second)
  expect brought_back(second) == violet
}

test "a drawing doesn't give way to what it was before its last stroke" {
  set_time_limit(120s)
  first = open_still()
  _ = draw_in(first, :violet)
  whole = draw_in(first, :sky)
  second = open_still()
  first.click("Undo")
  discard(second)
  expect brought_back(second) == whole
}

test "a drawing gives way to a newer one that the other tab has cleared" {
  set_time_limit(120s)
  first = open_still()
  _ = draw_two(first)
  second = open_still()
  first.click("Clear")
  sky = draw_in(first, :sky)
  first.click("Clear")
  discard(second)
  expect brought_back(second) == sky
}
