import test_tabs { TestColor, css }
import ../helpers { color_at, has_ink, open_page, point_at }

with test_tabs

test "pointing at a cell tells its quickest route, and what that adds up to" {
  tab = open_page()
  tab.type("Delay of mirror B", "5")
  tab.click("Show delays")
  point_at(tab, (0.0, 0.0))
  expect tab.texts(css(".caption")) == ["This is the original."]

  // Two routes lead to the cell beyond the top corner.
  point_at(tab, (0.0, -230.0))
  expect tab.texts(css(".caption")) == ["B → A → B · 34 frames late · tint −60°"]
  tab.type("Delay of mirror B", "30")
  point_at(tab, (0.0, -231.0))
  expect tab.texts(css(".caption")) == ["A → B → A · 78 frames late · tint −90°"]
  tab.hover("Square")
  expect tab.has_text(css(".caption"), "Point at a cell")
}

test "cells are labeled alike just when their delays are alike" {
  tab = open_page()
  tab.click("Square")
  tab.click("Show delays")

  // This is a strip through each label in the middle row, from left to right.
  labels = [-432.0, -288.0, -144.0, 0.0, 144.0, 288.0].map(x => {
    List.filled_by(12, i => color_at(tab, (x - 6.0 + F64(i), 0.0)))
  })

  // Their delays are 48, 24, 24, 0, 0 and 24.
  expect labels.map(label => labels.find(label)) == [0, 1, 1, 3, 3, 1]
}

test "a slow mirror is drawn in gold, until the mirrors are hidden" {
  tab = open_page()
  tab.click("Square")
  expect color_at(tab, (-72.0, 30.0)) == TestColor { r: 255, g: 200, b: 97, a: 255 }
  expect color_at(tab, (72.0, 30.0)).b > color_at(tab, (72.0, 30.0)).r
  tab.click("Show mirrors")
  expect not has_ink(tab, (-72.0, 30.0))
}
