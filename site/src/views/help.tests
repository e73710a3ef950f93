import test_tabs { css, role }
import ../helpers { draw, drop, has_ink, open_page }

with test_tabs

test "the help opens and closes, and keys do nothing behind it" {
  tab = open_page()
  draw(tab, [drop])
  tab.click("How it works")
  expect tab.has_text(role(:dialog), "quickest route")
  tab.press("c")
  tab.press("escape")
  expect not tab.is_visible(role(:dialog)) and has_ink(tab, drop)
}

test "the help tells of erasing, and still fits the window" {
  tab = open_page()
  tab.press("?")
  expect tab.has_text(css("dialog p", showing: "Erase this ink"), "chosen ink")
  expect tab.has_text(css("dl.shortcuts"), "Erase this ink")
  (whole, title) = (tab.bounding_box(role(:dialog)), tab.bounding_box(css("dialog h2")))
  buttons = tab.bounding_box(css("dialog footer"))
  expect whole.y < title.y and buttons.y + buttons.height < whole.y + whole.height
}

test "the help tells of movies" {
  tab = open_page()
  tab.press("?")
  expect tab.has_text(css("dialog p", showing: "Save movie"), "whole ripple")
  expect tab.has_text(css("dl.shortcuts"), "Save movie")
}
