// Last drawing, in one tab that has room for it.
import test_tabs { open_tab, wait }
import ../helpers {
  Replacing, brought_back, draw, drop, finger_down, has_ink, line, offers_last, open_page,
  open_still, reload, remembered, replace_by,
}

with test_tabs

test "a drawing outlasts surprises and reloads, with its shape and its mirrors" {
  set_time_limit(120s)
  tab = open_tab("/")
  tab.set_frame_rate(20)
  tab.click("Square")
  tab.type("Delay of mirror A", "10")
  draw(tab, line)
  drawn = remembered(tab)
  tab.click("Surprise me")
  tab.click("Surprise me")
  reload(tab)
  tab.click("Surprise me")
  surprise = remembered(tab)
  reload(tab)
  expect tab.value("Delay of mirror A") == "{surprise.glazing.a.delay}"

  tab.click("Last drawing")
  wait(500ms)
  expect remembered(tab) == drawn and has_ink(tab, line[1]) and not offers_last(tab)
  expect tab.value("Delay of mirror A") == "10" and tab.is_visible("Delay of mirror D")
  tab.click("Undo")
  expect remembered(tab) == surprise and offers_last(tab) and tab.is_disabled("Undo")
}

test "a cleared drawing outlasts a reload, and changes places with the next" {
  set_time_limit(120s)
  tab = open_page()
  draw(tab, line)
  tab.click("Clear")
  draw(tab, [drop])
  reload(tab)
  expect has_ink(tab, drop) and not has_ink(tab, line[1])
  tab.click("Last drawing")
  wait(500ms)
  expect has_ink(tab, line[1]) and not has_ink(tab, drop)
  reload(tab)
  tab.click("Last drawing")
  expect has_ink(tab, drop) and not has_ink(tab, line[1])
}

test "a surprise that nobody drew on isn't kept" {
  tab = open_tab("/")
  tab.click("Surprise me")
  tab.click("Clear")
  reload(tab)
  expect not offers_last(tab)
}

test "a drawing that's replaced in the middle of its first stroke is kept" {
  set_time_limit(120s)
  tab = open_still()
  tab.click("Clear")
  finger_down(tab, drop, 1)
  replace_by(tab, each(Replacing.clear, Replacing.surprise))
  tab.finger_up()
  expect brought_back(tab).drawing.marks.map(mark => mark.touch) == [:down, :up]
}
