import test_tabs { wait }
import ../helpers {
  Key, draw, drop, finger_down, finger_move, gold_drop, has_ink, in_a, open_page, open_still,
  other_drop, pattern_of, reload, remembered,
}

with test_tabs

test "undo takes a stroke out of every copy, and redo puts it back" {
  tab = open_page()
  draw(tab, [other_drop])
  draw(tab, [drop])
  wait(500ms)
  tab.click("Undo")
  expect has_ink(tab, other_drop) and not has_ink(tab, drop) and not has_ink(tab, in_a)
  tab.click("Redo")
  expect has_ink(tab, drop) and has_ink(tab, in_a) and tab.is_disabled("Redo")
}

test "clearing keeps the mirrors, and can be undone" {
  tab = open_page()
  tab.type("Delay of mirror B", "7")
  draw(tab, [drop])
  tab.click("Clear")
  expect not has_ink(tab, drop) and tab.is_disabled("Clear")
  expect tab.value("Delay of mirror B") == "7"
  tab.click("Undo")
  expect has_ink(tab, drop)
}

test "moves of one slider are undone together, and another's apart" {
  tab = open_page()
  tab.type("Tint of mirror C", "20")
  tab.type("Delay of mirror C", "5")
  tab.type("Delay of mirror C", "9")
  tab.click("Undo")
  expect tab.value("Delay of mirror C") == "0" and tab.value("Tint of mirror C") == "20"
  tab.click("Undo")
  expect tab.value("Tint of mirror C") == "0"
}

test "undo in the middle of a stroke ends it, and joins nothing to the stroke before" {
  tab = open_page()
  draw(tab, [other_drop])
  finger_down(tab, (0.0, -40.0), 1)
  tab.press_in("Undo", "enter")
  finger_move(tab, (30.0, 20.0), 1)
  tab.finger_up()
  wait(100ms)
  expect has_ink(tab, other_drop) and tab.is_enabled("Redo")
  expect not has_ink(tab, (0.0, -40.0)) and not has_ink(tab, (30.0, 20.0))
}

test "undo goes back 200 steps, and no more" {
  set_time_limit(300s)
  tab = open_still()
  tab.store(:local, Key.remembered.text, gold_drop)
  reload(tab)
  for step in 0..201 {
    tab.press_in(if step % 2 == 0 { "Triangle" } else { "Square" }, "enter")
  }

  for _ in 0..200 {
    expect tab.is_enabled("Undo")
    tab.press("ctrl+z")
  }

  expect tab.is_disabled("Undo")
  expect remembered(tab) == Pattern { ..pattern_of(gold_drop), shape: :triangle }
}
