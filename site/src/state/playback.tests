import test_tabs { BrowserTab, css, open_blank_tab, open_tab, wait }
import ../helpers {
  Spot, draw, drop, has_ink, in_a, in_b, link_to, open_page, other_drop, point_at,
}
import ../pattern { Pattern }
import ../rules/drawing { Drawing, Mark, Pen }

with test_tabs

fn frame_of(tab: BrowserTab) -> Int { tab.value("Frame").to_int() else panic("it's a number") }

test "each copy appears in exactly the frame that its route adds up to" {
  tab = open_page()
  tab.click("Square")
  tab.type("Delay of mirror A", "10")
  tab.type("Delay of mirror C", "3")
  tab.type("Delay of mirror D", "1")
  draw(tab, [(0.0, 0.0)])

  // The copies are those of D, C, A, C A, A C A, and A C A with D B.
  copies: List<(Spot, Int)> = [
    ((0.0, 144.0), 1),
    ((144.0, 0.0), 3),
    ((-144.0, 0.0), 10),
    ((288.0, 0.0), 13),
    ((-432.0, 0.0), 23),
    ((-432.0, 288.0), 24),
  ]
  for (spot, delay) in copies {
    tab.type("Frame", "{delay - 1}")
    expect not has_ink(tab, spot)
    tab.type("Frame", "{delay}")
    expect has_ink(tab, spot)
  }
}

test "a replay starts from nothing, can be paused, and stops when the last copy has settled" {
  tab = open_page()
  expect tab.is_disabled("Replay") and tab.is_disabled("Play")
  draw(tab, [drop])
  wait(3s)
  end = frame_of(tab)
  expect tab.texts(css(".counter")) == ["{end} / {end}"]

  tab.click("Replay")
  wait(200ms)
  tab.click("Pause")
  paused_at = frame_of(tab)
  wait(1s)
  expect frame_of(tab) == paused_at and has_ink(tab, in_b) and not has_ink(tab, in_a)
  tab.click("Play")
  wait(3s)
  expect frame_of(tab) == end and has_ink(tab, in_a) and tab.is_visible("Play")
}

test "there are 60 frames to a second on any screen" {
  set_time_limit(120s)
  for rate in [20, 120] {
    tab = open_tab("/", browser: "at {rate}")
    tab.set_frame_rate(rate)
    tab.click("Clear")
    draw(tab, [drop])
    wait(200ms)
    before = frame_of(tab)
    wait(1s)
    expect frame_of(tab) - before == 60
    tab.close()
  }
}

test "time spent thinking isn't replayed" {
  tab = open_page()
  tab.type("Delay of mirror A", "0")
  draw(tab, [drop])
  wait(1m)
  draw(tab, [other_drop])
  wait(1m)
  expect tab.texts(css(".counter")) == ["60 / 60"]
}

test "drawing in a paused replay adds to the end of the drawing" {
  tab = open_page()
  draw(tab, [drop])
  wait(3s)
  draw(tab, [other_drop])
  tab.type("Frame", "5")
  expect not has_ink(tab, other_drop)
  draw(tab, [(0.0, -40.0)])
  wait(100ms)
  expect has_ink(tab, other_drop) and has_ink(tab, (0.0, -40.0)) and tab.is_visible("Pause")
}

test "a loop starts again after a rest, but not under the pen" {
  tab = open_page()
  tab.type("Delay of mirror A", "0")
  tab.click("Loop")
  point_at(tab, drop)
  tab.pointer_down()
  wait(2700ms)
  expect frame_of(tab) == 30
  tab.pointer_up()
  wait(2300ms)
  expect frame_of(tab) == 60
  wait(500ms)
  expect frame_of(tab) < 30
}

// The address of a triangle with one mark, which was drawn in this frame.
fn link_with_mark_at(frame: Frame) -> Text {
  var drawing = Drawing()
  drawing.add(Mark { x: 0, y: 0, frame, touch: :down, pen: Pen {} })
  link_to(Pattern { drawing })
}

test "with less motion, a link opens finished on a wide screen, and stays so at a smaller size" {
  tab = open_blank_tab()
  tab.set_reduced_motion(true)
  tab.resize(1920, 800)
  tab.visit(link_with_mark_at(0))
  end = frame_of(tab)
  expect tab.is_visible("Play") and tab.texts(css(".counter")) == ["{end} / {end}"]
  tab.type("Size", "50")
  expect tab.is_visible("Play") and frame_of(tab) > end
}

test "a change of shape or delay replays the last four seconds of drawing" {
  tab = open_tab(link_with_mark_at(1000))
  tab.type("Frame", "1")
  tab.click("Square")
  expect frame_of(tab) == 1000 - 4 * 60 and tab.is_visible("Pause")
  tab.type("Frame", "1")
  tab.type("Delay of mirror B", "9")
  tab.press("tab")
  expect frame_of(tab) == 1000 - 4 * 60 and tab.is_visible("Pause")
}

test "the last frame waits for the slowest cell on the screen, and Play then starts over" {
  tab = open_tab(link_with_mark_at(7))
  tab.type("Delay of mirror B", "5")
  tab.click("Wedge")
  tab.type("Petals", "5")
  tab.press_in("Frame", "end")

  // The far cell is B A B A B, and fresh ink takes 30 frames to settle.
  expect frame_of(tab) == 7 + (3 * 5 + 2 * 24) + 30
  tab.click("Play")
  expect frame_of(tab) == 0 and tab.is_visible("Pause")
}

// The slider is still held afterward.
fn drag_to_end(tab: BrowserTab, slider: Str) {
  box = tab.bounding_box(slider)
  tab.point_at(slider, box.width - 2.0, box.height / 2.0)
  tab.pointer_down()
}

test "with less motion, a pattern that has settled stays still while a delay is dragged" {
  tab = open_page()
  tab.set_reduced_motion(true)
  draw(tab, [drop])
  wait(3s)
  expect tab.is_visible("Play")
  drag_to_end(tab, "Delay of mirror B")
  expect tab.value("Delay of mirror B") == "60" and tab.is_visible("Play")
}

// Every way to get to the last frame.
type Ending = played | sought | undone | cut_short

fn finish(tab: BrowserTab, ending: Ending) {
  match ending {
    :played => wait(3s)
    :sought => tab.press_in("Frame", "end")
    :undone => {
      tab.click("Clear")
      tab.click("Undo")
    }
    :cut_short => {
      // At this size the last frame is 78, and at the largest it has already gone by.
      wait(1100ms)
      expect tab.is_visible("Pause")
      tab.type("Size", "200")
    }
  }
}

fn expect_finished(tab: BrowserTab) {
  wait(50ms)
  end = frame_of(tab)
  expect tab.is_visible("Play") and tab.texts(css(".counter")) == ["{end} / {end}"]
}

test "however a ripple has ended, it stays finished when slower cells come into view" {
  set_time_limit(120s)
  ending = each(Ending.all)
  tab = open_page()
  tab.set_reduced_motion(true)
  draw(tab, [drop])
  finish(tab, ending)
  expect_finished(tab)
  tab.resize(2200, 800)
  expect_finished(tab)
  tab.type("Size", "70")
  expect_finished(tab)
  drag_to_end(tab, "Delay of mirror B")
  expect_finished(tab)
  tab.pointer_up()
  tab.click("Square")
  expect_finished(tab)
}

test "changing a wedge's petals replays the ripple" {
  tab = open_tab(link_with_mark_at(1000))
  tab.click("Wedge")
  tab.press_in("Frame", "end")
  tab.type("Petals", "5")
  expect frame_of(tab) == 1000 - 4 * 60 and tab.is_visible("Pause")
}

test "of all the sliders that a shape has, just those for its petals and its delays replay" {
  set_time_limit(120s)
  tab = open_tab(link_with_mark_at(1000))
  tab.click(each("Wedge", "Triangle", "Square"))
  var names = tab.texts(css(".letter"))
    .flat_map(letter => ["Delay of mirror {letter}", "Tint of mirror {letter}"])
  names.push("Size")
  if tab.is_visible("Petals") { names.push("Petals") }
  expect names.size == tab.count(css("aside input[type=range]"))
  for name in names {
    tab.type("Frame", "1")
    tab.press_in(name, "right")
    should_replay = name == "Petals" or name.starts_with("Delay")
    expect (name, frame_of(tab)) == (name, if should_replay { 1000 - 4 * 60 } else { 1 })
  }
}
