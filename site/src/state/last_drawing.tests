import random
import test_tabs { BrowserTab, open_blank_tab, open_tab, wait }
import ../doodle
import ../helpers {
  brought_back, draw, drop, finger_down, has_ink, line, link_to, offers_last, open_page, open_still,
  reload, remembered, store_pattern,
}

with test_tabs

test "a drawing outlasts surprises and reloads, with its shape and its mirrors" {
  set_time_limit(120s)
  tab = open_tab("/")
  tab.set_frame_rate(20)
  tab.click("Square")
  tab.type("Delay of mirror A", "10")
  draw(tab, line)
  drawn = remembered(tab)
  tab.click("Surprise me")
  tab.click("Surprise me")
  reload(tab)
  tab.click("Surprise me")
  surprise = remembered(tab)
  reload(tab)
  expect tab.value("Delay of mirror A") == "{surprise.glazing.a.delay}"

  tab.click("Last drawing")
  wait(500ms)
  expect remembered(tab) == drawn and has_ink(tab, line[1]) and not offers_last(tab)
  expect tab.value("Delay of mirror A") == "10" and tab.is_visible("Delay of mirror D")
  tab.click("Undo")
  expect remembered(tab) == surprise and offers_last(tab) and tab.is_disabled("Undo")
}

test "a cleared drawing outlasts a reload, and changes places with the next" {
  set_time_limit(120s)
  tab = open_page()
  draw(tab, line)
  tab.click("Clear")
  draw(tab, [drop])
  reload(tab)
  expect has_ink(tab, drop) and not has_ink(tab, line[1])
  tab.click("Last drawing")
  wait(500ms)
  expect has_ink(tab, line[1]) and not has_ink(tab, drop)
  reload(tab)
  tab.click("Last drawing")
  expect has_ink(tab, drop) and not has_ink(tab, line[1])
}

test "a surprise that nobody drew on isn't kept" {
  tab = open_tab("/")
  tab.click("Surprise me")
  tab.click("Clear")
  reload(tab)
  expect not offers_last(tab)
}

test "erasing the only ink keeps the drawing, as Clear does" {
  tab = open_page()
  draw(tab, line)
  draw(tab, line.map(spot => (spot.0, 0.0)))
  drawn = remembered(tab)
  tab.click("Erase this ink")
  expect not has_ink(tab, line[1]) and not has_ink(tab, (line[1].0, 0.0))
  expect tab.is_disabled("Clear") and brought_back(tab) == drawn
  wait(500ms)
  expect has_ink(tab, line[1]) and has_ink(tab, (line[1].0, 0.0))
}

fn erase_first_ink(tab: BrowserTab, pattern: Pattern) {
  tab.click(pattern.drawing.marks[0].pen.ink.label)
  tab.click("Erase this ink")
}

test "erasing from a surprise or a link doesn't count as drawing on it, even after a reload" {
  set_time_limit(120s)
  tab = open_still()
  draw(tab, line)
  drawn = remembered(tab)
  is_link = each(false, true)
  if is_link { tab.visit(link_to(doodle.surprise(1))) } else { tab.click("Surprise me") }
  whole = if is_link { doodle.surprise(1) } else { remembered(tab) }
  erase_first_ink(tab, whole)
  expect 0 < remembered(tab).drawing.marks.size < whole.drawing.marks.size
  if each(false, true) { reload(tab) }
  tab.click("Surprise me")
  expect brought_back(tab) == drawn
}

test "erasing one ink of several leaves the last drawing alone, and what's left is still drawn on" {
  tab = open_still()
  draw(tab, line)
  first = remembered(tab)
  tab.click("Clear")
  draw(tab, line.reversed())
  tab.click("Rose")
  draw(tab, [drop])
  tab.click("Erase this ink")
  left = remembered(tab)
  expect brought_back(tab) == first and brought_back(tab) == left
}

data Seen {
  pattern: Pattern,
  is_drawn_on: Bool = false,
  // It came by replacing another.
  is_replacement: Bool = false,
  // It's a link that has never been changed.
  is_link: Bool = false,
}

// What a tab should do, in the README's words. It learns each new pattern from the page.
type Expected {
  showing: Seen,
  remembered: Seen,
  kept: Pattern? = none,
  undone: List<Seen> = [],
  done: List<Seen> = [],
}

fn Expected.keep(edit self, replaced: Seen) {
  if replaced.is_drawn_on { @kept = replaced.pattern }
}

fn Expected.show(edit self, next: Seen) {
  before = replace(edit @showing, next)
  if next.is_link { return }
  is_same = (next.pattern, next.is_drawn_on) == (@remembered.pattern, @remembered.is_drawn_on)
  if before.is_link and not is_same { @keep(copy @remembered) }
  @remembered = next
}

fn Expected.step(edit self, next: Seen, is_change: Bool = true) {
  if next.is_replacement { @keep(copy @showing) }
  @done.push(Seen { ..@showing, is_link: @showing.is_link and not is_change })
  @undone.clear()
  @show(next)
}

fn Expected.open(edit self, link: Pattern) {
  if link == @showing.pattern { return }
  @done.push(@showing)
  @undone.clear()
  @showing = Seen { pattern: link, is_replacement: true, is_link: true }
}

type Step = stroke | tint | erase | clear | surprise | link | reload | undo | redo | last_drawing

// `count` differs from step to step, so that each makes a pattern of its own.
fn take_step(tab: BrowserTab, step: Step, count: Int, edit expected: Expected) {
  match step {
    :stroke => {
      tab.click(if count % 2 == 0 { "Gold" } else { "Rose" })
      draw(tab, [(F64(count), -20.0)])
      expected.step(Seen { pattern: remembered(tab), is_drawn_on: true })
    }
    :tint => {
      if expected.showing.pattern.glazing.a.tint == -90 { return }
      tab.press_in("Tint of mirror A", "home")
      expected.step(Seen { pattern: remembered(tab), is_drawn_on: expected.showing.is_drawn_on })
    }
    :erase => {
      Seen { pattern: before, is_drawn_on, .. } = copy expected.showing
      if before.drawing.is_empty() or before.drawing == doodle.sample(before.shape) { return }
      erase_first_ink(tab, before)
      is_cleared = before.drawing.marks.all(it => it.pen.ink == before.drawing.marks[0].pen.ink)
      expected.step(Seen {
        pattern: remembered(tab),
        is_drawn_on: is_drawn_on and not is_cleared,
        is_replacement: is_cleared,
      })
    }
    :clear => if tab.is_enabled("Clear") {
      tab.click("Clear")
      expected.step(Seen { pattern: remembered(tab), is_replacement: true })
    }
    :surprise => {
      tab.click("Surprise me")
      expected.step(Seen { pattern: remembered(tab), is_replacement: true })
    }
    :link => {
      tab.visit(link_to(doodle.surprise(count)))
      expected.open(doodle.surprise(count))
    }
    :reload => {
      tab.reload()
      before = copy expected
      expected = Expected {
        showing: before.remembered,
        remembered: before.remembered,
        kept: before.kept,
      }

      if before.showing.is_link { expected.open(before.showing.pattern) }
    }
    :undo => if expected.done.pop() is some(earlier) {
      tab.click("Undo")
      later = copy expected.showing
      if later.is_replacement and earlier.is_drawn_on { expected.keep(later) }
      expected.undone.push(later)
      expected.show(earlier)
    }
    :redo => if expected.undone.pop() is some(later) {
      tab.click("Redo")
      if later.is_replacement and not later.is_link { expected.keep(copy expected.showing) }
      expected.done.push(expected.showing)
      expected.show(later)
    }
    :last_drawing => if offers_last(tab) {
      tab.click("Last drawing")
      pattern = copy expected.kept else panic("it's offered")
      expected.step(Seen { pattern, is_drawn_on: true, is_replacement: true }, is_change: false)
    }
  }
}

test "whatever is done, the last pattern that was drawn on and replaced is the one that's kept" {
  set_time_limit(120s)
  var rng = random.new(each(0..5))
  tab = open_still()
  tab.click("Square")
  reload(tab)
  first = Seen { pattern: remembered(tab) }
  var expected = Expected { showing: first, remembered: first }
  likelier: List<Step> = [:stroke, :stroke, :erase, :undo, :undo, :redo, :last_drawing]
  drawn = List.filled_by(40, _ => rng.sample(likelier + Step.all, 1)[0])
  for count, step in drawn + [:reload, :last_drawing] {
    take_step(tab, step, count, edit expected)
    if tab.is_visible("Bring it back") { tab.click("Dismiss") }
    expect remembered(tab) == expected.remembered.pattern
    expect offers_last(tab) == (expected.kept is some(kept) and kept != expected.showing.pattern)
  }
}

// Every way to put another pattern in a drawing's place.
type Replacing = clear | surprise | changed_link

fn replace_by(tab: BrowserTab, way: Replacing) {
  match way {
    :clear => tab.press("c")
    :surprise => tab.press("n")
    :changed_link => {
      tab.visit(link_to(doodle.surprise(1)))
      tab.type("Size", "150")
    }
  }
}

test "a pattern that an older page remembered counts as drawn on, unless it's empty" {
  set_time_limit(120s)
  way = each(Replacing.all)
  tab = open_still()
  tab.click("Surprise me")
  store_pattern(tab, :remembered, doodle.surprise(2))
  reload(tab)
  replace_by(tab, way)
  store_pattern(tab, :remembered, Pattern {})
  reload(tab)
  replace_by(tab, way)
  expect brought_back(tab) == doodle.surprise(2)
}

test "a tab that's out of date doesn't lose a newer drawing, whether that's remembered or kept" {
  set_time_limit(120s)
  first = open_still()
  draw(first, line)
  second = open_still()
  draw(second, [drop])
  newer = remembered(second)
  is_replaced_there = each(false, true)
  if is_replaced_there { second.click("Clear") }
  replace_by(first, each(Replacing.all))
  expect brought_back(first) == newer
}

test "a tab offers what another has kept, and doesn't put back what it kept itself" {
  set_time_limit(120s)
  first = open_still()
  second = open_still()
  draw(first, line)
  expect not offers_last(second)
  first.click("Clear")
  expect offers_last(second)
  draw(second, [drop])
  newer = remembered(second)
  second.click("Clear")
  first.click("Surprise me")
  expect brought_back(first) == newer
}

test "a drawing that's replaced in the middle of its first stroke is kept" {
  set_time_limit(120s)
  tab = open_still()
  tab.click("Clear")
  finger_down(tab, drop, 1)
  replace_by(tab, each(Replacing.clear, Replacing.surprise))
  tab.finger_up()
  expect brought_back(tab).drawing.marks.map(mark => mark.touch) == [:down, :up]
}

test "the button fits a narrow phone, and moves no other when it appears" {
  tab = open_blank_tab()
  tab.add_touch_screen()
  tab.resize(each(320, 360, 390), 640)
  tab.visit("/")
  draw(tab, [drop])
  before = tab.bounding_box("Undo")
  tab.click("Clear")
  expect tab.bounding_box("Last drawing").x >= 0.0 and tab.bounding_box("Undo") == before
}
