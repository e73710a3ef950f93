// Compares what a tab keeps, over random runs, with a plain model that shares none of its code.
import random
import test_tabs { BrowserTab }
import ../doodle
import ../helpers { draw, erase, link_to, offers_last, open_still, reload, remembered }
import ../pattern { Pattern }

with test_tabs

data Seen {
  pattern: Pattern,
  is_drawn_on: Bool = false,
  // It came by replacing another.
  is_replacement: Bool = false,
  // It's a link that has never been changed.
  is_link: Bool = false,
}

// What a tab should do, in the README's words. It learns each new pattern from the page.
type Expected {
  showing: Seen,
  remembered: Seen,
  kept: Pattern? = none,
  undone: List<Seen> = [],
  done: List<Seen> = [],
}

fn Expected.keep(edit self, replaced: Seen) {
  if replaced.is_drawn_on { @kept = replaced.pattern }
}

fn Expected.show(edit self, next: Seen) {
  before = replace(edit @showing, next)
  if next.is_link { return }
  is_same = (next.pattern, next.is_drawn_on) == (@remembered.pattern, @remembered.is_drawn_on)
  if before.is_link and not is_same { @keep(copy @remembered) }
  @remembered = next
}

fn Expected.step(edit self, next: Seen, is_change: Bool = true) {
  if next.is_replacement { @keep(copy @showing) }
  @done.push(Seen { ..@showing, is_link: @showing.is_link and not is_change })
  @undone.clear()
  @show(next)
}

fn Expected.open(edit self, link: Pattern) {
  if link == @showing.pattern { return }
  @done.push(@showing)
  @undone.clear()
  @showing = Seen { pattern: link, is_replacement: true, is_link: true }
}

type Step = stroke | tint | erase | clear | surprise | link | reload | undo | redo | last_drawing

// `count` differs from step to step, so that each makes a pattern of its own.
fn take_step(tab: BrowserTab, step: Step, count: Int, edit expected: Expected) {
  match step {
    :stroke => {
      tab.click(if count % 2 == 0 { "Gold" } else { "Rose" })
      draw(tab, [(F64(count), -20.0)])
      expected.step(Seen { pattern: remembered(tab), is_drawn_on: true })
    }
    :tint => {
      if expected.showing.pattern.glazing.a.tint == -90 { return }
      tab.press_in("Tint of mirror A", "home")
      expected.step(Seen { pattern: remembered(tab), is_drawn_on: expected.showing.is_drawn_on })
    }
    :erase => {
      Seen { pattern: before, is_drawn_on, .. } = copy expected.showing
      if before.drawing.is_empty() or before.drawing == doodle.sample(before.shape) { return }
      erase(tab, before.drawing.marks[0].pen.ink)
      is_cleared = before.drawing.marks.all(it => it.pen.ink == before.drawing.marks[0].pen.ink)
      expected.step(Seen {
        pattern: remembered(tab),
        is_drawn_on: is_drawn_on and not is_cleared,
        is_replacement: is_cleared,
      })
    }
    :clear => if tab.is_enabled("Clear") {
      tab.click("Clear")
      expected.step(Seen { pattern: remembered(tab), is_replacement: true })
    }
    :surprise => {
      tab.click("Surprise me")
      expected.step(Seen { pattern: remembered(tab), is_replacement: true })
    }
    :link => {
      tab.visit(link_to(doodle.surprise(count)))
      expected.open(doodle.surprise(count))
    }
    :reload => {
      tab.reload()
      before = copy expected
      expected = Expected {
        showing: before.remembered,
        remembered: before.remembered,
        kept: before.kept,
      }

      if before.showing.is_link { expected.open(before.showing.pattern) }
    }
    :undo => if expected.done.pop() is some(earlier) {
      tab.click("Undo")
      later = copy expected.showing
      if later.is_replacement and earlier.is_drawn_on { expected.keep(later) }
      expected.undone.push(later)
      expected.show(earlier)
    }
    :redo => if expected.undone.pop() is some(later) {
      tab.click("Redo")
      if later.is_replacement and not later.is_link { expected.keep(copy expected.showing) }
      expected.done.push(expected.showing)
      expected.show(later)
    }
    :last_drawing => if offers_last(tab) {
      tab.click("Last drawing")
      pattern = copy expected.kept else panic("it's offered")
      expected.step(Seen { pattern, is_drawn_on: true, is_replacement: true }, is_change: false)
    }
  }
}

test "whatever is done, the last pattern that was drawn on and replaced is the one that's kept" {
  set_time_limit(120s)
  var rng = random.new(each(0..5))
  tab = open_still()
  tab.click("Square")
  reload(tab)
  first = Seen { pattern: remembered(tab) }
  var expected = Expected { showing: first, remembered: first }
  likelier: List<Step> = [:stroke, :stroke, :erase, :undo, :undo, :redo, :last_drawing]
  drawn = List.filled_by(40, _ => rng.sample(likelier + Step.all, 1)[0])
  for count, step in drawn + [:reload, :last_drawing] {
    take_step(tab, step, count, edit expected)
    if tab.is_visible("Bring it back") { tab.click("Dismiss") }
    expect remembered(tab) == expected.remembered.pattern
    expect offers_last(tab) == (expected.kept is some(kept) and kept != expected.showing.pattern)
  }
}
