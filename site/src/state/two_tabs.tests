// What two tabs share, and which drawing is kept when one has fallen behind the other.
import random
import test_tabs { BrowserTab, open_tab }
import ../doodle
import ../helpers {
  Key, Replacing, brought_back, draw, draw_in, draw_two, drop, friends_link, gold_drop, has_ink,
  line, offers_last, open_page, open_still, other_drop, pattern_of, reload, remembered, replace_by,
  showing, sky_drop, store_pattern, stored_pattern,
}
import ../pattern { Pattern }
import ../rules/drawing { Ink }

with test_tabs

test "of two tabs that are open at once, the last to be changed is remembered" {
  first = open_page()
  second = open_tab("/")
  first.type("Delay of mirror B", "1")
  second.type("Delay of mirror C", "2")
  first.type("Tint of mirror C", "15")

  // Playing, and choosing a pen, change no pattern.
  second.click("Loop")
  second.click("Bold")
  reload(second)
  expect ["Delay of mirror B", "Delay of mirror C", "Tint of mirror C"].map(it => second.value(it))
    == ["1", "0", "15"]
}

test "what's drawn while a link is open in another tab isn't lost when the link is changed" {
  set_time_limit(120s)
  link = friends_link()
  own = open_page()
  other = open_tab(link)
  draw(own, [other_drop])
  own.close()
  other.type("Size", "105")
  other.click("Bring it back")
  reload(other)
  expect has_ink(other, other_drop) and not has_ink(other, drop)
}

test "a tab offers what another has kept, and doesn't put back what it kept itself" {
  set_time_limit(120s)
  first = open_still()
  second = open_still()
  draw(first, line)
  expect not offers_last(second)
  first.click("Clear")
  expect offers_last(second)
  draw(second, [drop])
  newer = remembered(second)
  second.click("Clear")
  first.click("Surprise me")
  expect brought_back(first) == newer
}

test "Last drawing changes nothing in a frozen tab whose pattern another has kept" {
  set_time_limit(120s)
  tab = open_still()
  (_, violet) = draw_two(tab)
  reload(tab)
  store_pattern(tab, :last, violet, is_heard: false)
  tab.click("Last drawing")
  expect showing(tab) == violet and tab.is_disabled("Undo")
}

test "a tab that's out of date doesn't lose a newer drawing, whether that's remembered or kept" {
  set_time_limit(120s)
  first = open_still()
  draw(first, line)
  second = open_still()
  draw(second, [drop])
  newer = remembered(second)
  is_replaced_there = each(false, true)
  if is_replaced_there { second.click("Clear") }
  replace_by(first, each(Replacing.all))
  expect brought_back(first) == newer
}

fn discard(tab: BrowserTab) { tab.click(each("Clear", "Surprise me")) }

test "a drawing that another tab has undone is kept, and not an older one or an empty stage" {
  set_time_limit(120s)
  first = open_still()
  (_, violet) = draw_two(first)
  second = open_still()

  // The first tab goes back to its empty stage, or on to the Leaf line.
  for _ in 0..each(1, 2) { first.click("Undo") }
  discard(second)
  expect brought_back(second) == violet
}

test "a drawing doesn't give way to what it was before its last stroke" {
  set_time_limit(120s)
  first = open_still()
  _ = draw_in(first, :violet)
  whole = draw_in(first, :sky)
  second = open_still()
  first.click("Undo")
  discard(second)
  expect brought_back(second) == whole
}

test "a drawing gives way to a newer one that the other tab has cleared" {
  set_time_limit(120s)
  first = open_still()
  _ = draw_two(first)
  second = open_still()
  first.click("Clear")
  sky = draw_in(first, :sky)
  first.click("Clear")
  discard(second)
  expect brought_back(second) == sky
}

test "the order that's in storage says which of its two drawings is the newer" {
  set_time_limit(120s)
  (order, newer) =
    each(("3 4183716115=2 3244200960=1", sky_drop), ("3 4183716115=1 3244200960=2", gold_drop))
  first = open_still()
  first.store(:local, Key.remembered.text, gold_drop)
  first.store(:local, Key.last.text, sky_drop)
  first.store(:local, Key.order.text, order)
  reload(first)
  second = open_still()
  first.click("Last drawing")
  second.click("Clear")
  expect brought_back(second) == pattern_of(newer)
}

test "if storage doesn't have the drawings' order, the remembered one is the newer" {
  set_time_limit(120s)
  first = open_still()
  (_, violet) = draw_two(first)
  first.store(:local, Key.order.text, each(none, some("2 x=y =")))
  second = open_still()
  if each(true, false) { reload(first) }
  first.click("Last drawing")
  second.click("Clear")
  expect brought_back(second) == violet
}

test "a drawing from an older page's tab, or from after storage was emptied, counts as newer" {
  set_time_limit(120s)
  first = open_still()
  _ = draw_two(first)
  if each(true, false) {
    store_pattern(first, :remembered, doodle.surprise(1))
  } else {
    for key in first.stored_keys(:local) { first.store(:local, key, none) }
    _ = draw_in(open_still(), :sky)
  }

  newer = remembered(first)
  first.click("Clear")
  expect brought_back(first) == newer
}

test "a drawing doesn't give way to an older one that was stored with no stamp" {
  set_time_limit(120s)
  tab = open_still()
  (leaf, violet) = draw_two(tab)
  store_pattern(tab, :remembered, leaf)
  tab.click("Clear")
  expect brought_back(tab) == violet
}

test "Last drawing keeps the drawing that it replaces, and not another tab's older one" {
  set_time_limit(120s)
  first = open_still()
  (leaf, _) = draw_two(first)
  whole = draw_in(first, :sky)
  second = open_still()
  first.click("Undo")
  second.click("Last drawing")
  expect remembered(second) == leaf and stored_pattern(second, :last) == whole
}

type Step = stroke | size | erase | clear | surprise | undo | redo | last_drawing | reload

// `made` has each of the person's drawings, in the order of the changes that made them.
fn take_step(tab: BrowserTab, step: Step, ink: Ink, edit made: List<Pattern>) {
  before = remembered(tab)
  match step {
    :stroke => _ = draw_in(tab, ink)
    :size => tab.press_in("Size", "right")
    :erase => tab.press("e")
    :clear => tab.press("c")
    :surprise => tab.press("n")
    :undo => tab.press("ctrl+z")
    :redo => tab.press("ctrl+shift+z")
    :last_drawing => if offers_last(tab) { tab.click("Last drawing") }
    :reload => tab.reload()
  }

  if tab.is_visible("Bring it back") { tab.click("Dismiss") }
  after = remembered(tab)
  is_altered = step is :size | :erase and after != before and not after.drawing.is_empty()
  if step == :stroke or (is_altered and made.has(before)) { made.push(after) }
}

test "whatever the other tab has done meanwhile, Clear and Surprise me keep the newest drawing" {
  set_time_limit(300s)
  var rng = random.new(each(0..6))
  busy = open_still()
  (leaf, violet) = draw_two(busy)
  var made: List<Pattern> = [leaf, violet]
  idle = open_still()
  likelier: List<Step> = [:stroke, :stroke, :clear, :undo, :undo, :undo, :last_drawing]
  for _ in 0..6 {
    shown = remembered(idle)
    var is_behind = false
    for _ in 0..1 + rng.below(5) {
      step = rng.sample(likelier + Step.all, 1)[0]
      take_step(busy, step, rng.sample(Ink.all, 1)[0], edit made)
      if remembered(busy) != shown { is_behind = true }
    }

    if not is_behind { continue }
    (present, last) = (remembered(idle), stored_pattern(idle, :last))
    newest = copy made.last_where(it => it == shown or it == present or it == last)
    idle.click(if shown.drawing.is_empty() or rng.below(2) == 0 { "Surprise me" } else { "Clear" })
    expect stored_pattern(idle, :last) == newest

    // The busy tab keeps its history, and both end up showing the same drawing.
    take_step(busy, :stroke, rng.sample(Ink.all, 1)[0], edit made)
    reload(idle)
  }
}
