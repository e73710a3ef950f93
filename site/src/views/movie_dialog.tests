import test_tabs { BrowserTab, becomes_true, css, open_tab, role, wait }
import ../helpers { Key, Spot, draw, drop, gold_drop, is_ink, link_to, open_page, reload }
import ../movie/movie { drops }
import ../pattern { Pattern }

with test_tabs

fn open_dialog(pattern: Pattern) -> BrowserTab {
  tab = open_tab(link_to(pattern))
  tab.set_frame_rate(20)
  tab.type("Frame", "0")
  tab.click("Save movie")
  tab
}

fn length_shown(tab: BrowserTab) -> List<Text> { tab.texts(css("dialog [role=status]")) }

test "square is chosen at first, and each format has its own length and speed" {
  tab = open_dialog(drops([0, 1130]))
  expect tab.is_checked("Square 720 × 720") and length_shown(tab) == ["22.0 seconds"]
  tab.click("Wide 1,280 × 720")
  expect length_shown(tab) == ["12.2 seconds, at 2× speed"]
  tab.click("Tall 720 × 1,280")
  expect length_shown(tab) == ["22.0 seconds"]
  tab.click("Close")
  expect not tab.is_visible(role(:dialog))
}

test "a format stays chosen until a reload" {
  tab = open_tab("/")
  tab.store(:local, Key.remembered.text, gold_drop)
  reload(tab)
  tab.click("Save movie")
  tab.click("Tall 720 × 1,280")
  tab.click("Close")
  tab.click("Save movie")
  expect tab.is_checked("Tall 720 × 1,280")
  reload(tab)
  tab.click("Save movie")
  expect tab.is_checked("Square 720 × 720")
}

test "the keyboard opens it, chooses and closes it, and it fits a phone" {
  tab = open_dialog(drops([0]))
  tab.press("escape")
  tab.resize(390, 800, pixel_ratio: 2.0)
  tab.press("v")
  for expected in ["3.2 seconds", "3.5 seconds", "3.2 seconds"] {
    expect length_shown(tab) == [expected]
    (whole, buttons) = (tab.bounding_box(role(:dialog)), tab.bounding_box(css("dialog footer")))
    expect whole.x >= 0.0 and whole.x + whole.width <= 390.0
    expect whole.y >= 0.0 and buttons.y + buttons.height <= whole.y + whole.height <= 800.0
    expect not tab.overflows_horizontally(role(:dialog))
    tab.press("right")
  }

  tab.press("escape")
  expect not tab.is_visible(role(:dialog))
}

// The spot is in the movie's pixels, from its middle.
fn still_has_ink(tab: BrowserTab, format: Format, spot: Spot) -> Bool {
  still = css("dialog canvas")
  box = tab.bounding_box(still)
  (across, down) = (spot.0 / F64(format.width), spot.1 / F64(format.height))
  is_ink(tab.color_at(still, box.width * (0.5 + across), box.height * (0.5 + down)))
}

test "the still has the end of the ripple, with the cells of the chosen format" {
  tab = open_dialog(drops([0]))
  expect becomes_true(1s, () => still_has_ink(tab, :square, (-259.2, 0.0)))
  expect not still_has_ink(tab, :square, (-194.4, 0.0))
  tab.click("Wide 1,280 × 720")
  expect becomes_true(1s, () => still_has_ink(tab, :wide, (-518.4, 0.0)))
  expect not still_has_ink(tab, :wide, (-453.6, 0.0))
}

test "an empty drawing is offered no movie, then or at its next stroke" {
  tab = open_page()
  expect tab.is_disabled("Save movie")
  tab.press("v")
  expect not tab.is_visible(role(:dialog))
  draw(tab, [drop])
  wait(100ms)
  expect not tab.is_visible(role(:dialog))
  tab.press("v")
  expect tab.is_visible(role(:dialog))
}
