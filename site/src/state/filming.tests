import test_tabs { BrowserTab, TestFile, wait }
import ../helpers { draw, drop, link_to, offers_last, open_page }
import ../movie/movie { drops }

with test_tabs

// The browser encodes in real time, which no wait on the test's clock covers. So this asks until
// it's done, and the test's time limit ends it if it never is.
fn first_file(tab: BrowserTab) -> TestFile {
  while tab.downloads().is_empty() { wait(100ms) }
  tab.downloads()[0]
}

// The count of pictures, and their width and height.
fn shape_of(file: TestFile) -> (Int, Int, Int) {
  (sizes, entry) = (file.body.find_bytes("stsz") else 0, file.body.find_bytes("stsd") else 0)
  bytes = file.body
  (bytes.be32(sizes + 12) else 0, bytes.be16(entry + 44) else 0, bytes.be16(entry + 46) else 0)
}

test "the keyboard makes a movie, which leaves the page as it was" {
  set_time_limit(120s)
  tab = open_page()
  draw(tab, [drop])
  tab.press("c")
  tab.visit(link_to(drops([0])))
  tab.type("Frame", "25")
  before = state_of(tab)
  for key in ["v", "right", "enter"] { tab.press(key) }
  file = first_file(tab)
  expect file.name == "kaleidoscope.mp4" and shape_of(file) == (210, 1280, 720)
  expect state_of(tab) == before and tab.is_visible("25 / 70") and offers_last(tab)
  tab.click("Undo")
  expect tab.is_disabled("Clear")
}

fn state_of(tab: BrowserTab) -> (Text, List<Text?>) {
  (tab.screen(), tab.stored_keys(:local).map(key => tab.stored(:local, key)))
}
