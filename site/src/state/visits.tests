// Steps for the tests of what the browser keeps from one visit to the next.
import test_tabs { BrowserTab, open_blank_tab, wait }
import ../pattern { Pattern }
import ../pattern_code

// Nothing plays in this tab, so it's quick to test.
pub fn open_still(address: Str = "/") -> BrowserTab {
  tab = open_blank_tab()
  tab.set_reduced_motion(true)
  tab.resize(720, 400)
  tab.visit(address)
  tab
}

pub fn reload(tab: BrowserTab) {
  tab.reload()
  tab.set_frame_rate(20)
  wait(100ms)
}

pub fn link_to(pattern: Pattern) -> Text { "/#{pattern_code.encode(pattern)}" }

pub fn remembered(tab: BrowserTab) -> Pattern {
  pattern_code.decode(tab.stored(:local, "kaleidoscope") else "") else panic("it's stored")
}

pub fn brought_back(tab: BrowserTab) -> Pattern {
  reload(tab)
  tab.click("Last drawing")
  remembered(tab)
}
