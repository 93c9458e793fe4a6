// What the page tests share.
import test_tabs { BrowserTab, css, open_blank_tab, wait }

// Asking for less motion opens the cave paused, so nothing happens until a test lets it.
pub fn open_paused() -> BrowserTab {
  tab = open_blank_tab()
  tab.set_reduced_motion(true)
  tab.set_frame_rate(4)
  tab.visit("/")
  tab
}

pub fn text_of(tab: BrowserTab, selector: Str) -> Text { tab.texts(css(selector)).join(" | ") }

pub fn run_until_night(tab: BrowserTab, night: Int) {
  tab.click("16×")
  while text_of(tab, "#night") != "{night}" { wait(250ms) }
  tab.click("Pause")
}
