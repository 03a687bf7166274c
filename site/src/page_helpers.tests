// Steps and questions that the page tests share.
import test_tabs { BrowserTab, becomes_true, css, open_blank_tab, wait }

// With reduced motion the page doesn't drift, so a test knows what it starts from.
pub fn open_still() -> BrowserTab {
  tab = open_blank_tab()
  tab.set_reduced_motion(true)
  tab.visit("/")
  tab
}

pub fn text_of(tab: BrowserTab, selector: Str) -> Text { tab.texts(css(selector)).join(" | ") }

pub fn strength(tab: BrowserTab) -> Int {
  text_of(tab, "#strength").to_int() else panic("the meter shows a number")
}

pub fn seek(tab: BrowserTab) {
  tab.click("Seek")
  expect becomes_true(60s, () => tab.is_visible("Seek"))
  wait(100ms)
}

pub fn station_count(tab: BrowserTab) -> Int { tab.count(css("article")) }
