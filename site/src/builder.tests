// Helpers that use the workshop as a person would.
import test_tabs { BrowserTab, css }

pub fn open_workshop(tab: BrowserTab) {
  tab.press("c")
  tab.click(css(".door b", text: "Workshop"))
}

// What the workshop's canvas says that it shows.
pub fn drawn(tab: BrowserTab) -> Text {
  tab.attribute(css("#draft"), "aria-label") else panic("the canvas has no label")
}

pub fn sums(tab: BrowserTab) -> List<Text> { tab.texts(css(".brief .score dd")) }
