// Helpers for the page tests.
import test_tabs { BrowserTab, css }

// One of the figures above the tabs.
pub fn figure(tab: BrowserTab, label: Str) -> Text {
  position = tab.texts(css(".summary dt")).find(label) else panic("there's no such figure")
  tab.texts(css(".summary dd"))[position]
}

pub fn enter(tab: BrowserTab, field: Str, text: Str) {
  tab.type(field, text)
  tab.press("enter")
}

pub fn unfold(tab: BrowserTab, title: Str) { tab.click(css("summary h2", text: title)) }

pub fn problems(tab: BrowserTab) -> List<Text> { tab.texts(css(".checks small")) }
