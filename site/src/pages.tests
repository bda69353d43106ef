// Helpers for the page tests.
import test_tabs { BrowserTab, css }

// One of the figures above the tabs.
pub fn figure(tab: BrowserTab, label: Str) -> Text {
  position = tab.texts(css(".summary dt")).find(label) else panic("there's no such figure")
  tab.texts(css(".summary dd"))[position]
}
