// Helpers that read the page back, for the page tests.
import test_tabs { BrowserTab, css }

// Each row as "name count".
pub fn rows(tab: BrowserTab) -> List<Text> {
  (names, counts) = (tab.texts(css("li .name")), tab.texts(css("li .count")))
  List.filled_by(names.size, i => "{names[i]} {counts[i]}")
}
