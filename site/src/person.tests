// Steps and questions that the page tests share.
import test_tabs { BrowserTab, css, open_tab }

// Each row as "name count".
pub fn rows(tab: BrowserTab) -> List<Text> {
  (names, counts) = (tab.texts(css("li .name")), tab.texts(css("li .count")))
  List.filled_by(names.size, i => "{names[i]} {counts[i]}")
}

pub fn enter(tab: BrowserTab, spelling: Str) {
  tab.type("New spelling", spelling)
  tab.click("Add")
}

// The line above the field at the foot.
pub fn note(tab: BrowserTab) -> Text { tab.texts(css("#entry-note"))[0] }

pub fn is_note_red(tab: BrowserTab) -> Bool { tab.count(css("#entry-note.problem")) > 0 }

// Presses Undo, and returns the note that then shows.
pub fn undo(tab: BrowserTab) -> Text {
  tab.click("Undo")
  note(tab)
}

// The foot's count, its share and its bill.
pub fn totals(tab: BrowserTab) -> List<Text> { tab.texts(css(".reached, .share, .bill")) }

// Each line of Part B as "name total share".
pub fn ranking(tab: BrowserTab) -> List<Text> {
  tab.texts(css(".offer, .cost, table b")).chunks(3).map(cells => cells.join(" "))
}

pub fn summary(tab: BrowserTab) -> List<Text> {
  tab.click("More")
  tab.click("Copy a summary")
  (tab.copied() else "").lines().map(line => Text(line))
}

pub fn fees(tab: BrowserTab) -> List<Text> { tab.texts(css("button.fee")) }

pub fn set_price(tab: BrowserTab, name: Str, price: Str) {
  tab.click("Price and owner of {name}")
  tab.type(css("dialog [inputmode=decimal]"), price)
  tab.click("Save")
}

pub fn set_owner(tab: BrowserTab, name: Str, owner: Str) {
  for control in ["Price and owner of {name}"[..], owner, "Save"] { tab.click(control) }
}

// Each line of the price list as "ending price".
pub fn price_list(tab: BrowserTab) -> List<Text> {
  (endings, prices) = (tab.texts(css(".ending")), tab.texts(css(".amount")))
  List.filled_by(endings.size, i => "{endings[i]} {prices[i]}")
}

pub fn set_list_price(tab: BrowserTab, ending: Str, price: Str) {
  tab.click("List price of {ending}")
  tab.type(css("dialog [inputmode=decimal]"), price)
  tab.click("Save")
}

pub const budget_label = "Most to spend a year, in USD"

pub fn set_budget(tab: BrowserTab, amount: Str) { tab.type(budget_label, amount) }

pub fn retype(tab: BrowserTab, name: Str, typed: Str) {
  tab.click("Price and owner of {name}")
  tab.click("I mistyped this row")
  tab.type("What they really spelled", typed)
}

// If there's work to lose, this leaves the page asking about it.
pub fn start_survey(tab: BrowserTab, site: Str, currency: Str? = none) {
  tab.click("More")
  tab.click("New survey…")
  tab.type("Your domain, spelled correctly", site)
  if currency is some(label) { tab.type("Prices in", label) }
  tab.click("Start")
}

pub fn survey_of_acme(spellings: [Str]) -> BrowserTab {
  tab = open_tab("/")
  start_survey(tab, "acme.com")
  for spelling in spellings { enter(tab, spelling) }
  tab
}
