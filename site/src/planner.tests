import test_tabs { BrowserTab, css, open_tab }
import ./person

with test_tabs

fn suggestion_for(tab: BrowserTab, limit: Str) -> Text {
  person.set_budget(tab, limit)
  tab.texts(css(".suggestion p")).join("")
}

test "the suggestion follows the budget" {
  tab = open_tab("/")
  expect suggestion_for(tab, "9.49") == "That isn’t enough for any name that has a price."
  expect suggestion_for(tab, "9.50") == "Buy flournthyme.com, and reach 43% for $9.50 a year."
  expect suggestion_for(tab, "1000").ends_with("reach 87% for $66.50 a year.")
  expect suggestion_for(tab, "-1") == ""
}

test "taking a suggestion replaces the ticks, and the foot agrees with it" {
  tab = open_tab("/")
  expect suggestion_for(tab, "55")
    == "Buy flowerandtime.com and flournthyme.com, and reach 67% for $54.50 a year."
  tab.click("Tick only these")
  expect not tab.is_checked("Buy flourandtime.com") and tab.is_disabled("That’s what’s ticked")
  expect person.totals(tab)
    == ["20 of 30 listeners", "37% → 67%", "2 ticks catch 9 more for $54.50 a year."]
  tab.click("Buy flourandtime.com")
  expect tab.is_enabled("Tick only these")
}

test "the suggestion follows the strokes as they're undone" {
  tab = open_tab("/")
  _ = suggestion_for(tab, "100")
  for _ in 0..29 { tab.click("Undo") }
  expect tab.texts(css(".suggestion p"))
    == ["Buy flowerandtime.com, and reach 100% for $45 a year."]
  tab.click("Undo")
  expect tab.count(css(".suggestion")) == 0
}

test "a budget's answer is followed by the number of Part B's names that have no price" {
  tab = open_tab("/")
  for spelling in ["floor", "flour.io", "undone"] { person.enter(tab, spelling) }

  // The tick keeps the row once it's empty, and an empty row isn't in Part B.
  tab.click("Buy undone.com")
  tab.click("Undo")
  (limit, answer) = each(
    ("1", "That isn’t enough for any name that has a price."),
    ("10", "Buy flournthyme.com, and reach 41% for $9.50 a year."),
  )
  person.set_budget(tab, limit)
  expect tab.texts(css(".suggestion p")) == [answer, "Not considered: 2 unpriced."]
  for ending in [".com", ".io"] { person.set_list_price(tab, ending, "50") }
  expect tab.texts(css(".suggestion p")) == [answer]
}
