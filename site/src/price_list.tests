import test_tabs { BrowserTab, css, open_tab, role }
import ./person { enter, fees, price_list, set_list_price, set_price, start_survey, survey_of_acme }

with test_tabs

// Six listeners, with .com at $12 and .uk at $5.
fn priced_by_ending() -> BrowserTab {
  tab = survey_of_acme(["acme", "akme", "akme", "acmy", "acme.uk", "acme.co.uk"])
  expect price_list(tab) == [".com Price?", ".co.uk Price?", ".uk Price?"]
  set_list_price(tab, ".com", "12")
  set_list_price(tab, ".uk", "5")
  tab
}

fn bill(tab: BrowserTab) -> Text { person.totals(tab)[2] }

test "a list price is the fee in the rows, in Parts B and C and in the summary" {
  tab = priced_by_ending()
  expect fees(tab) == ["$12 list", "$12 list", "$5 list", "Price?"]
  expect person.ranking(tab)
    == ["acme.uk $5 33%", "akme.com $17 67%", "acmy.com $29 83%", "acme.co.uk ? 100%"]
  person.set_budget(tab, "17")
  expect tab.texts(css(".suggestion p"))
    == ["Buy akme.com and acme.uk, and reach 67% for $17 a year.", "Not considered: 1 unpriced."]
  tab.click("Tick only these")
  expect person.summary(tab)[3..7] == [
    "2 × akme.com (ticked to buy, $12 a year)",
    "1 × acmy.com ($12 a year)",
    "1 × acme.uk (ticked to buy, $5 a year)",
    "1 × acme.co.uk (no price yet)",
  ]
}

test "a row follows the list until it has a price of its own, even one that's the same, or 0" {
  tab = priced_by_ending()
  for name in ["akme.com", "acmy.com"] { tab.click("Buy {name}") }
  set_price(tab, "acmy.com", "12")
  tab.click("Price and owner of akme.com")
  tab.click("Save")
  set_list_price(tab, ".com", "15")
  expect fees(tab)[..2] == ["$15 list", "$12"]
  expect bill(tab) == "2 ticks catch 3 more for $27 a year."
  set_price(tab, "acmy.com", "0")
  expect bill(tab) == "2 ticks catch 3 more for $15 a year."
  set_price(tab, "acmy.com", "")
  expect bill(tab) == "2 ticks catch 3 more for $30 a year."
  set_list_price(tab, ".com", "")
  expect bill(tab) == "2 ticks catch 3 more, with no price yet."
}

test "a row's slip gives its ending's list price, and keeps it out of the field" {
  tab = priced_by_ending()
  set_price(tab, "acmy.com", "99")
  for (name, in_field, hints) in [
    ("akme.com", "", "Leave empty for the list price, $12."),
    ("acmy.com", "99.00", "Leave empty for the list price, $12."),
    ("acme.uk", "", "Leave empty for the list price, $5."),
    ("acme.co.uk", "", ""),
  ] {
    tab.click("Price and owner of {name}")
    expect tab.value("Price a year, in USD") == in_field
    expect tab.texts(css("#list-price")).join("") == hints
    tab.click("Cancel")
  }
}

test "new and corrected rows get the list price, which outlasts Undo, a refusal and a reload" {
  tab = priced_by_ending()
  enter(tab, "ackme")
  expect fees(tab).last() == "$12 list"
  tab.click("Undo")
  set_price(tab, "acmy.com", "99")
  person.set_owner(tab, "acmy.com", "Already ours")
  person.retype(tab, "acmy.com", "acmy.uk")
  tab.click("Correct it")
  set_list_price(tab, ".com", "-5")
  expect tab.is_visible("Enter an amount from 0 to 1,000,000, such as 12 or 9.50.")
  tab.click("Cancel")
  if each(false, true) { tab.reload() }
  expect person.rows(tab) == ["acme.com 1", "akme.com 2", "acme.uk 1", "acme.co.uk 1", "acmy.uk 1"]
  expect fees(tab) == ["$12 list", "$5 list", "Price?", "$5 list"]
  expect price_list(tab) == [".com $12", ".co.uk Price?", ".uk $5"]
}

test "a list price changes no own price, and doesn't put someone else's name on offer" {
  tab = open_tab("/")
  before = (person.rows(tab), fees(tab), person.totals(tab), person.ranking(tab))
  set_list_price(tab, ".com", "1")
  expect (person.rows(tab), fees(tab), person.totals(tab), person.ranking(tab)) == before
  expect fees(tab)[2] == "Taken"
  person.set_owner(tab, "flowerandthyme.com", "Nobody yet")
  expect fees(tab)[2] == "$1 list" and person.ranking(tab)[0] == "flowerandthyme.com $1 50%"
  expect tab.texts(css("table small"))[0] == "+4 listeners at $0.25 each"
  expect person.summary(tab).has("4 × flowerandthyme.com ($1 a year)")
}

test "the site's ending comes first, and the rest once each, alphabetically" {
  tab = survey_of_acme(["acme.uk", "acme.zone", "akme.uk", "acme.éco", "acme.co.uk", "acme.co"])
  expect tab.texts(css(".ending")) == [".com", ".co", ".co.uk", ".éco", ".uk", ".zone"]
}

test "a priced ending outlasts its rows, and is worth asking about" {
  tab = survey_of_acme(["acme.io", "acme.net"])
  set_list_price(tab, ".io", "40")
  for _ in 0..2 { tab.click("Undo") }
  expect person.rows(tab) == ["acme.com 0"]
  expect price_list(tab) == [".com Price?", ".io $40"]
  start_survey(tab, "akme.com")
  expect tab.is_visible("Clear the survey of acme.com?")
  tab.click("Clear it")
  expect person.rows(tab) == ["akme.com 0"] and price_list(tab) == [".com Price?"]
}

test "clearing the price of an ending that no row has takes its line away" {
  tab = survey_of_acme(["acme.io"])
  set_list_price(tab, ".io", "0")
  person.retype(tab, "acme.io", "acme.com")
  tab.click("Correct it")
  expect price_list(tab) == [".com Price?", ".io $0"]
  set_list_price(tab, ".io", "")
  expect price_list(tab) == [".com Price?"] and tab.count(role(:dialog)) == 0
}

test "the sample has no list prices, and is replaced unasked even once it has one" {
  tab = open_tab("/")
  expect price_list(tab) == [".com Price?"]
  set_list_price(tab, ".com", "1")
  start_survey(tab, "acme.com")
  expect person.rows(tab) == ["acme.com 0"] and price_list(tab) == [".com Price?"]
}

test "the list is shared by tabs, and printed" {
  (one, other) = (open_tab("/"), open_tab("/"))
  set_list_price(one, ".com", "9.50")
  other.set_printing(true)
  expect other.is_visible("Price list") and price_list(other) == [".com $9.50"]
}

test "Save keeps another tab's list price, unless this slip's was changed too" {
  (one, other) = (open_tab("/"), open_tab("/"))
  set_list_price(one, ".com", "5")
  one.click("List price of .com")
  expect one.value("Price a year, in USD") == "5.00"
  set_list_price(other, ".com", "6")
  is_changed = each(false, true)
  if is_changed { one.type("Price a year, in USD", "7") }
  one.click("Save")
  expect price_list(other) == [if is_changed { ".com $7" } else { ".com $6" }]
}

test "a line's price sits in Part A's margin, for either hand" {
  tab = open_tab("/")
  tab.resize(320, 568)
  if each(false, true) {
    tab.click("More")
    tab.click("Left-handed")
  }

  (ending, tally) = (tab.bounding_box(css(".ending")), tab.bounding_box(css("#latest-row .tally")))
  expect ending.x == tally.x and ending.width == tally.width
}
