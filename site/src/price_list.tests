import test_tabs { BrowserTab, css, open_tab, role }
import ./person { enter, price_list, set_list_price, start_survey }

with test_tabs

fn survey_of_acme(spellings: [Str]) -> BrowserTab {
  tab = open_tab("/")
  start_survey(tab, "acme.com")
  for spelling in spellings { enter(tab, spelling) }
  tab
}

test "the site's ending comes first, and the rest once each, alphabetically" {
  tab = survey_of_acme(["acme.uk", "acme.zone", "akme.uk", "acme.éco", "acme.co.uk", "acme.co"])
  expect tab.texts(css(".ending")) == [".com", ".co", ".co.uk", ".éco", ".uk", ".zone"]
}

test "a priced ending outlasts its rows, and is worth asking about" {
  tab = survey_of_acme(["acme.io", "acme.net"])
  set_list_price(tab, ".io", "40")
  for _ in 0..2 { tab.click("Undo") }
  for name in ["acme.io", "acme.net"] {
    tab.click("Price and owner of {name}")
    tab.click("Remove this empty row")
  }

  expect price_list(tab) == [".com Price?", ".io $40"]
  start_survey(tab, "akme.com")
  expect tab.is_visible("Clear the survey of acme.com?")
  tab.click("Clear it")
  expect person.rows(tab) == ["akme.com 0"] and price_list(tab) == [".com Price?"]
}

test "clearing the price of an ending that no row has takes its line away" {
  tab = survey_of_acme(["acme.io"])
  set_list_price(tab, ".io", "0")
  person.retype(tab, "acme.io", "acme.com")
  tab.click("Correct it")
  expect price_list(tab) == [".com Price?", ".io $0"]
  set_list_price(tab, ".io", "")
  expect price_list(tab) == [".com Price?"] and tab.count(role(:dialog)) == 0
}

test "the sample has no list prices, and is replaced unasked even once it has one" {
  tab = open_tab("/")
  expect price_list(tab) == [".com Price?"]
  set_list_price(tab, ".com", "1")
  start_survey(tab, "acme.com")
  expect person.rows(tab) == ["acme.com 0"] and price_list(tab) == [".com Price?"]
}

test "the list is shared by tabs, and printed" {
  (one, other) = (open_tab("/"), open_tab("/"))
  set_list_price(one, ".com", "9.50")
  other.set_printing(true)
  expect other.is_visible("Price list") and price_list(other) == [".com $9.50"]
}

test "Save keeps another tab's list price, unless this slip's was changed too" {
  (one, other) = (open_tab("/"), open_tab("/"))
  set_list_price(one, ".com", "5")
  one.click("List price of .com")
  expect one.value("Price a year, in USD") == "5.00"
  set_list_price(other, ".com", "6")
  is_changed = each(false, true)
  if is_changed { one.type("Price a year, in USD", "7") }
  one.click("Save")
  expect price_list(other) == [if is_changed { ".com $7" } else { ".com $6" }]
}

test "a line's slip closes if another tab starts a survey with the same ending" {
  (one, other) = (open_tab("/"), open_tab("/"))
  one.click("List price of .com")
  expect one.count(role(:dialog)) == 1
  start_survey(other, "acme.com")
  expect one.count(role(:dialog)) == 0
}

test "a line's price sits in Part A's margin, for either hand" {
  tab = open_tab("/")
  tab.resize(320, 568)
  if each(false, true) {
    tab.click("More")
    tab.click("Left-handed")
  }

  (ending, tally) = (tab.bounding_box(css(".ending")), tab.bounding_box(css("#latest-row .tally")))
  expect ending.x == tally.x and ending.width == tally.width
}
