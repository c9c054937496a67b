import test_tabs { BrowserTab, css, open_tab }
import ./person
import ./stored

with test_tabs

// How many strokes are drawn in each group of a row, counting rows from 1.
fn groups(tab: BrowserTab, row: Int) -> List<Int> {
  fives = "li:nth-child({row}) .five"
  List.filled_by(tab.count(css(fives)), i => tab.count(css("{fives}:nth-child({i + 1}) line")))
}

test "the sample's rows are drawn in fives" {
  tab = open_tab("/")
  expect person.rows(tab) == [
    "flourandthyme.com 11",
    "flowerandtime.com 7",
    "flourandtime.com 6",
    "flowerandthyme.com 4",
    "flournthyme.com 2",
  ]
  expect groups(tab, 1) == [5, 5, 1] and groups(tab, 2) == [5, 2] and groups(tab, 4) == [4]
}

test "each tap is one stroke, rows stay in place, and a reload keeps them" {
  tab = open_tab("/")
  for _ in 0..4 { tab.double_click("Add a stroke to flournthyme.com") }
  tab.reload()
  expect person.rows(tab)[3..] == ["flowerandthyme.com 4", "flournthyme.com 10"]
  expect groups(tab, 5) == [5, 5]
  expect tab.texts(css(".latest .name")) == ["flournthyme.com"]
}

test "two tabs add to the same tally" {
  (one, other) = (open_tab("/"), open_tab("/"))
  for tab in [one, other, one] { tab.click("Add a stroke to flourandthyme.com") }
  for tab in [one, other] { expect person.rows(tab)[0] == "flourandthyme.com 14" }
}

test "a row shows where its spelling goes wrong" {
  tab = open_tab("/")
  expect tab.texts(css("li:nth-child(2) .wrong")) == ["w", "e", "i"]
  expect tab.count(css("li:nth-child(5) .gap")) == 2
}

test "a screen reader is told each fee, and whether it's from the list" {
  tab = stored.open(stored.every_mark)
  buttons = ["akme", "acmy", "acne", "ackme"].map(stem => "Price and owner of {stem}.com")
    + ["List price of .com"]
  expect descriptions(tab, buttons) == ["€0", "Ours", "Taken", "€9.50, list price", "€9.50"]
  person.set_list_price(tab, ".com", "")
  expect descriptions(tab, buttons) == ["€0", "Ours", "Taken", "Price?", "Price?"]
}

fn descriptions(tab: BrowserTab, buttons: [Text]) -> List<Text> {
  buttons.filter_map(button => tab.attribute(button, "aria-description"))
}
