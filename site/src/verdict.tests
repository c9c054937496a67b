import test_tabs { css, open_tab }
import ./person
import ./stored

with test_tabs

test "the sample's names are ranked by what a listener costs, with running totals" {
  tab = open_tab("/")
  expect tab.texts(css(".offer")) == ["flourandtime.com", "flournthyme.com", "flowerandtime.com"]
  expect tab.texts(css(".offer.ticked")) == ["flourandtime.com"]
  expect tab.texts(css("table small"))
    == ["+6 listeners at $2 each", "+2 listeners at $4.75 each", "+7 listeners at $6.43 each"]
  expect tab.texts(css(".cost")) == ["$12", "$21.50", "$66.50"]
  expect tab.texts(css("table b")) == ["57%", "63%", "87%"]
  expect tab.texts(css(".ceiling"))
    == ["4 listeners spelled a name that someone else owns, so the most you can reach is 87%."]
}

test "a name with no price goes last, and has no total" {
  tab = open_tab("/")
  person.set_price(tab, "flourandtime.com", "")
  expect tab.texts(css("table small"))[2] == "+6 listeners, no price yet"
  expect tab.texts(css(".cost")) == ["$9.50", "$54.50", "?"]
  expect tab.texts(css("table b")) == ["43%", "67%", "87%"]
}

test "a blank form has nothing to rank" {
  tab = open_tab("/")
  person.start_survey(tab, "acme")
  expect tab.count(css("table, .ceiling")) == 0
  expect tab.has_text(css("main"), "There’s nothing to buy yet.")
}

test "a ranking stays on one page as it grows" {
  tab = open_tab("/")
  person.start_survey(tab, "acme")
  for n in 1..=26 { person.enter(tab, "acme{n}") }
  expect tab.texts(css(".offer, table b"))[50..] == ["acme26.com", "100%"]
}

test "a printed ranking has every name" {
  tab = open_tab("/")
  count = each(26, 120)
  long = stored.long_survey(count, count, _ => none)
  stored.write(tab, long.text())
  tab.set_printing(true)
  expect tab.texts(css(".offer")) == long.strokes and tab.texts(css("table b")).last() == "100%"
}
