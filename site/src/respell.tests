import test_tabs { open_tab, role }
import ./person { enter, retype }

with test_tabs

test "a mistyped row joins the one that was meant, and Undo follows its stroke there" {
  tab = open_tab("/")
  before = person.rows(tab)
  enter(tab, "flourandtime.con")
  retype(tab, "flourandtime.con", "www.FlourAndTime.com")
  expect tab.has_text(role(:dialog), "Moves 1 listener to flourandtime.com.")
  tab.click("Correct it")
  expect tab.count(role(:dialog)) == 0
  expect person.totals(tab)[2] == "1 tick catches 7 more for $12 a year."
  tab.click("Undo")
  expect person.rows(tab) == before
}

test "a corrected name doesn't inherit the price or the tick of another" {
  tab = open_tab("/")
  retype(tab, "flourandtime.com", "floor")
  tab.press("enter")
  expect person.rows(tab)[2..] == ["flowerandthyme.com 4", "flournthyme.com 2", "floor.com 6"]
  expect person.fees(tab)[3] == "Price?" and person.totals(tab)[0] == "11 of 30 listeners"
}

test "a correction has to be another name" {
  tab = open_tab("/")
  retype(tab, "flourandtime.com", each("", "a&b", "WWW.flourandtime"))
  expect tab.is_disabled("Correct it")
}

test "a row can be removed only once it's empty" {
  tab = open_tab("/")
  before = person.rows(tab)
  enter(tab, "oops")
  tab.click("Price and owner of oops.com")
  expect not tab.is_visible("Remove this empty row")
  tab.press("escape")
  tab.click("Buy oops.com")
  tab.click("Undo")
  tab.click("Price and owner of oops.com")
  tab.click("Remove this empty row")
  expect person.rows(tab) == before and tab.count(role(:dialog)) == 0
}

test "a row can't be corrected to a name under another" {
  tab = open_tab("/")
  retype(tab, "flournthyme.com", "flour.n.thyme.com")
  tab.press("enter")
  expect tab.is_visible("flour.n.thyme.com can’t be registered by itself. It’s part of thyme.com.")
  expect tab.value("What they really spelled") == "flour.n.thyme.com"
  tab.click("Cancel")
  expect person.rows(tab)[4..] == ["flournthyme.com 2"] and person.fees(tab)[3] == "$9.50"
}
