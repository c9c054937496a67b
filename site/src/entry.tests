import test_tabs { css, open_blank_tab, open_tab }
import ./person { enter }

with test_tabs

test "a new spelling is typed once, and tapped after that" {
  tab = open_tab("/")
  tab.type("New spelling", "Floor and time")
  expect person.note(tab) == "Starts a row for floorandtime.com"
  tab.press("enter")
  tab.press("enter")
  expect tab.value("New spelling") == ""
  tab.click("Add a stroke to floorandtime.com")
  expect person.rows(tab)[5..] == ["floorandtime.com 2"]
  expect person.note(tab) == "Listener 32 spelled floorandtime.com"
}

test "capitals and a leading www count under the row that's there" {
  tab = open_tab("/")
  tab.type("New spelling", "WWW.FlourAndThyme.COM")
  expect person.note(tab) == "Counts under flourandthyme.com"
  tab.click("Add")
  enter(tab, "www.FlowerAndTime")
  expect person.rows(tab)[..2] == ["flourandthyme.com 12", "flowerandtime.com 8"]
  expect person.rows(tab).size == 5
}

test "a spelling that can't be a domain stays in the field, uncounted, until it's mended" {
  tab = open_tab("/")
  before = person.rows(tab)
  enter(tab, "flour&thyme")
  expect person.note(tab) == "A domain name can’t have “&” in it."
  expect tab.value("New spelling") == "flour&thyme" and person.rows(tab) == before
  tab.type("New spelling", "flour-thyme")
  expect person.note(tab) == "Starts a row for flour-thyme.com"
}

test "on a phone, a new row comes into view above the foot, and the keyboard goes away" {
  tab = open_blank_tab()
  tab.add_touch_screen()
  tab.resize(360, 560)
  tab.visit("/")
  for name in ["a", "b", "c"] { enter(tab, name) }
  row = tab.bounding_box(css("#latest-row"))
  expect 0.0 <= row.y and row.y + row.height <= tab.bounding_box(css(".foot")).y
  expect tab.is_focused(css("#latest-row"))
}

test "a name under another is refused, and nothing is recorded" {
  tab = open_tab("/")
  person.start_survey(tab, "acme.com")
  for typed in ["acme", "akme", "ww.akme.com"] { enter(tab, typed) }
  expect person.note(tab) == "ww.akme.com can’t be registered by itself. It’s part of akme.com."
  expect tab.value("New spelling") == "ww.akme.com"
  expect person.rows(tab) == ["acme.com 1", "akme.com 1"]
  expect person.totals(tab)[0] == "1 of 2 listeners"
  tab.click("Undo")
  expect person.rows(tab) == ["acme.com 1"]
}

test "a country's ending is accepted, and a refusal names the parent" {
  tab = open_tab("/")
  person.start_survey(tab, "acme.com")
  for typed in ["acme.co.uk", "WWW.acme.com.au", "acme.co"] { enter(tab, typed) }
  refused = [("ww.acme.co.uk", "acme.co.uk"), ("ww.acme.io", "acme.io"), ("a.co.com", "co.com")]
  for (name, parent) in refused {
    enter(tab, name)
    expect person.note(tab) == "{name} can’t be registered by itself. It’s part of {parent}."
  }

  enter(tab, "a..b.com")
  expect person.note(tab) == "A dot needs letters on both sides."
  expect person.rows(tab) == ["acme.com 0", "acme.co.uk 1", "acme.com.au 1", "acme.co 1"]
}

test "all of a refusal can be read on a small phone" {
  tab = open_tab("/")
  tab.resize(320, 568)
  for name in ["ww.akme.com", "ww.{"a".repeat(63)}.com"] {
    enter(tab, name)
    expect person.note(tab).starts_with("{name} can’t be registered")
    expect not tab.overflows_horizontally(css("#entry-note"))
  }
}

test "spellings that differ only in their hyphens get a row each" {
  tab = open_tab("/")
  person.start_survey(tab, "acme.com")
  for typed in ["ac--me", "ac-me", "acme"] { enter(tab, typed) }
  expect person.rows(tab) == ["acme.com 1", "ac--me.com 1", "ac-me.com 1"]
}
