import test_tabs { css, open_tab }
import ./person { enter, start_survey }
import ./stored { Row, Stored }

with test_tabs

test "the sample gives way to a blank form, with its own ending and currency" {
  tab = open_tab("/")
  tab.click("Start your own")
  tab.type("Your domain, spelled correctly", "WWW.Acme.co.uk")
  tab.type("Prices in", "Pounds sterling")
  tab.click("Start")
  tab.reload()
  expect not tab.is_visible("Start your own")
  expect person.rows(tab) == ["acme.co.uk 0"] and tab.is_disabled("Undo")
  expect person.totals(tab)[0] == "Nobody asked yet" and tab.count(css(".share")) == 0
  enter(tab, "akme")
  person.set_price(tab, "akme.co.uk", "8")
  expect person.fees(tab) == ["£8"]
}

test "a new survey keeps the last one's currency and hand" {
  tab = stored.open(stored.every_mark)
  for control in ["More", "Left-handed"] { tab.click(control) }
  tab.press("escape")
  start_survey(tab, "other.com")
  tab.click("Clear it")
  tab.reload()
  person.set_list_price(tab, ".com", "7")
  expect tab.count(css(".left-handed")) == 1 and person.price_list(tab) == [".com €7"]
}

test "a survey needs a name" {
  tab = open_tab("/")
  start_survey(tab, " ")
  expect tab.is_visible("Type a name first.")
  tab.click("Cancel")
  expect person.rows(tab).size == 5
}

test "real answers are cleared only after a yes" {
  tab = open_tab("/")
  start_survey(tab, "acme")
  enter(tab, each("acme", "akme"))
  before = person.rows(tab)
  start_survey(tab, "other")
  tab.click("Keep it")
  tab.click("Cancel")
  expect person.rows(tab) == before
  start_survey(tab, "other")
  tab.click("Clear it")
  expect person.rows(tab) == ["other.com 0"]
}

test "a price is worth asking about, even with no strokes left, and a blank form isn't" {
  tab = open_tab("/")
  start_survey(tab, "blank")
  start_survey(tab, "acme")
  enter(tab, "akme")
  person.set_price(tab, "akme.com", "8")
  tab.click("Undo")
  start_survey(tab, "other")
  tab.click("Keep it")
  tab.click("Cancel")
  expect person.fees(tab) == ["$8"]
}

test "a tab that slept on the sample asks before it clears a survey made in another" {
  tab = open_tab("/")
  theirs = Stored { site: "acme.com", strokes: ["acme.com"] }.text()
  stored.write(tab, theirs, is_heard: false)
  start_survey(tab, "other")
  expect stored.read(tab) == theirs
  expect tab.is_visible("Clear the survey of acme.com?")
}

test "a yes to clearing one survey doesn't clear the one that has taken its place" {
  (one, other) = (open_tab("/"), open_tab("/"))
  start_survey(one, "trial")
  enter(one, "tryal")
  start_survey(one, "next")
  start_survey(other, "acme")
  other.click("Clear it")
  enter(other, "akme")
  expect one.is_visible("Clear the survey of trial.com?")
  one.click("Clear it")
  expect person.rows(other) == ["acme.com 0", "akme.com 1"]
}

const unreadable_price: Text =
  `{"survey":{"site":"b.com","variants":{"c.com":{"price":"unreadable"}},"strokes":["c.com"]}}`

// Each differs from the one before in just one thing.
fn kinds_of_work() -> List<Text> {
  (unpriced, priced) = (Row { name: "c.com" }, Row { name: "c.com", price: 5 })
  [
    Stored { list_prices: [("com", 5)] },
    Stored { list_prices: [("com", 6)] },
    Stored { rows: [unpriced], list_prices: [("com", 6)] },
    Stored { rows: [unpriced] },
    Stored { rows: [priced] },
    Stored { rows: [priced], strokes: ["c.com"] },
    Stored { site: "b.com", rows: [priced], strokes: ["c.com"] },
  ].map(work => work.text()) + [unreadable_price]
}

test "whatever another tab saves, and whenever, it's kept until a later question gets a yes" {
  set_time_limit(4m)
  (tab, saved_work) = (open_tab("/"), kinds_of_work())
  (at, is_heard, is_asking) = (each(0..saved_work.size), each(true, false), each(true, false))
  if is_asking {
    stored.write(tab, saved_work[(at + 1) % saved_work.size])
    start_survey(tab, "other")
  }

  stored.write(tab, saved_work[at], is_heard: is_heard)
  if is_asking { tab.click("Clear it") } else { start_survey(tab, "other") }
  expect stored.read(tab) == saved_work[at]
  tab.click("Clear it")
  tab.reload()
  expect person.rows(tab) == ["other.com 0"]
}

test "a survey can't be for a name under another" {
  tab = open_tab("/")
  sample = person.rows(tab)
  start_survey(tab, "shop.acme.com")
  expect tab.is_visible("shop.acme.com can’t be registered by itself. It’s part of acme.com.")
  expect tab.value("Your domain, spelled correctly") == "shop.acme.com"
  tab.click("Cancel")
  expect person.rows(tab) == sample
  start_survey(tab, "acme.co.uk")
  enter(tab, "akme")
  expect person.rows(tab) == ["acme.co.uk 0", "akme.co.uk 1"]
}
