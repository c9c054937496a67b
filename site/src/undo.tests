// Which stroke Undo takes, when it takes a row away, and what it then says.
import test_tabs { BrowserTab, css, open_tab }
import ./person { enter, price_list, rows, survey_of_acme, totals, undo }
import ./stored { Row, Stored }

with test_tabs

test "Undo takes strokes off newest first, even after a reload, until there are none" {
  tab = open_tab("/")
  tab.click("Add a stroke to flowerandtime.com")
  enter(tab, "floor")
  tab.reload()
  expect undo(tab) == "Took a stroke off floor.com, and removed its row"
  expect rows(tab)[1] == "flowerandtime.com 8" and rows(tab).size == 5
  tab.click("Undo")
  expect rows(tab)[1] == "flowerandtime.com 7"
  for _ in 0..30 { tab.click("Undo") }
  expect tab.is_disabled("Undo") and tab.count(css(".five")) == 0
  tab.click("Add a stroke to flourandtime.com")
  expect person.note(tab) == "Listener 1 spelled flourandtime.com"
}

test "Undo takes a typo's row away, from the summary too, and it stays away" {
  tab = survey_of_acme(["acme", "akme", "ackme"])
  expect undo(tab) == "Took a stroke off ackme.com, and removed its row"
  expect rows(tab) == ["acme.com 1", "akme.com 1"]
  expect totals(tab)[..2] == ["1 of 2 listeners", "50%"]
  expect person.summary(tab).filter(line => line.contains("×"))
    == ["1 × acme.com (our name)", "1 × akme.com (no price yet)"]
  tab.reload()
  expect rows(tab) == ["acme.com 1", "akme.com 1"]
}

test "a row goes only with its last stroke, the site's never does, and the form is then blank" {
  tab = survey_of_acme(["akme", "akme", "acme"])
  tab.reload()
  expect undo(tab) == "Took a stroke off acme.com"
  expect rows(tab) == ["acme.com 0", "akme.com 2"]
  expect undo(tab) == "Took a stroke off akme.com"
  expect rows(tab) == ["acme.com 0", "akme.com 1"]
  expect undo(tab) == "Took a stroke off akme.com, and removed its row"
  expect rows(tab) == ["acme.com 0"]
  expect totals(tab)[0] == "Nobody asked yet" and tab.is_disabled("Undo")
  person.start_survey(tab, "akme.com")
  expect rows(tab) == ["akme.com 0"]
}

test "an unpriced ending's line goes with its last row" {
  tab = survey_of_acme(["akme", "acme.net", "acme.io"])
  expect price_list(tab) == [".com Price?", ".io Price?", ".net Price?"]
  tab.click("Undo")
  expect rows(tab) == ["acme.com 0", "akme.com 1", "acme.net 1"]
  expect price_list(tab) == [".com Price?", ".net Price?"]
  tab.click("Undo")
  expect rows(tab) == ["acme.com 0", "akme.com 1"] and price_list(tab) == [".com Price?"]
}

test "a corrected row goes like any other, and a spelling that's heard again goes last" {
  tab = survey_of_acme(["akme", "acmy", "acme"])
  person.retype(tab, "akme.com", "akmee")
  tab.click("Correct it")
  expect rows(tab) == ["acme.com 1", "acmy.com 1", "akmee.com 1"]
  for _ in 0..2 { tab.click("Undo") }
  expect rows(tab) == ["acme.com 0", "akmee.com 1"]
  enter(tab, "acmy")
  expect rows(tab) == ["acme.com 0", "akmee.com 1", "acmy.com 1"]
  for _ in 0..2 { tab.click("Undo") }
  expect rows(tab) == ["acme.com 0"]
}

test "a list price doesn't keep a row, and outlasts it" {
  tab = open_tab("/")
  person.set_list_price(tab, ".com", "10")
  before = (rows(tab), person.fees(tab))
  enter(tab, "flourandthime")
  expect totals(tab)[0] == "17 of 31 listeners"
  tab.click("Undo")
  expect (rows(tab), person.fees(tab)) == before and price_list(tab) == [".com $10"]
  expect totals(tab) == ["17 of 30 listeners", "37% → 57%", "1 tick catches 6 more for $12 a year."]
  tab.click("Undo")
  expect rows(tab)[0] == "flourandthyme.com 10" and totals(tab)[0] == "16 of 29 listeners"
}

// Each of these is entered for akme.com, and `fee` is what its row then shows.
table Entered | fee: Str {
  price       | "$8"
  zero_price  | "$0"
  tick        | "Price?"
  ours        | "Ours"
  taken       | "Taken"
}

fn set_entered(tab: BrowserTab, entered: Entered, is_set: Bool) {
  match entered {
    :tick => tab.click("Buy akme.com")
    :price | :zero_price if not is_set => person.set_price(tab, "akme.com", "")
    :ours | :taken if not is_set => person.set_owner(tab, "akme.com", "Nobody yet")
    :price => person.set_price(tab, "akme.com", "8")
    :zero_price => person.set_price(tab, "akme.com", "0")
    :ours => person.set_owner(tab, "akme.com", "Already ours")
    :taken => person.set_owner(tab, "akme.com", "Owned by someone else")
  }
}

test "a row's own price, tick or owner keeps it, until that's cleared" {
  entered = Entered.all[each(0..Entered.all.size)]
  tab = survey_of_acme(["akme"])
  set_entered(tab, entered, true)
  expect undo(tab) == "Took a stroke off akme.com"
  expect rows(tab) == ["acme.com 0", "akme.com 0"] and person.fees(tab) == [entered.fee]
  expect tab.is_checked("Buy akme.com") == (entered == :tick)

  set_entered(tab, entered, false)
  tab.click("Add a stroke to akme.com")
  expect undo(tab) == "Took a stroke off akme.com, and removed its row"
  expect rows(tab) == ["acme.com 0"]
}

test "Undo takes the newest stroke, and keeps the price and tick, that another tab has just saved" {
  tab = open_tab("/")
  person.start_survey(tab, "a.com")
  theirs = Stored {
    rows: [Row { name: "b.com", price: 5, mark: "ticked" }],
    strokes: ["a.com", "b.com"],
    start_id: stored.start_id(tab),
  }

  tab.click("Add a stroke to a.com")
  stored.write(tab, theirs.text(), is_heard: false)
  tab.click("Undo")
  expect rows(tab) == ["a.com 1", "b.com 0"]
  expect person.fees(tab) == ["$5"] and tab.is_checked("Buy b.com")
}

test "Undo keeps a row that another tab has just priced, ticked or given a stroke" {
  tab = open_tab("/")
  shown = Stored { rows: [Row { name: "b.com" }], strokes: ["b.com"] }
  stored.write(tab, shown.text())
  (theirs, count) = each(
    (Stored { ..shown, rows: [Row { name: "b.com", price: 5 }] }, 0),
    (Stored { ..shown, rows: [Row { name: "b.com", mark: "ticked" }] }, 0),
    (Stored { ..shown, strokes: ["b.com", "b.com"] }, 1),
  )
  stored.write(tab, theirs.text(), is_heard: false)
  expect undo(tab) == "Took a stroke off b.com"
  expect rows(tab) == ["a.com 0", "b.com {count}"]
}

// As the page wrote it when Undo left every row.
const survey_with_empty_row = `{"survey":{"site":"acme.com",`
  + `"variants":{"akme.com":{"mark":"open"}},"strokes":["acme.com"],"list_prices":{}},`
  + `"currency":"usd","is_sample":false}`

test "an older survey's empty row stays until it's removed by hand" {
  tab = stored.open(survey_with_empty_row)
  expect rows(tab) == ["acme.com 1", "akme.com 0"]
  enter(tab, "acmy")
  tab.click("Undo")
  expect rows(tab) == ["acme.com 1", "akme.com 0"]
  tab.click("Price and owner of akme.com")
  tab.click("Remove this empty row")
  expect rows(tab) == ["acme.com 1"]
}

test "on a small phone, all of the note about a removed row shows, and Undo stays where it was" {
  tab = open_tab("/")
  tab.resize(320, 568)
  for name in ["flourandthime.com", "{"a".repeat(63)}.com"] {
    enter(tab, name)
    button = tab.bounding_box("Undo")
    expect undo(tab) == "Took a stroke off {name}, and removed its row"
    expect not tab.overflows_horizontally(css("#entry-note"))
    expect tab.bounding_box("Undo") == button
  }
}

test "Undo's note shows while the field holds text, until that's typed in or added" {
  tab = survey_of_acme(["acme", "akme", "ww.akme.com"])
  expect undo(tab) == "Took a stroke off akme.com, and removed its row"
  expect rows(tab) == ["acme.com 1"] and not person.is_note_red(tab)
  expect tab.value("New spelling") == "ww.akme.com"
  tab.click("Add")
  expect person.note(tab) == "ww.akme.com can’t be registered by itself. It’s part of akme.com."
  expect person.is_note_red(tab)

  tab.type("New spelling", "ackme")
  expect undo(tab) == "Took a stroke off acme.com" and rows(tab) == ["acme.com 0"]
  tab.type("New spelling", "ackmee")
  expect person.note(tab) == "Starts a row for ackmee.com"
}

type Step = type_known | type_new | type_unreadable | type_under_another | erase | add | tap | undo

fn take_step(tab: BrowserTab, step: Step) {
  match step {
    :type_known => tab.type("New spelling", "acme")
    :type_new => tab.type("New spelling", "ackme")
    :type_unreadable => tab.type("New spelling", "a&b")
    :type_under_another => tab.type("New spelling", "ww.akme.com")
    :erase => tab.type("New spelling", "")
    :add => tab.press_in("New spelling", "enter")
    :tap => tab.click("Add a stroke to acme.com")
    :undo => tab.click("Undo")
  }
}

test "whatever was done at the foot before it, Undo says what it took, and leaves the field alone" {
  set_time_limit(2m)
  tab = survey_of_acme(["acme", "akme", "akme"])
  for _ in 0..2 { take_step(tab, Step.all[each(0..Step.all.size)]) }
  (before, text) = (rows(tab), tab.value("New spelling"))
  note = undo(tab)

  after = rows(tab)
  changed = before.first_where(row => not after.has(row)) else panic("Undo took nothing")
  removal = if after.size < before.size { ", and removed its row" } else { "" }
  expect note == "Took a stroke off {changed.cut(' ').0}{removal}"
  expect not person.is_note_red(tab) and tab.value("New spelling") == text
}
