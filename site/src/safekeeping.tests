// Keeping listeners when tabs save at the same moment, a save fails, or a survey can't be read.
import test_tabs { css, open_tab, wait }
import ./controls { Control, ready_to_press, shown_survey }
import ./person
import ./stored { Row, Stored }

with test_tabs

test "a saved survey that can't be read is reported, and not passed off as the sample" {
  tab = open_tab("/")
  expect tab.count(css(".unreadable")) == 0
  damaged = each(
    Stored { strokes: ["b.com"] },
    Stored { rows: [Row { name: "WWW.A.com" }], strokes: ["WWW.A.com"] },
  )
  stored.write(tab, damaged.text())
  tab.reload()
  expect tab.has_text(css(".unreadable"), "couldn’t be read")
}

test "a stroke that can't be saved is reported" {
  tab = open_tab("/")
  expect not tab.screen().contains("save")
  tab.set_storage_full(true)
  tab.click("Add a stroke to flourandthyme.com")
  expect tab.screen().contains("save")
}

test "a tap keeps a stroke that another tab has saved at the same moment" {
  tab = open_tab("/")
  person.start_survey(tab, "a.com")
  theirs = Stored {
    rows: [Row { name: "b.com" }],
    strokes: ["b.com"],
    start_id: stored.start_id(tab),
  }

  stored.write(tab, theirs.text(), is_heard: false)
  tab.click("Add a stroke to a.com")
  expect person.rows(tab) == ["a.com 1", "b.com 1"]
}

test "adding, ticking and every slip keep a stroke that another tab has just saved" {
  others = Control.all.filter(control => control is not :tap | :undo)
  control = others[each(0..others.size)]
  tab = ready_to_press(control)
  theirs = Stored { ..shown_survey, strokes: ["b.com", "c.com"] }
  stored.write(tab, theirs.text(), is_heard: false)
  expect person.rows(tab).has("c.com 0")
  tab.click(control.label)
  tab.reload()
  expect person.rows(tab).has("c.com 1")
}

test "names outside ASCII are read back as they were saved" {
  tab = open_tab("/")
  person.start_survey(tab, "CAFÉ.fr")
  for typed in ["cafe\u{301}", "ΟΔΟΣ", "οδος", "STRAẞE", "İpek", "パン"] {
    person.enter(tab, typed)
  }

  tab.reload()
  expect person.rows(tab) == ["café.fr 1", "οδοσ.fr 2", "straße.fr 1", "İpek.fr 1", "パン.fr 1"]
}

test "a survey of a thousand listeners and forty spellings adds up" {
  tab = open_tab("/")
  stored.write(tab, stored.long_survey(40, 1000, n => n + 1).text())
  person.set_budget(tab, "220")
  tab.click("Tick only these")
  expect person.totals(tab)
    == ["500 of 1,000 listeners", "0% → 50%", "20 ticks catch 500 more for $210 a year."]
}

// As a later version of the page might save it.
const unreadable_survey = Stored { strokes: ["a.com"], currency: "nzd" }.text()

test "a survey that can't be read is cleared only after a yes" {
  tab = open_tab("/")
  stored.write(tab, unreadable_survey, is_heard: each(true, false))
  person.start_survey(tab, "other")
  expect stored.read(tab) == unreadable_survey
  tab.click("Keep it")
  expect stored.read(tab) == unreadable_survey
  tab.click("Start")
  expect tab.is_visible("Clear the survey that couldn’t be read?")
  tab.click("Clear it")
  tab.reload()
  expect person.rows(tab) == ["other.com 0"] and tab.count(css(".unreadable")) == 0
}

test "no change replaces a survey that can't be read" {
  set_time_limit(2m)
  control = Control.all[each(0..Control.all.size)]
  tab = ready_to_press(control)
  stored.write(tab, unreadable_survey, is_heard: false)
  tab.click(control.label)
  tab.reload()
  for on_sample in ["Add a stroke to flourandtime.com", "Buy flournthyme.com", "Undo"] {
    tab.click(on_sample)
  }

  expect stored.read(tab) == unreadable_survey
  expect tab.count(css(".unreadable")) == 1 and not tab.is_checked("Buy flournthyme.com")
}

test "a new survey can be filled in even if it can't be saved over an unreadable one" {
  tab = open_tab("/")
  stored.write(tab, unreadable_survey)
  tab.set_storage_full(true)
  person.start_survey(tab, "other")
  tab.click("Clear it")
  tab.click("Add a stroke to other.com")
  expect person.rows(tab) == ["other.com 1"] and tab.count(css(".unreadable")) == 0
}

test "a reload asks first if it would lose strokes that couldn't be saved" {
  tab = open_tab("/")
  person.start_survey(tab, "acme")
  tab.set_storage_full(true)
  tab.click("Add a stroke to acme.com")
  tab.reload()
  expect tab.browser_messages() == ["Leave site?"]
}

test "after any change that can't be saved, the foot says so until a save has worked" {
  set_time_limit(2m)
  control = Control.all[each(0..Control.all.size)]
  tab = ready_to_press(control)
  tab.set_storage_full(true)
  for label in [control.label, "Add a stroke to a.com"] {
    tab.click(label)
    expect tab.has_text(css(".foot"), "isn’t saved")
  }

  tab.set_storage_full(false)
  tab.click("Add a stroke to a.com")
  expect not tab.has_text(css(".foot"), "isn’t saved")
  before = (person.rows(tab), person.fees(tab), person.totals(tab))
  tab.reload()
  expect (person.rows(tab), person.fees(tab), person.totals(tab)) == before
  expect tab.browser_messages() == []
}

test "refused taps say so, without filling the screen" {
  tab = open_tab("/")
  stored.write(tab, unreadable_survey)
  for _ in 0..8 { tab.click("Undo") }
  wait(1s)
  expect tab.count(css(".toast")) == 3
}

test "a survey with every mark opens, and is saved again in the very same words" {
  tab = stored.open(stored.every_mark)
  expect person.fees(tab) == ["€0", "Ours", "Taken", "€9.50 list"]
  expect person.totals(tab)
    == ["2 of 4 listeners", "25% → 50%", "1 tick catches 1 more for €0 a year."]
  tab.click("Add a stroke to acme.com")
  expect stored.read(tab) != stored.every_mark
  tab.click("Undo")
  expect stored.read(tab) == stored.every_mark
}
