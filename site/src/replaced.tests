// A tab that still shows a survey which another tab has cleared.
import test_tabs { BrowserTab, open_tab, role }
import ./controls { Control, ready_to_press, shown_survey }
import ./person { enter, fees, price_list, rows, start_survey, survey_of_acme }
import ./stored { Stored }

with test_tabs

const refusal = "That wasn’t recorded, since another tab has started a new survey."

// Returns what `steps` would save in another tab, and leaves this one as it was.
fn saved_elsewhere(tab: BrowserTab, steps: fn()) -> Text? {
  before = stored.read(tab)
  steps()
  after = stored.read(tab)
  stored.write(tab, before)
  after
}

test "a row's slip doesn't save into a new survey" {
  (site, currency, fee) = each(
    ("acme.com", "Indian rupees", "₹900"),
    ("akmee.com", "US dollars", "$900"),
    ("acme.com", "US dollars", "$900"),
  )
  tab = survey_of_acme(["akme"])
  theirs = saved_elsewhere(tab, () => {
    start_survey(tab, site, currency: currency)
    tab.click("Clear it")
    enter(tab, "akme")
    person.set_price(tab, "akme.com", "900")
  })

  tab.click("Price and owner of akme.com")
  tab.type("Price a year, in USD", "99")
  tab.click("Already ours")
  stored.write(tab, theirs, is_heard: each(true, false))
  if tab.is_visible("Save") { tab.click("Save") }
  expect fees(tab) == [fee] and fees(open_tab("/")) == [fee]
}

test "a list price's slip closes if another tab starts the same name again" {
  (one, other) = (survey_of_acme(["akme"]), open_tab("/"))
  one.click("List price of .com")
  one.type("Price a year, in USD", "99")
  start_survey(other, "acme.com")
  other.click("Clear it")
  expect one.count(role(:dialog)) == 0 and price_list(one) == [".com Price?"]
}

test "a tap on a practice round is refused, and the next goes to the real survey" {
  tab = survey_of_acme(["akme"])
  theirs = saved_elsewhere(tab, () => {
    start_survey(tab, "acme.com")
    tab.click("Clear it")
  })

  stored.write(tab, theirs, is_heard: false)
  tab.click("Add a stroke to akme.com")
  expect tab.is_visible(refusal) and rows(tab) == ["acme.com 0"]

  other = open_tab("/")
  tab.click("Add a stroke to acme.com")
  expect rows(tab) == ["acme.com 1"] and rows(other) == ["acme.com 1"]
}

test "a row's slip closes if another tab starts a survey without that row" {
  (one, other) = (open_tab("/"), open_tab("/"))
  one.click("Price and owner of flourandtime.com")
  expect one.count(role(:dialog)) == 1
  start_survey(other, "acme")
  expect one.count(role(:dialog)) == 0 and rows(one) == ["acme.com 0"]
}

test "a line's slip closes if another tab starts a survey with the same ending" {
  (one, other) = (open_tab("/"), open_tab("/"))
  one.click("List price of .com")
  expect one.count(role(:dialog)) == 1
  start_survey(other, "acme.com")
  expect one.count(role(:dialog)) == 0
}

test "a tap in a tab that slept on the sample adds no listener to a real survey" {
  tab = open_tab("/")
  theirs = Stored { site: "acme.com", strokes: ["acme.com"] }.text()
  stored.write(tab, theirs, is_heard: false)
  tab.click("Add a stroke to flourandtime.com")
  expect rows(tab) == ["acme.com 1"]
}

test "no change that was meant for one survey is made to another" {
  set_time_limit(2m)
  control = Control.all[each(0..Control.all.size)]
  tab = ready_to_press(control)
  theirs = each(
    Stored { ..shown_survey, site: "z.com" },
    Stored { ..shown_survey, currency: "inr" },
  ).text()
  stored.write(tab, theirs, is_heard: false)
  tab.click(control.label)
  expect stored.read(tab) == theirs
  expect tab.is_visible(refusal)
}

// Two surveys that differ only in being started at different times. The first may be from before
// the page could tell such surveys apart.
fn twin_surveys() -> (Stored, Text) {
  tab = open_tab("/")
  start_survey(tab, "a.com")
  first = each(Stored { ..shown_survey, start_id: stored.start_id(tab) }, shown_survey)
  start_survey(tab, "a.com")
  second = Stored { ..shown_survey, start_id: stored.start_id(tab) }.text()
  tab.close()
  (first, second)
}

test "every control changes only the survey that it was shown for, however like it the next is" {
  set_time_limit(2m)
  control = Control.all[each(0..Control.all.size)]
  (first, second) = twin_surveys()
  tab = ready_to_press(control, shown: first)
  is_heard = each(false, true)
  stored.write(tab, second, is_heard: is_heard)
  if not is_heard {
    tab.click(control.label)
    expect tab.is_visible(refusal)
  }

  expect tab.count(role(:dialog)) == 0 and stored.read(tab) == second
}

test "a yes clears only the survey that it was asked about, however like it the next is" {
  (first, second) = twin_surveys()
  tab = ready_to_press(:undo, shown: first)
  start_survey(tab, "other")
  stored.write(tab, second, is_heard: each(false, true))
  tab.click("Clear it")
  expect stored.read(tab) == second
  tab.click("Clear it")
  expect rows(tab) == ["other.com 0"]
}

test "a spelling that was meant for a replaced survey doesn't stay in the field" {
  tab = ready_to_press(:add)
  stored.write(tab, Stored { site: "z.com" }.text(), is_heard: false)
  tab.click("Add")
  expect tab.is_visible(refusal) and tab.value("New spelling") == ""
}
