// A tab that still shows a survey which another tab has cleared.
import test_tabs { BrowserTab, open_tab, role }
import ./person { enter, fees, price_list, rows, start_survey, survey_of_acme }
import ./stored

with test_tabs

const refusal = "That wasn’t recorded, since another tab has started a new survey."

// Returns what `steps` would save in another tab, and leaves this one as it was.
fn saved_elsewhere(tab: BrowserTab, steps: fn()) -> Text? {
  before = stored.read(tab)
  steps()
  after = stored.read(tab)
  stored.write(tab, before)
  after
}

test "a row's slip doesn't save into a new survey" {
  (site, currency, fee) = each(
    ("acme.com", "Indian rupees", "₹900"),
    ("akmee.com", "US dollars", "$900"),
    ("acme.com", "US dollars", "$900"),
  )
  tab = survey_of_acme(["akme"])
  theirs = saved_elsewhere(tab, () => {
    start_survey(tab, site, currency: currency)
    tab.click("Clear it")
    enter(tab, "akme")
    person.set_price(tab, "akme.com", "900")
  })

  tab.click("Price and owner of akme.com")
  tab.type("Price a year, in USD", "99")
  tab.click("Already ours")
  stored.write(tab, theirs, is_heard: each(true, false))
  if tab.is_visible("Save") { tab.click("Save") }
  expect fees(tab) == [fee] and fees(open_tab("/")) == [fee]
}

test "a list price's slip closes if another tab starts the same name again" {
  (one, other) = (survey_of_acme(["akme"]), open_tab("/"))
  one.click("List price of .com")
  one.type("Price a year, in USD", "99")
  start_survey(other, "acme.com")
  other.click("Clear it")
  expect one.count(role(:dialog)) == 0 and price_list(one) == [".com Price?"]
}

test "a tap on a practice round is refused, and the next goes to the real survey" {
  tab = survey_of_acme(["akme"])
  theirs = saved_elsewhere(tab, () => {
    start_survey(tab, "acme.com")
    tab.click("Clear it")
  })

  stored.write(tab, theirs, is_heard: false)
  tab.click("Add a stroke to akme.com")
  expect tab.is_visible(refusal) and rows(tab) == ["acme.com 0"]

  other = open_tab("/")
  tab.click("Add a stroke to acme.com")
  expect rows(tab) == ["acme.com 1"] and rows(other) == ["acme.com 1"]
}
