// Names in their xn-- form, which is how a browser's address may give one such as müller.de.
import test_tabs { BrowserTab, open_tab }
import ./admission
import ./person { enter, rows, start_survey }
import ./stored { Row, Stored }

const refusal = "Type this name in its own letters, such as müller.de, and not in its xn-- form."

fn expect_refused(tab: BrowserTab, field: Str, typed: Str) {
  expect tab.is_visible(refusal) and tab.value(field) == typed
}

test "a site in its xn-- form is refused, and nothing is cleared" with test_tabs {
  tab = person.survey_of_acme(each([], ["akme"]))
  before = stored.read(tab)
  start_survey(tab, "https://XN--mller-kva.de/")
  expect_refused(tab, "Your domain, spelled correctly", "https://XN--mller-kva.de/")
  expect stored.read(tab) == before
}

test "an xn-- spelling or correction is refused, so Part C never offers the site" with test_tabs {
  tab = open_tab("/")
  start_survey(tab, "müller.de")
  for typed in ["müller", "müller", "mueller"] { enter(tab, typed) }
  for typed in ["xn--mller-kva", "acme.xn--p1ai"] {
    enter(tab, typed)
    expect_refused(tab, "New spelling", typed)
    tab.type("New spelling", "")
    person.retype(tab, "mueller.de", typed)
    tab.press("enter")
    expect_refused(tab, "What they really spelled", typed)
    tab.click("Cancel")
  }

  person.set_list_price(tab, ".de", "10")
  person.set_budget(tab, "10")
  expect person.totals(tab)[0] == "2 of 3 listeners"
  expect tab.is_visible("Buy mueller.de, and reach 100% for $10 a year.")
  for typed in ["xn-mueller", "axn--b"] { enter(tab, typed) }
  expect rows(tab) == ["müller.de 2", "mueller.de 1", "xn-mueller.de 1", "axn--b.de 1"]
}

// As the page wrote it when it accepted that form.
const encoded_survey = `{"survey":{"site":"xn--mller-kva.de","variants":{`
  + `"müller.de":{"price":10.00,"mark":"ticked"},"xn--mler-0ra.de":{"mark":"open"}},`
  + `"strokes":["xn--mller-kva.de","müller.de","müller.de","xn--mler-0ra.de"],"list_prices":{}},`
  + `"currency":"usd","is_sample":false}`

test "an older survey keeps its xn-- rows, in every tab, but gets no more" with test_tabs {
  tab = stored.open(encoded_survey)
  expect rows(tab) == ["xn--mller-kva.de 1", "müller.de 2", "xn--mler-0ra.de 1"]
  expect person.fees(tab) == ["$10", "Price?"] and tab.is_checked("Buy müller.de")
  expect person.totals(tab)[0] == "3 of 4 listeners"
  for typed in ["xn--mler-0ra.de", "mueller", "xn--mllr-0ra.de"] { enter(tab, typed) }
  expect_refused(tab, "New spelling", "xn--mllr-0ra.de")

  other = open_tab("/")
  tab.click("Add a stroke to müller.de")
  other.click("Add a stroke to xn--mller-kva.de")
  expect rows(tab) == ["xn--mller-kva.de 2", "müller.de 3", "xn--mler-0ra.de 2", "mueller.de 1"]
  expect rows(other) == rows(tab)
}

test "no control brings back an xn-- row that another tab has just removed" with test_tabs {
  tab = stored.open(encoded_survey)
  control = each("Add a stroke to xn--mler-0ra.de", "Add", "Correct it")
  tab.type("New spelling", "xn--mler-0ra")
  if control == "Correct it" { person.retype(tab, "müller.de", "xn--mler-0ra") }
  theirs = Stored {
    site: "xn--mller-kva.de",
    rows: [Row { name: "müller.de", price: 10, mark: "ticked" }],
    strokes: ["xn--mller-kva.de", "müller.de", "müller.de"],
  }.text()

  stored.write(tab, theirs, is_heard: false)
  tab.click(control)
  expect tab.is_visible(refusal) and stored.read(tab) == theirs
}

test "any part that begins with xn-- is refused, however it's typed" {
  lead = each("", "www.", "https://", "acme.", "shop.acme.")
  typed =
    lead + each("xn--", "XN--", "xN --", "ｘｎ－－") + each("", "p1ai", "a.de", "a.co.uk/b", "a&b")
  expect admission.parse_site(typed) == :refused(:encoded)
  for site in ["acme.com", "xn--mller-kva.de", "akme.xn--p1ai"] {
    expect Stored { site }.survey().parse(typed) == :refused(:encoded)
  }
}

test "a name is accepted if its xn-- is only inside a part or in a path" {
  typed = each("xn-a.de", "axn--b.de", "a-xn--b.de", "xn.de", "acme.de/xn--a", "acme.de/a.xn--b")
  expect admission.parse_site(typed) is :name(_)
    and Stored { site: "acme.com" }.survey().parse(typed) is :name(_)
}

test "a spelling with no ending still gets an older site's, even in the xn-- form" {
  var survey = Stored { site: "acme.xn--p1ai" }.survey()
  :name(name) = survey.parse("akme") else panic("it was refused")
  expect name == "akme.xn--p1ai" and survey.add_stroke(name) is none
}

test "an older site's xn-- ending can be typed only for a name that has a row" with test_tabs {
  tab = stored.open(Stored { site: "acme.xn--p1ai" }.text())
  enter(tab, "akme.xn--p1ai")
  expect_refused(tab, "New spelling", "akme.xn--p1ai")
  for typed in ["akme", "akme.xn--p1ai", "xn--akme"] { enter(tab, typed) }
  expect_refused(tab, "New spelling", "xn--akme")
  expect rows(tab) == ["acme.xn--p1ai 0", "akme.xn--p1ai 2"]
  person.retype(tab, "akme.xn--p1ai", "acmy")
  tab.click("Correct it")
  expect rows(tab) == ["acme.xn--p1ai 0", "acmy.xn--p1ai 2"]
}

test "a tap on a removed row that's also under another name gets the xn-- refusal" with test_tabs {
  blank = Stored { site: "acme.xn--p1ai" }
  tab = stored.open(Stored { ..blank, rows: [Row { name: "ww.akme.xn--p1ai" }] }.text())
  stored.write(tab, blank.text(), is_heard: false)
  tab.click("Add a stroke to ww.akme.xn--p1ai")
  expect tab.is_visible(refusal) and rows(tab) == ["acme.xn--p1ai 0"]
}
