// Surveys that were saved before there was a price list, or when a name under another could still
// have a row or be the site.
import test_tabs
import ./person { enter, rows }
import ./stored { Row, Stored }
import ./survey { Variant }

// As the page wrote it then.
const shop_survey = `{"survey":{"site":"shop.acme.com",`
  + `"variants":{"akme.acme.com":{"price":12.00,"mark":"ticked"}},`
  + `"strokes":["shop.acme.com","shop.acme.com","akme.acme.com"]},`
  + `"currency":"usd","is_sample":false}`

test "an older survey works as it did, but gets no new row under another name" with test_tabs {
  tab = stored.open(shop_survey)
  expect person.totals(tab)[0] == "3 of 3 listeners"
  tab.click("Add a stroke to akme.acme.com")
  for typed in ["AKME.acme.com", "akme", "ww.acme.com"] { enter(tab, typed) }
  expect tab.is_visible("ww.acme.com can’t be registered by itself. It’s part of acme.com.")
  if each(false, true) { tab.reload() }
  expect rows(tab) == ["shop.acme.com 2", "akme.acme.com 3", "akme.com 1"]
  expect person.totals(tab)[0] == "5 of 6 listeners"
  expect person.fees(tab) == ["$12", "Price?"] and tab.is_checked("Buy akme.acme.com")
}

test "an older row's ending is everything from its first dot" with test_tabs {
  tab = stored.open(shop_survey)
  enter(tab, "akme")
  person.set_price(tab, "akme.acme.com", "")
  person.set_list_price(tab, ".com", "10")
  expect person.price_list(tab) == [".acme.com Price?", ".com $10"]
  expect person.fees(tab) == ["Price?", "$10 list"]
}

// As the page wrote it just before it had a price list.
const unlisted_survey = `{"survey":{"site":"acme.com","variants":{`
  + `"akme.com":{"price":12.00,"mark":"ticked"},`
  + `"acmy.com":{"mark":"ticked"},"acne.com":{"mark":"taken"}},`
  + `"strokes":["acme.com","akme.com","acmy.com","acne.com"]},`
  + `"currency":"usd","is_sample":false}`

test "a survey from before the price list opens as it was, and can be given one" with test_tabs {
  tab = stored.open(unlisted_survey)
  expect rows(tab) == ["acme.com 1", "akme.com 1", "acmy.com 1", "acne.com 1"]
  expect person.fees(tab) == ["$12", "Price?", "Taken"]
    and person.price_list(tab) == [".com Price?"]
  expect person.totals(tab)
    == ["3 of 4 listeners", "25% → 75%", "2 ticks catch 2 more for $12 a year, plus 1 unpriced."]
  person.set_list_price(tab, ".com", "10")
  expect person.fees(tab) == ["$12", "$10 list", "Taken"]
  expect person.totals(tab)
    == ["3 of 4 listeners", "25% → 75%", "2 ticks catch 2 more for $22 a year."]
}

test "a row can be corrected to an older row, or to an older site" with test_tabs {
  tab = stored.open(shop_survey)
  for meant in ["akme.acme.com", "www.shop.acme.com"] {
    enter(tab, "oops")
    person.retype(tab, "oops.com", meant)
    tab.click("Correct it")
  }

  expect rows(tab) == ["shop.acme.com 3", "akme.acme.com 2"]
}

test "no control brings back an older row that another tab has just removed" with test_tabs {
  tab = stored.open(shop_survey)
  enter(tab, "oops")
  control = each("Add a stroke to akme.acme.com", "Add", "Correct it")
  tab.type("New spelling", "akme.acme.com")
  if control == "Correct it" { person.retype(tab, "oops.com", "akme.acme.com") }
  theirs = Stored { site: "shop.acme.com", rows: [Row { name: "oops.com" }], strokes: ["oops.com"] }
  stored.write(tab, theirs.text(), is_heard: false)
  tab.click(control)
  expect tab.is_visible("akme.acme.com can’t be registered by itself. It’s part of acme.com.")
  expect tab.value("New spelling") == "akme.acme.com"
  tab.reload()
  expect rows(tab) == ["shop.acme.com 0", "oops.com 1"]
}

test "an older row that Undo has removed doesn't come back" with test_tabs {
  tab = stored.open(shop_survey)
  person.set_price(tab, "akme.acme.com", "")
  for control in ["Buy akme.acme.com", "Undo"] { tab.click(control) }
  enter(tab, "akme.acme.com")
  expect tab.is_visible("akme.acme.com can’t be registered by itself. It’s part of acme.com.")
  expect rows(tab) == ["shop.acme.com 2"]
}

test "an older survey opens whole, and its rows are found, whatever the shape of its names" {
  rest = each("", "a.", "a.b.") + each("", "c.", "com.", "acme.") + each("d", "uk", "com")
  (site, row) = ("shop.{rest}", "ww.{rest}")
  variant = Row { name: row, price: 5, mark: "taken" }
  opened = Stored { site, rows: [variant], strokes: [row, site, row] }.survey()
  expect opened.site == site and opened.strokes == [row, site, row]
  expect opened.variants.get(row) == Variant { price: 5, mark: :taken }
  for name in [site, row] { expect opened.parse(name.upper_ascii()) == :name(name) }
}

test "a spelling with no ending gets the site's, or its parent's if the rule would refuse it" {
  (site, expected) = each(
    ("shop.acme.com", "akme.com"),
    ("a.shop.acme.io", "akme.io"),
    ("shop.acme.co.uk", "akme.co.uk"),
    ("acme.school.nz", "akme.nz"),
    ("acme.com.au", "akme.com.au"),
    ("ww.abc.io", "akme.abc.io"),
  )
  expect Stored { site }.survey().parse("akme") == :name(expected)
}
