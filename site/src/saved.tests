import test_tabs { css, open_tab, role }
import ./person

with test_tabs

test "a saved survey that can't be read is reported, and not passed off as the sample" {
  tab = open_tab("/")
  expect tab.count(css(".unreadable")) == 0
  text = each(
    `{"survey":{"site":"a.com","variants":{},"strokes":["b.com"]}}`,
    `{"survey":{"site":"a.com","variants":{"WWW.A.com":{}},"strokes":["WWW.A.com"]}}`,
  )
  tab.store(:unsent, "tally", text)
  tab.reload()
  expect tab.has_text(css(".unreadable"), "couldn’t be read")
}

test "a stroke that can't be saved is reported" {
  tab = open_tab("/")
  expect not tab.screen().contains("save")
  tab.set_storage_full(true)
  tab.click("Add a stroke to flourandthyme.com")
  expect tab.screen().contains("save")
}

test "a tap keeps a stroke that another tab has saved at the same moment" {
  tab = open_tab("/")
  person.start_survey(tab, "a.com")
  theirs = `{"survey":{"site":"a.com","variants":{"b.com":{}},"strokes":["b.com"]}}`
  tab.store(:unsent, "tally", theirs, is_heard: false)
  tab.click("Add a stroke to a.com")
  expect person.rows(tab) == ["a.com 1", "b.com 1"]
}

test "a slip closes if another tab takes its row away" {
  (one, other) = (open_tab("/"), open_tab("/"))
  one.click("Price and owner of flourandtime.com")
  expect one.count(role(:dialog)) == 1
  person.start_survey(other, "acme")
  expect one.count(role(:dialog)) == 0 and person.rows(one) == ["acme.com 0"]
}
