// Which note shows at the foot, and for how long.
import test_tabs { open_tab }
import ./person { is_note_red, note, survey_of_acme, undo }

with test_tabs

test "Undo's note outlasts ticks and prices, but not a correction, another tab's tap or a start" {
  tab = survey_of_acme(["akme", "acmy", "acmy", "acmy"])
  tab.click("Undo")
  tab.click("Buy akme.com")
  person.set_price(tab, "akme.com", "8")
  person.set_list_price(tab, ".com", "10")
  expect note(tab) == "Took a stroke off acmy.com"

  person.retype(tab, "akme.com", "ackme")
  tab.click("Correct it")
  expect note(tab) == "Listener 3 spelled acmy.com"

  tab.click("Undo")
  open_tab("/").click("Add a stroke to acme.com")
  expect note(tab) == "Listener 3 spelled acme.com"

  tab.click("Undo")
  person.start_survey(tab, "other.com")
  tab.click("Clear it")
  expect note(tab) == "Tap a row, or type a spelling that has none yet."
}

test "Undo's note gives way to a name that's typed, and a refusal lasts until the next key" {
  tab = survey_of_acme(["akme", "akme"])
  tab.click("Undo")
  tab.type("New spelling", "acme")
  expect note(tab) == "Counts under acme.com"
  tab.type("New spelling", "acme-")
  expect note(tab) == "Took a stroke off akme.com" and not is_note_red(tab)
  for control in ["Add", "Add a stroke to acme.com"] {
    tab.click(control)
    expect note(tab) == "A hyphen needs letters on both sides." and is_note_red(tab)
  }

  tab.type("New spelling", "")
  expect note(tab) == "Listener 2 spelled acme.com"
}

test "Undo's note doesn't come back when a row is corrected back to what it was" {
  tab = survey_of_acme(["akme", "akme"])
  expect undo(tab) == "Took a stroke off akme.com"
  for (mistyped, meant) in [("akme.com", "acmy.com"), ("acmy.com", "akme.com")] {
    person.retype(tab, mistyped, meant)
    tab.click("Correct it")
    expect note(tab) == "Listener 1 spelled {meant}"
  }
}

test "Undo's note ends when another tab saves, even if no stroke changes" {
  tab = survey_of_acme(["akme", "akme"])
  expect undo(tab) == "Took a stroke off akme.com"
  open_tab("/").click("Buy akme.com")
  expect note(tab) == "Listener 1 spelled akme.com"
}
