import test_tabs { css, open_tab, role, wait }
import ./person { fees, set_price }
import ./stored { Row, Stored }

with test_tabs

test "a price shows in its row and in the bill, and outlasts Undo and a reload" {
  tab = open_tab("/")
  expect fees(tab) == ["$45", "$12", "Taken", "$9.50"]
  tab.click("Add a stroke to flourandtime.com")
  set_price(tab, "flourandtime.com", "14.99")
  tab.click("Undo")
  tab.reload()
  expect fees(tab) == ["$45", "$14.99", "Taken", "$9.50"]
  expect person.totals(tab)[2] == "1 tick catches 6 more for $14.99 a year."
}

test "a price of nothing differs from no price" {
  tab = open_tab("/")
  set_price(tab, "flowerandtime.com", "")
  set_price(tab, "flourandtime.com", "0")
  expect fees(tab)[..2] == ["Price?", "$0"]
}

test "marking a ticked name as someone else's takes its listeners out of the share" {
  tab = open_tab("/")
  tab.click("Price and owner of flourandtime.com")
  tab.click("Owned by someone else")
  tab.click("Save")
  expect person.totals(tab)[..2] == ["11 of 30 listeners", "37%"]
  expect fees(tab)[1] == "Taken" and not tab.is_checked("Buy flourandtime.com")

  tab.click("Price and owner of flourandtime.com")
  tab.click("Nobody yet")
  tab.click("Save")
  expect fees(tab)[1] == "$12" and tab.is_enabled("Buy flourandtime.com")
}

test "a bad price isn't saved, and a canceled slip changes nothing" {
  tab = open_tab("/")
  set_price(tab, "flourandtime.com", each("-3", "cheap", "1.2345", "1000001"))
  expect tab.count(role(:dialog)) == 1
  tab.click("Owned by someone else")
  tab.click("Cancel")
  expect tab.count(role(:dialog)) == 0 and fees(tab)[1] == "$12"
  tab.click("Price and owner of flowerandtime.com")
  expect tab.value("Price a year, in USD") == "45.00"
  expect not tab.is_checked("Owned by someone else")
}

test "a second tap on Save can't land on Undo or on a row" {
  tab = open_tab("/")
  tab.resize(390, 760)
  (undo, foot) = (tab.bounding_box("Undo"), tab.bounding_box(css(".foot")))
  tab.click("Price and owner of flourandtime.com")
  wait(1s)
  save = tab.bounding_box("Save")
  expect not save.overlaps(undo) and save.y >= foot.y
}

test "Save stays in view when the keyboard takes half the screen" {
  tab = open_tab("/")
  tab.resize(390, 380)
  tab.click("Price and owner of flourandtime.com")
  wait(1s)
  (save, paper) = (tab.bounding_box("Save"), tab.bounding_box(role(:dialog)))
  expect save.y + save.height <= paper.y + paper.height
}

test "saving a price keeps an owner that another tab marked while the slip was open" {
  (one, other) = (open_tab("/"), open_tab("/"))
  one.click("Price and owner of flourandtime.com")
  for control in ["Price and owner of flourandtime.com", "Owned by someone else", "Save"] {
    other.click(control)
  }

  one.type("Price a year, in USD", "15")
  one.click("Save")
  expect fees(one)[1] == "Taken" and one.is_disabled("Buy flourandtime.com")
}

// Each owner's mark in a saved survey, and its label on the slip.
const owners: List<(Text, Text)> = [
  ("open", "Nobody yet"),
  ("taken", "Owned by someone else"),
  ("ours", "Already ours"),
]

fn saved_row(price: Int, owner: Int) -> Text {
  Stored { rows: [Row { name: "b.com", price, mark: owners[owner].0 }] }.text()
}

type Editor = nobody | this_tab | other_tab | both_tabs

test "Save writes the fields that were changed on the slip, and leaves the others as they now are" {
  set_time_limit(4m)
  (price_by, owner_by) = (Editor.all[each(0..4)], Editor.all[each(0..4)])
  was = each(0..3)
  tab = open_tab("/")
  stored.write(tab, saved_row(5, was))
  tab.click("Price and owner of b.com")

  their_price = if price_by is :other_tab | :both_tabs { 6 } else { 5 }
  their_owner = if owner_by is :other_tab | :both_tabs { (was + 2) % 3 } else { was }
  stored.write(tab, saved_row(their_price, their_owner))
  if price_by is :this_tab | :both_tabs { tab.type("Price a year, in USD", "7") }
  if owner_by is :this_tab | :both_tabs { tab.click(owners[(was + 1) % 3].1) }
  tab.click("Save")

  tab.click("Price and owner of b.com")
  price = if price_by is :this_tab | :both_tabs { 7 } else { their_price }
  expect tab.value("Price a year, in USD") == "{price}.00"
  owner = if owner_by is :this_tab | :both_tabs { (was + 1) % 3 } else { their_owner }
  for at, (_, label) in owners { expect tab.is_checked(label) == (at == owner) }
}

test "a tap beside the slip, as to put the keyboard away, keeps what was entered" {
  tab = open_tab("/")
  tab.resize(390, 760)
  tab.click("Price and owner of flourandtime.com")
  tab.type("Price a year, in USD", "15")
  wait(1s)
  tab.finger_down(css("dialog"), 100.0, -100.0)
  tab.finger_up()
  tab.click("Save")
  expect fees(tab)[1] == "$15"
}
