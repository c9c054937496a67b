// Misspellings that the company already owns.
import test_tabs { BrowserTab, css, open_tab, role, wait }
import ./person { fees, set_owner, totals }
import ./stored { Row, Stored }

with test_tabs

fn legend(tab: BrowserTab) -> List<Text> { tab.texts(css(".legend span")) }

test "a name of ours is in every share, and in no bill, ranking or suggestion" {
  tab = open_tab("/")
  set_owner(tab, "flowerandtime.com", "Already ours")
  if each(false, true) { tab.reload() }
  expect fees(tab)[0] == "Ours" and tab.is_disabled("Buy flowerandtime.com")
  expect totals(tab) == ["24 of 30 listeners", "60% → 80%", "1 tick catches 6 more for $12 a year."]
  expect legend(tab) == ["11 right", "7 already ours", "6 caught", "2 lost", "4 someone else’s"]
  expect person.ranking(tab) == ["flourandtime.com $12 80%", "flournthyme.com $21.50 87%"]

  person.set_budget(tab, "10")
  expect tab.texts(css(".suggestion p")) == ["Buy flournthyme.com, and reach 67% for $9.50 a year."]
  tab.click("Tick only these")
  expect totals(tab)[..2] == ["20 of 30 listeners", "60% → 67%"]
  expect person.summary(tab).has("7 × flowerandtime.com (already ours)")
}

test "a change of owner takes a name's tick for good, and keeps its price" {
  tab = open_tab("/")
  nothing_ticked = "Tick a misspelling to see what buying it adds."
  set_owner(tab, "flourandtime.com", "Already ours")
  expect totals(tab) == ["17 of 30 listeners", "57%", nothing_ticked]
  expect not tab.is_checked("Buy flourandtime.com")

  set_owner(tab, "flourandtime.com", "Owned by someone else")
  expect totals(tab)[0] == "11 of 30 listeners"
  expect tab.has_text(css(".ceiling"), "the most you can reach is 67%.")

  set_owner(tab, "flourandtime.com", "Nobody yet")
  expect fees(tab)[1] == "$12" and not tab.is_checked("Buy flourandtime.com")
  expect totals(tab) == ["11 of 30 listeners", "37%", nothing_ticked]
}

test "the foot has a part for ours just while a name is, even one with no strokes" {
  tab = open_tab("/")
  person.set_list_price(tab, ".com", "3")
  person.enter(tab, "floor")
  set_owner(tab, "floor.com", "Already ours")
  tab.click("Undo")
  expect fees(tab)[4] == "Ours"
  expect legend(tab)[..2] == ["11 right", "0 already ours"] and tab.count(css(".bar span")) == 5
  set_owner(tab, "floor.com", "Nobody yet")
  expect legend(tab)[..2] == ["11 right", "6 caught"] and tab.count(css(".bar span")) == 4
}

test "a sleeping tab can't tick a name that another tab has made ours" {
  tab = open_tab("/")
  row = Row { name: "b.com", price: 5 }
  shown = Stored { rows: [row], strokes: ["b.com"] }
  stored.write(tab, shown.text())
  person.set_budget(tab, "5")
  stored.write(tab, Stored { ..shown, rows: [Row { ..row, mark: "ours" }] }.text(), is_heard: false)
  tab.click(each("Buy b.com", "Tick only these"))
  expect fees(tab) == ["Ours"] and not tab.is_checked("Buy b.com")
}

test "the fullest foot fits a small phone, and doesn't hide what has the focus" {
  set_time_limit(2m)
  tab = open_tab("/")
  set_owner(tab, "flowerandtime.com", "Already ours")
  person.enter(tab, "floor")
  tab.click("Buy floor.com")
  tab.resize(320, 568)
  expect not tab.overflows_horizontally(css("html"))
  parts = tab.bounding_boxes(css(".legend span"))
  for at, part in parts {
    expect part.x + part.width <= 320.0 and not parts[..at].any(other => other.overlaps(part))
  }

  tab.focus("List price of .com")
  tab.press("tab")
  expect not tab.bounding_box(css(":focus")).overlaps(tab.bounding_box(css(".foot")))
}

test "with the keyboard up, the fullest slip shows its list price, its owners and Save" {
  set_time_limit(2m)
  tab = open_tab("/")
  person.set_list_price(tab, ".com", "12")
  tab.resize(320, 380)
  person.set_price(tab, "flournthyme.com", "-5")
  wait(1s)
  expect tab.is_visible("Leave empty for the list price, $12.")
  (save, paper) = (tab.bounding_box("Save"), tab.bounding_box(role(:dialog)))
  expect save.y + save.height <= paper.y + paper.height
  expect not tab.overflows_horizontally(role(:dialog))
  for box in tab.bounding_boxes(css(".owners label")) {
    expect box.width >= 44.0 and box.height >= 44.0
  }
}
