import test_tabs { BrowserTab, css, open_tab }
import ./person

with test_tabs

fn bar(tab: BrowserTab) -> List<Int> {
  whole = tab.bounding_boxes(css(".bar span")).sum(box => box.width)
  tab.bounding_boxes(css(".bar span"))
    .map(box => (box.width / whole * 30.0).round().to_int_clamped(0, 99))
}

test "the share and the bill grow and shrink with the ticks" {
  tab = open_tab("/")
  expect person.totals(tab)
    == ["17 of 30 listeners", "37% → 57%", "1 tick catches 6 more for $12 a year."]
  tab.click("Buy flournthyme.com")
  expect person.totals(tab)
    == ["19 of 30 listeners", "37% → 63%", "2 ticks catch 8 more for $21.50 a year."]
  expect tab.texts(css(".legend span")) == ["11 right", "8 caught", "7 lost", "4 someone else’s"]
  tab.click("Buy flournthyme.com")
  tab.click("Buy flourandtime.com")
  expect person.totals(tab)
    == ["11 of 30 listeners", "37%", "Tick a misspelling to see what buying it adds."]
}

test "a ticked name with no price isn't passed off as free" {
  tab = open_tab("/")
  person.enter(tab, "floor")
  tab.click("Buy floor.com")
  expect person.totals(tab)[2] == "2 ticks catch 7 more for $12 a year, plus 1 unpriced."
  tab.click("Buy flourandtime.com")
  expect person.totals(tab)[2] == "1 tick catches 1 more, with no price yet."
}

test "Undo leaves a tick that was made after the stroke" {
  tab = open_tab("/")
  tab.click("Add a stroke to flowerandtime.com")
  tab.click("Buy flowerandtime.com")
  tab.click("Undo")
  expect tab.is_checked("Buy flowerandtime.com")
  expect person.totals(tab)
    == ["24 of 30 listeners", "37% → 80%", "2 ticks catch 13 more for $57 a year."]
}

test "a name that someone else owns can't be ticked" {
  expect open_tab("/").is_disabled("Buy flowerandthyme.com")
}

test "the bar is drawn to scale" {
  tab = open_tab("/")
  tab.set_reduced_motion(true)
  expect bar(tab) == [11, 6, 9, 4]
  tab.click("Buy flowerandtime.com")
  expect bar(tab) == [11, 13, 2, 4]
  person.set_owner(tab, "flowerandtime.com", "Already ours")
  expect bar(tab) == [11, 7, 6, 2, 4]
}
