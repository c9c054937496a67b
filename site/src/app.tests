import test_tabs { BrowserTab, css, open_tab }
import ./person

with test_tabs

test "README.md's example goes from a blank form to a decision" {
  tab = open_tab("/")
  tab.click("Start your own")
  tab.type("Your domain, spelled correctly", "acme.com")
  tab.click("Start")
  for spelling in ["acme", "akme", "acmy", "acme.co"] { person.enter(tab, spelling) }
  for _ in 0..4 { tab.click("Add a stroke to acme.com") }
  for _ in 0..2 { tab.click("Add a stroke to akme.com") }
  expect person.totals(tab)[..2] == ["5 of 10 listeners", "50%"]

  person.set_list_price(tab, ".com", "12")
  person.set_list_price(tab, ".co", "30")
  expect person.ranking(tab) == ["akme.com $12 80%", "acmy.com $24 90%", "acme.co $54 100%"]

  person.set_budget(tab, "25")
  expect tab.texts(css(".suggestion p"))
    == ["Buy akme.com and acmy.com, and reach 90% for $24 a year."]
  tab.click("Tick only these")
  expect person.totals(tab)
    == ["9 of 10 listeners", "50% → 90%", "2 ticks catch 4 more for $24 a year."]
}

fn is_left_of(tab: BrowserTab, one: Str, other: Str) -> Bool {
  tab.bounding_box(one).x < tab.bounding_box(other).x
}

test "the strokes and Undo move under a left thumb, and stay there" {
  tab = open_tab("/")
  (tally, tick) = ("Add a stroke to flourandtime.com", "Buy flourandtime.com")
  expect is_left_of(tab, tick, tally) and is_left_of(tab, "More", "Undo")
  tab.click("More")
  tab.click("Left-handed")
  tab.reload()
  expect is_left_of(tab, tally, tick) and is_left_of(tab, "Undo", "More")
}

test "a long name and a high price fit a small phone, with targets that a thumb can hit" {
  tab = open_tab("/")
  tab.resize(320, 568)
  long = "flour".repeat(12)
  person.enter(tab, long)
  person.set_price(tab, "{long}.com", "999999.99")
  expect not tab.overflows_horizontally(css("html"))
  expect not tab.overflows_horizontally(css("#latest-row .fee"))
  expect not tab.overflows_horizontally(css(".ranking"))
  for box in tab.bounding_boxes(css("li button, li input, .controls button, .controls input")) {
    expect box.width >= 44.0 and box.height >= 44.0
  }
}

test "a notice leaves the foot's controls clear" {
  tab = open_tab("/")
  tab.resize(390, 760)
  person.set_budget(tab, "$50")
  tab.press("tab")
  (dismiss, entry) = (tab.bounding_box("Dismiss"), tab.bounding_box(css(".entry")))
  expect 0.0 <= dismiss.y and dismiss.y + dismiss.height <= entry.y
}

test "Tab doesn't leave Tick only these behind the foot" {
  tab = open_tab("/")
  tab.resize(800, 1100)
  person.set_budget(tab, "55")
  tab.press("tab")
  expect tab.is_focused("Tick only these")
  expect not tab.bounding_box("Tick only these").overlaps(tab.bounding_box(css(".foot")))
}

test "every control that Tab reaches is brought clear of the foot" {
  set_time_limit(2m)
  tab = open_tab("/")
  (width, height) = each((390, 760), (390, 1000), (800, 1100), (1280, 680))
  tab.resize(width, height)
  person.set_budget(tab, "55")
  tab.focus("Start your own")
  while not tab.is_focused("More") {
    expect not tab.bounding_box(css(":focus")).overlaps(tab.bounding_box(css(".foot")))
    tab.press("tab")
  }
}
