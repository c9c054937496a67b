import test_tabs { open_tab }
import ./person

with test_tabs

test "the summary lists the misspellings, commonest first, with the foot's totals" {
  tab = open_tab("/")
  for _ in 0..3 { person.enter(tab, "floor") }
  tab.click("More")
  tab.click("Copy a summary")
  expect tab.is_visible("Copied. Paste it into a message.")
  expect tab.copied() == """
    How people spell flourandthyme.com

    11 × flourandthyme.com (our name)
    7 × flowerandtime.com ($45 a year)
    6 × flourandtime.com (ticked to buy, $12 a year)
    4 × flowerandthyme.com (owned by someone else)
    3 × floor.com (no price yet)
    2 × flournthyme.com ($9.50 a year)

    Would reach the site: 17 of 33 listeners (52%).
    1 tick catches 6 more for $12 a year.
    """
}
