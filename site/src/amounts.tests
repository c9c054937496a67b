// The two fields that take an amount: a row's price, and the budget.
import test_tabs { css, open_tab }
import ./person { fees, set_price }

with test_tabs

const wanted = "Enter an amount from 0 to 1,000,000, such as 12 or 9.50."

test "a refused price says what's wanted, and the old one stays" {
  tab = open_tab("/")
  for typed in ["-5", "2000000", "12.345", "abc"] {
    set_price(tab, "flournthyme.com", typed)
    expect tab.is_visible(wanted) and tab.value("Price a year, in USD") == typed
    tab.click("Cancel")
    expect fees(tab)[3] == "$9.50"
  }

  set_price(tab, "flournthyme.com", "1,200")
  expect fees(tab)[3] == "$1,200"
}

test "a refused budget says what's wanted" {
  tab = open_tab("/")
  tab.type("Most to spend a year, in USD", "$50")
  tab.press(each("tab", "enter"))
  expect tab.has_text(css(".foot"), "Most to spend a year, in USD: {wanted}")
}
