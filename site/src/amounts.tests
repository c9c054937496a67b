// The fields that take an amount: a row's price, a list price, and the budget.
import test_tabs { css, open_blank_tab, open_tab, role, wait }
import ./person { fees, set_price }

with test_tabs

const wanted = "Enter an amount from 0 to 1,000,000, such as 12 or 9.50."

test "a refused price says what's wanted, and the old one stays" {
  tab = open_tab("/")
  for typed in ["-5", "2000000", "12.345", "abc"] {
    set_price(tab, "flournthyme.com", typed)
    expect tab.is_visible(wanted) and tab.value("Price a year, in USD") == typed
    tab.click("Cancel")
    expect fees(tab)[3] == "$9.50"
  }

  set_price(tab, "flournthyme.com", "1,200")
  expect fees(tab)[3] == "$1,200"
}

test "a refused budget says what's wanted" {
  tab = open_tab("/")
  person.set_budget(tab, "$50")
  tab.press(each("tab", "enter"))
  expect tab.has_text(css(".foot"), "{person.budget_label}: {wanted}")
}

// A language, what can be typed in it for 1,200, and one entry of each kind that's refused.
const entries: List<(Text, List<Text>, List<Text>)> = [
  (
    "en",
    ["1200", " 1,200.00 ", "+01200.", "1.2e3", "１２００"],
    ["-0.01", "1000000.01", "99999999999999999999", "0.001", "9,50", "1 200", "50€", ".", "NaN"],
  ),
  ("de", ["1200,00", "1200.0"], ["-1,50", "1,200", "1.200"]),
]

type Field = own_price | list_price | budget

test "every amount is either taken or told what's wanted, in each field and language" {
  set_time_limit(4m)
  (language, taken, refused) = entries[each(0..entries.size)]
  field = Field.all[each(0..3)]
  tab = open_blank_tab()
  tab.set_language(language)
  tab.visit("/")
  for typed in taken + refused {
    tab.reload()
    shown = if taken.has(typed) { "$1,200" } else { "Price?" }
    match field {
      :own_price => {
        for price in ["", typed[..]] { set_price(tab, "flournthyme.com", price) }
        expect fees(tab)[3] == shown
      }
      :list_price => {
        for price in ["", typed[..]] { person.set_list_price(tab, ".com", price) }
        expect person.price_list(tab) == [".com {shown}"]
      }
      :budget => {
        set_price(tab, "flournthyme.com", "1143")
        person.set_budget(tab, typed)
        tab.press("enter")
        expect tab.is_visible("87% for $1,200 a year.") == taken.has(typed)
      }
    }

    expect tab.is_visible(wanted) == refused.has(typed)
  }
}

test "with the keyboard up, a refusal is clear of its field, and goes as that's mended" {
  tab = open_tab("/")
  tab.resize(320, 380)
  set_price(tab, "flournthyme.com", "-5")
  wait(1s)
  expect tab.is_focused("Price a year, in USD")
  expect not tab.bounding_box(role(:alert)).overlaps(tab.bounding_box("Price a year, in USD"))
  (save, paper) = (tab.bounding_box("Save"), tab.bounding_box(role(:dialog)))
  expect save.y + save.height <= paper.y + paper.height
  tab.type("Price a year, in USD", "5")
  expect not tab.is_visible(wanted)
}
