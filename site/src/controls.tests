// Every control that changes a survey, for the tests that try each in turn.
import test_tabs { BrowserTab, open_tab }
import ./person
import ./stored { Row, Stored }

pub const shown_survey = Stored {
  rows: [Row { name: "b.com", price: 5 }, Row { name: "c.com" }],
  strokes: ["b.com"],
}

pub table Control | label: Str {
  tap             | "Add a stroke to b.com"
  add             | "Add"
  undo            | "Undo"
  tick            | "Buy b.com"
  take_suggestion | "Tick only these"
  save_row        | "Save"
  save_list_price | "Save"
  remove_row      | "Remove this empty row"
  correct_row     | "Correct it"
}

// A tab on `shown`, in which a click on the control's label would change the survey.
pub fn ready_to_press(control: Control, shown: Stored = shown_survey) -> BrowserTab {
  tab = open_tab("/")
  stored.write(tab, shown.text())
  match control {
    :tap | :undo | :tick => {}
    :add => tab.type("New spelling", "d")
    :take_suggestion => person.set_budget(tab, "5")
    :save_row | :remove_row => {
      tab.click("Price and owner of c.com")
      tab.type("Price a year, in USD", "7")
      tab.click("Owned by someone else")
    }
    :save_list_price => {
      tab.click("List price of .com")
      tab.type("Price a year, in USD", "7")
    }
    :correct_row => person.retype(tab, "b.com", "d")
  }

  tab
}
