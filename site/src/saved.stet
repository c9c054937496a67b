// What's kept in the browser. Other files read it here, and change it only through these functions.
import storage
import ./currency { Currency }
import ./domain { Domain }
import ./reach { Bill, Reach }
import ./sample
import ./sheet { Sheet }
import ./survey { Price, Survey }

// A walk round the office is hard to repeat, so it's kept where a killed browser won't lose it.
live slot = storage.slot(
  "tally",
  Sheet { survey: sample.filled_in(), is_sample: true },
  area: :unsent,
  on.outside_change: @undone = none,
)

live left_handed = storage.slot("left-handed", false)

pub live is_left_handed = @left_handed.value
pub live is_unreadable = @slot.is_unreadable
pub live is_sample = @slot.value.is_sample
pub live form = @slot.value.survey
pub live currency = @slot.value.currency
pub live split = Reach.of(@form)
pub live bill = Bill.of(@form)

// The row that Undo has just taken a stroke from, until the strokes change again.
pub var undone: Text? = none

pub fn add_stroke(name: Domain) {
  @slot.change(it => it.survey.add_stroke(name))
  @undone = none
}

pub fn undo() { @undone = @slot.change(it => it.survey.undo()) }

pub fn set_ticked(name: Text, is_ticked: Bool) {
  @slot.change(it => it.survey.set_ticked(name, is_ticked))
}

pub fn tick_only(names: [Text]) { @slot.change(it => it.survey.tick_only(names)) }

pub fn set_terms(name: Text, price: Price?, is_taken: Bool) {
  @slot.change(it => it.survey.set_terms(name, price, is_taken))
}

pub fn respell(mistyped: Text, meant: Domain) {
  @slot.change(it => it.survey.respell(mistyped, meant))
  @undone = none
}

pub fn remove_if_empty(name: Text) { @slot.change(it => it.survey.remove_if_empty(name)) }

// Returns false if that would lose work other than `agreed`. `form` then has that work.
pub fn start_over(site: Domain, prices_in: Currency, agreed: Survey?) -> Bool {
  has_started = @slot.change(it => it.start_over(site, prices_in, agreed))
  if has_started { @undone = none }
  has_started
}

pub fn switch_hands() { @left_handed.set(not @is_left_handed) }
