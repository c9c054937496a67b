// What's kept in the browser. Other files read it here, and change it only through these functions.
import router
import storage
import widgets/toasts
import ./currency { Currency }
import ./domain { Domain, Problem, Registrable }
import ./reach { Bill, Reach }
import ./sample
import ./sheet { Sheet }
import ./survey { Owner, Price, Survey, Undone }

// A walk round the office is hard to repeat, so it's kept where a killed browser won't lose it.
live slot = storage.slot(
  "tally",
  Sheet { survey: sample.filled_in(), is_sample: true },
  area: :unsent,
  shows_notice: false,
  on.outside_change: @undone = none,
)

live left_handed = storage.slot("left-handed", false)

pub live is_left_handed = @left_handed.value
pub live is_unsaved = @slot.has_failed
pub live is_sample = @slot.value.is_sample
pub live heading = @slot.value.heading()
pub live form = @slot.value.survey
pub live currency = @slot.value.currency
pub live split = Reach.of(@form)
pub live bill = Bill.of(@form)

// Whether `form` only stands in for what's saved. After a failed save, it's this tab's own work.
pub live is_unreadable = @slot.is_unreadable and not @is_unsaved

// What starting over would clear.
pub type Work = readable(Survey) | unreadable
pub live work: Work = if @is_unreadable { :unreadable } else { :readable(@form) }

// What Undo has just done, until the strokes change again.
pub var undone: Undone? = none

task guard_unsaved_work {
  run while @is_unsaved

  await router.ask_before_leaving("Your latest work isn’t saved. Leave anyway?")
}

// A tab that has been asleep may still show a survey that another tab has replaced. So every change
// goes through here, and is made only to the survey that it was meant for.
fn change<R: Owned>(make_change: pure fn(edit Survey) -> R) -> ignorable R? {
  shown = copy @heading
  @slot.read_again()
  if @is_unreadable {
    toasts.show("That wasn’t recorded, since it would replace your saved survey.")
    return none
  }

  outcome = @slot.change(it => {
    if it.heading() == shown { some(make_change(edit it.survey)) } else { none }
  })

  if outcome is none {
    toasts.show("That wasn’t recorded, since another tab has started a new survey.", kind: :error)
  }

  outcome
}

// Returns false if the name can't be registered, and another tab has removed the row that it had.
pub fn add_stroke(name: Domain) -> ignorable Bool {
  if change(survey => survey.add_stroke(name)) == false {
    toasts.show(Problem.under_another(name).message(), kind: :error)
    return false
  }

  @undone = none
  true
}

pub fn undo() { @undone = change(survey => survey.undo()) else none }

pub fn set_ticked(name: Text, is_ticked: Bool) {
  change(survey => survey.set_ticked(name, is_ticked))
}

pub fn tick_only(names: [Text]) { change(survey => survey.tick_only(names)) }

pub fn set_list_price(ending: Text, price: Price?) {
  change(survey => survey.set_list_price(ending, price))
}

// What the registrar says of a name.
pub data Terms { price: Price?, owner: Owner }

// Saves only what differs from `shown`, since another tab may have changed the rest.
pub fn amend_terms(name: Text, shown: Terms, entered: Terms) {
  change(survey => {
    if entered.price != shown.price { survey.set_price(name, entered.price) }
    if entered.owner != shown.owner { survey.set_owner(name, entered.owner) }
  })
}

pub fn respell(mistyped: Text, meant: Domain) {
  change(survey => survey.respell(mistyped, meant))
  @undone = none
}

pub fn remove_if_empty(name: Text) { change(survey => survey.remove_if_empty(name)) }

// Returns false if that would lose anything other than `agreed`. `work` then says what.
pub fn start_over(site: Registrable, prices_in: Currency, agreed: Work?) -> Bool {
  @slot.read_again()
  is_agreed = agreed == @work
  if @is_unreadable and not is_agreed { return false }

  agreed_survey = if is_agreed { some(copy @form) } else { none }
  has_started = @slot.change(it => it.start_over(site, prices_in, agreed_survey))
  if has_started { @undone = none }
  has_started
}

pub fn switch_hands() { @left_handed.set(not @is_left_handed) }
