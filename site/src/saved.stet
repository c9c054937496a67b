// The saved survey as the views read it, and each change that they can make to it.
import widgets/toasts
import ./domain { Domain }
import ./reach { Bill, Reach }
import ./safekeeping { change_shown_survey }
import ./survey { Owner, Price, Survey, Undone }

pub live form = safekeeping.sheet.survey
pub live currency = safekeeping.sheet.currency
pub live is_sample = safekeeping.sheet.is_sample
pub live split = Reach.of(@form)
pub live bill = Bill.of(@form)

// How often this tab has tried to add, undo or move strokes.
pub var stroke_changes = 0

fn change_strokes<R: Owned>(make_change: pure fn(edit Survey) -> R) -> ignorable R? {
  @stroke_changes += 1
  change_shown_survey(make_change)
}

// A name is refused if it can't start a row, and another tab has removed the one that it had.
pub type StrokeOutcome = counted | name_refused | survey_gone

pub fn add_stroke(name: Domain) -> ignorable StrokeOutcome {
  objection = change_strokes(survey => survey.add_stroke(name)) else return :survey_gone
  problem = objection else return :counted
  toasts.show(problem.message(), kind: :error)
  :name_refused
}

pub fn undo() -> Undone? { change_strokes(survey => survey.undo()) else none }

pub fn set_ticked(name: Text, is_ticked: Bool) {
  change_shown_survey(survey => survey.set_ticked(name, is_ticked))
}

pub fn tick_only(names: [Text]) { change_shown_survey(survey => survey.tick_only(names)) }

pub fn set_list_price(ending: Text, price: Price?) {
  change_shown_survey(survey => survey.set_list_price(ending, price))
}

// What the registrar says of a name.
pub data Terms { price: Price?, owner: Owner }

// Saves only what differs from `shown`, since another tab may have changed the rest.
pub fn amend_terms(name: Text, shown: Terms, entered: Terms) {
  change_shown_survey(survey => {
    if entered.price != shown.price { survey.set_price(name, entered.price) }
    if entered.owner != shown.owner { survey.set_owner(name, entered.owner) }
  })
}

pub fn respell(mistyped: Text, meant: Domain) {
  change_strokes(survey => survey.respell(mistyped, meant))
}

pub fn remove_if_empty(name: Text) { change_shown_survey(survey => survey.remove_if_empty(name)) }
