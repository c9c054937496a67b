// What's kept in the browser. Other files read it here, and change it only through these functions.
import page
import router
import storage
import widgets/toasts
import ./admission { Registrable }
import ./currency { Currency }
import ./domain { Domain }
import ./reach { Bill, Reach }
import ./sample
import ./sheet { Sheet }
import ./survey { Owner, Price, Survey, Undone }

const key = "tally"

// A walk round the office is hard to repeat, so it's kept where a killed browser won't lose it.
live slot = storage.slot(
  key,
  Sheet { survey: sample.filled_in(), is_sample: true },
  area: :unsent,
  shows_notice: false,
  on.outside_change: @outside_saves += 1,
)

live left_handed = storage.slot("left-handed", false)

// After a crash, the slot has an older survey until storage has answered with the latest. So the
// form waits for that. Storage may never answer, though, and then the form opens without saving.
const storage_wait = 3s
var has_storage_answered = false
var is_storage_overdue = false
pub live is_ready = @has_storage_answered or @is_storage_overdue

// Work that's waiting for storage to answer, and the saved text that it began from.
data Held { sheet: Sheet, began_from: Text? }
var held: Held? = none
live sheet = @held?.sheet else @slot.value

pub live is_left_handed = @left_handed.value
pub live is_unsaved = @slot.has_failed or @held is not none
pub live is_sample = @sheet.is_sample
pub live identity = @sheet.identity()
pub live form = @sheet.survey
pub live currency = @sheet.currency
pub live split = Reach.of(@form)
pub live bill = Bill.of(@form)

// Whether `form` only stands in for what's saved. After a failed save, it's this tab's own work.
pub live is_unreadable = @slot.is_unreadable and not @is_unsaved

// What starting over would clear.
pub type Work = readable(Sheet) | unreadable
pub live work: Work = if @is_unreadable { :unreadable } else { :readable(@sheet) }

// How often a save from another tab, or from before a crash, has replaced what this tab showed.
pub var outside_saves = 0

// How often this tab has tried to add, undo or move strokes.
pub var stroke_changes = 0

task wait_for_storage {
  // There's no such file. A read just waits its turn behind the putting back of what a crash took,
  // which test/crash.mjs checks. It ends even if storage is blocked.
  _ = await Storage.get_file(key)
  @has_storage_answered = true
  @slot.read_again()

  early = @held.take() else return
  if early.began_from == Storage.get(:unsent, key) {
    @slot.set(early.sheet)
  } else {
    @outside_saves += 1
    toasts.show(
      "Your work since the page opened wasn’t recorded, since a later save was found.",
      kind: :error,
    )
  }
}

task stop_waiting_for_storage {
  run while not @has_storage_answered

  await sleep(storage_wait)
  @is_storage_overdue = true
}

task guard_unsaved_work {
  run while @is_unsaved

  await router.ask_before_leaving("Your latest work isn’t saved. Leave anyway?")
}

// Every save goes through here, so that none can replace what a crash has yet to give back.
fn change_sheet<R: Owned>(make_change: pure fn(edit Sheet) -> R) -> R {
  if @has_storage_answered { return @slot.change(make_change) }

  var early = @held else Held { sheet: @slot.value, began_from: Storage.get(:unsent, key) }
  outcome = make_change(edit early.sheet)
  if early.sheet != @sheet { @held = early }
  outcome
}

// A tab that has been asleep may still show a survey that another tab has replaced. So every change
// goes through here, and is made only to the survey that it was meant for.
fn change<R: Owned>(make_change: pure fn(edit Survey) -> R) -> ignorable R? {
  shown = copy @identity
  @slot.read_again()
  if @is_unreadable {
    toasts.show("That wasn’t recorded, since it would replace your saved survey.")
    return none
  }

  outcome = change_sheet(it => {
    if it.identity() == shown { some(make_change(edit it.survey)) } else { none }
  })

  if outcome is none {
    toasts.show("That wasn’t recorded, since another tab has started a new survey.", kind: :error)
  }

  outcome
}

fn change_strokes<R: Owned>(make_change: pure fn(edit Survey) -> R) -> ignorable R? {
  @stroke_changes += 1
  change(make_change)
}

// Returns false if the name can't start a row, and another tab has removed the one that it had.
pub fn add_stroke(name: Domain) -> ignorable Bool {
  if change_strokes(survey => survey.add_stroke(name)) is some(some(problem)) {
    toasts.show(problem.message(), kind: :error)
    return false
  }

  true
}

pub fn undo() -> Undone? { change_strokes(survey => survey.undo()) else none }

pub fn set_ticked(name: Text, is_ticked: Bool) {
  change(survey => survey.set_ticked(name, is_ticked))
}

pub fn tick_only(names: [Text]) { change(survey => survey.tick_only(names)) }

pub fn set_list_price(ending: Text, price: Price?) {
  change(survey => survey.set_list_price(ending, price))
}

// What the registrar says of a name.
pub data Terms { price: Price?, owner: Owner }

// Saves only what differs from `shown`, since another tab may have changed the rest.
pub fn amend_terms(name: Text, shown: Terms, entered: Terms) {
  change(survey => {
    if entered.price != shown.price { survey.set_price(name, entered.price) }
    if entered.owner != shown.owner { survey.set_owner(name, entered.owner) }
  })
}

pub fn respell(mistyped: Text, meant: Domain) {
  change_strokes(survey => survey.respell(mistyped, meant))
}

pub fn remove_if_empty(name: Text) { change(survey => survey.remove_if_empty(name)) }

// Returns false if that would lose anything other than `agreed`. `work` then says what.
pub fn start_over(site: Registrable, prices_in: Currency, agreed: Work?) -> Bool {
  @slot.read_again()
  is_agreed = agreed == @work
  if @is_unreadable and not is_agreed { return false }

  agreed_sheet = if is_agreed { some(copy @sheet) } else { none }
  start_id = page.uuid()
  change_sheet(it => it.start_over(site, prices_in, start_id, agreed_sheet))
}

pub fn switch_hands() { @left_handed.set(not @is_left_handed) }
