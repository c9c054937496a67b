// Keeps the survey in the browser. All the code that could lose a saved listener is here, and other
// files write only through `change_shown_survey` and `start_over`.
import page
import router
import storage
import widgets/toasts
import ./admission { Registrable }
import ./currency { Currency }
import ./sample
import ./sheet { Sheet }
import ./survey { Survey }

const key = "tally"

// A walk round the office is hard to repeat, so it's kept where a killed browser won't lose it.
live slot = storage.slot(
  key,
  Sheet { survey: sample.filled_in(), is_sample: true },
  area: :unsent,
  shows_notice: false,
  on.outside_change: @outside_saves += 1,
)

// How often a save from another tab, or from before a crash, has replaced what this tab showed.
pub var outside_saves = 0

// After a crash, the slot has an older survey until storage has answered with the latest. So the
// form waits for that. Storage may never answer, though, and then the form opens without saving.
const storage_wait = 3s
var has_storage_answered = false
var is_storage_overdue = false
pub live is_ready = @has_storage_answered or @is_storage_overdue

// Work that's waiting for storage to answer, and the saved text that it began from.
data Held { sheet: Sheet, began_from: Text? }
var held: Held? = none
pub live sheet = @held?.sheet else @slot.value
pub live identity = @sheet.identity()
pub live is_unsaved = @slot.has_failed or @held is not none

// Whether `sheet` only stands in for what's saved. After a failed save, it's this tab's own work.
pub live is_unreadable = @slot.is_unreadable and not @is_unsaved

// What starting over would clear.
pub type Work = readable(Sheet) | unreadable
pub live work: Work = if @is_unreadable { :unreadable } else { :readable(@sheet) }

task wait_for_storage {
  // There's no such file. A read just waits its turn behind the putting back of what a crash took,
  // which test/crash.mjs checks. It ends even if storage is blocked.
  _ = await Storage.get_file(key)
  @has_storage_answered = true
  @slot.read_again()

  early = @held.take() else return
  if early.began_from == Storage.get(:unsent, key) {
    @slot.set(early.sheet)
  } else {
    @outside_saves += 1
    toasts.show(
      "Your work since the page opened wasn’t recorded, since a later save was found.",
      kind: :error,
    )
  }
}

task stop_waiting_for_storage {
  run while not @has_storage_answered

  await sleep(storage_wait)
  @is_storage_overdue = true
}

task guard_unsaved_work {
  run while @is_unsaved

  await router.ask_before_leaving("Your latest work isn’t saved. Leave anyway?")
}

// Every save goes through here, so that none can replace what a crash has yet to give back.
fn save_or_hold<R: Owned>(make_change: pure fn(edit Sheet) -> R) -> R {
  if @has_storage_answered { return @slot.change(make_change) }

  var early = @held else Held { sheet: @slot.value, began_from: Storage.get(:unsent, key) }
  outcome = make_change(edit early.sheet)
  if early.sheet != @sheet { @held = early }
  outcome
}

// A tab that has been asleep may still show a survey that another tab has replaced. So every change
// goes through here, and is made only to the survey that it was meant for. If that's gone, or can't
// be read, this tells the person and returns none.
pub fn change_shown_survey<R: Owned>(make_change: pure fn(edit Survey) -> R) -> ignorable R? {
  shown = copy @identity
  @slot.read_again()
  if @is_unreadable {
    toasts.show("That wasn’t recorded, since it would replace your saved survey.")
    return none
  }

  outcome = save_or_hold(it => {
    if it.identity() == shown { some(make_change(edit it.survey)) } else { none }
  })

  if outcome is none {
    toasts.show("That wasn’t recorded, since another tab has started a new survey.", kind: :error)
  }

  outcome
}

// Returns false if that would lose anything other than `agreed`. `work` then says what.
pub fn start_over(site: Registrable, prices_in: Currency, agreed: Work?) -> Bool {
  @slot.read_again()
  is_agreed = agreed == @work
  if @is_unreadable and not is_agreed { return false }

  agreed_sheet = if is_agreed { some(copy @sheet) } else { none }
  start_id = page.uuid()
  save_or_hold(it => it.start_over(site, prices_in, start_id, agreed_sheet))
}
