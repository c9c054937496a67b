// The controls under the thumb: a field for a new spelling, and Undo.
import icons { Icon }
import ./domain
import ./menu { MoreMenu }
import ./name_field { NameField }
import ./saved
import ./survey { Undone }

pub view Entry() {
  var typed = ""

  // Half a name is often not a name yet, so a problem shows only after Add has been pressed.
  var problem: domain.Problem? = none
  live reading = saved.form.parse(@typed)

  // Undo's note gives way to a name in the field only if that has been typed in or added since.
  var is_undo_latest = false
  live undone = if @is_undo_latest or @reading is :refused(_) { saved.undone } else { none }

  fn undo() {
    saved.undo()
    @problem = none
    @is_undo_latest = true
  }

  fn forget_last_press() {
    @problem = none
    @is_undo_latest = false
  }

  fn add() {
    forget_last_press()
    match copy @reading {
      :refused(found) => @problem = found
      :name(name) => {
        if not saved.add_stroke(name) { return }
        @typed = ""
        show_latest_row()
      }
    }
  }

  <div class="entry">
    <p
      id="entry-note"
      class="note"
      role="status"
      class.problem={@problem is not none}
      class.removal={@undone?.is_row_removed == true}
    >
      if @problem is some(found) { {found.message()} } else { {note(@reading, @undone)} }
    </p>
    <div class="controls">
      <MoreMenu/>
      <form on.submit={add()}>
        <NameField
          aria-label="New spelling"
          aria-describedby="entry-note"
          placeholder="New spelling"
          text={edit @typed}
          on.input={forget_last_press()}
        />
        <button class="primary" disabled={@typed.is_blank()}>"Add"</button>
      </form>
      <button class="undo" disabled={saved.form.strokes.is_empty()} on.click={undo()}>
        <Icon name={icons.undo_2}/>"Undo"
      </button>
    </div>
  </div>
}

// Says what Undo did, where Add would put a stroke, or else what the last tap did.
fn note(reading: domain.Reading, undone: Undone?) -> Text {
  if undone is some(stroke) {
    took = "Took a stroke off {stroke.name}"
    return if stroke.is_row_removed { "{took}, and removed its row" } else { took }
  }

  if reading is :name(name) {
    return if saved.form.has_row(name) { "Counts under {name}" } else { "Starts a row for {name}" }
  }

  latest = saved.form.strokes.last() else return "Tap a row, or type a spelling that has none yet."
  "Listener {saved.form.strokes.size} spelled {latest}"
}

action show_latest_row() {
  restart if running

  await next_draw()

  // Moving the focus puts a phone's keyboard away, ready for the next listener's tap.
  if Window.matches_media("(pointer: coarse)") { Window.focus("latest-row") }
  Window.scroll_into_view("latest-row")
}
