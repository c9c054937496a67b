// The controls under the thumb: a field for a new spelling, and Undo.
import icons { Icon }
import ./domain
import ./menu { MoreMenu }
import ./name_field { NameField }
import ./saved

pub view Entry() {
  var typed = ""

  // Half a name is often not a name yet, so a problem shows only after Add has been pressed.
  var problem: domain.Problem? = none
  live reading = saved.form.parse(@typed)
  live tells_of_removal = @reading is :refused(_) and saved.undone?.is_row_removed == true

  fn add() {
    match copy @reading {
      :refused(found) => @problem = found
      :name(name) => {
        if not saved.add_stroke(name) { return }
        @typed = ""
        show_latest_row()
      }
    }
  }

  <div class="entry">
    <p
      id="entry-note"
      class="note"
      role="status"
      class.problem={@problem is not none}
      class.removal={@tells_of_removal}
    >
      if @problem is some(found) { {found.message()} } else { {note(@reading)} }
    </p>
    <div class="controls">
      <MoreMenu/>
      <form on.submit={add()}>
        <NameField
          aria-label="New spelling"
          aria-describedby="entry-note"
          placeholder="New spelling"
          text={edit @typed}
          on.input={@problem = none}
        />
        <button class="primary" disabled={@typed.is_blank()}>"Add"</button>
      </form>
      <button class="undo" disabled={saved.form.strokes.is_empty()} on.click={saved.undo()}>
        <Icon name={icons.undo_2}/>"Undo"
      </button>
    </div>
  </div>
}

// Says where Add would put a stroke, or else what the last tap did.
fn note(reading: domain.Reading) -> Text {
  if reading is :name(name) {
    return if saved.form.has_row(name) { "Counts under {name}" } else { "Starts a row for {name}" }
  }

  if saved.undone is some(undone) {
    took = "Took a stroke off {undone.name}"
    return if undone.is_row_removed { "{took}, and removed its row" } else { took }
  }

  latest = saved.form.strokes.last() else return "Tap a row, or type a spelling that has none yet."
  "Listener {saved.form.strokes.size} spelled {latest}"
}

action show_latest_row() {
  restart if running

  await next_draw()

  // Moving the focus puts a phone's keyboard away, ready for the next listener's tap.
  if Window.matches_media("(pointer: coarse)") { Window.focus("latest-row") }
  Window.scroll_into_view("latest-row")
}
