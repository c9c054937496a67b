// The controls under the thumb: a field for a new spelling, and Undo.
import icons { Icon }
import ./menu { MoreMenu }
import ./name_field { NameField }
import ./note { Note }
import ./saved

pub view Entry() {
  var typed = ""
  live reading = saved.form.parse(@typed)

  fn undo() {
    undone = saved.undo()
    note.follow(:undo(undone))
  }

  fn add() {
    match copy @reading {
      :refused(problem) => note.follow(:refused_add(problem))
      :name(name) => {
        outcome = saved.add_stroke(name)
        note.follow(:add)

        // A refused name stays to be edited, but one for a survey that's gone is of no more use.
        if outcome == :name_refused { return }
        @typed = ""
        show_latest_row()
      }
    }
  }

  <div class="entry">
    <Note reading={@reading}/>
    <div class="controls">
      <MoreMenu/>
      <form on.submit={add()}>
        <NameField
          aria-label="New spelling"
          aria-describedby="entry-note"
          placeholder="New spelling"
          text={edit @typed}
          on.input={note.follow(:typing)}
        />
        <button class="primary" disabled={@typed.is_blank()}>"Add"</button>
      </form>
      <button class="undo" disabled={saved.form.strokes.is_empty()} on.click={undo()}>
        <Icon name={icons.undo_2}/>"Undo"
      </button>
    </div>
  </div>
}

action show_latest_row() {
  restart if running

  await next_draw()

  // Moving the focus puts a phone's keyboard away, ready for the next listener's tap.
  if Window.matches_media("(pointer: coarse)") { Window.focus("latest-row") }
  Window.scroll_into_view("latest-row")
}
