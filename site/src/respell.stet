// Corrects a row that the administrator mistyped, without losing its listeners.
import ./domain
import ./name_field { NameField }
import ./saved
import ./wording

pub view RespellForm(name: Text, on.close) {
  var typed: Text = name
  live reading = saved.form.parse(@typed)

  fn move_strokes() {
    :name(meant) = copy @reading else return
    saved.respell(name, meant)
  }

  <form on.submit={move_strokes()}>
    <label>"What they really spelled" <NameField autofocus text={edit @typed}/></label>
    <small role="status">{outcome(name, @reading)}</small>
    <footer>
      <button type="button" on.click={on.close()}>"Cancel"</button>
      <button class="primary" disabled={@reading is :refused(_) or @reading == :name(name)}>
        "Correct it"
      </button>
    </footer>
  </form>
}

fn outcome(name: Str, reading: domain.Reading) -> Text {
  listeners = wording.listeners(saved.form.count(name))
  match reading {
    :refused(problem) => problem.message()
    :name(meant) if meant == name => "That’s what the row says now."
    :name(meant) => "Moves {listeners} to {meant}. This row goes, with its price and marks."
  }
}
