// The line above the field at the foot: which note it shows, and for how long.
import ./domain { Problem, Reading }
import ./safekeeping
import ./saved
import ./sheet { Identity }
import ./survey { Survey, Undone }

// The last thing that was done with the foot's own controls. A tap on a row isn't one.
pub type Step = typing | add | refused_add(Problem) | undo(Undone?)

var last_step = Step.typing

// Undo's note ends when any of these changes. This tab's ticks, prices and owners change none.
data Occasion { survey: Identity, stroke_changes: Int, outside_saves: Int }

live occasion = Occasion {
  survey: safekeeping.identity,
  stroke_changes: saved.stroke_changes,
  outside_saves: safekeeping.outside_saves,
}

data LastUndo { undone: Undone?, occasion: Occasion }
var last_undo: LastUndo? = none
live undone = if @last_undo?.occasion == @occasion { @last_undo?.undone } else { none }

// Call this once the step has been taken.
pub fn follow(step: Step) {
  @last_step = step
  if step is :undo(undone) { @last_undo = LastUndo { undone, occasion: @occasion } }
}

// `reading` is what the field holds.
pub view Note(reading: Reading) {
  live wording = choose(@last_step, @undone, reading, saved.form)

  <p
    id="entry-note"
    class="note"
    role="status"
    class.problem={@wording.kind == :problem}
    class.removal={@wording.kind == :removal}
  >
    {@wording.text}
  </p>
}

type Kind = plain | problem | removal
data Wording { text: Text, kind: Kind = :plain }

// The first arm that fits decides. An empty field's reading is a refusal.
fn choose(step: Step, undone: Undone?, reading: Reading, survey: Survey) -> Wording {
  match (step, undone, reading) {
    // Half a name is often not a name yet, so a problem shows only after Add has been pressed.
    (:refused_add(problem), _, _) => Wording { text: problem.message(), kind: :problem }
    (:undo(_), some(stroke), _) => what_undo_took(stroke)
    (_, _, :name(name)) => where_add_would_count(name, survey)
    (_, some(stroke), :refused(_)) => what_undo_took(stroke)
    (_, none, :refused(_)) => latest_listener(survey)
  }
}

fn what_undo_took(stroke: Undone) -> Wording {
  took = "Took a stroke off {stroke.name}"
  if not stroke.is_row_removed { return Wording { text: took } }
  Wording { text: "{took}, and removed its row", kind: :removal }
}

fn where_add_would_count(name: Str, survey: Survey) -> Wording {
  Wording {
    text: if survey.has_row(name) { "Counts under {name}" } else { "Starts a row for {name}" },
  }
}

fn latest_listener(survey: Survey) -> Wording {
  name = survey.strokes.last()
    else return Wording { text: "Tap a row, or type a spelling that has none yet." }
  Wording { text: "Listener {survey.strokes.size} spelled {name}" }
}
