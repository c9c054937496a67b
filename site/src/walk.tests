// Whole walks round the office, checked against a plain model that shares no code with the page.
import random
import test_tabs { BrowserTab, css, open_tab }
import ./person

with test_tabs

type Name = acme | akme | acmy
type Style = plain | capitals | www
type Move = hear(Name, Style) | undo | tick(Name) | switch_owner(Name)

data Model {
  heard: List<Name> = [],
  rows: List<Name> = [:acme],
  ticked: Set<Name> = Set(),
  taken: Set<Name> = Set(),
}

fn Name.address(self) -> Text { "{@name}.com" }

fn Model.has_variant(self, name: Name) -> Bool { name != :acme and @rows.has(name) }

fn toggle(edit names: Set<Name>, name: Name) {
  if names.has(name) { _ = names.swap_remove(name) } else { _ = names.add(name) }
}

fn Model.play(edit self, tab: BrowserTab, move: Move) {
  match move {
    :hear(name, style) => {
      match style {
        :plain if @rows.has(name) => tab.click("Add a stroke to {name.address()}")
        :plain => person.enter(tab, name.name)
        :capitals => person.enter(tab, name.address().upper_ascii())
        :www => person.enter(tab, "Www.{name.address()}")
      }

      @heard.push(name)
      if not @rows.has(name) { @rows.push(name) }
    }
    :undo => if @heard.pop() is not none { tab.click("Undo") }
    :tick(name) => if @has_variant(name) and not @taken.has(name) {
      tab.click("Buy {name.address()}")
      toggle(edit @ticked, name)
    }
    :switch_owner(name) => if @has_variant(name) {
      for control in ["Price and owner of {name.address()}", "Owned by someone else", "Save"] {
        tab.click(control)
      }

      toggle(edit @taken, name)
      _ = @ticked.swap_remove(name)
    }
  }
}

// Every move there is, twice over and shuffled, with enough Undos to take some strokes back.
fn shuffled_walk(seed: u64) -> List<Move> {
  var moves = List<Move>()
  for name in Name.all {
    for style in Style.all { moves.push(:hear(name, style)) }
    moves.extend([:undo, :undo, :tick(name), :tick(name), :switch_owner(name)])
  }

  var walk = moves + moves, generator = random.new(seed)
  generator.shuffle(edit walk)
  walk
}

test "the page agrees with the model after every move" {
  set_time_limit(2m)
  tab = open_tab("/")
  person.start_survey(tab, "acme")
  var model = Model {}
  for move in shuffled_walk(u64(each(0..8))) {
    model.play(tab, move)
    expect person.rows(tab)
      == model.rows.map(row => "{row.address()} {model.heard.count(name => name == row)}")
    for row in model.rows[1..] {
      expect tab.is_checked("Buy {row.address()}") == model.ticked.has(row)
    }

    expect tab.count(css(".five line")) == model.heard.size

    reached = model.heard.count(name => name == :acme or model.ticked.has(name))
    expected = if model.heard.is_empty() {
      "Nobody asked"
    } else {
      "{reached} of {model.heard.size} "
    }

    expect person.totals(tab)[0].starts_with(expected)
  }
}

test "random taps and typing don't break the page" {
  set_time_limit(2m)
  open_tab("/").run_random_steps(200)
}
