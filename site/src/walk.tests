// Whole walks round the office, checked against a plain model that shares no code with the page.
import random
import test_tabs { BrowserTab, css, open_tab }
import ./model { Model, Move, Name, Row, Style, fees }
import ./person

const walk_count = 8
const walk_length = 80

test "the page agrees with the model after every move" with test_tabs {
  set_time_limit(5m)
  tab = open_tab("/")
  person.start_survey(tab, "acme")
  var form = Model {}
  for move in seeded_walk(each(0..walk_count)) {
    make(tab, move, form)
    form.play(move)
    check_rows(tab, form)
    check_foot(tab, form)
    check_ranking(tab, form)
    expect tab.texts(css(".suggestion > *")) == suggestion_lines(form)
  }
}

test "the walks reach the cases that are easy to miss" {
  var missed: List<RareCase> = RareCase.all
  for seed in 0..walk_count {
    var form = Model {}
    for move in seeded_walk(seed) {
      missed.retain(case => rare_case(form, move) != case)
      form.play(move)
    }
  }

  expect missed == []
}

test "random taps and typing don't break the page" with test_tabs {
  set_time_limit(2m)
  open_tab("/").run_random_steps(200)
}

type RareCase =
  | empties_billed_row
  | removes_billed_row
  | loses_billed_name
  | corrects_to_site
  | corrects_to_billed_row
  | corrects_billed_row_to_new_one
  | suggestion_unticks
  | reloads_with_bill

fn rare_case(form: Model, move: Move) -> RareCase? {
  billed = form.ticked().filter(row => row.cents is not none).map(row => row.name)
  suggested = form.suggestion() else []
  match move {
    :undo if form.heard.last() is some(name) and billed.has(name) and form.count(name) == 1 =>
      :empties_billed_row
    :remove(name) if billed.has(name) => :removes_billed_row
    :switch_owner(name) if billed.has(name) => :loses_billed_name
    :correct(_, :acme) => :corrects_to_site
    :correct(_, meant) if billed.has(meant) => :corrects_to_billed_row
    :correct(name, meant) if billed.has(name) and not form.has_row(meant) =>
      :corrects_billed_row_to_new_one
    :take_suggestion if form.ticked().any(row => not suggested.has(row)) => :suggestion_unticks
    :reload if billed.size > 1 => :reloads_with_bill
    else => none
  }
}

// Takes the first chance at each rare case, and otherwise moves at random.
fn seeded_walk(seed: Int) -> List<Move> {
  var walk = List<Move>(), form = Model {}, generator = random.new(u64(seed))
  var seen = Set<RareCase>()
  for _ in 0..walk_length {
    var kinds = List<List<Move>>(), rare = List<Move>()
    for (weight, moves) in moves_by_kind(form) {
      if not moves.is_empty() { kinds.grow_by(weight, moves) }
      rare.extend(moves.filter(move => rare_case(form, move) is some(case) and not seen.has(case)))
    }

    choices = if rare.is_empty() { kinds[generator.below(kinds.size)] } else { rare }
    move = choices[generator.below(choices.size)]
    if rare_case(form, move) is some(case) { _ = seen.add(case) }
    form.play(move)
    walk.push(move)
  }

  walk
}

// The moves that the form offers, each kind with a weight for how often it's made.
fn moves_by_kind(form: Model) -> List<(Int, List<Move>)> {
  names = form.rows.map(row => row.name)

  // Each name's prices end in its own odd cents, so no two choices tie for a budget.
  prices = names.flat_map(name => {
    [0, 500, 1200, 3000].map(cents => Move.price(name, cents + (1 << Int(name))))
      + [Move.price(name, none)]
  })

  corrections = names.filter(name => form.heard.has(name)).flat_map(name => {
    Name.all.filter(meant => meant != name).map(meant => Move.correct(name, meant))
  })

  is_suggested = form.suggestion() is some(rows) and not rows.is_empty() and rows != form.ticked()
  [
    (6, Name.all.flat_map(name => Style.all.map(style => Move.hear(name, style)))),
    (4, only_if(not form.heard.is_empty(), [:undo])),
    (5, form.rows.filter(row => not row.is_taken).map(row => Move.tick(row.name))),
    (2, names.map(name => Move.switch_owner(name))),
    (5, prices),
    (1, corrections),
    (2, names.filter(name => not form.heard.has(name)).map(name => Move.remove(name))),
    (3, only_if(form.has_part_c(), [:budget(100), :budget(1300), :budget(1800), :budget(5000)])),
    (4, only_if(is_suggested, [:take_suggestion])),
    (1, [:reload]),
  ]
}

fn only_if(is_offered: Bool, moves: [Move]) -> List<Move> { moves.filter(_ => is_offered) }

fn make(tab: BrowserTab, move: Move, form: Model) {
  match move {
    :hear(name, :plain) if form.has_row(name) => tab.click("Add a stroke to {name.address()}")
    :hear(name, :plain) => person.enter(tab, name.name)
    :hear(name, :capitals) => person.enter(tab, name.address().upper_ascii())
    :hear(name, :www) => person.enter(tab, "Www.{name.address()}")
    :undo => tab.click("Undo")
    :tick(name) => tab.click("Buy {name.address()}")
    :switch_owner(name) => {
      is_taken = form.rows.any(row => row.name == name and row.is_taken)
      click_in_slip(tab, name, [if is_taken { "Nobody yet" } else { "Owned by someone else" }, "Save"])
    }
    :price(name, cents) => person.set_price(tab, name.address(), cents.map(amount) else "")
    :correct(mistyped, meant) => {
      click_in_slip(tab, mistyped, ["I mistyped this row"])
      tab.type("What they really spelled", meant.name)
      tab.click("Correct it")
    }
    :remove(name) => click_in_slip(tab, name, ["Remove this empty row"])
    :budget(cents) => tab.type("Most to spend a year, in USD", amount(cents))
    :take_suggestion => tab.click("Tick only these")
    :reload => tab.reload()
  }
}

fn click_in_slip(tab: BrowserTab, name: Name, controls: [Str]) {
  tab.click("Price and owner of {name.address()}")
  for control in controls { tab.click(control) }
}

fn check_rows(tab: BrowserTab, form: Model) {
  names = [Name.acme] + form.rows.map(row => row.name)
  expect person.rows(tab) == names.map(name => "{name.address()} {form.count(name)}")
  expect tab.count(css(".five line")) == form.heard.size
  expect person.fees(tab) == form.rows.map(fee_label)
  for row in form.rows {
    expect tab.is_checked("Buy {row.name.address()}") == row.is_ticked
  }
}

fn fee_label(row: Row) -> Text {
  if row.is_taken { "Taken" } else { row.cents.map(dollars) else "Price?" }
}

fn check_foot(tab: BrowserTab, form: Model) {
  (right, caught) = (form.count(:acme), form.listeners(form.ticked()))
  taken = form.listeners(form.rows.filter(row => row.is_taken))
  lost = form.heard.size - right - caught - taken
  expect tab.texts(css(".legend span"))
    == ["{right} right", "{caught} caught", "{lost} lost", "{taken} someone else’s"]

  if form.heard.is_empty() {
    expect person.totals(tab) == ["Nobody asked yet", bill(form)]
  } else {
    reached = "{right + caught} of {form.heard.size.with_noun("listener", "listeners")}"
    before = if caught > 0 { "{share_with(form, [])} → " } else { "" }
    expect person.totals(tab) == [reached, before + share_with(form, form.ticked()), bill(form)]
  }
}

fn bill(form: Model) -> Text {
  ticked = form.ticked()
  if ticked.is_empty() { return "Tick a misspelling to see what buying it adds." }

  gain = "{ticked.size.with_noun("tick catches", "ticks catch")} {form.listeners(ticked)} more"
  unpriced = ticked.count(row => row.cents is none)
  if unpriced == ticked.size { return "{gain}, with no price yet." }
  rest = if unpriced > 0 { ", plus {unpriced} unpriced" } else { "" }
  "{gain} for {dollars(fees(ticked))} a year{rest}."
}

fn check_ranking(tab: BrowserTab, form: Model) {
  ranked = form.ranking()
  var cells = List<Text>()
  for line, row in ranked {
    bought = ranked[..line + 1]
    cost = if bought.all(other => other.cents is not none) { dollars(fees(bought)) } else { "?" }
    cells.extend([row.name.address(), cost, share_with(form, bought)])
  }

  expect tab.texts(css(".offer, .cost, table b")) == cells

  ceiling = tab.texts(css(".ceiling"))
  if form.rows.any(row => row.is_taken and form.heard.has(row.name)) {
    expect ceiling[0].ends_with("the most you can reach is {share_with(form, ranked)}.")
  } else {
    expect ceiling.is_empty()
  }
}

fn suggestion_lines(form: Model) -> List<Text> {
  rows = form.suggestion() else return []
  unpriced = form.ranking().count(row => row.cents is none)
  left_out: List<Text> = if unpriced > 0 { ["Not considered: {unpriced} unpriced."] } else { [] }
  if rows.is_empty() {
    return ["That isn’t enough for any name that has a price."] + left_out
  }

  names = listed(rows.map(row => row.name.address()))
  answer = "Buy {names}, and reach {share_with(form, rows)} for {dollars(fees(rows))} a year."
  button: Text = if rows == form.ticked() { "That’s what’s ticked" } else { "Tick only these" }
  [answer] + left_out + [button]
}

fn listed(names: [Text]) -> Text {
  if names.size <= 2 { return names.join(" and ") }
  "{names[..names.size - 1].join(", ")}, and {names[names.size - 1]}"
}

// A walk has too few listeners for one of them to be rounded away.
fn share_with(form: Model, bought: [Row]) -> Text {
  tenths = (form.count(:acme) + form.listeners(bought)) * 1000 / form.heard.size
  "{(tenths + 5) / 10}%"
}

fn amount(cents: Int) -> Text { "{cents / 100}.{(cents % 100).zero_pad(2)}" }

fn dollars(cents: Int) -> Text { "${amount(cents)}" }
