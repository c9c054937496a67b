// Whole walks round the office, checked against a plain model that shares no code with the page.
import random
import test_tabs { BrowserTab, css, open_tab }
import ./model { Model, Move, Name, Owner, Row, Style }
import ./person

const walk_count = 8
const walk_length = 80

test "the page agrees with the model after every move" with test_tabs {
  set_time_limit(10m)
  tab = open_tab("/")
  person.start_survey(tab, "acme")
  var form = Model {}
  for move in seeded_walk(each(0..walk_count)) {
    make(tab, move, form)
    form.play(move)
    check_rows(tab, form)
    check_foot(tab, form)
    check_ranking(tab, form)
    check_suggestion(tab, form)
  }
}

test "the walks reach the cases that are easy to miss" {
  var missed: List<RareCase> = RareCase.all
  for seed in 0..walk_count {
    var form = Model {}
    for move in seeded_walk(seed) {
      missed.retain(case => rare_case(form, move) != case)
      form.play(move)
    }
  }

  expect missed == []
}

test "random taps and typing don't break the page" with test_tabs {
  set_time_limit(2m)
  open_tab("/").run_random_steps(200)
}

type RareCase =
  | empties_billed_row
  | empties_row_with_only_a_price
  | empties_row_with_only_a_tick
  | empties_row_with_only_an_owner
  | undo_removes_row_above_another
  | undo_removes_row_with_list_price
  | removes_billed_row
  | loses_billed_name
  | corrects_to_site
  | corrects_to_billed_row
  | corrects_billed_row_to_new_one
  | suggestion_unticks
  | reloads_with_bill
  | billed_name_becomes_ours
  | corrects_our_name
  | suggests_beside_our_name
  | relists_billed_name
  | unlists_billed_name
  | priced_ending_loses_its_row

fn rare_case(form: Model, move: Move) -> RareCase? {
  billed = form.ticked().filter(row => form.fee(row) is not none).map(row => row.name)
  billed_by_list = form.ticked()
    .filter(row => row.cents is none and form.fee(row) is not none)
    .map(row => row.name.ending)
  ours = form.owned_by(:us).map(row => row.name)
  suggested = form.suggestion() else []
  match move {
    :undo if form.heard.last() is some(name) and billed.has(name) and form.count(name) == 1 =>
      :empties_billed_row
    :undo => rare_undo(form)
    :remove(name) if billed.has(name) => :removes_billed_row
    :remove(name) if name.ending != :com and form.list_cents.has(name.ending) =>
      :priced_ending_loses_its_row
    :own(name, :them) if billed.has(name) => :loses_billed_name
    :own(name, :us) if billed.has(name) => :billed_name_becomes_ours
    :list(ending, some(_)) if billed_by_list.has(ending) => :relists_billed_name
    :list(ending, none) if billed_by_list.has(ending) => :unlists_billed_name
    :correct(name, meant) if ours.has(name) and not form.has_row(meant) => :corrects_our_name
    :correct(_, :acme) => :corrects_to_site
    :correct(_, meant) if billed.has(meant) => :corrects_to_billed_row
    :correct(name, meant) if billed.has(name) and not form.has_row(meant) =>
      :corrects_billed_row_to_new_one
    :take_suggestion if form.ticked().any(row => not suggested.has(row)) => :suggestion_unticks
    :take_suggestion if ours.any(name => form.heard.has(name)) => :suggests_beside_our_name
    :reload if billed.size > 1 => :reloads_with_bill
    else => none
  }
}

fn rare_undo(form: Model) -> RareCase? {
  name = try form.heard.last()
  if form.count(name) > 1 { return none }
  row = try form.rows.first_where(other => other.name == name)
  match (row.cents is not none, row.is_ticked, row.owner != :nobody) {
    (true, false, false) => :empties_row_with_only_a_price
    (false, true, false) => :empties_row_with_only_a_tick
    (false, false, true) => :empties_row_with_only_an_owner
    (false, false, false) if form.rows.last() != row => :undo_removes_row_above_another
    (false, false, false) if form.fee(row) is not none => :undo_removes_row_with_list_price
    else => none
  }
}

// Takes the first chance at each rare case, and otherwise moves at random.
fn seeded_walk(seed: Int) -> List<Move> {
  var walk = List<Move>(), form = Model {}, generator = random.new(u64(seed))
  var seen = Set<RareCase>()
  for _ in 0..walk_length {
    var kinds = List<List<Move>>(), rare = List<Move>()
    for (weight, moves) in moves_by_kind(form) {
      if not moves.is_empty() { kinds.grow_by(weight, moves) }
      rare.extend(moves.filter(move => rare_case(form, move) is some(case) and not seen.has(case)))
    }

    // Seeking Undo's cases keeps a form too small for some of the others, so only half the walks
    // do.
    if seed % 2 == 0 and rare_undo(form) is not none { rare.retain(move => move != :undo) }

    choices = if rare.is_empty() { kinds[generator.below(kinds.size)] } else { rare }
    move = choices[generator.below(choices.size)]
    if rare_case(form, move) is some(case) { _ = seen.add(case) }
    form.play(move)
    walk.push(move)
  }

  walk
}

// The moves that the form offers, each kind with a weight for how often it's made.
fn moves_by_kind(form: Model) -> List<(Int, List<Move>)> {
  names = form.rows.map(row => row.name)

  // Each name's prices end in its own odd cents, so only list prices make choices tie for a budget.
  prices = names.flat_map(name => {
    [0, 500, 1200, 3000].map(cents => Move.price(name, cents + (1 << Int(name))))
      + [Move.price(name, none)]
  })

  list_prices = form.lines().flat_map(ending => {
    [0, 900, 2550].map(cents => Move.list(ending, cents)) + [Move.list(ending, none)]
  })

  corrections = names.filter(name => form.heard.has(name)).flat_map(name => {
    Name.all.filter(meant => meant != name).map(meant => Move.correct(name, meant))
  })

  is_suggested = form.suggestion() is some(rows) and not rows.is_empty() and rows != form.ticked()
  [
    (6, Name.all.flat_map(name => Style.all.map(style => Move.hear(name, style)))),
    (4, only_if(not form.heard.is_empty(), [:undo])),
    (5, form.owned_by(:nobody).map(row => Move.tick(row.name))),
    (3, names.flat_map(name => Owner.all.map(owner => Move.own(name, owner)))),
    (4, prices),
    (3, list_prices),
    (1, corrections),
    (2, names.filter(name => not form.heard.has(name)).map(name => Move.remove(name))),
    (3, only_if(form.has_part_c(), [:budget(100), :budget(1300), :budget(1800), :budget(5000)])),
    (4, only_if(is_suggested, [:take_suggestion])),
    (1, [:reload]),
  ]
}

fn only_if(is_offered: Bool, moves: [Move]) -> List<Move> { moves.filter(_ => is_offered) }

fn make(tab: BrowserTab, move: Move, form: Model) {
  match move {
    :hear(name, :plain) if form.has_row(name) => tab.click("Add a stroke to {name.address()}")
    :hear(name, :plain) => person.enter(tab, shortest(name))
    :hear(name, :capitals) => person.enter(tab, name.address().upper_ascii())
    :hear(name, :www) => person.enter(tab, "Www.{name.address()}")
    :undo => tab.click("Undo")
    :tick(name) => tab.click("Buy {name.address()}")
    :own(name, owner) => person.set_owner(tab, name.address(), owner.label)
    :price(name, cents) => person.set_price(tab, name.address(), cents.map(amount) else "")
    :list(ending, cents) => person.set_list_price(tab, ending.text, cents.map(amount) else "")
    :correct(mistyped, meant) => {
      click_in_slip(tab, mistyped, ["I mistyped this row"])
      tab.type("What they really spelled", shortest(meant))
      tab.click("Correct it")
    }
    :remove(name) => click_in_slip(tab, name, ["Remove this empty row"])
    :budget(cents) => person.set_budget(tab, amount(cents))
    :take_suggestion => tab.click("Tick only these")
    :reload => tab.reload()
  }
}

fn shortest(name: Name) -> Text { name.address().trim_suffix(".com") }

fn click_in_slip(tab: BrowserTab, name: Name, controls: [Str]) {
  tab.click("Price and owner of {name.address()}")
  for control in controls { tab.click(control) }
}

fn check_rows(tab: BrowserTab, form: Model) {
  names = [Name.acme] + form.rows.map(row => row.name)
  expect person.rows(tab) == names.map(name => "{name.address()} {form.count(name)}")
  expect tab.count(css(".five line")) == form.heard.size
  expect person.fees(tab) == form.rows.map(row => fee_label(form, row))
  expect person.price_list(tab) == form.lines()
    .map(line => "{line.text} {form.list_cents.get(line).map(dollars) else "Price?"}")
  for row in form.rows {
    expect tab.is_checked("Buy {row.name.address()}") == row.is_ticked
  }
}

fn fee_label(form: Model, row: Row) -> Text {
  if row.owner == :them { return "Taken" }
  if row.owner == :us { return "Ours" }
  fee = form.fee(row) else return "Price?"
  if row.cents is none { "{dollars(fee)} list" } else { dollars(fee) }
}

fn check_foot(tab: BrowserTab, form: Model) {
  (right, caught) = (form.count(:acme), form.listeners(form.ticked()))
  (ours, taken) = (form.listeners(form.owned_by(:us)), form.listeners(form.owned_by(:them)))
  lost = form.heard.size - right - ours - caught - taken
  var legend: List<Text> = [
    "{right} right",
    "{caught} caught",
    "{lost} lost",
    "{taken} someone else’s",
  ]
  if not form.owned_by(:us).is_empty() { legend.insert(1, "{ours} already ours") }
  expect tab.texts(css(".legend span")) == legend

  if form.heard.is_empty() {
    expect person.totals(tab) == ["Nobody asked yet", bill(form)]
  } else {
    reached = "{right + ours + caught} of {form.heard.size.with_noun("listener", "listeners")}"
    before = if caught > 0 { "{share_with(form, [])} → " } else { "" }
    expect person.totals(tab) == [reached, before + share_with(form, form.ticked()), bill(form)]
  }
}

fn bill(form: Model) -> Text {
  ticked = form.ticked()
  if ticked.is_empty() { return "Tick a misspelling to see what buying it adds." }

  gain = "{ticked.size.with_noun("tick catches", "ticks catch")} {form.listeners(ticked)} more"
  unpriced = ticked.count(row => form.fee(row) is none)
  if unpriced == ticked.size { return "{gain}, with no price yet." }
  rest = if unpriced > 0 { ", plus {unpriced} unpriced" } else { "" }
  "{gain} for {dollars(form.fees(ticked))} a year{rest}."
}

fn check_ranking(tab: BrowserTab, form: Model) {
  ranked = form.ranking()
  var cells = List<Text>()
  for line, row in ranked {
    bought = ranked[..line + 1]
    cost = if bought.all(other => form.fee(other) is not none) {
      dollars(form.fees(bought))
    } else {
      "?"
    }

    cells.extend([row.name.address(), cost, share_with(form, bought)])
  }

  expect tab.texts(css(".offer, .cost, table b")) == cells

  ceiling = tab.texts(css(".ceiling"))
  if form.owned_by(:them).any(row => form.heard.has(row.name)) {
    expect ceiling[0].ends_with("the most you can reach is {share_with(form, ranked)}.")
  } else {
    expect ceiling.is_empty()
  }
}

fn check_suggestion(tab: BrowserTab, form: Model) {
  (shown, best) = (tab.texts(css(".suggestion > *")), form.best_choices())
  if best.is_empty() {
    expect shown == []
  } else {
    expect best.map(rows => suggestion_lines(form, rows)).has(shown)
  }
}

fn suggestion_lines(form: Model, rows: [Row]) -> List<Text> {
  unpriced = form.ranking().count(row => form.fee(row) is none)
  left_out: List<Text> = if unpriced > 0 { ["Not considered: {unpriced} unpriced."] } else { [] }
  if rows.is_empty() {
    return ["That isn’t enough for any name that has a price."] + left_out
  }

  names = listed(rows.map(row => row.name.address()))
  answer = "Buy {names}, and reach {share_with(form, rows)} for {dollars(form.fees(rows))} a year."
  button: Text = if rows == form.ticked() { "That’s what’s ticked" } else { "Tick only these" }
  [answer] + left_out + [button]
}

fn listed(names: [Text]) -> Text {
  if names.size <= 2 { return names.join(" and ") }
  "{names[..names.size - 1].join(", ")}, and {names[names.size - 1]}"
}

// A walk has too few listeners for one of them to be rounded away.
fn share_with(form: Model, bought: [Row]) -> Text {
  tenths =
    (form.count(:acme) + form.listeners(form.owned_by(:us) + bought)) * 1000 / form.heard.size
  "{(tenths + 5) / 10}%"
}

fn amount(cents: Int) -> Text { "{cents / 100}.{(cents % 100).zero_pad(2)}" }

fn dollars(cents: Int) -> Text { "${amount(cents).trim_suffix(".00")}" }
