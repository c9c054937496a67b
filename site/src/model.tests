// A plain model of the form, for the walks. It shares no code with the page.

// The site is acme.com.
pub type Name = acme | akme | acmy | ackme | acmee
pub type Style = plain | capitals | www

pub type Move =
  | hear(Name, Style)
  | undo
  | tick(Name)
  | switch_owner(Name)
  | price(Name, Int?)
  | correct(Name, Name)
  | remove(Name)
  | budget(Int)
  | take_suggestion
  | reload

pub data Row { name: Name, cents: Int? = none, is_ticked: Bool = false, is_taken: Bool = false }

// `rows` leaves out the site's.
pub data Model { heard: List<Name> = [], rows: List<Row> = [], budget_cents: Int? = none }

pub fn Name.address(self) -> Text { "{@name}.com" }

pub fn Model.count(self, name: Name) -> Int { @heard.count(other => other == name) }

pub fn Model.has_row(self, name: Name) -> Bool {
  name == :acme or @rows.any(row => row.name == name)
}

pub fn Model.listeners(self, rows: [Row]) -> Int { rows.sum(row => @count(row.name)) }

pub fn fees(rows: [Row]) -> Int { rows.sum(row => row.cents else 0) }

pub fn Model.on_offer(self) -> List<Row> {
  @rows.filter(row => not row.is_taken and @heard.has(row.name))
}

pub fn Model.has_part_c(self) -> Bool { @on_offer().any(row => row.cents is not none) }

pub fn Model.ranking(self) -> List<Row> {
  @on_offer().sorted_by(row => {
    rate = (row.cents else 0) * 1_000_000 / @count(row.name)
    (row.cents is none, rate, -@count(row.name))
  })
}

// Tries every choice of names.
pub fn Model.suggestion(self) -> List<Row>? {
  if not @has_part_c() { return none }
  limit = try @budget_cents
  var choices: List<List<Row>> = [[]]
  for row in @on_offer().filter(offer => offer.cents is not none) {
    choices = choices + choices.map(choice => choice + [row])
  }

  choices
    .filter(choice => fees(choice) <= limit)
    .max_by(choice => (@listeners(choice), -fees(choice)))
}

pub fn Model.ticked(self) -> List<Row> { @rows.filter(row => row.is_ticked) }

pub fn Model.play(edit self, move: Move) {
  match move {
    :hear(name, _) => {
      @heard.push(name)
      if not @has_row(name) { @rows.push(Row { name }) }
    }
    :undo => _ = @heard.pop()
    :tick(name) => @row(name).is_ticked = not @row(name).is_ticked
    :switch_owner(name) => {
      @row(name).is_taken = not @row(name).is_taken
      @row(name).is_ticked = false
    }
    :price(name, cents) => @row(name).cents = cents
    :correct(mistyped, meant) => {
      for edit name in @heard {
        if name == mistyped { name = meant }
      }

      @rows.retain(row => row.name != mistyped)
      if not @has_row(meant) { @rows.push(Row { name: meant }) }
    }
    :remove(name) => @rows.retain(row => row.name != name)
    :budget(cents) => @budget_cents = cents
    :take_suggestion => {
      chosen = @suggestion() else panic("there's no suggestion to take")
      for edit row in @rows { row.is_ticked = chosen.has(row) }
    }
    :reload => @budget_cents = none
  }
}

fn Model.row(self, name: Name) -> edit Row {
  at = @rows.find_where(row => row.name == name) else panic("there's no such row")
  @rows[at]
}
