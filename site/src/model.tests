// A plain model of the form, for the walks. It shares no code with the page.

// The site is acme.com.
pub table Name | stem: Str | ending: Ending {
  acme         | "acme"    | :com
  akme         | "akme"    | :com
  acmy         | "acmy"    | :com
  ackme        | "ackme"   | :com
  acmee        | "acmee"   | :uk
  british      | "acme"    | :co_uk
}

// These are in the order of the price list.
pub table Ending | text: Str {
  com            | ".com"
  co_uk          | ".co.uk"
  uk             | ".uk"
}

pub table Owner | label: Str {
  nobody        | "Nobody yet"
  us            | "Already ours"
  them          | "Owned by someone else"
}

pub type Style = plain | capitals | www

pub type Move =
  | hear(Name, Style)
  | undo
  | tick(Name)
  | own(Name, Owner)
  | price(Name, Int?)
  | list(Ending, Int?)
  | correct(Name, Name)
  | remove(Name)
  | budget(Int)
  | take_suggestion
  | reload

pub data Row { name: Name, cents: Int? = none, is_ticked: Bool = false, owner: Owner = :nobody }

// `rows` leaves out the site's.
pub data Model {
  heard: List<Name> = [],
  rows: List<Row> = [],
  list_cents: Map<Ending, Int> = Map(),
  budget_cents: Int? = none,
}

pub fn Name.address(self) -> Text { "{@stem}{@ending.text}" }

pub fn Model.count(self, name: Name) -> Int { @heard.count(other => other == name) }

pub fn Model.has_row(self, name: Name) -> Bool {
  name == :acme or @rows.any(row => row.name == name)
}

pub fn Model.listeners(self, rows: [Row]) -> Int { rows.sum(row => @count(row.name)) }

pub fn Model.fee(self, row: Row) -> Int? {
  if row.cents is none { @list_cents.get(row.name.ending) } else { row.cents }
}

pub fn Model.fees(self, rows: [Row]) -> Int { rows.sum(row => @fee(row) else 0) }

pub fn Model.owned_by(self, owner: Owner) -> List<Row> { @rows.filter(row => row.owner == owner) }

pub fn Model.lines(self) -> List<Ending> {
  Ending.all.filter(ending => {
    ending == :com or @list_cents.has(ending) or @rows.any(row => row.name.ending == ending)
  })
}

pub fn Model.on_offer(self) -> List<Row> { @owned_by(:nobody).filter(row => @heard.has(row.name)) }

pub fn Model.has_part_c(self) -> Bool { @on_offer().any(row => @fee(row) is not none) }

pub fn Model.ranking(self) -> List<Row> {
  @on_offer().sorted_by(row => {
    rate = (@fee(row) else 0) * 1_000_000 / @count(row.name)
    (@fee(row) is none, rate, -@count(row.name))
  })
}

// Tries every choice of names. Names that share a list price can tie, so several may be the best.
pub fn Model.best_choices(self) -> List<List<Row>> {
  if not @has_part_c() { return [] }
  limit = @budget_cents else return []
  var choices: List<List<Row>> = [[]]
  for row in @on_offer().filter(offer => @fee(offer) is not none) {
    choices = choices + choices.map(choice => choice + [row])
  }

  choices.retain(choice => @fees(choice) <= limit)
  best = choices.map(choice => (@listeners(choice), -@fees(choice))).max()
  choices.filter(choice => (@listeners(choice), -@fees(choice)) == best)
}

// The best choice, if there's just one.
pub fn Model.suggestion(self) -> List<Row>? {
  if @best_choices() is [only] { only } else { none }
}

pub fn Model.ticked(self) -> List<Row> { @rows.filter(row => row.is_ticked) }

pub fn Model.play(edit self, move: Move) {
  match move {
    :hear(name, _) => {
      @heard.push(name)
      if not @has_row(name) { @rows.push(Row { name }) }
    }
    :undo => {
      name = @heard.pop() else panic("there's no stroke to undo")
      if not @heard.has(name) {
        @rows.retain(row => {
          row.name != name or row.cents is not none or row.is_ticked or row.owner != :nobody
        })
      }
    }
    :tick(name) => @row(name).is_ticked = not @row(name).is_ticked
    :own(name, owner) => {
      @row(name).owner = owner
      if owner != :nobody { @row(name).is_ticked = false }
    }
    :list(ending, some(cents)) => @list_cents[ending] = cents
    :list(ending, none) => @list_cents.retain((other, _) => other != ending)
    :price(name, cents) => @row(name).cents = cents
    :correct(mistyped, meant) => {
      for edit name in @heard {
        if name == mistyped { name = meant }
      }

      @rows.retain(row => row.name != mistyped)
      if not @has_row(meant) { @rows.push(Row { name: meant }) }
    }
    :remove(name) => @rows.retain(row => row.name != name)
    :budget(cents) => @budget_cents = cents
    :take_suggestion => {
      chosen = @suggestion() else panic("there's no suggestion to take")
      for edit row in @rows { row.is_ticked = chosen.has(row) }
    }
    :reload => @budget_cents = none
  }
}

fn Model.row(self, name: Name) -> edit Row {
  at = @rows.find_where(row => row.name == name) else panic("there's no such row")
  @rows[at]
}
