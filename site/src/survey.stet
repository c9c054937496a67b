// The filled-in form: what each listener spelled, and what's known about each misspelling.
import json { Json }
import ./admission { Registrable, is_encoded }
import ./domain { Domain, Problem, has_registrable_shape, is_domain }

pub type Money = Decimal(2)
pub type Price = Money where 0 <= it <= 1_000_000
pub const price_wanted = "Enter an amount from 0 to 1,000,000, such as 12 or 9.50."

// A row has just one mark, so a name that has an owner can't also be ticked. A taken name is
// someone else's. These are the words in a saved survey.
pub table Mark | has_owner: Bool {
  open         | false
  ticked       | false
  taken        | true
  ours         | true
}

// What a mark says of who owns the name. An open one is nobody's yet.
pub type Owner = Mark where it != :ticked

pub fn Mark.owner(self) -> Owner {
  if @has_owner { self } else { :open }
}

pub data Variant { price: Price? = none, mark: Mark = :open }

pub type Survey {
  // The company's own name. It always has a row, and is never a variant.
  pub readonly site: Text,
  // The other rows, in the order that they were first heard.
  pub readonly variants: Map<Text, Variant>,
  // What each listener spelled, oldest first. Every count is worked out from this.
  pub readonly strokes: List<Text>,
  // The yearly price of each ending that has one. An ending is written as in "co.uk".
  pub readonly list_prices: Map<Text, Price> = Map(),
}
  // Reading a saved survey tests these. Each row's name is tested once, and not for every stroke.
  claim is_domain(@site) and every name, _ in @variants { is_domain(name) }
  claim not @variants.has(@site)
  claim every stroke in @strokes { stroke == @site or @variants.has(stroke) }
  // An older survey may have names that can't be registered, but no change adds one.
  claim every method {
    @site == old @site
      and every name, _ in @variants { (old @variants).has(name) or has_registrable_shape(name) }
  }
  // Nor does one add a name in its xn-- form, which could be the site or another row over again.
  claim every method {
    every name, _ in @variants {
      (old @variants).has(name) or not adds_encoded_part(name, @site)
    }
  }
  claim every method except [set_list_price] { identical(@list_prices, old @list_prices) }

pub Survey is Json

pub fn Survey.new(site: Registrable) -> Survey {
  claim has_registrable_shape(result.site) and not is_encoded(result.site)

  Survey { site, variants: Map(), strokes: [] }
}

// A spelling that's typed with no ending has the site's, or its parent's if it's under another.
fn usual_ending(site: Str) -> Text { domain.ending(domain.parent(site)) }

pub fn Survey.parse(self, typed: Str) -> domain.Reading {
  claim if result is :name(name) { @has_row(name) or can_start_row(name, @site) }

  admission.parse(typed, usual_ending(@site), name => @has_row(name))
}

// Why a listener can't be counted under this name, or none if they can.
fn Survey.objection(self, name: Str) -> Problem? {
  if @has_row(name) { none } else { admission.objection(name, usual_ending(@site)) }
}

pub fn Survey.has_row(self, name: Str) -> Bool {
  claim result == ([@site] + @variants.keys()).has(name)

  name == @site or @variants.has(name)
}

pub fn Survey.is_blank(self) -> Bool {
  @strokes.is_empty() and @variants.is_empty() and @list_prices.is_empty()
}

pub fn Survey.count(self, name: Str) -> Size { @strokes.count(stroke => stroke == name) }

pub fn Survey.is_marked(self, name: Str, mark: Mark) -> Bool {
  claim result == any known, variant in @variants { known == name and variant.mark == mark }

  @variants.get(name) is some(variant) and variant.mark == mark
}

// The listeners who reach the site whatever is ticked.
pub fn Survey.already_reached(self) -> Size {
  @strokes.count(name => name == @site or @is_marked(name, :ours))
}

pub fn Survey.list_price(self, name: Str) -> Price? { @list_prices.get(domain.ending(name)) }

// What a misspelling costs a year. Whatever shows a fee or adds fees up gets them here.
pub fn Survey.fee(self, name: Str) -> Price? {
  claim every known, variant in @variants {
    if known == name {
      result
        == if variant.price is none { @list_prices.get(domain.ending(name)) } else { variant.price }
    }
  }

  if @variants.get(name)?.price is some(own) { own } else { @list_price(name) }
}

// Counts one more listener, and starts a row if the spelling is new. If it can't have one, this
// returns the reason.
pub fn Survey.add_stroke(edit self, name: Domain) -> ignorable Problem? {
  claim (result is none) == (old @has_row(name) or can_start_row(name, @site))
  claim if result is not none { identical(self, old self) }
  claim if result is none { @site == old @site and @strokes == old @strokes + [name] }
  claim if result is none { @variants.keys() == names_with(old self, name) }
  claim every known, variant in old @variants { @variants.get(known) == variant }
  claim every known, variant in @variants {
    (old @variants).has(known)
      or (known == name and variant == Variant { price: none, mark: :open })
  }

  if @objection(name) is some(problem) { return problem }
  if name != @site and not @variants.has(name) { @variants[name] = Variant {} }
  @strokes.push(name)
  none
}

pub data Undone { name: Text, is_row_removed: Bool }

// A misspelling's row goes with its only stroke, unless a price, a tick or an owner would go too.
pub fn Survey.undo(edit self) -> Undone? {
  claim result?.name == (old @strokes).last()
  claim @strokes == (old @strokes)[..max(old @strokes.size - 1, 0)]
  claim @site == old @site
  claim if result is some(undone) {
    undone.is_row_removed
      == (old @count(undone.name) == 1
        and (old @variants).get(undone.name) == Variant { price: none, mark: :open })
  }

  claim if result is some(undone) and undone.is_row_removed {
    @variants.keys() == (old @variants).keys().filter(name => name != undone.name)
  } else {
    identical(@variants, old @variants)
  }

  claim every name, variant in @variants { (old @variants).get(name) == variant }

  // Whichever row goes, nothing that was entered about a name is lost.
  claim every name, variant in old @variants {
    if variant.price is not none or variant.mark != :open { @variants.get(name) == variant }
  }

  name = try @strokes.pop()
  if @variants.get(name) == Variant {} { @remove_if_empty(name) }
  Undone { name, is_row_removed: not @has_row(name) }
}

pub fn Survey.set_ticked(edit self, name: Str, is_ticked: Bool) {
  claim differs_only_at(self, old self, name)
  claim @is_marked(name, :taken) == old @is_marked(name, :taken)
  claim @is_marked(name, :ours) == old @is_marked(name, :ours)
  claim @is_marked(name, :ticked)
    == (is_ticked
      and @variants.has(name)
      and not @is_marked(name, :taken)
      and not @is_marked(name, :ours))
  claim @variants.get(name)?.price == (old @variants).get(name)?.price

  if edit @variants.get(name) is some(variant) and not variant.mark.has_owner {
    variant.mark = if is_ticked { :ticked } else { :open }
  }
}

pub fn Survey.tick_only(edit self, names: [Text]) {
  claim @site == old @site and @strokes == old @strokes
  claim @variants.keys() == (old @variants).keys()
  claim every name, before in old @variants {
    @variants.get(name) is some(after)
      and after.price == before.price
      and (after.mark == :taken) == (before.mark == :taken)
      and (after.mark == :ours) == (before.mark == :ours)
      and (after.mark == :ticked) == (names.has(name) and before.mark is :open | :ticked)
  }

  for name, edit variant in @variants {
    if not variant.mark.has_owner {
      variant.mark = if names.has(name) { :ticked } else { :open }
    }
  }
}

pub fn Survey.set_price(edit self, name: Str, price: Price?) {
  claim differs_only_at(self, old self, name)
  claim @variants.get(name)?.mark == (old @variants).get(name)?.mark
  claim if @variants.get(name) is some(variant) { variant.price == price }

  if edit @variants.get(name) is some(variant) { variant.price = price }
}

pub fn Survey.set_list_price(edit self, ending: Str, price: Price?) {
  claim @site == old @site and @strokes == old @strokes and identical(@variants, old @variants)
  claim @list_prices.get(ending) == price
  claim every other: Text {
    other == ending or @list_prices.get(other) == (old @list_prices).get(other)
  }

  if price is some(amount) {
    @list_prices[ending] = amount
  } else {
    @list_prices.swap_remove(ending)
  }
}

// Giving a name an owner removes its tick, and taking the owner away doesn't bring that back.
pub fn Survey.set_owner(edit self, name: Str, owner: Owner) {
  claim differs_only_at(self, old self, name)
  claim @is_marked(name, :ours) == (owner == :ours and @variants.has(name))
  claim @is_marked(name, :taken) == (owner == :taken and @variants.has(name))
  claim @is_marked(name, :ticked) == (old @is_marked(name, :ticked) and owner == :open)
  claim @variants.get(name)?.price == (old @variants).get(name)?.price

  if edit @variants.get(name) is some(variant) and variant.mark.owner() != owner {
    variant.mark = owner
  }
}

// Moves a mistyped row's listeners to the name that was meant. The old row's price and mark go with
// it, since they were about another name.
pub fn Survey.respell(edit self, mistyped: Str, meant: Domain) {
  spec moves = (old @variants).has(mistyped)
    and mistyped != meant
    and (old @has_row(meant) or can_start_row(meant, old @site))
  claim @site == old @site
  claim if moves {
    @strokes == (old @strokes).map(stroke => if stroke == mistyped { meant } else { stroke })
  } else {
    identical(self, old self)
  }

  claim if moves {
    @variants.keys() == names_with(old self, meant).filter(name => name != mistyped)
  }

  claim if moves { not @has_row(mistyped) }
  claim if moves and not old @has_row(meant) {
    @variants.get(meant) == Variant { price: none, mark: :open }
  }

  claim every name, variant in old @variants { name == mistyped or @variants.get(name) == variant }

  if not @variants.has(mistyped) or mistyped == meant or @objection(meant) is not none { return }
  if not @has_row(meant) { @variants[meant] = Variant {} }
  @strokes = @strokes.map(stroke => if stroke == mistyped { meant } else { stroke })
  @remove_if_empty(mistyped)
}

pub fn Survey.remove_if_empty(edit self, name: Str) {
  claim @site == old @site and @strokes == old @strokes
  claim @variants.has(name) == ((old @variants).has(name) and @count(name) > 0)
  claim every other, variant in old @variants { other == name or @variants.get(other) == variant }
  claim if @strokes.has(name) {
    identical(self, old self)
  } else {
    @variants.keys() == (old @variants).keys().filter(other => other != name)
  }

  if @count(name) == 0 { @variants.retain((other, _) => other != name) }
}

// The claims' own wording of the rule that `admission.objection` carries out.
spec fn can_start_row(name: Str, site: Str) -> Bool {
  has_registrable_shape(name) and not adds_encoded_part(name, site)
}

spec fn adds_encoded_part(name: Str, site: Str) -> Bool {
  is_encoded(name) and is_encoded(name.trim_suffix(".{usual_ending(site)}"))
}

// The misspellings in their order once `name` has a row, which goes last if it's new.
spec fn names_with(survey: Survey, name: Text) -> [Text] {
  if survey.has_row(name) { survey.variants.keys() } else { survey.variants.keys() + [name] }
}

spec fn differs_only_at(after: Survey, before: Survey, name: Str) -> Bool {
  after.site == before.site
    and after.strokes == before.strokes
    and after.variants.keys() == before.variants.keys()
    and every other, variant in before.variants {
      other == name or after.variants.get(other) == variant
    }
}

pub proof fn no_two_rows_differ_only_in_capitals_or_www(survey: Survey, one: Str, other: Str) {
  require survey.has_row(one) and survey.has_row(other)
  claim if one.lower_ascii() == other.lower_ascii() { one == other }
  claim one.lower_ascii() != "www.{other.lower_ascii()}"
}

pub proof fn a_row_is_found_with_capitals_or_www(survey: Survey, row: Domain, typed: Str) {
  require typed.lower_ascii() == row or typed.lower_ascii() == "www.{row}"
  claim if survey.has_row(row) {
    survey.parse(typed) == :name(row)
  } else if is_encoded(row) {
    survey.parse(typed) == :refused(:encoded)
  } else if has_registrable_shape(row) {
    survey.parse(typed) == :name(row)
  } else {
    survey.parse(typed) == :refused(:under_another(row))
  }
}

pub proof fn plain_spellings_never_share_a_row(survey: Survey, one: Str, other: Str) {
  require domain.is_plain(one) and domain.is_plain(other)
  claim if survey.parse(one) is :name(row) and survey.parse(other) == :name(row) { one == other }

  spec ending = usual_ending(survey.site)
  domain.a_plain_spelling_reads_as_itself(one, ending)
  domain.a_plain_spelling_reads_as_itself(other, ending)
}

// This is here for its claim. The rows, the price list and the totals all come from the survey.
pub fn added_and_undone(survey: Survey, name: Domain) -> Survey {
  proved require not survey.has_row(name) and can_start_row(name, survey.site)
  claim result == survey and result.variants.keys() == survey.variants.keys()

  var changed = survey
  changed.add_stroke(name)
  prove changed.count(name) == 1
  _ = changed.undo()
  prove changed.strokes == survey.strokes
  prove changed.variants.keys() == survey.variants.keys()
  prove changed.variants == survey.variants
  changed
}

pub proof fn every_listener_is_in_one_row(survey: Survey) {
  spec rows = [survey.site] + survey.variants.keys()
  claim every stroke in survey.strokes { rows.count(row => row == stroke) == 1 }
  claim rows.sum(row => survey.count(row)) == survey.strokes.size

  counts_add_up(rows, survey.strokes)
}

// This is an induction on the strokes. The last one adds 1 to just one row's count.
proof fn counts_add_up(rows: [Text], strokes: [Text]) {
  require every stroke in strokes { rows.count(row => row == stroke) == 1 }
  claim rows.sum(row => strokes.count(stroke => stroke == row)) == strokes.size

  if strokes.size > 0 {
    counts_add_up(rows, strokes[..strokes.size - 1])
    last_stroke_adds_to_its_rows(rows, strokes)
  }
}

proof fn last_stroke_adds_to_its_rows(rows: [Text], strokes: [Text]) {
  require strokes.size > 0

  spec last = strokes.size - 1
  claim rows.sum(row => strokes.count(stroke => stroke == row))
    == rows.sum(row => strokes[..last].count(stroke => stroke == row))
      + rows.count(row => row == strokes[last])

  if rows.size > 0 { last_stroke_adds_to_its_rows(rows[..rows.size - 1], strokes) }
}
