// Parts B and C add up their own figures. This proves that the foot shows the same ones, once just
// those names are ticked. None of it runs in the page.
import ./budget { best_basket }
import ./ranking { Offer, has_totals, offers, steps }
import ./reach { Bill, Reach, reaches_site }
import ./survey { Money, Price, Survey }

pub proof fn the_foot_agrees_with_part_b(survey: Survey, line: Size, names: [Text]) {
  require line < steps(survey).size
  require names == steps(survey)[..line + 1].map(step => step.offer.name)

  spec shown = steps(survey)[line]
  claim foot_shows(with_ticks(survey, names), names.size, shown.percent_reached, shown.cost)

  spec listed = steps(survey).map(step => step.offer)
  permutation_distinct(listed, offers(survey), offer => offer.name)
  prove every offer in listed { offers(survey).has(offer) }
  ticks_give_the_totals(survey, listed[..line + 1], names, shown.percent_reached, shown.cost)
}

pub proof fn the_foot_agrees_with_part_c(survey: Survey, limit: Price) {
  claim if best_basket(offers(survey), limit) returns basket
      and basket.share(survey) returns share {
    foot_shows(with_ticks(survey, basket.names()), basket.offers.size, share, basket.cost)
  }

  if best_basket(offers(survey), limit) returns basket and basket.share(survey) returns share {
    listeners_add_up(survey, basket.offers)
    ticks_give_the_totals(survey, basket.offers, basket.names(), share, basket.cost)
  }
}

// Part B gives the most that can be reached as everyone but those who spelled a taken name.
pub proof fn no_ticks_pass_the_ceiling(survey: Survey, names: [Text]) {
  spec reached = Reach.of(with_ticks(survey, names)).reached()
  claim reached <= Reach.of(survey).reachable()
  claim if names == survey.variants.keys() { reached == Reach.of(survey).reachable() }

  spec ticked = with_ticks(survey, names)
  count_splits(
    survey.strokes,
    _ => true,
    name => survey.is_marked(name, :taken),
    name => not ticked.is_marked(name, :taken),
  )
  if names == survey.variants.keys() {
    count_same(
      ticked.strokes,
      name => reaches_site(ticked, name),
      name => not ticked.is_marked(name, :taken),
    )
  }
}

fn with_ticks(survey: Survey, names: [Text]) -> Survey {
  var ticked = survey
  ticked.tick_only(names)
  ticked
}

// A `cost` of none is shown as "?", and the foot then has to mention an unpriced name.
spec fn foot_shows(survey: Survey, ticks: Int, share: Int, cost: Money?) -> Bool {
  bill = Bill.of(survey)
  Reach.of(survey).share() == share
    and bill.names == ticks
    and (bill.unpriced > 0) == (cost is none)
    and if cost is some(fee) { bill.total == fee }
}

proof fn ticks_give_the_totals(
  survey: Survey,
  bought: [Offer],
  names: [Text],
  share: Int,
  cost: Money?,
) {
  require bought.all_distinct(offer => offer.name)
  require every offer in bought { offers(survey).has(offer) }
  require names == bought.map(offer => offer.name)
  require has_totals(survey, bought, share, cost)
  claim foot_shows(with_ticks(survey, names), names.size, share, cost)

  spec ticked = with_ticks(survey, names)
  listeners_add_up(ticked, bought)
  fees_add_up(ticked, bought)
  count_same(
    ticked.strokes,
    name => reaches_site(ticked, name),
    name => name == ticked.site or is_among(name, bought),
  )
  count_range(bought, offer => offer.price is none)
  prove Reach.of(ticked).reached()
    == survey.count(survey.site) + bought.sum(offer => offer.listeners)
  prove Reach.of(ticked).listeners() == survey.strokes.size
  prove Reach.of(ticked).share() == share
}

spec fn is_among(name: Str, bought: [Offer]) -> Bool {
  any offer in bought { offer.name == name }
}

// This is an induction on the offers, each of which brings listeners that no other does.
proof fn listeners_add_up(survey: Survey, bought: [Offer]) {
  require bought.all_distinct(offer => offer.name)
  require every offer in bought {
    offer.name != survey.site and offer.listeners == survey.count(offer.name)
  }

  claim survey.strokes.count(name => name == survey.site or is_among(name, bought))
    == survey.count(survey.site) + bought.sum(offer => offer.listeners)

  if bought.last() is some(last) {
    spec others = bought[..bought.size - 1]
    listeners_add_up(survey, others)
    count_splits(
      survey.strokes,
      name => name == survey.site or is_among(name, bought),
      name => name == survey.site or is_among(name, others),
      name => name == last.name,
    )
  }
}

proof fn count_splits(
  names: [Text],
  whole: fn(Text) -> Bool,
  one: fn(Text) -> Bool,
  other: fn(Text) -> Bool,
) {
  require every name in names { Int(whole(name)) == Int(one(name)) + Int(other(name)) }
  claim names.count(whole) == names.count(one) + names.count(other)
}

// The same induction, for any amount that's added up over rows.
proof fn rows_add_up(survey: Survey, bought: [Offer], amount: fn(Price?) -> Int) {
  require bought.all_distinct(offer => offer.name)
  require every offer in bought {
    survey.variants.get(offer.name) is some(row) and row.price == offer.price
  }

  spec rows = survey.variants.entry_list()
  claim rows.sum(row => if is_among(row.key, bought) { amount(row.value.price) } else { 0 })
    == bought.sum(offer => amount(offer.price))

  if bought.last() is some(last) and rows.find_where(row => row.key == last.name) is some(at) {
    spec others = bought[..bought.size - 1]
    rows_add_up(survey, others, amount)
    sum_differs_at(
      rows,
      at,
      row => if is_among(row.key, bought) { amount(row.value.price) } else { 0 },
      row => if is_among(row.key, others) { amount(row.value.price) } else { 0 },
    )
  }
}

proof fn fees_add_up(survey: Survey, bought: [Offer]) {
  require bought.all_distinct(offer => offer.name)
  require every offer in bought {
    survey.variants.get(offer.name) is some(row) and row.price == offer.price
  }

  require every name, row in survey.variants { (row.mark == :ticked) == is_among(name, bought) }
  claim Bill.of(survey).names == bought.size
  claim Bill.of(survey).unpriced == bought.count(offer => offer.price is none)
  claim Bill.of(survey).total == bought.sum(offer => offer.price else 0)

  rows_add_up(survey, bought, _ => 1)
  rows_add_up(survey, bought, price => Int(price is none))
  rows_add_up(survey, bought, price => (price else 0).units)
}
