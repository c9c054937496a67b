// Why adding up offers gives the same figures as counting strokes and ticked rows.
part of agreement

proof fn ticks_give_the_totals(
  survey: Survey,
  bought: [Offer],
  names: [Text],
  share: Int,
  cost: Money?,
) {
  require bought.all_distinct(offer => offer.name)
  require every offer in bought { offers(survey).has(offer) }
  require names == bought.map(offer => offer.name)
  require has_totals(survey, bought, share, cost)
  claim foot_shows(with_ticks(survey, names), names.size, share, cost)

  spec ticked = with_ticks(survey, names)
  listeners_add_up(ticked, bought)
  fees_add_up(ticked, bought)
  count_same(
    ticked.strokes,
    name => reaches_site(ticked, name),
    name => name == ticked.site or ticked.is_marked(name, :ours) or is_among(name, bought),
  )
  count_same(
    survey.strokes,
    name => name == survey.site or survey.is_marked(name, :ours),
    name => name == ticked.site or ticked.is_marked(name, :ours),
  )
  prove ticked.already_reached() == survey.already_reached()
  count_range(bought, offer => offer.fee is none)
  prove Reach.of(ticked).reached()
    == survey.already_reached() + bought.sum(offer => offer.listeners)
  prove Reach.of(ticked).listeners() == survey.strokes.size
  prove Reach.of(ticked).share() == share
}

spec fn is_among(name: Str, bought: [Offer]) -> Bool {
  any offer in bought { offer.name == name }
}

// This is an induction on the offers, each of which brings listeners that no other does.
proof fn listeners_add_up(survey: Survey, bought: [Offer]) {
  require bought.all_distinct(offer => offer.name)
  require every offer in bought {
    offer.name != survey.site
      and not survey.is_marked(offer.name, :ours)
      and offer.listeners == survey.count(offer.name)
  }

  claim survey.strokes.count(
    name => name == survey.site or survey.is_marked(name, :ours) or is_among(name, bought)
  ) == survey.already_reached() + bought.sum(offer => offer.listeners)

  if bought.last() is some(last) {
    spec others = bought[..bought.size - 1]
    listeners_add_up(survey, others)
    count_splits(
      survey.strokes,
      name => name == survey.site or survey.is_marked(name, :ours) or is_among(name, bought),
      name => name == survey.site or survey.is_marked(name, :ours) or is_among(name, others),
      name => name == last.name,
    )
  }
}

proof fn count_splits(
  names: [Text],
  whole: fn(Text) -> Bool,
  one: fn(Text) -> Bool,
  other: fn(Text) -> Bool,
) {
  require every name in names { Int(whole(name)) == Int(one(name)) + Int(other(name)) }
  claim names.count(whole) == names.count(one) + names.count(other)
}

// The same induction, for any amount that's added up over rows.
proof fn rows_add_up(survey: Survey, bought: [Offer], amount: fn(Price?) -> Int) {
  require bought.all_distinct(offer => offer.name)
  require every offer in bought {
    survey.variants.has(offer.name) and survey.fee(offer.name) == offer.fee
  }

  spec rows = survey.variants.entry_list()
  claim rows.sum(row => if is_among(row.key, bought) { amount(survey.fee(row.key)) } else { 0 })
    == bought.sum(offer => amount(offer.fee))

  if bought.last() is some(last) and rows.find_where(row => row.key == last.name) is some(at) {
    spec others = bought[..bought.size - 1]
    rows_add_up(survey, others, amount)
    sum_differs_at(
      rows,
      at,
      row => if is_among(row.key, bought) { amount(survey.fee(row.key)) } else { 0 },
      row => if is_among(row.key, others) { amount(survey.fee(row.key)) } else { 0 },
    )
  }
}

proof fn fees_add_up(survey: Survey, bought: [Offer]) {
  require bought.all_distinct(offer => offer.name)
  require every offer in bought {
    survey.variants.has(offer.name) and survey.fee(offer.name) == offer.fee
  }

  require every name, row in survey.variants { (row.mark == :ticked) == is_among(name, bought) }
  claim Bill.of(survey).names == bought.size
  claim Bill.of(survey).unpriced == bought.count(offer => offer.fee is none)
  claim Bill.of(survey).total == bought.sum(offer => offer.fee else 0)

  rows_add_up(survey, bought, _ => 1)
  rows_add_up(survey, bought, fee => Int(fee is none))
  rows_add_up(survey, bought, fee => (fee else 0).units)
}
