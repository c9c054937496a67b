// Why no choice beats `best_basket`'s.
part of budget

// The basket has only offers from among the first `count`, and none of them twice.
spec fn is_drawn_from(basket: Basket, offers: [Offer], count: Int) -> Bool {
  (every offer in basket.offers {
    any at, other in offers { at < count and other == offer }
  }) and if has_no_repeats(offers) { has_no_repeats(basket.offers) }
}

// A basket that's been kept catches just this many listeners, for no more than this.
spec fn covers(cheapest: Map<Int, Basket>, listeners: Int, cents: Int) -> Bool {
  any size, basket in cheapest { size == listeners and basket.cost.units <= cents }
}

spec fn covers_with(
  cheapest: Map<Int, Basket>,
  basket: Basket,
  offer: Offer,
  budget: Price,
) -> Bool {
  if offer.fee is some(fee) and basket.cost.units + fee.units <= budget.units {
    covers(cheapest, basket.listeners + offer.listeners, basket.cost.units + fee.units)
  }
}

spec fn covers_every_choice(cheapest: Map<Int, Basket>, offers: [Offer], budget: Price) -> Bool {
  every names: List<Text> {
    if cents_for(offers, names) <= budget.units {
      covers(cheapest, caught_by(offers, names), cents_for(offers, names))
    }
  }
}

// A choice either leaves the next offer out, or adds it to a choice that was covered before.
proof fn one_more_offer(
  before: Map<Int, Basket>,
  after: Map<Int, Basket>,
  offers: [Offer],
  at: Int,
  budget: Price,
) {
  require 0 <= at < offers.size and covers_every_choice(before, offers[..at], budget)
  require every size, basket in before {
    basket.listeners == size
      and covers(after, size, basket.cost.units)
      and covers_with(after, basket, offers[at], budget)
  }

  claim covers_every_choice(after, offers[..at + 1], budget)
}
