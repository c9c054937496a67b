// Finds the names that catch the most listeners for a yearly budget.
import ./ranking { Offer }
import ./reach { percent }
import ./survey { Money, Price, Survey }

part proofs/budget

pub type Basket {
  pub readonly offers: List<Offer> = [],
  pub readonly listeners: Int = 0,
  pub readonly cost: Money = 0,
}
  claim every offer in @offers { offer.fee is not none }
  claim @listeners == @offers.sum(offer => offer.listeners)
  claim @cost == @offers.sum(offer => offer.fee else 0)

pub fn Basket.names(self) -> List<Text> { @offers.map(offer => offer.name) }

// The percentage that would reach the site with these names ticked, and no others.
pub fn Basket.share(self, survey: Survey) -> Int {
  percent(survey.already_reached() + @listeners, survey.strokes.size)
}

// Returns none if the offer has no fee, or would take the basket over the budget.
fn Basket.plus(self, offer: Offer, budget: Price) -> Basket? {
  cost = @cost + (try offer.fee)
  if cost > budget { return none }
  Basket { offers: @offers + [offer], listeners: @listeners + offer.listeners, cost }
}

// Going down the ranking isn't enough, since a cheap name can leave too little for a popular one.
// So this keeps the cheapest basket for each number of listeners, and picks the largest number.
pub fn best_basket(offers: [Offer], budget: Price) -> Basket {
  claim result.cost <= budget
  claim every offer in result.offers { offers.has(offer) }
  claim if has_no_repeats(offers) { has_no_repeats(result.offers) }

  // No choice within the budget catches more, or as many for less.
  claim every names: List<Text> {
    if cents_for(offers, names) <= budget.units {
      caught_by(offers, names) < result.listeners
        or (caught_by(offers, names) == result.listeners
          and cents_for(offers, names) >= result.cost.units)
    }
  }

  var cheapest = Map<Int, Basket>()
  cheapest[0] = Basket {}
  for at, offer in offers {
    invariant every size, basket in cheapest { basket.listeners == size and basket.cost <= budget }
    invariant every _, basket in cheapest { is_drawn_from(basket, offers, at) }
    invariant covers_every_choice(cheapest, offers[..at], budget)

    spec before = cheapest
    baskets = cheapest.values()
    for tried, basket in baskets {
      invariant every size, kept in cheapest { kept.listeners == size and kept.cost <= budget }
      invariant every _, kept in cheapest { is_drawn_from(kept, offers, at + 1) }
      invariant every size, kept in before { covers(cheapest, size, kept.cost.units) }
      invariant every smaller in baskets[..tried] { covers_with(cheapest, smaller, offer, budget) }

      larger = basket.plus(offer, budget) else continue
      if cheapest.get(larger.listeners) is some(rival) and rival.cost <= larger.cost { continue }
      cheapest[larger.listeners] = larger
    }

    proof one_more_offer(before, cheapest, offers, at, budget)
  }

  cheapest.values().max_by(basket => basket.listeners) else panic("the empty basket always fits")
}

spec fn has_no_repeats(offers: [Offer]) -> Bool { offers.all_distinct(offer => offer.name) }

// What buying these names would catch, and what it would cost. One with no fee can't be bought.
spec fn caught_by(offers: [Offer], names: [Text]) -> Int {
  offers.sum(offer => if names.has(offer.name) and offer.fee is not none {
    offer.listeners
  } else {
    0
  })
}

spec fn cents_for(offers: [Offer], names: [Text]) -> Int {
  offers.sum(offer => if names.has(offer.name) and offer.fee is some(fee) { fee.units } else { 0 })
}
