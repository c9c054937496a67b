fn offer_of(listeners: Size, cents: u16?) -> Offer {
  Offer {
    name: "acme.com",
    listeners,
    fee: if cents is some(units) { Money.units(units) } else { none },
  }
}

// Tries every choice of names, and gives the most listeners and the least that they can cost.
fn by_brute_force(offers: [Offer], budget: Money) -> (Int, Money) {
  first = offers.first() else return (0, 0)
  without = by_brute_force(offers[1..], budget)
  fee = first.fee else return without
  if fee > budget { return without }

  rest = by_brute_force(offers[1..], budget - fee)
  (listeners, cost) = (rest.0 + first.listeners, rest.1 + fee)
  if (listeners, without.1) > (without.0, cost) { (listeners, cost) } else { without }
}

test "the best value isn't always in the best basket" {
  offers = [offer_of(2, 100), offer_of(9, 1000), offer_of(50, none)]
  expect best_basket(offers, 10).offers == [offers[1]]
  expect best_basket(offers, 9.99).offers == [offers[0]]
  expect best_basket(offers, 0.99).offers.is_empty()
}

test "no choice of names beats the best basket" (drawn: List<(u8, u8?)>, cents: u16) {
  offers = drawn[..min(drawn.size, 10)].map(
    ((count, fee)) => offer_of(count % 6 + 1, fee.map(units => u16(units)))
  )
  budget: Price = Money.units(cents % 800)
  basket = best_basket(offers, budget)
  expect (basket.listeners, basket.cost) == by_brute_force(offers, budget)
}
