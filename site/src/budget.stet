// Finds the names that catch the most listeners for a yearly budget.
import ./ranking { Offer }
import ./survey { Money, Price }

pub type Basket {
  pub readonly offers: List<Offer> = [],
  pub readonly listeners: Int = 0,
  pub readonly cost: Money = 0,
}
  claim every offer in @offers { offer.price is not none }
  claim @listeners == @offers.sum(offer => offer.listeners)
  claim @cost == @offers.sum(offer => offer.price else 0)

// Returns none if the offer has no price, or would take the basket over the budget.
fn Basket.plus(self, offer: Offer, budget: Price) -> Basket? {
  cost = @cost + (try offer.price)
  if cost > budget { return none }
  Basket { offers: @offers + [offer], listeners: @listeners + offer.listeners, cost }
}

// Going down the ranking isn't enough, since a cheap name can leave too little for a popular one.
// So this keeps the cheapest basket for each number of listeners, and picks the largest number.
pub fn best_basket(offers: [Offer], budget: Price) -> Basket {
  claim result.cost <= budget
  claim every offer in result.offers { offers.has(offer) }

  var cheapest = Map<Int, Basket>()
  cheapest[0] = Basket {}
  for offer in offers {
    for basket in cheapest.values() {
      larger = basket.plus(offer, budget) else continue
      if cheapest.get(larger.listeners) is some(rival) and rival.cost <= larger.cost { continue }
      cheapest[larger.listeners] = larger
    }
  }

  cheapest.values().max_by(basket => basket.listeners) else panic("the empty basket always fits")
}
