// Puts the names that could be bought in order of value, with running totals.
import fields
import ./reach { percent }
import ./survey { Money, Price, Survey }

pub data Offer { name: Text, listeners: Size, price: Price? }

// The names that would bring someone to the site, and that nobody else owns.
pub fn offers(survey: Survey) -> List<Offer> {
  claim every offer in result { not survey.is_marked(offer.name, :taken) }
  claim every offer in result {
    offer.listeners == survey.count(offer.name) and offer.listeners > 0
  }

  claim every offer in result { offer.price == survey.variants.get(offer.name)?.price }

  var found = List<Offer>()
  for name, variant in survey.variants {
    listeners = survey.count(name)
    if variant.mark != :taken and listeners > 0 {
      found.push(Offer { name, listeners, price: variant.price })
    }
  }

  found
}

pub fn Offer.price_per_listener(self) -> Money? {
  @price.map(price => price.div(@listeners, :half_up))
}

// The cheaper listener comes first, and then the larger crowd. Names with no price go last.
fn is_better_value(one: Offer, other: Offer) -> Bool {
  if (one.price is none) != (other.price is none) { return other.price is none }
  if one.price is some(one_price) and other.price is some(other_price) {
    // Multiplying across compares the two rates without rounding them.
    (left, right) = (one_price * other.listeners, other_price * one.listeners)
    if left != right { return left < right }
  }

  one.listeners > other.listeners
}

// The totals are for buying this name and all those above it. `cost` is none if any has no price.
pub data Step { offer: Offer, percent_reached: Int, cost: Money? }
pub Step is fields.Fields

pub fn steps(survey: Survey) -> List<Step> {
  var ranked = offers(survey)
  ranked.sort_with(is_better_value)

  var found = List<Step>(), reached: Int = survey.count(survey.site), cost: Money? = 0
  for offer in ranked {
    reached += offer.listeners
    cost = if cost is some(so_far) and offer.price is some(price) { so_far + price } else { none }
    found.push(Step { offer, percent_reached: percent(reached, survey.strokes.size), cost })
  }

  found
}
