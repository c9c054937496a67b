// Puts the names that could be bought in order of value, with running totals.
import fields
import ./reach { percent }
import ./survey { Money, Price, Survey }

// `fee` is the name's own price, or else its ending's list price.
pub data Offer { name: Text, listeners: Size, fee: Price? }

// The names that would bring someone to the site, and that nobody owns yet.
pub fn offers(survey: Survey) -> List<Offer> {
  claim result.all_distinct(offer => offer.name)
  claim every name, variant in survey.variants {
    if variant.mark is :open | :ticked and survey.strokes.has(name) {
      any offer in result { offer.name == name }
    }
  }

  claim every offer in result { survey.variants.has(offer.name) }
  claim every offer in result { not survey.is_marked(offer.name, :taken) }
  claim every offer in result { not survey.is_marked(offer.name, :ours) }
  claim every offer in result {
    offer.listeners == survey.count(offer.name) and offer.listeners > 0
  }

  claim every offer in result { offer.fee == survey.fee(offer.name) }

  var found = List<Offer>()
  for name, variant in survey.variants {
    listeners = survey.count(name)
    if not variant.mark.has_owner and listeners > 0 {
      found.push(Offer { name, listeners, fee: survey.fee(name) })
    }
  }

  found
}

pub fn Offer.fee_per_listener(self) -> Money? {
  claim (result is none) == (@fee is none)
  claim if result is some(each_one) and @fee is some(fee) {
    -@listeners < 2 * (each_one.units * @listeners - fee.units) <= @listeners
  }

  @fee.map(fee => fee.div(@listeners, :half_up))
}

// The cheaper listener comes first, and then the larger crowd. Names with no fee go last.
fn is_better_value(one: Offer, other: Offer) -> Bool {
  claim result == not may_come_before(other, one)
  claim never panics

  if (one.fee is none) != (other.fee is none) { return other.fee is none }
  if one.fee is some(one_fee) and other.fee is some(other_fee) {
    // Multiplying across compares the two rates without rounding them.
    left = i128(one_fee.units) * other.listeners
    right = i128(other_fee.units) * one.listeners
    if left != right { return left < right }
  }

  one.listeners > other.listeners
}

// The totals are for buying this name and all those above it. `cost` is none if any has no fee.
pub data Step { offer: Offer, percent_reached: Int, cost: Money? }
pub Step is fields.Fields

pub fn steps(survey: Survey) -> List<Step> {
  spec listed = result.map(step => step.offer)
  claim is_permutation(listed, offers(survey))
  claim every later in 0..listed.size {
    every earlier in 0..later { may_come_before(listed[earlier], listed[later]) }
  }

  claim every line, step in result {
    has_totals(survey, listed[..line + 1], step.percent_reached, step.cost)
  }

  var ranked = offers(survey)
  proof value_is_an_order(ranked)
  ranked.sort_with(is_better_value)

  var found = List<Step>(), reached: Int = survey.already_reached(), cost: Money? = 0
  for at, offer in ranked {
    invariant found.map(step => step.offer) == ranked[..at]
    invariant reached == survey.already_reached() + ranked[..at].sum(done => done.listeners)
    invariant (cost is none) == ranked[..at].any(done => done.fee is none)
    invariant if cost is some(total) { total == ranked[..at].sum(done => done.fee else 0) }
    invariant every line, step in found {
      has_totals(survey, ranked[..line + 1], step.percent_reached, step.cost)
    }

    reached += offer.listeners
    cost = if cost is some(so_far) and offer.fee is some(fee) { so_far + fee } else { none }
    found.push(Step { offer, percent_reached: percent(reached, survey.strokes.size), cost })
  }

  found
}

// The share and the fee that these offers add up to. agreement.stet ties them to the foot's.
pub spec fn has_totals(survey: Survey, bought: [Offer], share: Int, cost: Money?) -> Bool {
  reached = survey.already_reached() + bought.sum(offer => offer.listeners)
  0 <= reached <= survey.strokes.size
    and share == percent(reached, survey.strokes.size)
    and (cost is none) == bought.any(offer => offer.fee is none)
    and if cost is some(total) { total == bought.sum(offer => offer.fee else 0) }
}

spec fn may_come_before(upper: Offer, lower: Offer) -> Bool {
  match (upper.fee, lower.fee) {
    (some(upper_fee), some(lower_fee)) => {
      saving = lower_fee.units * upper.listeners - upper_fee.units * lower.listeners
      saving > 0 or (saving == 0 and upper.listeners >= lower.listeners)
    }
    (some(_), none) => true
    (none, some(_)) => false
    (none, none) => upper.listeners >= lower.listeners
  }
}

// A sort is only in order if its comparison is consistent.
proof fn value_is_an_order(listed: [Offer]) {
  require every offer in listed { offer.listeners > 0 }
  claim is_strict_weak_order(listed, is_better_value)
}
