// Parts B and C add up their own figures. This proves that the foot shows the same ones, once just
// those names are ticked. None of it runs in the page.
import ./budget { best_basket }
import ./ranking { Offer, has_totals, offers, steps }
import ./reach { Bill, Reach, reaches_site }
import ./survey { Money, Price, Survey }

part proofs/agreement

pub proof fn the_foot_agrees_with_part_b(survey: Survey, line: Size, names: [Text]) {
  require line < steps(survey).size
  require names == steps(survey)[..line + 1].map(step => step.offer.name)

  spec shown = steps(survey)[line]
  claim foot_shows(with_ticks(survey, names), names.size, shown.percent_reached, shown.cost)

  spec listed = steps(survey).map(step => step.offer)
  ticks_give_the_totals(survey, listed[..line + 1], names, shown.percent_reached, shown.cost)
}

pub proof fn the_foot_agrees_with_part_c(survey: Survey, limit: Price) {
  claim if best_basket(offers(survey), limit) returns basket
      and basket.share(survey) returns share {
    foot_shows(with_ticks(survey, basket.names()), basket.offers.size, share, basket.cost)
  }

  if best_basket(offers(survey), limit) returns basket and basket.share(survey) returns share {
    ticks_give_the_totals(survey, basket.offers, basket.names(), share, basket.cost)
  }
}

// Nobody is advised to pay for a name that they have, or that they can't have.
pub proof fn a_name_with_an_owner_is_never_advised(survey: Survey, name: Text, limit: Price) {
  require survey.is_marked(name, :ours) or survey.is_marked(name, :taken)
  claim if steps(survey) returns lines {
    every step in lines { step.offer.name != name }
  }

  claim if best_basket(offers(survey), limit) returns basket { not basket.names().has(name) }
}

// The share before the foot's arrow is the one that it would show with nothing ticked.
pub proof fn the_arrow_starts_from_no_ticks(survey: Survey) {
  claim Reach.of(survey).share_with_no_ticks() == Reach.of(with_ticks(survey, [])).share()

  spec unticked = with_ticks(survey, [])
  count_splits(
    survey.strokes,
    name => reaches_site(unticked, name),
    name => name == survey.site,
    name => survey.is_marked(name, :ours),
  )
}

// Part B gives the most that can be reached as everyone but those who spelled a taken name.
pub proof fn no_ticks_pass_the_ceiling(survey: Survey, names: [Text]) {
  spec reached = Reach.of(with_ticks(survey, names)).reached()
  claim reached <= Reach.of(survey).reachable()
  claim if names == survey.variants.keys() { reached == Reach.of(survey).reachable() }

  spec ticked = with_ticks(survey, names)
  count_splits(
    survey.strokes,
    _ => true,
    name => survey.is_marked(name, :taken),
    name => not ticked.is_marked(name, :taken),
  )
  if names == survey.variants.keys() {
    count_same(
      ticked.strokes,
      name => reaches_site(ticked, name),
      name => not ticked.is_marked(name, :taken),
    )
  }
}

fn with_ticks(survey: Survey, names: [Text]) -> Survey {
  var ticked = survey
  ticked.tick_only(names)
  ticked
}

// A `cost` of none is shown as "?", and the foot then has to mention an unpriced name.
spec fn foot_shows(survey: Survey, ticks: Int, share: Int, cost: Money?) -> Bool {
  bill = Bill.of(survey)
  Reach.of(survey).share() == share
    and bill.names == ticks
    and (bill.unpriced > 0) == (cost is none)
    and if cost is some(total) { bill.total == total }
}
