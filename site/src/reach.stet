// The figures at the foot of the form: who would reach the site, and what that costs.
import ./survey { Money, Survey }

// The listeners, split by where their spelling would take them.
pub data Reach { right: Size, ours: Size, caught: Size, lost: Size, taken: Size }

pub fn Reach.reached(self) -> Int { @right + @ours + @caught }
pub fn Reach.listeners(self) -> Int { @reached() + @lost + @taken }
pub fn Reach.reachable(self) -> Int { @listeners() - @taken }

// The percentage that the foot shows.
pub fn Reach.share(self) -> Int { percent(@reached(), @listeners()) }

// The percentage before the foot's arrow.
pub fn Reach.share_with_no_ticks(self) -> Int { percent(@right + @ours, @listeners()) }

pub fn Reach.of(survey: Survey) -> Reach {
  claim result.listeners() == survey.strokes.size
  claim result.right == survey.strokes.count(name => name == survey.site)
  claim result.ours == survey.strokes.count(name => survey.is_marked(name, :ours))
  claim result.caught == survey.strokes.count(name => survey.is_marked(name, :ticked))
  claim result.reached() == survey.strokes.count(name => reaches_site(survey, name))
  claim result.reached() <= survey.strokes.count(name => not survey.is_marked(name, :taken))
  claim result.taken == survey.strokes.count(name => survey.is_marked(name, :taken))

  var right = 0, ours = 0, caught = 0, lost = 0, taken = 0
  for at, name in survey.strokes {
    // The prover finds this by itself, but only after a long search.
    invariant right + ours + caught
      == survey.strokes[..at].count(done => reaches_site(survey, done))

    match survey.variants.get(name)?.mark {
      none => right += 1
      some(:ours) => ours += 1
      some(:ticked) => caught += 1
      some(:open) => lost += 1
      some(:taken) => taken += 1
    }
  }

  Reach { right, ours, caught, lost, taken }
}

pub spec fn reaches_site(survey: Survey, name: Str) -> Bool {
  name == survey.site or survey.is_marked(name, :ours) or survey.is_marked(name, :ticked)
}

pub proof fn a_taken_name_never_reaches_the_site(survey: Survey, name: Str) {
  claim if survey.is_marked(name, :taken) { not reaches_site(survey, name) }
}

pub proof fn a_name_of_ours_reaches_the_site_and_is_never_ticked(survey: Survey, name: Str) {
  require survey.is_marked(name, :ours)
  claim reaches_site(survey, name) and name != survey.site
  claim not survey.is_marked(name, :ticked) and not survey.is_marked(name, :taken)
}

// The ticked names. `total` leaves out the `unpriced` ones, so the page has to mention those.
pub data Bill { names: Size, unpriced: Size, total: Money }

pub fn Bill.of(survey: Survey) -> Bill {
  spec rows = survey.variants.entry_list()
  claim result.names == rows.count(row => row.value.mark == :ticked)
  claim result.unpriced
    == rows.count(row => row.value.mark == :ticked and survey.fee(row.key) is none)
  claim result.total
    == rows.sum(row => if row.value.mark == :ticked { survey.fee(row.key) else 0 } else { 0 })

  ticked = survey.variants.entry_list().filter(row => row.value.mark == :ticked)
  Bill {
    names: ticked.size,
    unpriced: ticked.count(row => survey.fee(row.key) is none),
    total: ticked.sum(row => survey.fee(row.key) else 0),
  }
}

// Rounds to the nearest percent, but keeps 0 for nobody and 100 for everybody.
pub fn percent(part: Int, whole: Int) -> Int {
  require 0 <= part <= whole
  claim 0 <= result <= 100
  claim (result == 0) == (part == 0)
  claim (result == 100) == (part == whole and whole > 0)
  claim if 1 < result < 99 { -whole <= 2 * (result * whole - part * 100) <= whole }

  // So 1 and 99 stand only for shares that are that small or that large.
  claim if result == 1 { part * 200 < whole * 3 }
  claim if result == 99 { part * 200 >= whole * 197 }

  if part == 0 { return 0 }
  if part == whole { return 100 }
  ((part * 200 + whole) / (whole * 2)).clamp(1, 99)
}
