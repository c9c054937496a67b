// A survey as it's saved, and the rules for replacing it.
import json { Json }
import ./admission { Registrable }
import ./currency { Currency }
import ./survey { Survey }

pub data Sheet {
  survey: Survey,
  currency: Currency = :usd,
  is_sample: Bool = false,
  // Drawn at random for each start. The sample has none, and nor has what an older page saved.
  start_id: Text? = none,
}

pub Sheet is Json

// What tells one survey from the next. Only starting over changes it.
pub data Identity { start_id: Text?, site: Text, currency: Currency, is_sample: Bool }

pub fn Sheet.identity(self) -> Identity {
  Identity { start_id: @start_id, site: @survey.site, currency: @currency, is_sample: @is_sample }
}

// `agreed` is the survey that got a yes. Returns false if any other work would be lost.
pub fn Sheet.start_over(
  edit self,
  site: Registrable,
  prices_in: Currency,
  start_id: Text,
  agreed: Sheet?,
) -> Bool {
  require start_id != @start_id

  spec was_blank = (old @survey).strokes.size == 0
    and (old @survey).variants.size == 0
    and (old @survey).list_prices.size == 0
  claim result == (was_blank or old @is_sample or agreed == old self)
  claim if result { @identity() != old @identity() }
  claim if result {
    @survey.site == site
      and @survey.strokes.size == 0
      and @survey.variants.size == 0
      and @survey.list_prices.size == 0
      and @currency == prices_in
      and not @is_sample
  } else {
    identical(self, old self)
  }

  if not @is_sample and not @survey.is_blank() and agreed != self { return false }
  self = Sheet { survey: Survey(site), currency: prices_in, start_id }
  true
}
