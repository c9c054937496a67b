// What's kept in the browser. Other files read it here, and change it only through these functions.
import json { Json }
import storage
import ./domain { Domain }
import ./sample
import ./survey { Survey }

data Saved { survey: Survey, is_sample: Bool = false }
Saved is Json

// A walk round the office is hard to repeat, so it's kept where a killed browser won't lose it.
live slot =
  storage.slot("tally", Saved { survey: sample.filled_in(), is_sample: true }, area: :unsent)

pub live form = @slot.value.survey

pub fn add_stroke(name: Domain) { @slot.change(it => it.survey.add_stroke(name)) }
