// The form as plain text, for a message to whoever signs off the fees.
import ./currency { Currency }
import ./reach { Bill, Reach }
import ./survey { Survey }
import ./wording

pub fn write(survey: Survey, currency: Currency) -> Text {
  split = Reach.of(survey)
  bill = Bill.of(survey)
  var lines: List<Text> = [
    "How people spell {survey.site}",
    "",
    "{split.right} × {survey.site} (our name)",
  ]
  for name in survey.variants.keys().sorted_by(name => -survey.count(name)) {
    lines.push("{survey.count(name)} × {name} ({terms(survey, name, currency)})")
  }

  lines.extend(["", "Would reach the site: {wording.reached(split)} ({split.share()}%)."])
  if bill.names > 0 { lines.push(wording.bill(bill, split.caught, currency)) }
  lines.join("\n")
}

fn terms(survey: Survey, name: Str, currency: Currency) -> Text {
  yearly = survey.fee(name).map(fee => "{currency.format(fee)} a year") else "no price yet"
  match survey.variants[name].mark {
    :open => yearly
    :ticked => "ticked to buy, {yearly}"
    :ours => "already ours"
    :taken => "owned by someone else"
  }
}
