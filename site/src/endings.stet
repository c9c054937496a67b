// Which endings have a line in the price list, and in what order.
import locale
import ./domain { ending }
import ./survey { Survey }

// The site's comes first, and the rest are in the reader's alphabetical order.
pub fn listed(survey: Survey) -> List<Text> {
  claim result.size > 0 and result[0] == ending(survey.site)
  claim result.all_distinct(line => line)
  claim every name, _ in survey.variants { result.has(ending(name)) }
  claim every priced, _ in survey.list_prices { result.has(priced) }
  claim every line in result {
    line == ending(survey.site)
      or survey.list_prices.has(line)
      or any name, _ in survey.variants { ending(name) == line }
  }

  first: Text = ending(survey.site)
  var others = survey.list_prices.keys().filter(priced => priced != first)
  for name, _ in survey.variants {
    line: Text = ending(name)
    if line != first and not others.has(line) { others.push(line) }
  }

  locale.sort_by(edit others, line => line)
  [first] + others
}
