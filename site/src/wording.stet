// The totals, put into words.
import ./currency { Currency }
import ./reach { Bill, Reach, percent }

pub fn listeners(count: Int) -> Text { count.with_noun("listener", "listeners") }

pub fn reached(split: Reach) -> Text {
  if split.listeners() == 0 { return "Nobody asked yet" }
  "{split.reached()} of {listeners(split.listeners())}"
}

// A name with no price isn't free, so the total is never given as if it covered one.
pub fn bill(ticked: Bill, caught: Int, currency: Currency) -> Text {
  if ticked.names == 0 { return "Tick a misspelling to see what buying it adds." }

  gain = "{ticked.names.with_noun("tick catches", "ticks catch")} {caught} more"
  cost = "{currency.format(ticked.total)} a year"
  if ticked.unpriced == 0 { return "{gain} for {cost}." }
  if ticked.unpriced == ticked.names { return "{gain}, with no price yet." }
  "{gain} for {cost}, plus {ticked.unpriced} unpriced."
}

pub fn ceiling(split: Reach) -> Text {
  most = percent(split.reachable(), split.listeners())
  who = listeners(split.taken)
  "{who} spelled a name that someone else owns, so the most you can reach is {most}%."
}
