import json { Json }
import locale
import ./survey { Money }

// Each of these has two decimal places, as a price does.
pub table Currency | code: Str | label: Str {
  usd              | "USD"     | "US dollars"
  eur              | "EUR"     | "Euros"
  gbp              | "GBP"     | "Pounds sterling"
  aud              | "AUD"     | "Australian dollars"
  cad              | "CAD"     | "Canadian dollars"
  chf              | "CHF"     | "Swiss francs"
  inr              | "INR"     | "Indian rupees"
}

pub Currency is Json

// A whole amount has no decimals, so that it fits the form's narrow margin.
pub fn Currency.format(self, amount: Money) -> Text {
  locale.money(amount, @code, decimals: if amount.units % 100 == 0 { 0 } else { 2 })
}
