// The currencies that an agency can quote in. Prices have two decimal places, as all of these do.
pub table Currency | code: Str | label: Str {
  usd              | "USD"     | "US dollar"
  eur              | "EUR"     | "Euro"
  gbp              | "GBP"     | "Pound sterling"
  aud              | "AUD"     | "Australian dollar"
  brl              | "BRL"     | "Brazilian real"
  cad              | "CAD"     | "Canadian dollar"
  chf              | "CHF"     | "Swiss franc"
  inr              | "INR"     | "Indian rupee"
  mxn              | "MXN"     | "Mexican peso"
  nzd              | "NZD"     | "New Zealand dollar"
  sgd              | "SGD"     | "Singapore dollar"
  zar              | "ZAR"     | "South African rand"
}
