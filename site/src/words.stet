// How the screens write amounts and days.
import locale
import time { Date }
import ../../share/currency { Currency }
import ../../share/hold { Money }

// A whole amount is written without its cents. Nothing is rounded.
pub fn money(amount: Money, currency: Currency) -> Text {
  locale.money(amount, currency.code, decimals: if amount.units % 100 == 0 { 0 } else { 2 })
}

// Gives "Wed, Mar 3", or "Mar 3, 2028" in another year.
pub fn day(date: Date, today: Date) -> Text {
  if date.year != today.year { return locale.date(date) }
  "{locale.date(date, :short_weekday)}, {locale.date(date, :month_and_day)}"
}

// Says how long is left until the end of `last_day`.
pub fn countdown(last_day: Date, today: Date) -> Text {
  match time.days_between(today, last_day) {
    0 => "Ends today"
    1 => "Ends tomorrow"
    days if days < 0 => "Expired"
    days => "Ends in {days} days"
  }
}
