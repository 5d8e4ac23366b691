// How the screens write amounts, days and the cost of waiting.
import locale
import time { Date }
import ../../share/booking { Progress }
import ../../share/currency { Currency }
import ../../share/hold { Confirmation, Money, Terms }
import ../../share/pricing { Step }
import ../../share/seating { Shortfall }
import ../../share/waiting { Cost }

// A whole amount is written without its cents. Nothing is rounded.
pub fn money(amount: Money, currency: Currency) -> Text {
  locale.money(amount, currency.code, decimals: if amount.units % 100 == 0 { 0 } else { 2 })
}

pub fn total(amount: Money?, currency: Currency) -> Text {
  money(amount else return "Can't be booked", currency)
}

// Gives "Wed, Mar 3", or "Mar 3, 2028" in another year.
pub fn day(date: Date, today: Date) -> Text {
  if date.year != today.year { return locale.date(date) }
  "{locale.date(date, :short_weekday)}, {locale.date(date, :month_and_day)}"
}

// Says how long is left until the end of `last_day`.
pub fn countdown(last_day: Date, today: Date) -> Text {
  if last_day < today { "Expired" } else { "Ends {how_soon(last_day, today)}" }
}

pub fn due(deadline: Date, today: Date) -> Text {
  if deadline < today { "Overdue" } else { "Due {how_soon(deadline, today)}" }
}

fn how_soon(date: Date, today: Date) -> Text {
  match time.days_between(today, date) {
    0 => "today"
    1 => "tomorrow"
    days => "in {days} days"
  }
}

pub fn days_of(step: Step, today: Date, departs: Date) -> Text {
  first = if step.first == today { "Today" } else { day(step.first, today) }
  if step.last == step.first { return first }
  if step.last == departs { "{first} onward" } else { "{first} to {day(step.last, today)}" }
}

// Says what becomes of a piece when its hold expires.
pub fn expiry(terms: Terms, currency: Currency) -> Text {
  if terms.fallback is not none {
    return "{terms.name}: {difference(waiting.rise(terms), currency)}"
  }

  if terms.is_essential { "{terms.name}: lost" } else { "{terms.name}: drops out" }
}

pub fn supplier(terms: Terms) -> Text {
  if terms.reference.is_blank() { terms.supplier } else { "{terms.supplier} · {terms.reference}" }
}

// Gives "10 × $600", and then the supplier's number if there is one.
pub fn confirmation(terms: Terms, given: Confirmation, currency: Currency) -> Text {
  price = "{terms.quantity} × {money(given.price, currency)}"
  if given.number.is_blank() { price } else { "{price}, number {given.number}" }
}

pub fn progress(so_far: Progress) -> Text {
  if so_far.is_booked() { "Booked" } else { "{so_far.confirmed} of {so_far.agreed} confirmed" }
}

pub fn shortfall(short: Shortfall) -> Text {
  "{short.seats.with_noun("seat", "seats")} for {short.travelers.with_noun("traveler", "travelers")}"
}

pub fn overrun(amount: Money, currency: Currency) -> Text {
  if amount == 0 { return "Nothing over or under" }
  "{money(amount.abs(), currency)} {if amount > 0 { "over" } else { "under" }}"
}

pub fn cost_of_waiting(cost: Cost, currency: Currency) -> Text {
  if not cost.lost.is_empty() { return "Loses {locale.list(cost.lost)}" }
  if cost.dropped.is_empty() {
    return if cost.extra == 0 { "No extra cost" } else { difference(cost.extra, currency) }
  }

  dropped = locale.list(cost.dropped)
  if cost.extra == 0 { return "Goes without {dropped}" }
  "Goes without {dropped}, and pays {difference(cost.extra, currency)} for the rest"
}

pub fn difference(amount: Money, currency: Currency) -> Text {
  if amount == 0 { return "same price" }
  "{money(amount.abs(), currency)} {if amount > 0 { "more" } else { "less" }}"
}
