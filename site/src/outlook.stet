// What lies ahead for an open trip. Several screens say these things, and have to agree.
import locale
import time { Date }
import ../../share/call_back { Clash }
import ../../share/hold { Money }
import ../../share/offer { Offer }
import ../../share/pricing
import ../../share/waiting
import ../../src/trips { ShownTrip }
import ./words

// The total that the server would accept on this day.
pub fn total_on(trip: ShownTrip, day: Date) -> Money? {
  Offer.on(day, trip.plan, trip.holds)?.total
}

pub fn deadline(trip: ShownTrip) -> Date? { offer.deadline(trip.today, trip.plan, trip.holds) }

pub fn clash(trip: ShownTrip, day: Date) -> Clash? {
  call_back.clash(trip.today, trip.plan, trip.holds, day)
}

pub fn cost_of_waiting(trip: ShownTrip, until: Date) -> Text {
  if until > trip.plan.departs { return "That's after the departure date" }
  words.cost_of_waiting(waiting.cost(trip.holds, trip.today, until), trip.currency)
}

// Says why a trip can't be booked today, and what would mend that. It's none if it can be.
pub fn obstacle(trip: ShownTrip) -> Text? {
  if trip.plan.departs < trip.today { return "Its departure date has passed." }
  if trip.holds.is_empty() { return "It has no holds yet." }
  if pricing.total(trip.holds, trip.today) is not none { return none }

  lost = trip.holds.filter(hold => hold.standing(trip.today) is :lost)
  if lost.is_empty() { return "All of its pieces have dropped out." }
  "{locale.list(lost.map(hold => hold.terms.name))} expired with no fallback price."
}
