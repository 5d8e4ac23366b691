// The figures at the top of an open trip, or else why it can't be booked.
import locale
import ../../share/pricing
import ../../share/waiting
import ../../src/trips { ShownTrip }
import ./words

pub view TripFigures(trip: ShownTrip) {
  total = pricing.total(trip.holds, trip.today) else return
  each_traveler = total.div(trip.plan.travelers, :half_up)

  <dl class="stats">
    <div>
      <dt>"Total today"</dt>
      <dd>{words.money(total, trip.currency)}</dd>
      <dd>"{words.money(each_traveler, trip.currency)} a traveler"</dd>
    </div>
    if pricing.next_expiry(trip.holds, trip.today) is some(expiry) {
      after = pricing.day_after(expiry) else expiry
      <div>
        <dt>"Answer needed by"</dt>
        <dd>{words.day(expiry, trip.today)}</dd>
        <dd class.danger={expiry == trip.today}>{words.countdown(expiry, trip.today)}</dd>
      </div>
      <div>
        <dt>"The day after"</dt>
        <dd>{words.total(pricing.total(trip.holds, after), trip.currency)}</dd>
        <dd>{words.cost_of_waiting(waiting.cost(trip.holds, trip.today, after), trip.currency)}</dd>
      </div>
    } else {
      <div>
        <dt>"Answer needed by"</dt>
        <dd>"No deadline"</dd>
        <dd>"Every hold has expired, so these are fallback prices"</dd>
      </div>
    }
  </dl>
}

// Says why a trip can't be booked today, and what would mend that. It's none if it can be.
pub fn obstacle(trip: ShownTrip) -> Text? {
  if trip.plan.departs < trip.today { return "Its departure date has passed." }
  if trip.holds.is_empty() { return "It has no holds yet." }
  if pricing.total(trip.holds, trip.today) is not none { return none }

  lost = trip.holds.filter(hold => hold.terms.standing(trip.today) is :lost)
  if lost.is_empty() { return "All of its pieces have dropped out." }
  "{locale.list(lost.map(hold => hold.terms.name))} expired with no fallback price."
}
