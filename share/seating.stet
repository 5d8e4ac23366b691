// Whether a trip's flights have a seat for every traveler.
import time { Date }
import ./booking
import ./hold { Hold }
import ./offer { Offer, Status, line_for }
import ./plan { Plan }

pub data Shortfall { seats: Int, travelers: Int }

// It goes by today's offer while the trip is open, and by what was agreed once it's accepted.
pub fn shortfall(plan: Plan, holds: [Hold], status: Status, today: Date) -> Shortfall? {
  spec is_for_sale = status is not :open or Offer.on(today, plan, holds) is not none
  spec seats = holds.sum(hold => seats_sold(hold, status, today))
  claim (result is not none) == (is_for_sale and 0 < seats < plan.travelers)
  claim if result is some(short) { short.seats == seats and short.travelers == plan.travelers }

  // Whatever the rule above says, a group that has agreed to a flight is warned, unless the trip
  // has at least as many seats as travelers.
  claim if result is none and any hold in holds {
    hold.terms.kind is :flight and booking.agreed_price(hold, status) is not none
  } {
    plan.travelers
      <= holds.sum(hold => if hold.terms.kind is :flight { hold.terms.quantity } else { 0 })
  }

  if status is :open and Offer.on(today, plan, holds) is none { return none }
  flights = holds.filter(hold => {
    price = if status is :open { hold.price_on(today) } else { booking.agreed_price(hold, status) }
    hold.terms.kind is :flight and price is not none
  })

  held = flights.sum(hold => Int(hold.terms.quantity))
  if flights.is_empty() or held >= plan.travelers { return none }
  Shortfall { seats: held, travelers: plan.travelers }
}

// A flight counts if it has a line in today's offer, or had one in the offer that was accepted.
spec fn seats_sold(hold: Hold, status: Status, today: Date) -> Int {
  if hold.terms.kind is not :flight { return 0 }
  match status {
    :open => line_for(hold, today)?.quantity else 0
    :accepted(_, day) => line_for(hold.as_answered(), day)?.quantity else 0
    :declined(_) => 0
  }
}
