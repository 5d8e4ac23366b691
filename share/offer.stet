// What a customer says yes to.
import time { Date }
import ./hold { Hold, Money, Price }
import ./plan { Count, Plan }
import ./pricing

pub data Line { name: Text, supplier: Text, quantity: Count, price: Price }

pub fn Line.cost(self) -> Money { Money.units(@price.units * @quantity) }

// This has all that the customer's answer depends on. It leaves out what can change harmlessly,
// such as a hold's date or its reference.
pub data Offer {
  destination: Text,
  departs: Date,
  travelers: Count,
  lines: List<Line>,
  total: Money,
}

// Returns none if the trip can't be booked on this day.
pub fn Offer.on(day: Date, plan: Plan, holds: [Hold]) -> Offer? {
  claim result?.total == if day <= plan.departs { pricing.total(holds, day) } else { none }
  claim if result is some(offer) { offer.lines.sum(line => line.cost()) == offer.total }

  // It's an offer of this trip, with each piece that can still be had and no other.
  claim if result is some(offer) {
    offer.destination == plan.destination
      and offer.departs == plan.departs
      and offer.travelers == plan.travelers
      and offer.lines == holds.filter_map(hold => line_for(hold, day))
  }

  // Whatever the rules above say, a group is never offered a trip without something that it needs.
  claim if result is some(offer) {
    every hold in holds {
      if hold.terms.is_essential {
        any line in offer.lines {
          line.name == hold.terms.name and line.quantity == hold.terms.quantity
        }
      }
    }
  }

  if day > plan.departs { return none }
  Offer {
    destination: plan.destination,
    departs: plan.departs,
    travelers: plan.travelers,
    lines: lines_on(day, holds),
    total: try pricing.total(holds, day),
  }
}

// An offer depends on nothing about a hold but its terms, and what its supplier has been told.
pub proof fn same_offer(day: Date, plan: Plan, holds: [Hold], others: [Hold]) {
  require holds.size == others.size
  require every i in 0..holds.size {
    holds[i].terms == others[i].terms and holds[i].told == others[i].told
  }

  claim if Offer.on(day, plan, holds) returns first and Offer.on(day, plan, others) returns second {
    first == second
  }

  prove every i in 0..holds.size { line_for(holds[i], day) == line_for(others[i], day) }
  prove holds.filter_map(hold => line_for(hold, day))
    == others.filter_map(hold => line_for(hold, day))
  prove every i in 0..holds.size { holds[i].cost_on(day) == others[i].cost_on(day) }
  prove holds.sum(hold => hold.cost_on(day)) == others.sum(hold => hold.cost_on(day))
}

// What an offer has to say of a piece. This is written from the brief, and shares no code with
// `lines_on`.
pub spec fn line_for(hold: Hold, day: Date) -> Line? {
  terms = hold.terms
  price = if hold.told.confirmation is some(confirmation) {
    confirmation.price
  } else if hold.told.released_on is none and day <= terms.held_until {
    terms.price
  } else {
    try terms.fallback
  }

  Line { name: terms.name, supplier: terms.supplier, quantity: terms.quantity, price }
}

fn lines_on(day: Date, holds: [Hold]) -> List<Line> {
  claim result == holds.filter_map(hold => line_for(hold, day))
  claim result.sum(line => line.cost()) == holds.sum(hold => hold.cost_on(day))

  var lines = List<Line>()
  for i, hold in holds {
    invariant lines.sum(line => line.cost()) == holds[..i].sum(it => it.cost_on(day))

    terms = hold.terms
    price = hold.price_on(day) else continue
    lines.push(Line { name: terms.name, supplier: terms.supplier, quantity: terms.quantity, price })
  }

  lines
}

// The last day at today's price: the next expiry or the departure, whichever comes first. It's none
// if the group has left, or if the trip can't be booked and has no hold running.
pub fn deadline(today: Date, plan: Plan, holds: [Hold]) -> Date? {
  claim result
    == if today <= plan.departs and pricing.next_expiry(holds, today) is some(expiry) {
      some(min(expiry, plan.departs))
    } else {
      Offer.on(today, plan, holds)?.departs
    }

  // Whatever the rule above says, a call that's made by the deadline is never too late: no piece
  // has changed its price by then, and the group hasn't left.
  claim if result is some(last) {
    today <= last <= plan.departs and every hold in holds {
      every day: Date {
        if today <= day <= last { hold.price_on(day) == hold.price_on(today) }
      }
    }
  }

  // Nor does a sale lapse with no warning: a trip that can be booked today has a deadline.
  claim if Offer.on(today, plan, holds) is not none { result is not none }

  if plan.departs < today { return none }
  if pricing.next_expiry(holds, today) is some(expiry) { return min(expiry, plan.departs) }
  if pricing.total(holds, today) is none { none } else { plan.departs }
}

// A trip is open until its customer has said yes or no.
pub type Status = open | accepted(offer: Offer, day: Date) | declined(day: Date)

// The day of the customer's answer, if they've given one.
pub fn Status.answered_on(self) -> Date? {
  match self {
    :open => none
    :accepted(_, day) | :declined(day) => day
  }
}

// What a Reopen takes back. `reopenings` tells it from an earlier answer that looks the same.
pub data Answer { status: Status, reopenings: Int }
