// What a trip costs on each day, as its holds run out. The server and the page both use this, so
// the staircase that's drawn comes from the same code as the total that's accepted.
import time { Date }
import ./hold { Hold, Money }

// The price of the whole trip on this day, or none if it can't be booked then.
pub fn total(holds: [Hold], day: Date) -> Money? {
  claim (result is none)
    == ((any hold in holds { hold.terms.standing(day) is :lost })
      or (every hold in holds { hold.terms.price_on(day) is none }))
  claim if result is some(sum) { sum == holds.sum(hold => hold.terms.cost_on(day)) }

  // Whatever the rule above says, a group is never sold a trip without something that it needs.
  claim if result is not none {
    every hold in holds {
      not hold.terms.is_essential or hold.terms.price_on(day) is not none
    }
  }

  if holds.any(hold => hold.terms.standing(day) is :lost) { return none }
  if holds.all(hold => hold.terms.price_on(day) is none) { return none }
  holds.sum(hold => hold.terms.cost_on(day))
}

// The last day of the first hold to run out, among those that are still running.
pub fn next_expiry(holds: [Hold], today: Date) -> Date? {
  claim if result is some(day) {
    today <= day
      and (any hold in holds { hold.terms.held_until == day })
      and (every hold in holds {
        hold.terms.held_until < today or day <= hold.terms.held_until
      })
  } else {
    every hold in holds { hold.terms.held_until < today }
  }

  holds.map(hold => hold.terms.held_until).filter(day => day >= today).min()
}

// Days on which the trip has one total, or on which it can't be booked.
pub data Step { first: Date, last: Date, total: Money? }

// The trip's price from `today` through `last_day`. A new step begins after each expiry, until the
// trip can't be booked.
pub fn staircase(holds: [Hold], today: Date, last_day: Date) -> List<Step> {
  var steps = List<Step>(), first = today
  while first <= last_day {
    price = total(holds, first)
    expiry = if price is none { none } else { next_expiry(holds, first) }
    last = min(expiry else last_day, last_day)
    steps.push(Step { first, last, total: price })
    first = last.plus_days(1) else break
  }

  steps
}
