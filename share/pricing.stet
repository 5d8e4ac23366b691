// What a trip costs on each day, as its holds run out. The server and the page both use this, so
// the staircase that's drawn comes from the same code as the total that's accepted.
import time { Date }
import ./hold { Hold, Money }
import ./offer { Offer }
import ./plan { Plan }

// The price of the whole trip on this day, or none if it can't be booked then.
pub fn total(holds: [Hold], day: Date) -> Money? {
  claim (result is none)
    == ((any hold in holds { hold.standing(day) is :lost })
      or (every hold in holds { hold.price_on(day) is none }))
  claim if result is some(sum) { sum == holds.sum(hold => hold.cost_on(day)) }

  // Whatever the rule above says, a group is never sold a trip without something that it needs.
  claim if result is not none {
    every hold in holds {
      not hold.terms.is_essential or hold.price_on(day) is not none
    }
  }

  if holds.any(hold => hold.standing(day) is :lost) { return none }
  if holds.all(hold => hold.price_on(day) is none) { return none }
  holds.sum(hold => hold.cost_on(day))
}

// The last day of the first hold to run out, among those that are still running.
pub fn next_expiry(holds: [Hold], today: Date) -> Date? {
  claim if result is some(day) {
    today <= day
      and (any hold in holds { hold.is_running(today) and hold.terms.held_until == day })
      and (every hold in holds { not hold.is_running(today) or day <= hold.terms.held_until })
  } else {
    every hold in holds { not hold.is_running(today) }
  }

  holds.filter(hold => hold.is_running(today)).map(hold => hold.terms.held_until).min()
}

// Days on which the trip has one total, or on which it can't be booked.
pub data Step { first: Date, last: Date, total: Money? }

pub fn Step.has(self, day: Date) -> Bool { @first <= day <= @last }

// The trip's price from `today` through `until`, or through its departure if that's earlier. A new
// step begins after each expiry, until the trip can't be booked.
pub fn staircase(plan: Plan, holds: [Hold], today: Date, until: Date) -> List<Step> {
  // The steps have just those days.
  claim every day: Date {
    (any step in result { step.has(day) }) == (today <= day <= until and day <= plan.departs)
  }

  // They're in order, and none is empty or overlaps another.
  claim every step in result { step.first <= step.last }
  claim every i in 0..result.size {
    every j in 0..i { result[j].last < result[i].first }
  }

  // On each of a step's days, its total is the one at which the trip could be accepted.
  claim every step in result {
    every day: Date {
      if step.has(day) and Offer.on(day, plan, holds) returns offer { offer?.total == step.total }
    }
  }

  // Nobody is hurried by a made-up deadline: each step but the last ends as a hold does.
  claim every i in 1..result.size {
    any hold in holds { hold.ends_on(result[i - 1].last) }
  }

  last_day = min(until, plan.departs)
  var steps = List<Step>(), first = today
  while first <= last_day {
    invariant today <= first
    invariant every day: Date {
      if today <= day < first {
        any step in steps { step.has(day) }
      }
    }

    invariant every step in steps {
      today <= step.first <= step.last <= last_day and step.last < first
    }

    invariant every step in steps {
      every day: Date {
        if step.has(day) and total(holds, day) returns price { price == step.total }
      }
    }

    invariant every i in 0..steps.size {
      (i == steps.size - 1 and steps[i].last == last_day)
        or any hold in holds { hold.ends_on(steps[i].last) }
    }

    step = step_from(holds, first, last_day)
    steps.push(step)
    first = day_after(step.last) else break
  }

  steps
}

fn step_from(holds: [Hold], first: Date, last_day: Date) -> Step {
  claim result.first == first
  claim if first <= last_day { first <= result.last <= last_day }
  claim result.last == last_day or any hold in holds { hold.ends_on(result.last) }
  claim every day: Date {
    if result.has(day) and total(holds, day) returns sum { sum == result.total }
  }

  price = total(holds, first)
  if price is not none and next_expiry(holds, first) is some(expiry) and expiry < last_day {
    return Step { first, last: expiry, total: price }
  }

  Step { first, last: last_day, total: price }
}

fn day_after(day: Date) -> Date? {
  claim if result is some(next) { day < next }
  claim every later: Date {
    if day < later { result is some(next) and next <= later }
  }

  day.plus_days(1)
}

// The day whose price shows what missing a deadline costs. The calendar's last day has none after
// it, and so stands for itself.
pub fn day_past(deadline: Date) -> Date { day_after(deadline) else deadline }
