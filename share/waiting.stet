// What it costs a customer to put off their answer from one day to a later one.
import time { Date }
import ./hold { Hold, Money, Terms }

// `extra` is how much more the pieces that remain will cost. The rest are the names of those that
// go.
pub data Cost { extra: Money, dropped: List<Text>, lost: List<Text> }

pub fn cost(holds: [Hold], from: Date, until: Date) -> Cost {
  // The pieces that remain cost exactly `extra` more than they did.
  claim if from <= until {
    result.extra == holds.sum(hold => if hold.terms.price_on(until) is none {
      0
    } else {
      hold.terms.cost_on(until) - hold.terms.cost_on(from)
    })
  }

  expiring = expiring_between(holds, from, until)
  Cost {
    extra: expiring.sum(terms => rise(terms)),
    dropped: expiring.filter(terms => terms.standing(until) is :dropped).map(terms => terms.name),
    lost: expiring.filter(terms => terms.standing(until) is :lost).map(terms => terms.name),
  }
}

// The holds that are running on `from`, and have expired by `until`.
pub fn expiring_between(holds: [Hold], from: Date, until: Date) -> List<Terms> {
  holds.map(hold => hold.terms).filter(terms => from <= terms.held_until < until)
}

// How much more a piece costs once its hold has expired. Losing it isn't counted as a saving.
pub fn rise(terms: Terms) -> Money {
  fallback: Money = terms.fallback else return 0
  (fallback - terms.price) * terms.quantity
}
