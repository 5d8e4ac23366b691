// What it costs a customer to put off their answer from one day to a later one.
import time { Date }
import ./hold { Hold, Money, Terms }
import ./pricing

// `extra` is how much more the pieces that remain will cost. The rest are the names of those that
// go.
pub data Cost { extra: Money, dropped: List<Text>, lost: List<Text> }

pub fn cost(holds: [Hold], from: Date, until: Date) -> Cost {
  // The pieces that remain cost exactly `extra` more than they did.
  claim if from <= until {
    result.extra == holds.sum(hold => if hold.price_on(until) is none {
      0
    } else {
      hold.cost_on(until) - hold.cost_on(from)
    })
  }

  claim result.lost == names_gone(holds, from, until, true)
  claim result.dropped == names_gone(holds, from, until, false)

  // Whatever the rules above say, a customer who is told that nothing goes can still book on the
  // later day, and pays just `extra` more. One who is told that a piece is lost can't book.
  claim if from <= until
      and result.lost.is_empty()
      and result.dropped.is_empty()
      and pricing.total(holds, from) is some(before) {
    pricing.total(holds, until) is some(after) and after == before + result.extra
  }

  claim if not result.lost.is_empty() { pricing.total(holds, until) is none }

  expiring = expiring_between(holds, from, until)
  proof names_agree(holds, from, until)
  Cost {
    extra: expiring.sum(hold => rise(hold.terms)),
    dropped: expiring.filter(hold => hold.standing(until) is :dropped).map(hold => hold.terms.name),
    lost: expiring.filter(hold => hold.standing(until) is :lost).map(hold => hold.terms.name),
  }
}

// The essential pieces, or the optional ones, that can be had on `from` and not on `until`.
spec fn names_gone(holds: [Hold], from: Date, until: Date, are_essential: Bool) -> [Text] {
  gone = holds.filter(hold => {
    hold.terms.is_essential == are_essential
      and hold.price_on(from) is not none
      and hold.price_on(until) is none
  })

  gone.map(hold => hold.terms.name)
}

// `cost` picks the names out in two passes, and `names_gone` in one.
proof fn names_agree(holds: [Hold], from: Date, until: Date) {
  spec expiring = holds.filter(hold => hold.is_running(from) and not hold.is_running(until))
  claim expiring.filter(hold => hold.standing(until) is :lost).map(hold => hold.terms.name)
    == names_gone(holds, from, until, true)
  claim expiring.filter(hold => hold.standing(until) is :dropped).map(hold => hold.terms.name)
    == names_gone(holds, from, until, false)

  if holds.size > 0 { names_agree(holds[..holds.size - 1], from, until) }
}

// The holds that are running on `from`, and have expired by `until`.
pub fn expiring_between(holds: [Hold], from: Date, until: Date) -> List<Hold> {
  holds.filter(hold => hold.is_running(from) and not hold.is_running(until))
}

// How much more a piece costs once its hold has expired. Losing it isn't counted as a saving.
pub fn rise(terms: Terms) -> Money {
  fallback: Money = terms.fallback else return 0
  (fallback - terms.price) * terms.quantity
}
