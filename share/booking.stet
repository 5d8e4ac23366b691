// How far an answered trip has got with its suppliers.
import time { Date }
import ./hold { Hold, Money, Price }
import ./offer { Line, Offer, Status, line_for }
import ./plan { Plan }

// What the customer agreed to pay for one. It's none unless they've accepted this piece.
pub fn agreed_price(hold: Hold, status: Status) -> Price? {
  :accepted(_, day) = status else return none
  hold.as_answered().price_on(day)
}

pub spec fn agreed_lines(holds: [Hold], status: Status) -> [Line] {
  holds.filter_map(hold => agreed_line(hold, status))
}

spec fn agreed_line(hold: Hold, status: Status) -> Line? {
  (terms, price) = (hold.terms, try agreed_price(hold, status))
  Line { name: terms.name, supplier: terms.supplier, quantity: terms.quantity, price }
}

// An offer's lines don't name their holds, so this shows that `agreed_price` finds the same pieces.
pub proof fn agreed_as_offered(
  day: Date,
  plan: Plan,
  holds: [Hold],
  saved: [Hold],
  accepted: Offer,
) {
  require holds.size == saved.size
  require every i in 0..holds.size {
    saved[i].terms == holds[i].terms and saved[i].told_when_answered == holds[i].told
  }

  claim if Offer.on(day, plan, holds) returns offered and offered == accepted {
    agreed_lines(saved, :accepted(accepted, day)) == accepted.lines
  }

  prove every i in 0..holds.size {
    agreed_line(saved[i], :accepted(accepted, day)) == line_for(holds[i], day)
  }

  prove agreed_lines(saved, :accepted(accepted, day))
    == holds.filter_map(hold => line_for(hold, day))
}

// `over` is how much more the confirmed pieces cost than was agreed for them.
pub data Progress { confirmed: Int, agreed: Int, over: Money }

pub fn Progress.is_booked(self) -> Bool { @confirmed == @agreed }

// It's none unless the trip is accepted.
pub fn progress(holds: [Hold], status: Status) -> Progress? {
  // Nobody is told that a trip is booked while a piece that was agreed has yet to be confirmed.
  claim (result is some(so_far) and so_far.is_booked())
    == (status is :accepted(_, _) and every hold in holds {
      agreed_price(hold, status) is none or hold.told.confirmation is not none
    })

  if status is not :accepted(_, _) { return none }
  Progress {
    confirmed: holds.count(hold => agreed_price(hold, status) is not none and hold.is_confirmed()),
    agreed: holds.count(hold => agreed_price(hold, status) is not none),
    over: holds.sum(hold => overrun(hold, status)),
  }
}

fn overrun(hold: Hold, status: Status) -> Money {
  agreed: Money = agreed_price(hold, status) else return 0
  confirmed: Money = hold.told.confirmation?.price else return 0
  (confirmed - agreed) * hold.terms.quantity
}

// What a supplier has yet to be told. `rise` is how much more than was agreed the piece would cost
// after `due`. Losing it isn't counted as a saving.
pub type Errand = confirm(due: Date, rise: Money) | cancel | release

pub fn errand(hold: Hold, status: Status, departs: Date, today: Date) -> Errand? {
  spec is_confirmed = hold.told.confirmation is not none
  claim (result is some(:confirm(_, _)))
    == (agreed_price(hold, status) is not none and not is_confirmed)
  claim (result is some(:cancel)) == (status is :declined(_) and is_confirmed)
  claim (result is some(:release)) == (status is :declined(_) and hold.is_running(today))
  claim if result is some(:confirm(deadline, _)) and status is :accepted(_, day) {
    deadline
      == if hold.told.released_on is not none or hold.terms.held_until < day {
        day
      } else {
        min(hold.terms.held_until, departs)
      }
  }

  // Whatever the rule above says, an agent who meets the deadline is never too late: the piece
  // costs what it did on the day of the acceptance, and the group hasn't left.
  claim if result is some(:confirm(deadline, _))
      and status is :accepted(_, day)
      and day <= departs {
    day <= deadline <= departs and hold.price_on(deadline) == hold.price_on(day)
  }

  if status is :declined(_) {
    if hold.is_confirmed() { return :cancel }
    return if hold.is_running(today) { :release } else { none }
  }

  :accepted(_, accepted_on) = status else return none
  if hold.is_confirmed() { return none }
  agreed: Money = try agreed_price(hold, status)
  terms = hold.terms
  due = if hold.is_running(accepted_on) { min(terms.held_until, departs) } else { accepted_on }
  outlasts_trip = hold.is_running(due) and due < terms.held_until
  later: Money = if outlasts_trip { agreed } else { terms.fallback else agreed }
  :confirm(due, (later - agreed) * terms.quantity)
}

// All that a decision about one piece depends on. An answer only changes by a reopening, so
// `is_answered` and `reopenings` tell it from any other, with no need for the whole offer.
pub data Piece { hold: Hold, is_running: Bool, is_answered: Bool, reopenings: Int }

pub fn Piece.on(today: Date, hold: Hold, status: Status, reopenings: Int) -> Piece {
  Piece { hold, is_running: hold.is_running(today), is_answered: status is not :open, reopenings }
}
