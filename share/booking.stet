// How far an answered trip has got with its suppliers.
import time { Date }
import ./hold { Hold, Money, Price }
import ./offer { Status }

// What the customer agreed to pay for one. It's none unless they've accepted this piece.
pub fn agreed_price(hold: Hold, status: Status) -> Price? {
  :accepted(_, day) = status else return none
  hold.as_answered().price_on(day)
}

// `over` is how much more the confirmed pieces cost than was agreed for them.
pub data Progress { confirmed: Int, agreed: Int, over: Money }

pub fn Progress.is_booked(self) -> Bool { @confirmed == @agreed }

// It's none unless the trip is accepted.
pub fn progress(holds: [Hold], status: Status) -> Progress? {
  if status is not :accepted(_, _) { return none }
  Progress {
    confirmed: holds.count(hold => agreed_price(hold, status) is not none and hold.is_confirmed()),
    agreed: holds.count(hold => agreed_price(hold, status) is not none),
    over: holds.sum(hold => overrun(hold, status)),
  }
}

fn overrun(hold: Hold, status: Status) -> Money {
  agreed: Money = agreed_price(hold, status) else return 0
  confirmed: Money = hold.told.confirmation?.price else return 0
  (confirmed - agreed) * hold.terms.quantity
}

// What a supplier has yet to be told. `rise` is how much more than was agreed the piece would cost
// after `due`. Losing it isn't counted as a saving.
pub type Errand = confirm(due: Date, rise: Money) | cancel | release

pub fn errand(hold: Hold, status: Status, departs: Date, today: Date) -> Errand? {
  if status is :declined(_) {
    if hold.is_confirmed() { return :cancel }
    return if hold.is_running(today) { :release } else { none }
  }

  :accepted(_, accepted_on) = status else return none
  if hold.is_confirmed() { return none }
  agreed: Money = try agreed_price(hold, status)
  terms = hold.terms
  due = if hold.is_running(accepted_on) { min(terms.held_until, departs) } else { accepted_on }
  outlasts_trip = hold.is_running(due) and due < terms.held_until
  later: Money = if outlasts_trip { agreed } else { terms.fallback else agreed }
  :confirm(due, (later - agreed) * terms.quantity)
}

// All that a decision about one piece depends on. An answer only changes by a reopening, so
// `is_answered` and `reopenings` tell it from any other, with no need for the whole offer.
pub data Piece { hold: Hold, is_running: Bool, is_answered: Bool, reopenings: Int }

pub fn Piece.on(today: Date, hold: Hold, status: Status, reopenings: Int) -> Piece {
  Piece { hold, is_running: hold.is_running(today), is_answered: status is not :open, reopenings }
}
