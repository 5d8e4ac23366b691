// How far an answered trip has got with its suppliers.
import time { Date }
import ./hold { Hold, Price }
import ./offer { Status }

// What the customer agreed to pay for one. It's none unless they've accepted this piece.
pub fn agreed_price(hold: Hold, status: Status) -> Price? {
  :accepted(_, day) = status else return none
  hold.as_answered().price_on(day)
}

// All that a decision about one piece depends on. An answer only changes by a reopening, so
// `is_answered` and `reopenings` tell it from any other, with no need for the whole offer.
pub data Piece { hold: Hold, is_running: Bool, is_answered: Bool, reopenings: Int }

pub fn Piece.on(today: Date, hold: Hold, status: Status, reopenings: Int) -> Piece {
  Piece { hold, is_running: hold.is_running(today), is_answered: status is not :open, reopenings }
}
