// What the screens say of one piece of a trip, and have to agree on.
import ../../share/booking { Errand, Piece }
import ../../share/hold { Hold, Terms }
import ../../src/trips { ShownTrip }
import ./words

pub fn piece_of(trip: ShownTrip, hold: Hold) -> Piece {
  Piece.on(trip.today, hold, trip.status, trip.reopenings)
}

pub fn errand_of(trip: ShownTrip, hold: Hold) -> Errand? {
  booking.errand(hold, trip.status, trip.plan.departs, trip.today)
}

// Draw this in an element whose class is `lines`.
pub view PieceName(terms: Terms) {
  <strong>{terms.name}</strong>
  <small>
    {words.supplier(terms)}
    if not terms.is_essential { " · Optional" }
  </small>
}
