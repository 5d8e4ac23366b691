// Recording what a trip's suppliers have been told.
import calls { Seen }
import time { Date }
import server/backend { Tx }
import ../share/booking { Piece }
import ../share/hold { Confirmation, Price, Reference }
import ./access
import ./holds
import ./state { State, Trip }

export mutation confirm(
  edit db: State,
  edit tx: Tx,
  trip_id: Text,
  seen: Seen<Piece>,
  price: Price,
  number: Reference,
) {
  var trip = access.trip(db, access.writer(tx), trip_id, :tell_supplier)
  today = db.agency.today(tx.now)
  index = index_if_unchanged(trip, seen, today)
  hold = copy trip.holds[index]
  if booking.agreed_price(hold, trip.status) is none {
    fail calls.invalid("The customer hasn't agreed to this piece.")
  }

  if hold.is_confirmed() { fail calls.invalid("This piece is already confirmed.") }
  if hold.is_running(today) and price != hold.terms.price {
    fail calls.invalid(
      "While its hold runs, a piece is confirmed at the held price.",
      field: "price",
    )
  }

  confirmation = Confirmation { price, number }
  trip.holds[index].told.confirmation = confirmation
  trip.holds[index].told_changes += 1
  db.save_trip(edit tx, trip_id, trip, :confirmed(hold.terms, confirmation))
}

fn index_if_unchanged(trip: Trip, seen: Seen<Piece>, today: Date) -> Size {
  index = holds.index_of(trip, seen.value.hold.id)
  current = Piece.on(today, trip.holds[index], trip.status, trip.reopenings)
  seen.check_unchanged(current, message: what_changed(seen.value, current))
  index
}

fn what_changed(seen: Piece, current: Piece) -> Str {
  if (seen.is_answered, seen.reopenings) != (current.is_answered, current.reopenings) {
    "The customer's answer has changed since you saw it, so nothing was saved."
  } else if seen.hold != current.hold {
    "This piece has changed since you saw it, so nothing was saved."
  } else {
    "The hold has ended since you saw it, so nothing was saved."
  }
}
