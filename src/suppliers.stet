// Recording what a trip's suppliers have been told.
import calls { Seen }
import server/backend { Staff, Tx }
import ../share/booking { Piece }
import ../share/hold { Confirmation, Price, Reference }
import ./access
import ./holds
import ./state { State }

export mutation confirm(
  edit db: State,
  edit tx: Tx,
  trip_id: Text,
  seen: Seen<Piece>,
  price: Price,
  number: Reference,
) {
  var trip = access.trip(db, access.writer(tx), trip_id, :tell_supplier)
  today = db.agency.today(tx.now)
  index = holds.index_if_unchanged(trip, seen, today)
  hold = copy trip.holds[index]
  if booking.agreed_price(hold, trip.status) is none {
    fail calls.invalid("The customer hasn't agreed to this piece.")
  }

  if hold.is_confirmed() { fail calls.invalid("This piece is already confirmed.") }
  if hold.is_running(today) and price != hold.terms.price {
    fail calls.invalid(
      "While its hold runs, a piece is confirmed at the held price.",
      field: "price",
    )
  }

  confirmation = Confirmation { price, number }
  trip.holds[index].told.confirmation = confirmation
  trip.holds[index].told_changes += 1
  db.save_trip(edit tx, trip_id, trip, :confirmed(hold.terms, confirmation))
}

// The piece is then a hold again, on its old terms.
export mutation take_back(_: Staff, edit db: State, edit tx: Tx, trip_id: Text, seen: Seen<Piece>) {
  var trip = access.trip(db, access.writer(tx), trip_id, :take_back)
  index = holds.index_if_unchanged(trip, seen, db.agency.today(tx.now))
  hold = copy trip.holds[index]
  confirmation = hold.told.confirmation else fail calls.invalid("This piece isn't confirmed.")
  trip.holds[index].told.confirmation = none
  trip.holds[index].told_changes += 1
  db.save_trip(edit tx, trip_id, trip, :taken_back(hold.terms, confirmation))
}

export mutation release(edit db: State, edit tx: Tx, trip_id: Text, seen: Seen<Piece>) {
  var trip = access.trip(db, access.writer(tx), trip_id, :tell_supplier)
  today = db.agency.today(tx.now)
  index = holds.index_if_unchanged(trip, seen, today)
  hold = copy trip.holds[index]
  if trip.status is not :declined(_) or not hold.is_running(today) {
    fail calls.invalid("Only a running hold of a declined trip can be released.")
  }

  trip.holds[index].told.released_on = today
  trip.holds[index].told_changes += 1
  db.save_trip(edit tx, trip_id, trip, :released(hold.terms))
}
