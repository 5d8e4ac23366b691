// Recording what a trip's suppliers have been told.
import calls { Seen }
import time { Date }
import server/backend { Staff, Tx }
import ../share/booking { Piece }
import ../share/hold { Confirmation, Hold, Price, Reference, Told }
import ./access
import ./holds
import ./roles { Role }
import ./state { State, Trip }

export mutation confirm(
  edit db: State,
  edit tx: Tx,
  trip_id: Text,
  seen: Seen<Piece>,
  price: Price,
  number: Reference,
) {
  spec day = (old db).agency.today((old tx).now)
  spec piece = seen.value.hold
  claim succeeds
    == ((old db).trips.row(trip_id) is some(was)
      and (was.agent_id == tx.user_id or tx.role >= Role.supervisor.rank())
      and is_as_seen(was, seen.value, day)
      and booking.agreed_price(piece, was.status) is not none
      and piece.told.confirmation is none
      and (price == piece.terms.price or not seen.value.is_running))
  claim if succeeds {
    has_told(db, trip_id, piece, Told {
      ..piece.told,
      confirmation: Confirmation { price, number },
    })
  }

  var trip = access.trip(db, access.writer(tx), trip_id, :tell_supplier)
  today = db.agency.today(tx.now)
  index = holds.index_if_unchanged(trip, seen, today)
  hold = copy trip.holds[index]
  if booking.agreed_price(hold, trip.status) is none {
    fail calls.invalid("The customer hasn't agreed to this piece.")
  }

  if hold.is_confirmed() { fail calls.invalid("This piece is already confirmed.") }
  if hold.is_running(today) and price != hold.terms.price {
    fail calls.invalid(
      "While its hold runs, a piece is confirmed at the held price.",
      field: "price",
    )
  }

  confirmation = Confirmation { price, number }
  trip.holds[index].told.confirmation = confirmation
  trip.holds[index].told_changes += 1
  db.save_trip(edit tx, trip_id, trip, :confirmed(hold.terms, confirmation))
}

// The piece is then a hold again, on its old terms.
export mutation take_back(_: Staff, edit db: State, edit tx: Tx, trip_id: Text, seen: Seen<Piece>) {
  spec piece = seen.value.hold
  claim succeeds
    == ((old db).trips.row(trip_id) is some(was)
      and tx.role >= Role.supervisor.rank()
      and is_as_seen(was, seen.value, (old db).agency.today(tx.now))
      and piece.told.confirmation is not none)
  claim if succeeds {
    has_told(db, trip_id, piece, Told { ..piece.told, confirmation: none })
  }

  var trip = access.trip(db, access.writer(tx), trip_id, :take_back)
  index = holds.index_if_unchanged(trip, seen, db.agency.today(tx.now))
  hold = copy trip.holds[index]
  confirmation = hold.told.confirmation else fail calls.invalid("This piece isn't confirmed.")
  trip.holds[index].told.confirmation = none
  trip.holds[index].told_changes += 1
  db.save_trip(edit tx, trip_id, trip, :taken_back(hold.terms, confirmation))
}

export mutation release(edit db: State, edit tx: Tx, trip_id: Text, seen: Seen<Piece>) {
  spec day = (old db).agency.today((old tx).now)
  claim succeeds
    == ((old db).trips.row(trip_id) is some(was)
      and (was.agent_id == tx.user_id or tx.role >= Role.supervisor.rank())
      and is_as_seen(was, seen.value, day)
      and was.status is :declined(_)
      and seen.value.is_running)
  claim if succeeds {
    has_told(db, trip_id, seen.value.hold, Told { released_on: day })
  }

  var trip = access.trip(db, access.writer(tx), trip_id, :tell_supplier)
  today = db.agency.today(tx.now)
  index = holds.index_if_unchanged(trip, seen, today)
  hold = copy trip.holds[index]
  if trip.status is not :declined(_) or not hold.is_running(today) {
    fail calls.invalid("Only a running hold of a declined trip can be released.")
  }

  spec earlier = trip.holds
  trip.holds[index].told.released_on = today
  trip.holds[index].told_changes += 1

  // For the rule on what a supplier is told: each hold follows from the one in the same place.
  prove every i in 0..trip.holds.size {
    earlier[i].id == trip.holds[i].id
      and state.may_follow(earlier[i], trip.holds[i], trip.status, today)
  }

  db.save_trip(edit tx, trip_id, trip, :released(hold.terms))
}

// Neither the trip's answer nor the piece has changed, and its hold hasn't ended meanwhile.
spec fn is_as_seen(trip: Trip, seen: Piece, today: Date) -> Bool {
  trip.reopenings == seen.reopenings
    and (trip.status is not :open) == seen.is_answered
    and trip.holds.first_where(hold => hold.id == seen.hold.id) == seen.hold
    and seen.hold.is_running(today) == seen.is_running
}

spec fn has_told(db: State, trip_id: Str, piece: Hold, told: Told) -> Bool {
  db.trips.row(trip_id) is some(trip) and any hold in trip.holds {
    hold.id == piece.id and hold.terms == piece.terms and hold.told == told
  }
}
