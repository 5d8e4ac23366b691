// Recording a supplier's news of a piece: that it's confirmed, no longer confirmed, released or
// held again. Each is refused if its sender's screen was out of date.
import calls { Seen }
import time { Date }
import server/backend { Staff, Tx }
import ../share/booking { Piece }
import ../share/hold { Confirmation, Hold, Price, Reference, Terms, Told }
import ./access
import ./holds
import ./roles { Role }
import ./state { State, Trip }

export mutation confirm(
  edit db: State,
  edit tx: Tx,
  trip_id: Text,
  seen: Seen<Piece>,
  price: Price,
  number: Reference,
) {
  spec day = (old db).agency.today((old tx).now)
  spec piece = seen.value.hold
  claim succeeds
    == ((old db).trips.row(trip_id) is some(was)
      and (was.agent_id == tx.user_id or tx.role >= Role.supervisor.rank())
      and is_as_seen(was, seen.value, day)
      and booking.agreed_price(piece, was.status) is not none
      and piece.told.confirmation is none
      and (price == piece.terms.price or not seen.value.is_running))
  claim if succeeds {
    has_told(db, trip_id, piece, Told {
      ..piece.told,
      confirmation: Confirmation { price, number },
    })
  }

  var trip = access.trip(db, access.writer(tx), trip_id, :tell_supplier)
  today = db.agency.today(tx.now)
  index = index_if_unchanged(trip, seen, today)
  hold = copy trip.holds[index]
  if booking.agreed_price(hold, trip.status) is none {
    fail calls.invalid("The customer hasn't agreed to this piece.")
  }

  if hold.is_confirmed() { fail calls.invalid("This piece is already confirmed.") }
  if hold.is_running(today) and price != hold.terms.price {
    fail calls.invalid(
      "While its hold runs, a piece is confirmed at the held price.",
      field: "price",
    )
  }

  confirmation = Confirmation { price, number }
  trip.holds[index].tell(Told { ..hold.told, confirmation })
  db.save_trip(edit tx, trip_id, trip, :confirmed(hold.terms, confirmation))
}

// The piece is then a hold again, on its old terms.
export mutation take_back(_: Staff, edit db: State, edit tx: Tx, trip_id: Text, seen: Seen<Piece>) {
  spec piece = seen.value.hold
  claim succeeds
    == ((old db).trips.row(trip_id) is some(was)
      and tx.role >= Role.supervisor.rank()
      and is_as_seen(was, seen.value, (old db).agency.today(tx.now))
      and piece.told.confirmation is not none)
  claim if succeeds {
    has_told(db, trip_id, piece, Told { ..piece.told, confirmation: none })
  }

  var trip = access.trip(db, access.writer(tx), trip_id, :take_back)
  index = index_if_unchanged(trip, seen, db.agency.today(tx.now))
  hold = copy trip.holds[index]
  confirmation = hold.told.confirmation else fail calls.invalid("This piece isn't confirmed.")
  trip.holds[index].tell(Told { ..hold.told, confirmation: none })
  db.save_trip(edit tx, trip_id, trip, :taken_back(hold.terms, confirmation))
}

export mutation release(edit db: State, edit tx: Tx, trip_id: Text, seen: Seen<Piece>) {
  spec day = (old db).agency.today((old tx).now)
  claim succeeds
    == ((old db).trips.row(trip_id) is some(was)
      and (was.agent_id == tx.user_id or tx.role >= Role.supervisor.rank())
      and is_as_seen(was, seen.value, day)
      and was.status is :declined(_)
      and seen.value.is_running)
  claim if succeeds {
    has_told(db, trip_id, seen.value.hold, Told { released_on: day })
  }

  var trip = access.trip(db, access.writer(tx), trip_id, :tell_supplier)
  today = db.agency.today(tx.now)
  index = index_if_unchanged(trip, seen, today)
  hold = copy trip.holds[index]
  if trip.status is not :declined(_) or not hold.is_running(today) {
    fail calls.invalid("Only a running hold of a declined trip can be released.")
  }

  spec earlier = trip.holds
  trip.holds[index].tell(Told { ..hold.told, released_on: today })

  // For the rule on what a supplier is told: each hold matches the one that was in its place.
  prove every i in 0..trip.holds.size {
    earlier[i].id == trip.holds[i].id
      and state.is_fitting_news(earlier[i], trip.holds[i], trip.status, today)
  }

  db.save_trip(edit tx, trip_id, trip, :released(hold.terms))
}

// This isn't an edit of the terms, since they may all be as they were. But like one, it's open to
// any agent.
export mutation hold_again(
  edit db: State,
  edit tx: Tx,
  trip_id: Text,
  seen: Seen<Piece>,
  held_until: Date,
) {
  var trip = access.open_trip(db, access.writer(tx), trip_id, :change_holds)
  today = db.agency.today(tx.now)
  index = index_if_unchanged(trip, seen, today)
  hold = copy trip.holds[index]
  if not hold.is_released() { fail calls.invalid("This hold isn't released.") }
  terms = Terms { ..hold.terms, held_until }
  holds.check_running(terms, today)
  trip.holds[index].terms = terms
  trip.holds[index].tell(Told { ..hold.told, released_on: none })
  db.save_trip(edit tx, trip_id, trip, :held_again(terms))
}

fn index_if_unchanged(trip: Trip, seen: Seen<Piece>, today: Date) -> Size {
  index = holds.index_of(trip, seen.value.hold.id)
  current = trip.piece(trip.holds[index], today)
  seen.check_unchanged(current, message: what_changed(seen.value, current))
  index
}

fn what_changed(seen: Piece, current: Piece) -> Str {
  if (seen.is_answered, seen.reopenings) != (current.is_answered, current.reopenings) {
    "The customer's answer has changed since you saw it, so nothing was saved."
  } else if seen.hold != current.hold {
    "This piece has changed since you saw it, so nothing was saved."
  } else {
    "The hold has ended since you saw it, so nothing was saved."
  }
}

// Neither the trip's answer nor the piece has changed, and its hold hasn't ended meanwhile.
spec fn is_as_seen(trip: Trip, seen: Piece, today: Date) -> Bool {
  trip.reopenings == seen.reopenings
    and (trip.status is not :open) == seen.is_answered
    and trip.holds.first_where(hold => hold.id == seen.hold.id) == seen.hold
    and seen.hold.is_running(today) == seen.is_running
}

spec fn has_told(db: State, trip_id: Str, piece: Hold, told: Told) -> Bool {
  db.trips.row(trip_id) is some(trip) and any hold in trip.holds {
    hold.id == piece.id and hold.terms == piece.terms and hold.told == told
  }
}
