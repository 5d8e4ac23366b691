// Recording what suppliers hold. Anyone at the agency may, since a supplier talks to whoever picks
// up the phone.
import calls { Edit, Seen }
import time { Date }
import server/backend { Tx }
import ../share/hold { Hold, Terms, max_holds }
import ./access
import ./state { State, Trip }

export mutation add(edit db: State, edit tx: Tx, trip_id: Text, terms: Terms) {
  var trip = access.open_trip(db, access.writer(tx), trip_id, :change_holds)
  check_running(terms, db.agency.today(tx.now))
  if trip.holds.size >= max_holds {
    fail calls.invalid("A trip can have up to {max_holds} holds. Remove one first.")
  }

  id = tx.new_id()
  if trip.holds.any(hold => hold.id == id) { panic("a new id is never in use") }
  trip.holds.push(Hold { id, terms })
  db.save_trip(edit tx, trip_id, trip, :hold_added(terms))
}

export mutation update(
  edit db: State,
  edit tx: Tx,
  trip_id: Text,
  hold_id: Text,
  change: Edit<Terms>,
) -> Terms {
  // No edit makes a released hold run again.
  claim if succeeds {
    (old db).trips.row(trip_id) is some(before)
      and db.trips.row(trip_id) is some(after)
      and after.holds.map(hold => hold.told) == before.holds.map(hold => hold.told)
  }

  // Quantities follow the number of travelers, and never the other way around.
  claim if succeeds {
    db.trips.row(trip_id)?.plan == (old db).trips.row(trip_id)?.plan
  }

  var trip = access.open_trip(db, access.writer(tx), trip_id, :change_holds)
  index = index_of(trip, hold_id)
  check_unconfirmed(trip.holds[index])
  was = copy trip.holds[index].terms
  terms = change.over(was)

  // An expired hold can keep its date, as when its fallback price has only just become known.
  if terms.held_until != was.held_until { check_running(terms, db.agency.today(tx.now)) }
  trip.holds[index].terms = terms
  if terms != was {
    db.save_trip(edit tx, trip_id, trip, :hold_changed(was, terms))
  }

  terms
}

export mutation remove(edit db: State, edit tx: Tx, trip_id: Text, seen: Seen<Hold>) {
  var trip = access.open_trip(db, access.writer(tx), trip_id, :change_holds)
  index = index_of(trip, seen.value.id)
  check_unconfirmed(trip.holds[index])
  seen.check_unchanged(trip.holds[index])
  removed = trip.holds.remove(index)
  db.save_trip(edit tx, trip_id, trip, :hold_removed(removed.terms))
}

pub fn index_of(trip: Trip, hold_id: Str) -> Size {
  trip.holds.find_where(hold => hold.id == hold_id)
    else fail calls.not_found("Someone has removed that hold.")
}

fn check_unconfirmed(hold: Hold) {
  if hold.is_confirmed() {
    fail calls.invalid("This piece is confirmed. A supervisor has to take that back first.")
  }
}

pub fn check_running(terms: Terms, today: Date) {
  if terms.held_until < today {
    fail calls.invalid("That date has already passed.", field: "held_until")
  }
}
