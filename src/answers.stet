// Recording the customer's answer.
import calls { Seen }
import time { Date }
import server/backend { Tx }
import ../share/booking
import ../share/event { Note, Outcome, PhoneCall, Promise }
import ../share/offer { Answer, Offer, same_offer }
import ./access
import ./roles { Role }
import ./state { State }

// `seen` is only compared. What's saved is worked out from the holds as they are now.
export mutation accept(edit db: State, edit tx: Tx, trip_id: Text, seen: Seen<Offer>) {
  claim if succeeds {
    db.trips.row(trip_id)?.status is some(:accepted(saved, _)) and saved == seen.value
  }

  // The pieces that are then to be confirmed are just the offer's lines, at the same prices.
  claim if succeeds {
    db.trips.row(trip_id) is some(saved)
      and booking.agreed_lines(saved.holds, saved.status) == seen.value.lines
  }

  // Refusing everything would keep that claim, so this says exactly when it goes through.
  claim succeeds
    == ((old db).trips.row(trip_id) is some(was)
      and was.status is :open
      and (was.agent_id == tx.user_id or tx.role >= Role.supervisor.rank())
      and Offer.on((old db).agency.today(tx.now), was.plan, was.holds) == seen.value)

  var trip = access.open_trip(db, access.writer(tx), trip_id, :handle_customer)
  today = db.agency.today(tx.now)
  offer = trip.offer(today)
    else fail calls.invalid("This trip can't be booked as it stands, so it wasn't accepted.")
  seen.check_unchanged(offer, message: what_changed(seen.value, offer))
  spec offered = trip.holds
  trip.set_answer(:accepted(offer, today))
  proof same_offer(today, trip.plan, offered, trip.holds)
  proof booking.agreed_as_offered(today, trip.plan, offered, trip.holds, offer)
  db.save_trip(edit tx, trip_id, trip, :accepted(offer.total))
}

fn what_changed(seen: Offer, current: Offer) -> Str {
  if seen.total != current.total {
    "The total has changed since you saw it, so the trip wasn't accepted. Check the new total with the customer."
  } else {
    "What's in the trip has changed since you saw it, so it wasn't accepted. Check it with the customer."
  }
}

export mutation decline(edit db: State, edit tx: Tx, trip_id: Text, note: Note) {
  var trip = access.open_trip(db, access.writer(tx), trip_id, :handle_customer)
  trip.set_answer(:declined(db.agency.today(tx.now)))
  db.save_trip(edit tx, trip_id, trip, :declined(note))
}

// A customer may ask for longer than a hold lasts. That's saved as they said it, and the page
// warns.
export mutation log_call(
  edit db: State,
  edit tx: Tx,
  trip_id: Text,
  seen: Seen<Promise>,
  outcome: Outcome,
  call_back: Date?,
  note: Note,
) {
  // Nobody replaces a call-back date that they weren't shown.
  claim if succeeds {
    (old db).trips.row(trip_id)?.last_call?.call_back == seen.value.day
  }

  // This says exactly when it goes through, so a call that left the date alone stops nothing.
  claim succeeds
    == ((old db).trips.row(trip_id) is some(was)
      and was.status is :open
      and (was.agent_id == tx.user_id or tx.role >= Role.supervisor.rank())
      and was.promise() == seen.value
      and not (call_back is some(day) and day < (old db).agency.today(tx.now)))
  claim if succeeds {
    db.trips.row(trip_id)?.last_call is some(saved)
      and saved.outcome == outcome
      and saved.call_back == call_back
  }

  var trip = access.open_trip(db, access.writer(tx), trip_id, :handle_customer)
  seen.check_unchanged(
    trip.promise(),
    message: "The call-back date has changed, so this call wasn't saved.",
  )
  today = db.agency.today(tx.now)
  if call_back is some(day) and day < today {
    fail calls.invalid("That date has already passed.", field: "call_back")
  }

  call = PhoneCall { day: today, outcome, call_back }
  if call_back != trip.last_call?.call_back { trip.call_back_changes += 1 }
  trip.reached_earlier = trip.last_reached()
  trip.last_call = call
  db.save_trip(edit tx, trip_id, trip, :called(call, note))
}

// A reopened trip is priced afresh, so any hold that has expired meanwhile counts.
export mutation reopen(edit db: State, edit tx: Tx, trip_id: Text, seen: Seen<Answer>) {
  // It takes back the very answer that its sender saw, and no other.
  claim succeeds
    == ((old db).trips.row(trip_id) is some(was)
      and was.status is not :open
      and (tx.role >= Role.supervisor.rank()
        or (was.agent_id == tx.user_id and was.status is :declined(_)))
      and was.status == seen.value.status
      and was.reopenings == seen.value.reopenings)
  claim if succeeds { db.trips.row(trip_id)?.status is some(:open) }

  var trip = access.trip(db, access.writer(tx), trip_id, :reopen)
  if trip.status is :open { fail calls.invalid("This trip is already open.") }
  seen.check_unchanged(
    trip.answer(),
    message: "The customer has answered again since you saw it, so the trip wasn't reopened.",
  )
  trip.status = :open
  trip.reopenings += 1
  db.save_trip(edit tx, trip_id, trip, :reopened)
}
