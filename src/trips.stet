// Starting a trip, reading it, and changing who and what it's for.
import calls { Edit }
import time { Date }
import server/backend { Now, Tx, User }
import server/private_rows { Private }
import ../share/currency { Currency }
import ../share/customer { Customer }
import ../share/event { Event, PhoneCall, Promise, Resizing }
import ../share/group_size
import ../share/hold { Hold }
import ../share/offer { Status }
import ../share/plan { Plan }
import ./access { Viewer }
import ./state { SavedCustomer, State, Trip }
import ./user_names

// A trip as one person sees it today. `customer` is none unless they may handle the customer.
pub data ShownTrip {
  key id: Text,
  plan: Plan,
  agent_id: Text,
  agent: Text,
  customer: Customer?,
  holds: List<Hold>,
  status: Status,
  reopenings: Int,
  last_call: PhoneCall?,
  promise: Promise,
  is_reached_today: Bool,
  may_reopen: Bool,
  may_reassign: Bool,
  may_tell_suppliers: Bool,
  may_take_back: Bool,
  today: Date,
  currency: Currency,
}

// Whether this has all that the page prices the trip from or decides on, as it's saved.
pub spec fn ShownTrip.shows(self, trip: Trip, today: Date) -> Bool {
  @plan == trip.plan
    and @holds == trip.holds
    and @status == trip.status
    and @reopenings == trip.reopenings
    and @promise == trip.promise()
    and @is_reached_today == (trip.last_reached() == today)
    and @agent_id == trip.agent_id
    and @today == today
}

pub fn shown(db: State, viewer: Viewer, id: Str, trip: Trip, today: Date) -> ShownTrip {
  claim result.id == id and result.shows(trip, today)

  ShownTrip {
    id,
    plan: trip.plan,
    agent_id: trip.agent_id,
    agent: user_names.name_of(db, trip.agent_id),
    customer: access.customer(db, viewer, id),
    holds: trip.holds,
    status: trip.status,
    reopenings: trip.reopenings,
    last_call: trip.last_call,
    promise: trip.promise(),
    is_reached_today: trip.last_reached() == today,
    may_reopen: viewer.may(:reopen, trip),
    may_reassign: viewer.may(:reassign, trip),
    may_tell_suppliers: viewer.may(:tell_supplier, trip),
    may_take_back: viewer.may(:take_back, trip),
    today,
    currency: db.agency.currency,
  }
}

export query one(user: User, db: State, now: Now, id: Text) -> ShownTrip {
  claim succeeds == (db.trips.row(id) is not none)
  claim if succeeds {
    result.id == id and db.trips.row(id) is some(trip) and result.shows(trip, db.agency.today(now))
  }

  viewer = access.viewer(user)
  shown(db, viewer, id, access.trip(db, viewer, id, :see), db.agency.today(now))
}

pub data Details { plan: Plan, customer: Customer }

export mutation start(edit db: State, edit tx: Tx, details: Details) -> Text {
  check_departure(details.plan, db.agency.today(tx.now))
  id = tx.new_id()
  if db.trips.has(id) { panic("a new id is never in use") }
  db.save_trip(edit tx, id, Trip { plan: details.plan, agent_id: tx.user_id }, :started)
  db.customers.insert(id, Private(id, SavedCustomer { contact: details.customer }))
  id
}

export mutation update(edit db: State, edit tx: Tx, id: Text, change: Edit<Details>) -> Details {
  // `State.rules` says which pieces follow a new number of travelers. No other edit touches one.
  claim if succeeds {
    (old db).trips.row(id) is some(before)
      and db.trips.row(id) is some(after)
      and after == Trip { ..before, plan: result.plan, holds: after.holds }
      and (after.plan.travelers != before.plan.travelers or after.holds == before.holds)
  }

  writer = access.writer(tx)
  trip = access.open_trip(db, writer, id, :handle_customer)
  customer = access.customer(db, writer, id) else panic("every trip has a customer")
  was = Details { plan: trip.plan, customer }
  details = change.over(was)
  if details == was { return details }
  if details.plan.departs != trip.plan.departs {
    check_nothing_confirmed(trip, "departure date", "plan.departs")
    check_departure(details.plan, db.agency.today(tx.now))
  }

  if details.plan.destination != trip.plan.destination {
    check_nothing_confirmed(trip, "destination", "plan.destination")
  }

  holds = group_size.resized(trip.holds, trip.plan.travelers, details.plan.travelers)
  event = event_for(was, details, trip.holds)
  db.save_trip(edit tx, id, Trip { ..trip, plan: details.plan, holds }, event)
  db.customers.put(id, Private(id, SavedCustomer { contact: details.customer }))
  details
}

fn event_for(before: Details, after: Details, holds: [Hold]) -> Event {
  (was, now) = (before.plan.travelers, after.plan.travelers)
  if now == was { return :details_changed }
  :resized(Resizing {
    was,
    now,
    followed: holds.filter(hold => group_size.follows(hold, was)).map(hold => hold.terms.name),
    has_other_edits: after != Details { ..before, plan: Plan { ..before.plan, travelers: now } },
  })
}

fn check_nothing_confirmed(trip: Trip, what: Str, field: Str) {
  if trip.holds.any(hold => hold.is_confirmed()) {
    fail calls.invalid(
      "The {what} can't change while a piece is confirmed. Tell its supplier, and have a supervisor take back each confirmation first.",
      field: field,
    )
  }
}

fn check_departure(plan: Plan, today: Date) {
  if plan.departs < today {
    fail calls.invalid("That date has already passed.", field: "plan.departs")
  }
}
