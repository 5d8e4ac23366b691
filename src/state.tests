// These tests break each rule in `State.rules` on purpose. The mutations never do, so nothing else
// would notice if a rule were weakened or removed. Each names the rule that it expects to refuse
// the change, since another could refuse it for a different reason.
import server/saved_state { Tx }
import ../share/hold { Confirmation, Price }
import ../share/plan { Name }
import ../share/samples { confirmed, date, flights, held, hotel, march, released, tram_tour }
import ./scenes { choir }

table Person | role: Role {
  ann        | :agent
  bo         | :agent
  sue        | :supervisor
  al         | :admin
}

// Returns the rule that stops `person` from making this edit, or "" if none does. It's 03:00 on
// March 5 in UTC, but still March 4 at the agency. Ann has one trip, whose hotel's hold ended the
// day before. `hold` takes the place of that one.
fn refusal(
  person: Person,
  status: Status = :open,
  last_call: PhoneCall? = none,
  hold: Hold? = none,
  make_edit: fn(edit State, edit Tx),
) -> Text {
  var before = State { agency: Agency { time_zone: "America/New_York" } }
  var trip = Trip { ..anns_trip(), status, last_call }
  if hold is some(other) { trip.holds = [other] }
  before.trips.insert("1", trip)
  before.customers.insert("1", customer("1", "Maria"))
  before.history.insert(("1", "a"), entry("1", "ann", Moment.epoch()))
  var after = copy before
  var tx = saved_state.fake_tx(person.name, march(5).start_of_day() + 3h, person.role.rank())
  make_edit(edit after, edit tx)
  saved_state.run_rules(before, after, edit tx)
  tx.broken_rule?.text() else ""
}

// The same for a change to Ann's trip that's saved as a mutation would save it.
fn trip_refusal(
  person: Person,
  status: Status = :open,
  hold: Hold? = none,
  make_edit: fn(edit Trip),
) -> Text {
  refusal(person, status, hold: hold, (db, tx) => {
    var trip = db.trips.get("1") else never
    make_edit(edit trip)
    db.save_trip(edit tx, "1", trip, :details_changed)
  })
}

fn customer_refusal(person: Person, row: Private<SavedCustomer>?, status: Status = :open) -> Text {
  refusal(person, status, (db, tx) => {
    if row is some(changed) { db.customers.put("1", changed) } else { db.customers.remove("1") }
    db.history.insert(("1", "b"), entry("1", tx.user_id, tx.now))
  })
}

fn anns_trip() -> Trip {
  Trip { plan: choir().plan, agent_id: "ann", holds: held([hotel()]) }
}

fn customer(trip_id: Str, name: Name) -> Private<SavedCustomer> {
  Private(trip_id, SavedCustomer { contact: Customer { name } })
}

fn entry(trip_id: Str, author_id: Str, at: Moment) -> Private<Entry> {
  Private(trip_id, Entry { at, author_id, event: :details_changed })
}

fn offer_on(day: Int) -> Offer { anns_trip().offer(march(day)) else never }

fn accepted_as_on(day: Int) -> Status { :accepted(offer_on(day), march(4)) }

fn reopen(edit trip: Trip) {
  trip.status = :open
  trip.reopenings += 1
}

fn call_on(day: Int) -> PhoneCall {
  PhoneCall { day: march(day), outcome: :no_answer, call_back: none }
}

test "the day changes at midnight in the agency's time zone" {
  new_york = Agency { time_zone: "America/New_York" }
  midnight = date("2027-03-02").start_of_day() + 5h
  expect new_york.today(midnight - 1ms) == date("2027-03-01")
  expect new_york.today(midnight) == date("2027-03-02")
  expect Agency {}.today(midnight - 1ms) == date("2027-03-02")
}

test "midnight follows the clocks when they change, and can be half an hour off or a day ahead" {
  (time_zone, day, after_utc_midnight): (Text, Int, Duration) = each(
    ("America/New_York", 14, 5h),
    ("America/New_York", 15, 4h),
    ("Asia/Kolkata", 15, -5h - 30m),
    ("Pacific/Kiritimati", 15, -14h),
  )
  midnight = march(day).start_of_day() + after_utc_midnight
  expect Agency { time_zone }.today(midnight - 1ms) == march(day - 1)
  expect Agency { time_zone }.today(midnight) == march(day)
}

// ## Answers

test "a trip is only accepted at what it costs that day, and not by a colleague" {
  expect trip_refusal(:ann, trip => trip.status = accepted_as_on(4)) == ""
  expect trip_refusal(:bo, trip => trip.status = accepted_as_on(4))
    == "only its agent or a supervisor handles a trip's customer"

  offer = each(
    offer_on(3),
    Offer { ..offer_on(4), total: 1 },
    Offer { ..offer_on(4), travelers: 21 },
    Offer { ..offer_on(4), departs: march(31) },
    Offer { ..offer_on(4), lines: [] },
  )
  expect trip_refusal(:ann, trip => trip.status = :accepted(offer, march(4)))
    == "a trip is only accepted at what it costs that day"
}

test "an answer or a call is saved with the agency's date" {
  day = each(3, 4, 5)
  rule = if day == 4 { "" } else { "an answer or a call is saved with the day it's made" }
  expect trip_refusal(:ann, trip => trip.status = :accepted(offer_on(4), march(day))) == rule
  expect trip_refusal(:ann, trip => trip.status = :declined(march(day))) == rule
  expect trip_refusal(:ann, trip => trip.last_call = call_on(day)) == rule
}

test "an answered trip stays as it was until it's reopened, but can be reassigned" {
  status = each(accepted_as_on(3), Status.declined(march(2)))
  expect trip_refusal(:sue, status, reopen) == ""
  expect trip_refusal(:sue, status, trip => trip.agent_id = "bo") == ""

  rule = "an answered trip stays as it was until it's reopened"
  expect trip_refusal(:sue, status, trip => trip.status = accepted_as_on(4)) == rule
  expect trip_refusal(:sue, status, trip => trip.status = :declined(march(4))) == rule
  expect trip_refusal(:sue, status, trip => trip.holds.clear()) == rule
  expect trip_refusal(:sue, status, trip => trip.plan.travelers = 3) == rule
  expect trip_refusal(:sue, status, trip => trip.last_call = call_on(4)) == rule
  expect customer_refusal(:sue, customer("1", "Nuno"), status) == rule
}

test "each reopening is counted" {
  (status, rule) = (each(accepted_as_on(3), Status.declined(march(2))), "each reopening is counted")
  expect trip_refusal(:sue, status, reopen) == ""
  expect trip_refusal(:sue, status, trip => trip.status = :open) == rule
  expect trip_refusal(:sue, status, trip => trip.reopenings += 1) == rule
  expect trip_refusal(:sue, trip => trip.reopenings -= 1) == rule
}

test "each change of a call-back date is counted" {
  (call_back, count): (Date?, Int) = (each(none, some(march(9))), each(0, 1))
  is_right = (call_back is none) == (count == 0)
  expect trip_refusal(:ann, trip => {
    trip.last_call = PhoneCall { ..call_on(4), call_back }
    trip.call_back_changes = count
  }) == if is_right { "" } else { "each change of a call-back date is counted" }
}

test "only a call that's answered changes when a customer was reached" {
  rule = "only a call that's answered changes when a customer was reached"
  answered = PhoneCall { ..call_on(4), outcome: :deciding }
  expect trip_refusal(:ann, trip => trip.last_call = answered) == ""
  expect trip_refusal(:ann, trip => trip.reached_earlier = march(4)) == rule

  kept = each(some(march(4)), none)
  expect refusal(:ann, last_call: answered, (db, tx) => {
    trip = Trip { ..anns_trip(), last_call: call_on(4), reached_earlier: kept }
    db.save_trip(edit tx, "1", trip, :called(call_on(4), ""))
  }) == if kept is none { rule } else { "" }
}

// ## Settings

test "no setting changes today's date once there's a trip" {
  rule = "no setting changes today's date once there's a trip"
  expect refusal(:al, (db, _) => db.agency.time_zone = "Pacific/Honolulu") == ""
  expect refusal(:al, (db, _) => db.agency.time_zone = "Asia/Tokyo") == rule
  expect refusal(:al, (db, _) => db.agency.time_zone = none) == rule
}

// ## The size of the group

// The same for a trip that goes from 20 travelers to 24, as its one hold goes from `was` to `now`.
fn resizing_refusal(was: Hold, now: Hold) -> Text {
  trip_refusal(:sue, hold: was, trip => {
    trip.plan.travelers = 24
    trip.holds = [now]
  })
}

fn for_24(hold: Hold) -> Hold { Hold { ..hold, terms: Terms { ..hold.terms, quantity: 24 } } }

test "seats and tour places follow the number of travelers, and nothing else changes with it" {
  rule = "seats and tour places follow the number of travelers"
  for hold in held([flights(), tram_tour()]) + [released(flights())] {
    expect resizing_refusal(hold, for_24(hold)) == ""
    expect resizing_refusal(hold, hold) == rule
    dearer = Hold { ..hold, terms: Terms { ..hold.terms, price: 999 } }
    expect resizing_refusal(hold, for_24(dearer)) == rule
  }

  others = held([Terms { ..hotel(), quantity: 20 }, Terms { ..flights(), quantity: 19 }])
  for hold in others + [confirmed(flights(), 400)] {
    expect resizing_refusal(hold, hold) == ""
    expect resizing_refusal(hold, for_24(hold)) == rule
  }
}

// ## Suppliers

const told_rule = "what a supplier is told fits the answer, and is counted"

fn confirm_at(edit trip: Trip, price: Price) {
  trip.holds[0].tell(Told { confirmation: Confirmation { price, number: "" } })
}

test "only an agreed piece is confirmed, at its held price while that runs, and it's counted" {
  (yes, seats) = (accepted_as_on(3), held([flights()])[0])
  expect trip_refusal(:ann, yes, trip => confirm_at(edit trip, 700)) == ""
  expect trip_refusal(:ann, yes, seats, trip => confirm_at(edit trip, 400)) == ""
  expect trip_refusal(:ann, yes, seats, trip => confirm_at(edit trip, 399)) == told_rule
  expect trip_refusal(:bo, yes, trip => confirm_at(edit trip, 700))
    == "only its agent or a supervisor handles a trip's customer"

  dropped = held([Terms { ..tram_tour(), held_until: march(3) }])[0]
  expect trip_refusal(:sue, yes, dropped, trip => confirm_at(edit trip, 40)) == told_rule
  expect trip_refusal(:sue, trip => confirm_at(edit trip, 700)) == told_rule
  expect trip_refusal(:sue, :declined(march(2)), trip => confirm_at(edit trip, 700)) == told_rule
  expect trip_refusal(:sue, yes, trip => trip.holds[0] = confirmed(hotel(), 700)) == told_rule
  expect trip_refusal(:sue, yes, trip => trip.holds[0].told_changes -= 1) == told_rule
  expect trip_refusal(:sue, trip => trip.holds.push(confirmed(flights(), 400))) == told_rule
}

test "only a declined trip's running hold is released, and only an open trip's is held again" {
  (no, seats, today) =
    (Status.declined(march(2)), held([flights()])[0], Told { released_on: march(4) })
  expect trip_refusal(:ann, no, seats, trip => trip.holds[0].tell(today)) == ""
  expect trip_refusal(:bo, no, seats, trip => trip.holds[0].tell(today))
    == "only its agent or a supervisor handles a trip's customer"
  expect trip_refusal(:ann, no, seats, trip => trip.holds[0].tell(Told { released_on: march(5) }))
    == told_rule
  expect trip_refusal(:ann, no, trip => trip.holds[0].tell(today)) == told_rule
  expect trip_refusal(
    :ann,
    each(:open, accepted_as_on(3)),
    seats,
    trip => trip.holds[0].tell(today),
  ) == told_rule

  expect trip_refusal(:bo, hold: released(flights()), trip => trip.holds[0].tell(Told {})) == ""
  expect trip_refusal(:bo, hold: released(hotel()), trip => trip.holds[0].tell(Told {}))
    == told_rule
  expect trip_refusal(:ann, no, released(flights()), trip => trip.holds[0].tell(Told {}))
    == told_rule
  expect trip_refusal(:ann, hold: released(flights()), trip => trip.holds[0] = seats) == told_rule
}

test "a confirmed piece stays as it is until a supervisor takes that back" {
  rule = "a confirmed piece stays as it is until a supervisor takes that back"
  rooms = confirmed(hotel(), 700)
  expect trip_refusal(:sue, hold: rooms, trip => trip.holds[0].tell(Told {})) == ""
  expect trip_refusal(:ann, hold: rooms, trip => trip.holds[0].tell(Told {})) == rule
  expect trip_refusal(:sue, hold: rooms, trip => trip.holds.clear()) == rule
  expect trip_refusal(:sue, hold: rooms, trip => trip.holds[0].terms.quantity = 9) == rule
  expect trip_refusal(:sue, accepted_as_on(3), rooms, trip => confirm_at(edit trip, 701)) == rule
}

test "a trip with a confirmed piece keeps its date and place" {
  (rooms, is_confirmed) = each((confirmed(hotel(), 700), true), (released(hotel()), false))
  rule = if is_confirmed { "a trip with a confirmed piece keeps its date and place" } else { "" }
  expect trip_refusal(:sue, hold: rooms, trip => trip.plan.departs = march(31)) == rule
  expect trip_refusal(:sue, hold: rooms, trip => trip.plan.destination = "Porto") == rule
  expect trip_refusal(:sue, hold: rooms, trip => trip.plan.group = "Band") == ""
}

test "an answer is saved with how each piece stood, and keeps that" {
  rooms = confirmed(hotel(), 700)
  expect trip_refusal(:ann, hold: rooms, trip => trip.set_answer(:declined(march(4)))) == ""
  expect trip_refusal(:ann, hold: rooms, trip => trip.status = :declined(march(4)))
    == "an answer is saved with how each piece stood"
  expect trip_refusal(:sue, accepted_as_on(3), rooms, trip => {
    trip.holds[0].told_when_answered = rooms.told
  }) == "an answered trip stays as it was until it's reopened"
}

// ## Who may do what

test "only its agent or a supervisor handles a trip's customer" {
  person = each(Person.ann, :sue, :bo)
  rule = if person is :bo { "only its agent or a supervisor handles a trip's customer" } else { "" }
  expect customer_refusal(person, customer("1", "Nuno")) == rule
  expect trip_refusal(person, trip => trip.plan.travelers = 3) == rule
  expect trip_refusal(person, trip => trip.last_call = call_on(4)) == rule
  expect trip_refusal(person, trip => trip.holds.clear()) == ""
}

test "only a supervisor reassigns a trip" {
  expect trip_refusal(:sue, trip => trip.agent_id = "bo") == ""
  expect trip_refusal(:ann, trip => trip.agent_id = "bo") == "only a supervisor reassigns a trip"
  expect trip_refusal(:bo, trip => trip.agent_id = "bo")
    == "only its agent or a supervisor handles a trip's customer"
}

test "only a supervisor takes back an acceptance" {
  expect trip_refusal(:ann, :declined(march(2)), reopen) == ""
  expect trip_refusal(:ann, accepted_as_on(3), reopen)
    == "only a supervisor takes back an acceptance"
}

test "only an admin changes the agency's settings, and not the currency of its trips" {
  expect refusal(:al, (db, _) => db.agency.time_zone = "America/Chicago") == ""
  expect refusal(:sue, (db, _) => db.agency.time_zone = "America/Chicago")
    == "only an admin changes the agency's settings"
  expect refusal(:al, (db, _) => db.agency.currency = :eur)
    == "the currency is fixed once there's a trip"
}

test "only a supervisor can set someone else's name" {
  person = each(Person.ann, :sue, :bo)
  expect refusal(person, (db, _) => db.names.put("ann", "Ann"))
    == if person is :bo { "only a supervisor can set someone else's name" } else { "" }
}

// ## Names

test "nobody takes a name that someone else has, however it's typed" {
  (name, is_taken): (UserName, Bool) = each(
    ("Zoë Lee", true),
    (" ZOË  lee", true),
    ("Zoe\u{308}\u{a0}Lee", true),
    ("Zo\u{200b}ë \u{ff2c}ee", true),
    ("Zoe Lee", false),
    ("Zoë Lee B", false),
  )
  expect refusal(:al, (db, _) => {
    db.names.put("ann", "Zoë Lee")
    db.names.put("bo", name)
  }) == if is_taken { "nobody takes a name that someone else has" } else { "" }
}

test "no new name has a control character, or changes the text's direction" {
  name: UserName = each("Lee\u{1}", "\u{202e}eeL", "L\u{200f}ee")
  expect refusal(:bo, (db, _) => db.names.put("bo", name))
    == "no new name has a control or changes direction"
}

// ## The record

test "a private row belongs to its own trip" {
  rule = "a private row belongs to its own trip"
  expect customer_refusal(:ann, customer("2", "Maria")) == rule
  expect refusal(:al, (db, tx) => db.history.put(("1", "b"), entry("2", "al", tx.now))) == rule
}

test "no trip is ever deleted" {
  expect refusal(:al, (db, tx) => {
    db.save_trip(edit tx, "1", anns_trip(), :details_changed)
    db.trips.remove("1")
  }) == "no trip is ever deleted"
}

test "a trip is started with a customer, and keeps one" {
  has_customer = each(true, false)
  expect refusal(:ann, (db, tx) => {
    db.save_trip(edit tx, "2", anns_trip(), :started)
    if has_customer { db.customers.insert("2", customer("2", "Nuno")) }
  }) == if has_customer { "" } else { "a trip is started with a customer" }

  expect customer_refusal(:ann, none) == "a private row belongs to its own trip"
}

test "every change to a trip or its customer goes in its history, which nobody rewrites" {
  rule = "every change to a trip goes in its history"
  expect refusal(:ann, (db, _) => db.trips.put("1", Trip { ..anns_trip(), holds: [] })) == rule
  expect refusal(:ann, (db, _) => db.customers.put("1", customer("1", "Nuno"))) == rule

  expect refusal(:al, (db, _) => db.history.remove(("1", "a")))
    == "a private row belongs to its own trip"
  expect refusal(:al, (db, tx) => db.history.put(("1", "a"), entry("1", "al", tx.now)))
    == "nobody rewrites a trip's history"
}
