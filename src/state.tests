// These tests break each rule in `State.rules` on purpose. The mutations never do, so nothing else
// would notice if a rule were weakened or removed. The same works for a rule that you add.
import ../share/plan { Name }
import ../share/pricing { held, hotel, march }
import ./trips { choir, date }

// Returns whether the rules let `user_id` make this edit on March 4, starting from a State in which
// Ann has one trip. Its hotel's hold ended the day before.
fn is_allowed(
  user_id: Str,
  role: Int = 0,
  status: Status = :open,
  make_edit: fn(edit State),
) -> Bool {
  var before = State {}
  before.trips.insert("1", Trip { ..anns_trip(), status })
  before.customers.insert("1", customer_named("Maria"))
  before.history.insert(("1", "a"), entry("1", :started))
  var after = copy before, tx = saved_state.fake_tx(user_id, march(4).start_of_day(), role)
  make_edit(edit after)
  saved_state.run_rules(before, after, edit tx)
  tx.broken_rule is none
}

fn anns_trip() -> Trip {
  Trip { plan: choir().plan, agent_id: "ann", holds: held([hotel()]) }
}

fn customer_named(name: Name) -> Private<SavedCustomer> {
  Private("1", SavedCustomer { contact: Customer { name } })
}

test "only a supervisor can set someone else's name" {
  expect is_allowed("ann", current => current.names.put("ann", "Ann"))
  expect not is_allowed("bo", current => current.names.put("ann", "Ann"))
  expect is_allowed("bo", Role.supervisor.rank(), current => current.names.put("ann", "Ann"))
}

test "no trip is ever deleted" {
  expect not is_allowed("ann", Role.admin.rank(), current => {
    edit_trip(edit current, _ => {})
    current.trips.remove("1")
  })
}

test "only an admin changes the agency's settings, and not the currency of its trips" {
  (supervisor, admin) = (Role.supervisor.rank(), Role.admin.rank())
  expect is_allowed("al", admin, current => current.agency.time_zone = "Asia/Tokyo")
  expect not is_allowed("sue", supervisor, current => current.agency.time_zone = "Asia/Tokyo")
  expect not is_allowed("al", admin, current => current.agency.currency = :eur)
}

test "the day changes at midnight in the agency's time zone" {
  new_york = Agency { time_zone: "America/New_York" }
  midnight = date("2027-03-02").start_of_day() + 5h
  expect new_york.today(midnight - 1ms) == date("2027-03-01")
  expect new_york.today(midnight) == date("2027-03-02")
  expect Agency {}.today(midnight - 1ms) == date("2027-03-02")
}

// Changes Ann's trip as a mutation would, with a line in its history.
fn edit_trip(edit current: State, make_edit: fn(edit Trip)) {
  _ = current.trips.update("1", trip => make_edit(edit trip))
  current.history.put(("1", "b"), entry("1", :details_changed))
}

fn change_customer(edit current: State) {
  current.customers.put("1", customer_named("Nuno"))
  edit_trip(edit current, _ => {})
}

fn entry(trip_id: Str, event: Event) -> Private<Entry> {
  Private(trip_id, Entry { at: Moment.epoch(), author_id: "ann", event })
}

test "only its agent or a supervisor handles a trip's customer" {
  (person, role, may) = each(("ann", 0, true), ("sue", 1, true), ("bo", 0, false))
  expect may == is_allowed(person, role, current => change_customer(edit current))
  expect may
    == is_allowed(person, role, current => edit_trip(edit current, trip => trip.plan.travelers = 3))
}

test "a private row belongs to its own trip" {
  expect not is_allowed("ann", current => {
    change_customer(edit current)
    current.customers.put("1", Private("2", SavedCustomer { contact: choir().customer }))
  })
}

test "a trip is started with a customer, and keeps one" {
  has_customer = each(true, false)
  expect has_customer == is_allowed("ann", current => {
    current.trips.insert("2", anns_trip())
    current.history.insert(("2", "a"), entry("2", :started))
    if has_customer {
      current.customers.insert("2", Private("2", SavedCustomer { contact: choir().customer }))
    }
  })

  expect not is_allowed("ann", current => {
    change_customer(edit current)
    current.customers.remove("1")
  })
}

test "every change to a trip goes in its history, which nobody rewrites" {
  admin = Role.admin.rank()
  expect not is_allowed("ann", current => {
    _ = current.trips.update("1", trip => { trip.plan.travelers = 3 })
  })

  expect not is_allowed("ann", current => current.customers.put("1", customer_named("Nuno")))
  expect not is_allowed("al", admin, current => current.history.remove(("1", "a")))
  expect not is_allowed(
    "al",
    admin,
    current => current.history.put(("1", "a"), entry("1", :details_changed)),
  )
  expect not is_allowed(
    "al",
    admin,
    current => current.history.put(("1", "b"), entry("2", :started)),
  )
}

fn accepted_as_on(day: Int) -> Status {
  :accepted(anns_trip().offer(march(day)) else never, march(4))
}

fn set_status(edit current: State, status: Status) {
  edit_trip(edit current, trip => trip.status = status)
}

test "a trip is only accepted at what it costs that day, and not by a colleague" {
  expect is_allowed("ann", current => set_status(edit current, accepted_as_on(4)))
  expect not is_allowed("ann", current => set_status(edit current, accepted_as_on(3)))
  expect not is_allowed("bo", current => set_status(edit current, accepted_as_on(4)))
}

test "an answered trip stays as it was until it's reopened" {
  status = each(accepted_as_on(3), Status.declined(march(2)))
  expect is_allowed("sue", 1, status, current => set_status(edit current, :open))
  expect not is_allowed("sue", 1, status, current => set_status(edit current, accepted_as_on(4)))
  expect not is_allowed(
    "sue",
    1,
    status,
    current => edit_trip(edit current, trip => trip.holds.clear()),
  )
  expect not is_allowed(
    "sue",
    1,
    status,
    current => edit_trip(edit current, trip => trip.plan.travelers = 3),
  )
}

test "an answered trip keeps its customer and its last call, but can be reassigned" {
  status = each(accepted_as_on(3), Status.declined(march(2)))
  call = PhoneCall { day: march(4), outcome: :no_answer, call_back: none }
  expect not is_allowed("sue", 1, status, current => change_customer(edit current))
  expect not is_allowed(
    "sue",
    1,
    status,
    current => edit_trip(edit current, trip => trip.last_call = call),
  )
  expect is_allowed(
    "sue",
    1,
    status,
    current => edit_trip(edit current, trip => trip.agent_id = "bo"),
  )
}

test "only a supervisor takes back an acceptance" {
  expect is_allowed("ann", 0, :declined(march(2)), current => set_status(edit current, :open))
  expect not is_allowed("ann", 0, accepted_as_on(3), current => set_status(edit current, :open))
}

test "only a supervisor reassigns a trip" {
  (person, role, may) = each(("sue", 1, true), ("ann", 0, false), ("bo", 0, false))
  expect may
    == is_allowed(person, role, current => edit_trip(edit current, trip => trip.agent_id = "bo"))
}
