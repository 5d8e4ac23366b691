// What the server saves, and the rules that it follows. Rows are held in memory, and each change is
// synced to a log on disk before the reply is sent.
import time { Date }
import tzdata
import server/members
import server/private_rows { Private }
import server/saved_state
import server/store
import ../share/currency { Currency }
import ../share/customer { Customer }
import ../share/event { Event, PhoneCall }
import ../share/hold { Hold }
import ../share/offer { Offer, Status }
import ../share/plan { Plan }
import ./roles { Role }

// A form shows the message that follows each `where`.
pub type UserName = Text
  where not it.is_blank() and it.char_count() <= 100, "Enter a name of up to 100 characters."

// The time zone is none until an admin has chosen one.
pub data Agency { time_zone: Text? = none, currency: Currency = :usd }

// Holds expire by the agency's calendar, wherever the server or the agent may be.
pub fn Agency.today(self, now: Moment) -> Date {
  zone = tzdata.load(@time_zone else "UTC") else panic("only a known time zone is saved")
  zone.to_local(now).date
}

pub data Trip {
  plan: Plan,
  agent_id: Text,
  holds: List<Hold> = [],
  status: Status = :open,
  last_call: PhoneCall? = none,
}

pub fn Trip.offer(self, today: Date) -> Offer? { Offer.on(today, @plan, @holds) }

// `open` finds the trips that are waiting for an answer, by their agent.
pub data TripIndexes { open: store.Index<Text> }

pub TripIndexes is store.Indexes<Text, Trip> {
  fn add_keys(edit self, _id: Text, trip: Trip) {
    if trip.status is :open { @open.add(trip.agent_id) }
  }
}

// A page is sent only `contact`, so a field that's added here stays on the server.
pub data SavedCustomer { contact: Customer }

pub data Entry { at: Moment, author_id: Text, event: Event }

pub type State {
  pub agency: Agency = Agency {},

  // By user id. Show these to others, and not email addresses.
  pub names: store.Table<Text, UserName> = store.Table(),
  pub trips: store.Table<Text, Trip, store.InMemory, TripIndexes> = store.Table(),  // by id

  // Each of these rows is owned by its trip, and only access.read_row can read one.
  pub customers: store.Table<Text, Private<SavedCustomer>> = store.Table(),  // by trip id
  pub history: store.Table<(Text, Text), Private<Entry>> = store.Table(),    // by trip id and id
}

pub fn State.open_trips(self) -> List<(Text, Trip)> { @trips.all_by(it => it.open).to_list() }

pub fn State.open_trips_of(self, agent_id: Str) -> List<(Text, Trip)> {
  @trips.all_with_key(it => it.open, agent_id).to_list()
}

// Every change to a trip comes through here, so that its history says what happened.
pub fn State.save_trip(
  edit self,
  edit tx: saved_state.Tx,
  id: Str,
  take trip: Trip,
  take event: Event,
) {
  @trips.put(id, trip)
  entry = Entry { at: tx.now, author_id: tx.user_id, event }
  @history.insert((id, tx.new_id()), Private(id, entry))
}

pub State is store.Tables

pub const database = saved_state.Database<State>.new()

// Users sign in with an email address that they've shown is theirs. Their session is in a cookie.
pub const store_options: saved_state.Options = saved_state.Options {
  members: members.Options {
    token_transport: :cookie,
    names: :confirmed_emails,
    // So that an admin who leaves can be removed by another. Any admin can then demote or disable
    // the rest, so say that in your README.
    top_role: Role.admin.rank(),
  },
}

pub State is saved_state.Stored {
  keeps_members = true
  keeps_jobs = true
  staff_role = Role.supervisor.rank()  // The lowest rank for an export that takes `Staff`.

  // This runs after every change, whichever mutation, job or sign-up made it. If a rule is broken,
  // nothing is saved. To add a rule, copy one of these, and test it in state.tests.
  fn rules(before: State, after: State, edit tx: saved_state.Tx) {
    // A new table won't compile until it's listed here. Give it a rule, or write `name: _`.
    State { agency, names, trips, customers, history } = after

    only_own_name = names.all_changes(before.names, (member_id, _, _) => member_id == tx.user_id)
    tx.guard_rule(
      "only a supervisor can set someone else's name",
      only_own_name or tx.role >= Role.supervisor.rank(),
    )

    settings_by_admin = agency == before.agency or tx.role >= Role.admin.rank()
    tx.guard_rule("only an admin changes the agency's settings", settings_by_admin)

    same_currency = agency.currency == before.agency.currency or before.trips.size() == 0
    tx.guard_rule("the currency is fixed once there's a trip", same_currency)

    none_removed = trips.all_changes(before.trips, (_, _, trip) => trip is not none)
    tx.guard_rule("no trip is ever deleted", none_removed)

    is_supervisor = tx.role >= Role.supervisor.rank()
    trip_by_agent = trips.all_changes(before.trips, (_, old_trip, new_trip) => {
      (some(was), some(now)) = (old_trip, new_trip) else return true
      was.agent_id == tx.user_id
        or (now.plan == was.plan and now.status == was.status and now.last_call == was.last_call)
    })

    customer_by_agent = customers.all_changes(before.customers, (trip_id, _, _) => {
      trips.get(trip_id)?.agent_id == tx.user_id
    })

    tx.guard_rule(
      "only its agent or a supervisor handles a trip's customer",
      is_supervisor or (trip_by_agent and customer_by_agent),
    )

    same_agent = trips.all_changes(before.trips, (_, old_trip, new_trip) => {
      new_trip?.agent_id == (old_trip?.agent_id else tx.user_id)
    })

    tx.guard_rule("only a supervisor reassigns a trip", is_supervisor or same_agent)

    at_current_price = trips.all_changes(before.trips, (_, old_trip, new_trip) => {
      trip = new_trip else return true
      :accepted(offer, _) = trip.status else return true
      old_trip?.status == trip.status or trip.offer(agency.today(tx.now)) == offer
    })

    tx.guard_rule("a trip is only accepted at what it costs that day", at_current_price)

    stays_answered = trips.all_changes(before.trips, (_, old_trip, new_trip) => {
      (some(was), some(now)) = (old_trip, new_trip) else return true
      was.status is :open
        or (now.plan == was.plan
          and now.holds == was.holds
          and (now.status == was.status or now.status is :open))
    })

    tx.guard_rule("an answered trip stays as it was until it's reopened", stays_answered)

    stays_accepted = trips.all_changes(before.trips, (_, old_trip, new_trip) => {
      old_trip?.status is not some(:accepted(_, _)) or new_trip?.status == old_trip?.status
    })

    tx.guard_rule("only a supervisor takes back an acceptance", is_supervisor or stays_accepted)

    owned_by_trip = customers.all_changes(
      before.customers,
      (trip_id, _, row) => row?.owner == trip_id,
    ) and history.all_changes(before.history, (key, _, row) => row?.owner == key.0)
    tx.guard_rule("a private row belongs to its own trip", owned_by_trip)

    is_recorded = trips.all_changes(before.trips, (id, _, _) => {
      history.count_under(id) > before.history.count_under(id)
    })

    tx.guard_rule("every change to a trip goes in its history", is_recorded)

    history_is_fixed = history.all_old_rows(before.history, _ => false)
    tx.guard_rule("nobody rewrites a trip's history", history_is_fixed)
  }
}
