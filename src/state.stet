// What the server saves. Rows are held in memory, and each change is synced to a log on disk before
// the reply is sent. rules.stet says how they may change.
part rules
part rules/answers
part rules/group_size
part rules/names
part rules/record
part rules/roles
part rules/settings
part rules/suppliers

import time { Date }
import tzdata
import server/members
import server/private_rows { Private }
import server/saved_state
import server/store
import ../share/booking { Errand, Piece }
import ../share/currency { Currency }
import ../share/customer { Customer }
import ../share/event { Event, PhoneCall, Promise }
import ../share/hold { Hold, Terms, Told }
import ../share/offer { Answer, Offer, Status }
import ../share/plan { Plan }
import ../share/pricing
import ./roles { Role }
import ./user_names { UserName, name_key }

pub data NameIndexes { name_key: store.Index<Text> }

pub NameIndexes is store.Indexes<Text, UserName> {
  fn add_keys(edit self, _id: Text, name: UserName) { @name_key.add(name_key(name)) }
}

// The time zone is none until an admin has chosen one.
pub data Agency { time_zone: Text? = none, currency: Currency = :usd }

// Holds expire by the agency's calendar, wherever the server or the agent may be.
pub fn Agency.today(self, now: Moment) -> Date {
  zone = tzdata.load(@time_zone else "UTC") else panic("only a known time zone is saved")
  zone.to_local(now).date
}

pub data Trip {
  plan: Plan,
  agent_id: Text,
  holds: List<Hold> = [],
  status: Status = :open,
  last_call: PhoneCall? = none,
  reached_earlier: Date? = none,  // What `last_reached` was before `last_call`.
  call_back_changes: Int = 0,
  reopenings: Int = 0,
}

pub fn Trip.answer(self) -> Answer { Answer { status: @status, reopenings: @reopenings } }

// What a piece was agreed at depends on how it stood with its supplier, so that's kept too.
pub fn Trip.set_answer(edit self, take status: Status) {
  @status = status
  @holds = @holds.map(hold => Hold { ..hold, told_when_answered: hold.told })
}

pub fn Trip.promise(self) -> Promise {
  Promise { day: @last_call?.call_back, changes: @call_back_changes }
}

// The day of the latest call that was "Still deciding".
pub fn Trip.last_reached(self) -> Date? {
  if @last_call is some(call) and call.outcome is :deciding { call.day } else { @reached_earlier }
}

pub fn Trip.offer(self, today: Date) -> Offer? {
  claim if result is some(offer) {
    today <= @plan.departs and pricing.total(@holds, today) == offer.total
  }

  Offer.on(today, @plan, @holds)
}

pub fn Trip.piece(self, hold: Hold, today: Date) -> Piece {
  Piece.on(today, hold, @status, @reopenings)
}

pub fn Trip.errand(self, hold: Hold, today: Date) -> Errand? {
  booking.errand(hold, @status, @plan.departs, today)
}

// `open` finds the trips that are waiting for an answer, by their agent. `answered` finds the
// others by the number of their departure day, to skip the groups that have left.
pub data TripIndexes {
  open: store.Index<Text>,
  answered: store.Index<Int>,
  answered_by_agent: store.Index<Text>,
}

pub TripIndexes is store.Indexes<Text, Trip> {
  fn add_keys(edit self, _id: Text, trip: Trip) {
    if trip.status is :open {
      @open.add(trip.agent_id)
    } else {
      @answered.add(trip.plan.departs.day_number())
      @answered_by_agent.add(trip.agent_id)
    }
  }
}

// A page is sent only `contact`, so a field that's added here stays on the server.
pub data SavedCustomer { contact: Customer }

pub data Entry { at: Moment, author_id: Text, event: Event }

pub type State {
  pub agency: Agency = Agency {},

  // By user id. Show these to others, and not email addresses.
  pub names: store.Table<Text, UserName, store.InMemory, NameIndexes> = store.Table(),
  pub trips: store.Table<Text, Trip, store.InMemory, TripIndexes> = store.Table(),  // by id

  // Each of these rows is owned by its trip, and only access.read_row can read one.
  pub customers: store.Table<Text, Private<SavedCustomer>> = store.Table(),  // by trip id
  pub history: store.Table<(Text, Text), Private<Entry>> = store.Table(),    // by trip id and id
}

pub fn State.open_trips(self) -> List<(Text, Trip)> {
  claim every id: Text {
    if @trips.row(id)?.status is some(:open) {
      any row in result { row.0 == id }
    }
  }

  claim every (id, trip) in result {
    identical(@trips.row(id), some(trip)) and trip.status is :open
  }

  @trips.all_by(it => it.open).to_list()
}

pub fn State.open_trips_of(self, agent_id: Str) -> List<(Text, Trip)> {
  claim every id: Text {
    if @trips.row(id) is some(trip) and trip.status is :open and trip.agent_id == agent_id {
      any row in result { row.0 == id }
    }
  }

  claim every (id, trip) in result {
    identical(@trips.row(id), some(trip)) and trip.status is :open and trip.agent_id == agent_id
  }

  claim every i in 0..result.size {
    every j in 0..i { result[j].0 != result[i].0 }
  }

  @trips.all_with_key(it => it.open, agent_id).to_list()
}

// The accepted and declined trips whose groups haven't left.
pub fn State.answered_trips(self, today: Date) -> List<(Text, Trip)> {
  claim every id: Text {
    if @trips.row(id) is some(trip) and trip.status is not :open and today <= trip.plan.departs {
      any row in result { row.0 == id }
    }
  }

  claim every (id, trip) in result {
    identical(@trips.row(id), some(trip))
      and trip.status is not :open
      and today <= trip.plan.departs
  }

  @trips.all_by(it => it.answered).from(today.day_number()).to_list()
}

pub fn State.answered_trips_of(self, agent_id: Str, today: Date) -> List<(Text, Trip)> {
  claim every id: Text {
    if @trips.row(id) is some(trip)
        and trip.status is not :open
        and today <= trip.plan.departs
        and trip.agent_id == agent_id {
      any row in result { row.0 == id }
    }
  }

  claim every (id, trip) in result {
    identical(@trips.row(id), some(trip))
      and trip.status is not :open
      and today <= trip.plan.departs
      and trip.agent_id == agent_id
  }

  claim every i in 0..result.size {
    every j in 0..i { result[j].0 != result[i].0 }
  }

  found = @trips.all_with_key(it => it.answered_by_agent, agent_id).to_list()
  found.filter(((_, trip)) => today <= trip.plan.departs)
}

// Every change to a trip comes through here, so that its history says what happened.
pub fn State.save_trip(
  edit self,
  edit tx: saved_state.Tx,
  id: Str,
  take trip: Trip,
  take event: Event,
) {
  @trips.put(id, trip)
  entry = Entry { at: tx.now, author_id: tx.user_id, event }
  @history.insert((id, tx.new_id()), Private(id, entry))
}

pub State is store.Tables

pub const database = saved_state.Database<State>.new()

// Users sign in with an email address that they've shown is theirs. Their session is in a cookie.
pub const store_options: saved_state.Options = saved_state.Options {
  members: members.Options {
    token_transport: :cookie,
    names: :confirmed_emails,
    // So that an admin who leaves can be removed by another.
    top_role: Role.admin.rank(),
  },
}
