// What a supervisor sees and does. Every export here takes `Staff`, which refuses an agent.
import calls { Seen }
import fields
import time { Date }
import server/backend { Now, Staff, Tx }
import server/members { Member }
import ../share/event { Event }
import ../share/hold { Hold }
import ../share/pricing
import ./access { Viewer }
import ./state { State, Trip, database }
import ./trips { ShownTrip }
import ./user_names

// `pieces` are the essential ones that have been lost already, or else those that are lost after
// `last_day`.
pub data Risk { trip: ShownTrip, last_day: Date, is_lost: Bool, pieces: List<Text> }

pub Risk is fields.Fields

// The open and accepted trips that lose an essential piece within `days`, counting today, or have
// lost one. A piece that's confirmed, or held until the group leaves, is never lost, and a group
// that has left is past help. Those that can be saved come first.
export query at_risk(staff: Staff, db: State, now: Now, days: Int) -> List<Risk> {
  // It has each such trip, and no other.
  claim succeeds and every id: Text {
    if db.trips.row(id) is some(trip)
        and trip.status is not :declined(_)
        and is_losing(trip, db.agency.today(now), days) {
      any risk in result { risk.trip.id == id }
    }
  }

  claim succeeds and every risk in result {
    db.trips.row(risk.trip.id) is some(trip)
      and trip.status is not :declined(_)
      and is_losing(trip, db.agency.today(now), days)
      and risk.describes(trip, db.agency.today(now))
  }

  claim succeeds and every i in 1..result.size { may_precede(result[i - 1], result[i]) }

  (viewer, today) = (access.supervisor(staff), db.agency.today(now))
  found =
    db.open_trips() + db.answered_trips(today).filter(((_, trip)) => trip.status is :accepted(_, _))
  prove every (id, trip) in found {
    identical(db.trips.row(id), some(trip)) and trip.status is not :declined(_)
  }

  prove every id: Text {
    if db.trips.row(id) is some(trip)
        and trip.status is not :declined(_)
        and today <= trip.plan.departs {
      any row in found { row.0 == id }
    }
  }

  var risks = found.filter_map(((id, trip)) => risk_of(db, viewer, id, trip, today, days))
  risks.sort_by(risk => (risk.is_lost, risk.last_day))
  risks
}

fn risk_of(db: State, viewer: Viewer, id: Str, trip: Trip, today: Date, days: Int) -> Risk? {
  claim (result is not none) == is_losing(trip, today, days)
  claim if result is some(risk) { risk.trip.id == id and risk.describes(trip, today) }

  // Whatever the rules above say, it's no false alarm. The group hasn't left, and the trip can't be
  // booked after the day that the supervisor is given. Either it can't be booked today, or that day
  // comes before the departure.
  claim if result is some(risk) {
    today <= trip.plan.departs
      and (if risk.is_lost {
        pricing.total(trip.holds, today) is none
      } else {
        today <= risk.last_day < trip.plan.departs
      })
      and every day: Date {
        if risk.last_day < day { pricing.total(trip.holds, day) is none }
      }
  }

  if trip.plan.departs < today { return none }
  exposed = trip.holds.filter(hold => hold.standing(trip.plan.departs) is :lost)
  last_day = try exposed.map(hold => last_held(hold)).min()
  prove any hold in exposed { end_of(hold) == last_day }
  prove any hold in trip.holds { can_be_lost(hold, trip) and end_of(hold) == last_day }
  prove every hold in trip.holds {
    if can_be_lost(hold, trip) { last_day <= end_of(hold) }
  }

  is_lost = exposed.any(hold => not hold.is_running(today))
  if not is_lost and time.days_between(today, last_day) >= days { return none }
  going = trip.holds.filter(hold => {
    if is_lost {
      hold.standing(today) is :lost
    } else {
      hold.terms.stops_trip() and hold.ends_on(last_day)
    }
  })

  if is_lost {
    prove every hold in trip.holds { (hold.standing(today) is :lost) == is_gone(hold, today) }
    prove going == trip.holds.filter(hold => is_gone(hold, today))
  } else {
    prove today <= last_day < trip.plan.departs
    prove every hold in trip.holds {
      (hold.terms.stops_trip() and hold.ends_on(last_day))
        == (can_be_lost(hold, trip) and end_of(hold) <= last_day)
    }
  }

  Risk {
    trip: trips.shown(db, viewer, id, trip, today),
    last_day,
    is_lost,
    pieces: going.map(hold => hold.terms.name),
  }
}

fn last_held(hold: Hold) -> Date { hold.told.released_on else hold.terms.held_until }

// These are written from the brief, and share no code with `risk_of`.

spec fn is_gone(hold: Hold, day: Date) -> Bool {
  hold.terms.is_essential
    and hold.terms.fallback is none
    and hold.told.confirmation is none
    and (hold.told.released_on is not none or hold.terms.held_until < day)
}

spec fn can_be_lost(hold: Hold, trip: Trip) -> Bool { is_gone(hold, trip.plan.departs) }

spec fn end_of(hold: Hold) -> Date {
  if hold.told.released_on is some(day) { day } else { hold.terms.held_until }
}

spec fn is_losing(trip: Trip, today: Date, days: Int) -> Bool {
  today <= trip.plan.departs and any hold in trip.holds {
    can_be_lost(hold, trip)
      and (is_gone(hold, today) or time.days_between(today, hold.terms.held_until) < days)
  }
}

// It gives the day of the first loss, and names each piece that has gone. If none has, it names
// each that goes once that day is over.
spec fn Risk.describes(self, trip: Trip, today: Date) -> Bool {
  gone = trip.holds.filter(hold => {
    if @is_lost {
      is_gone(hold, today)
    } else {
      can_be_lost(hold, trip) and end_of(hold) <= @last_day
    }
  })

  @trip.shows(trip, today)
    and @is_lost == (any hold in trip.holds { is_gone(hold, today) })
    and (any hold in trip.holds { can_be_lost(hold, trip) and end_of(hold) == @last_day })
    and (every hold in trip.holds {
      if can_be_lost(hold, trip) { @last_day <= end_of(hold) }
    })
    and @pieces == gone.map(hold => hold.terms.name)
}

spec fn may_precede(first: Risk, second: Risk) -> Bool {
  if first.is_lost != second.is_lost { return second.is_lost }
  first.last_day <= second.last_day
}

pub data Colleague { key id: Text, name: Text, open_trips: Int, can_take_trips: Bool }

// Everyone who can be given a trip, and anyone who has left with customers or suppliers to call.
export query team(_staff: Staff, now: Now) -> List<Colleague> {
  everyone = database.members().list().items.map(member => Colleague {
    id: member.id,
    name: user_names.name_of(database.state(), member.id),
    open_trips: database.state().trips.count_by(it => it.open, member.id),
    can_take_trips: is_working(member),
  })

  everyone.filter(
    it => it.can_take_trips or it.open_trips > 0 or has_errands(database.state(), it.id, now)
  )
}

fn has_errands(db: State, agent_id: Str, now: Moment) -> Bool {
  today = db.agency.today(now)
  db.answered_trips_of(agent_id, today)
    .any(((_, trip)) => { trip.holds.any(hold => trip.errand(hold, today) is not none) })
}

fn is_working(member: Member) -> Bool { not member.disabled and not member.invited }

// `seen` is the id of the agent whom the supervisor meant to take the trip from.
export mutation reassign(
  _: Staff,
  edit db: State,
  edit tx: Tx,
  trip_id: Text,
  seen: Seen<Text>,
  agent_id: Text,
) {
  var trip = access.trip(db, access.writer(tx), trip_id, :reassign)
  seen.check_unchanged(trip.agent_id, message: "Someone else has just reassigned this trip.")
  if not (tx.members.get(agent_id) is some(member) and is_working(member)) {
    fail calls.invalid("They can't sign in, so they can't take a trip.", field: "agent_id")
  }

  if agent_id == trip.agent_id { return }
  event = Event.handed_over(trip.agent_id, agent_id)
  trip.agent_id = agent_id
  db.save_trip(edit tx, trip_id, trip, event)
}
