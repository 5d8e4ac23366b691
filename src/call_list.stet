// The open trips, in the order that their customers should be called.
import time { Date }
import server/backend { Now, User }
import ../share/currency { Currency }
import ../share/offer
import ../share/pricing
import ../share/waiting
import ./access
import ./state { State, Trip }
import ./supplier_list
import ./trips { ShownTrip }

pub data CallList {
  trips: List<ShownTrip>,
  pieces_due: Int,
  today: Date,
  currency: Currency,
  needs_setup: Bool,
}

export query calls(user: User, db: State, now: Now, everyone: Bool) -> CallList {
  // Nobody is forgotten: it has each of the caller's open trips, or of everyone's.
  claim succeeds and every id: Text {
    if db.trips.row(id) is some(trip) and is_to_call(trip, user.id, everyone) {
      any listed in result.trips { listed.id == id }
    }
  }

  // It has no other trip, and shows each as it's saved.
  claim succeeds and every listed in result.trips {
    db.trips.row(listed.id) is some(trip)
      and is_to_call(trip, user.id, everyone)
      and listed.shows(trip, db.agency.today(now))
  }

  // A proof can't tell that a walk of a whole index repeats no row, so that's only tested of
  // everyone's list.
  claim if succeeds and not everyone {
    every i in 0..result.trips.size {
      every j in 0..i { result.trips[j].id != result.trips[i].id }
    }
  }

  // No call comes after one that has longer to go.
  claim succeeds
    and every i in 1..result.trips.size { may_precede(result.trips[i - 1], result.trips[i]) }

  (viewer, today) = (access.viewer(user), db.agency.today(now))
  found = if everyone { db.open_trips() } else { db.open_trips_of(viewer.id) }
  CallList {
    trips: in_call_order(found.map(((id, trip)) => trips.shown(db, viewer, id, trip, today))),
    pieces_due: supplier_list.count_due(db, viewer.id, everyone, today),
    today,
    currency: db.agency.currency,
    needs_setup: db.agency.time_zone is none,
  }
}

spec fn is_to_call(trip: Trip, agent_id: Str, everyone: Bool) -> Bool {
  trip.status is :open and (everyone or trip.agent_id == agent_id)
}

spec fn may_precede(first: ShownTrip, second: ShownTrip) -> Bool {
  later = offer.deadline(second.today, second.plan, second.holds) else return true
  offer.deadline(first.today, first.plan, first.holds) is some(earlier) and earlier <= later
}

fn in_call_order(take open: List<ShownTrip>) -> List<ShownTrip> {
  // No trip is left out, and none comes after one that has longer to go.
  claim is_permutation(result, old open)
  claim every i in 1..result.size { may_precede(result[i - 1], result[i]) }

  open.sort_by(trip => urgency(trip))
  open
}

fn deadline(trip: ShownTrip) -> Date? { offer.deadline(trip.today, trip.plan, trip.holds) }

// Trips with no deadline go last. Of those that share a day, one that would lose an essential
// piece goes first, and then the one whose price would rise most.
fn urgency(trip: ShownTrip) -> (Bool, Date, Bool, Int) {
  expiry = deadline(trip) else return (true, trip.plan.departs, false, 0)
  cost = waiting.cost(trip.holds, trip.today, pricing.day_past(expiry))
  (false, expiry, cost.lost.is_empty(), -cost.extra.units)
}
