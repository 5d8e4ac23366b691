// The open trips, in the order that their customers should be called.
import time { Date }
import server/backend { Now, User }
import ../share/currency { Currency }
import ../share/offer
import ../share/pricing
import ../share/waiting
import ./access
import ./state { State }
import ./trips { ShownTrip }

pub data CallList { trips: List<ShownTrip>, today: Date, currency: Currency, needs_setup: Bool }

export query calls(user: User, db: State, now: Now, everyone: Bool) -> CallList {
  (viewer, today) = (access.viewer(user), db.agency.today(now))
  found = if everyone { db.open_trips() } else { db.open_trips_of(viewer.id) }
  CallList {
    trips: in_call_order(found.map(((id, trip)) => trips.shown(db, viewer, id, trip, today))),
    today,
    currency: db.agency.currency,
    needs_setup: db.agency.time_zone is none,
  }
}

fn in_call_order(take open: List<ShownTrip>) -> List<ShownTrip> {
  // No trip is left out, and none comes after one that has longer to go.
  claim is_permutation(result, old open)
  claim every i in 1..result.size {
    if deadline(result[i]) is some(later) {
      deadline(result[i - 1]) is some(earlier) and earlier <= later
    }
  }

  open.sort_by(trip => urgency(trip))
  open
}

fn deadline(trip: ShownTrip) -> Date? { offer.deadline(trip.today, trip.plan, trip.holds) }

// Trips with no hold running go last. Of those that share a day, one that would lose an essential
// piece goes first, and then the one whose price would rise most.
fn urgency(trip: ShownTrip) -> (Bool, Date, Bool, Int) {
  expiry = deadline(trip) else return (true, trip.plan.departs, false, 0)
  cost = waiting.cost(trip.holds, trip.today, pricing.day_after(expiry) else expiry)
  (false, expiry, cost.lost.is_empty(), -cost.extra.units)
}
