// What the suppliers of answered trips have yet to be told, most urgent first.
import fields
import time { Date }
import server/backend { Now, User }
import ../share/booking { Errand, Piece }
import ../share/currency { Currency }
import ../share/hold { Hold }
import ./access { Viewer }
import ./state { State, Trip }
import ./user_names

pub data SupplierRow {
  trip_id: Text,
  group: Text,
  departs: Date,
  agent: Text,
  piece: Piece,
  errand: Errand,
  may_record: Bool,
}

pub SupplierRow is fields.Fields

pub data SupplierList { rows: List<SupplierRow>, today: Date, currency: Currency }

export query list(user: User, db: State, now: Now, everyone: Bool) -> SupplierList {
  // No supplier is forgotten until the group has left.
  claim succeeds and every id: Text {
    if db.trips.row(id) is some(trip)
        and is_followed(trip, user.id, everyone, db.agency.today(now)) {
      every hold in trip.holds {
        if has_errand(trip, hold, db.agency.today(now)) {
          any row in result.rows { row.trip_id == id and row.piece.hold == hold }
        }
      }
    }
  }

  // It has no other row, and shows each piece as it's saved.
  claim succeeds and every row in result.rows {
    db.trips.row(row.trip_id) is some(trip)
      and is_followed(trip, user.id, everyone, db.agency.today(now))
      and row.shows(trip, db.agency.today(now))
  }

  // A trip has no more rows than pieces to see to, so none is repeated. As with the calls, that's
  // only tested of everyone's list.
  claim if succeeds and not everyone and db.agency.today(now) returns day {
    every id: Text {
      if db.trips.row(id) is some(trip) {
        result.rows.count(row => row.trip_id == id)
          <= trip.holds.count(hold => has_errand(trip, hold, day))
      }
    }
  }

  claim succeeds
    and every i in 1..result.rows.size { may_precede(result.rows[i - 1], result.rows[i]) }

  (viewer, today) = (access.viewer(user), db.agency.today(now))
  found = trips_for(db, viewer.id, everyone, today)
  rows = rows_of_all(db, viewer, found, today)
  SupplierList { rows: in_order(rows), today, currency: db.agency.currency }
}

spec fn is_followed(trip: Trip, agent_id: Str, everyone: Bool, today: Date) -> Bool {
  trip.status is not :open
    and today <= trip.plan.departs
    and (everyone or trip.agent_id == agent_id)
}

spec fn has_errand(trip: Trip, hold: Hold, today: Date) -> Bool {
  if hold.told.confirmation is not none { return trip.status is :declined(_) }
  booking.agreed_price(hold, trip.status) is not none
    or (trip.status is :declined(_) and hold.is_running(today))
}

spec fn SupplierRow.shows(self, trip: Trip, today: Date) -> Bool {
  trip.holds.has(@piece.hold)
    and @piece == Piece.on(today, @piece.hold, trip.status, trip.reopenings)
    and booking.errand(@piece.hold, trip.status, trip.plan.departs, today) == @errand
}

spec fn may_precede(first: SupplierRow, second: SupplierRow) -> Bool {
  (a, b) = (first.piece.hold.terms, second.piece.hold.terms)
  match (first.errand, second.errand) {
    (:confirm(due, rise), :confirm(next_due, next_rise)) => {
      (is_vital, is_next_vital) =
        (a.is_essential and a.fallback is none, b.is_essential and b.fallback is none)
      if due != next_due { return due < next_due }
      if is_vital != is_next_vital { is_vital } else { rise >= next_rise }
    }
    (:release, :release) => a.held_until <= b.held_until
    (_, :confirm(_, _)) | (:release, _) => false
    else => true
  }
}

// How many of that list's pieces to confirm are due today or overdue.
pub fn count_due(db: State, agent_id: Str, everyone: Bool, today: Date) -> Int {
  trips_for(db, agent_id, everyone, today).sum(((_, trip)) => trip.holds.count(hold => {
    trip.errand(hold, today) is some(:confirm(due, _)) and due <= today
  }))
}

fn trips_for(db: State, agent_id: Str, everyone: Bool, today: Date) -> List<(Text, Trip)> {
  if everyone { db.answered_trips(today) } else { db.answered_trips_of(agent_id, today) }
}

fn rows_of_all(db: State, viewer: Viewer, found: [(Text, Trip)], today: Date) -> List<SupplierRow> {
  claim every row in result {
    any (id, trip) in found { row.trip_id == id and row.shows(trip, today) }
  }

  claim every (id, trip) in found {
    every hold in trip.holds {
      if has_errand(trip, hold, today) {
        any row in result { row.trip_id == id and row.piece.hold == hold }
      }
    }
  }

  claim if found.all_distinct(it => it.0) {
    every (id, trip) in found {
      result.count(row => row.trip_id == id)
        <= trip.holds.count(hold => has_errand(trip, hold, today))
    }
  }

  by_trip = found.map(((id, trip)) => rows_of(db, viewer, id, trip, today))
  prove every i in 0..found.size {
    if found.all_distinct(it => it.0) {
      by_trip.flat_map(rows => rows).count(row => row.trip_id == found[i].0) <= by_trip[i].size
    }
  } by {
    counted_once(by_trip, found[i].0, i)
  }

  by_trip.flat_map(rows => rows)
}

// If just one of the lists has rows of a trip, then joining them adds none.
proof fn counted_once(by_trip: [List<SupplierRow>], id: Text, at: Int) {
  claim if (every i in 0..by_trip.size {
    i == at or every row in by_trip[i] { row.trip_id != id }
  }) {
    by_trip.flat_map(rows => rows).count(row => row.trip_id == id)
      <= if 0 <= at < by_trip.size { by_trip[at].size } else { 0 }
  }

  if by_trip.size > 0 { counted_once(by_trip[..by_trip.size - 1], id, at) }
}

fn rows_of(db: State, viewer: Viewer, id: Str, trip: Trip, today: Date) -> List<SupplierRow> {
  claim every row in result { row.trip_id == id and row.shows(trip, today) }
  claim every hold in trip.holds {
    if has_errand(trip, hold, today) {
      any row in result { row.piece.hold == hold }
    }
  }

  claim result.size == trip.holds.count(hold => has_errand(trip, hold, today))

  trip.holds.filter_map(hold => row_of(db, viewer, id, trip, hold, today))
}

fn row_of(db: State, viewer: Viewer, id: Str, trip: Trip, hold: Hold, today: Date) -> SupplierRow? {
  errand = try trip.errand(hold, today)
  SupplierRow {
    trip_id: id,
    group: trip.plan.group,
    departs: trip.plan.departs,
    agent: user_names.name_of(db, trip.agent_id),
    piece: trip.piece(hold, today),
    errand,
    may_record: viewer.may(if errand is :cancel { :take_back } else { :tell_supplier }, trip),
  }
}

fn in_order(take rows: List<SupplierRow>) -> List<SupplierRow> {
  claim is_permutation(result, old rows)
  claim every i in 1..result.size { may_precede(result[i - 1], result[i]) }

  rows.sort_by(row => urgency(row))
  rows
}

fn urgency(row: SupplierRow) -> (Int, Date, Bool, Int) {
  terms = row.piece.hold.terms
  match row.errand {
    :confirm(due, rise) => (0, due, not terms.stops_trip(), -rise.units)
    :cancel => (1, row.departs, false, 0)
    :release => (2, terms.held_until, false, 0)
  }
}
