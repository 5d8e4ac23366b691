// What the suppliers of answered trips have yet to be told, most urgent first.
import fields
import time { Date }
import server/backend { Now, User }
import ../share/booking { Errand, Piece }
import ../share/currency { Currency }
import ../share/hold { Hold }
import ./access { Viewer }
import ./account
import ./state { State, Trip }

pub data SupplierRow {
  trip_id: Text,
  group: Text,
  departs: Date,
  agent: Text,
  piece: Piece,
  errand: Errand,
  may_record: Bool,
}

pub SupplierRow is fields.Fields

pub data SupplierList { rows: List<SupplierRow>, today: Date, currency: Currency }

export query list(user: User, db: State, now: Now, everyone: Bool) -> SupplierList {
  (viewer, today) = (access.viewer(user), db.agency.today(now))
  found = trips_for(db, viewer.id, everyone, today)
  var rows = found.flat_map(((id, trip)) => rows_of(db, viewer, id, trip, today))
  rows.sort_by(row => urgency(row))
  SupplierList { rows, today, currency: db.agency.currency }
}

// How many of that list's pieces to confirm are due today or overdue.
pub fn count_due(db: State, agent_id: Str, everyone: Bool, today: Date) -> Int {
  trips_for(db, agent_id, everyone, today).sum(((_, trip)) => trip.holds.count(hold => {
    booking.errand(hold, trip.status, trip.plan.departs, today) is some(:confirm(due, _))
      and due <= today
  }))
}

pub fn trips_for(db: State, agent_id: Str, everyone: Bool, today: Date) -> List<(Text, Trip)> {
  if everyone { db.answered_trips(today) } else { db.answered_trips_of(agent_id, today) }
}

pub fn rows_of(db: State, viewer: Viewer, id: Str, trip: Trip, today: Date) -> List<SupplierRow> {
  trip.holds.filter_map(hold => row_of(db, viewer, id, trip, hold, today))
}

fn row_of(db: State, viewer: Viewer, id: Str, trip: Trip, hold: Hold, today: Date) -> SupplierRow? {
  errand = try booking.errand(hold, trip.status, trip.plan.departs, today)
  SupplierRow {
    trip_id: id,
    group: trip.plan.group,
    departs: trip.plan.departs,
    agent: account.name_of(db, trip.agent_id),
    piece: Piece.on(today, hold, trip.status, trip.reopenings),
    errand,
    may_record: viewer.may(if errand is :cancel { :take_back } else { :tell_supplier }, trip),
  }
}

fn urgency(row: SupplierRow) -> (Int, Date, Bool, Int) {
  terms = row.piece.hold.terms
  match row.errand {
    :confirm(due, rise) => (0, due, not terms.stops_trip(), -rise.units)
    :cancel => (1, row.departs, false, 0)
    :release => (2, terms.held_until, false, 0)
  }
}
