// Proves that no query about trips tells a colleague who a customer is or what they said, even by a
// count, an order or a refusal. Nothing calls this code. Each function asks a query, changes a
// trip's secrets and asks again. Add one for each new query that an agent can call.
// `history.of_trip` has its own claim, since it sends a colleague nothing at all.
import extra/data_table { Query }
import server/backend { Now, User }
import server/private_rows { Private }
import ./access
import ./call_list
import ./roles { Role }
import ./state { Entry, SavedCustomer, State }
import ./supplier_list
import ./trip_list { Wanted, listed_if_wanted }
import ./trips

// Another customer for a trip, and an entry to add to its history or to put in place of one.
pub data Secrets { trip_id: Text, customer: SavedCustomer, entry_id: Text, entry: Entry }

fn put_secrets(edit db: State, other: Secrets) {
  db.customers.put(other.trip_id, Private(other.trip_id, other.customer))
  db.history.put((other.trip_id, other.entry_id), Private(other.trip_id, other.entry))
}

// This doesn't ask access.stet, or a mistake there would change the rule along with the code.
// `State.rules` sees to it that each trip has a customer's row, which it owns.
fn is_outsider(db: State, user: User, trip_id: Str) -> Bool {
  user.role < Role.supervisor.rank()
    and db.trips.get(trip_id) is some(trip)
    and trip.agent_id != user.id
    and db.customers.get(trip_id)?.owner == trip_id
}

type Outcome<T, E> = replied(T) | refused(E)

fn outcome<T, E>(ask: fn() -> T fails E) -> Outcome<T, E> {
  :replied(ask() catch failure { return :refused(failure) })
}

pub fn trip_keeps_secrets(
  edit db: State,
  user: User,
  now: Now,
  id: Text,
  other: Secrets,
) -> ProofOnly<Bool> fails nothing {
  claim result

  if not is_outsider(db, user, other.trip_id) { return proof_only(true) }
  before = outcome(() => trips.one(user, db, now, id))
  put_secrets(edit db, other)
  after = outcome(() => trips.one(user, db, now, id))
  proof_only(identical(before, after))
}

pub fn calls_keep_secrets(
  edit db: State,
  user: User,
  now: Now,
  everyone: Bool,
  other: Secrets,
) -> ProofOnly<Bool> fails nothing {
  claim result

  if not is_outsider(db, user, other.trip_id) { return proof_only(true) }
  was = copy db
  put_secrets(edit db, other)
  before = outcome(() => call_list.calls(user, was, now, everyone))
  after = outcome(() => call_list.calls(user, db, now, everyone))

  // The same trips are found, and each is shown in the same way.
  (viewer, today) = (access.viewer(user), db.agency.today(now))
  found_before = if everyone { was.open_trips() } else { was.open_trips_of(viewer.id) }
  found = if everyone { db.open_trips() } else { db.open_trips_of(viewer.id) }
  shown_before = found_before.map(((id, trip)) => trips.shown(was, viewer, id, trip, today))
  shown = found.map(((id, trip)) => trips.shown(db, viewer, id, trip, today))
  prove every i in 0..found.size { identical(shown_before[i], shown[i]) }
  proof_only(identical(before, after))
}

pub fn suppliers_keep_secrets(
  edit db: State,
  user: User,
  now: Now,
  everyone: Bool,
  other: Secrets,
) -> ProofOnly<Bool> fails nothing {
  claim result

  if not is_outsider(db, user, other.trip_id) { return proof_only(true) }
  was = copy db
  put_secrets(edit db, other)
  before = outcome(() => supplier_list.list(user, was, now, everyone))
  after = outcome(() => supplier_list.list(user, db, now, everyone))
  proof_only(identical(before, after))
}

pub fn search_keeps_secrets(
  edit db: State,
  user: User,
  now: Now,
  query: Query,
  other: Secrets,
) -> ProofOnly<Bool> fails nothing {
  claim result

  if not is_outsider(db, user, other.trip_id) { return proof_only(true) }
  was = copy db
  put_secrets(edit db, other)
  before = outcome(() => trip_list.list(user, was, now, query))
  after = outcome(() => trip_list.list(user, db, now, query))

  // The same trips are searched, and each gives the same row.
  (viewer, today, wanted) = (access.viewer(user), db.agency.today(now), Wanted.of(query))
  (all_before, all) = (was.trips.all().to_list(), db.trips.all().to_list())
  prove identical(all_before, all)
  prove every (id, _) in all {
    identical(access.customer(was, viewer, id), access.customer(db, viewer, id))
  }

  rows_before =
    all_before.filter_map(((id, trip)) => listed_if_wanted(was, viewer, id, trip, wanted, today))
  rows = all.filter_map(((id, trip)) => listed_if_wanted(db, viewer, id, trip, wanted, today))
  prove every (id, trip) in all {
    identical(
      listed_if_wanted(was, viewer, id, trip, wanted, today),
      listed_if_wanted(db, viewer, id, trip, wanted, today),
    )
  }

  prove identical(rows_before, rows)
  proof_only(identical(before, after))
}
