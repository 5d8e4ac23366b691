// What has happened to a trip, for its agent and the supervisors.
import server/backend { User }
import ../share/event { Event }
import ./access
import ./roles { Role }
import ./state { State }
import ./user_names

pub data ShownEntry { key id: Text, at: Moment, author: Text, event: Event }

// The newest comes first. It's empty for a colleague who may not see it.
export query of_trip(user: User, db: State, trip_id: Text) -> List<ShownEntry> {
  claim if is_outsider(db, user, trip_id) and rows_have_right_owners(db) {
    succeeds and result.is_empty()
  }

  viewer = access.viewer(user)
  var entries = List<ShownEntry>()
  for row in db.history.all().under(trip_id).reversed() {
    saved = row.value()
    entry = access.read_row(db, viewer, saved) else return []
    entries.push(ShownEntry {
      id: row.key().1,
      at: entry.at,
      author: user_names.name_in_history(db, entry.author_id),
      event: with_names(db, entry.event),
    })
  }

  entries
}

fn with_names(db: State, event: Event) -> Event {
  :handed_over(from_id, to_id) = event else return event
  :reassigned(user_names.name_in_history(db, from_id), user_names.name_in_history(db, to_id))
}

spec fn is_outsider(db: State, user: User, trip_id: Str) -> Bool {
  user.role < Role.supervisor.rank() and db.trips.row(trip_id)?.agent_id != user.id
}

// `State.rules` sees to this.
spec fn rows_have_right_owners(db: State) -> Bool {
  every key: (Text, Text) {
    if db.history.row(key) is some(row) { row.owner == key.0 }
  }
}
