// What has happened to a trip, for its agent and the supervisors.
import server/backend { User }
import ../share/event { Event }
import ./access
import ./account
import ./state { State }

pub data ShownEntry { key id: Text, at: Moment, author: Text, event: Event }

// The newest comes first. It's empty for a colleague who may not see it.
export query of_trip(user: User, db: State, trip_id: Text) -> List<ShownEntry> {
  viewer = access.viewer(user)
  var entries = List<ShownEntry>()
  for row in db.history.all().under(trip_id).reversed() {
    saved = row.value()
    entry = access.read_row(db, viewer, saved) else return []
    entries.push(ShownEntry {
      id: row.key().1,
      at: entry.at,
      author: account.name_of(db, entry.author_id),
      event: entry.event,
    })
  }

  entries
}
