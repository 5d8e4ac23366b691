// What has happened to a trip, for its agent and the supervisors.
import server/backend { User }
import ../share/event { Event, Note, PhoneCall, Resizing }
import ../share/hold { Confirmation, Money, Terms }
import ./access
import ./roles { Role }
import ./state { State }
import ./user_names { name_in_history }

pub data ShownEntry { key id: Text, at: Moment, author: Text, event: ShownEvent }

// An Event as it's read, with people by name and never by id.
pub type ShownEvent =
  | started
  | details_changed
  | hold_added(Terms)
  | hold_changed(was: Terms, now: Terms)
  | hold_removed(Terms)
  | called(call: PhoneCall, note: Note)
  | accepted(Money)
  | declined(Note)
  | reopened
  | reassigned(from_name: Text, to_name: Text)
  | confirmed(terms: Terms, confirmation: Confirmation)
  | taken_back(terms: Terms, confirmation: Confirmation)
  | released(Terms)
  | held_again(Terms)
  | resized(Resizing)

// The newest comes first. It's empty for a colleague who may not see it.
export query of_trip(user: User, db: State, trip_id: Text) -> List<ShownEntry> {
  claim if is_outsider(db, user, trip_id) and rows_have_right_owners(db) {
    succeeds and result.is_empty()
  }

  viewer = access.viewer(user)
  var entries = List<ShownEntry>()
  for row in db.history.all().under(trip_id).reversed() {
    saved = row.value()
    entry = access.read_row(db, viewer, saved) else return []
    entries.push(ShownEntry {
      id: row.key().1,
      at: entry.at,
      author: name_in_history(db, entry.author_id),
      event: shown(db, entry.event),
    })
  }

  entries
}

fn shown(db: State, event: Event) -> ShownEvent {
  match event {
    :handed_over(from_id, to_id) =>
      :reassigned(name_in_history(db, from_id), name_in_history(db, to_id))

    // The rest are shown as they're saved.
    :started => :started
    :details_changed => :details_changed
    :hold_added(terms) => :hold_added(terms)
    :hold_changed(was, now) => :hold_changed(was, now)
    :hold_removed(terms) => :hold_removed(terms)
    :called(call, note) => :called(call, note)
    :accepted(total) => :accepted(total)
    :declined(note) => :declined(note)
    :reopened => :reopened
    :reassigned(from_name, to_name) => :reassigned(from_name, to_name)
    :confirmed(terms, confirmation) => :confirmed(terms, confirmation)
    :taken_back(terms, confirmation) => :taken_back(terms, confirmation)
    :released(terms) => :released(terms)
    :held_again(terms) => :held_again(terms)
    :resized(resizing) => :resized(resizing)
  }
}

spec fn is_outsider(db: State, user: User, trip_id: Str) -> Bool {
  user.role < Role.supervisor.rank() and db.trips.row(trip_id)?.agent_id != user.id
}

// `State.rules` sees to this.
spec fn rows_have_right_owners(db: State) -> Bool {
  every key: (Text, Text) {
    if db.history.row(key) is some(row) { row.owner == key.0 }
  }
}
