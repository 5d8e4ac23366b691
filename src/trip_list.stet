// Every trip at the agency, a page at a time.
import calls
import fields
import text_search
import time { Date }
import extra/data_table { FilterOption, Query, ServerPage }
import extra/text_order
import server/backend { Now, User }
import ../share/booking { Progress }
import ../share/currency { Currency }
import ../share/hold { Money }
import ../share/seating { Shortfall }
import ./access { Viewer }
import ./state { State, Trip }
import ./user_names

pub table Stage | label: Str {
  open          | "Open"
  accepted      | "Accepted"
  declined      | "Declined"
}

// `total` is today's for an open trip, and the agreed one for an accepted trip. Only an accepted
// trip has `progress` or a `shortfall`.
pub data Listed {
  key id: Text,
  group: Text,
  destination: Text,
  departs: Date,
  travelers: Int,
  agent: Text,
  status: Stage,
  progress: Progress?,
  shortfall: Shortfall?,
  total: Money?,
}

pub Listed is fields.Fields

pub data Found { page: ServerPage<Listed>, agents: List<FilterOption>, currency: Currency }

// Reading a query takes time that grows with the square of its length. This has room to filter by
// 400 agents at once.
const max_query_size = 20_000

spec fn is_short(query: Query) -> Bool {
  query.search.size + query.filter.size + query.sort.size <= max_query_size
}

export query list(user: User, db: State, now: Now, query: Query) -> Found {
  // No query that's long enough to keep the server busy is read, and no other is refused.
  claim before Wanted.of(asked) { is_short(asked) }
  claim before sort(_, asked) { is_short(asked) }
  claim succeeds == is_short(query)

  if query.search.size + query.filter.size + query.sort.size > max_query_size {
    fail calls.invalid("That search is too long.")
  }

  (viewer, today) = (access.viewer(user), db.agency.today(now))
  wanted = Wanted.of(query)
  var rows = db.trips.all()
    .to_list()
    .filter_map(((id, trip)) => listed_if_wanted(db, viewer, id, trip, wanted, today))
  sort(edit rows, query)
  Found {
    page: query.page_of(rows),
    agents: db.names.all().map(row => FilterOption { value: row.key(), label: row.value() }),
    currency: db.agency.currency,
  }
}

// What a query's filters and search ask for.
pub data Wanted { agents: List<Text>, stages: List<Text>, words: List<Text> }

pub fn Wanted.of(query: Query) -> Wanted {
  Wanted {
    agents: query.filter_values("agent"),
    stages: query.filter_values("status"),
    words: query.search_words(),
  }
}

pub fn listed_if_wanted(
  db: State,
  viewer: Viewer,
  id: Str,
  trip: Trip,
  wanted: Wanted,
  today: Date,
) -> Listed? {
  if not (allows(wanted.agents, trip.agent_id) and allows(wanted.stages, stage(trip).name)) {
    return none
  }

  if not wanted.words.is_empty()
      and not has_words(searched_text(db, viewer, id, trip), wanted.words) {
    return none
  }

  listed(db, id, trip, today)
}

fn allows(chosen: [Text], value: Str) -> Bool { chosen.is_empty() or chosen.has(value) }

// The words are folded already.
fn has_words(text: Str, words: [Text]) -> Bool {
  folded = text_search.fold(text)
  words.all(word => folded.contains(word))
}

// A supplier who calls gives a reference, and a customer gives their name.
fn searched_text(db: State, viewer: Viewer, id: Str, trip: Trip) -> Text {
  holds = trip.holds.map(hold => "{hold.terms.name} {hold.terms.supplier} {hold.terms.reference}")
  customer = access.customer(db, viewer, id)?.name else ""
  "{trip.plan.group} {trip.plan.destination} {customer} {holds.join(" ")}"
}

fn stage(trip: Trip) -> Stage {
  match trip.status {
    :open => :open
    :accepted(_, _) => :accepted
    :declined(_) => :declined
  }
}

fn listed(db: State, id: Str, trip: Trip, today: Date) -> Listed {
  Listed {
    id,
    group: trip.plan.group,
    destination: trip.plan.destination,
    departs: trip.plan.departs,
    travelers: trip.plan.travelers,
    agent: user_names.name_of(db, trip.agent_id),
    status: stage(trip),
    progress: booking.progress(trip.holds, trip.status),
    shortfall: if trip.status is :accepted(_, _) {
      seating.shortfall(trip.plan, trip.holds, trip.status, today)
    } else {
      none
    },
    total: match trip.status {
      :open => trip.offer(today)?.total
      :accepted(offer, _) => offer.total
      :declined(_) => none
    },
  }
}

// With no order chosen, the newest trip comes first.
fn sort(edit rows: List<Listed>, query: Query) {
  order = query.order("-id")
  match order.field {
    "group" => text_order.sort_by(edit rows, row => row.group)
    "destination" => text_order.sort_by(edit rows, row => row.destination)
    "agent" => text_order.sort_by(edit rows, row => row.agent)
    "departs" => rows.sort_by(row => row.departs)
    "travelers" => rows.sort_by(row => row.travelers)
    "status" => rows.sort_by(row => Int(row.status))
    "total" => rows.sort_by(row => row.total?.units else -1)
    else => {}
  }

  if order.is_descending { rows.reverse() }
}
