// The rules that keep each trip, its customer and its history on record.
part of state

fn record_rules(before: State, after: State, edit tx: saved_state.Tx) {
  State { trips, customers, history, .. } = after

  owned_by_trip = customers.all_changes(before.customers, (id, _, row) => row?.owner == id)
    and history.all_changes(before.history, (key, _, row) => row?.owner == key.0)
  kept_owned_by_trip = tx.keeps_rule("a private row belongs to its own trip", owned_by_trip)
  proved require kept_owned_by_trip

  no_trip_removed = trips.all_changes(before.trips, (_, _, now) => now is not none)
  kept_no_trip_removed = tx.keeps_rule("no trip is ever deleted", no_trip_removed)
  proved require kept_no_trip_removed

  has_customer =
    trips.all_changes(before.trips, (id, was, _) => was is not none or customers.has(id))
  kept_has_customer = tx.keeps_rule("a trip is started with a customer", has_customer)
  proved require kept_has_customer

  is_recorded = trips.all_changes(before.trips, (id, _, _) => adds_history(before, after, id))
    and customers.all_changes(before.customers, (id, _, _) => adds_history(before, after, id))

  kept_is_recorded = tx.keeps_rule("every change to a trip goes in its history", is_recorded)
  proved require kept_is_recorded

  history_is_fixed = history.all_old_rows(before.history, _ => false)
  kept_history_is_fixed = tx.keeps_rule("nobody rewrites a trip's history", history_is_fixed)
  proved require kept_history_is_fixed
}

fn adds_history(before: State, after: State, trip_id: Str) -> Bool {
  after.history.count_under(trip_id) > before.history.count_under(trip_id)
}
