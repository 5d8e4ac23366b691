// The rule on a change in the number of travelers.
part of state

fn group_size_rules(before: State, after: State, edit tx: saved_state.Tx) {
  State { trips, .. } = after

  sizes_in_step = trips.all_changes(before.trips, (_, was, now) => is_resized_right(was, now))
  kept_sizes_in_step =
    tx.keeps_rule("seats and tour places follow the number of travelers", sizes_in_step)
  proved require kept_sizes_in_step
}

// This is written from NOTES.md, and shares no code with `group_size.resized`.
fn is_resized_right(was: Trip?, now: Trip?) -> Bool {
  (some(before), some(after)) = (was, now) else return true
  after.plan.travelers == before.plan.travelers
    or after.holds == before.holds.map(hold => {
      follows = hold.terms.kind is not :room
        and hold.terms.quantity == before.plan.travelers
        and hold.told.confirmation is none
      quantity = if follows { after.plan.travelers } else { hold.terms.quantity }
      Hold { ..hold, terms: Terms { ..hold.terms, quantity } }
    })
}
