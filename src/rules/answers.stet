// The rules on a customer's answer, and on the calls that lead up to it.
part of state

fn answer_rules(before: State, after: State, edit tx: saved_state.Tx) {
  State { agency, trips, customers, .. } = after

  at_current_price =
    trips.all_changes(before.trips, (_, was, now) => is_priced_right(was, now, agency, tx.now))
  kept_at_current_price =
    tx.keeps_rule("a trip is only accepted at what it costs that day", at_current_price)
  proved require kept_at_current_price

  dated_today =
    trips.all_changes(before.trips, (_, was, now) => is_dated_right(was, now, agency, tx.now))
  kept_dated_today =
    tx.keeps_rule("an answer or a call is saved with the day it's made", dated_today)
  proved require kept_dated_today

  stays_answered = trips.all_changes(before.trips, (_, was, now) => keeps_answer(was, now))
    and customers.all_changes(before.customers, (id, _, _) => {
      before.trips.get(id)?.status is none | some(:open)
    })

  kept_stays_answered =
    tx.keeps_rule("an answered trip stays as it was until it's reopened", stays_answered)
  proved require kept_stays_answered

  // Mutations compare these two counts, to tell whether a caller's screen is out of date.
  counts_reopenings = trips.all_changes(before.trips, (_, was, now) => counts_reopening(was, now))
  kept_counts_reopenings = tx.keeps_rule("each reopening is counted", counts_reopenings)
  proved require kept_counts_reopenings

  counts_call_backs = trips.all_changes(before.trips, (_, was, now) => counts_call_back(was, now))
  kept_counts_call_backs =
    tx.keeps_rule("each change of a call-back date is counted", counts_call_backs)
  proved require kept_counts_call_backs

  stays_reached = trips.all_changes(before.trips, (_, was, now) => is_reached_right(was, now))
  kept_stays_reached =
    tx.keeps_rule("only a call that's answered changes when a customer was reached", stays_reached)
  proved require kept_stays_reached
}

// A new acceptance has to be of the offer that the holds make at this moment.
fn is_priced_right(was: Trip?, now: Trip?, agency: Agency, at: Moment) -> Bool {
  trip = now else return true
  :accepted(offer, _) = trip.status else return true
  was?.status == trip.status or Offer.on(agency.today(at), trip.plan, trip.holds) == offer
}

fn is_dated_right(was: Trip?, now: Trip?, agency: Agency, at: Moment) -> Bool {
  trip = now else return true
  if trip.last_call is some(call) and was?.last_call != call and call.day != agency.today(at) {
    return false
  }

  match trip.status {
    :open => true
    :accepted(_, day) | :declined(day) => was?.status == trip.status or day == agency.today(at)
  }
}

fn keeps_answer(was: Trip?, now: Trip?) -> Bool {
  (some(before), some(after)) = (was, now) else return true
  if before.status is :open { return true }

  // It can still be handed to another agent, and its suppliers can be told.
  if after.holds.map(hold => hold.as_answered()) != before.holds.map(hold => hold.as_answered()) {
    return false
  }

  after == Trip {
    ..before,
    agent_id: after.agent_id,
    holds: after.holds,
    status: after.status,
    reopenings: after.reopenings,
  } and (after.status == before.status or after.status is :open)
}

fn counts_reopening(was: Trip?, now: Trip?) -> Bool {
  (some(before), some(after)) = (was, now) else return true
  if before.status is not :open and after.status is :open {
    after.reopenings > before.reopenings
  } else {
    after.reopenings == before.reopenings
  }
}

fn counts_call_back(was: Trip?, now: Trip?) -> Bool {
  (some(before), some(after)) = (was, now) else return true
  if after.last_call?.call_back == before.last_call?.call_back {
    after.call_back_changes == before.call_back_changes
  } else {
    after.call_back_changes > before.call_back_changes
  }
}

fn is_reached_right(was: Trip?, now: Trip?) -> Bool {
  trip = now else return true
  if trip.last_call is some(call) and call.outcome is :deciding {
    trip.last_reached() == call.day
  } else {
    trip.last_reached() == was?.last_reached()
  }
}
