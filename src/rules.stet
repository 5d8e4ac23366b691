// The rules that every change has to follow, whichever mutation, job or sign-up makes it. If one is
// broken, nothing is saved. `stet prove` shows that no mutation can break one, and state.tests
// shows that each `keeps_rule` refuses what it should.
part of state

pub State is saved_state.Stored {
  keeps_members = true
  keeps_jobs = true
  staff_role = Role.supervisor.rank()  // The lowest rank for an export that takes `Staff`.

  fn rules(before: State, after: State, edit tx: saved_state.Tx) {
    // A new table won't compile until it's listed here.
    State { agency, names, trips, customers, history } = after
    is_supervisor = tx.role >= Role.supervisor.rank()

    // ## Prices and answers

    at_current_price = trips.all_changes(before.trips, (_, was, now) => {
      is_priced_right(was, now, agency, tx.now)
    })

    kept_price =
      tx.keeps_rule("a trip is only accepted at what it costs that day", at_current_price)
    proved require kept_price

    dated_today =
      trips.all_changes(before.trips, (_, was, now) => { is_dated_right(was, now, agency, tx.now) })

    kept_days = tx.keeps_rule("an answer or a call is saved with the day it's made", dated_today)
    proved require kept_days

    stays_answered = trips.all_changes(before.trips, (_, was, now) => keeps_answer(was, now))
      and customers.all_changes(before.customers, (id, _, _) => {
        before.trips.get(id)?.status is none | some(:open)
      })

    kept_answers =
      tx.keeps_rule("an answered trip stays as it was until it's reopened", stays_answered)
    proved require kept_answers

    // Mutations compare these two counts, to tell whether a caller's screen is out of date.
    counts_reopenings = trips.all_changes(before.trips, (_, was, now) => counts_reopening(was, now))
    kept_reopenings = tx.keeps_rule("each reopening is counted", counts_reopenings)
    proved require kept_reopenings

    counts_call_backs = trips.all_changes(before.trips, (_, was, now) => counts_call_back(was, now))
    kept_call_backs = tx.keeps_rule("each change of a call-back date is counted", counts_call_backs)
    proved require kept_call_backs

    stays_reached = trips.all_changes(before.trips, (_, was, now) => is_reached_right(was, now))
    kept_reached = tx.keeps_rule(
      "only a call that's answered changes when a customer was reached",
      stays_reached,
    )
    proved require kept_reached

    same_currency = agency.currency == before.agency.currency or before.trips.size() == 0
    kept_currency = tx.keeps_rule("the currency is fixed once there's a trip", same_currency)
    proved require kept_currency

    // Every price follows from the date, so no setting can bring back a hold or end one early.
    same_date = agency == before.agency
      or before.trips.size() == 0
      or agency.today(tx.now) == before.agency.today(tx.now)
    kept_date = tx.keeps_rule("no setting changes today's date once there's a trip", same_date)
    proved require kept_date

    // ## The size of the group

    in_step = trips.all_changes(before.trips, (_, was, now) => is_resized_right(was, now))
    kept_in_step = tx.keeps_rule("seats and tour places follow the number of travelers", in_step)
    proved require kept_in_step

    // ## Suppliers

    notes_pieces =
      trips.all_changes(before.trips, (_, was, now) => notes_how_pieces_stood(was, now))
    kept_notes = tx.keeps_rule("an answer is saved with how each piece stood", notes_pieces)
    proved require kept_notes

    stays_confirmed =
      trips.all_changes(before.trips, (_, was, now) => keeps_confirmed(was, now, is_supervisor))
    kept_confirmed = tx.keeps_rule(
      "a confirmed piece stays as it is until a supervisor takes that back",
      stays_confirmed,
    )
    proved require kept_confirmed

    stays_put = trips.all_changes(before.trips, (_, was, now) => keeps_date_and_place(was, now))
    kept_put = tx.keeps_rule("a trip with a confirmed piece keeps its date and place", stays_put)
    proved require kept_put

    told_in_turn =
      trips.all_changes(before.trips, (_, was, now) => is_told_right(was, now, agency, tx.now))
    kept_told =
      tx.keeps_rule("what a supplier is told fits the answer, and is counted", told_in_turn)
    proved require kept_told

    // ## Who may do what

    by_agent = trips.all_changes(before.trips, (_, was, now) => is_open_to(tx.user_id, was, now))
      and customers.all_changes(
        before.customers,
        (id, _, _) => trips.get(id)?.agent_id == tx.user_id,
      )
    kept_customers = tx.keeps_rule(
      "only its agent or a supervisor handles a trip's customer",
      is_supervisor or by_agent,
    )
    proved require kept_customers

    same_agent = trips.all_changes(before.trips, (_, was, now) => {
      now?.agent_id == (was?.agent_id else tx.user_id)
    })

    kept_agents = tx.keeps_rule("only a supervisor reassigns a trip", is_supervisor or same_agent)
    proved require kept_agents

    stays_accepted = trips.all_changes(before.trips, (_, was, now) => {
      was?.status is not some(:accepted(_, _)) or now?.status == was?.status
    })

    kept_acceptances =
      tx.keeps_rule("only a supervisor takes back an acceptance", is_supervisor or stays_accepted)
    proved require kept_acceptances

    by_admin = agency == before.agency or tx.role >= Role.admin.rank()
    kept_settings = tx.keeps_rule("only an admin changes the agency's settings", by_admin)
    proved require kept_settings

    own_name = names.all_changes(before.names, (member_id, _, _) => member_id == tx.user_id)
    kept_names =
      tx.keeps_rule("only a supervisor can set someone else's name", is_supervisor or own_name)
    proved require kept_names

    // The screens show people by their names alone, as in a history or when a trip is reassigned.
    means_one_person = names.all_new_values(
      before.names,
      name => name_key(name),
      key => names.count_by(it => it.name_key, key) <= 1,
    )
    kept_apart = tx.keeps_rule("nobody takes a name that someone else has", means_one_person)
    proved require kept_apart

    reads_as_typed =
      names.all_new_values(before.names, name => name, name => not user_names.has_controls(name))
    kept_readable = tx.keeps_rule("no new name has a control or changes direction", reads_as_typed)
    proved require kept_readable

    owned_by_trip = customers.all_changes(before.customers, (id, _, row) => row?.owner == id)
      and history.all_changes(before.history, (key, _, row) => row?.owner == key.0)
    kept_owners = tx.keeps_rule("a private row belongs to its own trip", owned_by_trip)
    proved require kept_owners

    // ## The record

    none_removed = trips.all_changes(before.trips, (_, _, now) => now is not none)
    kept_trips = tx.keeps_rule("no trip is ever deleted", none_removed)
    proved require kept_trips

    has_customer =
      trips.all_changes(before.trips, (id, was, _) => was is not none or customers.has(id))
    kept_contacts = tx.keeps_rule("a trip is started with a customer", has_customer)
    proved require kept_contacts

    is_recorded = trips.all_changes(before.trips, (id, _, _) => adds_history(before, after, id))
      and customers.all_changes(before.customers, (id, _, _) => adds_history(before, after, id))

    kept_record = tx.keeps_rule("every change to a trip goes in its history", is_recorded)
    proved require kept_record

    // The history says who made each change, and when, and saves nobody by a name, which can change
    // hands. This is only proved, and not also checked at each change, so that the rules needn't be
    // let inside private rows.
    if not tx.skips_proof {
      proved require every key: (Text, Text) {
        if before.history.row(key) is none and history.row(key) is some(row) {
          any event: Event {
            identical(row, Private(key.0, Entry { at: tx.now, author_id: tx.user_id, event }))
              and event is not :reassigned(_, _)
          }
        }
      }
    }

    history_is_fixed = history.all_old_rows(before.history, _ => false)
    kept_history = tx.keeps_rule("nobody rewrites a trip's history", history_is_fixed)
    proved require kept_history
  }
}

fn adds_history(before: State, after: State, trip_id: Str) -> Bool {
  after.history.count_under(trip_id) > before.history.count_under(trip_id)
}

// Each of these is given a trip before and after a change. It's none before the trip is started.

// A new acceptance has to be of the offer that the holds make at this moment.
fn is_priced_right(was: Trip?, now: Trip?, agency: Agency, at: Moment) -> Bool {
  trip = now else return true
  :accepted(offer, _) = trip.status else return true
  was?.status == trip.status or Offer.on(agency.today(at), trip.plan, trip.holds) == offer
}

fn is_dated_right(was: Trip?, now: Trip?, agency: Agency, at: Moment) -> Bool {
  trip = now else return true
  if trip.last_call is some(call) and was?.last_call != call and call.day != agency.today(at) {
    return false
  }

  match trip.status {
    :open => true
    :accepted(_, day) | :declined(day) => was?.status == trip.status or day == agency.today(at)
  }
}

fn keeps_answer(was: Trip?, now: Trip?) -> Bool {
  (some(before), some(after)) = (was, now) else return true
  if before.status is :open { return true }

  // It can still be handed to another agent, and its suppliers can be told.
  if after.holds.map(hold => hold.as_answered()) != before.holds.map(hold => hold.as_answered()) {
    return false
  }

  after == Trip {
    ..before,
    agent_id: after.agent_id,
    holds: after.holds,
    status: after.status,
    reopenings: after.reopenings,
  } and (after.status == before.status or after.status is :open)
}

fn counts_reopening(was: Trip?, now: Trip?) -> Bool {
  (some(before), some(after)) = (was, now) else return true
  if before.status is not :open and after.status is :open {
    after.reopenings > before.reopenings
  } else {
    after.reopenings == before.reopenings
  }
}

fn counts_call_back(was: Trip?, now: Trip?) -> Bool {
  (some(before), some(after)) = (was, now) else return true
  if after.last_call?.call_back == before.last_call?.call_back {
    after.call_back_changes == before.call_back_changes
  } else {
    after.call_back_changes > before.call_back_changes
  }
}

fn is_reached_right(was: Trip?, now: Trip?) -> Bool {
  trip = now else return true
  if trip.last_call is some(call) and call.outcome is :deciding {
    trip.last_reached() == call.day
  } else {
    trip.last_reached() == was?.last_reached()
  }
}

// This is written from NOTES.md, and shares no code with `group_size.resized`.
fn is_resized_right(was: Trip?, now: Trip?) -> Bool {
  (some(before), some(after)) = (was, now) else return true
  after.plan.travelers == before.plan.travelers
    or after.holds == before.holds.map(hold => {
      follows = hold.terms.kind is not :room
        and hold.terms.quantity == before.plan.travelers
        and hold.told.confirmation is none
      quantity = if follows { after.plan.travelers } else { hold.terms.quantity }
      Hold { ..hold, terms: Terms { ..hold.terms, quantity } }
    })
}

fn notes_how_pieces_stood(was: Trip?, now: Trip?) -> Bool {
  trip = now else return true
  trip.status is :open
    or was?.status == trip.status
    or trip.holds.all(hold => hold.told_when_answered == hold.told)
}

fn keeps_confirmed(was: Trip?, now: Trip?, is_supervisor: Bool) -> Bool {
  (some(before), some(after)) = (was, now) else return true
  before.holds.all(
    hold => hold.told.confirmation is none or after.holds.any(kept => {
      kept.id == hold.id
        and kept.terms == hold.terms
        and (kept.told == hold.told
          or (is_supervisor and kept.told == Told { ..hold.told, confirmation: none }))
    })
  )
}

fn keeps_date_and_place(was: Trip?, now: Trip?) -> Bool {
  (some(before), some(after)) = (was, now) else return true
  (after.plan.departs == before.plan.departs and after.plan.destination == before.plan.destination)
    or before.holds.all(hold => hold.told.confirmation is none)
}

// A new hold's supplier has been told nothing.
fn is_told_right(was: Trip?, now: Trip?, agency: Agency, at: Moment) -> Bool {
  after = now else return true
  before = was else return after.holds.all(hold => hold.told == Told {})
  today = agency.today(at)
  after.holds.all(hold => {
    before.holds.any(
      earlier => earlier.id == hold.id and may_follow(earlier, hold, before.status, today)
    ) or (hold.told == Told {} and before.holds.all(earlier => earlier.id != hold.id))
  })
}

pub fn may_follow(was: Hold, now: Hold, status: Status, today: Date) -> Bool {
  if now.told == was.told { return now.told_changes == was.told_changes }
  if now.told_changes <= was.told_changes { return false }
  if now.told.released_on != was.told.released_on {
    if now.told == Told {} {
      return status is :open and was.is_released() and now.is_running(today)
    }

    return now.told == Told { released_on: today }
      and status is :declined(_)
      and was.is_running(today)
  }

  confirmation = now.told.confirmation else return true
  booking.agreed_price(was, status) is not none
    and (confirmation.price == was.terms.price or not was.is_running(today))
}

// On someone else's trip, an agent may change only the holds, and only while it's open.
fn is_open_to(agent_id: Str, was: Trip?, now: Trip?) -> Bool {
  (some(before), some(after)) = (was, now) else return true
  before.agent_id == agent_id
    or after == before
    or (before.status is :open and after == Trip { ..before, holds: after.holds })
}
