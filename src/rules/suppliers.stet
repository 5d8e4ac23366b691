// The rules on what's recorded with a piece's supplier.
part of state

fn supplier_rules(before: State, after: State, edit tx: saved_state.Tx) {
  State { agency, trips, .. } = after
  is_supervisor = tx.role >= Role.supervisor.rank()

  saves_standings =
    trips.all_changes(before.trips, (_, was, now) => saves_how_pieces_stood(was, now))
  kept_saves_standings =
    tx.keeps_rule("an answer is saved with how each piece stood", saves_standings)
  proved require kept_saves_standings

  stays_confirmed =
    trips.all_changes(before.trips, (_, was, now) => keeps_confirmed(was, now, is_supervisor))
  kept_stays_confirmed = tx.keeps_rule(
    "a confirmed piece stays as it is until a supervisor takes that back",
    stays_confirmed,
  )
  proved require kept_stays_confirmed

  same_date_and_place =
    trips.all_changes(before.trips, (_, was, now) => keeps_date_and_place(was, now))
  kept_same_date_and_place =
    tx.keeps_rule("a trip with a confirmed piece keeps its date and place", same_date_and_place)
  proved require kept_same_date_and_place

  news_fits_answer =
    trips.all_changes(before.trips, (_, was, now) => is_told_right(was, now, agency, tx.now))
  kept_news_fits_answer =
    tx.keeps_rule("what a supplier is told fits the answer, and is counted", news_fits_answer)
  proved require kept_news_fits_answer
}

fn saves_how_pieces_stood(was: Trip?, now: Trip?) -> Bool {
  trip = now else return true
  trip.status is :open
    or was?.status == trip.status
    or trip.holds.all(hold => hold.told_when_answered == hold.told)
}

fn keeps_confirmed(was: Trip?, now: Trip?, is_supervisor: Bool) -> Bool {
  (some(before), some(after)) = (was, now) else return true
  before.holds.all(
    hold => hold.told.confirmation is none or after.holds.any(kept => {
      kept.id == hold.id
        and kept.terms == hold.terms
        and (kept.told == hold.told
          or (is_supervisor and kept.told == Told { ..hold.told, confirmation: none }))
    })
  )
}

fn keeps_date_and_place(was: Trip?, now: Trip?) -> Bool {
  (some(before), some(after)) = (was, now) else return true
  (after.plan.departs == before.plan.departs and after.plan.destination == before.plan.destination)
    or before.holds.all(hold => hold.told.confirmation is none)
}

// Each hold is either one that the trip had, with news that fits, or a new one with no news.
fn is_told_right(was: Trip?, now: Trip?, agency: Agency, at: Moment) -> Bool {
  after = now else return true
  before = was else return after.holds.all(hold => hold.told == Told {})
  today = agency.today(at)
  after.holds.all(hold => {
    before.holds.any(
      earlier => earlier.id == hold.id and is_fitting_news(earlier, hold, before.status, today)
    ) or (hold.told == Told {} and before.holds.all(earlier => earlier.id != hold.id))
  })
}

// Whether one change may take what a piece's supplier has been told from `was` to `now`. `status`
// is the trip's answer before that change. This is `pub` for a proof step in `suppliers.release`.
pub fn is_fitting_news(was: Hold, now: Hold, status: Status, today: Date) -> Bool {
  // The count goes up just when there's news.
  if now.told == was.told { return now.told_changes == was.told_changes }
  if now.told_changes <= was.told_changes { return false }

  if now.told.released_on != was.told.released_on {
    // It's held again.
    if now.told == Told {} {
      return status is :open and was.is_released() and now.is_running(today)
    }

    // It's released.
    return now.told == Told { released_on: today }
      and status is :declined(_)
      and was.is_running(today)
  }

  // Its confirmation is taken back, which `keeps_confirmed` judges.
  confirmation = now.told.confirmation else return true

  // It's confirmed.
  booking.agreed_price(was, status) is not none
    and (confirmation.price == was.terms.price or not was.is_running(today))
}
