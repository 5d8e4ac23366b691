// What can happen to a trip. Each change is kept in its history as one of these.
import ./hold { Terms }

pub type Event =
  | started
  | details_changed
  | hold_added(Terms)
  | hold_changed(was: Terms, now: Terms)
  | hold_removed(Terms)
