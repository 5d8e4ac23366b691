// What can happen to a trip. Each change is kept in its history as one of these.
import ./hold { Money, Terms }

pub type Note = Text where it.char_count() <= 1_000, "Keep the note to 1,000 characters."

pub type Event =
  | started
  | details_changed
  | hold_added(Terms)
  | hold_changed(was: Terms, now: Terms)
  | hold_removed(Terms)
  | accepted(Money)
  | declined(Note)
  | reopened
