// What can happen to a trip. Each change is kept in its history as one of these.
import time { Date }
import ./hold { Confirmation, Money, Terms }
import ./plan { Count }

pub type Note = Text where it.char_count() <= 1_000, "Keep the note to 1,000 characters."

pub table Outcome | label: Str {
  deciding        | "Still deciding"
  no_answer       | "No answer"
}

// A call that ended with no decision.
pub data PhoneCall { day: Date, outcome: Outcome, call_back: Date? }

// A trip's call-back date. `changes` tells one that was moved and put back from one that wasn't.
pub data Promise { day: Date?, changes: Int }

// `followed` names the pieces whose quantity went from `was` to `now` along with the travelers.
pub data Resizing { was: Count, now: Count, followed: List<Text>, has_other_edits: Bool }

// This is what's saved, and the page is sent a `history.ShownEvent`. A reassignment is saved as
// `handed_over`. `reassigned` is only here to read those that an earlier release saved by name.
pub type Event =
  | started
  | details_changed
  | hold_added(Terms)
  | hold_changed(was: Terms, now: Terms)
  | hold_removed(Terms)
  | called(call: PhoneCall, note: Note)
  | accepted(Money)
  | declined(Note)
  | reopened
  | reassigned(from_name: Text, to_name: Text)
  | confirmed(terms: Terms, confirmation: Confirmation)
  | taken_back(terms: Terms, confirmation: Confirmation)
  | released(Terms)
  | held_again(Terms)
  | resized(Resizing)
  | handed_over(from_id: Text, to_id: Text)
