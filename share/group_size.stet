// What becomes of a trip's pieces when its number of travelers changes. The server and the page
// both use this, so that the dialog shows what will be saved.
import ./hold { Hold, Terms }
import ./plan { Count }

// Rooms are shared, so their number says nothing about the group's.
pub fn is_one_each(terms: Terms, travelers: Count) -> Bool {
  terms.kind is :flight | :tour and terms.quantity == travelers
}

// A confirmed piece keeps the quantity that its supplier confirmed.
pub fn follows(hold: Hold, travelers: Count) -> Bool {
  is_one_each(hold.terms, travelers) and not hold.is_confirmed()
}

pub fn resized(holds: [Hold], was: Count, now: Count) -> List<Hold> {
  holds.map(hold => if follows(hold, was) {
    Hold { ..hold, terms: Terms { ..hold.terms, quantity: now } }
  } else {
    hold
  })
}
