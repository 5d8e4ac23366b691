// What becomes of a trip's pieces when its number of travelers changes. The server and the page
// both use this, so that the dialog shows what will be saved.
import ./hold { Hold, Terms }
import ./plan { Count }

// People share rooms, and a confirmed piece keeps the quantity that its supplier confirmed.
pub fn follows(hold: Hold, travelers: Count) -> Bool {
  hold.terms.kind is :flight | :tour and hold.terms.quantity == travelers and not hold.is_confirmed()
}

pub fn resized(holds: [Hold], was: Count, now: Count) -> List<Hold> {
  holds.map(hold => if follows(hold, was) {
    Hold { ..hold, terms: Terms { ..hold.terms, quantity: now } }
  } else {
    hold
  })
}
