// What becomes of a trip's pieces when its number of travelers changes. The server and the page
// both use this, so that the dialog shows what will be saved.
import ./hold { Hold, Terms }
import ./plan { Count }

// People share rooms, and a confirmed piece keeps the quantity that its supplier confirmed.
pub fn follows(hold: Hold, travelers: Count) -> Bool {
  hold.terms.kind is :flight | :tour
    and hold.terms.quantity == travelers
    and not hold.is_confirmed()
}

pub fn resized(holds: [Hold], was: Count, now: Count) -> List<Hold> {
  // No piece comes or goes, and none changes in anything but its quantity.
  claim result.size == holds.size and every i in 0..holds.size {
    result[i]
      == Hold { ..holds[i], terms: Terms { ..holds[i].terms, quantity: result[i].terms.quantity } }
  }

  // No traveler is left without a seat or a place that they all had, unless it's confirmed.
  claim every i in 0..holds.size {
    if holds[i].terms.kind is not :room and holds[i].terms.quantity == was {
      result[i].terms.quantity == now or holds[i].told.confirmation is not none
    }
  }

  holds.map(hold => if follows(hold, was) {
    Hold { ..hold, terms: Terms { ..hold.terms, quantity: now } }
  } else {
    hold
  })
}
