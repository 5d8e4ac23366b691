// How a piece stands with its supplier.
import ../../share/hold { Hold }
import ../../src/trips { ShownTrip }
import ./pieces { errand_of }
import ./words

pub view PieceStanding(trip: ShownTrip, hold: Hold) {
  live errand = errand_of(trip, hold)

  <div class="lines standing">
    if hold.told.confirmation is some(confirmation) {
      if @errand is some(:cancel) {
        <span class="badge warning">"Confirmed, to cancel"</span>
      } else {
        <span class="badge success">"Confirmed"</span>
      }
      <small>{words.confirmation(hold.terms, confirmation, trip.currency)}</small>
    } else if @errand is some(:confirm(due, _)) {
      <span class="badge warning">"To confirm"</span>
      <small class.danger={due <= trip.today}>{words.due(due, trip.today)}</small>
    } else if @errand is some(:release) {
      <span class="badge warning">"To release"</span>
    } else if trip.status is :accepted(_, _) {
      <span class="badge">"Not in the trip"</span>
    } else if hold.told.released_on is some(day) {
      <span class="badge">"Released"</span>
      <small>{words.day(day, trip.today)}</small>
    } else {
      <span class="badge">
        if hold.is_running(trip.today) { "Held" } else { "Expired" }
      </span>
    }
  </div>
}
