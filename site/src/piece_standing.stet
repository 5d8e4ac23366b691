// How a piece stands with its supplier.
import ../../share/booking
import ../../share/hold { Hold }
import ../../src/trips { ShownTrip }
import ./words

pub view PieceStanding(trip: ShownTrip, hold: Hold) {
  live errand = booking.errand(hold, trip.status, trip.plan.departs, trip.today)

  <div class="lines standing">
    if hold.told.confirmation is some(confirmation) {
      if @errand is some(:cancel) {
        <span class="badge warning">"Confirmed, to cancel"</span>
      } else {
        <span class="badge success">"Confirmed"</span>
      }
      <small>{words.confirmation(hold.terms, confirmation, trip.currency)}</small>
    } else if @errand is some(:confirm(due, _)) {
      <span class="badge warning">"To confirm"</span>
      <small class.danger={due <= trip.today}>{words.due(due, trip.today)}</small>
    } else if @errand is some(:release) {
      <span class="badge warning">"To release"</span>
    } else if trip.status is :accepted(_, _) {
      <span class="badge">"Not in the trip"</span>
    } else if hold.told.released_on is some(day) {
      <span class="badge">"Released"</span>
      <small>{words.day(day, trip.today)}</small>
    } else {
      <span class="badge">
        if hold.is_running(trip.today) { "Held" } else { "Expired" }
      </span>
    }
  </div>
}
