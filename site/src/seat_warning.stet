// The warning that some of a group have no seat.
import ../../share/seating
import ../../src/trips { ShownTrip }
import ./words

pub view SeatWarning(trip: ShownTrip) {
  short = seating.shortfall(trip.plan, trip.holds, trip.status, trip.today) else return

  <div class="alert warning short-of-seats" role="status">{words.shortfall(short)}</div>
}
