// The figures at the top of an open or an accepted trip.
import ../../share/booking
import ../../share/pricing
import ../../src/trips { ShownTrip }
import ./outlook
import ./words

pub view TripFigures(trip: ShownTrip) {
  total = outlook.total_on(trip, trip.today) else return
  expiry = outlook.deadline(trip) else panic("a trip that can be booked has a deadline")
  after = pricing.day_past(expiry)
  each_traveler = total.div(trip.plan.travelers, :half_up)

  <dl class="stats">
    <div>
      <dt>"Total today"</dt>
      <dd>{words.money(total, trip.currency)}</dd>
      <dd>"{words.money(each_traveler, trip.currency)} a traveler"</dd>
    </div>
    <div>
      <dt>"This price holds until"</dt>
      <dd>{words.day(expiry, trip.today)}</dd>
      <dd class.danger={expiry == trip.today}>{words.countdown(expiry, trip.today)}</dd>
    </div>
    <div>
      <dt>"The day after"</dt>
      <dd>{words.total(outlook.total_on(trip, after), trip.currency)}</dd>
      <dd>{outlook.cost_of_waiting(trip, after)}</dd>
    </div>
  </dl>
}

pub view BookingFigures(trip: ShownTrip) {
  progress = booking.progress(trip.holds, trip.status) else return

  <dl class="stats">
    <div>
      <dt>"With the suppliers"</dt>
      <dd class.success={progress.is_booked()}>{words.progress(progress)}</dd>
    </div>
    if progress.confirmed > 0 {
      <div>
        <dt>"Against the agreed cost"</dt>
        <dd class.danger={progress.over > 0}>{words.overrun(progress.over, trip.currency)}</dd>
      </div>
    }
  </dl>
}
