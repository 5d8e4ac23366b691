// How a trip's last call went, and when the next is due.
import time { Date }
import ../../src/trips { ShownTrip }
import ./outlook
import ./words

pub view LastCall(trip: ShownTrip) {
  <div class="last-call">
    if trip.last_call is some(call) {
      when = if call.day == trip.today { "today" } else { words.day(call.day, trip.today) }
      <span
        class="status"
        class.success={call.outcome is :deciding and call.day == trip.today}
        class.warning={call.outcome is :no_answer}
      >
        "{call.outcome.label}, {when}"
      </span>
      if call.call_back is some(day) { <CallBack trip={trip} day={day}/> }
    } else {
      <span class="status">"Not called yet"</span>
    }
  </div>
}

view CallBack(trip: ShownTrip, day: Date) {
  if day < trip.today {
    <small class="danger">"A call was due {words.day(day, trip.today)}"</small>
  } else if day == trip.today {
    <small class="warning">"Call again today"</small>
  } else if outlook.clash(trip, day) is some(clash) {
    what = if clash is :group_leaves { "the group leaves" } else { "a hold ends" }
    <small class="danger">"Call again {words.day(day, trip.today)}, but {what} first"</small>
  } else {
    <small class="muted">"Call again {words.day(day, trip.today)}"</small>
  }
}
