// Recording a call that ended with no decision.
import calls
import time { Date }
import widgets/dialog { AlertDialog }
import ../../src/answers
import ../../src/trips { ShownTrip }
import ./outlook
import ./price_panel { PriceOnDay }
import ./words

pub view CallDialog(trip: ShownTrip, on.close) {
  var call_back: Date? = still_promised(trip)
  var has_typed_date = false
  var opened_with = trip.promise
  live decision = calls.deciding_on(trip.promise)

  // A colleague's newer date takes the place of the one that was offered, but not of a typed one.
  task offer_newer_date {
    restart on trip.promise

    if trip.promise != @opened_with and not @has_typed_date { @call_back = trip.promise.day }
  }

  <AlertDialog aria-label="Log a call" on.close={on.close()}>
    <h2>"Log a call about {trip.plan.group}"</h2>
    <form
      on.submit={
        await Server.answers.log_call(trip.id, @decision.seen, form)
        on.close()
      }
    >
      <fieldset class="row" aria-label="How it went">
        <label>
          <input type="radio" name="outcome" value="deciding" checked/> "Still deciding"
        </label>
        <label><input type="radio" name="outcome" value="no_answer"/> "No answer"</label>
      </fieldset>
      <div>
        <label>
          "Call again on"
          <input
            name="call_back"
            type="date"
            value={edit @call_back}
            on.input={@has_typed_date = true}
          />
        </label>
      </div>
      if trip.promise != @opened_with {
        <div class="alert warning" role="alert">{what_changed(trip)}</div>
      } else if trip.promise.day is some(day) and @call_back != day {
        <p class="muted">"This replaces the call-back on {words.day(day, trip.today)}."</p>
      }

      // This doesn't ask `clash`, which names only what comes first. An agent has to be told that
      // the group will have left, even if a hold ends before that.
      if @call_back is some(day) and trip.today <= trip.plan.departs < day {
        <div class="alert warning" role="status">
          "That's too late: the group leaves first, on {words.day(trip.plan.departs, trip.today)}."
        </div>
      }

      // The price is marked as late whichever comes first, an expiry or the departure.
      if @call_back is some(day) and day >= trip.today and outlook.obstacle(trip) is none {
        <output class="lines by-then" class.late={outlook.clash(trip, day) is not none}>
          <small>"If they answer on {words.day(day, trip.today)}"</small>
          <PriceOnDay trip={trip} day={day}/>
        </output>
      }
      <div><label>"Note" <textarea name="note"></textarea></label></div>
      <footer>
        <button type="button" on.click={on.close()}>"Cancel"</button>
        <button class="primary">"Save the call"</button>
      </footer>
    </form>
  </AlertDialog>
}

// A date that's still ahead is offered again, so that an unanswered call doesn't erase it.
fn still_promised(trip: ShownTrip) -> Date? {
  day = try trip.last_call?.call_back
  if day > trip.today { day } else { none }
}

fn what_changed(trip: ShownTrip) -> Text {
  day = trip.promise.day else return "The call-back date has been cleared since you opened this."
  "The call-back date has changed since you opened this. It's now {words.day(day, trip.today)}."
}
