// Recording what the customer said, and taking that back.
import calls
import icons { Icon }
import widgets/dialog { AlertDialog }
import ../../share/offer { Answer, Offer }
import ../../src/answers
import ../../src/trips { ShownTrip }
import ./accept_dialog { AcceptDialog }
import ./call_dialog { CallDialog }

pub view AnswerButtons(trip: ShownTrip) {
  var accepting: Offer? = none
  var is_logging = false
  var is_declining = false
  live offer = Offer.on(trip.today, trip.plan, trip.holds)

  <div class="answers" role="group" aria-label="The customer's answer">
    <button class="primary" disabled={@offer is none} on.click={@accepting = @offer}>
      <Icon name={icons.check}/>
      "They accept"
    </button>
    <button on.click={@is_logging = true}><Icon name={icons.clock}/>"No decision yet"</button>
    <button on.click={@is_declining = true}><Icon name={icons.x}/>"They decline"</button>
  </div>
  if @accepting is some(quoted) {
    <AcceptDialog trip={trip} opened_with={quoted} on.close={@accepting = none}/>
  }
  if @is_logging {
    <CallDialog key={trip.id} trip={trip} on.close={@is_logging = false}/>
  }
  if @is_declining {
    <DeclineDialog trip_id={trip.id} on.close={@is_declining = false}/>
  }
}

view DeclineDialog(trip_id: Text, on.close) {
  <AlertDialog aria-label="Record a refusal" on.close={on.close()}>
    <h2>"The customer declines"</h2>
    <form
      on.submit={
        await Server.answers.decline(trip_id, form)
        on.close()
      }
    >
      <div><label>"Why, if they said" <textarea name="note" autofocus></textarea></label></div>
      <p class="muted">
        "The trip leaves the call list. You can reopen it if they change their mind."
      </p>
      <footer>
        <button type="button" on.click={on.close()}>"Cancel"</button>
        <button class="primary">"Save as declined"</button>
      </footer>
    </form>
  </AlertDialog>
}

pub view ReopenButton(trip: ShownTrip) {
  live decision = calls.deciding_on(Answer { status: trip.status, reopenings: trip.reopenings })

  <button
    on.click={
      detail = "It goes back on the call list at today's prices, so any hold that has expired since will count."
      if await dialog.confirm("Reopen this trip?", detail: detail, accept: "Reopen") {
        await Server.answers.reopen(trip.id, @decision.seen)
      }
    }
  >
    <Icon name={icons.rotate_ccw}/>
    "Reopen the trip"
  </button>
}
