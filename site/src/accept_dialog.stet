// Recording a yes.
import calls { Seen }
import widgets/dialog { AlertDialog }
import widgets/toasts
import ../../share/currency { Currency }
import ../../share/offer { Offer }
import ../../src/answers
import ../../src/trips { ShownTrip }
import ./offer_lines { OfferLines }
import ./seat_warning { SeatWarning }
import ./words

// The dialog keeps showing the offer that it opened with, since the agent may be reading it out. If
// the trip changes meanwhile, they have to ask for the new one.
pub view AcceptDialog(trip: ShownTrip, opened_with: Offer, on.close) {
  var quoted = opened_with
  live current = Offer.on(trip.today, trip.plan, trip.holds)

  <AlertDialog aria-label="Record an acceptance" on.close={on.close()}>
    <h2>"Record an acceptance"</h2>
    <form
      on.submit={
        // allow(unchecked-edit): no refresh changes `quoted`, only the agent's own press does.
        await Server.answers.accept(trip.id, Seen.of(@quoted))
        toasts.show("The acceptance is saved.", kind: :success)
        on.close()
      }
    >
      <OfferLines offer={@quoted} currency={trip.currency}/>
      <SeatWarning trip={trip}/>
      if @current is none {
        <p class="alert danger" role="alert">"This trip can no longer be booked."</p>
      } else if @current is some(offer) and offer != @quoted {
        <div class="alert warning stack" role="alert">
          <p>{what_changed(@quoted, offer, trip.currency)}</p>
          <button type="button" on.click={@quoted = offer}>"Show the trip as it is now"</button>
        </div>
      }
      <footer>
        <button type="button" autofocus on.click={on.close()}>"Cancel"</button>
        <button class="primary" disabled={@current != @quoted}>
          "Accept at {words.money(@quoted.total, trip.currency)}"
        </button>
      </footer>
    </form>
  </AlertDialog>
}

fn what_changed(quoted: Offer, current: Offer, currency: Currency) -> Text {
  if current.total == quoted.total {
    return "The total is the same, but the trip has just changed. Check it with the customer."
  }

  "The total has just changed to {words.money(current.total, currency)}. Check it with the customer."
}
