// Recording that a supplier has confirmed a piece.
import calls
import time { Date }
import widgets/dialog { AlertDialog }
import widgets/toasts
import ../../share/booking { Piece }
import ../../share/currency { Currency }
import ../../share/hold { Price }
import ../../src/suppliers
import ./layout { Field }
import ./words

// The dialog stays with the piece that it opened with, and follows only the end of its hold.
// `current` is none once the piece has left the screen.
pub view ConfirmationDialog(
  trip_id: Text,
  group: Str,
  opened_with: Piece,
  current: Piece?,
  today: Date,
  currency: Currency,
  on.close,
) {
  var price: Price? = opened_with.hold.price_on(today)
  live terms = opened_with.hold.terms
  live piece = Piece { ..opened_with, is_running: opened_with.hold.is_running(today) }
  live has_just_ended = opened_with.is_running and not @piece.is_running
  live decision = calls.deciding_on(@piece)

  task offer_fallback {
    run while @has_just_ended

    @price = @terms.fallback
  }

  <AlertDialog aria-label="Confirm a piece" on.close={on.close()}>
    <h2>"Confirm {@terms.name} for {group}"</h2>
    <form
      on.submit={
        await Server.suppliers.confirm(trip_id, @decision.seen, form)
        toasts.show("The confirmation is saved.", kind: :success)
        on.close()
      }
    >
      <p class="muted">
        "{words.supplier(@terms)} · {@terms.quantity} held at {words.money(@terms.price, currency)}"
      </p>
      if current != @piece {
        <p class="alert danger" role="alert">
          "This piece or its trip has just changed. Close this, and check how it stands."
        </p>
      } else if not @piece.is_running {
        <p class="alert warning" role="alert">
          "The hold has ended. Enter the price that the supplier now asks."
        </p>
      }
      <Field
        label="Price, each ({currency.code})"
        name="price"
        inputmode="decimal"
        value={edit @price}
        readonly={@piece.is_running}
        data-never-store=""
        required
      />
      <Field
        label="Their confirmation number, if any"
        name="number"
        autofocus={opened_with.is_running}
      />
      <footer>
        <button type="button" on.click={on.close()}>"Cancel"</button>
        <button class="primary" disabled={current != @piece}>"Save as confirmed"</button>
      </footer>
    </form>
  </AlertDialog>
}
