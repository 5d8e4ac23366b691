// Recording that a supplier holds a released piece again.
import calls
import widgets/dialog { AlertDialog }
import ../../share/booking { Piece }
import ../../src/suppliers
import ./layout { Field }

pub view HeldAgainDialog(trip_id: Text, piece: Piece, on.close) {
  live decision = calls.deciding_on(piece)
  live terms = piece.hold.terms

  <AlertDialog aria-label="Held again" on.close={on.close()}>
    <h2>"Record {@terms.name} as held again"</h2>
    <form
      on.submit={
        await Server.suppliers.hold_again(trip_id, @decision.seen, form)
        on.close()
      }
    >
      <p class="muted">
        "Its held price applies again. If {@terms.supplier} asks for another, edit the hold first."
      </p>
      <Field
        label="Held until the end of"
        name="held_until"
        type="date"
        value="{@terms.held_until}"
        required
      />
      <footer>
        <button type="button" on.click={on.close()}>"Cancel"</button>
        <button class="primary">"Save as held"</button>
      </footer>
    </form>
  </AlertDialog>
}
