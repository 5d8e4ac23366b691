// What can be done to a hold from its trip's page: the buttons in its row, and their dialogs.
import calls
import icons { Icon }
import widgets/dialog
import ../../share/booking { Piece }
import ../../share/hold { Hold }
import ../../src/holds
import ../../src/trips { ShownTrip }
import ./confirmation_dialog { ConfirmationDialog }
import ./held_again_dialog { HeldAgainDialog }
import ./hold_form { EditHoldDialog, NewHoldDialog }
import ./pieces { errand_of, piece_of }
import ./supplier_buttons { ReleaseButton, TakeBackButton }

// A dialog, with its piece as it was when the dialog opened.
pub type Opened = add | change(Hold) | hold_again(Hold) | confirm(Piece)

pub view HoldButtons(trip: ShownTrip, hold: Hold, on.open: Opened) {
  if trip.status is :open and not hold.is_confirmed() {
    <EditingButtons trip_id={trip.id} hold={hold} on.open={on.open(value)}/>
  } else {
    <SupplierButton trip={trip} hold={hold} on.confirm={on.open(:confirm(value))}/>
  }
}

view EditingButtons(trip_id: Text, hold: Hold, on.open: Opened) {
  live decision = calls.deciding_on(hold)
  live name = hold.terms.name

  <div class="hold-buttons">
    if hold.is_released() {
      <button class="small" aria-label="Held again: {@name}" on.click={on.open(:hold_again(hold))}>
        "Held again"
      </button>
    }
    <button class="ghost icon small" aria-label="Edit {@name}" on.click={on.open(:change(hold))}>
      <Icon name={icons.pencil}/>
    </button>
    <button
      class="ghost icon small"
      aria-label="Remove {@name}"
      on.click={
        if await dialog.confirm("Remove {@name}?", accept: "Remove", is_destructive: true) {
          await Server.holds.remove(trip_id, @decision.seen)
        }
      }
    >
      <Icon name={icons.trash}/>
    </button>
  </div>
}

// There's no button for someone who may not record the piece's next step.
view SupplierButton(trip: ShownTrip, hold: Hold, on.confirm: Piece) {
  live piece = piece_of(trip, hold)
  live errand = if trip.may_tell_suppliers { errand_of(trip, hold) } else { none }
  live name = hold.terms.name

  if @errand is some(:confirm(_, _)) {
    <button class="small" aria-label="Confirm {@name}" on.click={on.confirm(@piece)}>
      "Confirm"
    </button>
  } else if @errand is some(:release) {
    <ReleaseButton label="Release {@name}" trip_id={trip.id} piece={@piece}/>
  } else if hold.is_confirmed() and trip.may_take_back {
    <TakeBackButton label="Take back {@name}" trip_id={trip.id} piece={@piece}/>
  }
}

// If a colleague removes the hold meanwhile, its dialog stays, and says what happened.
pub view HoldDialogs(trip: ShownTrip, opened: Opened, on.close) {
  match opened {
    :add => <NewHoldDialog trip={trip} on.close={on.close()}/>
    :change(hold) => <EditHoldDialog
      trip={trip}
      hold={latest(trip, hold) else hold}
      on.close={on.close()}
    />
    :hold_again(hold) => <HeldAgainDialog
      key={hold.id}
      trip_id={trip.id}
      piece={piece_of(trip, latest(trip, hold) else hold)}
      on.close={on.close()}
    />
    :confirm(piece) => <ConfirmationDialog
      key={piece.hold.id}
      trip_id={trip.id}
      group={trip.plan.group}
      opened_with={piece}
      current={latest(trip, piece.hold).map(hold => piece_of(trip, hold))}
      today={trip.today}
      currency={trip.currency}
      on.close={on.close()}
    />
  }
}

fn latest(trip: ShownTrip, opened_with: Hold) -> Hold? {
  trip.holds.first_where(hold => hold.id == opened_with.id)
}
