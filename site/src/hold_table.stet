// A trip's holds, in the order that they expire.
import calls
import icons { Icon }
import extra/data_table
import widgets/dialog
import ../../share/booking
import ../../share/hold { Hold, Kind, Terms, max_holds }
import ../../src/holds
import ../../src/trips { ShownTrip }
import ./confirmation_dialog { ConfirmationDialog }
import ./held_again_dialog { HeldAgainDialog }
import ./hold_form { EditHoldDialog, NewHoldDialog }
import ./piece_standing { PieceStanding }
import ./supplier_buttons { ReleaseButton, TakeBackButton }
import ./words

pub view HoldTable(trip: ShownTrip) {
  var is_adding = false
  var editing: Hold? = none
  var confirming: booking.Piece? = none
  var holding_again: Hold? = none
  var query = data_table.Query { page_size: max_holds }
  live is_open = trip.status is :open
  live columns = [
    data_table.column("terms.name", "Piece", cell_class: "wrap"),
    data_table.column("terms.held_until", "Held until"),
    data_table.column("terms.price", "Held price"),
    data_table.column("terms.fallback", "After that"),
    data_table.column(
      "cost",
      if @is_open { "Cost today" } else { "Cost when answered" },
      numeric: true,
      has_data: false,
    ),
    data_table.column("standing", "With the supplier", cell_class: "wrap", has_data: false),
    data_table.actions_column(
      "Change",
      width: if @is_open and trip.holds.any(hold => hold.is_released()) { 184 } else { 112 },
    ),
  ]
  live table = data_table.table(
    trip.holds,
    hold => hold.id,
    @columns,
    @query,
    default_sort: "terms.held_until",
    on.query: @query = value,
  )

  <section class="holds">
    <header>
      <h2>"Holds"</h2>
      if @is_open {
        <button on.click={@is_adding = true}><Icon name={icons.plus}/>"Add a hold"</button>
      }
    </header>
    <data_table.Table
      table={@table}
      label="Holds"
      empty="Add the rooms, flights and tours that suppliers are holding for this group."
    >
      view cell(hold, field) {
        if field != "actions" {
          <HoldCell trip={trip} hold={hold} field={field}/>
        } else if errand_for(trip, hold) is some(:confirm(_, _)) {
          <button
            class="small"
            aria-label="Confirm {hold.terms.name}"
            on.click={@confirming = piece_of(trip, hold)}
          >
            "Confirm"
          </button>
        } else if errand_for(trip, hold) is some(:release) {
          <ReleaseButton
            label="Release {hold.terms.name}"
            trip_id={trip.id}
            piece={piece_of(trip, hold)}
          />
        } else if hold.is_confirmed() {
          if trip.may_take_back {
            <TakeBackButton
              label="Take back {hold.terms.name}"
              trip_id={trip.id}
              piece={piece_of(trip, hold)}
            />
          }
        } else if @is_open {
          <div class="hold-buttons">
            if hold.is_released() {
              <button
                class="small"
                aria-label="Held again: {hold.terms.name}"
                on.click={@holding_again = hold}
              >
                "Held again"
              </button>
            }
            <HoldButtons trip_id={trip.id} hold={hold} on.edit={@editing = hold}/>
          </div>
        }
      }
    </data_table.Table>
  </section>
  if @is_adding {
    <NewHoldDialog trip={trip} on.close={@is_adding = false}/>
  }

  // If a colleague removes the hold meanwhile, the form stays, and saving it says what happened.
  if @editing is some(opened) {
    latest = trip.holds.first_where(hold => hold.id == opened.id) else opened
    <EditHoldDialog trip={trip} hold={latest} on.close={@editing = none}/>
  }
  if @holding_again is some(opened) {
    latest = trip.holds.first_where(hold => hold.id == opened.id) else opened
    <HeldAgainDialog
      key={opened.id}
      trip_id={trip.id}
      piece={piece_of(trip, latest)}
      on.close={@holding_again = none}
    />
  }
  if @confirming is some(opened) {
    <ConfirmationDialog
      key={opened.hold.id}
      trip_id={trip.id}
      group={trip.plan.group}
      opened_with={opened}
      current={trip.holds
        .first_where(hold => hold.id == opened.hold.id)
        .map(hold => piece_of(trip, hold))}
      today={trip.today}
      currency={trip.currency}
      on.close={@confirming = none}
    />
  }
}

fn piece_of(trip: ShownTrip, hold: Hold) -> booking.Piece {
  booking.Piece.on(trip.today, hold, trip.status, trip.reopenings)
}

// It's none for someone who may not record it.
fn errand_for(trip: ShownTrip, hold: Hold) -> booking.Errand? {
  if not trip.may_tell_suppliers { return none }
  booking.errand(hold, trip.status, trip.plan.departs, trip.today)
}

view HoldCell(trip: ShownTrip, hold: Hold, field: Str) {
  // A trip that has been answered is shown as it was on that day.
  live priced_on = trip.status.answered_on() else trip.today
  live priced = if trip.status is :open { hold } else { hold.as_answered() }
  live standing = @priced.standing(@priced_on)

  terms = hold.terms

  match field {
    "terms.name" => <Piece terms={terms}/>
    "terms.held_until" => <div class="lines">
      is_told = hold.is_confirmed() or hold.is_released()
      <span class.expired={is_told}>{words.day(terms.held_until, trip.today)}</span>
      if trip.status is :open and not is_told {
        <small class.danger={terms.held_until <= trip.today}>
          {words.countdown(terms.held_until, trip.today)}
        </small>
      }
    </div>
    "terms.price" => <span
      class.expired={@standing is not :held and @priced.told.confirmation?.price != terms.price}
    >
      "{terms.quantity} × {words.money(terms.price, trip.currency)}"
    </span>
    "terms.fallback" => if hold.is_confirmed() {
      <span class="muted">"Doesn't expire"</span>
    } else if terms.fallback is some(fallback) {
      "{terms.quantity} × {words.money(fallback, trip.currency)}"
    } else if terms.is_essential {
      <span class="badge danger">"Stops the trip"</span>
    } else {
      <span class="badge">"Drops out"</span>
    }
    "standing" => <PieceStanding trip={trip} hold={hold}/>
    else => match @standing {
      :lost => <strong class="danger">"Lost"</strong>
      :dropped => <span class="muted">"Dropped"</span>
      else => <strong>{words.money(@priced.cost_on(@priced_on), trip.currency)}</strong>
    }
  }
}

view Piece(terms: Terms) {
  <div class="piece">
    <KindIcon kind={terms.kind}/>
    <div class="lines">
      <strong>{terms.name}</strong>
      <small>
        {words.supplier(terms)}
        if not terms.is_essential { " · Optional" }
      </small>
    </div>
  </div>
}

view KindIcon(kind: Kind) {
  <span class="kind" role="img" aria-label={kind.label}>
    match kind {
      :room => <Icon name={icons.bed_double}/>
      :flight => <Icon name={icons.plane}/>
      :tour => <Icon name={icons.map}/>
    }
  </span>
}

view HoldButtons(trip_id: Text, hold: Hold, on.edit) {
  live decision = calls.deciding_on(hold)
  live name = hold.terms.name

  <button class="ghost icon small" aria-label="Edit {@name}" on.click={on.edit()}>
    <Icon name={icons.pencil}/>
  </button>
  <button
    class="ghost icon small"
    aria-label="Remove {@name}"
    on.click={
      if await dialog.confirm("Remove {@name}?", accept: "Remove", is_destructive: true) {
        await Server.holds.remove(trip_id, @decision.seen)
      }
    }
  >
    <Icon name={icons.trash}/>
  </button>
}
