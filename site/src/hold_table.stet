// A trip's holds, in the order that they expire.
import icons { Icon }
import extra/data_table
import ../../share/hold { Hold, Kind, max_holds }
import ../../src/trips { ShownTrip }
import ./hold_actions { HoldButtons, HoldDialogs, Opened }
import ./piece_standing { PieceStanding }
import ./pieces { PieceName }
import ./words

pub view HoldTable(trip: ShownTrip) {
  var opened: Opened? = none
  var query = data_table.Query { page_size: max_holds }
  live is_open = trip.status is :open
  live columns = [
    data_table.column("terms.name", "Piece", cell_class: "wrap"),
    data_table.column("terms.held_until", "Held until"),
    data_table.column("terms.price", "Held price"),
    data_table.column("terms.fallback", "After that"),
    data_table.column(
      "cost",
      if @is_open { "Cost today" } else { "Cost when answered" },
      numeric: true,
      has_data: false,
    ),
    data_table.column("standing", "With the supplier", cell_class: "wrap", has_data: false),
    data_table.actions_column(
      "Change",
      width: if @is_open and trip.holds.any(hold => hold.is_released()) { 184 } else { 112 },
    ),
  ]
  live table = data_table.table(
    trip.holds,
    hold => hold.id,
    @columns,
    @query,
    default_sort: "terms.held_until",
    on.query: @query = value,
  )

  <section class="holds">
    <header>
      <h2>"Holds"</h2>
      if @is_open {
        <button on.click={@opened = :add}><Icon name={icons.plus}/>"Add a hold"</button>
      }
    </header>
    <data_table.Table
      table={@table}
      label="Holds"
      empty="Add the rooms, flights and tours that suppliers are holding for this group."
    >
      view cell(hold, field) {
        if field == "actions" {
          <HoldButtons trip={trip} hold={hold} on.open={@opened = value}/>
        } else {
          <HoldCell trip={trip} hold={hold} field={field}/>
        }
      }
    </data_table.Table>
  </section>

  // This isn't in the hold's row, so that it can say what happened if that row goes.
  if @opened is some(dialog) {
    <HoldDialogs trip={trip} opened={dialog} on.close={@opened = none}/>
  }
}

view HoldCell(trip: ShownTrip, hold: Hold, field: Str) {
  // A trip that has been answered is shown as it was on that day.
  live priced_on = trip.status.answered_on() else trip.today
  live priced = if trip.status is :open { hold } else { hold.as_answered() }
  live standing = @priced.standing(@priced_on)

  terms = hold.terms

  match field {
    "terms.name" => <div class="piece">
      <KindIcon kind={terms.kind}/>
      <div class="lines"><PieceName terms={terms}/></div>
    </div>
    "terms.held_until" => <div class="lines">
      is_told = hold.is_confirmed() or hold.is_released()
      <span class.expired={is_told}>{words.day(terms.held_until, trip.today)}</span>
      if trip.status is :open and not is_told {
        <small class.danger={terms.held_until <= trip.today}>
          {words.countdown(terms.held_until, trip.today)}
        </small>
      }
    </div>
    "terms.price" => <span
      class.expired={@standing is not :held and @priced.told.confirmation?.price != terms.price}
    >
      "{terms.quantity} × {words.money(terms.price, trip.currency)}"
    </span>
    "terms.fallback" => if hold.is_confirmed() {
      <span class="muted">"Doesn't expire"</span>
    } else if terms.fallback is some(fallback) {
      "{terms.quantity} × {words.money(fallback, trip.currency)}"
    } else if terms.is_essential {
      <span class="badge danger">"Stops the trip"</span>
    } else {
      <span class="badge">"Drops out"</span>
    }
    "standing" => <PieceStanding trip={trip} hold={hold}/>
    else => match @standing {
      :lost => <strong class="danger">"Lost"</strong>
      :dropped => <span class="muted">"Dropped"</span>
      else => <strong>{words.money(@priced.cost_on(@priced_on), trip.currency)}</strong>
    }
  }
}

view KindIcon(kind: Kind) {
  <span class="kind" role="img" aria-label={kind.label}>
    match kind {
      :room => <Icon name={icons.bed_double}/>
      :flight => <Icon name={icons.plane}/>
      :tour => <Icon name={icons.map}/>
    }
  </span>
}
