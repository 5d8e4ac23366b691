// One trip, with all that an agent needs while the customer is on the phone.
import icons { Icon }
import locale
import ../../src/history
import ../../src/trips { Details, ShownTrip }
import ./customer_card { CustomerCard }
import ./history_list { HistoryList, last_note }
import ./hold_table { HoldTable }
import ./layout { Shell }
import ./offer_lines { OfferLines }
import ./outlook { obstacle }
import ./pieces { errand_of }
import ./price_panel { PricePanel }
import ./reassign { ReassignButton }
import ./seat_warning { SeatWarning }
import ./trip_figures { BookingFigures, TripFigures }
import ./trip_forms { DetailsDialog }
import ./words

view TripScreen(id: Text) at "/trips/{id}" in Shell {
  live trip = await Server.trips.one(id)
  live entries = await Server.history.of_trip(id)

  <title>{@trip.plan.group}</title>
  <TripHeader trip={@trip}/>
  <SeatWarning trip={@trip}/>
  if @trip.status is :open { <TripFigures trip={@trip}/> } else { <BookingFigures trip={@trip}/> }
  <div class="columns">
    <MainPanel trip={@trip}/>
    <CustomerCard trip={@trip} last_note={last_note(@entries)}/>
  </div>
  <HoldTable trip={@trip}/>
  if not @entries.is_empty() {
    <HistoryList entries={@entries} currency={@trip.currency}/>
  }
}

view TripHeader(trip: ShownTrip) {
  live plan = trip.plan

  <header>
    <hgroup>
      <h1>{@plan.group}</h1>
      <p>
        "{@plan.destination} · {locale.date(@plan.departs)} · "
        "{@plan.travelers.with_noun("traveler", "travelers")} · Agent: {trip.agent}"
      </p>
    </hgroup>
    if trip.may_reassign { <ReassignButton class="ghost" trip={trip}/> }
    if trip.status is :open and trip.customer is some(customer) {
      <EditDetailsButton trip={trip} details={Details { plan: @plan, customer }}/>
    }
  </header>
}

view EditDetailsButton(trip: ShownTrip, details: Details) {
  var is_editing = false

  <button class="ghost" on.click={@is_editing = true}>
    <Icon name={icons.pencil}/>
    "Edit details"
  </button>
  if @is_editing {
    <DetailsDialog trip={trip} details={details} on.close={@is_editing = false}/>
  }
}

view MainPanel(trip: ShownTrip) {
  live errands = trip.holds.filter_map(hold => errand_of(trip, hold))

  match trip.status {
    :open => if obstacle(trip) is some(reason) {
      <Unbookable trip={trip} reason={reason}/>
    } else {
      <PricePanel trip={trip}/>
    }
    :accepted(offer, day) => <section class="card stack wide">
      <h2 class="success">"Accepted on {words.day(day, trip.today)}"</h2>
      <OfferLines offer={offer} currency={trip.currency}/>
      if not @errands.is_empty() {
        <p class="muted">"Confirm each piece with its supplier before its hold ends."</p>
      }
    </section>
    :declined(day) => <section class="card stack wide">
      <h2>"Declined on {words.day(day, trip.today)}"</h2>
      if @errands.has(:cancel) {
        <p class="muted">
          "Cancel each confirmed piece with its supplier. A supervisor then takes back its confirmation."
        </p>
      }
      if @errands.has(:release) {
        <p class="muted">"Let the suppliers know that they can release their holds."</p>
      }
    </section>
  }
}

view Unbookable(trip: ShownTrip, reason: Str) {
  <section class="card stack wide no-price">
    if trip.holds.is_empty() {
      <h2>"No price yet"</h2>
      <p>"Add a hold below, and you'll see what the trip costs today and on the days ahead."</p>
    } else {
      <h2 class="danger">"This trip can't be booked"</h2>
      <p>{reason}</p>
      if trip.plan.departs >= trip.today {
        <p class="muted">"Ask the supplier for a new hold or a price, and record it below."</p>
      }
    }
  </section>
}
