// One trip, with all that an agent needs while the customer is on the phone.
import icons { Icon }
import locale
import ../../share/customer { Customer }
import ../../src/history
import ../../src/trips { Details, ShownTrip }
import ./history_list { HistoryList }
import ./hold_table { HoldTable }
import ./layout { Shell }
import ./price_panel { PricePanel }
import ./trip_figures { TripFigures, obstacle }
import ./trip_forms { DetailsDialog }

view TripScreen(id: Text) at "/trips/{id}" in Shell {
  live trip = await Server.trips.one(id)
  live entries = await Server.history.of_trip(id)

  <title>{@trip.plan.group}</title>
  <TripHeader trip={@trip}/>
  if obstacle(@trip) is none { <TripFigures trip={@trip}/> }
  <div class="columns">
    if obstacle(@trip) is some(reason) {
      <Unbookable trip={@trip} reason={reason}/>
    } else {
      <PricePanel trip={@trip}/>
    }
    <div class="stack">
      <CustomerCard trip={@trip}/>
      if not @entries.is_empty() {
        <HistoryList entries={@entries} currency={@trip.currency}/>
      }
    </div>
  </div>
  <HoldTable trip={@trip}/>
}

view TripHeader(trip: ShownTrip) {
  var is_editing = false
  live plan = trip.plan

  <header>
    <hgroup>
      <h1>{@plan.group}</h1>
      <p>
        "{@plan.destination} · {locale.date(@plan.departs)} · "
        "{@plan.travelers.with_noun("traveler", "travelers")} · Agent: {trip.agent}"
      </p>
    </hgroup>
    if trip.customer is some(customer) {
      <button class="ghost" on.click={@is_editing = true}>
        <Icon name={icons.pencil}/>
        "Edit details"
      </button>
      if @is_editing {
        <DetailsDialog
          trip_id={trip.id}
          details={Details { plan: @plan, customer }}
          on.close={@is_editing = false}
        />
      }
    }
  </header>
}

view Unbookable(trip: ShownTrip, reason: Str) {
  <section class="card stack wide unbookable">
    if trip.holds.is_empty() {
      <h2>"No price yet"</h2>
      <p>"Add a hold below, and you'll see what the trip costs today and on the days ahead."</p>
    } else {
      <h2 class="danger">"This trip can't be booked"</h2>
      <p>{reason}</p>
      if trip.plan.departs >= trip.today {
        <p class="muted">"Ask the supplier for a new hold or a price, and record it below."</p>
      }
    }
  </section>
}

view CustomerCard(trip: ShownTrip) {
  <section class="card stack customer">
    <h2>"Customer"</h2>
    if trip.customer is some(customer) {
      <Contact customer={customer}/>
    } else {
      <p class="muted">
        "This is {trip.agent}'s customer. You can update the holds, but only they or a supervisor can see who to call, or record an answer."
      </p>
    }
  </section>
}

view Contact(customer: Customer) {
  <address>
    <strong>{customer.name}</strong>
    if not customer.phone.is_blank() {
      <a href="tel:{customer.phone}"><Icon name={icons.phone}/>{customer.phone}</a>
    }
    if not customer.email.is_blank() {
      <a href="mailto:{customer.email}"><Icon name={icons.mail}/>{customer.email}</a>
    }
  </address>
}
