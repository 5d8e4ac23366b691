// One trip on the call list.
import icons { Icon }
import locale
import ../../share/pricing
import ../../src/trips { ShownTrip }
import ./last_call { LastCall }
import ./outlook
import ./staircase { Staircase }
import ./words

pub view CallRow(trip: ShownTrip, shows_agent: Bool, on.log_call) {
  <li>
    <Who trip={trip} shows_agent={shows_agent}/>
    <Deadline trip={trip}/>
    if outlook.obstacle(trip) is some(reason) {
      <div class="lines stakes blocked">
        <strong class="danger">"Can't be booked"</strong>
        <small>{reason}</small>
      </div>
    } else {
      <Stakes trip={trip}/>
    }
    <div class="follow-up">
      <LastCall trip={trip}/>
      if trip.customer is not none {
        <button
          class="icon"
          title="Log a call"
          aria-label="Log a call about {trip.plan.group}"
          on.click={on.log_call()}
        >
          <Icon name={icons.notebook_pen}/>
        </button>
      }
    </div>
  </li>
}

view Who(trip: ShownTrip, shows_agent: Bool) {
  <div class="lines who">
    <a class="title" href="/trips/{trip.id}">{trip.plan.group}</a>
    <small>
      "{trip.plan.destination} · {trip.plan.travelers.with_noun("traveler", "travelers")}"
      if shows_agent { " · {trip.agent}" }
    </small>
    if trip.customer is some(customer) {
      <small>
        {customer.name}
        if not customer.phone.is_blank() {
          " · " <a href="tel:{customer.phone}">{customer.phone}</a>
        }
      </small>
    }
  </div>
}

view Deadline(trip: ShownTrip) {
  <div class="lines deadline">
    if outlook.deadline(trip) is some(expiry) {
      ending = trip.holds.filter(hold => hold.ends_on(expiry))
      <strong>{words.day(expiry, trip.today)}</strong>
      <small>
        if ending.is_empty() { "The group leaves" }
        {locale.list(ending.map(hold => hold.terms.name))}
      </small>
    } else {
      <span class="muted">"No deadline"</span>
    }
  </div>
}

// Every row draws the same two weeks, so that they can be compared at a glance.
view Stakes(trip: ShownTrip) {
  live last_day = trip.today.plus_days(13) else trip.today

  <Staircase
    class="small"
    steps={pricing.staircase(trip.plan, trip.holds, trip.today, @last_day)}
    currency={trip.currency}
  />
  <div class="lines stakes">
    <strong>{words.total(outlook.total_on(trip, trip.today), trip.currency)}</strong>
    if outlook.deadline(trip) is some(expiry) {
      after = pricing.day_past(expiry)
      <small class={if outlook.total_on(trip, after) is none { "danger" } else { "warning" }}>
        "After that: {outlook.cost_of_waiting(trip, after)}"
      </small>
    }
  </div>
}
