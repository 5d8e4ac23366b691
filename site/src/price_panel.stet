// What an open trip costs today, and what waiting would cost its customer.
import time { Date }
import ../../share/pricing { Step }
import ../../share/waiting
import ../../src/trips { ShownTrip }
import ./outlook
import ./staircase { DayAxis, Staircase }
import ./summary { CopySummaryButton }
import ./words

// The trip has to be one that can be booked today.
pub view PricePanel(trip: ShownTrip) {
  var days_waited = 0
  live steps = pricing.staircase(trip.plan, trip.holds, trip.today, trip.plan.departs)
  live days = trip.today.through(last_drawn_day(@steps))
  live drawn = pricing.staircase(trip.plan, trip.holds, trip.today, last_drawn_day(@steps))
  live answer_day = @days[min(@days_waited, @days.size - 1)]

  <section class="card stack wide">
    <div class="row">
      <h2>"What waiting would cost"</h2>
      <CopySummaryButton trip={trip}/>
    </div>
    <div>
      <Staircase steps={@drawn} currency={trip.currency} marked={@answer_day}/>
      <DayAxis steps={@drawn}/>
      <small class="muted">
        "Yellow is what's over today's price. The heights don't start from zero."
      </small>
    </div>
    <div class="what-if">
      <label>
        "If they answer on {words.day(@answer_day, trip.today)}"
        <input
          type="range"
          aria-label="Days until they answer"
          min="0"
          max="{@days.size - 1}"
          value={edit @days_waited}
        />
      </label>
      <output class="lines"><PriceOnDay trip={trip} day={@answer_day}/></output>
    </div>
    <ol class="steps">
      for i, step in @steps key step.first {
        <StepRow trip={trip} step={step} since={@steps[max(i - 1, 0)].first}/>
      }
    </ol>
  </section>
}

// The drawing goes a little past the last expiry, and covers from two weeks to three months.
fn last_drawn_day(steps: [Step]) -> Date {
  (today, last_step) = (steps[0].first, steps[steps.size - 1])
  days = (time.days_between(today, last_step.first) * 5 / 4).clamp(13, 90)
  min(today.plus_days(days) else last_step.last, last_step.last)
}

pub view PriceOnDay(trip: ShownTrip, day: Date) {
  live total = outlook.total_on(trip, day)

  <strong class.danger={@total is none}>{words.total(@total, trip.currency)}</strong>
  <small>{outlook.cost_of_waiting(trip, day)}</small>
}

// `since` is the first day of the step before.
view StepRow(trip: ShownTrip, step: Step, since: Date) {
  live expired = waiting.expiring_between(trip.holds, since, step.first)

  <li>
    <span class="when">{words.days_of(step, trip.today, trip.plan.departs)}</span>
    <span class="why muted">
      if @expired.is_empty() { "Today's price" }
      {@expired.map(hold => words.expiry(hold.terms, trip.currency)).join(" · ")}
    </span>
    <strong class.danger={step.total is none}>{words.total(step.total, trip.currency)}</strong>
  </li>
}
