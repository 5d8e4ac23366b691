// The staircase in words, for an agent to paste into a message to the customer.
import icons { Icon }
import locale
import widgets/toasts
import ../../share/pricing { Step }
import ../../src/trips { ShownTrip }
import ./outlook
import ./words

pub view CopySummaryButton(trip: ShownTrip) {
  <button
    class="ghost small end"
    on.click={
      if await Clipboard.write(summary(trip)) {
        toasts.show("Copied. Paste it into your message.", kind: :success)
      } else {
        toasts.show("Your browser didn't allow copying.", kind: :error)
      }
    }
  >
    <Icon name={icons.clipboard_copy}/>
    "Copy for the customer"
  </button>
}

// It may be read days later, so it gives dates and never says "today".
fn summary(trip: ShownTrip) -> Text {
  plan = trip.plan
  heading = "{plan.group}: {plan.destination}, {locale.date(plan.departs)}, for {plan.travelers.with_noun("traveler", "travelers")}"
  steps = pricing.staircase(plan, trip.holds, trip.today, plan.departs)
  "{heading}\n\n{steps.map(step => line(trip, step)).join("\n")}"
}

fn line(trip: ShownTrip, step: Step) -> Text {
  price = words.total(step.total, trip.currency)
  if step.first == trip.today {
    return "Answer by {words.day(step.last, trip.today)}: {price}"
  }

  "From {words.day(step.first, trip.today)}: {price}. {outlook.cost_of_waiting(trip, step.first)}."
}
