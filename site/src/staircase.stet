// The drawing of a trip's price over the coming days. It's made of boxes and not of SVG, so that
// its labels keep their size on any screen.
import locale
import time { Date }
import ../../share/currency { Currency }
import ../../share/hold { Money }
import ../../share/pricing { Step }
import ./words

// `steps` has to have at least one. The day that's `marked` gets a line.
pub view Staircase(steps: List<Step>, currency: Currency, marked: Date? = none, ...div) {
  live scale = Scale.of(steps)

  <div class="staircase" role="img" aria-label={describe(steps, currency)} ...>
    for step in steps key step.first {
      <div
        class="step"
        class.unbookable={step.total is none}
        style.width="{@scale.width(step).round_to(2)}%"
        style.height="{@scale.height(step.total).round_to(2)}%"
      >
        <span class="price">{words.total(step.total, currency)}</span>
        <div class="extra" style.height="{@scale.share_over_today(step.total).round_to(2)}%"></div>
      </div>
    }
    if marked is some(day) {
      <div class="marker" style.left="{@scale.middle(day).round_to(2)}%"></div>
    }
  </div>
}

// The dates that go under a Staircase.
pub view DayAxis(steps: List<Step>) {
  live scale = Scale.of(steps)
  live days_apart = @scale.days.ceil_div(7)

  <div class="axis" aria-hidden="true">
    for i, day in @scale.first.through(@scale.last) if i % @days_apart == 0 key day {
      <span style.left="{@scale.middle(day).round_to(2)}%">
        if i == 0 { "Today" } else { "{locale.date(day, :month_and_day)}" }
      </span>
    }
  </div>
}

fn describe(steps: [Step], currency: Currency) -> Text {
  parts = steps.map(step => {
    "{words.total(step.total, currency)} from {locale.date(step.first, :month_and_day)}"
  })

  parts.join(", then ")
}

// Turns days and totals into percentages of the drawing.
data Scale { first: Date, last: Date, days: Int, today: Money?, low: Money, high: Money }

// The cheapest step is this high, and not at its true height, or a rise would be too small to see.
const lowest_step = 30.0
const highest_step = 84.0

fn Scale.of(steps: [Step]) -> Scale {
  (first, last) = (steps[0].first, steps[steps.size - 1].last)
  totals = steps.filter_map(step => step.total)
  Scale {
    first,
    last,
    days: time.days_between(first, last) + 1,
    today: steps[0].total,
    low: totals.min() else 0,
    high: totals.max() else 0,
  }
}

fn Scale.width(self, step: Step) -> F64 {
  100.0 * F64(time.days_between(step.first, step.last) + 1) / F64(@days)
}

fn Scale.middle(self, day: Date) -> F64 {
  100.0 * (F64(time.days_between(@first, day)) + 0.5) / F64(@days)
}

fn Scale.height(self, total: Money?) -> F64 {
  amount = total else return 100.0
  if @low == @high { return (lowest_step + highest_step) / 2.0 }
  share = F64((amount - @low).units) / F64((@high - @low).units)
  lowest_step + (highest_step - lowest_step) * share
}

// How much of a step's own height is above today's total.
fn Scale.share_over_today(self, total: Money?) -> F64 {
  if total is none { return 0.0 }
  max(0.0, 100.0 * (1.0 - @height(@today) / @height(total)))
}
