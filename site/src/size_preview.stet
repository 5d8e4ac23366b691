// What a new number of travelers would do to a trip, before it's saved.
import locale
import ../../share/group_size
import ../../share/hold { Hold }
import ../../share/plan { Plan }
import ../../src/trips { ShownTrip }
import ./outlook
import ./words

// `plan` is the trip's, with what has been typed.
pub view SizePreview(trip: ShownTrip, plan: Plan) {
  (was, now) = (trip.plan.travelers, plan.travelers)
  following = trip.holds.filter(hold => group_size.follows(hold, was))
  after = ShownTrip { ..trip, plan, holds: group_size.resized(trip.holds, was, now) }

  <div class="size-preview" role="status">
    <ul class="list receipt">
      for hold in following {
        <li><div>{hold.terms.name}</div><strong>"{was} to {now}"</strong></li>
      }
      for hold in trip.holds if not group_size.follows(hold, was) {
        <li><div>{hold.terms.name}</div><span>{staying(hold)}</span></li>
      }
      <li class="total">
        <div>"Total today"</div>
        <span>{words.total(outlook.total_on(after, trip.today), trip.currency)}</span>
      </li>
    </ul>
    if outlook.obstacle(after) is some(reason) { <p class="muted">{reason}</p> }
    if not following.is_empty() {
      <p class="alert warning">"Check the new quantity with {suppliers_of(following)}."</p>
    }
  </div>
}

fn staying(hold: Hold) -> Text {
  stays = "Stays at {hold.terms.quantity}"
  if hold.is_confirmed() { "{stays}, as confirmed" } else { stays }
}

fn suppliers_of(holds: [Hold]) -> Text {
  var names = List<Text>()
  for hold in holds {
    if not names.has(hold.terms.supplier) { names.push(hold.terms.supplier) }
  }

  "{if names.size == 1 { "the supplier" } else { "each supplier" }}: {locale.list(names)}"
}
