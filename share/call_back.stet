// Whether a call-back that's promised for a later day would come too late.
import time { Date }
import ./hold { Hold }
import ./offer
import ./plan { Plan }

pub type Clash = hold_ends | group_leaves

// What would happen first. A hold that lasts until the group leaves isn't said to end.
pub fn clash(today: Date, plan: Plan, holds: [Hold], day: Date) -> Clash? {
  spec hold_ends = any hold in holds {
    hold.is_running(today) and hold.terms.held_until < min(day, plan.departs)
  }

  claim (result is some(:hold_ends)) == hold_ends
  claim (result is some(:group_leaves)) == (not hold_ends and today <= plan.departs < day)

  // Whatever the rules above say, a call that gets no warning isn't too late: the group hasn't left
  // by then, and no piece has changed its price.
  claim if result is none and today <= min(day, plan.departs) {
    day <= plan.departs and every hold in holds { hold.price_on(day) == hold.price_on(today) }
  }

  if plan.departs < today { return none }

  // A trip that can't be booked may have no deadline, but a new hold can save it until it leaves.
  last = offer.deadline(today, plan, holds) else plan.departs
  if day <= last { return none }
  if last == plan.departs { :group_leaves } else { :hold_ends }
}
