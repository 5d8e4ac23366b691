# Notes

## Open questions

The brief leaves these open. Each says what the app does until the owner decides otherwise.

1. **What happens to an optional piece that expires with no fallback price?** It drops out of the trip, and the total falls. The app names the piece that goes, and never calls that a saving. A trip with no pieces left can't be booked.
2. **When on its date does a hold expire?** It lasts through that whole day, in the agency's time zone. If a supplier's deadline is earlier in the day, record the day before.
3. **Is an acceptance refused if the trip has changed, but its total hasn't?** Yes, if a piece, its quantity or price, the departure date or the number of travelers differs, since the customer agreed to those too.
4. **Which colleagues may change a trip?** Anyone at the agency may change its holds, since a supplier talks to whoever picks up the phone. The customer belongs to the trip's agent.
5. **How soon is "about to lose"?** Within three days, counting today. A supervisor can look 7 or 14 days ahead instead.

## Rules that always hold

### Who may see and do what

- Nobody gets in without an invitation. A visitor sees only the sign-in form.
- An **agent** sees every trip and its holds, starts trips of their own, and may add, change or remove the holds of any open trip.
- Only a trip's own agent, or a supervisor, sees the customer's contact details and the trip's history, changes its details, or records the customer's answer.
- A **supervisor** also sees which trips are about to lose an essential piece. Only a supervisor can reassign a trip or take back an acceptance. They can invite and disable agents.
- An **admin** is a supervisor who also gives out roles, and sets the agency's time zone and currency.

### Prices

- A piece costs its held price through the last day of its hold, and its fallback price after that.
- A trip can't be booked once an essential piece has expired with no fallback price.
- The staircase shows, for each day, the total at which the trip could be accepted on that day.
- Calls are listed by the next hold to expire, soonest first.

### Answers

- An acceptance is saved only at the total that the agent saw. It's refused if a colleague or an expiry has changed that total.
- Nobody accepts a trip that can't be booked.
- A trip that's accepted or declined stays as it was, whatever expires later, until it's reopened.
- No trip is ever deleted. Every change to one goes in its history, which nobody can rewrite.
- Prices never change their currency: it's fixed once there's a trip.
