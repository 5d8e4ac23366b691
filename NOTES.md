# Notes

## Open question

The owner has left this open. It says what the app does until they decide otherwise.

- **Should the app follow a trip after it's accepted?** It doesn't. The trip leaves the call list, and its page reminds the agent to confirm with each supplier before the holds end. Nothing warns anyone if they forget.

## Rules that always hold

### Who may see and do what

- Nobody gets in without an invitation. A visitor sees only the sign-in form.
- An **agent** sees every trip, with its holds, how its last call went and whether its customer has been reached today, starts trips of their own, and may add, change or remove the holds of any open trip. That includes removing an essential piece that's been lost, which makes the trip bookable without it.
- Only a trip's own agent, or a supervisor, sees the customer's contact details and the trip's history with its notes, changes its details, or records the customer's answer.
- A **supervisor** also sees which trips are about to lose an essential piece. Only a supervisor can reassign a trip or take back an acceptance. They can invite and disable agents.
- An **admin** is a supervisor who also gives out roles, and sets the agency's time zone and currency.
- Nobody takes a name that someone else has, even someone who has left. Case, spacing and invisible characters make no difference.

### Prices

- A piece costs its held price through the whole last day of its hold, in the agency's time zone, and its fallback price after that. If a supplier's deadline is earlier in the day, record the day before.
- An optional piece that expires with no fallback price drops out of the trip, and the total falls. The app names the piece that goes, and never calls that a saving.
- A trip can't be booked once an essential piece has expired with no fallback price, or if it has no pieces left.
- The staircase shows, for each day, the total at which the trip could be accepted on that day.
- An agent's calls are all of their open trips. They're listed by the next hold to expire, soonest first, or by the departure date if that's earlier or no hold is left running. Every trip that can be booked has such a deadline.
- A customer counts as reached for the rest of the agency's day once any call that day was "Still deciding". A call with no answer doesn't reach them, and their row still shows how the last call went.
- At risk lists every open trip that's about to lose an essential piece, which means within three days, counting today. A supervisor can look 7 or 14 days ahead instead. A piece that's held through the departure date is never lost.
- From the day after its departure date, a trip is off At risk and out of the "at risk" counts. It stays at the end of its agent's calls until someone declines it or moves its date.

### Answers

- An acceptance is saved only at the total that the agent saw. It's refused if a colleague or an expiry has changed that total.
- It's also refused if a piece, its quantity or price, the departure date or the number of travelers differs, since the customer agreed to those too. It isn't refused if only the group's name, the customer's details or a hold's kind has changed.
- Nobody accepts a trip that can't be booked.
- An answer or a call is saved with the agency's date on the day that it's recorded.
- Nobody replaces a call-back date that they haven't been shown. If it has been set, moved or cleared since their dialog opened, their call isn't saved until they've been told. A colleague's call that left the date as it was stops nothing.
- A trip that's accepted or declined stays as it was, and so do its customer's details, whatever expires later, until it's reopened. It can still be reassigned.
- Nobody takes back an answer that they haven't been shown. A Reopen takes back only the very yes or no that its sender saw, and otherwise changes nothing. Reassigning the trip doesn't make it another answer.
- No trip is ever deleted. Every change to one or to its customer goes in its history, with who made it and when. Nobody can rewrite that.
- Once there's a trip, no change of settings changes today's date, and so none changes what a trip costs today.
- Prices never change their currency: it's fixed once there's a trip.

## Other rules that a user would notice

- On one day's calls, a trip that would lose an essential piece comes first, and then the one whose price would rise most. Last come the trips with no deadline: those that have left, and those that can't be booked and have no hold running.
- A call-back date doesn't move a trip in the list. The list warns if a hold ends or the group leaves before it.
- When a colleague changes the call-back date, an open call dialog says so, keeps what was typed, and stops the next save. It offers the new date unless the agent has typed their own. A date that was moved and put back counts as changed.
- A trip can't be booked after its departure date.
- No hold, departure or call-back can be given a date that has passed. An expired hold can still be edited if its date is left alone.
- Prices are for one room, seat or place, from 0 to 1,000,000, times a quantity of up to 9,999. Changing the number of travelers doesn't change a quantity. A trip has up to 100 holds.
- A trip's agent can reopen it if it was declined. A reopened trip is priced afresh.
- At risk also lists open trips that have already lost an essential piece, after those that can still be saved. A trip isn't at risk just because its departure is near.
- A trip can only be reassigned to someone who can sign in. A disabled agent keeps their trips until then, and At risk points them out.
- A trip's staircase is drawn for two weeks to three months, and the list under it has every step. On the call list it's two weeks. Neither goes past the departure date.
- A history shows each person by the name that they have now, and each time by the reader's own clock.
- A search of the trips, with its filters and its order, can be up to 20,000 bytes long.
- An admin who is added by the server's settings is called Admin, or Admin 2 and so on if that's taken.
- Until an admin chooses otherwise, the time zone is UTC and the currency is US dollars. A new time zone that's saved applies at once to every hold.
