# Notes

## Rules that always hold

### Who may see and do what

- Nobody gets in without an invitation. A visitor sees only the sign-in form.
- An **agent** starts trips of their own, and sees every trip: its holds, how each stands with its supplier, how its last call went and whether its customer has been reached today. They may add, change or remove the unconfirmed holds of any open trip, even an essential piece that's been lost, which makes the trip bookable without it.
- Only a trip's own agent, or a supervisor, sees the customer's contact details and the trip's history with its notes, changes its details, records the customer's answer, reopens it after a no, confirms a piece or releases a hold.
- Only a **supervisor** sees At risk, reassigns a trip, or takes back an acceptance or a confirmation. They can also invite and disable agents.
- An **admin** is a supervisor who also gives out roles, and sets the agency's time zone and currency. Any admin can demote or disable another.

### Names

- **No name passes for a colleague's.** Nobody takes a name that someone else has, even someone who has left or has only been invited. Case, spacing and invisible characters make no difference, and unassigned and private-use characters count as invisible.
- **A new name reads as it was typed,** however it's given. It has something visible, and no control character or change of direction, which means any override, embedding or isolate. A direction mark such as U+200F is allowed only at either end, where a paste leaves one.
- **A history names the right person,** by the name that they have now, even if they've left. That includes both agents in a reassignment. If a saved name's invisible characters would be refused today, a history spells them out, as in "ann[U+FFF9]", and its owner can't retype it as the colleague's.

### Prices

- A piece costs its held price through the whole last day of its hold, in the agency's time zone, and its fallback price after that. If a supplier's deadline is earlier in the day, record the day before.
- On an open trip, a confirmed piece costs its confirmed price on every day, sets no deadline and is never lost.
- A released hold counts as expired from that moment, even if the trip is reopened, until someone records it as held again. No edit of its terms does that, even of its date.
- An optional piece that expires with no fallback price drops out of the trip, and the total falls. The app names the piece that goes, and never calls that a saving.
- A trip can't be booked once an essential piece has expired with no fallback price, if it has no pieces left, or after its departure date.
- The staircase shows, for each day, the total at which the trip could be accepted on that day.
- **Prices never change their currency,** which is fixed once there's a trip, and Agency then shows the one that they're in. An admin who was choosing another is told that it came too late, and their time zone is kept ready to save. A save that was already on its way is refused whole.
- A new time zone applies at once to every hold, but once there's a trip, no setting changes today's date, and so none changes what a trip costs today.

### Calls and warnings

- An agent's calls are all of their open trips. They're listed by the next hold to expire, soonest first, or by the departure date if that's earlier or no hold is left running. Every trip that can be booked has such a deadline.
- A customer counts as reached for the rest of the agency's day once any call that day was "Still deciding". A call with no answer doesn't reach them, and their row still shows how the last call went.
- **A late call-back is warned of** until the group has left, even if the trip can't be booked. Calls and the trip's page say if a hold ends or the group leaves before it, and name whichever comes first. The call dialog always says if the group leaves before it. A call-back date doesn't move a trip in the list.
- **At risk lists every open or accepted trip that's about to lose an essential piece,** and after those, the ones that have lost one. It looks three days ahead, counting today, or 7 or 14 if the supervisor asks. A piece that's confirmed or held through the departure date is never lost, so a near departure is no risk by itself. An accepted trip is marked, has its agreed total, and counts as "at risk" but not as "open". From the day after its departure, a trip is off the list and its counts.
- **Too few seats are warned of,** as in "20 seats for 24 travelers", so that nobody is asked to accept or shown "Booked" without knowing. The flights that count are those in today's offer, or the agreed ones once the trip is accepted. The warning is on the trip's page, in the acceptance dialog and beside an accepted trip on Trips, and stops nothing. There's none if no flight counts, if the trip is declined, or if it's open and can't be booked.

### The size of the group

- When the number of travelers changes, each unconfirmed flight and tour whose quantity was the old number takes the new one, even if its hold has expired or been released. That goes by the trip as it stands at the moment of saving. Rooms never follow, and nor does a confirmed piece, even when its confirmation is later taken back.
- The number of travelers and the quantities that follow it are saved together, or not at all, and nothing else about a piece changes with them. The number of travelers never follows a hold.

### Answers

- An acceptance is saved only at the total that the agent saw, and only while the trip can be booked. It's also refused if a piece, its quantity or price, the destination, the departure date or the number of travelers differs, since the customer agreed to those too. It isn't refused if only the group's name, the customer's details or a hold's kind has changed.
- An answer or a call is saved with the agency's date on the day that it's recorded.
- Nobody replaces a call-back date that they haven't been shown. If it has been set, moved or cleared since their dialog opened, even if it was put back, the dialog says so and stops the next save. It keeps what was typed, and offers the new date unless they've typed their own. A colleague's call that left the date as it was stops nothing.
- A trip that's accepted or declined stays as it was, and so do its customer's details, whatever expires later, until it's reopened and priced afresh. It can still be reassigned, and what its suppliers are told can be recorded.
- Nobody takes back an answer that they haven't been shown. A Reopen takes back only the very yes or no that its sender saw, and otherwise changes nothing. Reassigning the trip doesn't make it another answer.
- No trip is ever deleted. Every change to one or to its customer goes in its history, with who made it and when. Nobody can rewrite that.

### Suppliers

- Until its group has left, each agreed piece of an accepted trip is either confirmed or on its agent's Suppliers list, exactly once. That includes one whose confirmation has been taken back.
- A piece is due on its hold's last day, or on the departure date if that's earlier. One whose hold had ended or been released before the acceptance is due on the day of the acceptance.
- Only an agreed piece of an accepted trip can be confirmed. While its hold runs, that's at the held price, and afterwards at the price that's entered. If the hold ends while the dialog is open, nothing is saved until its sender has been told.
- A confirmed piece keeps its quantity, terms and confirmed price, through any expiry, edit, reopening or later answer, until a supervisor takes the confirmation back. It's then a hold again on its old terms, and still released if it was before. That's also how a cancellation is recorded.
- While a trip has a confirmed piece, nobody changes its departure date or destination, even to correct its spelling. A supervisor has to take back each confirmation first.
- Nothing recorded with a supplier changes what a customer has agreed to.
- Only a running hold of a declined trip can be released. Anyone can record it as held again, through today or a later day, but only while its trip is open.
- Confirming, releasing, taking back and holding again are each refused if the trip's answer or that piece has changed since their sender saw it. An answer, a confirmation or a release that has been changed back counts as changed.

## Other rules that a user would notice

### Trips and holds

- No hold, departure or call-back can be given a date that has passed. An expired hold can still be edited if its date is left alone.
- Prices are for one room, seat or place, from 0 to 1,000,000, times a quantity of up to 9,999.
- Once another number of travelers is typed, Edit details names the pieces that will follow and those that will stay, and gives today's total as it would then be, or says that the trip can't be booked. That takes in a new departure date typed beside it, and colleagues' changes. If any piece follows, it reminds the agent to check with its supplier.
- A history gives each time by the reader's own clock. It gives the old and new number of travelers and each quantity that followed, and says if other details were edited in the same save.
- A trip's staircase is drawn for two weeks to three months, and the list under it has every step. On Calls it's two weeks. Neither goes past the departure date.
- An accepted trip says "1 of 3 confirmed", and "Booked" once all its agreed pieces are. Its page says how far the confirmed pieces together are over or under their agreed cost. On Trips, the filter for Accepted includes booked trips.

### The lists

- On one day's calls, a trip that would lose an essential piece comes first, and then the one whose price would rise most. Last come the trips with no deadline: those that can't be booked and have no hold running, and those that have left, until someone declines them or moves their date.
- Calls says how many pieces to confirm are due today or overdue, if any are. The count follows Mine and Everyone's.
- Suppliers lists the pieces to confirm, then the confirmed pieces of declined trips to cancel, and then the holds to release. A trip is off it from the day after its departure, though the work can still be recorded on the trip's page.
- Pieces to confirm go by their deadline. Within a day, an essential one with no fallback comes first, and then the one whose cost would rise most. Those to cancel go by their departure date, and holds to release by their last day.
- What missing a deadline costs is measured from the agreed price, so a piece that was agreed at its fallback has no rise. Nor has one that's held past the departure.

### People

- A trip can only be reassigned to someone who can sign in. A disabled agent keeps their trips until then, and At risk points them out while they have an open trip or anything on Suppliers.
- An admin who is added by the server's settings is called Admin, or Admin 2 and so on if that's taken.
