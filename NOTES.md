# Notes

## Rules that always hold

### Who may see and do what

- Nobody gets in without an invitation. A visitor sees only the sign-in form.
- An **agent** sees every trip, with its holds, how each stands with its supplier, how its last call went and whether its customer has been reached today, starts trips of their own, and may add, change or remove the unconfirmed holds of any open trip. That includes removing an essential piece that's been lost, which makes the trip bookable without it.
- Only a trip's own agent, or a supervisor, sees the customer's contact details and the trip's history with its notes, changes its details, records the customer's answer, confirms a piece or releases a hold.
- A **supervisor** also sees which trips are about to lose an essential piece. Only a supervisor can reassign a trip, or take back an acceptance or a confirmation. They can invite and disable agents.
- An **admin** is a supervisor who also gives out roles, and sets the agency's time zone and currency.
- Nobody takes a name that someone else has, even someone who has left. Case, spacing and invisible characters make no difference.
- No new name has a control character, or one that changes the text's direction, however it's given.
- No invisible character or change of name makes a new history entry point at the wrong person.

### Prices

- A piece costs its held price through the whole last day of its hold, in the agency's time zone, and its fallback price after that. If a supplier's deadline is earlier in the day, record the day before.
- On an open trip, a confirmed piece costs its confirmed price on every day, sets no deadline and is never lost.
- A released hold counts as expired from that moment, even if the trip is reopened, until someone records it as held again. No edit of its terms does that, even of its date.
- An optional piece that expires with no fallback price drops out of the trip, and the total falls. The app names the piece that goes, and never calls that a saving.
- A trip can't be booked once an essential piece has expired with no fallback price, or if it has no pieces left.
- The staircase shows, for each day, the total at which the trip could be accepted on that day.
- An agent's calls are all of their open trips. They're listed by the next hold to expire, soonest first, or by the departure date if that's earlier or no hold is left running. Every trip that can be booked has such a deadline.
- Until its group has left, any open trip warns of a call-back after its departure, even if it can't be booked: on Calls, on its page and in the call dialog.
- A customer counts as reached for the rest of the agency's day once any call that day was "Still deciding". A call with no answer doesn't reach them, and their row still shows how the last call went.
- At risk lists every open or accepted trip that's about to lose an essential piece that isn't confirmed, which means within three days, counting today. A supervisor can look 7 or 14 days ahead instead. A piece that's held through the departure date is never lost.
- From the day after its departure date, a trip is off At risk and out of the "at risk" counts. It stays at the end of its agent's calls until someone declines it or moves its date.

### The size of the group

- When the number of travelers changes, each unconfirmed flight and tour whose quantity was the old number takes the new one, even if its hold has expired or been released. No other piece does, and rooms never do. That goes by the trip as it stands at the moment of saving.
- The number of travelers and the quantities that follow it are saved together, or not at all.
- A piece that follows changes in nothing but its quantity.
- Editing a hold never changes the number of travelers.
- Nobody is shown "Booked", or asked to accept, without a warning when the flights add up to fewer seats than travelers. The flights that count are those in today's offer, or the agreed ones once the trip is accepted.

### Answers

- An acceptance is saved only at the total that the agent saw. It's refused if a colleague or an expiry has changed that total.
- It's also refused if a piece, its quantity or price, the departure date or the number of travelers differs, since the customer agreed to those too. It isn't refused if only the group's name, the customer's details or a hold's kind has changed.
- Nobody accepts a trip that can't be booked.
- An answer or a call is saved with the agency's date on the day that it's recorded.
- Nobody replaces a call-back date that they haven't been shown. If it has been set, moved or cleared since their dialog opened, their call isn't saved until they've been told. A colleague's call that left the date as it was stops nothing.
- A trip that's accepted or declined stays as it was, and so do its customer's details, whatever expires later, until it's reopened. It can still be reassigned, and what its suppliers are told can be recorded.
- Nobody takes back an answer that they haven't been shown. A Reopen takes back only the very yes or no that its sender saw, and otherwise changes nothing. Reassigning the trip doesn't make it another answer.
- No trip is ever deleted. Every change to one or to its customer goes in its history, with who made it and when. Nobody can rewrite that.
- Once there's a trip, no change of settings changes today's date, and so none changes what a trip costs today.
- Prices never change their currency: it's fixed once there's a trip. A currency that's shown as fixed is the one that the prices are in.

### Suppliers

- Until its group has left, each agreed piece of an accepted trip is either confirmed or on its agent's Suppliers list, exactly once. That includes one whose confirmation has been taken back.
- A piece is due on its hold's last day, or on the departure date if that's earlier. One whose hold had ended or been released before the acceptance is due on the day of the acceptance.
- Only an agreed piece of an accepted trip can be confirmed. While its hold runs, that's at the held price, and afterwards at the price that's entered. If the hold ends while the dialog is open, nothing is saved until its sender has been told.
- A confirmed piece keeps its quantity, terms and confirmed price, through any expiry, edit, reopening or later answer, until a supervisor takes the confirmation back. It's then a hold again on its old terms, and still released if it was before.
- While a trip has a confirmed piece, nobody changes its departure date or destination. A supervisor has to take back each confirmation first.
- Nothing recorded with a supplier changes what a customer has agreed to.
- Only a running hold of a declined trip can be released.
- Confirming, releasing, taking back and holding again are each refused if the trip's answer or that piece has changed since their sender saw it. An answer, a confirmation or a release that has been changed back counts as changed.

## Other rules that a user would notice

- On one day's calls, a trip that would lose an essential piece comes first, and then the one whose price would rise most. Last come the trips with no deadline: those that have left, and those that can't be booked and have no hold running.
- A call-back date doesn't move a trip in the list. The list and the trip's page warn if a hold ends or the group leaves before it, and name whichever comes first.
- When a colleague changes the call-back date, an open call dialog says so, keeps what was typed, and stops the next save. It offers the new date unless the agent has typed their own. A date that was moved and put back counts as changed.
- A trip can't be booked after its departure date.
- No hold, departure or call-back can be given a date that has passed. An expired hold can still be edited if its date is left alone.
- Prices are for one room, seat or place, from 0 to 1,000,000, times a quantity of up to 9,999. A trip has up to 100 holds.
- Once another number of travelers is typed, Edit details names the pieces that will follow and those that will stay, and gives today's total as it would then be, or says that the trip can't be booked. That takes in a new departure date typed beside it, and colleagues' changes. If any piece follows, it reminds the agent to check with its supplier.
- The history gives the old and new number of travelers and each quantity that followed, and says if other details were edited in the same save.
- The number of travelers can be changed while a flight is confirmed, since agents add a second hold for latecomers.
- Too few seats are shown as "20 seats for 24 travelers" on the trip's page, in the acceptance dialog and beside an accepted trip's progress on Trips. That stops no acceptance and changes no total. There's no warning if no flight counts, if the trip is declined, or if it's open and can't be booked.
- Taking back a confirmation doesn't make that piece catch up with an earlier change in the number of travelers.
- While a piece is confirmed, even a corrected spelling of the destination is refused.
- A trip's agent can reopen it if it was declined. A reopened trip is priced afresh.
- At risk also lists trips that have already lost an essential piece, after those that can still be saved. A trip isn't at risk just because its departure is near. An accepted one is marked, has its agreed total, and counts as "at risk" but not as "open".
- A trip can only be reassigned to someone who can sign in. A disabled agent keeps their trips until then, and At risk points them out while they have an open trip or anything on Suppliers.
- Suppliers lists the pieces to confirm, then the confirmed pieces of declined trips to cancel, and then the holds to release. A trip is off it from the day after its departure, though the work can still be recorded on the trip's page.
- Pieces to confirm go by their deadline. Within a day, an essential one with no fallback comes first, and then the one whose cost would rise most. Those to cancel go by their departure date, and holds to release by their last day.
- What missing a deadline costs is measured from the agreed price, so a piece that was agreed at its fallback has no rise. Nor has one that's held past the departure.
- Calls says how many pieces to confirm are due today or overdue, if any are. The count follows Mine and Everyone's.
- An accepted trip says "1 of 3 confirmed", and "Booked" once all its agreed pieces are. Its page says how far the confirmed pieces together are over or under their agreed cost. On Trips, the filter for Accepted includes booked trips.
- A cancellation is recorded by taking back the confirmation, so an agent has to ask a supervisor to.
- Anyone can record a released hold as held again, through today or a later day, but only while its trip is open.
- A trip's staircase is drawn for two weeks to three months, and the list under it has every step. On the call list it's two weeks. Neither goes past the departure date.
- A history shows each person by the name that they have now, even if they've left. That includes both agents in a reassignment. It gives each time by the reader's own clock.
- A name can't be made only of invisible characters. Unassigned and private-use characters count as invisible.
- A direction mark such as U+200F is allowed at either end of a name, where a paste leaves one. Between letters it can reorder them, and is refused, as every override, embedding and isolate is.
- A name that's already saved stays. If its invisible characters would be refused today, a history spells them out, as in "ann[U+FFF9]", and its owner can't retype it as the colleague's.
- A search of the trips, with its filters and its order, can be up to 20,000 bytes long.
- An admin who is added by the server's settings is called Admin, or Admin 2 and so on if that's taken.
- If the first trip is started while an admin is choosing another currency, Agency locks on the trips' currency, says that theirs came too late, and keeps their time zone ready to save. A save that was already on its way is refused whole.
- Until an admin chooses otherwise, the time zone is UTC and the currency is US dollars. A new time zone that's saved applies at once to every hold.
