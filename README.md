# Before the Holds Run Out

A sales list for a group travel agency. Agents record the rooms, flights and tours that suppliers are holding, and the app tells them who to call next and what waiting would cost that customer.

- **Calls** lists the open trips by the first hold to expire.
- **A trip's page** draws its price over the coming days as a staircase, which can be copied into a message. That's where the holds and the customer's answer are recorded. When the number of travelers is changed there, seats and tour places follow it.
- **Suppliers** follows an answered trip: the pieces to confirm, those to cancel, and the holds to release. That work can be recorded there, or on the trip's page.
- **At risk** shows a supervisor the open and accepted trips that are about to lose an essential piece, to reassign.

[NOTES.md](NOTES.md) has the rules.

## Starting it

    ADMIN_EMAIL=you@example.com ADMIN_PASSWORD=a-long-password stet run

Sign in at http://127.0.0.1:8080, choose the time zone and the currency under Agency, and invite the others under People. Until mail is set up, each invitation's link is printed in the terminal. Without those two settings the server starts, but has nobody who can sign in. Any admin can demote or disable another.

`stet prove` checks the claims, and `stet test` runs the tests, which need Node 22.15 or later and Chromium.

## Limits

- The warning of too few seats counts only flights, and not rooms or tours. Outward and return flights that are held separately are added together, so 20 seats each way pass for a group of 24.
- The first trip fixes the currency, even if no admin has chosen one. It's then US dollars for good, so choose it before inviting anyone.
- A delayed yes or no is still saved if the trip was answered and reopened meanwhile. A yes still has to be for that day's offer.
- Once there's a trip, a new time zone is saved only while it's the same date there as at the agency, since another date would bring back a hold or end one early. Otherwise the admin is given both dates, and can try again when they agree. Two zones that are 24 hours or more apart never agree, so go by way of one in between. Before the first trip, any zone can be chosen.
- People choose their own names, and a look-alike from another alphabet isn't refused. So an agent who is set on it can pass for a colleague in a history. This is left so because everyone here is invited staff.
- For the same reason, nothing limits how many trips or how much history one person can save. Nothing is deleted, so a script with an agent's password could fill the server's memory.
- A reassignment that an earlier release saved keeps the names that its two agents had at the time, and someone else may have one of those now.

## What's proved

These are about the server, and the price code that it shares with the page. Nothing that the page itself does is proved, so it's only tested that a screen shows these answers, and sends back what it showed.

### Prices

- A piece costs its held price through its last day, and its fallback after that or once it's released. A confirmed piece costs its confirmed price on every day.
- A trip's total is the sum of its pieces. It has none once an essential piece is lost.
- A trip's *offer* is what its customer can accept on a given day. It has the destination, the departure date, the number of travelers, and a line for each piece that can still be had, at that day's price. The lines add up to the total, and no essential piece is missing. There's no offer after the departure.
- The staircase covers each day asked for once, in order, up to the departure. Each day has the total at which the trip could be accepted then. Every step but the last ends on the last day of a hold.
- The cost of waiting is the rise in the pieces that remain, and it names exactly the pieces that would be lost or drop out. If none would, the total changes by just that much. Noticing that the later day is after the departure is only tested.
- A trip is found short of seats exactly when the flights in today's offer, or the agreed ones once it's accepted, have some seats but fewer than its travelers. Both numbers are right. That each screen then gives the warning is only tested.

### Answers and edits

The first four are for a trip's agent or a supervisor. Each is saved whenever its conditions are met, and never otherwise.

- **Accepting.** The trip has to be open, and the offer that was seen has to be that day's. That offer is what's saved, and just its pieces count as agreed, at its prices.
- **Reopening.** The answer that was seen has to be the current one, and not an earlier one that looks the same. Only a supervisor can reopen an accepted trip.
- **Logging a call.** The trip has to be open, and its call-back date unchanged since it was seen. A new date can't be in the past. The outcome and the date are saved as they were sent.
- **Confirming, releasing and taking back.** It has to be allowed by the rules under "Every change". Since the piece was seen, neither it nor the trip's answer can have changed, and its hold can't have ended. It's saved as it was sent.
- **Editing a trip's details** changes no piece, unless it changes the number of travelers.
- **Editing a hold** never changes the number of travelers, the date or the destination, and never undoes a release.

### Lists

- **Calls** has all of an agent's open trips, or of everyone's, and no others. Each has its saved plan and holds, and whether its customer was reached that day. They're in order of deadline. Every trip that can be booked has a deadline, and none of its prices changes before then. The order within a day is only tested.
- **A call-back.** Until the group has left, one is found too late exactly when a running hold ends or the group leaves before it, whether or not the trip can be booked. The call dialog's warning of the departure is only tested.
- **Suppliers** has each agreed piece of an accepted trip that isn't confirmed, and each confirmed piece and running hold of a declined trip, until the group has left. It has nothing else.
  - Pieces to confirm come first, by deadline, then those that would stop a trip, then the largest rise. Next come those to cancel, and then the holds to release, soonest first.
  - Each deadline is as NOTES.md says, and the piece's price doesn't change between the acceptance and that day.
  - The size of the rise, and the order of the cancellations, are only tested.
- **Booked** means exactly that the trip is accepted and every agreed piece is confirmed. It doesn't mean that there's a seat for every traveler, which has its own warning.
- **At risk** has each open or accepted trip that has lost an essential piece, or loses one within the days asked for, and no others. A piece that's confirmed, or held through the departure date, is never lost, and a group that has left isn't listed. Each trip has the day of its first loss and the pieces concerned. Those that can still be saved come first, soonest first. That only a supervisor can see the list is only tested.
- **The search** refuses a query of over 20,000 bytes before reading it, and refuses no other.

An agent's own Calls and Suppliers repeat nothing. That's only tested of everyone's, and of At risk.

### Every change

These hold for every way of saving, including any that's added later.

- **Answers.** A trip is accepted only at that day's offer. An answer or a call is saved with that day's date. Until an answered trip is reopened, nothing changes its offer, plan, customer or last call, its holds' terms, or which pieces were agreed and at what price.
- **Calls.** A "Still deciding" call always counts as reaching the customer that day, and nothing else changes when they were last reached.
- **Old screens.** Each reopening, each change of a call-back date and each thing recorded with a supplier is counted, so something that was changed and changed back can't pass for unchanged.
- **The size of the group.** When the number of travelers changes, each unconfirmed flight and tour that had the old number takes the new one, in the same save. That save changes nothing else about any piece, and adds or removes none. A confirmed piece doesn't follow, so it can be left too small for the group.
- **Confirmations.** Only an agreed piece is confirmed, and while its hold runs, only at the held price. It then can't be changed or removed, and its trip keeps its departure date and destination, until a supervisor takes the confirmation back.
- **Releases.** Only a running hold of a declined trip is released. It's held again only while the trip is open.
- **The history.** No trip is deleted, or started without a customer. Each change to a trip or its customer adds an entry with its author and time, and no entry is ever rewritten. No new reassignment is saved with names in it. What an entry says happened, and whom it names, is only tested.
- **Agents.** An agent can't reassign a trip, take back an acceptance or set someone else's name. On a colleague's trip they can change only the holds, and only while it's open.
- **Names.** Nobody is given a name that someone else has. No new name has a control character or a change of direction. Which characters those are, and which spellings count as the same name, is only tested. So is all that's done about a name that two people were let share by an earlier release.
- **Settings.** Only an admin changes them. Once there's a trip, no change to them alters the currency or today's date.

### Customers' privacy

A customer's details and a trip's history are for that trip's agent and the supervisors. Any other agent is sent an empty history. Nothing that they get from a trip's page, Calls, Suppliers or the search depends on those details or that history, even a count or a refusal. They do see the customer's answer, how the last call went and the call-back date.

That no other request gives anything away is only tested, and so is that the trip's own agent is shown the right customer and the whole history.

### Where the proofs stop

- They're about requests that finish, and say nothing of how long one takes. They take Stet's store and its sign-in on trust.
- They take today's date as given. That it's the date at the agency is only tested.
- The checks that a screen wasn't out of date are proved of today's ways to accept, reopen, log a call and record a supplier's news. A new way would need its own proof.
- The rules are about changes, so they say nothing of what was saved before a rule was added. That a trip which was accepted by an earlier release has the right pieces to confirm was only tried by hand. The privacy proofs suppose that each customer and history entry is filed under its own trip, which every change keeps true.

The rules under "Every change" are also checked at each save, apart from those on an entry's author, time and names. No change may skip their proof.

## What's only tested

Besides what's named above:

- That a trip, a hold or an edit is saved as it was typed. The same goes for declining, reassigning and recording a hold as held again, and for any of these going through when it should.
- The counts and smaller figures, such as "1 of 3 confirmed", "not reached yet", the pieces that are due, the amount over or under, and what Edit details shows before a save.
- What the search finds, the accounts and their roles, the limit on holds, and refusing a hold or a departure whose date has passed.

src/model.tests compares the server with a plain model of the agency after each generated step, and for every act by every person. The other tests read back the figures and the drawing, and try screens that are out of date, people acting at once, lost replies, midnight, crashes and strangers.

## Finding your way

- share/ has the holds and their prices, which the server and the page both use. Start at hold.stet and pricing.stet. booking.stet has what follows an answer, group_size.stet what follows the number of travelers, and seating.stet whether they all have a seat.
- src/ is the server. state.stet has the data, rules.stet how it may change, and access.stet who may do what. spelling.stet says which names count as the same. privacy.stet has only proofs.
- site/ is the page, which starts in site/src/app.stet.

The page uses Stet's look, data tables, dialogs, toasts, combobox, avatars and icons. Stet has no chart, so the staircase is drawn by hand. The call list isn't a data table, since its order is the point and mustn't be changed, and nor are the short lists of steps, agreed prices, new quantities and people. The switches on Calls, Suppliers and At risk are the look's segmented buttons and not tabs, since they filter one list. An agent is picked from a plain select, since there are few. A history writes its times out, since the relative-time widget keeps the exact one in a tooltip.

## Putting it online
Stet's pages are experimental. Before a release, run `stet accept` if a saved type has changed.

For a hosting service, run `stet release --verify --target x86_64-linux-gnu` and then `stet deploy docker`, which adds a Dockerfile and out/backup. Ship everything in out/, and give it these settings. `stet doc DEPLOY BACKUPS` has the rest.
- HOST=0.0.0.0 serves other machines, and PORT is 8080 by default. HOSTS lists the names that people call it by, separated by commas, such as notes.example.com or a router's nas.lan or nas.fritz.box. The server refuses any other, apart from an address or a local name such as localhost.
- STET_BEHIND_PROXY=https says that a proxy in front of it handles TLS. With no proxy, as on a local network, set it to `none`. Passwords and cookies then travel unencrypted.
- DATA is the folder that it saves in, which has to be on a disk that lasts. After the first start, set DATA_THERE=1, so that it won't start empty if that disk is missing. Back it up with `out/backup --from FOLDER --to NEW_FOLDER`, and never with cp.
- ADMIN_EMAIL and ADMIN_PASSWORD add an admin. Use an address that's yours, since its mail can reset the password. If no admin can sign in, a new address adds another.
- SMTP is the mail relay's HOST:PORT, and SMTP_LOGIN is user:password@HOST if it needs a login. MAIL_FROM is the sender's address, and SITE_URL is where a mail's links lead.
