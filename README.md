# Before the Holds Run Out

A sales list for a group travel agency. Agents record the rooms, flights and tours that suppliers are holding, and the app tells them who to call next and what waiting would cost that customer.

- **Calls** lists the open trips by the first hold to expire.
- **A trip's page** draws its price over the coming days as a staircase, which can be copied into a message. That's where the holds and the customer's answer are recorded. When the number of travelers is changed there, seats and tour places follow it.
- **Suppliers** follows an answered trip: the pieces to confirm, those to cancel, and the holds to release. That work can be recorded there, or on the trip's page.
- **At risk** shows a supervisor the open and accepted trips that are about to lose an essential piece, to reassign.

[NOTES.md](NOTES.md) has the rules, and what's still open.

## Starting it

    ADMIN_EMAIL=you@example.com ADMIN_PASSWORD=a-long-password stet run

Sign in at http://127.0.0.1:8080, choose the time zone and the currency under Agency, and invite the others under People. Until mail is set up, each invitation's link is printed in the terminal. Without those two settings the server starts, but has nobody who can sign in. Any admin can demote or disable another.

`stet prove` checks the claims, and `stet test` runs the tests, which need Node 22.15 or later and Chromium.

## Limits

- Once there's a trip, a new time zone is saved only while it's the same date there as at the agency, since another date would bring back a hold or end one early. Otherwise the admin is given both dates, and can try again when they agree. Two zones that are 24 hours or more apart never agree, so go by way of one in between. Before the first trip, any zone can be chosen.
- People choose their own names, and a look-alike from another alphabet isn't refused. So an agent who is set on it can pass for a colleague in a history. This is left so because everyone here is invited staff.
- For the same reason, nothing limits how many trips or how much history one person can save. Nothing is deleted, so a script with an agent's password could fill the server's memory.

## What's proved

- **Prices.** A piece has its held price through its date and its fallback after that, or from its release. A confirmed piece has its confirmed price on every day. A trip's total is the sum of its pieces, and it has none once an essential piece is lost.
- **Offers.** An offer has the trip's destination, departure date and travelers, and a line for each piece that can still be had, at that day's price. Its lines add up to its total, no essential piece is missing, and there's no offer after the departure.
- **The staircase.** Its steps are in order, and cover each day asked for just once, up to the departure. Each day's total is the one at which the trip could be accepted that day. Each step but the last ends as a running hold does. Which days a screen asks for, and the drawing, are only tested.
- **The cost of waiting.** The extra cost is the rise in the pieces that remain, and it names just the pieces that go, as lost or dropped. If it names none, a trip that can be booked now still has a total on the later day, which differs by exactly that extra. Putting this in words, and saying when that day is after the departure, are only tested.
- **Editing.** An edit of a trip's details changes no piece unless it changes the number of travelers. An edit of a hold changes none of the trip's plan, and so not that number. What Edit details shows beforehand, and what the history then says, are only tested.
- **Acceptances.** An acceptance is saved exactly when the trip is open, the caller is its agent or a supervisor, and what they sent is the trip's offer that day. What's saved is what they sent, and the pieces that then count as agreed are just its lines, at the same prices. That the page sends the offer that it showed is only tested.
- **Reopening.** `reopen` goes through exactly when the caller may take back the trip's answer, and sent that answer and the trip's count of reopenings as they're saved. That the page sends what it showed is only tested.
- **Call-backs.** `log_call` saves a call exactly when the trip is open, the caller is its agent or a supervisor, any new date hasn't passed, and they sent the trip's call-back date and its count of changes as they're saved. The trip then has the outcome and the date that they sent. That the dialog sends what it showed, and tells the agent of a change, is only tested.
- **Calls.** The list has each of the caller's open trips, or of everyone's, and no other, with the plan and holds that are saved, and whether its customer was reached that day. None comes after one with a later deadline, each trip that can be booked has a deadline, and no price changes before it. An agent's own list repeats no trip. The same for everyone's list, and the order within a day, are only tested.
- **Confirming, releasing and taking back.** Each goes through exactly when the caller may do it, it fits the trip's answer and the piece, and they sent that piece, whether its hold runs, and the trip's count of reopenings as they are now. The piece then has what they recorded. That the page sends what it showed, and says when a hold has ended, is only tested.
- **Releases.** No edit of a hold's terms undoes its release. Recording it as held again is only tested, apart from the rules for every mutation.
- **Suppliers.** Until a group has left, the list has each unconfirmed agreed piece of an accepted trip, and each confirmed piece and running hold of a declined one, for the caller or for everyone, and nothing else. An agent's own list repeats none. Pieces to confirm come first, by deadline, need and rise, then those to cancel, and then the holds to release, soonest first. Each deadline is as NOTES.md says, and no price changes between the acceptance and that day. The size of the rise, the order of the cancellations, that everyone's list repeats none, and the count on Calls are only tested.
- **Booked.** A trip counts as booked exactly when it's accepted and every agreed piece is confirmed. The "1 of 3", and the amount over or under, are only tested.
- **At risk.** It has each open or accepted trip that loses an unconfirmed essential piece within the days asked for, or has lost one, and no other. Only a loss by the departure date counts, and no trip is listed after that date. Each has the day of its first loss and the pieces concerned. Those that can be saved come first, soonest first. That none is repeated, each agent's count, and that only a supervisor can ask, are only tested.
- **The search** refuses a query of over 20,000 bytes before it reads any of it, and refuses no other.
- **Every mutation,** including any that's added later:
  - None accepts a trip at any price but that day's, or saves an answer or a call with another day's date. That the agent saw that price is proved only of `accept`, which is the one mutation that accepts a trip.
  - None reopens a trip, or sets, moves or clears its call-back date, without raising the trip's count of those, and none changes the counts otherwise. So no answer or date can pass for an earlier one. That the caller had the current one is proved only of `reopen` and `log_call`, which are the only mutations that do those things.
  - None changes the day on which a customer was last reached, except to the day of a "Still deciding" call, which always does. The "not reached yet" figure is only tested.
  - None changes an answered trip's offer, plan, last call or customer, its holds' terms, or which pieces were agreed and at what price, before it's reopened.
  - None changes the number of travelers unless, in the same save, each unconfirmed flight and tour whose quantity was the old number takes the new one. Nothing else about any piece changes in that save, and none is added or removed.
  - None removes a confirmed piece, or changes its terms or its confirmation, except that a supervisor can take the confirmation back.
  - None changes the departure date or the destination of a trip that has a confirmed piece.
  - None confirms a piece that wasn't agreed, or at another price while its hold runs. None releases anything but a running hold of a declined trip, or holds one again unless the trip is open. Each of these, and each taking back, raises the piece's count of such changes.
  - None deletes a trip, starts one with no customer, changes a trip or its customer without adding to its history, or rewrites that history. Each new entry has the person who made the change, and its time. What the entry says happened is only tested.
  - None lets an agent reassign a trip, take back an acceptance, change more than the holds of a colleague's open trip or anything of an answered one, or set someone else's name.
  - None gives anyone a name that someone else has. Which spellings count as the same name is only tested.
  - Only an admin changes the settings, and once there's a trip, no change to them alters the currency or today's date.
- **Customers.** One function can read a saved customer or a history, and only for the trip's agent or a supervisor. Another agent is sent an empty history, and that the trip's own agent gets all of it is only tested. Changing that customer, or an entry in that history, makes no difference to what they get from a trip's page, the calls, Suppliers or the search, even in a count or a refusal. That the other queries and the mutations give nothing away is only tested.

### Where the proofs stop

- They're about calls that return, and take Stet's store and its sign-in on trust.
- "Today" is whatever `Agency.today` returns. That it's the date at the agency is only tested.
- The rules are about changes, so they say nothing of rows that were saved before a rule was added. That a trip which was accepted by an earlier release has the right pieces to confirm was only tried by hand. The proofs about customers suppose that each private row belongs to its own trip, which every change keeps true.
- Nothing is claimed of how long a reply takes.

The rules for every mutation are also checked at run time, apart from the one on an entry's author and time. No change may skip their proof.

## What's only tested

Besides what's named above: everything on the page, what the search finds, the accounts, the limit on holds, refusing a hold or a departure whose date has passed, and that a valid change other than an acceptance, a call, a reopening, a confirmation, a release or a taking back goes through.

src/model.tests compares the server with a plain model of the agency after each generated step, and for every act by every person. The other tests read back the figures and the drawing, and try screens that are out of date, people acting at once, lost replies, midnight, crashes and strangers.

## Finding your way

- share/ has the holds and their prices, which the server and the page both use. Start at hold.stet and pricing.stet. booking.stet has what follows an answer, and group_size.stet what follows the number of travelers.
- src/ is the server. state.stet has the data, rules.stet how it may change, and access.stet who may do what. privacy.stet has only proofs.
- site/ is the page, which starts in site/src/app.stet.

The page uses Stet's look, data tables, dialogs, toasts, combobox, avatars and icons. Stet has no chart, so the staircase is drawn by hand. The call list isn't a data table, since its order is the point and mustn't be changed, and nor are the short lists of steps, agreed prices, new quantities and people. The switches on Calls, Suppliers and At risk are the look's segmented buttons and not tabs, since they filter one list. An agent is picked from a plain select, since there are few. A history writes its times out, since the relative-time widget keeps the exact one in a tooltip.

## Putting it online
Stet's pages are experimental. Before a release, run `stet accept` if a saved type has changed.

For a hosting service, run `stet release --verify --target x86_64-linux-gnu` and then `stet deploy docker`, which adds a Dockerfile and out/backup. Ship everything in out/, and give it these settings. `stet doc DEPLOY BACKUPS` has the rest.
- HOST=0.0.0.0 serves other machines, and PORT is 8080 by default. HOSTS lists the names that people call it by, separated by commas, such as notes.example.com or a router's nas.lan or nas.fritz.box. The server refuses any other, apart from an address or a local name such as localhost.
- STET_BEHIND_PROXY=https says that a proxy in front of it handles TLS. With no proxy, as on a local network, set it to `none`. Passwords and cookies then travel unencrypted.
- DATA is the folder that it saves in, which has to be on a disk that lasts. After the first start, set DATA_THERE=1, so that it won't start empty if that disk is missing. Back it up with `out/backup --from FOLDER --to NEW_FOLDER`, and never with cp.
- ADMIN_EMAIL and ADMIN_PASSWORD add an admin. Use an address that's yours, since its mail can reset the password. If no admin can sign in, a new address adds another.
- SMTP is the mail relay's HOST:PORT, and SMTP_LOGIN is user:password@HOST if it needs a login. MAIL_FROM is the sender's address, and SITE_URL is where a mail's links lead.
