# Before the Holds Run Out

This is a web app for a travel agency that sells trips to groups. An agent builds a trip from *pieces*, which are rooms, flights and tours. A supplier *holds* each piece at a price until a stated day. After that the piece costs its *fallback* price, if the supplier gave one. If not, an optional piece drops out of the trip, and an essential one is lost, so that the trip can't be booked.

The app tells each agent which customer to call next, and what waiting would cost that customer. It records the customer's answer, and then keeps track of what the suppliers have to be told.

## Trying it

Start the server from this folder. The command gives it an empty data folder, since a trip can never be deleted.

    DATA=$(mktemp -d) ADMIN_EMAIL=you@example.com ADMIN_PASSWORD=a-long-password stet run

1. Open http://127.0.0.1:8080, and sign in with that address and password. The first screen is Calls. The date under its heading is what "today" means below.
2. Press **New trip**. Enter Choir as the group, Lisbon as the destination, a departure 60 days from today, 20 travelers and Maria as the name to call. Press **Start the trip**.
3. Press **Add a hold**, fill in a column of this table, and press **Save**. Do that for all three.

   | Field | First hold | Second hold | Third hold |
   |-|-|-|-|
   | What's held | Hotel | Tram tour | Flights |
   | Kind | Rooms | Tour | Flight |
   | Supplier | Tivoli | Carris | TAP |
   | How many | 10 | 20 | 20 |
   | Held until the end of | 2 days from today | 4 days from today | 8 days from today |
   | Held price, each | 600 | 45.50 | 400 |
   | Fallback price, each | 725.50 | leave it blank | leave it blank |
   | The trip can't go without this | checked | not checked | checked |

4. The page now gives a total of $14,910, and draws the price over the coming days as a *staircase*, under "What waiting would cost". Move the slider below it to try a later answer.

   | If they answer in | The trip costs | The page explains |
   |-|-|-|
   | 2 days | $14,910 | No extra cost |
   | 3 days | $16,165 | $1,255 more |
   | 5 days | $15,255 | Goes without Tram tour, and pays $1,255 more for the rest |
   | 9 days | Can't be booked | Loses Flights |

5. Press **They accept**, and then **Accept at $14,910**. The trip keeps that total, and says "0 of 3 confirmed". It has left Calls, and its three pieces are on Suppliers, waiting to be confirmed.

Stop the server with Ctrl+C.

## Using it at an agency

Start it without `DATA`, and it saves in the folder data/. The time zone is UTC and the currency is US dollars until you choose others under Agency. Do that first, and then invite the others under People. Until mail is set up, each invitation's link is printed in the terminal. Without `ADMIN_EMAIL` and `ADMIN_PASSWORD`, a new server has nobody who can sign in.

- **Calls** lists the *open* trips, whose customers have yet to answer, by the first hold to expire.
- **A trip's page** has its holds, its staircase, its customer's answer and its history. The staircase can be copied into a message.
- **Suppliers** lists the pieces to confirm after a yes, and those to cancel or release after a no.
- **Trips** has every trip, to search, filter and sort.
- **At risk** shows a supervisor the trips that are about to lose an essential piece, to give to another agent.

[NOTES.md](NOTES.md) has the rules in full, and says what agents, supervisors and admins may each do.

## Limits

- A trip can have up to 100 holds. A search of the trips, with its filters and its order, can be up to 20,000 bytes long.
- The warning of too few seats counts only flights, and not rooms or tours. Outward and return flights that are held separately are added together, so 20 seats each way pass for a group of 24.
- The first trip fixes the currency, even if no admin has chosen one. It's then US dollars for good, so choose it before inviting anyone.
- A delayed yes or no is still saved if the trip was answered and reopened meanwhile. A yes still has to be for that day's offer.
- Once there's a trip, a new time zone is saved only while it's the same date there as at the agency, since another date would bring back a hold or end one early. Otherwise the admin is given both dates, and can try again when they agree. Two zones that are 24 hours or more apart never agree, so go by way of one in between. Before the first trip, any zone can be chosen.
- People choose their own names, and a look-alike from another alphabet isn't refused. So an agent who is set on it can pass for a colleague in a history. This is left so because everyone here is invited staff.
- For the same reason, nothing limits how many trips or how much history one person can save. Nothing is deleted, so a script with an agent's password could fill the server's memory.
- A reassignment that an earlier release saved keeps the names that its two agents had at the time, and someone else may have one of those now.

## What's proved, and what's only tested

`stet prove` proves the claims below for every input. `stet test` runs the tests, which try chosen and generated cases, and need Node 22.15 or later and Chromium.

The proofs cover the server, and the price code that it shares with the page. It's only tested that a screen shows their answers, and sends back what it showed.

### Proved

- **Prices.** A piece costs its held price through its last day, and its fallback after that or once it's released. A confirmed piece keeps its confirmed price. A trip's total is the sum of its pieces, and there's none once an essential piece is lost or the group has left.
- **Waiting.** Each day of the staircase has the total at which the trip could be accepted then, and every step but the last ends as a hold does. The cost of waiting is the rise in the pieces that remain, and it names exactly the pieces that would go.
- **Accepting.** A yes is saved exactly when the trip is open, it comes from the trip's agent or a supervisor, and the pieces, prices, destination, date and number of travelers that they saw are still that day's. Those are what's saved. An answered trip then keeps its details, prices and customer until it's reopened.
- **Screens that are out of date.** Reopening, logging a call, confirming, releasing and taking back a confirmation each go through exactly when they're allowed, and the answer, call-back date or piece is still as it was seen. Something that was changed and changed back counts as changed. A call's outcome and date, and a supplier's news, are saved as they were sent.
- **The lists.** Calls, Suppliers and At risk each have all that belongs on them and nothing else, with the soonest deadline first. At risk puts the trips that can still be saved first, and Suppliers the pieces to confirm. A trip's prices don't change before its deadline on Calls, and nor does a piece's before its deadline on Suppliers.
- **Warnings.** Until the group has left, a promise to call back is found too late exactly when a hold ends or the group leaves before it. A trip is found short of seats exactly when the flights on offer, or the agreed ones, have some seats but too few. It counts as booked exactly when it's accepted and every agreed piece is confirmed.
- **The size of the group.** When the number of travelers changes, just the unconfirmed flights and tours that had the old number take the new one. No other edit of a trip's details changes a piece. Editing a hold never changes the date, the destination or the number of travelers, and never undoes a release.
- **Suppliers.** Only a piece that the customer agreed to is confirmed, and at its held price while the hold runs. That piece, and its trip's date and destination, then stay as they are until a supervisor takes the confirmation back. Only a running hold of a declined trip is released, and only an open trip's is held again.
- **The record.** No trip is deleted. Each change to one adds an entry to its history, with the author and the time, and no entry is rewritten. An answer or a call is saved with that day's date, and only a "Still deciding" call counts as reaching the customer.
- **Roles.** An agent can't reassign a trip, take back an acceptance or rename someone else. On a colleague's trip they can change only the holds, and only while it's open. Only an admin changes the settings, and once there's a trip, that never alters the currency or today's date.
- **Names.** Nobody is given a name that someone else has, or one with a control character or a change of direction.
- **Privacy.** A customer's details and a trip's history make no difference to what another agent gets from the trip's page, Calls, Suppliers or the search, even to a count or a refusal. That agent is sent an empty history.
- **The search** refuses a query of over 20,000 bytes before reading it, and refuses no other.

The proofs have these limits:

- They're about requests that finish, and say nothing of how long one takes. They take Stet's store and its sign-in on trust.
- They're about changes, so they say nothing of what was saved before a rule was added. The privacy proofs suppose that each customer and history entry is filed under its own trip, which every change keeps true.
- Those of `State.rules`, in src/rules.stet and src/rules/, cover any way of saving that's added later. A new query, or a new check that a screen isn't out of date, needs a proof of its own.

### Only tested

All the rest is only tested. That includes:

- that today's date is the date at the agency, and that the cost of waiting notices a day after the departure;
- that a trip, a hold, an edit or a note is saved as it was typed, and that these, declining, reassigning and holding again go through when they should;
- the order of one day's calls and of the cancellations, and the size of a rise on Suppliers;
- that At risk is only for supervisors, and that neither it nor everyone's Calls and Suppliers repeat a row;
- which spellings count as the same name, which characters are refused, and what's done about a name that an earlier release let two people share;
- what a history entry says and whom it names, that a trip's own agent is shown the right customer and the whole history, and that no other request gives those away;
- the counts and smaller figures, what the search finds, the accounts and their roles, the limit of 100 holds, and refusing a hold or a departure whose date has passed.

The tests compare the server with a plain model of the agency, read back the screens, and follow the example above. They also try people acting at once, lost replies, midnight, crashes and strangers. Opening the data of earlier releases has only been tried by hand.

## Finding your way

- share/ has the holds and their prices, which the server and the page both use. Start at hold.stet and pricing.stet.
- src/ is the server. state.stet has the data, rules.stet how it may change, and access.stet who may do what.
- site/ is the page, which starts in site/src/app.stet.

[AGENTS.md](AGENTS.md) says how to make a change.

The page uses Stet's look, data tables, dialogs, toasts, combobox, avatars and icons. Stet has no chart, so the staircase is drawn by hand. The call list isn't a data table, since its order is the point and mustn't be changed, and nor are the short lists of steps, agreed prices, new quantities and people. The switches on Calls, Suppliers and At risk are the look's segmented buttons and not tabs, since they filter one list. An agent is picked from a plain select, since there are few. A history writes its times out, since the relative-time widget keeps the exact one in a tooltip.

## Putting it online
Stet's pages are experimental. Before a release, run `stet accept` if a saved type has changed.

For a hosting service, run `stet release --verify --target x86_64-linux-gnu` and then `stet deploy docker`, which adds a Dockerfile and out/backup. Ship everything in out/, and give it these settings. `stet doc DEPLOY BACKUPS` has the rest.
- HOST=0.0.0.0 serves other machines, and PORT is 8080 by default. HOSTS lists the names that people call it by, separated by commas, such as notes.example.com or a router's nas.lan or nas.fritz.box. The server refuses any other, apart from an address or a local name such as localhost.
- STET_BEHIND_PROXY=https says that a proxy in front of it handles TLS. With no proxy, as on a local network, set it to `none`. Passwords and cookies then travel unencrypted.
- DATA is the folder that it saves in, which has to be on a disk that lasts. After the first start, set DATA_THERE=1, so that it won't start empty if that disk is missing. Back it up with `out/backup --from FOLDER --to NEW_FOLDER`, and never with cp.
- ADMIN_EMAIL and ADMIN_PASSWORD add an admin. Use an address that's yours, since its mail can reset the password. If no admin can sign in, a new address adds another.
- SMTP is the mail relay's HOST:PORT, and SMTP_LOGIN is user:password@HOST if it needs a login. MAIL_FROM is the sender's address, and SITE_URL is where a mail's links lead.
