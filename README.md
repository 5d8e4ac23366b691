# Before the Holds Run Out

A sales list for a group travel agency. Agents record the rooms, flights and tours that suppliers are holding, and the app tells them who to call next and what waiting would cost that customer.

- **Calls** lists the open trips by the first hold to expire.
- **A trip's page** draws its price over the coming days as a staircase, which can be copied into a message. That's where the holds and the customer's answer are recorded.
- **At risk** shows a supervisor the trips that are about to lose an essential piece, to reassign.

[NOTES.md](NOTES.md) has the rules, and the questions that the brief left open.

## Starting it

    ADMIN_EMAIL=you@example.com ADMIN_PASSWORD=a-long-password stet run

Sign in at http://127.0.0.1:8080, choose the time zone and the currency under Agency, and invite the others under People. Until mail is set up, each invitation's link is printed in the terminal. Without those two settings the server starts, but has nobody who can sign in. Any admin can demote or disable another.

`stet prove` checks the claims, and `stet test` runs the tests, which need Node 22.15 or later and Chromium.

## What's proved

- **Prices.** A piece has its held price through its date and its fallback after that. A trip's total is the sum of its pieces, and it has none once an essential piece is lost. Each day of the staircase has that day's total. The extra cost of waiting is the rise in the pieces that remain.
- **Acceptances.** An acceptance is saved exactly when the trip is open, the caller is its agent or a supervisor, and what they sent is the trip's offer that day. What's saved is what they sent, and its lines add up to its total. Working out which day it is at the agency is only tested, and so is the page's sending the offer that it showed.
- **Every mutation.** None accepts a trip at any other price, changes an answered trip's plan or holds, deletes a trip, changes one without adding to its history, or rewrites that history. None lets an agent reassign a trip, take back an acceptance, or change more than the holds of a colleague's trip. Only an admin changes the settings, and never the currency once there's a trip.
- **The order of calls.** Sorting them drops none, and puts none after one with a later deadline. Finding the open trips, reading each one's deadline from its own holds, and the order within a day are only tested.
- **Customers.** One function can read a saved customer or a history, and only for the trip's agent or a supervisor. That each query asks as the right person, and that no reply gives away a copy, are only tested.

The proofs are about calls that return, and take Stet's store on trust.

## What's only tested

Everything on the page, the list of trips at risk, the search, and the accounts. The tests read back the figures and the drawing, and try screens that are out of date, people acting at once, lost replies, midnight, crashes and strangers.

## Finding your way

- share/ has the holds and their prices, which the server and the page both use. Start at hold.stet and pricing.stet.
- src/ is the server. state.stet has the data, rules.stet how it may change, and access.stet who may do what.
- site/ is the page, which starts in site/src/app.stet.

The page uses Stet's look, data tables, dialogs, toasts, combobox, avatars and icons. Stet has no chart, so the staircase is drawn by hand. The call list isn't a data table, since its order is the point and mustn't be changed, and nor are the short lists of steps, agreed prices and people. The switches on Calls and At risk are the look's segmented buttons and not tabs, since they filter one list. An agent is picked from a plain select, since there are few.

## Putting it online
Stet's pages are experimental. Before a release, run `stet accept` if a saved type has changed.

For a hosting service, run `stet release --verify --target x86_64-linux-gnu` and then `stet deploy docker`, which adds a Dockerfile and out/backup. Ship everything in out/, and give it these settings. `stet doc DEPLOY BACKUPS` has the rest.
- HOST=0.0.0.0 serves other machines, and PORT is 8080 by default. HOSTS lists the names that people call it by, separated by commas, such as notes.example.com or a router's nas.lan or nas.fritz.box. The server refuses any other, apart from an address or a local name such as localhost.
- STET_BEHIND_PROXY=https says that a proxy in front of it handles TLS. With no proxy, as on a local network, set it to `none`. Passwords and cookies then travel unencrypted.
- DATA is the folder that it saves in, which has to be on a disk that lasts. After the first start, set DATA_THERE=1, so that it won't start empty if that disk is missing. Back it up with `out/backup --from FOLDER --to NEW_FOLDER`, and never with cp.
- ADMIN_EMAIL and ADMIN_PASSWORD add an admin. Use an address that's yours, since its mail can reset the password. If no admin can sign in, a new address adds another.
- SMTP is the mail relay's HOST:PORT, and SMTP_LOGIN is user:password@HOST if it needs a login. MAIL_FROM is the sender's address, and SITE_URL is where a mail's links lead.
