# Reviews

## 2027-01-09, of 292af74

Two small bugs. I found no wrong total, no lost save, and no way for an agent to see or change what isn't theirs.

Each case starts on March 1, 2027, on UTC. Ann and Bo are agents, and Sue is a supervisor. "The Lisbon trip" is Ann's, for 20: 10 rooms at $600 through March 3, 20 tour places at $45.50 through March 5, and 20 seats at $400 through March 9.

### What I tried

- **On the page, with the real server:** prices typed in eleven ways and in six other browser languages; the years 27, 9999 and 20277; midnight in Kathmandu; a save that's lost, late or repeated; an acceptance while offline; two people changing the size or the tour at once; a trip that's answered or reassigned while it's on screen; releasing, confirming and reopening; ties on Calls; paging on Suppliers; a phone; and resizing and accepting 100 holds whose names are 100 emoji.
- **Accounts:** a supervisor inviting an address that's in use or is a pending admin's, and withdrawing an account that's in use. Each is refused.
- **The built server,** with 5,000 trips of five holds: a stranger, odd page sizes, a very long search, eight acceptances at once (one is saved), and a kill and restart (the trips are the same). No list took over 0.2 s to answer. I didn't open the page on that many.

### Bugs, worst first

1. **Calls doesn't warn of a call-back after the departure, if the trip can't be booked and has no hold running.**
   - Input: a trip leaves on March 5. Its one piece is essential, has no fallback, and was held through March 1. On March 2 Ann logs a call, with "Call again on" March 10.
   - Right answer: "Call again Wed, Mar 10, but the group leaves first", as a trip that can be booked gets. NOTES.md says "The list warns if a hold ends or the group leaves before it", and a new hold could still save this sale.
   - What it did: the row says "No deadline" and a plain "Call again Wed, Mar 10". Neither it nor the dialog mentions the departure. A trip with no holds yet does the same.
2. **A reassignment in the history keeps the old names, which can then be someone else's.**
   - Input: a supervisor reassigns the Lisbon trip from "ann" to "bo". Ann changes her name to "Ann Lee", and a third agent changes theirs to "ann".
   - Right answer: "Reassigned from Ann Lee to bo". NOTES.md says "A history shows each person by the name that they have now".
   - What it did: "Reassigned from ann to bo", just above entries by "Ann Lee". That now names an agent who never had the trip.

### For the owner to decide

I saw each of these. None breaks a rule that's written down.

1. **A trip can be "Booked" with too few seats.** This is the open question in NOTES.md. Ann accepts the Lisbon trip and confirms the seats, Sue reopens it, and Ann changes it to 24 travelers. It's accepted at $15,092 with 20 seats, and says "Booked" once the rest is confirmed. Only Edit details pointed out that the seats stayed. If Sue takes back their confirmation instead, they're still 20, and the page quotes $628.83 a traveler when the trip really costs $695.50.
2. **A confirmed piece of a reopened trip is on no list.** Confirm the rooms, reopen the trip, and let the seats expire. Calls has it last, as "No deadline" and "Can't be booked", and Suppliers is empty. Nobody is reminded to cancel $6,000 of rooms until someone declines the trip.
3. **Changing the size and changing it back can leave more seats.** A trip for 20 has flights of 12 and 8 seats at $400. Change it to 12 and back to 20, and it has 20 and 8 seats, at $11,200 and not $8,000. The ticket's rule asks for this.
4. **The history doesn't keep the details that were replaced.** A new date, destination, customer or phone number is only "Edited the trip's details", so a wrong edit can't be put right from it. The holds also keep their prices when Lisbon in June becomes Rome in August.
5. **A sale that ends altogether can come after one that only gets dearer.** Among March 5's calls, a group that leaves that day comes after a trip that rises by $1,255. So does a trip whose only piece is optional and drops out, and its row says just "Goes without Tram tour", though it then can't be booked.
6. **A late "They decline" is saved over newer news.** Ann's is held up for two minutes, while Sue accepts the trip and reopens it. It then declines the reopened trip. A late Reopen is refused.
7. **Any agent can remove a lost essential piece,** as NOTES.md allows. On March 10 Bo removes the Lisbon trip's seats, and it's on offer at $7,255 with no flights. Only its history says so.
8. **A look-alike name passes for a colleague,** as README.md says. Bo becomes "аnn", with a Cyrillic а, and his cut of the rooms to $1 looks like Ann's in the history.

Also seen, and only cosmetic: on a phone, a piece's name of 100 letters with no space runs off the side of the list of steps.

## 2027-01-09, a second look, of 65993c5

Two more small bugs. Again I found no wrong total, no lost save, and no way for an agent to see or change what isn't theirs. The code is as the review above saw it, so its bugs and cases still stand. The people, the date and the Lisbon trip are the same too.

### What I tried

- **Upgrades:** data saved by three earlier releases (fcb9754, 447f741 and 0c295d7) and opened by this one. The histories and sessions are kept, an old acceptance has the right pieces to confirm, and an old refusal has the right holds to release.
- **The data folder:** a second server on it, and a log that's cut short. Each refuses to start, and says why.
- **Accounts:** two admins demoting each other at once, 30 times (one is always left); restarting with `ADMIN_EMAIL` set to a disabled admin or to an agent (nothing changes); demoting or disabling a supervisor whose page is open; a session that ends over a typed note, and then the same person or another signing in; and double clicks on People.
- **The page:** a note that's typed for one trip before a reload or Back, and the same dialog for another; a Reassign dialog while At risk changes under it; a tab that's hidden, offline or without its server for three days; a lost reply and then a restart, up to 25 hours later (it's saved once); editing and confirming in five browser languages, on Honolulu time; odd phone numbers, numbers of travelers and addresses of screens; and searches with curly quotes, ß, İ, Ł and Japanese.
- **Chromium on the built server,** with trips of five holds. Calls opens in 0.4 s with 300 open trips, and in 4 s with 5,000, where logging a call takes 1.5 s. At risk and Trips take under 0.5 s.

### Bugs, worst first

1. **Some invisible characters let an agent take a colleague's name.**
   - Input: under Your account, Bo changes his name to "ann" followed by U+FFF9, which has no width. He then cuts the Lisbon trip's rooms to $1.
   - Right answer: "Someone else has that name", as he gets with U+200B. NOTES.md says "Case, spacing and invisible characters make no difference". README.md excuses only letters from another alphabet.
   - What it did: saved the name, and put it on his change. In Chromium, a history shows that name exactly as it shows Ann's. "ann" followed by the blank U+2800 is saved too, and so is U+202E followed by "nna", which asks for the letters to be drawn backward.
2. **Agency can show the wrong currency as the fixed one, and then can't be saved.**
   - Input: on a new server, the admin chooses Europe/Lisbon and Euro. Before they press Save, Ann starts the first trip.
   - Right answer: the locked field shows US dollar, which is what the trips are priced in, and the time zone can still be saved.
   - What it did: the field is locked at "Euro (EUR)", and each Save says "Trips are already priced in this currency, so it can't be changed". That tells the admin that prices are in euros, and they're in dollars. The time zone isn't saved either. A reload puts it right.

### For the owner to decide

I saw each of these. None breaks a rule that's written down.

1. **One early trip fixes the currency as dollars for good.** Only an admin is warned that the agency hasn't been set up. An agent is told "Start a trip", and once they have, euros are refused, even after that trip is declined. No trip can be deleted, so the only way back is a new data folder.
2. **An old note looks like today's.** On March 1 Ann logs a call with the note "Will say yes tonight", and on March 3 one with no note. The Customer card says "Still deciding, today", and under it "Will say yes tonight", with no date.
3. **Nobody is reminded to release a hold that's removed.** Remove the Lisbon trip's rooms while their hold runs, and decline the trip. Suppliers lists the tour and the seats, and not the rooms. The history doesn't name their supplier or give their reference.
4. **An accepted trip's page doesn't say that it has lost an essential piece.** Ann accepts the Lisbon trip and doesn't confirm the seats. On March 11 its page has them as "To confirm" and "Overdue", just like the optional tour, and still says "Confirm each piece with its supplier before its hold ends". Only the column "After that" tells them apart. An open trip's page says "This trip can't be booked".

Also seen, and only cosmetic: a history leaves out a call-back's year, so March 2, 2028 is "call again on Mar 2".
