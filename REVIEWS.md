# Reviews

## 2027-01-09, of 292af74

Two small bugs. I found no wrong total, no lost save, and no way for an agent to see or change what isn't theirs.

Each case starts on March 1, 2027, on UTC. Ann and Bo are agents, and Sue is a supervisor. "The Lisbon trip" is Ann's, for 20: 10 rooms at $600 through March 3, 20 tour places at $45.50 through March 5, and 20 seats at $400 through March 9.

### What I tried

- **On the page, with the real server:** prices typed in eleven ways and in six other browser languages; the years 27, 9999 and 20277; midnight in Kathmandu; a save that's lost, late or repeated; an acceptance while offline; two people changing the size or the tour at once; a trip that's answered or reassigned while it's on screen; releasing, confirming and reopening; ties on Calls; paging on Suppliers; a phone; and resizing and accepting 100 holds whose names are 100 emoji.
- **Accounts:** a supervisor inviting an address that's in use or is a pending admin's, and withdrawing an account that's in use. Each is refused.
- **The built server,** with 5,000 trips of five holds: a stranger, odd page sizes, a very long search, eight acceptances at once (one is saved), and a kill and restart (the trips are the same). No list took over 0.2 s to answer. I didn't open the page on that many.

### Bugs, worst first

1. **Calls doesn't warn of a call-back after the departure, if the trip can't be booked and has no hold running.**
   - Input: a trip leaves on March 5. Its one piece is essential, has no fallback, and was held through March 1. On March 2 Ann logs a call, with "Call again on" March 10.
   - Right answer: "Call again Wed, Mar 10, but the group leaves first", as a trip that can be booked gets. NOTES.md says "The list warns if a hold ends or the group leaves before it", and a new hold could still save this sale.
   - What it did: the row says "No deadline" and a plain "Call again Wed, Mar 10". Neither it nor the dialog mentions the departure. A trip with no holds yet does the same.
2. **A reassignment in the history keeps the old names, which can then be someone else's.**
   - Input: a supervisor reassigns the Lisbon trip from "ann" to "bo". Ann changes her name to "Ann Lee", and a third agent changes theirs to "ann".
   - Right answer: "Reassigned from Ann Lee to bo". NOTES.md says "A history shows each person by the name that they have now".
   - What it did: "Reassigned from ann to bo", just above entries by "Ann Lee". That now names an agent who never had the trip.

### For the owner to decide

I saw each of these. None breaks a rule that's written down.

1. **A trip can be "Booked" with too few seats.** This is the open question in NOTES.md. Ann accepts the Lisbon trip and confirms the seats, Sue reopens it, and Ann changes it to 24 travelers. It's accepted at $15,092 with 20 seats, and says "Booked" once the rest is confirmed. Only Edit details pointed out that the seats stayed. If Sue takes back their confirmation instead, they're still 20, and the page quotes $628.83 a traveler when the trip really costs $695.50.
2. **A confirmed piece of a reopened trip is on no list.** Confirm the rooms, reopen the trip, and let the seats expire. Calls has it last, as "No deadline" and "Can't be booked", and Suppliers is empty. Nobody is reminded to cancel $6,000 of rooms until someone declines the trip.
3. **Changing the size and changing it back can leave more seats.** A trip for 20 has flights of 12 and 8 seats at $400. Change it to 12 and back to 20, and it has 20 and 8 seats, at $11,200 and not $8,000. The ticket's rule asks for this.
4. **The history doesn't keep the details that were replaced.** A new date, destination, customer or phone number is only "Edited the trip's details", so a wrong edit can't be put right from it. The holds also keep their prices when Lisbon in June becomes Rome in August.
5. **A sale that ends altogether can come after one that only gets dearer.** Among March 5's calls, a group that leaves that day comes after a trip that rises by $1,255. So does a trip whose only piece is optional and drops out, and its row says just "Goes without Tram tour", though it then can't be booked.
6. **A late "They decline" is saved over newer news.** Ann's is held up for two minutes, while Sue accepts the trip and reopens it. It then declines the reopened trip. A late Reopen is refused.
7. **Any agent can remove a lost essential piece,** as NOTES.md allows. On March 10 Bo removes the Lisbon trip's seats, and it's on offer at $7,255 with no flights. Only its history says so.
8. **A look-alike name passes for a colleague,** as README.md says. Bo becomes "аnn", with a Cyrillic а, and his cut of the rooms to $1 looks like Ann's in the history.

Also seen, and only cosmetic: on a phone, a piece's name of 100 letters with no space runs off the side of the list of steps.
