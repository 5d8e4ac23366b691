import tasks
import test_tabs { css }
import server/scenarios { TestClient, becomes_true, kill, start, wait }
import ../share/hold { Terms }
import ../share/samples { flights, hotel, march }
import ./answers
import ./history
import ./main { play }
import ./scenes {
  acceptance, accepted_lisbon, accepted_total, change_hold, confirm_piece, confirming,
  declined_lisbon, hand_over, hold_named, hold_piece_again, id_of, invited, lisbon, offer_of,
  release_piece, releasing, reopen_trip, signed_in, take_back_piece, taking_back, trip_with,
}
import ./supervision

with scenarios

fn confirmed_prices(person: TestClient, id: Str) -> List<Price> {
  person.send(Server.history.of_trip(id)).reversed().filter_map(entry => {
    :confirmed(_, confirmation) = entry.event else return none
    some(confirmation.price)
  })
}

test "only its agent or a supervisor confirms a piece, and only one that the customer agreed to" {
  play(() => {
    (ann, bo, admin) = (invited("ann"), invited("bo"), signed_in("admin"))
    (id, not_agreed) = (lisbon(ann), "The customer hasn't agreed to this piece.")
    expect confirm_piece(ann, id, "Flights", 400) fails e and e.message == not_agreed
    wait(24h * 5)
    ann.send(acceptance(ann, id))
    expect confirm_piece(ann, id, "Tram tour", 40) fails e and e.message == not_agreed
    expect confirm_piece(bo, id, "Flights", 400) fails e and e.kind is :forbidden
    expect confirm_piece(ann, id, "Flights", 399) fails e and e.field == "price"
    confirm_piece(ann, id, "Flights", 400)
    confirm_piece(admin, id, "Hotel", 800)
    expect confirm_piece(admin, id, "Hotel", 700) fails e
      and e.message == "This piece is already confirmed."
    expect confirmed_prices(ann, id) == [400, 800]
    expect accepted_total(ann, id) == some(15_255)
  })
}

test "a confirmation that was begun while the hold ran is refused after it, even at the same price" {
  play(() => {
    ann = invited("ann")
    id = lisbon(ann)
    change_hold(ann, id, Terms { ..hotel(), fallback: 600 })
    ann.send(acceptance(ann, id))
    late = confirming(ann, id, "Hotel", 600)
    wait(63h)
    expect ann.send(late) fails e and e.message.starts_with("The hold has ended")
  })
}

test "a confirmed piece stays through a reopening, and nobody can edit or remove it" {
  play(() => {
    (ann, sue) = (invited("ann"), invited("sue", :supervisor))
    id = accepted_lisbon(ann)
    confirm_piece(ann, id, "Hotel", 600)
    confirm_piece(ann, id, "Flights", 400)
    wait(24h * 9)
    reopen_trip(sue, id)
    expect offer_of(ann, id).total == 14_000
    for person in [ann, sue] {
      expect change_hold(person, id, Terms { ..hotel(), quantity: 9 }) fails e
        and e.message.starts_with("This piece is confirmed.")
      expect person.send(Server.holds.remove(id, Seen.of(hold_named(person, id, "Hotel")))) fails e
        and e.message.starts_with("This piece is confirmed.")
    }
  })
}

test "a confirmation from before a new acceptance is refused, and of two at once, one is saved" {
  play(() => {
    (ann, sue) = (invited("ann"), invited("sue", :supervisor))
    id = accepted_lisbon(ann)
    late = confirming(ann, id, "Hotel", 600)
    reopen_trip(sue, id)
    ann.send(acceptance(ann, id))
    expect ann.send(late) fails e and e.message.starts_with("The customer's answer has changed")

    (people, fresh) = ([copy ann, copy sue], confirming(ann, id, "Hotel", 600))
    replies = simulate(only: [], () => tasks.map(people, person => person.post_call(fresh)))
    winner = replies.find_where(reply => reply.status() == 200) else panic("neither was saved")
    expect replies[1 - winner].contains("This piece has changed since you saw it")
    expect confirmed_prices(ann, id) == [600]
  })
}

test "a confirmation is saved once, even if the server crashes or its disk fails" {
  play(() => {
    ann = invited("ann")
    id = accepted_lisbon(ann)
    (same_call, call) =
      (ann.with_header("idempotency-key", "rooms"), confirming(ann, id, "Hotel", 600))
    _ = simulate(() => same_call.post_call(call))
    same_call.send(call)
    kill()
    start([])
    expect hold_named(ann, id, "Hotel").is_confirmed() and confirmed_prices(ann, id) == [600]
  })
}

// ## Taking back

test "only a supervisor takes back a confirmation, and the piece is then on its old terms" {
  play(() => {
    (ann, sue) = (invited("ann"), invited("sue", :supervisor))
    id = accepted_lisbon(ann)
    confirm_piece(ann, id, "Hotel", 600)
    confirm_piece(ann, id, "Flights", 400)
    wait(24h * 9)
    reopen_trip(sue, id)
    expect take_back_piece(ann, id, "Hotel") fails e and e.kind is :forbidden

    stale = acceptance(ann, id)
    take_back_piece(sue, id, "Hotel")
    expect offer_of(ann, id).total == 15_255 and hold_named(ann, id, "Hotel").terms == hotel()
    expect ann.send(stale) fails e and e.message.starts_with("The total has changed")
    expect take_back_piece(sue, id, "Hotel") fails e and e.message == "This piece isn't confirmed."
  })
}

test "a piece that has changed and changed back refuses what was sent before that" {
  play(() => {
    (ann, sue) = (invited("ann"), invited("sue", :supervisor))
    id = accepted_lisbon(ann)
    late_confirmation = confirming(ann, id, "Hotel", 600)
    confirm_piece(sue, id, "Hotel", 600)
    late_taking_back = taking_back(sue, id, "Hotel")
    take_back_piece(sue, id, "Hotel")
    expect ann.send(late_confirmation) fails e and e.message.starts_with("This piece has changed")
    confirm_piece(ann, id, "Hotel", 600)
    expect sue.send(late_taking_back) fails e and e.message.starts_with("This piece has changed")
  })
}

test "a confirmation isn't taken back if the customer has answered since" {
  play(() => {
    (ann, sue) = (invited("ann"), invited("sue", :supervisor))
    id = accepted_lisbon(ann)
    confirm_piece(ann, id, "Hotel", 600)
    reopen_trip(sue, id)
    late = taking_back(sue, id, "Hotel")
    ann.send(acceptance(ann, id))
    if each(true, false) { reopen_trip(sue, id) }
    expect sue.send(late) fails e and e.message.starts_with("The customer's answer has changed")
  })
}

test "a change to another piece, or a new agent, stops nothing" {
  play(() => {
    (ann, sue, _) = (invited("ann"), invited("sue", :supervisor), invited("bo"))
    id = accepted_lisbon(ann)
    earlier = confirming(sue, id, "Hotel", 600)
    confirm_piece(ann, id, "Flights", 400)
    hand_over(sue, id, id_of("bo"))
    sue.send(earlier)
    expect confirmed_prices(sue, id) == [400, 600]
  })
}

// ## Releasing

test "a released hold counts as expired, whatever is edited, until it's held again" {
  play(() => {
    (ann, bo) = (invited("ann"), invited("bo"))
    id = declined_lisbon(ann)
    release_piece(ann, id, "Hotel")
    expect hold_piece_again(ann, id, "Hotel", march(3)) fails e
      and e.message.ends_with("Reopen it first.")
    reopen_trip(ann, id)
    expect offer_of(ann, id).total == 16_165
    change_hold(ann, id, Terms { ..hotel(), reference: "X1", held_until: march(20) })
    expect offer_of(ann, id).total == 16_165

    wait(24h)
    expect hold_piece_again(bo, id, "Hotel", march(1)) fails e and e.field == "held_until"
    hold_piece_again(bo, id, "Hotel", march(2))
    expect offer_of(ann, id).total == 14_910
    expect hold_named(ann, id, "Hotel").terms.held_until == march(2)
  })
}

test "only its agent or a supervisor releases a hold, and only a running one of a declined trip" {
  play(() => {
    ann = invited("ann")
    id = declined_lisbon(ann)
    for other in [lisbon(ann), accepted_lisbon(ann)] {
      expect release_piece(ann, other, "Flights") fails e
        and e.message.starts_with("Only a running hold")
    }

    wait(24h * 3)
    expect release_piece(invited("bo"), id, "Flights") fails e and e.kind is :forbidden
    release_piece(signed_in("admin"), id, "Flights")
    for name in ["Hotel", "Flights"] {
      expect release_piece(ann, id, name) fails e and e.message.starts_with("Only a running hold")
    }
  })
}

test "a release is refused if the trip has been reopened and declined again" {
  play(() => {
    ann = invited("ann")
    id = declined_lisbon(ann)
    late = releasing(ann, id, "Hotel")
    reopen_trip(ann, id)
    ann.send(Server.answers.decline(id, ""))
    expect ann.send(late) fails e and e.message.starts_with("The customer's answer has changed")
  })
}

// ## What the screens say

test "any agent sees how each piece stands, and how far the confirmed ones are over or under"
    with test_tabs {
  play(() => {
    (ann, bo) = (invited("ann"), invited("bo"))
    id = accepted_lisbon(ann)
    wait(24h * 5)
    confirm_piece(ann, id, "Tram tour", 40)
    tab = bo.open_tab("/trips/{id}")
    expect tab.texts(css(".stats dd")) == ["1 of 3 confirmed", "$110 under"]
    expect tab.texts(css(".standing > *"))
      == ["To confirm", "Overdue", "Confirmed", "20 × $40", "To confirm", "Due in 3 days"]
    expect tab.count(css(".holds td button")) == 0
    tab.visit("/trips")
    expect tab.texts(css("td:nth-child(6) .lines > *")) == ["Accepted", "1 of 3 confirmed"]

    confirm_piece(ann, id, "Hotel", 700)
    confirm_piece(ann, id, "Flights", 400)
    wait(5s)
    expect tab.texts(css("td:nth-child(6) small, td:nth-child(7)")) == ["Booked", "$14,910"]
    tab.visit("/trips/{id}")
    expect tab.texts(css(".stats dd")) == ["Booked", "$890 over"]
    expect tab.texts(css(".receipt .number")) == ["$8,000", "$6,000", "$910", "$14,910"]
    expect tab.texts(css(".holds td:nth-child(5)")) == ["$6,000", "$910", "$8,000"]
    expect not tab.received_text().contains("Maria")
  })
}

test "a reopened trip's confirmed pieces set no deadline, and it's booked as soon as it's accepted"
    with test_tabs {
  play(() => {
    (ann, sue) = (invited("ann"), invited("sue", :supervisor))
    id = accepted_lisbon(ann)
    confirm_piece(ann, id, "Hotel", 600)
    confirm_piece(ann, id, "Flights", 400)
    wait(24h * 9)
    reopen_trip(sue, id)
    expect sue.send(Server.supervision.at_risk(14)).is_empty()
    tab = ann.open_tab("/")
    expect tab.texts(css(".deadline > *")) == ["Thu, Jun 10", "The group leaves"]
    tab.click("Choir")
    expect tab.texts(css(".steps li > *")) == ["Today onward", "Today's price", "$14,000"]
    expect tab.texts(css(".standing .badge")) == ["Confirmed", "Expired", "Confirmed"]
    tab.click("They accept")
    tab.click("Accept at $14,000")
    expect tab.texts(css(".stats dd")) == ["Booked", "Nothing over or under"]
    expect tab.texts(css(".standing .badge")) == ["Confirmed", "Not in the trip", "Confirmed"]
  })
}

test "a piece that had dropped out by the acceptance is never overdue, as the agreed ones are"
    with test_tabs {
  play(() => {
    ann = invited("ann")
    id = lisbon(ann)
    wait(24h * 5)
    ann.send(acceptance(ann, id))
    expect accepted_total(ann, id) == some(15_255)
    wait(24h * 5)
    tab = ann.open_tab("/trips/{id}")
    expect tab.texts(css(".stats dd")) == ["0 of 2 confirmed"]
    expect tab.has_text(css(".holds th:nth-child(5)"), "Cost when answered")
    expect tab.texts(css(".holds td:nth-child(5)")) == ["$7,255", "Dropped", "$8,000"]
    expect tab.texts(css(".standing > *"))
      == ["To confirm", "Overdue", "Not in the trip", "To confirm", "Overdue"]
  })
}

test "a trip whose group has left still says what was never confirmed" with test_tabs {
  play(() => {
    ann = invited("ann")
    id = trip_with(ann, [flights()], departs: march(4))
    ann.send(acceptance(ann, id))
    wait(24h * 4)
    expect ann.open_tab("/trips/{id}").texts(css(".stats dd")) == ["0 of 1 confirmed"]
  })
}

// ## Through a trip's page

test "an agent confirms a piece at its held price, with the supplier's number" with test_tabs {
  play(() => {
    ann = invited("ann")
    id = accepted_lisbon(ann)
    tab = ann.open_tab("/trips/{id}")
    tab.click("Confirm Hotel")
    expect tab.value("Price, each (USD)") == "600.00"
    expect tab.attribute("Price, each (USD)", "readonly") is not none
    tab.type("Their confirmation number, if any", "TV-77")
    tab.set_network(each(:ok, :lost_reply(1)))
    tab.click("Save as confirmed")
    expect becomes_true(45s, () => tab.count(css("dialog[open]")) == 0)
    expect tab.texts(css(".standing > *"))[..2] == ["Confirmed", "10 × $600, number TV-77"]
    expect tab.texts(css(".history p"))[..2]
      == ["Confirmed Hotel, 10 × $600, number TV-77", "Accepted at $14,910"]
  })
}

test "if a hold ends while its dialog is open, nothing is saved until the agent has been told"
    with test_tabs {
  is_offline = each(false, true)
  play(() => {
    ann = invited("ann")
    id = accepted_lisbon(ann)
    wait(62h + 50m)  // It's 23:50 on March 3.
    tab = ann.open_tab("/trips/{id}")
    tab.click("Confirm Hotel")
    tab.type("Their confirmation number, if any", "TV-77")
    if is_offline { tab.set_network(:offline) }
    wait(20m)
    tab.click("Save as confirmed")
    tab.set_network(:ok)
    wait(20s)
    expect confirmed_prices(ann, id).is_empty()
    expect tab.has_text(css("dialog .alert"), "The hold has ended.")
    expect tab.value("Price, each (USD)") == "725.50"
    tab.type("Price, each (USD)", "700")
    tab.click("Save as confirmed")
    expect tab.texts(css(".stats dd")) == ["1 of 3 confirmed", "$1,000 over"]
    expect tab.is_visible("10 × $700, number TV-77")
    tab.close()

    wait(48h)
    later = ann.open_tab("/trips/{id}")
    later.click("Confirm Tram tour")
    expect later.value("Price, each (USD)") == ""
    later.click("Save as confirmed")
    expect confirmed_prices(ann, id) == [700]
    later.type("Price, each (USD)", "40")
    later.click("Save as confirmed")
    expect later.texts(css(".stats dd")) == ["2 of 3 confirmed", "$890 over"]
    expect accepted_total(ann, id) == some(14_910)
  })
}

test "an open confirmation is stopped by a change, even one that's changed back" with test_tabs {
  play(() => {
    (ann, sue) = (invited("ann"), invited("sue", :supervisor))
    id = accepted_lisbon(ann)
    tab = ann.open_tab("/trips/{id}")
    tab.click("Confirm Hotel")
    if each(true, false) {
      confirm_piece(sue, id, "Hotel", 600)
      take_back_piece(sue, id, "Hotel")
    } else {
      reopen_trip(sue, id)
      ann.send(acceptance(ann, id))
    }

    expect becomes_true(5s, () => tab.is_disabled("Save as confirmed"))
    expect tab.has_text(css("dialog .alert"), "This piece or its trip has just changed.")
  })
}

test "a supervisor takes back a confirmation, which stops an acceptance that's open"
    with test_tabs {
  play(() => {
    (ann, sue) = (invited("ann"), invited("sue", :supervisor))
    id = accepted_lisbon(ann)
    confirm_piece(ann, id, "Hotel", 600)
    confirm_piece(ann, id, "Flights", 400)
    wait(24h * 9)
    reopen_trip(sue, id)
    (anns, sues) = (ann.open_tab("/trips/{id}"), sue.open_tab("/trips/{id}"))
    expect not anns.is_visible("Take back Hotel")
    expect not sues.is_visible("Edit Hotel") and not sues.is_visible("Remove Hotel")
    anns.click("They accept")
    sues.click("Take back Hotel")
    sues.click("Take it back")
    expect sues.texts(css(".stats dd"))[0] == "$15,255" and sues.is_visible("Edit Hotel")
    expect sues.texts(css(".history p"))[0] == "Took back the confirmation of Hotel, 10 × $600"
    expect becomes_true(5s, () => anns.is_disabled("Accept at $14,000"))
  })
}

test "an agent releases a hold, reopens the trip, and records it as held again" with test_tabs {
  play(() => {
    ann = invited("ann")
    tab = ann.open_tab("/trips/{declined_lisbon(ann)}")
    tab.click("Release Hotel")
    tab.click("Save as released")
    expect tab.texts(css(".standing .badge")) == ["Released", "To release", "To release"]
    expect tab.texts(css(".holds td:nth-child(5)")) == ["$6,000", "$910", "$8,000"]
    tab.click("Reopen the trip")
    tab.click("Reopen")
    expect ann.open_tab("/").texts(css(".deadline > *, .stakes strong"))
      == ["Fri, Mar 5", "Tram tour", "$16,165"]

    tab.click("Edit Hotel")
    expect tab.has_text(css("dialog .alert"), "This hold was released.")
    tab.type("What's held", "Rooms")
    tab.click("Save")
    expect tab.texts(css(".stats dd"))[0] == "$16,165"
    tab.click("Held again: Rooms")
    expect tab.value("Held until the end of") == "2027-03-03"
    tab.click("Save as held")
    expect tab.texts(css(".stats dd"))[0] == "$14,910"
    expect tab.texts(css(".history p"))[..4] == [
      "Recorded Rooms as held again through Mar 3, 2027",
      "Changed Rooms: name from Hotel to Rooms",
      "Reopened the trip",
      "Released Hotel",
    ]
  })
}

test "a release that's still being asked about, or is on its way, doesn't follow a newer answer"
    with test_tabs {
  is_sent = each(true, false)
  play(() => {
    ann = invited("ann")
    id = declined_lisbon(ann)
    tab = ann.open_tab("/trips/{id}")
    tab.click("Release Hotel")
    if is_sent {
      tab.set_network(:late_request(5s), only: "/_calls/suppliers/release")
      tab.click("Save as released")
    }

    reopen_trip(ann, id)
    ann.send(Server.answers.decline(id, ""))
    wait(5s)
    if not is_sent { tab.click("Save as released") }
    wait(6s)
    expect not hold_named(ann, id, "Hotel").is_released()
    expect tab.screen().contains("has changed since you")
  })
}
