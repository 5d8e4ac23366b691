// Accepting and declining. phone_calls.tests and reopening.tests have the rest of answers.stet.
import calls { Edit }
import tasks
import test_tabs { css }
import server/scenarios { TestClient, becomes_true, kill, start, wait }
import ../share/hold { Money, Price, Terms }
import ../share/plan { Plan }
import ../share/samples { date, flights, hotel, march, tram_tour }
import ./history
import ./holds
import ./main { play }
import ./scenes {
  acceptance, accepted_total, change_hold, choir, hold_named, invited, lisbon, offer_of, phone,
  reopen_trip, set_up_agency, signed_in, trip_of, trip_with,
}
import ./trips { Details }

with scenarios

test "an accepted trip keeps its total after its holds expire, and can't be changed" {
  play(() => {
    ann = invited("ann")
    id = lisbon(ann)
    accepting = acceptance(ann, id)
    ann.send(accepting)
    wait(24h * 12)
    expect accepted_total(ann, id) == some(14_910)

    moved = Details { ..choir(), plan: Plan { ..choir().plan, travelers: 5 } }
    closed = "The customer has already accepted this trip."
    expect ann.send(accepting) fails e and e.message == closed
    expect ann.send(Server.answers.decline(id, "")) fails e and e.message == closed
    expect ann.send(Server.holds.add(id, hotel())) fails e and e.message == closed
    expect change_hold(ann, id, Terms { ..hotel(), price: 1 }) fails e and e.message == closed
    expect ann.send(Server.holds.remove(id, Seen.of(hold_named(ann, id, "Hotel")))) fails e
      and e.message == closed
    expect ann.send(Server.trips.update(id, Edit.of(choir(), moved))) fails e
      and e.message == closed
  })
}

test "an acceptance is refused if a colleague has changed the total, up or down" {
  play(() => {
    (ann, bo) = (invited("ann"), invited("bo"))
    id = lisbon(ann)
    stale = acceptance(ann, id)
    (price, total): (Price, Money) = each((600.01, 14_910.10), (500, 13_910))
    change_hold(bo, id, Terms { ..hotel(), price })
    expect ann.send(stale) fails e and e.message.starts_with("The total has changed")
    expect accepted_total(ann, id) is none
    ann.send(acceptance(ann, id))
    expect accepted_total(ann, id) == total
  })
}

test "an acceptance is refused if the total is the same, but the pieces aren't" {
  play(() => {
    ann = invited("ann")
    id = lisbon(ann)
    stale = acceptance(ann, id)
    change_hold(invited("bo"), id, Terms { ..hotel(), quantity: 5, price: 1_200 })
    expect ann.send(stale) fails e and e.message.starts_with("What's in the trip has changed")
  })
}

// It costs 14,910 too, but none of its pieces follows the number of travelers.
fn lisbon_in_pairs(agent: TestClient) -> Text {
  trip_with(agent, [
    Terms { ..flights(), quantity: 10, price: 800 },
    hotel(),
    Terms { ..tram_tour(), quantity: 10, price: 91 },
  ])
}

test "an acceptance is refused if just the destination, the date or the travelers have changed" {
  play(() => {
    ann = invited("ann")
    id = lisbon_in_pairs(ann)
    stale = acceptance(ann, id)
    plan = each(
      Plan { ..choir().plan, destination: "Porto" },
      Plan { ..choir().plan, departs: date("2027-06-11") },
      Plan { ..choir().plan, travelers: 21 },
    )
    _ = signed_in("admin")
      .send(Server.trips.update(id, Edit.of(choir(), Details { ..choir(), plan })))
    expect ann.send(stale) fails e and e.message.starts_with("What's in the trip has changed")
    expect trip_of(ann, id).status is :open

    ann.send(acceptance(ann, id))
    :accepted(saved, _) = trip_of(ann, id).status else panic("it wasn't accepted")
    expect (saved.destination, saved.departs, saved.travelers, saved.total)
      == (plan.destination, plan.departs, plan.travelers, 14_910)
  })
}

test "an acceptance is refused if a piece has another name or supplier, or a free one has gone" {
  play(() => {
    ann = invited("ann")
    free_tour = Terms { ..tram_tour(), price: 0, held_until: march(1) }
    id = trip_with(ann, [hotel(), free_tour])
    (stale, hotel_id) = (acceptance(ann, id), hold_named(ann, id, "Hotel").id)
    (terms, delay) = each(
      (Terms { ..hotel(), name: "Hostel" }, 1h),
      (Terms { ..hotel(), supplier: "Ibis" }, 1h),
      (hotel(), 24h),
    )
    _ = invited("bo").send(Server.holds.update(id, hotel_id, Edit.of(hotel(), terms)))
    wait(delay)
    expect ann.send(stale) fails e and e.message.starts_with("What's in the trip has changed")
  })
}

test "an acceptance goes through after a change or an expiry that makes no difference" {
  play(() => {
    ann = invited("ann")
    id = trip_with(ann, [flights(), Terms { ..hotel(), fallback: 600 }])
    earlier = acceptance(ann, id)
    change_hold(invited("bo"), id, Terms { ..flights(), held_until: march(20), reference: "X1" })
    wait(24h * 4)
    ann.send(earlier)
    expect accepted_total(ann, id) == some(14_000)
  })
}

test "a hold can be accepted until midnight at the agency, and not after" {
  play(() => {
    set_up_agency(signed_in("admin"), "America/New_York")
    ann = invited("ann")
    (first, second) = (lisbon(ann), lisbon(ann))
    (in_time, too_late) = (acceptance(ann, first), acceptance(ann, second))

    // That's from 04:00 on March 1 in New York to 23:58 on March 3.
    wait(67h + 58m)
    ann.send(in_time)
    wait(2m)
    expect ann.send(too_late) fails e and e.message.starts_with("The total has changed")
    expect offer_of(ann, second).total == 16_165
  })
}

test "a trip can't be accepted once it has lost an essential piece, or has departed" {
  play(() => {
    ann = invited("ann")
    (lost, departed) = (lisbon(ann), trip_with(ann, [Terms { ..hotel(), fallback: 600 }]))
    wait(24h * 8)
    (at_last_price, unchanged) = (acceptance(ann, lost), acceptance(ann, departed))
    wait(24h)
    expect ann.send(at_last_price) fails e and e.message.contains("can't be booked")
    wait(24h * 93)
    expect signed_in("ann").send(unchanged) fails e and e.message.contains("can't be booked")
  })
}

test "a caller can't name their own total" {
  play(() => {
    ann = invited("ann")
    id = lisbon(ann)
    cheap = Offer { ..offer_of(ann, id), total: 1 }
    expect ann.send(Server.answers.accept(id, Seen.of(cheap))) fails e
      and e.code == "changed_elsewhere"
  })
}

test "a colleague can't answer for someone else's customer" {
  play(() => {
    (ann, bo) = (invited("ann"), invited("bo"))
    id = lisbon(ann)
    expect bo.send(acceptance(bo, id)) fails e and e.kind is :forbidden
    expect bo.send(Server.answers.decline(id, "")) fails e and e.kind is :forbidden
    expect phone(bo, id, :deciding) fails e and e.kind is :forbidden
    ann.send(Server.answers.decline(id, ""))
    expect reopen_trip(bo, id) fails e and e.kind is :forbidden
  })
}

test "of an acceptance and a new price that are sent at once, just one is saved" {
  play(() => {
    (ann, bo) = (invited("ann"), invited("bo"))
    id = lisbon(ann)
    dearer = Edit.of(hotel(), Terms { ..hotel(), price: 700 })
    repricing = Server.holds.update(id, hold_named(bo, id, "Hotel").id, dearer)
    accepting = acceptance(ann, id)
    statuses = simulate(only: [], () => tasks.map_index(2, i => {
      if i == 0 { ann.post_call(accepting).status() } else { bo.post_call(repricing).status() }
    }))

    expect statuses.count(status => status == 200) == 1
    price = hold_named(ann, id, "Hotel").terms.price
    if statuses[0] == 200 {
      expect accepted_total(ann, id) == some(14_910) and price == 600
    } else {
      expect accepted_total(ann, id) is none and price == 700
    }
  })
}

test "of an acceptance and new details that are sent at once, just one is saved" {
  play(() => {
    (ann, admin) = (invited("ann"), signed_in("admin"))
    id = trip_with(ann, [hotel()])
    var details = choir()
    details.plan.travelers = 21
    details.customer.name = "Nuno"
    (accepting, editing) = (acceptance(ann, id), Server.trips.update(id, Edit.of(choir(), details)))
    statuses = simulate(only: [], () => tasks.map_index(2, i => {
      if i == 0 { ann.post_call(accepting).status() } else { admin.post_call(editing).status() }
    }))

    expect statuses.count(status => status == 200) == 1
    trip = trip_of(ann, id)
    saved = (accepted_total(ann, id), trip.plan.travelers, trip.customer?.name else "")
    expect saved == if statuses[0] == 200 { (some(6_000), 20, "Maria") } else { (none, 21, "Nuno") }
  })
}

test "an acceptance is saved once, even if the server crashes or its disk fails" {
  play(() => {
    ann = invited("ann")
    id = trip_with(ann, [tram_tour()])
    (same_call, accepting) = (ann.with_header("idempotency-key", "yes"), acceptance(ann, id))
    _ = simulate(() => same_call.post_call(accepting))
    same_call.send(accepting)
    kill()
    start([])
    expect accepted_total(ann, id) == some(910)
    expect ann.send(Server.history.of_trip(id)).count(entry => entry.event is :accepted(_)) == 1
  })
}

// ## Through the page

test "an agent reads out the trip as it is today, and accepts it" with test_tabs {
  play(() => {
    ann = invited("ann")
    id = lisbon(ann)
    wait(24h * 5)
    tab = ann.open_tab("/trips/{id}")
    tab.click("They accept")
    expect tab.texts(css(".receipt small")) == ["TAP · 20 × $400", "Tivoli · 10 × $725.50"]
    expect tab.texts(css(".receipt .number")) == ["$8,000", "$7,255", "$15,255"]
    tab.set_network(each(:ok, :lost_reply(1)))
    tab.click("Accept at $15,255")
    expect becomes_true(45s, () => tab.is_visible("Accepted on Sat, Mar 6"))
    tab.close()

    wait(24h * 6)
    later = ann.open_tab("/trips/{id}")
    expect later.texts(css(".receipt .number")) == ["$8,000", "$7,255", "$15,255"]
    expect later.texts(css(".holds td:nth-child(5)")) == ["$7,255", "Dropped", "$8,000"]
    expect later.texts(css(".history p"))[..2]
      == ["Accepted at $15,255", "Added Tram tour, 20 × $45.50"]
    for button in ["Add a hold", "Edit Hotel", "Edit details", "They accept", "Reopen the trip"] {
      expect not later.is_visible(button)
    }
  })
}

test "an agent who is reading out a total is stopped when a colleague changes it" with test_tabs {
  play(() => {
    (ann, bo) = (invited("ann"), invited("bo"))
    id = lisbon(ann)
    tab = ann.open_tab("/trips/{id}")
    tab.click("They accept")
    change_hold(bo, id, Terms { ..hotel(), price: 640 })
    expect becomes_true(5s, () => tab.is_disabled("Accept at $14,910"))
    expect tab.is_visible("The total has just changed to $15,310. Check it with the customer.")
    wait(1s)
    tab.click("Show the trip as it is now")
    tab.click("Accept at $15,310")
    expect accepted_total(ann, id) == some(15_310)
  })
}

test "an agent who is reading out a trip is stopped when just its date or its travelers change"
    with test_tabs {
  play(() => {
    ann = invited("ann")
    id = lisbon_in_pairs(ann)
    tab = ann.open_tab("/trips/{id}")
    tab.click("They accept")
    (plan, heading) = each(
      (Plan { ..choir().plan, departs: date("2027-06-11") }, "Jun 11, 2027, for 20 travelers"),
      (Plan { ..choir().plan, travelers: 21 }, "Jun 10, 2027, for 21 travelers"),
    )
    _ = signed_in("admin")
      .send(Server.trips.update(id, Edit.of(choir(), Details { ..choir(), plan })))
    expect becomes_true(5s, () => tab.is_disabled("Accept at $14,910"))
    expect tab.has_text(css("dialog"), "The total is the same, but the trip has just changed.")
    expect tab.has_text(css("dialog"), "Jun 10, 2027, for 20 travelers")
    wait(1s)
    tab.click("Show the trip as it is now")
    expect tab.has_text(css("dialog"), heading)
    tab.click("Accept at $14,910")
    expect trip_of(ann, id).status is :accepted(saved, _)
      and (saved.departs, saved.travelers) == (plan.departs, plan.travelers)
  })
}

test "an acceptance that arrives just after midnight is refused, and says why" with test_tabs {
  play(() => {
    ann = invited("ann")
    id = lisbon(ann)
    wait(62h + 59m + 45s)
    tab = ann.open_tab("/trips/{id}")
    tab.click("They accept")
    tab.set_network(:offline)
    tab.click("Accept at $14,910")
    wait(16s)
    tab.set_network(:ok)
    expect becomes_true(40s, () => tab.has_text(css("dialog"), "so the trip wasn't accepted"))
    expect becomes_true(20s, () => tab.has_text(css("dialog"), "has just changed to $16,165"))
    expect accepted_total(ann, id) is none
  })
}
