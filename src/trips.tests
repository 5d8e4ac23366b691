import calls { ExportCall }
import tasks
import test_tabs { BrowserTab, css }
import server/scenarios { TestClient, becomes_true, kill, start, wait }
import ../share/hold { Terms }
import ../share/plan { Count, Name }
import ../share/samples { date, flights, hotel, march, tram_tour }
import ./history
import ./holds
import ./main { play }
import ./scenes {
  acceptance, accepted_lisbon, change_hold, change_plan, choir, confirm_piece, declined_lisbon,
  hold_named, invited, lisbon, offer_of, release_piece, reopen_trip, signed_in, take_back_piece,
  trip_of, trip_with,
}

with scenarios

test "an agent starts a trip, and is told if its date has passed" with test_tabs {
  play(() => {
    tab = invited("ann").open_tab("/")
    tab.click("New trip")
    tab.type("Group", "Choir")
    tab.type("Destination", "Lisbon")
    tab.type("Departs", "2027-02-28")
    tab.type("Travelers", "20")
    tab.type("Name", "Maria")
    tab.click("Start the trip")
    expect tab.texts(css(".field-error")) == ["That date has already passed."]

    tab.type("Departs", "2027-06-10")
    tab.click("Start the trip")
    expect tab.is_visible("Lisbon · Jun 10, 2027 · 20 travelers · Agent: ann")
    expect tab.texts(css("address")) == ["Maria"]
  })
}

test "a supervisor corrects a trip's details" with test_tabs {
  play(() => {
    ann = invited("ann")
    id = ann.send(Server.trips.start(choir()))
    tab = invited("sue", :supervisor).open_tab("/trips/{id}")
    tab.click("Edit details")
    tab.type("Travelers", "24")
    tab.type("Phone", "555-0199")
    tab.click("Save")
    expect tab.attribute("555-0199", "href") == "tel:555-0199"
    expect trip_of(ann, id).plan.travelers == 24
  })
}

test "a colleague sees the trip, but can't see or change its customer" with test_tabs {
  play(() => {
    (id, bo) = (invited("ann").send(Server.trips.start(choir())), invited("bo"))
    tab = bo.open_tab("/trips/{id}")
    expect tab.texts(css("h1")) == ["Choir"] and not tab.is_visible("Edit details")
    expect not tab.received_text().contains("Maria")
    expect bo.send(Server.trips.update(id, Edit.of(choir(), choir()))) fails e
      and e.message == "Only this trip's agent or a supervisor can do that."
  })
}

test "a trip's date and destination wait until its confirmations are taken back" with test_tabs {
  play(() => {
    (ann, sue) = (invited("ann"), invited("sue", :supervisor))
    id = accepted_lisbon(ann)
    confirm_piece(ann, id, "Hotel", 600)
    reopen_trip(sue, id)
    later = Plan { ..choir().plan, departs: date("2027-06-17") }
    for person in [ann, sue] {
      expect change_plan(person, id, later) fails e and e.field == "plan.departs"
      expect change_plan(person, id, Plan { ..choir().plan, destination: "Porto" }) fails e
        and e.field == "plan.destination"
    }

    change_plan(ann, id, Plan { ..choir().plan, group: "Band" })
    expect trip_of(ann, id).plan == Plan { ..choir().plan, group: "Band" }

    first = "Tell its supplier, and have a supervisor take back each confirmation first."
    tab = sue.open_tab("/trips/{id}")
    tab.click("Edit details")
    tab.type("Destination", "Porto")
    tab.click("Save")
    expect tab.texts(css(".field-error"))
      == ["The destination can't change while a piece is confirmed. {first}"]
    tab.type("Departs", "2027-06-17")
    tab.click("Save")
    expect tab.texts(css(".field-error"))
      == ["The departure date can't change while a piece is confirmed. {first}"]

    take_back_piece(sue, id, "Hotel")
    tab.click("Save")
    expect trip_of(ann, id).plan == Plan { ..later, group: "Band", destination: "Porto" }
  })
}

// ## The size of the group

fn plan_for(travelers: Count) -> Plan { Plan { ..choir().plan, travelers } }

fn going_to_24(id: Str) -> ExportCall<Details> {
  Server.trips.update(id, Edit.of(choir(), Details { ..choir(), plan: plan_for(24) }))
}

// The travelers, and then each piece's quantity. The Lisbon trip has seats, rooms and tour places.
fn sizes(person: TestClient, id: Str) -> List<Int> {
  trip = trip_of(person, id)
  [Int(trip.plan.travelers)] + trip.holds.map(hold => Int(hold.terms.quantity))
}

test "seats and tour places follow the group up and down, and the history says so" with test_tabs {
  play(() => {
    ann = invited("ann")
    id = lisbon(ann)
    stale = acceptance(ann, id)
    change_plan(ann, id, plan_for(24))
    expect ann.send(stale) fails e and e.message.starts_with("The total has changed")
    expect trip_of(ann, id).holds.map(hold => hold.terms)
      == [Terms { ..flights(), quantity: 24 }, hotel(), Terms { ..tram_tour(), quantity: 24 }]
    tab = ann.open_tab("/trips/{id}")
    expect tab.texts(css(".stats dd"))[..2] == ["$16,692", "$695.50 a traveler"]
    expect tab.texts(css(".steps strong")) == ["$16,692", "$17,947", "$16,855", "Can't be booked"]

    change_plan(ann, id, plan_for(17))
    expect offer_of(ann, id).total == 13_573.50
    change_plan(ann, id, Plan { ..plan_for(17), group: "Band" })
    change_plan(ann, id, plan_for(18))
    tab.reload()
    expect tab.texts(css(".history p"))[..4] == [
      "Edited the trip's details, and changed the travelers from 17 to 18, Flights from 17 to 18, and Tram tour from 17 to 18",
      "Edited the trip's details",
      "Changed the travelers from 24 to 17, Flights from 24 to 17, and Tram tour from 24 to 17",
      "Changed the travelers from 20 to 24, Flights from 20 to 24, and Tram tour from 20 to 24",
    ]
  })
}

test "a tour that has dropped out follows too, and counts again once its hold is extended" {
  play(() => {
    (ann, bo) = (invited("ann"), invited("bo"))
    id = lisbon(ann)
    wait(24h * 5)
    change_plan(ann, id, plan_for(24))
    expect sizes(ann, id) == [24, 24, 10, 24] and offer_of(ann, id).total == 16_855
    change_hold(bo, id, Terms { ..hold_named(bo, id, "Tram tour").terms, held_until: march(8) })
    expect offer_of(ann, id).total == 17_947
  })
}

test "a released piece follows, and stays released" {
  play(() => {
    ann = invited("ann")
    id = declined_lisbon(ann)
    release_piece(ann, id, "Tram tour")
    reopen_trip(ann, id)
    was = hold_named(ann, id, "Tram tour")
    change_plan(ann, id, plan_for(24))
    expect hold_named(ann, id, "Tram tour")
      == Hold { ..was, terms: Terms { ..tram_tour(), quantity: 24 } }
    expect offer_of(ann, id).total == 15_600
  })
}

test "a refused edit changes no quantity, and editing a hold doesn't change the travelers" {
  play(() => {
    (ann, bo) = (invited("ann"), invited("bo"))
    id = lisbon(ann)
    expect change_plan(ann, id, Plan { ..plan_for(24), departs: date("2027-02-28") }) fails e
      and e.message == "That date has already passed."
    expect bo.send(going_to_24(id)) fails e and e.kind is :forbidden
    expect sizes(ann, id) == [20, 20, 10, 20]
    change_hold(bo, id, Terms { ..flights(), quantity: 22 })
    expect sizes(ann, id) == [20, 22, 10, 20] and offer_of(ann, id).total == 15_710
  })
}

test "a new size and a colleague's edit of the tour that are sent at once don't undo each other" {
  play(() => {
    (ann, bo) = (invited("ann"), invited("bo"))
    id = lisbon(ann)
    fewer = Edit.of(tram_tour(), Terms { ..tram_tour(), quantity: 15 })
    editing = Server.holds.update(id, hold_named(bo, id, "Tram tour").id, fewer)
    statuses = simulate(only: [], () => tasks.map_index(2, i => {
      if i == 0 { ann.post_call(going_to_24(id)).status() } else { bo.post_call(editing).status() }
    }))

    expect statuses[0] == 200
    expect sizes(ann, id) == [24, 24, 10, if statuses[1] == 200 { 15 } else { 24 }]
  })
}

test "a new size is saved whole or not at all, and once, even if the server crashes" {
  play(() => {
    ann = invited("ann")
    id = lisbon(ann)
    same_call = ann.with_header("idempotency-key", "24")
    _ = simulate(() => same_call.post_call(going_to_24(id)))
    expect sizes(ann, id) == [20, 20, 10, 20] or sizes(ann, id) == [24, 24, 10, 24]
    _ = same_call.send(going_to_24(id))
    kill()
    start([])
    expect sizes(ann, id) == [24, 24, 10, 24] and ann.send(Server.history.of_trip(id)).size == 5
  })
}

// ## What the dialog says first

fn typing_travelers(person: TestClient, id: Str, typed: Str) -> BrowserTab {
  tab = person.open_tab("/trips/{id}")
  tab.click("Edit details")
  tab.type("Travelers", typed)
  tab
}

fn preview(tab: BrowserTab) -> List<Text> {
  tab.texts(css(".size-preview li > *")).chunks(2).map(pair => pair.join(": "))
    + tab.texts(css(".size-preview p"))
}

test "the dialog says what a new size would do, and only while one is typed" with test_tabs {
  play(() => {
    ann = invited("ann")
    id = lisbon(ann)
    tab = typing_travelers(ann, id, "24")
    for typed in ["20", "", "0", "10000", "many"] {
      tab.type("Travelers", typed)
      expect tab.count(css(".size-preview")) == 0
    }

    tab.type("Travelers", "24")
    expect preview(tab) == [
      "Flights: 20 to 24",
      "Tram tour: 20 to 24",
      "Hotel: Stays at 10",
      "Total today: $16,692",
      "Check the new quantity with each supplier: TAP and Carris.",
    ]
    expect sizes(ann, id) == [20, 20, 10, 20]
    tab.click("Save")
    expect tab.texts(css(".stats dd"))[..2] == ["$16,692", "$695.50 a traveler"]

    tab.click("Edit details")
    tab.type("Travelers", "17")
    expect preview(tab)[..4] == [
      "Flights: 24 to 17",
      "Tram tour: 24 to 17",
      "Hotel: Stays at 10",
      "Total today: $13,573.50",
    ]
  })
}

test "rooms stay, and so does a flight or a tour with another quantity" with test_tabs {
  play(() => {
    ann = invited("ann")
    id = trip_with(ann, [
      Terms { ..hotel(), quantity: 20, price: 100 },
      Terms { ..flights(), name: "Early flight", quantity: 12 },
      Terms { ..flights(), name: "Late flight", quantity: 8, price: 450 },
      Terms { ..tram_tour(), name: "Private tour", quantity: 1, price: 300 },
    ])
    tab = typing_travelers(ann, id, "22")
    expect preview(tab) == [
      "Hotel: Stays at 20",
      "Early flight: Stays at 12",
      "Late flight: Stays at 8",
      "Private tour: Stays at 1",
      "Total today: $10,700",
    ]
    tab.click("Save")
    expect sizes(ann, id) == [22, 20, 12, 8, 1] and offer_of(ann, id).total == 10_700
    expect tab.texts(css(".history p"))[0] == "Changed the travelers from 20 to 22"
  })
}

test "a trip that can't be booked says so, and can still change its size" with test_tabs {
  play(() => {
    ann = invited("ann")
    id = lisbon(ann)
    wait(24h * 9)
    tab = typing_travelers(ann, id, "24")
    expect preview(tab)[3..5]
      == ["Total today: Can't be booked", "Flights expired with no fallback price."]
    tab.click("Save")
    expect sizes(ann, id) == [24, 24, 10, 24] and tab.is_visible("This trip can't be booked")
  })
}

test "the dialog's total goes by a new departure date too, and a trip with no holds has none"
    with test_tabs {
  play(() => {
    ann = invited("ann")
    id = trip_with(ann, [flights()], departs: march(1))
    wait(24h)
    tab = typing_travelers(ann, id, "24")
    expect preview(tab)[1..3] == ["Total today: Can't be booked", "Its departure date has passed."]
    tab.type("Departs", "2027-06-10")
    expect preview(tab)[1..]
      == ["Total today: $9,600", "Check the new quantity with the supplier: TAP."]
    expect preview(typing_travelers(ann, trip_with(ann, []), "24"))
      == ["Total today: Can't be booked", "It has no holds yet."]
  })
}

test "what follows goes by the trip as it's saved, whether or not the dialog has caught up"
    with test_tabs {
  play(() => {
    (ann, bo) = (invited("ann"), invited("bo"))
    id = lisbon(ann)
    tab = typing_travelers(ann, id, "24")
    is_cut_off = each(true, false)
    if is_cut_off { tab.set_network(:offline) }
    change_hold(bo, id, Terms { ..tram_tour(), quantity: 15 })
    wait(2s)
    expect preview(tab)[3] == "Total today: {if is_cut_off { "$16,692" } else { "$16,282.50" }}"
    expect preview(tab).has("Tram tour: Stays at 15") != is_cut_off
    tab.set_network(:ok)
    tab.click("Save")
    expect becomes_true(5s, () => sizes(ann, id) == [24, 24, 10, 15])
    expect offer_of(ann, id).total == 16_282.50
  })
}

test "if someone else changes the size first, the pieces follow from their number" with test_tabs {
  play(() => {
    ann = invited("ann")
    id = lisbon(ann)
    tab = typing_travelers(ann, id, "24")
    change_plan(signed_in("admin"), id, plan_for(22))
    expect becomes_true(5s, () => preview(tab)[0] == "Flights: 22 to 24")
    expect ann.send(going_to_24(id)) fails e and e.code == "changed_elsewhere"
    expect sizes(ann, id) == [22, 22, 10, 22]
  })
}

test "a colleague's open form for the seats doesn't put their old quantity back" with test_tabs {
  play(() => {
    (ann, bo) = (invited("ann"), invited("bo"))
    id = lisbon(ann)
    tab = bo.open_tab("/trips/{id}")
    tab.click("Edit Flights")
    tab.type("Held price, each (USD)", "410")
    change_plan(ann, id, plan_for(24))
    expect becomes_true(5s, () => tab.value("How many") == "24")

    // The first press only points out what has changed.
    tab.click("Save")
    wait(1s)
    tab.click("Save")
    expect hold_named(ann, id, "Flights").terms == Terms { ..flights(), quantity: 24, price: 410 }
  })
}

test "a confirmed piece keeps its quantity, and the dialog says why" with test_tabs {
  play(() => {
    (ann, sue) = (invited("ann"), invited("sue", :supervisor))
    id = accepted_lisbon(ann)
    confirm_piece(ann, id, "Flights", 400)
    reopen_trip(sue, id)
    tab = typing_travelers(ann, id, "24")
    expect preview(tab) == [
      "Tram tour: 20 to 24",
      "Flights: Stays at 20, as confirmed",
      "Hotel: Stays at 10",
      "Total today: $15,092",
      "Check the new quantity with the supplier: Carris.",
    ]
    tab.click("Save")
    expect tab.texts(css(".history p"))[0]
      == "Changed the travelers from 20 to 24 and Tram tour from 20 to 24"
    take_back_piece(sue, id, "Flights")
    expect sizes(ann, id) == [24, 20, 10, 24]
  })
}

test "the dialog fits a phone" with test_tabs {
  set_time_limit(2m)
  play(() => {
    admin = signed_in("admin")
    name: Name = "Donaudampfschifffahrtsgesellschaftskapitänsausflug"
    dear = Terms { ..flights(), name, supplier: name, price: 999_999.99 }
    id = trip_with(admin, [Terms { ..dear, quantity: 9_999 }, dear])
    admin.send(acceptance(admin, id))
    confirm_piece(admin, id, name, 999_999.99)
    reopen_trip(admin, id)
    tab = typing_travelers(admin, id, "9999")
    tab.resize(360, 740)
    expect preview(tab)[..2] == ["{name}: 20 to 9999", "{name}: Stays at 9999, as confirmed"]
    for part in [css("dialog[open]"), css(".size-preview")] {
      expect not tab.overflows_horizontally(part)
    }

    tab.click("Save")
    expect sizes(admin, id) == [9_999, 9_999, 9_999]
  })
}
