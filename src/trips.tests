import calls { ExportCall }
import tasks
import test_tabs { css }
import server/scenarios { TestClient, becomes_true, kill, start, wait }
import ../share/hold { Terms }
import ../share/plan { Count }
import ../share/pricing { flights, hotel, march, tram_tour }
import ./account { joined }
import ./answers { acceptance, offer_of, reopen_trip }
import ./history
import ./holds { change_hold, hold_named, lisbon, trip_with }
import ./main { play }
import ./people { invited }
import ./suppliers {
  accepted_lisbon, confirm_piece, declined_lisbon, release_piece, take_back_piece,
}

with scenarios

pub fn date(text: Str) -> Date { Date.parse(text) else panic("that isn't a date") }

pub fn choir() -> Details {
  Details {
    plan: Plan {
      group: "Choir",
      destination: "Lisbon",
      departs: date("2027-06-10"),
      travelers: 20,
    },
    customer: Customer { name: "Maria", phone: "555-0100", email: "maria@example.org" },
  }
}

pub fn trip_of(person: TestClient, id: Str) -> ShownTrip { person.send(Server.trips.one(id)) }

// Edits the trip as it's saved now.
pub fn change_plan(person: TestClient, id: Str, plan: Plan) {
  was = Details { ..choir(), plan: trip_of(person, id).plan }
  _ = person.send(Server.trips.update(id, Edit.of(was, Details { ..was, plan })))
}

test "an agent starts a trip, and is told if its date has passed" with test_tabs {
  play(() => {
    tab = joined("ann").open_tab("/")
    tab.click("New trip")
    tab.type("Group", "Choir")
    tab.type("Destination", "Lisbon")
    tab.type("Departs", "2027-02-28")
    tab.type("Travelers", "20")
    tab.type("Name", "Maria")
    tab.click("Start the trip")
    expect tab.texts(css(".field-error")) == ["That date has already passed."]

    tab.type("Departs", "2027-06-10")
    tab.click("Start the trip")
    expect tab.is_visible("Lisbon · Jun 10, 2027 · 20 travelers · Agent: ann")
    expect tab.texts(css("address")) == ["Maria"]
  })
}

test "a supervisor corrects a trip's details" with test_tabs {
  play(() => {
    ann = joined("ann")
    id = ann.send(Server.trips.start(choir()))
    tab = invited("sue", :supervisor).0.open_tab("/trips/{id}")
    tab.click("Edit details")
    tab.type("Travelers", "24")
    tab.type("Phone", "555-0199")
    tab.click("Save")
    expect tab.attribute("555-0199", "href") == "tel:555-0199"
    expect trip_of(ann, id).plan.travelers == 24
  })
}

test "a colleague sees the trip, but can't see or change its customer" with test_tabs {
  play(() => {
    (id, bo) = (joined("ann").send(Server.trips.start(choir())), joined("bo"))
    tab = bo.open_tab("/trips/{id}")
    expect tab.texts(css("h1")) == ["Choir"] and not tab.is_visible("Edit details")
    expect not tab.received_text().contains("Maria")
    expect bo.send(Server.trips.update(id, Edit.of(choir(), choir()))) fails e
      and e.message == "Only this trip's agent or a supervisor can do that."
  })
}

test "a trip's date and destination wait until its confirmations are taken back" with test_tabs {
  play(() => {
    (ann, (sue, _)) = (joined("ann"), invited("sue", :supervisor))
    id = accepted_lisbon(ann)
    confirm_piece(ann, id, "Hotel", 600)
    reopen_trip(sue, id)
    later = Plan { ..choir().plan, departs: date("2027-06-17") }
    for person in [ann, sue] {
      expect change_plan(person, id, later) fails e and e.field == "plan.departs"
      expect change_plan(person, id, Plan { ..choir().plan, destination: "Porto" }) fails e
        and e.field == "plan.destination"
    }

    change_plan(ann, id, Plan { ..choir().plan, group: "Band" })
    expect trip_of(ann, id).plan == Plan { ..choir().plan, group: "Band" }

    first = "Tell its supplier, and have a supervisor take back each confirmation first."
    tab = sue.open_tab("/trips/{id}")
    tab.click("Edit details")
    tab.type("Destination", "Porto")
    tab.click("Save")
    expect tab.texts(css(".field-error"))
      == ["The destination can't change while a piece is confirmed. {first}"]
    tab.type("Departs", "2027-06-17")
    tab.click("Save")
    expect tab.texts(css(".field-error"))
      == ["The departure date can't change while a piece is confirmed. {first}"]

    take_back_piece(sue, id, "Hotel")
    tab.click("Save")
    expect trip_of(ann, id).plan == Plan { ..later, group: "Band", destination: "Porto" }
  })
}

// ## The size of the group

fn plan_for(travelers: Count) -> Plan { Plan { ..choir().plan, travelers } }

fn going_to_24(id: Str) -> ExportCall<Details> {
  Server.trips.update(id, Edit.of(choir(), Details { ..choir(), plan: plan_for(24) }))
}

// The travelers, and then each piece's quantity. The Lisbon trip has seats, rooms and tour places.
fn sizes(person: TestClient, id: Str) -> List<Int> {
  trip = trip_of(person, id)
  [Int(trip.plan.travelers)] + trip.holds.map(hold => Int(hold.terms.quantity))
}

test "seats and tour places follow the group up and down, and the history says so" with test_tabs {
  play(() => {
    ann = joined("ann")
    id = lisbon(ann)
    stale = acceptance(ann, id)
    change_plan(ann, id, plan_for(24))
    expect ann.send(stale) fails e and e.message.starts_with("The total has changed")
    expect trip_of(ann, id).holds.map(hold => hold.terms)
      == [Terms { ..flights(), quantity: 24 }, hotel(), Terms { ..tram_tour(), quantity: 24 }]
    tab = ann.open_tab("/trips/{id}")
    expect tab.texts(css(".stats dd"))[..2] == ["$16,692", "$695.50 a traveler"]
    expect tab.texts(css(".steps strong")) == ["$16,692", "$17,947", "$16,855", "Can't be booked"]

    change_plan(ann, id, plan_for(17))
    expect offer_of(ann, id).total == 13_573.50
    change_plan(ann, id, Plan { ..plan_for(17), group: "Band" })
    change_plan(ann, id, plan_for(18))
    tab.reload()
    expect tab.texts(css(".history p"))[..4] == [
      "Edited the trip's details, and changed the travelers from 17 to 18, Flights from 17 to 18, and Tram tour from 17 to 18",
      "Edited the trip's details",
      "Changed the travelers from 24 to 17, Flights from 24 to 17, and Tram tour from 24 to 17",
      "Changed the travelers from 20 to 24, Flights from 20 to 24, and Tram tour from 20 to 24",
    ]
  })
}

test "a tour that has dropped out follows too, and counts again once its hold is extended" {
  play(() => {
    (ann, bo) = (joined("ann"), joined("bo"))
    id = lisbon(ann)
    wait(24h * 5)
    change_plan(ann, id, plan_for(24))
    expect sizes(ann, id) == [24, 24, 10, 24] and offer_of(ann, id).total == 16_855
    change_hold(bo, id, Terms { ..hold_named(bo, id, "Tram tour").terms, held_until: march(8) })
    expect offer_of(ann, id).total == 17_947
  })
}

test "a released piece follows, and stays released" {
  play(() => {
    ann = joined("ann")
    id = declined_lisbon(ann)
    release_piece(ann, id, "Tram tour")
    reopen_trip(ann, id)
    was = hold_named(ann, id, "Tram tour")
    change_plan(ann, id, plan_for(24))
    expect hold_named(ann, id, "Tram tour")
      == Hold { ..was, terms: Terms { ..tram_tour(), quantity: 24 } }
    expect offer_of(ann, id).total == 15_600
  })
}

test "a refused edit changes no quantity, and editing a hold doesn't change the travelers" {
  play(() => {
    (ann, bo) = (joined("ann"), joined("bo"))
    id = lisbon(ann)
    expect change_plan(ann, id, Plan { ..plan_for(24), departs: date("2027-02-28") }) fails e
      and e.message == "That date has already passed."
    expect bo.send(going_to_24(id)) fails e and e.kind is :forbidden
    expect sizes(ann, id) == [20, 20, 10, 20]
    change_hold(bo, id, Terms { ..flights(), quantity: 22 })
    expect sizes(ann, id) == [20, 22, 10, 20] and offer_of(ann, id).total == 15_710
  })
}

test "a new size and a colleague's edit of the tour that are sent at once don't undo each other" {
  play(() => {
    (ann, bo) = (joined("ann"), joined("bo"))
    id = lisbon(ann)
    fewer = Edit.of(tram_tour(), Terms { ..tram_tour(), quantity: 15 })
    editing = Server.holds.update(id, hold_named(bo, id, "Tram tour").id, fewer)
    statuses = simulate(only: [], () => tasks.map_index(2, i => {
      if i == 0 { ann.post_call(going_to_24(id)).status() } else { bo.post_call(editing).status() }
    }))

    expect statuses[0] == 200
    expect sizes(ann, id) == [24, 24, 10, if statuses[1] == 200 { 15 } else { 24 }]
  })
}

test "a new size is saved whole or not at all, and once, even if the server crashes" {
  play(() => {
    ann = joined("ann")
    id = lisbon(ann)
    same_call = ann.with_header("idempotency-key", "24")
    _ = simulate(() => same_call.post_call(going_to_24(id)))
    expect sizes(ann, id) == [20, 20, 10, 20] or sizes(ann, id) == [24, 24, 10, 24]
    _ = same_call.send(going_to_24(id))
    kill()
    start([])
    expect sizes(ann, id) == [24, 24, 10, 24] and ann.send(Server.history.of_trip(id)).size == 5
  })
}
