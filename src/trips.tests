import test_tabs { css }
import server/scenarios { TestClient }
import ./account { joined }
import ./answers { reopen_trip }
import ./main { play }
import ./people { invited }
import ./suppliers { accepted_lisbon, confirm_piece, take_back_piece }

with scenarios

pub fn date(text: Str) -> Date { Date.parse(text) else panic("that isn't a date") }

pub fn choir() -> Details {
  Details {
    plan: Plan {
      group: "Choir",
      destination: "Lisbon",
      departs: date("2027-06-10"),
      travelers: 20,
    },
    customer: Customer { name: "Maria", phone: "555-0100", email: "maria@example.org" },
  }
}

pub fn trip_of(person: TestClient, id: Str) -> ShownTrip { person.send(Server.trips.one(id)) }

// Edits the trip as it's saved now.
pub fn change_plan(person: TestClient, id: Str, plan: Plan) {
  was = Details { ..choir(), plan: trip_of(person, id).plan }
  _ = person.send(Server.trips.update(id, Edit.of(was, Details { ..was, plan })))
}

test "an agent starts a trip, and is told if its date has passed" with test_tabs {
  play(() => {
    tab = joined("ann").open_tab("/")
    tab.click("New trip")
    tab.type("Group", "Choir")
    tab.type("Destination", "Lisbon")
    tab.type("Departs", "2027-02-28")
    tab.type("Travelers", "20")
    tab.type("Name", "Maria")
    tab.click("Start the trip")
    expect tab.texts(css(".field-error")) == ["That date has already passed."]

    tab.type("Departs", "2027-06-10")
    tab.click("Start the trip")
    expect tab.is_visible("Lisbon · Jun 10, 2027 · 20 travelers · Agent: ann")
    expect tab.texts(css("address")) == ["Maria"]
  })
}

test "a supervisor corrects a trip's details" with test_tabs {
  play(() => {
    ann = joined("ann")
    id = ann.send(Server.trips.start(choir()))
    tab = invited("sue", :supervisor).0.open_tab("/trips/{id}")
    tab.click("Edit details")
    tab.type("Travelers", "24")
    tab.type("Phone", "555-0199")
    tab.click("Save")
    expect tab.attribute("555-0199", "href") == "tel:555-0199"
    expect trip_of(ann, id).plan.travelers == 24
  })
}

test "a colleague sees the trip, but can't see or change its customer" with test_tabs {
  play(() => {
    (id, bo) = (joined("ann").send(Server.trips.start(choir())), joined("bo"))
    tab = bo.open_tab("/trips/{id}")
    expect tab.texts(css("h1")) == ["Choir"] and not tab.is_visible("Edit details")
    expect not tab.received_text().contains("Maria")
    expect bo.send(Server.trips.update(id, Edit.of(choir(), choir()))) fails e
      and e.message == "Only this trip's agent or a supervisor can do that."
  })
}

test "a trip's date and destination wait until its confirmations are taken back" with test_tabs {
  play(() => {
    (ann, (sue, _)) = (joined("ann"), invited("sue", :supervisor))
    id = accepted_lisbon(ann)
    confirm_piece(ann, id, "Hotel", 600)
    reopen_trip(sue, id)
    later = Plan { ..choir().plan, departs: date("2027-06-17") }
    for person in [ann, sue] {
      expect change_plan(person, id, later) fails e and e.field == "plan.departs"
      expect change_plan(person, id, Plan { ..choir().plan, destination: "Porto" }) fails e
        and e.field == "plan.destination"
    }

    change_plan(ann, id, Plan { ..choir().plan, group: "Band" })
    expect trip_of(ann, id).plan == Plan { ..choir().plan, group: "Band" }

    first = "Tell its supplier, and have a supervisor take back each confirmation first."
    tab = sue.open_tab("/trips/{id}")
    tab.click("Edit details")
    tab.type("Destination", "Porto")
    tab.click("Save")
    expect tab.texts(css(".field-error"))
      == ["The destination can't change while a piece is confirmed. {first}"]
    tab.type("Departs", "2027-06-17")
    tab.click("Save")
    expect tab.texts(css(".field-error"))
      == ["The departure date can't change while a piece is confirmed. {first}"]

    take_back_piece(sue, id, "Hotel")
    tab.click("Save")
    expect trip_of(ann, id).plan == Plan { ..later, group: "Band", destination: "Porto" }
  })
}
