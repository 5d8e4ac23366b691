import test_tabs { css }
import server/scenarios { TestClient, becomes_true, wait }
import ../share/hold { Terms }
import ../share/samples { flights, hotel, march, tram_tour }
import ./answers
import ./main { play }
import ./scenes {
  acceptance, change_hold, invited, lisbon, phone, reopen_trip, set_up_agency, signed_in, trip_with,
}

with scenarios, test_tabs

// These are started out of order, and with their holds out of order.
fn start_trips(ann: TestClient) {
  _ = trip_with(ann, [], "Empty")
  _ = trip_with(ann, [Terms { ..flights(), held_until: march(20) }], "Rowers")
  _ = trip_with(ann, [flights(), tram_tour()], "Painters")
  _ = trip_with(ann, [flights(), hotel()], "Choir")
  _ = trip_with(ann, [Terms { ..hotel(), fallback: 900 }], "Golfers")
  _ = trip_with(ann, [Terms { ..flights(), held_until: march(3) }], "Scouts")
  _ = trip_with(ann, [Terms { ..flights(), held_until: march(1) }], "Dancers")
}

test "calls go by the next expiry, and on one day by how much is at stake" {
  play(() => {
    ann = invited("ann")
    start_trips(ann)
    tab = ann.open_tab("/")
    expect tab.texts(css(".calls .title"))
      == ["Dancers", "Scouts", "Golfers", "Choir", "Painters", "Rowers", "Empty"]
    expect tab.texts(css(".due h2")) == ["Today", "Within a week", "Later", "No deadline"]
    expect tab.texts(css(".due-this_week .deadline > *")) == [
      "Wed, Mar 3", "Flights", "Wed, Mar 3", "Hotel", "Wed, Mar 3", "Hotel", "Fri, Mar 5",
      "Tram tour",
    ]
    expect tab.texts(css(".due-this_week .stakes > *")) == [
      "$8,000", "After that: Loses Flights",
      "$6,000", "After that: $3,000 more",
      "$14,000", "After that: $1,255 more",
      "$8,910", "After that: Goes without Tram tour",
    ]
    expect tab.attribute(css(".due-this_week li:nth-child(3) .staircase"), "aria-label")
      == "$14,000 from Mar 1, then $15,255 from Mar 4, then Can't be booked from Mar 10"
    expect tab.texts(css(".stats dd"))
      == ["1", "1 not reached yet", "$52,910", "In 6 trips", "1", "Of 7 open trips"]
  })
}

test "at midnight an open list puts itself in the new day's order" {
  play(() => {
    ann = invited("ann")
    start_trips(ann)
    wait(62h + 59m + 50s)
    tab = ann.open_tab("/")
    expect tab.texts(css(".due-today .title")) == ["Scouts", "Golfers", "Choir"]
    expect becomes_true(20s, () => tab.is_visible("Thursday, March 4, 2027"))
    expect tab.texts(css(".due-tomorrow .title")) == ["Painters"]
    expect tab.texts(css(".due-this_week .stakes > *")) == ["$15,255", "After that: Loses Flights"]
    expect tab.texts(css(".due-later .deadline > *"))
      == ["Sat, Mar 20", "Flights", "Thu, Jun 10", "The group leaves"]
    expect tab.texts(css(".due-no_deadline .stakes small")) == [
      "It has no holds yet.",
      "Flights expired with no fallback price.",
      "Flights expired with no fallback price.",
    ]
  })
}

test "a trip whose pieces have all dropped out isn't on offer, and sorts below any total" {
  play(() => {
    ann = invited("ann")
    _ = lisbon(ann)
    ann.send(acceptance(ann, lisbon(ann)))
    _ = trip_with(ann, [tram_tour()])
    wait(24h * 5)
    tab = ann.open_tab("/")
    expect tab.texts(css(".stats dd"))[2..] == ["$15,255", "In 1 trip", "1", "Of 2 open trips"]
    expect tab.texts(css(".blocked small")) == ["All of its pieces have dropped out."]
    tab.visit("/trips?sort=total")
    expect tab.texts(css("td:nth-child(7)")) == ["Can't be booked", "$14,910", "$15,255"]
  })
}

test "a week ahead is the seventh day from now, and no later" {
  play(() => {
    ann = invited("ann")
    for day in [8, 9] {
      _ = trip_with(ann, [Terms { ..hotel(), held_until: march(day) }])
    }

    tab = ann.open_tab("/")
    expect tab.texts(css(".due-this_week .deadline strong")) == ["Mon, Mar 8"]
    expect tab.texts(css(".due-later .deadline strong")) == ["Tue, Mar 9"]
  })
}

test "a call is logged from the list, and an answered trip leaves it" {
  play(() => {
    ann = invited("ann")
    ending = [Terms { ..hotel(), held_until: march(1) }]
    (singers, scouts) = (trip_with(ann, ending), trip_with(ann, ending, "Scouts"))
    tab = ann.open_tab("/")
    tab.click("Log a call about Scouts")
    tab.click("Save the call")
    expect tab.texts(css(".calls .status")) == ["Not called yet", "Still deciding, today"]
    phone(ann, singers, :no_answer)
    expect becomes_true(5s, () => tab.is_visible("No answer, today"))
    expect tab.texts(css(".stats dd"))[..2] == ["2", "1 not reached yet"]

    ann.send(acceptance(ann, singers))
    ann.send(Server.answers.decline(scouts, ""))
    expect becomes_true(5s, () => tab.count(css(".empty")) == 1)
  })
}

test "everyone's list has colleagues' trips too, without their customers" {
  play(() => {
    (ann, bo) = (invited("ann"), invited("bo"))
    _ = (trip_with(ann, [flights()], "Rowers"), trip_with(bo, [hotel()], "Scouts"))
    tab = ann.open_tab("/")
    expect tab.texts(css(".calls .title")) == ["Rowers"]
    tab.click("Everyone's")
    expect tab.texts(css(".who > *")) == [
      "Scouts",
      "Lisbon · 20 travelers · bo",
      "Rowers",
      "Lisbon · 20 travelers · ann",
      "Maria · 555-0100",
    ]
    expect not tab.is_visible("Log a call about Scouts")
  })
}

test "an admin is reminded to choose a time zone until they have" {
  play(() => {
    admin = signed_in("admin")
    tab = admin.open_tab("/")
    expect tab.is_visible("Set your agency's time zone and currency")
    set_up_agency(admin, "Pacific/Honolulu", :eur)
    expect becomes_true(5s, () => tab.is_visible("Sunday, February 28, 2027"))
    expect not tab.is_visible("Set your agency's time zone and currency")
    _ = trip_with(admin, [flights()])
    expect becomes_true(5s, () => tab.texts(css(".stakes strong")) == ["€8,000"])
  })
}

test "a note that's being typed stays when a colleague moves its trip down the list" {
  play(() => {
    ann = invited("ann")
    id = trip_with(ann, [hotel()])
    tab = ann.open_tab("/")
    tab.click("Log a call about Choir")
    tab.type("Note", "Wants sea views")
    change_hold(invited("bo"), id, Terms { ..hotel(), held_until: march(20) })
    expect becomes_true(5s, () => tab.count(css(".due-later li")) == 1)
    expect tab.value("Note") == "Wants sea views"
  })
}

test "a group that leaves before its first hold ends is called by the day that it leaves" {
  play(() => {
    ann = invited("ann")
    _ = trip_with(ann, [hotel()], "Rowers")
    _ = trip_with(ann, [flights()], departs: march(2))
    tab = ann.open_tab("/")
    expect tab.texts(css(".deadline > *"))
      == ["Tue, Mar 2", "The group leaves", "Wed, Mar 3", "Hotel"]
    expect tab.attribute(css(".due-tomorrow .staircase"), "aria-label") == "$8,000 from Mar 1"
  })
}

test "a trip that's at its fallback prices is still called by the day that it leaves" {
  play(() => {
    ann = invited("ann")
    _ = trip_with(ann, [tram_tour()], "Painters")
    id = trip_with(ann, [hotel()], departs: march(4))
    wait(72h)
    tab = ann.open_tab("/")
    expect tab.texts(css(".calls .title")) == ["Choir", "Painters"]
    expect tab.texts(css(".due h2")) == ["Today", "Tomorrow"]
    expect tab.texts(css(".stats dd"))[..2] == ["1", "1 not reached yet"]

    phone(ann, id, :deciding, march(8))
    tab.visit("/trips/{id}")
    expect tab.texts(css(".stats dd"))[2..4] == ["Thu, Mar 4", "Ends today"]
    expect tab.is_visible("Call again Mon, Mar 8, but the group leaves first")
  })
}

test "a call that was being logged doesn't pop up again when its trip is reopened" {
  play(() => {
    (ann, admin) = (invited("ann"), signed_in("admin"))
    id = trip_with(ann, [hotel()])
    tab = ann.open_tab("/")
    tab.click("Log a call about Choir")
    admin.send(Server.answers.decline(id, ""))
    expect becomes_true(5s, () => tab.count(css(".empty")) == 1)
    reopen_trip(admin, id)
    expect becomes_true(5s, () => tab.count(css(".calls li")) == 1)
    expect tab.count(css("dialog[open]")) == 0
  })
}

test "a customer who was reached stays reached until the agency's day is over" {
  play(() => {
    ann = invited("ann")
    id = trip_with(ann, [
      Terms { ..hotel(), held_until: march(1) },
      Terms { ..flights(), held_until: march(2), fallback: 480 },
    ])
    phone(ann, id, :deciding)
    phone(ann, id, :no_answer)
    for (person, address) in [(copy ann, "/"), (invited("bo"), "/?everyone=true")] {
      tab = person.open_tab(address)
      expect tab.texts(css(".stats dd"))[..2] == ["1", "0 not reached yet"]
      expect tab.texts(css(".calls .status.warning:not(.success)")) == ["No answer, today"]
      tab.close()
    }

    wait(15h)
    expect ann.open_tab("/").texts(css(".stats dd"))[..2] == ["1", "1 not reached yet"]
  })
}

test "a call-back after the departure is warned of, though the trip can't be booked" {
  pieces: List<Terms> = each([Terms { ..flights(), held_until: march(1) }], [])
  play(() => {
    ann = invited("ann")
    id = trip_with(ann, pieces, departs: march(5))
    wait(24h)
    tab = ann.open_tab("/")
    tab.click("Log a call about Choir")
    tab.type("Call again on", "2027-03-05")
    expect tab.texts(css("dialog .alert")) == []
    tab.type("Call again on", "2027-03-10")
    expect tab.texts(css("dialog .alert"))
      == ["That's too late: the group leaves first, on Fri, Mar 5."]
    tab.click("Save the call")

    warning = "Call again Wed, Mar 10, but the group leaves first"
    expect tab.texts(css(".due h2")) == ["No deadline"] and tab.is_visible(warning)
    tab.visit("/trips/{id}")
    expect tab.is_visible(warning)
    phone(ann, id, :deciding, march(5))
    expect becomes_true(5s, () => tab.is_visible("Call again Fri, Mar 5"))
  })
}

test "a hold that ends first is still named, and a group that has left gets no warning" {
  (days, shown, in_dialog): (Int, Str, Int) = each(
    (0, "Call again Wed, Mar 10, but a hold ends first", 1),
    (4, "Call again Wed, Mar 10, but the group leaves first", 1),
    (5, "Call again Wed, Mar 10", 0),
  )
  play(() => {
    ann = invited("ann")
    id = trip_with(ann, [hotel()], departs: march(5))
    phone(ann, id, :deciding, march(10))
    wait(24h * days)
    tab = ann.open_tab("/trips/{id}")
    expect tab.is_visible(shown)
    tab.click("No decision yet")
    expect tab.count(css("dialog .alert")) == in_dialog
  })
}
