import test_tabs { css }
import server/scenarios { becomes_true, wait }
import ../share/samples { date, flights, hotel, march }
import ./main { play }
import ./scenes { change_hold, choir, hold_named, invited, lisbon, trip_of, trip_with }
import ./trips

with scenarios

test "an agent records a hold, and is told about each mistake" with test_tabs {
  play(() => {
    ann = invited("ann")
    id = trip_with(ann, [])
    tab = ann.open_tab("/trips/{id}")
    tab.click("Add a hold")
    tab.type("What's held", "Hotel")
    tab.type("Supplier", "Tivoli")
    tab.type("How many", "10")
    tab.type("Held until the end of", "2027-02-28")
    tab.type("Held price, each (USD)", "-600")
    expect tab.has_text(css(".outcome"), "the trip can't be booked")
    tab.type("Fallback price, each (USD)", "725.50")
    expect tab.has_text(css(".outcome"), "its fallback price applies")
    tab.click("Save")
    expect tab.texts(css(".field-error")) == ["Enter a price from 0 to 1,000,000."]

    tab.type("Held price, each (USD)", "600")
    tab.click("Save")
    expect tab.texts(css(".field-error")) == ["That date has already passed."]

    tab.type("Held until the end of", "2027-03-03")
    tab.click("Save")
    expect trip_of(ann, id).holds.map(hold => hold.terms) == [hotel()]
  })
}

test "the holds are listed by expiry, each at what it costs today" with test_tabs {
  play(() => {
    ann = invited("ann")
    id = lisbon(ann)
    wait(24h * 7)
    tab = ann.open_tab("/trips/{id}")
    expect tab.texts(css(".piece strong")) == ["Hotel", "Tram tour", "Flights"]
    expect tab.texts(css(".holds td:nth-child(2) small")) == ["Expired", "Expired", "Ends tomorrow"]
    expect tab.texts(css(".holds td:nth-child(3)")) == ["10 × $600", "20 × $45.50", "20 × $400"]
    expect tab.texts(css(".holds td:nth-child(4)"))
      == ["10 × $725.50", "Drops out", "Stops the trip"]
    expect tab.texts(css(".holds td:nth-child(5)")) == ["$7,255", "Dropped", "$8,000"]
  })
}

test "a colleague extends one hold and removes another, and the agent's screen follows"
    with test_tabs {
  play(() => {
    ann = invited("ann")
    address = "/trips/{lisbon(ann)}"
    (anns, bos) = (ann.open_tab(address), invited("bo").open_tab(address))
    bos.click("Edit Hotel")
    bos.type("Held until the end of", "2027-03-12")
    bos.click("Save")
    wait(1s)
    bos.click("Remove Tram tour")
    bos.click("Remove")
    expect becomes_true(5s, () => anns.texts(css(".piece strong")) == ["Flights", "Hotel"])
  })
}

test "removing an essential piece that's been lost puts the rest back on offer" with test_tabs {
  play(() => {
    (ann, bo) = (invited("ann"), invited("bo"))
    id = lisbon(ann)
    wait(24h * 9)
    tab = bo.open_tab("/trips/{id}")
    tab.click("Remove Flights")
    tab.click("Remove")
    expect tab.texts(css(".stats dd"))[..3] == ["$7,255", "$362.75 a traveler", "Thu, Jun 10"]
    expect tab.count(css(".short-of-seats")) == 0
    expect ann.open_tab("/").texts(css(".due h2, .deadline small")) == ["Later", "The group leaves"]
  })
}

test "an expired hold can be given a fallback price, but not another date in the past" {
  play(() => {
    ann = invited("ann")
    id = lisbon(ann)
    wait(24h * 10)
    change_hold(ann, id, Terms { ..flights(), fallback: 520 })
    expect change_hold(ann, id, Terms { ..flights(), held_until: march(10) }) fails e
      and e.message == "That date has already passed."
    change_hold(ann, id, Terms { ..flights(), held_until: march(11) })
  })
}

test "a screen that's out of date can't overwrite or remove a colleague's change" {
  play(() => {
    (ann, bo) = (invited("ann"), invited("bo"))
    id = lisbon(ann)
    seen = hold_named(ann, id, "Hotel")
    change_hold(bo, id, Terms { ..hotel(), price: 640 })
    late_edit = Server.holds.update(id, seen.id, Edit.of(hotel(), Terms { ..hotel(), quantity: 9 }))
    expect ann.send(late_edit) fails e and e.code == "changed_elsewhere"
    expect ann.send(Server.holds.remove(id, Seen.of(seen))) fails e
      and e.code == "changed_elsewhere"

    bo.send(Server.holds.remove(id, Seen.of(hold_named(bo, id, "Hotel"))))
    expect ann.send(late_edit) fails e and e.message == "Someone has removed that hold."
  })
}

test "a trip can be filled with the dearest holds that there are, and no more" {
  play(() => {
    ann = invited("ann")
    dearest = Terms { ..hotel(), quantity: 9_999, price: 1_000_000 }
    id = trip_with(ann, List.filled(max_holds, dearest))
    expect ann.send(Server.holds.add(id, dearest)) fails e and e.message.contains("up to 100 holds")
  })
}

// ## What the holds add up to

test "a trip's page shows today's total, its deadline and each step after that" with test_tabs {
  play(() => {
    ann = invited("ann")
    tab = ann.open_tab("/trips/{lisbon(ann)}")
    expect tab.texts(css(".stats dd"))
      == ["$14,910", "$745.50 a traveler", "Wed, Mar 3", "Ends in 2 days", "$16,165", "$1,255 more"]
    expect tab.texts(css(".steps .when")) == [
      "Today to Wed, Mar 3",
      "Thu, Mar 4 to Fri, Mar 5",
      "Sat, Mar 6 to Tue, Mar 9",
      "Wed, Mar 10 onward",
    ]
    expect tab.texts(css(".steps .why"))
      == ["Today's price", "Hotel: $1,255 more", "Tram tour: drops out", "Flights: lost"]
    expect tab.texts(css(".steps strong")) == ["$14,910", "$16,165", "$15,255", "Can't be booked"]
  })
}

test "each step is drawn as wide as its days, and as high as its total" with test_tabs {
  play(() => {
    ann = invited("ann")
    tab = ann.open_tab("/trips/{lisbon(ann)}")
    expect tab.texts(css(".step .price")) == ["$14,910", "$16,165", "$15,255", "Can't be booked"]
    expect tab.texts(css(".axis span"))
      == ["Today", "Mar 3", "Mar 5", "Mar 7", "Mar 9", "Mar 11", "Mar 13"]

    (frame, steps) = (tab.bounding_box(css(".staircase")), tab.bounding_boxes(css(".step")))
    expect steps.map(step => (14.0 * step.width / frame.width).round()) == [3.0, 2.0, 4.0, 5.0]

    // The third step is 345 above the first, and the second is 1,255 above it.
    share = (steps[2].height - steps[0].height) / (steps[1].height - steps[0].height)
    expect steps[1].height > steps[0].height and (share - 345.0 / 1_255.0).abs() < 0.01

    // Only the part that's over today's price is yellow.
    for i, extra in tab.bounding_boxes(
      css(".step:nth-child(2) .extra, .step:nth-child(3) .extra")
    ) {
      expect (extra.height - (steps[i + 1].height - steps[0].height)).abs() < 3.0
    }

    tab.type("Days until they answer", "6")
    marker = tab.bounding_box(css(".marker"))
    expect (14.0 * (marker.x - frame.x) / frame.width).floor() == 6.0
  })
}

test "the slider says what answering on a later day would cost" with test_tabs {
  play(() => {
    ann = invited("ann")
    tab = ann.open_tab("/trips/{lisbon(ann)}")
    for (days, day, total, cost) in [
      ("2", "Wed, Mar 3", "$14,910", "No extra cost"),
      ("3", "Thu, Mar 4", "$16,165", "$1,255 more"),
      ("8", "Tue, Mar 9", "$15,255", "Goes without Tram tour, and pays $1,255 more for the rest"),
      ("9", "Wed, Mar 10", "Can't be booked", "Loses Flights"),
    ] {
      tab.type("Days until they answer", days)
      expect tab.has_text(css(".what-if label"), day)
      expect tab.texts(css(".what-if output > *")) == [total, cost]
    }
  })
}

test "a fallback may be lower or the same, and a traveler's share is rounded to the nearest cent"
    with test_tabs {
  play(() => {
    ann = invited("ann")
    id = trip_with(ann, [
      Terms { ..hotel(), price: 600.01, fallback: 550 },
      Terms { ..flights(), fallback: 400 },
    ])
    tab = ann.open_tab("/trips/{id}")
    expect tab.texts(css(".stats dd"))[..2] == ["$14,000.10", "$700.01 a traveler"]
    expect tab.texts(css(".steps .why"))
      == ["Today's price", "Hotel: $500.10 less", "Flights: same price"]
  })
}

test "a trip that has lost an essential piece says which, and shows no price" with test_tabs {
  play(() => {
    ann = invited("ann")
    id = lisbon(ann)
    wait(24h * 9)
    tab = ann.open_tab("/trips/{id}")
    expect tab.is_visible("Flights expired with no fallback price.")
    expect tab.count(css(".stats, .staircase")) == 0
  })
}

test "the staircase can be copied into a message for the customer" with test_tabs {
  play(() => {
    ann = invited("ann")
    tab = ann.open_tab("/trips/{lisbon(ann)}")
    tab.click("Copy for the customer")
    expect tab.copied() == """
      Choir: Lisbon, Jun 10, 2027, for 20 travelers

      Answer by Wed, Mar 3: $14,910
      From Thu, Mar 4: $16,165. $1,255 more.
      From Sat, Mar 6: $15,255. Goes without Tram tour, and pays $1,255 more for the rest.
      From Wed, Mar 10: Can't be booked. Loses Flights.
      """
  })
}

test "a trip is drawn on its day of departure, and can't be booked once that's over"
    with test_tabs {
  play(() => {
    ann = invited("ann")
    var details = choir()
    details.plan.departs = march(1)
    id = ann.send(Server.trips.start(details))
    ann.send(Server.holds.add(id, hotel()))
    wait(14h + 59m + 50s)
    tab = ann.open_tab("/trips/{id}")
    expect tab.texts(css(".steps li > *")) == ["Today", "Today's price", "$6,000"]
    expect tab.texts(css(".stats dd"))[2..]
      == ["Mon, Mar 1", "Ends today", "Can't be booked", "That's after the departure date"]
    expect becomes_true(20s, () => tab.is_visible("Its departure date has passed."))
    expect tab.is_disabled("They accept")
  })
}

test "an expiry that's years away is listed, and the drawing stops after three months"
    with test_tabs {
  play(() => {
    ann = invited("ann")
    var details = choir()
    details.plan.departs = date("9999-12-31")
    id = ann.send(Server.trips.start(details))
    ann.send(Server.holds.add(id, Terms { ..hotel(), held_until: date("2030-01-01") }))
    ann.send(Server.holds.add(id, Terms { ..flights(), held_until: date("9999-12-31") }))
    tab = ann.open_tab("/trips/{id}")
    expect tab.texts(css(".steps .when")) == ["Today to Jan 1, 2030", "Jan 2, 2030 onward"]
    expect tab.attribute("Days until they answer", "max") == "90"
    expect tab.count(css(".step")) == 1
  })
}

test "a price can be typed with a comma for its thousands" with test_tabs {
  play(() => {
    ann = invited("ann")
    id = lisbon(ann)
    tab = ann.open_tab("/trips/{id}")
    tab.click("Edit Hotel")
    tab.type("Held price, each (USD)", "1,200")
    tab.click("Save")
    expect tab.texts(css(".field-error")) == []
    expect hold_named(ann, id, "Hotel").terms.price == 1_200
  })
}
