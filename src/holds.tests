import test_tabs { css }
import server/scenarios { becomes_true, wait }
import ../share/samples { flights, hotel, march }
import ./main { play }
import ./scenes { change_hold, hold_named, invited, lisbon, trip_of, trip_with }

with scenarios

test "an agent records a hold, and is told about each mistake" with test_tabs {
  play(() => {
    ann = invited("ann")
    id = trip_with(ann, [])
    tab = ann.open_tab("/trips/{id}")
    tab.click("Add a hold")
    tab.type("What's held", "Hotel")
    tab.type("Supplier", "Tivoli")
    tab.type("How many", "10")
    tab.type("Held until the end of", "2027-02-28")
    tab.type("Held price, each (USD)", "-600")
    expect tab.has_text(css(".outcome"), "the trip can't be booked")
    tab.type("Fallback price, each (USD)", "725.50")
    expect tab.has_text(css(".outcome"), "its fallback price applies")
    tab.click("Save")
    expect tab.texts(css(".field-error")) == ["Enter a price from 0 to 1,000,000."]

    tab.type("Held price, each (USD)", "600")
    tab.click("Save")
    expect tab.texts(css(".field-error")) == ["That date has already passed."]

    tab.type("Held until the end of", "2027-03-03")
    tab.click("Save")
    expect trip_of(ann, id).holds.map(hold => hold.terms) == [hotel()]
  })
}

test "a price can be typed with a comma for its thousands" with test_tabs {
  play(() => {
    ann = invited("ann")
    id = lisbon(ann)
    tab = ann.open_tab("/trips/{id}")
    tab.click("Edit Hotel")
    tab.type("Held price, each (USD)", "1,200")
    tab.click("Save")
    expect tab.texts(css(".field-error")) == []
    expect hold_named(ann, id, "Hotel").terms.price == 1_200
  })
}

test "the holds are listed by expiry, each at what it costs today" with test_tabs {
  play(() => {
    ann = invited("ann")
    id = lisbon(ann)
    wait(24h * 7)
    tab = ann.open_tab("/trips/{id}")
    expect tab.texts(css(".piece strong")) == ["Hotel", "Tram tour", "Flights"]
    expect tab.texts(css(".holds td:nth-child(2) small")) == ["Expired", "Expired", "Ends tomorrow"]
    expect tab.texts(css(".holds td:nth-child(3)")) == ["10 × $600", "20 × $45.50", "20 × $400"]
    expect tab.texts(css(".holds td:nth-child(4)"))
      == ["10 × $725.50", "Drops out", "Stops the trip"]
    expect tab.texts(css(".holds td:nth-child(5)")) == ["$7,255", "Dropped", "$8,000"]
  })
}

test "a colleague extends one hold and removes another, and the agent's screen follows"
    with test_tabs {
  play(() => {
    ann = invited("ann")
    address = "/trips/{lisbon(ann)}"
    (anns, bos) = (ann.open_tab(address), invited("bo").open_tab(address))
    bos.click("Edit Hotel")
    bos.type("Held until the end of", "2027-03-12")
    bos.click("Save")
    wait(1s)
    bos.click("Remove Tram tour")
    bos.click("Remove")
    expect becomes_true(5s, () => anns.texts(css(".piece strong")) == ["Flights", "Hotel"])
  })
}

test "removing an essential piece that's been lost puts the rest back on offer" with test_tabs {
  play(() => {
    (ann, bo) = (invited("ann"), invited("bo"))
    id = lisbon(ann)
    wait(24h * 9)
    tab = bo.open_tab("/trips/{id}")
    tab.click("Remove Flights")
    tab.click("Remove")
    expect tab.texts(css(".stats dd"))[..3] == ["$7,255", "$362.75 a traveler", "Thu, Jun 10"]
    expect tab.count(css(".short-of-seats")) == 0
    expect ann.open_tab("/").texts(css(".due h2, .deadline small")) == ["Later", "The group leaves"]
  })
}

test "an expired hold can be given a fallback price, but not another date in the past" {
  play(() => {
    ann = invited("ann")
    id = lisbon(ann)
    wait(24h * 10)
    change_hold(ann, id, Terms { ..flights(), fallback: 520 })
    expect change_hold(ann, id, Terms { ..flights(), held_until: march(10) }) fails e
      and e.message == "That date has already passed."
    change_hold(ann, id, Terms { ..flights(), held_until: march(11) })
  })
}

test "a screen that's out of date can't overwrite or remove a colleague's change" {
  play(() => {
    (ann, bo) = (invited("ann"), invited("bo"))
    id = lisbon(ann)
    seen = hold_named(ann, id, "Hotel")
    change_hold(bo, id, Terms { ..hotel(), price: 640 })
    late_edit = Server.holds.update(id, seen.id, Edit.of(hotel(), Terms { ..hotel(), quantity: 9 }))
    expect ann.send(late_edit) fails e and e.code == "changed_elsewhere"
    expect ann.send(Server.holds.remove(id, Seen.of(seen))) fails e
      and e.code == "changed_elsewhere"

    bo.send(Server.holds.remove(id, Seen.of(hold_named(bo, id, "Hotel"))))
    expect ann.send(late_edit) fails e and e.message == "Someone has removed that hold."
  })
}

test "a trip can be filled with the dearest holds that there are, and no more" {
  play(() => {
    ann = invited("ann")
    dearest = Terms { ..hotel(), quantity: 9_999, price: 1_000_000 }
    id = trip_with(ann, List.filled(max_holds, dearest))
    expect ann.send(Server.holds.add(id, dearest)) fails e and e.message.contains("up to 100 holds")
  })
}
