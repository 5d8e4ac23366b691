import test_tabs { css }
import server/scenarios { TestClient, becomes_true, wait }
import ../share/hold { Terms }
import ../share/samples { flights, hotel, march, tram_tour }
import ./answers
import ./main { play }
import ./scenes {
  acceptance, accepted_lisbon, accepted_total, confirm_piece, declined_lisbon, hand_over, id_of,
  invited, lisbon, release_piece, reopen_trip, take_back_piece, trip_with,
}

with scenarios

fn errands(person: TestClient, everyone: Bool = false) -> List<(Text, Errand)> {
  rows = person.send(Server.supplier_list.list(everyone)).rows
  rows.map(row => ("{row.piece.hold.terms.name}", row.errand))
}

test "a piece that had expired is due at the acceptance, and moves with its trip" {
  play(() => {
    (ann, bo, sue) = (invited("ann"), invited("bo"), invited("sue", :supervisor))
    id = lisbon(ann)
    expect errands(ann).is_empty()
    wait(24h * 5)
    ann.send(acceptance(ann, id))
    both: List<(Text, Errand)> = [
      ("Hotel", :confirm(march(6), 0)), ("Flights", :confirm(march(9), 0)),
    ]
    expect errands(ann) == both and errands(bo).is_empty() and errands(bo, everyone: true) == both

    wait(24h)
    hand_over(sue, id, id_of("bo"))
    expect errands(bo) == both and errands(ann).is_empty()
  })
}

test "within a day, a piece that would stop its trip comes first, and then the largest rise" {
  play(() => {
    ann = invited("ann")
    for terms in [
      Terms { ..hotel(), name: "Cheaper", fallback: 550 },
      Terms { ..tram_tour(), held_until: march(3) },
      Terms { ..hotel(), name: "One suite", quantity: 1, fallback: 1_600 },
      hotel(),
      Terms { ..flights(), held_until: march(3) },
      Terms { ..tram_tour(), name: "Sooner", held_until: march(2) },
    ] {
      ann.send(acceptance(ann, trip_with(ann, [terms])))
    }

    expect errands(ann).map(it => it.0)
      == ["Sooner", "Flights", "Hotel", "One suite", "Tram tour", "Cheaper"]
  })
}

test "pieces to confirm come before those to cancel, and those before holds to release" {
  play(() => {
    (ann, sue) = (invited("ann"), invited("sue", :supervisor))
    id = accepted_lisbon(ann)
    confirm_piece(ann, id, "Tram tour", 45.50)
    reopen_trip(sue, id)
    ann.send(Server.answers.decline(id, ""))
    ann.send(acceptance(ann, trip_with(ann, [
      Terms { ..hotel(), name: "Inn", held_until: march(20) },
    ])))
    expect errands(ann) == [
      ("Inn", :confirm(march(20), 1_255)),
      ("Tram tour", :cancel),
      ("Hotel", :release),
      ("Flights", :release),
    ]

    wait(24h * 3)
    take_back_piece(sue, id, "Tram tour")
    expect errands(ann)[1..] == [("Tram tour", :release), ("Flights", :release)]
  })
}

test "a declined trip is off the list once its holds have expired and its pieces are cancelled" {
  play(() => {
    (ann, sue) = (invited("ann"), invited("sue", :supervisor))
    id = accepted_lisbon(ann)
    confirm_piece(ann, id, "Hotel", 600)
    confirm_piece(ann, id, "Flights", 400)
    wait(24h * 9)
    reopen_trip(sue, id)
    take_back_piece(sue, id, "Hotel")
    ann.send(Server.answers.decline(id, ""))
    expect errands(ann) == [("Flights", :cancel)]
    take_back_piece(sue, id, "Flights")
    expect errands(ann).is_empty()
  })
}

test "a piece that was agreed while confirmed is listed once that's taken back" {
  play(() => {
    (ann, sue) = (invited("ann"), invited("sue", :supervisor))
    id = accepted_lisbon(ann)
    wait(24h * 9)
    confirm_piece(ann, id, "Hotel", 700)
    confirm_piece(ann, id, "Flights", 400)
    reopen_trip(sue, id)
    ann.send(acceptance(ann, id))
    expect errands(ann).is_empty()

    for name in ["Hotel", "Flights"] { take_back_piece(sue, id, name) }
    expect errands(ann)
      == [("Flights", :confirm(march(10), 0)), ("Hotel", :confirm(march(10), 255))]
    expect accepted_total(ann, id) == some(15_000)
  })
}

test "a released piece is due at the acceptance, even after a confirmation is taken back" {
  play(() => {
    (ann, sue) = (invited("ann"), invited("sue", :supervisor))
    id = declined_lisbon(ann)
    for name in ["Hotel", "Tram tour"] { release_piece(ann, id, name) }
    reopen_trip(ann, id)
    ann.send(acceptance(ann, id))
    if each(true, false) {
      confirm_piece(ann, id, "Hotel", 700)
      take_back_piece(sue, id, "Hotel")
    }

    expect errands(ann) == [("Hotel", :confirm(march(1), 0)), ("Flights", :confirm(march(9), 0))]
  })
}

test "a piece is due by the departure, and a trip is off the list from the day after" {
  play(() => {
    ann = invited("ann")
    long_hold = Terms { ..hotel(), held_until: march(9) }
    ann.send(acceptance(ann, trip_with(ann, [long_hold, flights()], departs: march(4))))
    ann.send(Server.answers.decline(trip_with(ann, [tram_tour()], departs: march(4)), ""))
    everyone = each(true, false)
    wait(24h * 3)
    expect errands(ann, everyone) == [
      ("Flights", :confirm(march(4), 0)), ("Hotel", :confirm(march(4), 0)), ("Tram tour", :release),
    ]
    wait(24h)
    expect errands(ann, everyone).is_empty()
  })
}

// ## Through the page

test "each row says what to confirm, by when, and what missing that costs" with test_tabs {
  play(() => {
    (ann, bo) = (invited("ann"), invited("bo"))
    id = trip_with(ann, [flights(), Terms { ..hotel(), reference: "H-12" }, tram_tour()])
    ann.send(acceptance(ann, id))
    tab = ann.open_tab("/")
    tab.click("Suppliers")
    expect tab.texts(css("td .lines > *")) == [
      "Choir", "Hotel", "Tivoli · H-12", "Wed, Mar 3", "Due in 2 days", "$1,255 more",
      "Choir", "Tram tour", "Carris · Optional", "Fri, Mar 5", "Due in 4 days", "Lost",
      "Choir", "Flights", "TAP", "Tue, Mar 9", "Due in 8 days", "Lost",
    ]

    bos = bo.open_tab("/suppliers")
    expect bos.is_visible("There's nothing to confirm, cancel or release.")
    bos.click("Everyone's")
    expect bos.texts(css("td:nth-child(1) small")) == ["ann", "ann", "ann"]
    expect bos.count(css("td button")) == 0 and not bos.received_text().contains("Maria")

    for name in ["Hotel", "Tram tour", "Flights"] {
      tab.click("Confirm {name} for Choir")
      expect tab.value("Their confirmation number, if any") == ""
      tab.type("Their confirmation number, if any", "TV-77")
      tab.click("Save as confirmed")
      wait(1s)
    }

    expect tab.is_visible("There's nothing to confirm, cancel or release.")
  })
}

test "a number that was typed for one piece isn't offered for another" with test_tabs {
  play(() => {
    ann = invited("ann")
    _ = accepted_lisbon(ann)
    tab = ann.open_tab("/suppliers")
    tab.click("Confirm Hotel for Choir")
    tab.type("Their confirmation number, if any", "TV-77")
    if each(true, false) { tab.click("Cancel") } else { tab.reload() }
    tab.click("Confirm Flights for Choir")
    expect tab.value("Their confirmation number, if any") == ""
    expect tab.value("Price, each (USD)") == "400.00"
  })
}

test "overdue pieces are marked, and each cost is measured from what was agreed" with test_tabs {
  play(() => {
    ann = invited("ann")
    ann.send(acceptance(ann, trip_with(ann, [hotel(), tram_tour(), flights()], departs: march(7))))
    at_fallback = trip_with(ann, [hotel()])
    wait(24h * 5)
    ann.send(acceptance(ann, at_fallback))
    wait(24h)
    tab = ann.open_tab("/suppliers")
    expect tab.texts(css("td:nth-child(3) small")) == ["Overdue", "Overdue", "Overdue", "Due today"]
    expect tab.texts(css("td:nth-child(4) strong"))
      == ["$1,255 more", "Lost", "No extra cost", "The group leaves without it"]
    expect tab.count(css("td:nth-child(4) small", text: "Its hold has ended")) == 3
  })
}

test "an agent releases a hold from its row, and a supervisor records a cancellation"
    with test_tabs {
  play(() => {
    (ann, sue) = (invited("ann"), invited("sue", :supervisor))
    id = accepted_lisbon(ann)
    confirm_piece(ann, id, "Flights", 400)
    reopen_trip(sue, id)
    ann.send(Server.answers.decline(id, ""))
    wait(24h * 3)
    anns = ann.open_tab("/suppliers")
    expect anns.texts(css(".errands h2, td strong"))
      == ["To cancel", "Flights", "To release", "Tram tour"]
    expect anns.is_visible("20 × $400") and anns.is_visible("Ask a supervisor")
    anns.click("Release Tram tour for Choir")
    anns.click("Save as released")

    sues = sue.open_tab("/suppliers?everyone=true")
    sues.click("Take back Flights for Choir")
    sues.click("Take it back")

    // The seats are a hold again, and that's still running.
    expect becomes_true(
      5s,
      () => anns.texts(css(".errands h2, td strong")) == ["To release", "Flights"],
    )
  })
}

test "a row's dialog stops a save after midnight, and says so if a colleague gets there first"
    with test_tabs {
  play(() => {
    (ann, sue) = (invited("ann"), invited("sue", :supervisor))
    id = accepted_lisbon(ann)
    wait(62h + 50m)
    tab = ann.open_tab("/suppliers")
    tab.click("Confirm Hotel for Choir")
    wait(20m)
    tab.click("Save as confirmed")
    expect errands(ann).size == 3 and tab.has_text(css("dialog .alert"), "The hold has ended.")
    expect tab.value("Price, each (USD)") == "725.50"

    confirm_piece(sue, id, "Hotel", 700)
    expect becomes_true(5s, () => tab.has_text(css("dialog .alert"), "has just changed"))
    expect tab.is_disabled("Save as confirmed")
  })
}

test "Calls says how many pieces are due today or overdue, and links to them" with test_tabs {
  play(() => {
    (ann, bo) = (invited("ann"), invited("bo"))
    (id, _, _) = (accepted_lisbon(ann), accepted_lisbon(bo), declined_lisbon(ann))
    wait(38h + 59m + 40s)  // It's nearly the end of March 2.
    tab = ann.open_tab("/")
    expect tab.count(css(".pieces-due")) == 0
    wait(30s)
    expect tab.has_text(css(".pieces-due"), "1 piece is due today or overdue.")
    expect tab.count(css(".calls")) == 0
    tab.close()

    wait(48h)
    confirm_piece(ann, id, "Hotel", 700)
    later = ann.open_tab("/")
    expect later.has_text(css(".pieces-due"), "1 piece is due today or overdue.")
    later.click("Everyone's")
    expect later.has_text(css(".pieces-due"), "3 pieces are due today or overdue.")
    later.click("Confirm with the suppliers")
    expect later.count(css(".to-confirm tbody tr")) == 5
  })
}
