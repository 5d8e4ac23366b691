import server/scenarios { TestClient, wait }
import ../share/hold { Terms }
import ../share/pricing { flights, hotel, march, tram_tour }
import ./account { joined }
import ./answers { acceptance, accepted_total, reopen_trip }
import ./holds { lisbon, trip_leaving, trip_with }
import ./main { play }
import ./people { invited }
import ./supervision { hand_over }
import ./suppliers {
  accepted_lisbon, confirm_piece, declined_lisbon, release_piece, take_back_piece,
}

with scenarios

fn errands(person: TestClient, everyone: Bool = false) -> List<(Text, Errand)> {
  rows = person.send(Server.supplier_list.list(everyone)).rows
  rows.map(row => ("{row.piece.hold.terms.name}", row.errand))
}

test "a piece that had expired is due at the acceptance, and moves with its trip" {
  play(() => {
    (ann, (bo, bo_id), (sue, _)) = (joined("ann"), invited("bo"), invited("sue", :supervisor))
    id = lisbon(ann)
    expect errands(ann).is_empty()
    wait(24h * 5)
    ann.send(acceptance(ann, id))
    both: List<(Text, Errand)> = [
      ("Hotel", :confirm(march(6), 0)), ("Flights", :confirm(march(9), 0)),
    ]
    expect errands(ann) == both and errands(bo).is_empty() and errands(bo, everyone: true) == both

    wait(24h)
    hand_over(sue, id, bo_id)
    expect errands(bo) == both and errands(ann).is_empty()
  })
}

test "within a day, a piece that would stop its trip comes first, and then the largest rise" {
  play(() => {
    ann = joined("ann")
    for terms in [
      Terms { ..hotel(), name: "Cheaper", fallback: 550 },
      Terms { ..tram_tour(), held_until: march(3) },
      Terms { ..hotel(), name: "One suite", quantity: 1, fallback: 1_600 },
      hotel(),
      Terms { ..flights(), held_until: march(3) },
      Terms { ..tram_tour(), name: "Sooner", held_until: march(2) },
    ] {
      ann.send(acceptance(ann, trip_with(ann, [terms])))
    }

    expect errands(ann).map(it => it.0)
      == ["Sooner", "Flights", "Hotel", "One suite", "Tram tour", "Cheaper"]
  })
}

test "pieces to confirm come before those to cancel, and those before holds to release" {
  play(() => {
    (ann, (sue, _)) = (joined("ann"), invited("sue", :supervisor))
    id = accepted_lisbon(ann)
    confirm_piece(ann, id, "Tram tour", 45.50)
    reopen_trip(sue, id)
    ann.send(Server.answers.decline(id, ""))
    ann.send(acceptance(ann, trip_with(ann, [
      Terms { ..hotel(), name: "Inn", held_until: march(20) },
    ])))
    expect errands(ann) == [
      ("Inn", :confirm(march(20), 1_255)),
      ("Tram tour", :cancel),
      ("Hotel", :release),
      ("Flights", :release),
    ]

    wait(24h * 3)
    take_back_piece(sue, id, "Tram tour")
    expect errands(ann)[1..] == [("Tram tour", :release), ("Flights", :release)]
  })
}

test "a piece that was agreed while confirmed is listed once that's taken back" {
  play(() => {
    (ann, (sue, _)) = (joined("ann"), invited("sue", :supervisor))
    id = accepted_lisbon(ann)
    wait(24h * 9)
    confirm_piece(ann, id, "Hotel", 700)
    confirm_piece(ann, id, "Flights", 400)
    reopen_trip(sue, id)
    ann.send(acceptance(ann, id))
    expect errands(ann).is_empty()

    for name in ["Hotel", "Flights"] { take_back_piece(sue, id, name) }
    expect errands(ann)
      == [("Flights", :confirm(march(10), 0)), ("Hotel", :confirm(march(10), 255))]
    expect accepted_total(ann, id) == some(15_000)
  })
}

test "a released piece is due at the acceptance, even after a confirmation is taken back" {
  play(() => {
    (ann, (sue, _)) = (joined("ann"), invited("sue", :supervisor))
    id = declined_lisbon(ann)
    for name in ["Hotel", "Tram tour"] { release_piece(ann, id, name) }
    reopen_trip(ann, id)
    ann.send(acceptance(ann, id))
    if each(true, false) {
      confirm_piece(ann, id, "Hotel", 700)
      take_back_piece(sue, id, "Hotel")
    }

    expect errands(ann) == [("Hotel", :confirm(march(1), 0)), ("Flights", :confirm(march(9), 0))]
  })
}

test "a piece is due by the departure, and a trip is off the list from the day after" {
  play(() => {
    ann = joined("ann")
    long_hold = Terms { ..hotel(), held_until: march(9) }
    ann.send(acceptance(ann, trip_leaving(ann, march(4), [long_hold, flights()])))
    ann.send(Server.answers.decline(trip_leaving(ann, march(4), [tram_tour()]), ""))
    everyone = each(true, false)
    wait(24h * 3)
    expect errands(ann, everyone) == [
      ("Flights", :confirm(march(4), 0)), ("Hotel", :confirm(march(4), 0)), ("Tram tour", :release),
    ]
    wait(24h)
    expect errands(ann, everyone).is_empty()
  })
}
