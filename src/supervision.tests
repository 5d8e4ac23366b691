import calls { Edit }
import tasks
import test_tabs { css }
import server/scenarios { becomes_true, wait }
import ../share/hold { Terms }
import ../share/samples { flights, hotel, march, tram_tour }
import ./answers
import ./call_list
import ./history
import ./main { play }
import ./people
import ./scenes {
  acceptance, accepted_lisbon, change_hold, choir, confirm_piece, hand_over, id_of, invited, lisbon,
  release_piece, reopen_trip, signed_in, trip_of, trip_with,
}

with scenarios

fn flights_until(day: Int) -> Terms { Terms { ..flights(), held_until: march(day) } }

test "a supervisor sees just the open and accepted trips that are losing an essential piece"
    with test_tabs {
  play(() => {
    (ann, bo, sue) = (invited("ann"), invited("bo"), invited("sue", :supervisor))
    _ = trip_with(ann, [flights_until(2), Terms { ..hotel(), held_until: march(2) }], "Lost")
    _ = trip_with(ann, [hotel(), tram_tour()], "Only dearer")
    _ = trip_with(ann, [flights_until(6)], "Fourth day")
    third_day = trip_with(bo, [hotel(), flights_until(5)], "Third day")
    _ = trip_with(
      ann,
      [flights_until(3), Terms { ..hotel(), held_until: march(4), fallback: none }],
      "Today",
    )
    ann.send(acceptance(ann, trip_with(ann, [flights_until(3)], "Accepted")))
    ann.send(Server.answers.decline(trip_with(ann, [flights_until(3)], "Declined"), ""))
    wait(48h)

    tab = sue.open_tab("/at-risk")
    expect tab.texts(css("td .title")) == ["Today", "Accepted", "Third day", "Lost"]
    expect tab.texts(css("td:nth-child(2)")) == ["Flights", "Flights", "Flights", "Flights"]
    expect tab.texts(css("td:nth-child(3) small"))
      == ["Ends today", "Ends today", "Ends in 2 days", "Already lost"]
    expect tab.texts(css("td:nth-child(4)")) == ["$14,000", "$8,000", "$14,000", "Can't be booked"]
    expect tab.texts(css("td:nth-child(5)")) == ["ann", "ann", "bo", "ann"]
    expect tab.texts(css(".team .lines > *")) == [
      "Admin", "0 open · 0 at risk", "ann", "4 open · 3 at risk", "bo", "1 open · 1 at risk", "sue",
      "0 open · 0 at risk",
    ]

    tab.click("7 days")
    expect tab.texts(css("td .title")) == ["Today", "Accepted", "Third day", "Fourth day", "Lost"]
    change_hold(bo, third_day, Terms { ..flights_until(5), fallback: 480 })
    expect becomes_true(
      5s,
      () => tab.texts(css("td .title")) == ["Today", "Accepted", "Fourth day", "Lost"],
    )
  })
}

test "a trip that has lost an essential piece is listed, whatever the address says of days" {
  play(() => {
    admin = signed_in("admin")
    for day in [1, 2] { _ = trip_with(admin, [flights_until(day)]) }
    wait(24h)
    risks = admin.send(Server.supervision.at_risk(each(0, -1, -5)))
    expect risks.map(risk => risk.last_day) == [march(1)]
  })
}

test "a piece that's held until the group leaves isn't at risk, before they go or after" {
  play(() => {
    ann = invited("ann")
    ids = [3, 4, 9].map(day => trip_with(ann, [flights_until(day)], departs: march(4)))
    days = each(0, 3, 5, 12)
    wait(24h * days)
    risks = signed_in("admin").send(Server.supervision.at_risk(14))
    expect risks.map(risk => risk.trip.id) == if days <= 3 { ids[..1] } else { [] }
  })
}

test "a group whose departure date has passed is off At risk, until its date is moved"
    with test_tabs {
  play(() => {
    (ann, sue) = (invited("ann"), invited("sue", :supervisor))
    id = trip_with(ann, [flights_until(2)], departs: march(4))
    wait(86h + 59m + 40s)  // It's nearly the end of March 4.
    tab = sue.open_tab("/at-risk")
    expect tab.texts(css("td:nth-child(3) small")) == ["Already lost"]
    wait(30s)
    expect tab.is_visible("No trip loses an essential piece in the next 3 days.")
    expect tab.texts(css(".team li:nth-child(2) .lines > *")) == ["ann", "1 open · 0 at risk"]
    expect ann.open_tab("/").texts(css(".due h2, .calls .title")) == ["No deadline", "Choir"]

    var was = choir(), moved = choir()
    was.plan.departs = march(4)
    moved.plan.departs = march(20)
    _ = ann.send(Server.trips.update(id, Edit.of(was, moved)))
    expect becomes_true(5s, () => tab.texts(css("td:nth-child(3) small")) == ["Already lost"])
  })
}

test "a reassigned trip takes its calls, its customer and its history to the new agent"
    with test_tabs {
  play(() => {
    (ann, bo, sue) = (invited("ann"), invited("bo"), invited("sue", :supervisor))
    id = trip_with(ann, [flights_until(2)])
    late_acceptance = acceptance(ann, id)
    tab = sue.open_tab("/at-risk")
    tab.click("Reassign Choir")
    expect tab.texts(css("dialog option"))
      == ["Choose someone", "Admin (0 open trips)", "bo (0 open trips)", "sue (0 open trips)"]
    tab.type("New agent", id_of("bo"))
    tab.click("Hand it over")
    expect tab.texts(css("td:nth-child(5)")) == ["bo"]

    expect bo.open_tab("/").texts(css(".calls .title")) == ["Choir"]
    expect bo.open_tab("/trips/{id}").texts(css(".history p"))[0] == "Reassigned from ann to bo"
    expect trip_of(bo, id).customer?.name == "Maria" and trip_of(ann, id).customer is none
    expect ann.send(Server.call_list.calls(false)).trips.is_empty()
    expect ann.send(Server.history.of_trip(id)).is_empty()
    expect ann.send(late_acceptance) fails e and e.kind is :forbidden
  })
}

test "an agent can't reassign a trip, even their own, or see the supervisor's screen"
    with test_tabs {
  play(() => {
    (ann, bo) = (invited("ann"), invited("bo"))
    bo_id = id_of("bo")
    id = lisbon(ann)
    expect hand_over(ann, id, bo_id) fails e and e.kind is :forbidden
    expect hand_over(bo, id, bo_id) fails e and e.kind is :forbidden
    expect ann.send(Server.supervision.at_risk(3)) fails e and e.kind is :forbidden
    tab = ann.open_tab("/trips/{id}")
    expect not tab.is_visible("Reassign Choir") and not tab.is_visible("At risk")
    expect signed_in("admin").open_tab("/trips/{id}").is_visible("Reassign Choir")
  })
}

test "a trip is never given to someone who can't sign in, and a leaver's trips are pointed out"
    with test_tabs {
  play(() => {
    (admin, ann, bo) = (signed_in("admin"), invited("ann"), invited("bo"))
    ann_id = id_of("ann")
    (_, bos_trip) = (lisbon(ann), lisbon(bo))
    admin.send(Server.people.set_disabled(ann_id, true))
    admin.send(Server.people.invite("cy", "cy@example.com", :agent))
    cy = admin.send(Server.people.list()).first_where(it => it.is_invited) else never
    for agent_id in [ann_id, copy cy.id, "nobody"] {
      expect hand_over(admin, bos_trip, agent_id) fails e and e.message.contains("can't sign in")
    }

    tab = admin.open_tab("/at-risk")
    expect tab.texts(css(".team li:nth-child(2) .lines > *"))
      == ["ann", "1 open · 0 at risk", "Has left, so nobody is calling these"]
    tab.visit("/trips/{bos_trip}")
    tab.click("Reassign Choir")
    expect tab.texts(css("dialog option")) == ["Choose someone", "Admin (0 open trips)"]
  })
}

test "of two supervisors who reassign a trip at once, the second is told" {
  play(() => {
    ann = invited("ann")
    ann_id = id_of("ann")
    supervisors = ["sue", "sam"].map(name => (invited(name, :supervisor), id_of(name)))
    id = lisbon(ann)
    replies = simulate(only: [], () => tasks.map(supervisors, ((person, own_id)) => {
      person.post_call(Server.supervision.reassign(id, Seen.of(ann_id), own_id))
    }))

    winner = replies.find_where(reply => reply.status() == 200) else panic("neither was saved")
    expect replies[1 - winner].contains("Someone else has just reassigned this trip.")
    expect trip_of(ann, id).agent_id == supervisors[winner].1
  })
}

// ## Trips whose suppliers have been told, or have yet to be

test "an accepted trip is at risk until its essential piece is confirmed" with test_tabs {
  play(() => {
    (ann, bo, sue) = (invited("ann"), invited("bo"), invited("sue", :supervisor))
    id = lisbon(ann)
    wait(24h * 5)
    ann.send(acceptance(ann, id))
    expect sue.send(Server.supervision.at_risk(3)).is_empty()
    wait(24h)
    tab = sue.open_tab("/at-risk")
    expect tab.texts(
      css("td:nth-child(1) .badge, td:nth-child(2), td:nth-child(3) small, td:nth-child(4)")
    ) == ["Accepted", "Flights", "Ends in 2 days", "$15,255"]
    expect tab.texts(css(".team li:nth-child(2) .lines > *")) == ["ann", "0 open · 1 at risk"]
    expect tab.texts(css("td:nth-child(6)")) == ["Said yes, Sat, Mar 6"]

    hand_over(sue, id, id_of("bo"))
    confirm_piece(bo, id, "Flights", 400)
    expect becomes_true(5s, () => tab.count(css("td .title")) == 0)
    tab.close()
    wait(24h * 3)
    expect sue.send(Server.supervision.at_risk(3)).is_empty()
  })
}

test "an accepted trip whose piece is held past its departure is never at risk" {
  play(() => {
    admin = signed_in("admin")
    admin.send(acceptance(admin, trip_with(admin, [flights()], departs: march(4))))
    wait(24h * each(0, 3, 4, 9))
    expect admin.send(Server.supervision.at_risk(14)).is_empty()
  })
}

test "a released essential piece is lost at once, even if it was held past the departure"
    with test_tabs {
  play(() => {
    admin = signed_in("admin")
    id = trip_with(
      admin,
      [flights(), Terms { ..flights_until(1), name: "Coach" }],
      departs: march(each(1, 20)),
    )
    admin.send(Server.answers.decline(id, ""))
    release_piece(admin, id, "Flights")
    reopen_trip(admin, id)
    expect admin.open_tab("/at-risk")
        .texts(css("td:nth-child(2), td:nth-child(3) small, td:nth-child(4)"))
      == ["Flights", "Already lost", "Can't be booked"]
  })
}

test "someone who has left is pointed out while they have suppliers to tell" with test_tabs {
  play(() => {
    (admin, ann, _) = (signed_in("admin"), invited("ann"), invited("bo"))
    (id, _) = (accepted_lisbon(ann), trip_with(admin, [], "Rowers"))
    admin.send(Server.people.set_disabled(id_of("ann"), true))
    tab = admin.open_tab("/at-risk?days=14")
    expect tab.texts(css(".team li:nth-child(2) .lines > *"))
      == ["ann", "0 open · 1 at risk", "Has left, so nobody is calling these"]
    tab.click(css(".team a", text: "ann"))
    expect tab.texts(css("td .title")) == ["Choir"]

    hand_over(admin, id, id_of("bo"))
    tab.visit("/at-risk")
    expect tab.texts(css(".team a")) == ["Admin", "bo"]
    tab.click(css(".team a", text: "Admin"))
    expect tab.texts(css("td .title")) == ["Rowers"]
  })
}
