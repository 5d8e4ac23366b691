import test_tabs { css }
import server/scenarios { TestClient, anonymous, wait }
import ../share/hold { Terms }
import ../share/samples { flights, hotel, march }
import ./answers
import ./main { play }
import ./scenes { acceptance, id_of, invited, trip_of, trip_with }

with scenarios

fn groups(person: TestClient, query: Query) -> List<Text> {
  person.send(Server.trip_list.list(query)).page.rows.map(row => row.group)
}

test "an open trip is listed at today's total, and an accepted one at its agreed total"
    with test_tabs {
  play(() => {
    (ann, bo) = (invited("ann"), invited("bo"))
    bo_id = id_of("bo")
    ann.send(acceptance(ann, trip_with(ann, [hotel()], "Choir")))
    _ = trip_with(bo, [hotel()], "Rowers")
    _ = trip_with(ann, [Terms { ..flights(), held_until: march(2) }], "Golfers")
    bo.send(Server.answers.decline(trip_with(bo, [hotel()], "Scouts"), ""))
    wait(24h * 4)

    tab = ann.open_tab("/trips")
    expect tab.texts(css("td .title")) == ["Scouts", "Golfers", "Rowers", "Choir"]
    expect tab.texts(css("td:nth-child(7)")) == ["", "Can't be booked", "$7,255", "$6,000"]
    expect tab.texts(css("tbody tr:last-child td"))
      == ["Choir", "Lisbon", "Jun 10, 2027", "20", "ann", "Accepted 0 of 1 confirmed", "$6,000"]
    tab.click("Group")
    expect tab.texts(css("td .title")) == ["Choir", "Golfers", "Rowers", "Scouts"]
    expect groups(ann, Query { sort: "-total" })[..2] == ["Rowers", "Choir"]
    tab.visit("/trips?filter=status:open,agent:{bo_id}")
    expect tab.texts(css("td .title")) == ["Rowers"]
  })
}

test "anyone finds a trip by a supplier's reference, but by its customer only if they may see them" {
  play(() => {
    (ann, bo) = (invited("ann"), invited("bo"))
    _ = trip_with(ann, [Terms { ..flights(), reference: "QX7L2M" }], "Choir")
    _ = trip_with(bo, [hotel()], "Rowers")
    expect groups(bo, Query { search: "tap qx7l2m" }) == ["Choir"]
    expect groups(bo, Query { search: "maria" }) == ["Rowers"]
    expect groups(ann, Query { page: 2, page_size: 1 }) == ["Choir"]
  })
}

test "a search ignores case and accents, in the trip and in what's typed" {
  play(() => {
    ann = invited("ann")
    _ = (trip_with(ann, [], "Chœur de Nîmes"), trip_with(ann, [], "Rowers"))
    expect groups(ann, Query { search: each("nimes", "NÎMES lísbon", "chœur") })
      == ["Chœur de Nîmes"]
  })
}

test "the trips can be filtered by 400 agents at once" {
  play(() => {
    ann = invited("ann")
    ann_id = id_of("ann")
    _ = trip_with(ann, [])
    var query = Query { search: "lisbon", sort: "-total" }.with_filter("agent", ann_id, true)
    for i in 1..400 {
      query = query.with_filter("agent", i.zero_pad(ann_id.size), true)
    }

    expect groups(ann, query) == ["Choir"]
  })
}

test "a visitor sees no trips" {
  play(() => {
    id = trip_with(invited("ann"), [])
    expect groups(anonymous(), Query {}) fails e and e.kind is :signed_out
    expect trip_of(anonymous(), id) fails e and e.kind is :signed_out
  })
}

test "a search, a filter or an order that's far too long to be meant is refused" {
  play(() => {
    many = List.filled_by(5_000, i => "agent:{i}")
    query = each(
      Query { search: many.join(" ") },
      Query { filter: many.join(",") },
      Query { sort: many.join(",") },
    )
    expect groups(invited("ann"), query) fails e and e.kind is :invalid
  })
}
