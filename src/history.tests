import calls { Edit, Seen }
import test_tabs { css }
import server/scenarios
import ../share/hold { Terms }
import ../share/pricing { hotel, march }
import ./account { joined }
import ./holds { change_hold, hold_named, lisbon }
import ./main { play }
import ./trips { choir }

with scenarios

test "the history says who changed what, newest first" with test_tabs {
  play(() => {
    (ann, bo) = (joined("ann"), joined("bo"))
    id = lisbon(ann)
    change_hold(bo, id, Terms { ..hotel(), price: 640, held_until: march(8), fallback: none })
    ann.send(Server.holds.remove(id, Seen.of(hold_named(ann, id, "Tram tour"))))

    tab = ann.open_tab("/trips/{id}")
    expect tab.count(css(".history li")) == 5
    tab.click("Show all 6")
    expect tab.texts(css(".history p")) == [
      "Removed Tram tour",
      "Changed Hotel: held price from $600 to $640, last day from Mar 3, 2027 to Mar 8, 2027, fallback from $725.50 to none",
      "Added Tram tour, 20 × $45.50",
      "Added Hotel, 10 × $600",
      "Added Flights, 20 × $400",
      "Started the trip",
    ]
    expect tab.texts(css(".history small"))[..2] == ["ann · now", "bo · now"]
    expect bo.send(Server.history.of_trip(id)).is_empty()
  })
}

test "saving a form as it was adds nothing to the history" {
  play(() => {
    ann = joined("ann")
    id = lisbon(ann)
    change_hold(ann, id, hotel())
    _ = ann.send(Server.trips.update(id, Edit.of(choir(), choir())))
    expect ann.send(Server.history.of_trip(id)).size == 4
  })
}
