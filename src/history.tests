import calls { Edit, Seen }
import test_tabs { css }
import time
import server/scenarios { wait }
import ../share/hold { Terms }
import ../share/samples { hotel, march }
import ./account
import ./answers
import ./holds
import ./main { play }
import ./people
import ./scenes {
  acceptance, change_hold, choir, hand_over, hold_named, id_of, invited, lisbon, set_up_agency,
  signed_in, trip_of, trip_with,
}
import ./trips

with scenarios

test "the history says who changed what, newest first" with test_tabs {
  play(() => {
    (ann, bo) = (invited("ann"), invited("bo"))
    id = lisbon(ann)
    change_hold(bo, id, Terms { ..hotel(), price: 640, held_until: march(8), fallback: none })
    ann.send(Server.holds.remove(id, Seen.of(hold_named(ann, id, "Tram tour"))))

    tab = ann.open_tab("/trips/{id}")
    expect tab.count(css(".history li")) == 5
    tab.click("Show all 6")
    expect tab.texts(css(".history p")) == [
      "Removed Tram tour",
      "Changed Hotel: held price from $600 to $640, last day from Mar 3, 2027 to Mar 8, 2027, fallback from $725.50 to none",
      "Added Tram tour, 20 × $45.50",
      "Added Hotel, 10 × $600",
      "Added Flights, 20 × $400",
      "Started the trip",
    ]
    expect tab.texts(css(".history small"))[..2]
      == ["ann · Mar 1, 2027, 9:00 AM", "bo · Mar 1, 2027, 9:00 AM"]
    expect bo.send(Server.history.of_trip(id)).is_empty()
  })
}

test "each entry has who made it and when, and an answer has the agency's date" {
  play(() => {
    (ann, admin) = (invited("ann"), signed_in("admin"))
    set_up_agency(admin, "Pacific/Honolulu")
    id = trip_with(ann, [hotel()])
    wait(24h)
    is_accepted = each(true, false)
    admin.send(if is_accepted { acceptance(admin, id) } else { Server.answers.decline(id, "") })

    // It's 09:00 on March 2 in UTC, and 23:00 on March 1 in Honolulu.
    expect trip_of(ann, id).status.answered_on() == march(1)
    entries = ann.send(Server.history.of_trip(id))
    expect entries.map(entry => (entry.author, time.date(entry.at)))
      == [("Admin", march(2)), ("ann", march(1)), ("ann", march(1))]
  })
}

test "saving a form as it was adds nothing to the history" {
  play(() => {
    ann = invited("ann")
    id = lisbon(ann)
    change_hold(ann, id, hotel())
    _ = ann.send(Server.trips.update(id, Edit.of(choir(), choir())))
    expect ann.send(Server.history.of_trip(id)).size == 4
  })
}

test "a colleague can't put their change down to someone else by taking that person's name" {
  play(() => {
    (ann, bo) = (invited("ann"), invited("bo"))
    id = trip_with(ann, [hotel()])
    change_hold(bo, id, Terms { ..hotel(), price: 1 })
    _ = bo.post_call(Server.account.rename(Edit.of("bo", "ann")))
    expect ann.send(Server.history.of_trip(id)).map(entry => entry.author) == ["bo", "ann", "ann"]
  })
}

test "the history shows the day and the time of each change" with test_tabs {
  play(() => {
    ann = invited("ann")
    id = trip_with(ann, [])
    wait(24h * 20)
    tab = ann.open_tab("/trips/{id}")
    expect tab.has_text(css(".history small"), "Mar 1, 2027, 9:00")
  })
}

test "a reassignment gives both people's present names, even if one has left" with test_tabs {
  play(() => {
    (ann, bo) = (invited("ann"), invited("bo"))
    (cy, sue) = (invited("cy"), invited("sue", :supervisor))
    id = lisbon(ann)
    hand_over(sue, id, id_of("bo"))
    _ = ann.send(Server.account.rename(Edit.of("ann", "Ann Lee")))
    _ = cy.send(Server.account.rename(Edit.of("cy", "ann")))
    _ = bo.send(Server.account.rename(Edit.of("bo", "Bo Diaz")))
    tab = sue.open_tab("/trips/{id}")
    expect tab.texts(css(".history p"))[0] == "Reassigned from Ann Lee to Bo Diaz"

    sue.send(Server.people.set_disabled(id_of("ann"), true))
    tab.reload()
    expect tab.texts(css(".history p"))[0] == "Reassigned from Ann Lee to Bo Diaz"
  })
}

test "a reassignment that an earlier release saved keeps the names that it was saved with" {
  expect shown(State {}, :reassigned("ann", "bo")) == :reassigned("ann", "bo")
}

test "one save can change a hold's supplier, reference, fallback and need" with test_tabs {
  play(() => {
    ann = invited("ann")
    id = lisbon(ann)
    bos = invited("bo").open_tab("/trips/{id}")
    bos.click("Edit Hotel")
    bos.type("Supplier", "Avenida")
    bos.type("Their reference, if any", "AV-7")
    bos.type("Fallback price, each (USD)", "")
    bos.click("The trip can't go without this")
    bos.click("Save")

    tab = ann.open_tab("/trips/{id}")
    expect tab.texts(css(".history p"))[0]
      == "Changed Hotel: supplier from Tivoli to Avenida, reference from none to AV-7, fallback from $725.50 to none, need from essential to optional"
    expect tab.texts(css(".steps li > *")) == [
      "Today to Wed, Mar 3", "Today's price", "$14,910",
      "Thu, Mar 4 to Fri, Mar 5", "Hotel: drops out", "$8,910",
      "Sat, Mar 6 to Tue, Mar 9", "Tram tour: drops out", "$8,000",
      "Wed, Mar 10 onward", "Flights: lost", "Can't be booked",
    ]
  })
}
