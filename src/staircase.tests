// What a trip's page says of its price: today's figures, the staircase and the cost of waiting.
import test_tabs { css }
import server/scenarios { becomes_true, wait }
import ../share/hold { Terms }
import ../share/samples { date, flights, hotel, march }
import ./main { play }
import ./scenes { invited, lisbon, trip_with }

with scenarios, test_tabs

test "a trip's page shows today's total, its deadline and each step after that" {
  play(() => {
    ann = invited("ann")
    tab = ann.open_tab("/trips/{lisbon(ann)}")
    expect tab.texts(css(".stats dd"))
      == ["$14,910", "$745.50 a traveler", "Wed, Mar 3", "Ends in 2 days", "$16,165", "$1,255 more"]
    expect tab.texts(css(".steps .when")) == [
      "Today to Wed, Mar 3",
      "Thu, Mar 4 to Fri, Mar 5",
      "Sat, Mar 6 to Tue, Mar 9",
      "Wed, Mar 10 onward",
    ]
    expect tab.texts(css(".steps .why"))
      == ["Today's price", "Hotel: $1,255 more", "Tram tour: drops out", "Flights: lost"]
    expect tab.texts(css(".steps strong")) == ["$14,910", "$16,165", "$15,255", "Can't be booked"]
  })
}

test "each step is drawn as wide as its days, and as high as its total" {
  play(() => {
    ann = invited("ann")
    tab = ann.open_tab("/trips/{lisbon(ann)}")
    expect tab.texts(css(".step .price")) == ["$14,910", "$16,165", "$15,255", "Can't be booked"]
    expect tab.texts(css(".axis span"))
      == ["Today", "Mar 3", "Mar 5", "Mar 7", "Mar 9", "Mar 11", "Mar 13"]

    (frame, steps) = (tab.bounding_box(css(".staircase")), tab.bounding_boxes(css(".step")))
    expect steps.map(step => (14.0 * step.width / frame.width).round()) == [3.0, 2.0, 4.0, 5.0]

    // The third step is 345 above the first, and the second is 1,255 above it.
    share = (steps[2].height - steps[0].height) / (steps[1].height - steps[0].height)
    expect steps[1].height > steps[0].height and (share - 345.0 / 1_255.0).abs() < 0.01

    // Only the part that's over today's price is yellow.
    for i, extra in tab.bounding_boxes(
      css(".step:nth-child(2) .extra, .step:nth-child(3) .extra")
    ) {
      expect (extra.height - (steps[i + 1].height - steps[0].height)).abs() < 3.0
    }

    tab.type("Days until they answer", "6")
    marker = tab.bounding_box(css(".marker"))
    expect (14.0 * (marker.x - frame.x) / frame.width).floor() == 6.0
  })
}

test "the slider says what answering on a later day would cost" {
  play(() => {
    ann = invited("ann")
    tab = ann.open_tab("/trips/{lisbon(ann)}")
    for (days, day, total, cost) in [
      ("2", "Wed, Mar 3", "$14,910", "No extra cost"),
      ("3", "Thu, Mar 4", "$16,165", "$1,255 more"),
      ("8", "Tue, Mar 9", "$15,255", "Goes without Tram tour, and pays $1,255 more for the rest"),
      ("9", "Wed, Mar 10", "Can't be booked", "Loses Flights"),
    ] {
      tab.type("Days until they answer", days)
      expect tab.has_text(css(".what-if label"), day)
      expect tab.texts(css(".what-if output > *")) == [total, cost]
    }
  })
}

test "a fallback may be lower or the same, and a traveler's share is rounded to the nearest cent" {
  play(() => {
    ann = invited("ann")
    id = trip_with(ann, [
      Terms { ..hotel(), price: 600.01, fallback: 550 },
      Terms { ..flights(), fallback: 400 },
    ])
    tab = ann.open_tab("/trips/{id}")
    expect tab.texts(css(".stats dd"))[..2] == ["$14,000.10", "$700.01 a traveler"]
    expect tab.texts(css(".steps .why"))
      == ["Today's price", "Hotel: $500.10 less", "Flights: same price"]
  })
}

test "a trip that has lost an essential piece says which, and shows no price" {
  play(() => {
    ann = invited("ann")
    id = lisbon(ann)
    wait(24h * 9)
    tab = ann.open_tab("/trips/{id}")
    expect tab.is_visible("Flights expired with no fallback price.")
    expect tab.count(css(".stats, .staircase")) == 0
  })
}

test "the staircase can be copied into a message for the customer" {
  play(() => {
    ann = invited("ann")
    tab = ann.open_tab("/trips/{lisbon(ann)}")
    tab.click("Copy for the customer")
    expect tab.copied() == """
      Choir: Lisbon, Jun 10, 2027, for 20 travelers

      Answer by Wed, Mar 3: $14,910
      From Thu, Mar 4: $16,165. $1,255 more.
      From Sat, Mar 6: $15,255. Goes without Tram tour, and pays $1,255 more for the rest.
      From Wed, Mar 10: Can't be booked. Loses Flights.
      """
  })
}

test "a trip is drawn on its day of departure, and can't be booked once that's over" {
  play(() => {
    ann = invited("ann")
    id = trip_with(ann, [hotel()], departs: march(1))
    wait(14h + 59m + 50s)
    tab = ann.open_tab("/trips/{id}")
    expect tab.texts(css(".steps li > *")) == ["Today", "Today's price", "$6,000"]
    expect tab.texts(css(".stats dd"))[2..]
      == ["Mon, Mar 1", "Ends today", "Can't be booked", "That's after the departure date"]
    expect becomes_true(20s, () => tab.is_visible("Its departure date has passed."))
    expect tab.is_disabled("They accept")
  })
}

test "an expiry that's years away is listed, and the drawing stops after three months" {
  play(() => {
    ann = invited("ann")
    pieces = [
      Terms { ..hotel(), held_until: date("2030-01-01") },
      Terms { ..flights(), held_until: date("9999-12-31") },
    ]
    id = trip_with(ann, pieces, departs: date("9999-12-31"))
    tab = ann.open_tab("/trips/{id}")
    expect tab.texts(css(".steps .when")) == ["Today to Jan 1, 2030", "Jan 2, 2030 onward"]
    expect tab.attribute("Days until they answer", "max") == "90"
    expect tab.count(css(".step")) == 1
  })
}
