import test_tabs { BrowserTab, css }
import server/scenarios { wait }
import ./main { play }
import ./scenes { acceptance, choir, invited, lisbon, offer_of, set_up_agency, signed_in, trip_of }
import ./trips

with scenarios

test "an admin chooses the time zone and the currency" with test_tabs {
  play(() => {
    admin = signed_in("admin")
    tab = admin.open_tab("/agency")
    tab.type("Time zone", "new york")
    tab.click(css("[role=option]", text: "America/New York"))
    tab.type("Currency", "cad")
    tab.click("Save")
    saved = admin.send(Server.agency.setup()).settings
    expect saved == Settings { time_zone: "America/New_York", currency: :cad }
  })
}

test "a supervisor can't change the settings, and a made-up time zone is refused" {
  play(() => {
    expect set_up_agency(invited("sue", :supervisor), "Asia/Tokyo") fails e and e.kind is :forbidden
    expect set_up_agency(signed_in("admin"), "Mars/Olympus") fails e
      and e.message == "Choose a time zone from the list."
  })
}

test "once there's a trip, the time zone can change but the currency can't" with test_tabs {
  play(() => {
    admin = signed_in("admin")
    _ = invited("ann").send(Server.trips.start(choir()))
    expect admin.open_tab("/agency").is_disabled("Currency")
    expect set_up_agency(admin, "Europe/Paris", :eur) fails e
      and e.message.contains("already priced")
    set_up_agency(admin, "Europe/Paris")
  })
}

test "a zone where it's still yesterday is refused, so an expired hold stays expired"
    with test_tabs {
  play(() => {
    (admin, ann) = (signed_in("admin"), invited("ann"))
    id = lisbon(ann)
    at_held_price = acceptance(ann, id)
    wait(65h)  // It's 02:00 on March 4 in UTC.
    tab = admin.open_tab("/agency")
    tab.type("Time zone", "new york")
    tab.click(css("[role=option]", text: "America/New York"))
    tab.click("Save")
    expect offer_of(ann, id).total == 16_165
    expect ann.send(at_held_price) fails e and e.message.starts_with("The total has changed")
    expect admin.send(Server.agency.setup()).settings.time_zone is none
    expect tab.texts(css(".field-error")) == [
      "It's March 3 in that time zone, but March 4 at the agency. Try again when the dates agree.",
    ]

    wait(3h + 30m)
    tab.click("Save")
    expect admin.send(Server.agency.setup()).settings.time_zone == "America/New_York"
    expect offer_of(ann, id).total == 16_165
  })
}

test "a zone where it's already tomorrow is refused, unless there's no trip yet" {
  has_trip = each(true, false)
  play(() => {
    admin = signed_in("admin")
    trip_id = if has_trip { some(lisbon(admin)) } else { none }
    wait(59h)  // It's 20:00 on March 3 in UTC.
    if trip_id is some(id) {
      expect set_up_agency(admin, "Asia/Tokyo") fails e
        and e.field == "time_zone"
        and e.message.starts_with("It's March 4 in that time zone, but March 3 at the agency.")
      expect offer_of(admin, id).total == 14_910
    } else {
      set_up_agency(admin, "Asia/Tokyo")
      expect admin.send(Server.agency.setup()).settings.time_zone == "Asia/Tokyo"
    }
  })
}

fn choose_lisbon(tab: BrowserTab) {
  tab.type("Time zone", "lisbon")
  tab.click(css("[role=option]", text: "Europe/Lisbon"))
}

test "a currency that's chosen too late is put back, and the zone can still be saved"
    with test_tabs {
  is_on_its_way = each(false, true)
  play(() => {
    (admin, ann) = (signed_in("admin"), invited("ann"))
    tab = admin.open_tab("/agency")
    choose_lisbon(tab)
    tab.type("Currency", "eur")
    if is_on_its_way {
      tab.set_network(:late_request(5s))
      tab.click("Save")
    }

    _ = ann.send(Server.trips.start(choir()))
    tab.set_network(:ok)
    wait(20s)
    expect admin.send(Server.agency.setup()).settings
      == Settings { time_zone: none, currency: :usd }
    expect tab.is_disabled("Currency") and tab.value("Currency") == "usd"
    expect tab.texts(css(".too-late"))
      == ["Euro came too late. A trip has been started, so the currency is fixed as US dollar."]
    expect tab.screen().contains("Trips are already priced in USD") == is_on_its_way

    tab.click("Save")
    expect admin.send(Server.agency.setup()).settings
      == Settings { time_zone: "Europe/Lisbon", currency: :usd }
  })
}

// What can happen while an admin has Agency open.
type Happening = choose(Currency) | save | other_admin_saves(Currency) | reload | go_offline

test "whatever happens before the first trip, the locked currency is the trip's, and Save works"
    with test_tabs {
  set_time_limit(5m)
  choices: List<Happening> = [:choose(:eur), :save, :other_admin_saves(:gbp), :reload, :go_offline]
  steps = [choices[each(0..5)], choices[each(0..5)], choices[each(0..5)]]
  play(() => {
    (admin, other) = (signed_in("admin"), invited("al", :admin))
    tab = admin.open_tab("/agency")
    choose_lisbon(tab)
    var is_offline = false
    for step in steps {
      match step {
        :choose(currency) => tab.type("Currency", currency.name)
        :save => if not is_offline { tab.click("Save") }
        :other_admin_saves(currency) => set_up_agency(other, "Europe/Lisbon", currency)
        :reload => if not is_offline { tab.reload() }
        :go_offline => {
          tab.set_network(:offline)
          is_offline = true
        }
      }

      wait(2s)
    }

    priced_in = trip_of(other, other.send(Server.trips.start(choir()))).currency
    tab.set_network(:ok)
    wait(1m)
    expect tab.is_disabled("Currency") and tab.value("Currency") == priced_in.name

    // Nobody is told of a currency that they didn't choose, or of one that they got.
    notices = tab.texts(css(".too-late"))
    expect notices.all(it => it.starts_with("Euro came too late."))
    if not steps.has(:choose(:eur)) or priced_in is :eur { expect notices.is_empty() }
    if steps[2] == :choose(:eur) and priced_in is not :eur { expect notices.size == 1 }

    // The first press may only point out what the other admin has saved.
    choose_lisbon(tab)
    for _ in 0..2 {
      tab.click("Save")
      wait(2s)
    }

    expect tab.is_visible("The agency's settings are saved.")
    expect admin.send(Server.agency.setup()).settings
      == Settings { time_zone: "Europe/Lisbon", currency: priced_in }
    expect tab.value("Currency") == priced_in.name
  })
}
