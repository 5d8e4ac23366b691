import test_tabs { css }
import server/scenarios { TestClient }
import ./account { joined, signed_in }
import ./main { play }
import ./people { invited }
import ./trips { choir }

with scenarios

pub fn set_up_agency(person: TestClient, time_zone: Text, currency: Currency = :usd) {
  was = signed_in("admin").send(Server.agency.setup()).settings
  _ = person.send(Server.agency.save(Edit.of(was, Settings { time_zone, currency })))
}

test "an admin chooses the time zone and the currency" with test_tabs {
  play(() => {
    admin = signed_in("admin")
    tab = admin.open_tab("/agency")
    tab.type("Time zone", "new york")
    tab.click(css("[role=option]", text: "America/New York"))
    tab.type("Currency", "cad")
    tab.click("Save")
    saved = admin.send(Server.agency.setup()).settings
    expect saved == Settings { time_zone: "America/New_York", currency: :cad }
  })
}

test "a supervisor can't change the settings, and a made-up time zone is refused" {
  play(() => {
    expect set_up_agency(invited("sue", :supervisor).0, "Asia/Tokyo") fails e
      and e.kind is :forbidden
    expect set_up_agency(signed_in("admin"), "Mars/Olympus") fails e
      and e.message == "Choose a time zone from the list."
  })
}

test "once there's a trip, the time zone can change but the currency can't" with test_tabs {
  play(() => {
    admin = signed_in("admin")
    _ = joined("ann").send(Server.trips.start(choir()))
    expect admin.open_tab("/agency").is_disabled("Currency")
    expect set_up_agency(admin, "Europe/Paris", :eur) fails e
      and e.message.contains("already priced")
    set_up_agency(admin, "Europe/Paris")
  })
}
