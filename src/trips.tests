import test_tabs { css }
import time
import server/scenarios { anonymous }
import ./account { joined }
import ./main { play }

pub fn date(text: Str) -> time.Date { time.Date.parse(text) else panic("that isn't a date") }

pub fn choir() -> Plan {
  Plan { group: "Choir", destination: "Lisbon", departs: date("2027-06-10"), travelers: 20 }
}

test "a new trip is listed for everyone at the agency, and for nobody else"
    with scenarios, test_tabs {
  play(() => {
    _ = joined("ann").send(Server.trips.start(choir()))
    tab = joined("bo").open_tab("/")
    expect tab.texts(css("tbody td")) == ["Choir", "Lisbon", "Jun 10, 2027", "ann"]
    expect anonymous().send(Server.trips.list()) fails e and e.kind is :signed_out
  })
}
