// Follows the example in README.md, so change the two together.
import test_tabs { css, open_tab }
import server/scenarios { wait }
import ../share/samples { march }
import ./main { play }
import ./scenes { sign_in_by_form }

// The later starts are on December 28 and February 25, so the holds span a new year and a leap day.
test "the README's example goes as it says, whatever the date" with scenarios, test_tabs {
  set_time_limit(2m)
  days_later = each(0, 302, 361)
  play(() => {
    wait(24h * days_later)
    today = march(1).plus_days(days_later) else never
    tab = open_tab("/")
    sign_in_by_form(tab, "admin", "a-password")

    tab.click("New trip")
    tab.type("Group", "Choir")
    tab.type("Destination", "Lisbon")
    tab.type("Departs", "{today.plus_days(60) else never}")
    tab.type("Travelers", "20")
    tab.type("Name", "Maria")
    tab.click("Start the trip")

    for (name, kind, supplier, quantity, days, price, fallback, is_essential) in [
      ("Hotel", "room", "Tivoli", "10", 2, "600", "725.50", true),
      ("Tram tour", "tour", "Carris", "20", 4, "45.50", "", false),
      ("Flights", "flight", "TAP", "20", 8, "400", "", true),
    ] {
      wait(1s)
      tab.click("Add a hold")
      tab.type("What's held", name)
      tab.type("Kind", kind)
      tab.type("Supplier", supplier)
      tab.type("How many", quantity)
      tab.type("Held until the end of", "{today.plus_days(days) else never}")
      tab.type("Held price, each (USD)", price)
      tab.type("Fallback price, each (USD)", fallback)
      if not is_essential { tab.click("The trip can't go without this") }
      tab.click("Save")
    }

    expect tab.texts(css(".stats dd"))[0] == "$14,910"
    for (days, total, why) in [
      ("2", "$14,910", "No extra cost"),
      ("3", "$16,165", "$1,255 more"),
      ("5", "$15,255", "Goes without Tram tour, and pays $1,255 more for the rest"),
      ("9", "Can't be booked", "Loses Flights"),
    ] {
      tab.type("Days until they answer", days)
      expect tab.texts(css(".what-if output > *")) == [total, why]
    }

    tab.click("They accept")
    tab.click("Accept at $14,910")
    expect tab.is_visible("0 of 3 confirmed")
    tab.click("Calls")
    expect tab.count(css(".calls li")) == 0
    tab.click("Suppliers")
    expect tab.texts(css(".to-confirm td:nth-child(2) strong")) == ["Hotel", "Tram tour", "Flights"]
  })
}
