// Logging a call that ends with no decision, and its call-back date.
import tasks
import test_tabs { BrowserTab, css }
import time { Date }
import server/scenarios { TestClient, becomes_true, wait }
import ../share/event { Outcome }
import ../share/samples { march }
import ./history
import ./main { play }
import ./scenes { call_from, invited, lisbon, phone, signed_in, trip_of, trip_with }

with scenarios

test "a customer asks for time, and the agent sees what that would cost" with test_tabs {
  play(() => {
    ann = invited("ann")
    tab = ann.open_tab("/trips/{lisbon(ann)}")
    expect tab.texts(css(".last-call > *")) == ["Not called yet"]
    tab.click("No decision yet")
    tab.type("Call again on", "2027-02-28")
    tab.click("Save the call")
    expect tab.is_visible("That date has already passed.")

    tab.type("Call again on", "2027-03-04")
    expect tab.texts(css(".by-then > *"))
      == ["If they answer on Thu, Mar 4", "$16,165", "$1,255 more"]
    tab.type("Note", "The committee meets on Wednesday")
    tab.click("Save the call")
    expect tab.texts(css(".last-call > *"))
      == ["Still deciding, today", "Call again Thu, Mar 4, but a hold ends first"]
    expect tab.texts(css("blockquote")) == ["The committee meets on Wednesday"]
    expect tab.texts(css(".history p"))[0]
      == "Still deciding, call again on Mar 4: “The committee meets on Wednesday”"
  })
}

test "an unanswered call keeps the date that was promised, which then falls due" with test_tabs {
  play(() => {
    ann = invited("ann")
    id = lisbon(ann)
    phone(ann, id, :deciding, note: "An older note")
    phone(ann, id, :deciding, march(3), "Asking the others")
    tab = ann.open_tab("/trips/{id}")
    tab.click("No decision yet")
    tab.click("No answer")
    tab.click("Save the call")
    expect tab.texts(css(".last-call > *")) == ["No answer, today", "Call again Wed, Mar 3"]
    expect tab.texts(css("blockquote")) == ["Asking the others"]
    tab.close()

    (days, reminder) = each((2, "Call again today"), (3, "A call was due Wed, Mar 3"))
    wait(24h * days)
    expect ann.open_tab("/trips/{id}").texts(css(".last-call > *"))
      == ["No answer, Mon, Mar 1", reminder]
  })
}

// ## A colleague calls while the dialog is open

fn open_call_dialog(person: TestClient, id: Str, is_on_calls: Bool) -> BrowserTab {
  address: Text = if is_on_calls { "/" } else { "/trips/{id}" }
  tab = person.open_tab(address)
  tab.click(if is_on_calls { "Log a call about Choir" } else { "No decision yet" })
  tab
}

// Each call's outcome, call-back date and note, oldest first.
fn calls_logged(person: TestClient, id: Str) -> List<(Outcome, Date?, Text)> {
  person.send(Server.history.of_trip(id)).reversed().filter_map(entry => {
    :called(call, note) = entry.event else return none
    some((call.outcome, call.call_back, "{note}"))
  })
}

test "a call isn't saved over a colleague's newer date until the agent has been told"
    with test_tabs {
  (is_on_calls, is_offline) = (each(true, false), each(true, false))
  play(() => {
    (ann, sue) = (invited("ann"), invited("sue", :supervisor))
    id = lisbon(ann)
    phone(ann, id, :deciding, march(3))
    tab = open_call_dialog(ann, id, is_on_calls)
    tab.type("Note", "Rang twice")
    if is_offline { tab.set_network(:offline) }
    phone(sue, id, :deciding, march(2))
    wait(5s)
    tab.click("No answer")
    tab.click("Save the call")
    tab.set_network(:ok)
    wait(20s)
    expect trip_of(ann, id).last_call?.call_back == march(2)
    expect calls_logged(ann, id).size == 2
    expect tab.has_text(css("dialog [role=alert]"), "It's now Tue, Mar 2.")
    expect (tab.value("Note"), tab.value("Call again on")) == ("Rang twice", "2027-03-02")

    tab.click("Save the call")
    expect calls_logged(ann, id)[2..] == [(:no_answer, some(march(2)), "Rang twice")]
    expect tab.count(css("dialog[open]")) == 0
  })
}

test "a colleague's call that leaves the date as it was stops nothing" with test_tabs {
  is_on_calls = each(true, false)
  play(() => {
    (ann, sue) = (invited("ann"), invited("sue", :supervisor))
    id = lisbon(ann)
    phone(ann, id, :deciding, march(3))
    tab = open_call_dialog(ann, id, is_on_calls)
    tab.type("Note", "Rang twice")
    phone(sue, id, :deciding, march(3))
    wait(5s)
    tab.click("No answer")
    tab.click("Save the call")
    expect calls_logged(ann, id)[2..] == [(:no_answer, some(march(3)), "Rang twice")]
  })
}

test "an agent who is told of a date that was set, moved or cleared can save with their own"
    with test_tabs {
  (was, now, news): (Date?, Date?, Text) = each(
    (none, some(march(1)), "It's now Mon, Mar 1."),
    (some(march(3)), some(march(2)), "It's now Tue, Mar 2."),
    (some(march(3)), none, "The call-back date has been cleared"),
  )
  types_own = each(true, false)
  play(() => {
    (ann, sue) = (invited("ann"), invited("sue", :supervisor))
    id = lisbon(ann)
    phone(ann, id, :deciding, was)
    tab = open_call_dialog(ann, id, true)
    if types_own { tab.type("Call again on", "2027-03-05") }
    phone(sue, id, :deciding, now)
    wait(5s)
    tab.double_click("Save the call")
    expect calls_logged(ann, id).size == 2 and tab.has_text(css("dialog"), news)
    wait(1s)
    tab.click("Save the call")
    expect calls_logged(ann, id)[2..]
      == [(:deciding, if types_own { some(march(5)) } else { now }, "")]
  })
}

test "a date that moves again stops the call again, even if the call was already on its way"
    with test_tabs {
  play(() => {
    (ann, sue) = (invited("ann"), invited("sue", :supervisor))
    id = lisbon(ann)
    tab = open_call_dialog(ann, id, false)
    for (day, news) in [(2, "It's now Tue, Mar 2."), (4, "It's now Thu, Mar 4.")] {
      tab.set_network(:late_request(5s), only: "/_calls/answers/log_call")
      tab.click("Save the call")
      phone(sue, id, :no_answer, march(day))
      wait(10s)
      expect tab.has_text(css("dialog"), news)
    }

    tab.click("Save the call")
    expect calls_logged(ann, id).map(call => call.1)
      == [some(march(2)), some(march(4)), some(march(4))]
  })
}

test "a call whose reply is lost isn't stopped by its own date, and is saved once" with test_tabs {
  play(() => {
    ann = invited("ann")
    id = lisbon(ann)
    tab = open_call_dialog(ann, id, true)
    tab.type("Call again on", "2027-03-02")
    tab.set_network(:lost_reply(1), only: "/_calls/answers/log_call")
    tab.click("Save the call")
    expect becomes_true(45s, () => tab.count(css("dialog[open]")) == 0)
    expect calls_logged(ann, id) == [(:deciding, some(march(2)), "")]
  })
}

test "the dialog names a call-back that has fallen due, since the call replaces it" with test_tabs {
  play(() => {
    ann = invited("ann")
    id = lisbon(ann)
    phone(ann, id, :deciding, march(1))
    tab = open_call_dialog(ann, id, true)
    expect tab.value("Call again on") == ""
    expect tab.is_visible("This replaces the call-back on Mon, Mar 1.")
  })
}

test "of two calls with different dates that are sent at once, just one is saved" {
  play(() => {
    people = [invited("ann"), signed_in("admin")]
    id = trip_with(people[0], [])
    seen = trip_of(people[0], id)
    statuses = simulate(only: [], () => tasks.map_index(2, i => {
      people[i].post_call(call_from(seen, :deciding, march(2 + i))).status()
    }))

    winner = statuses.find(200) else panic("neither was saved")
    expect calls_logged(people[0], id) == [(:deciding, some(march(2 + winner)), "")]
  })
}
