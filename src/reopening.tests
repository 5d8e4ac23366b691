// Taking back a customer's answer.
import test_tabs { css }
import server/scenarios { TestClient, wait }
import ./answers
import ./history
import ./main { play }
import ./scenes {
  acceptance, accepted_total, hand_over, id_of, invited, lisbon, reopen_trip, reopening, signed_in,
  trip_of,
}

with scenarios

test "an agent can reopen a declined trip, but only a supervisor can take back an acceptance" {
  play(() => {
    (ann, sue) = (invited("ann"), invited("sue", :supervisor))
    id = lisbon(ann)
    ann.send(Server.answers.decline(id, "Too dear"))
    declined = trip_of(sue, id)
    reopen_trip(ann, id)
    ann.send(acceptance(ann, id))
    expect reopen_trip(ann, id) fails e
      and e.message == "Only a supervisor can take back an acceptance."
    expect sue.send(reopening(declined)) fails e and e.code == "changed_elsewhere"
    reopen_trip(sue, id)
    expect trip_of(ann, id).status is :open
  })
}

test "a declined trip is reopened from its page" with test_tabs {
  play(() => {
    ann = invited("ann")
    tab = ann.open_tab("/trips/{lisbon(ann)}")
    tab.click("They decline")
    tab.type("Why, if they said", "Going to Porto")
    tab.click("Save as declined")
    expect tab.is_visible("Declined on Mon, Mar 1") and tab.is_visible("Declined: “Going to Porto”")
    tab.click("Reopen the trip")
    tab.click("Reopen")
    expect tab.is_enabled("They accept")
  })
}

// ## A Reopen that's late

fn give_answer(person: TestClient, id: Str, is_yes: Bool) {
  person.send(if is_yes { acceptance(person, id) } else { Server.answers.decline(id, "") })
}

fn times_reopened(person: TestClient, id: Str) -> Int {
  person.send(Server.history.of_trip(id)).count(entry => entry.event is :reopened)
}

test "a late Reopen doesn't take back a newer answer that looks the same" with test_tabs {
  is_yes = each(true, false)
  play(() => {
    (ann, sue, admin) = (invited("ann"), invited("sue", :supervisor), signed_in("admin"))
    id = lisbon(ann)
    give_answer(ann, id, is_yes)
    first = trip_of(ann, id).status
    tab = sue.open_tab("/trips/{id}")
    tab.click("Reopen the trip")
    tab.set_network(:late_request(5s), only: "/_calls/answers/reopen")
    tab.click("Reopen")
    reopen_trip(admin, id)
    give_answer(ann, id, is_yes)
    wait(6s)
    expect trip_of(ann, id).status == first
    expect times_reopened(ann, id) == 1
    expect tab.screen().contains("wasn't reopened")
  })
}

test "a late Reopen goes through if the trip has only been reassigned" with test_tabs {
  play(() => {
    (ann, sue, _) = (invited("ann"), invited("sue", :supervisor), invited("bo"))
    id = lisbon(ann)
    ann.send(acceptance(ann, id))
    tab = sue.open_tab("/trips/{id}")
    tab.click("Reopen the trip")
    tab.set_network(:late_request(5s), only: "/_calls/answers/reopen")
    tab.click("Reopen")
    hand_over(signed_in("admin"), id, id_of("bo"))
    expect accepted_total(sue, id) == some(14_910)
    wait(6s)
    expect trip_of(sue, id).status is :open
  })
}

test "a Reopen that's still being confirmed doesn't take back a newer answer" with test_tabs {
  (is_yes, pause) = (each(true, false), each(0s, 5s))
  play(() => {
    (ann, sue, admin) = (invited("ann"), invited("sue", :supervisor), signed_in("admin"))
    id = lisbon(ann)
    give_answer(ann, id, is_yes)
    tab = sue.open_tab("/trips/{id}")
    tab.click("Reopen the trip")
    reopen_trip(admin, id)
    wait(pause)
    give_answer(ann, id, is_yes)
    wait(5s)

    // The question goes away if her page saw the trip while it was open.
    if pause > 0s { expect tab.count(css("dialog[open]")) == 0 } else { tab.click("Reopen") }
    expect times_reopened(ann, id) == 1
  })
}
