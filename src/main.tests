// Starting the server, and what has to be true of every screen.
import test_tabs { css }
import server/scenarios { anonymous, wait }
import ../share/hold { Terms }
import ../share/plan { Name }
import ../share/samples { flights, hotel }
import ./answers
import ./call_list
import ./scenes {
  acceptance, accepted_lisbon, confirm_piece, declined_lisbon, hand_over, id_of, invited, lisbon,
  release_piece, reopen_trip, signed_in, trip_with,
}

// Starts the server, with an admin who is `signed_in("admin")`, and runs a scene. It's here and not
// in scenes.tests, since this is where `stet eval` looks for it.
pub fn play(scene: fn()) {
  settings: [Str] = [
    "ADMIN_EMAIL=admin@example.com",
    "ADMIN_PASSWORD=a-password",
    "SMTP={scenarios.mail_relay_address("smtp")}",
    "MAIL_FROM=app@example.com",
    "SITE_URL=https://app.example",
  ]

  scenarios.run(main, settings: settings, scene)
}

test "the server starts with no settings and no data, and lets nobody in" with scenarios {
  scenarios.run(main, settings: [], () => {
    expect anonymous().get("/").status() == 200
    expect anonymous().send(Server.call_list.calls(true)) fails e and e.kind is :signed_out
  })
}

test "no screen breaks, whatever a supervisor presses" with scenarios, test_tabs {
  set_time_limit(5m)
  play(() => {
    id = lisbon(invited("ann"))
    address: Text = each("/?everyone=true", "/trips", "/trips/{id}", "/at-risk?days=14")
    signed_in("admin").open_tab(address).run_random_steps(40)
  })
}

test "no screen about suppliers breaks, whatever a supervisor presses" with scenarios, test_tabs {
  set_time_limit(5m)
  play(() => {
    ann = invited("ann")
    (yes, no) = (accepted_lisbon(ann), declined_lisbon(ann))
    confirm_piece(ann, yes, "Hotel", 600)
    release_piece(ann, no, "Hotel")
    address: Text = each("/suppliers?everyone=true", "/trips/{yes}", "/trips/{no}")
    signed_in("admin").open_tab(address).run_random_steps(40)
  })
}

test "Suppliers and its dialogs fit a phone" with scenarios, test_tabs {
  set_time_limit(2m)
  play(() => {
    admin = signed_in("admin")
    name: Name = "Donaudampfschifffahrtsgesellschaftskapitänsausflug"
    dear = Terms { ..flights(), name, supplier: name, reference: name, quantity: 400 }
    ids = List.filled_by(4, _ => trip_with(admin, [dear], name))
    for id in ids[..2] { admin.send(acceptance(admin, id)) }
    confirm_piece(admin, ids[1], name, 400)
    reopen_trip(admin, ids[1])
    for id in ids[1..] { admin.send(Server.answers.decline(id, "")) }
    release_piece(admin, ids[3], name)
    reopen_trip(admin, ids[3])

    tab = admin.open_tab("/")
    tab.resize(360, 740)
    buttons: List<(Text, Text)> = [
      ("/suppliers", "Confirm {name} for {name}"),
      ("/suppliers", "Take back {name} for {name}"),
      ("/suppliers", "Release {name} for {name}"),
      ("/trips/{ids[0]}", "Confirm {name}"),
      ("/trips/{ids[3]}", "Held again: {name}"),
    ]
    for (address, button) in buttons {
      tab.visit(address)
      expect not tab.overflows_horizontally(css("html"))
      tab.click(button)
      expect not tab.overflows_horizontally(css("dialog[open]"))
      tab.click("Cancel")
    }
  })
}

test "every screen fits a phone" with scenarios, test_tabs {
  set_time_limit(2m)
  play(() => {
    admin = signed_in("admin")
    long_name: Name = "The Northumberland and Durham Amateur Philharmonic Society"
    dear = Terms { ..flights(), name: long_name, quantity: 400, price: 2_345.67 }
    id = trip_with(admin, [dear, hotel()], long_name)
    tab = admin.open_tab("/")
    tab.resize(360, 740)
    for address in ["/", "/trips", "/trips/{id}", "/new-trip", "/at-risk?days=14", "/people"] {
      tab.visit(address)
      expect not tab.overflows_horizontally(css("html"))
    }
  })
}

test "no dialog opens by itself when a trip goes away and comes back" with scenarios, test_tabs {
  (is_on_calls, button) = each(
    (true, "Log a call about Choir"),
    (false, "Edit details"),
    (false, "They accept"),
    (false, "No decision yet"),
    (false, "They decline"),
    (false, "Add a hold"),
    (false, "Edit Hotel"),
  )
  is_reassigned = each(false, true)
  play(() => {
    (ann, sue) = (invited("ann"), invited("sue", :supervisor))
    id = lisbon(ann)
    address: Text = if is_on_calls { "/" } else { "/trips/{id}" }
    tab = ann.open_tab(address)
    tab.click(button)
    expect tab.count(css("dialog[open]")) == 1

    if is_reassigned {
      hand_over(sue, id, id_of("sue"))
    } else {
      sue.send(Server.answers.decline(id, ""))
    }

    wait(5s)
    while_away = tab.count(css("dialog[open]"))
    if is_reassigned { hand_over(sue, id, id_of("ann")) } else { reopen_trip(sue, id) }
    wait(5s)
    expect tab.count(css("dialog[open]")) == while_away
  })
}

test "no screen has a tooltip on something that a keyboard can't reach" with scenarios, test_tabs {
  play(() => {
    admin = signed_in("admin")
    id = lisbon(admin)
    tab = admin.open_tab("/account")
    for address in [
      "/",
      "/trips",
      "/trips/{id}",
      "/new-trip",
      "/suppliers",
      "/at-risk?days=14",
      "/people",
      "/agency",
    ] {
      tab.visit(address)
      expect tab.texts(css("[title]:not(a):not(button)")) == []
    }
  })
}
