import calls { Edit }
import tasks
import test_tabs { css }
import server/scenarios { anonymous, checkpoint }
import ./account
import ./main { play }
import ./reset
import ./scenes { id_of, invited, mailed_code, signed_in }

test "an admin invites a supervisor, demotes them, and disables them" with scenarios, test_tabs {
  play(() => {
    (office, since) = (signed_in("admin").open_tab("/account"), checkpoint())
    office.click("People")
    office.type("Their name", "ann")
    office.type("Their email", "ann@example.com")
    office.type("Their role", "supervisor")
    office.click("Invite")
    anonymous().send(Server.reset.set_password(mailed_code("ann", since), "a-password"))

    ann = signed_in("ann")
    expect ann.send(Server.people.list()).size == 2
    office.click("Make ann@example.com agent")
    expect ann.send(Server.people.list()) fails e and e.kind is :forbidden
    office.click("Disable ann@example.com")
    expect ann.send(Server.people.list()) fails e and e.kind is :signed_out
  })
}

test "a supervisor can't give a role, or change their equals or an admin" with scenarios {
  play(() => {
    (ann, _) = (invited("ann", :supervisor), invited("bo", :supervisor))
    inviting = Server.people.invite("cy", "cy@example.com", :supervisor)
    expect ann.send(inviting) fails e and e.kind is :forbidden
    for person in ann.send(Server.people.list()) {
      expect ann.send(Server.people.set_disabled(person.id, true)) fails e and e.kind is :forbidden
    }
  })
}

test "an admin can disable another, even the first, but not themselves" with scenarios {
  play(() => {
    (ann, first) = (invited("ann", :admin), signed_in("admin"))
    ann_id = id_of("ann")
    ann.send(Server.people.set_disabled(id_of("admin"), true))
    expect first.send(Server.people.list()) fails e and e.kind is :signed_out
    expect ann.send(Server.people.set_disabled(ann_id, true)) fails e and e.kind is :forbidden
  })
}

test "a name that's taken is refused, but its owner can retype it" with scenarios {
  play(() => {
    (admin, ann) = (signed_in("admin"), invited("ann"))
    expect admin.send(Server.people.invite("Ann", "other@example.com", :agent)) fails e
      and e.message.starts_with("Someone else has that name.")
    expect admin.send(Server.people.list()).size == 2
    expect ann.send(Server.account.rename(Edit.of("ann", "admin"))) fails e
      and e.message.starts_with("Someone else has that name.")

    expect ann.send(Server.account.rename(Edit.of("ann", "Ann"))) == "Ann"
    for _ in 0..2 {
      admin.send(Server.people.invite("Cy", "cy@example.com", :agent))
    }
  })
}

test "an invitation keeps its name from others until it's deleted" with scenarios, test_tabs {
  play(() => {
    (bo, sue) = (invited("bo"), invited("sue", :supervisor))
    sue.send(Server.people.invite("Dee", "dee@example.com", :agent))
    (bos, sues) = (bo.open_tab("/account"), sue.open_tab("/people"))
    bos.type("Your name", "dee")
    bos.click("Change name")
    expect bos.screen().contains("Someone else has that name.")

    expect sues.has_text(css(".people"), "Dee")
    sues.click("Delete dee@example.com")
    expect not sues.has_text(css(".people"), "Dee")
    bos.click("Change name")
    expect bo.send(Server.account.my_name()) == "dee"
  })
}

test "of two people who take a name at once, just one gets it" with scenarios {
  play(() => {
    agents = [invited("ann"), invited("bo")]
    renames = [Edit<UserName>.of("ann", "Lee"), Edit<UserName>.of("bo", "Lee")]
    statuses = simulate(only: [], () => tasks.map_index(2, i => {
      agents[i].post_call(Server.account.rename(renames[i])).status()
    }))

    expect statuses.count(status => status == 200) == 1 and statuses.all(status => status < 500)
  })
}

test "an admin who is added later gets a name of their own" {
  var db = State {}
  for id in ["1", "2", "3"] { user_names.set_name(edit db, id, admin_name(db)) }
  expect db.names.all().values() == ["Admin", "Admin 2", "Admin 3"]
}

test "an invisible character doesn't let an agent take a colleague's name"
    with scenarios, test_tabs {
  name: Text = each("ann\u{fff9}", "ann\u{2800}", "ann\u{1}", "\u{202e}nna")
  play(() => {
    (_, bo) = (invited("ann"), invited("bo"))
    tab = bo.open_tab("/account")
    tab.type("Your name", name)
    tab.click("Change name")
    expect bo.send(Server.account.my_name()) == "bo"
    expect tab.count(css("form [role=alert]")) == 1
  })
}

test "nobody is invited under such a name either" with scenarios {
  name: UserName = each("ann\u{fff9}", "ann\u{2800}", "Cy\u{1}", "\u{202e}nna", "\u{2800}")
  play(() => {
    (admin, _) = (signed_in("admin"), invited("ann"))
    expect admin.send(Server.people.invite(name, "cy@example.com", :agent)) fails e
      and e.kind is :invalid
    expect admin.send(Server.people.list()).size == 2
  })
}

test "an ordinary name in any alphabet is saved as it was typed" with scenarios {
  // The last three have a non-joiner, a variation selector and a mark that came with a paste.
  name: UserName =
    each("Zoë O'Neil-Lee", "山田 太郎", "ليلى", "علی\u{200c}رضا", "葛\u{e0100}城", "ليلى\u{200f}")
  play(() => {
    bo = invited("bo")
    _ = bo.send(Server.account.rename(Edit.of("bo", name)))
    expect bo.send(Server.account.my_name()) == name
  })
}
