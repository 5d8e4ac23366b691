// The rules on who may change what. They don't ask access.stet, so that they can catch its
// mistakes.
part of state

fn role_rules(before: State, after: State, edit tx: saved_state.Tx) {
  State { agency, names, trips, customers, .. } = after
  is_supervisor = tx.role >= Role.supervisor.rank()

  by_its_agent = trips.all_changes(before.trips, (_, was, now) => is_open_to(tx.user_id, was, now))
    and customers.all_changes(before.customers, (id, _, _) => trips.get(id)?.agent_id == tx.user_id)
  kept_by_its_agent = tx.keeps_rule(
    "only its agent or a supervisor handles a trip's customer",
    is_supervisor or by_its_agent,
  )
  proved require kept_by_its_agent

  same_agent = trips.all_changes(before.trips, (_, was, now) => {
    now?.agent_id == (was?.agent_id else tx.user_id)
  })

  kept_same_agent = tx.keeps_rule("only a supervisor reassigns a trip", is_supervisor or same_agent)
  proved require kept_same_agent

  stays_accepted = trips.all_changes(before.trips, (_, was, now) => {
    was?.status is not some(:accepted(_, _)) or now?.status == was?.status
  })

  kept_stays_accepted =
    tx.keeps_rule("only a supervisor takes back an acceptance", is_supervisor or stays_accepted)
  proved require kept_stays_accepted

  set_by_admin = agency == before.agency or tx.role >= Role.admin.rank()
  kept_set_by_admin = tx.keeps_rule("only an admin changes the agency's settings", set_by_admin)
  proved require kept_set_by_admin

  own_name = names.all_changes(before.names, (member_id, _, _) => member_id == tx.user_id)
  kept_own_name =
    tx.keeps_rule("only a supervisor can set someone else's name", is_supervisor or own_name)
  proved require kept_own_name
}

// On someone else's trip, an agent may change only the holds, and only while it's open.
fn is_open_to(agent_id: Str, was: Trip?, now: Trip?) -> Bool {
  (some(before), some(after)) = (was, now) else return true
  before.agent_id == agent_id
    or after == before
    or (before.status is :open and after == Trip { ..before, holds: after.holds })
}
