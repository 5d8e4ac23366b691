// The rules that keep the agency's settings from changing what a trip costs.
part of state

fn settings_rules(before: State, after: State, edit tx: saved_state.Tx) {
  State { agency, .. } = after

  same_currency = agency.currency == before.agency.currency or before.trips.size() == 0
  kept_same_currency = tx.keeps_rule("the currency is fixed once there's a trip", same_currency)
  proved require kept_same_currency

  // Every price follows from the date, so no setting can bring back a hold or end one early.
  same_date = agency == before.agency
    or before.trips.size() == 0
    or agency.today(tx.now) == before.agency.today(tx.now)
  kept_same_date = tx.keeps_rule("no setting changes today's date once there's a trip", same_date)
  proved require kept_same_date
}
