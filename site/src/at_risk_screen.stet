// A supervisor's view of the trips that are about to lose an essential piece.
import avatar { Avatar }
import locale
import router
import extra/data_table
import ../../src/supervision { Colleague, Risk }
import ./last_call { LastCall }
import ./layout { Shell }
import ./outlook
import ./reassign { ReassignButton }
import ./words

view AtRiskScreen(days: Int = 3) at "/at-risk" in Shell {
  live risks = await Server.supervision.at_risk(days)
  live team = await Server.supervision.team()
  live columns = [
    data_table.column("trip.plan.group", "Trip", cell_class: "wrap"),
    data_table.column("pieces", "Would lose", cell_class: "wrap", has_data: false),
    data_table.column("last_day", "Held until"),
    data_table.column("total", "Total today", numeric: true, has_data: false),
    data_table.column("trip.agent", "Agent"),
    data_table.column("last_call", "Last call", cell_class: "wrap", has_data: false),
    data_table.actions_column("Reassign", width: 128),
  ]
  live table = data_table.table(@risks, risk => risk.trip.id, @columns)

  <title>"At risk"</title>
  <header>
    <hgroup>
      <h1>"At risk"</h1>
      <p>"Each of these needs a piece whose hold is ending with no fallback price."</p>
    </hgroup>
    <div class="segmented" role="group" aria-label="How far ahead">
      for choice in [3, 7, 14] {
        <button aria-pressed={days == choice} on.click={router.replace("/at-risk?days={choice}")}>
          "{choice} days"
        </button>
      }
    </div>
  </header>
  <data_table.Table
    table={@table}
    label="Trips at risk"
    empty="No trip loses an essential piece in the next {days} days."
  >
    view cell(risk, field) { <RiskCell risk={risk} field={field}/> }
  </data_table.Table>
  if @table.page_count > 1 { <data_table.Footer table={@table}/> }
  <section>
    <h2>"Who has room"</h2>
    <ul class="team">
      for colleague in @team {
        <TeamCard
          colleague={colleague}
          at_risk={@risks.count(it => it.trip.agent_id == colleague.id)}
        />
      }
    </ul>
  </section>
}

view RiskCell(risk: Risk, field: Str) {
  live trip = risk.trip

  match field {
    "trip.plan.group" => <div class="lines">
      <a class="title" href="/trips/{@trip.id}">{@trip.plan.group}</a>
      <small>{@trip.plan.destination}</small>
      if @trip.status is :accepted(_, _) { <span class="badge success">"Accepted"</span> }
    </div>
    "pieces" => "{locale.list(risk.pieces)}"
    "last_day" => <div class="lines">
      {words.day(risk.last_day, @trip.today)}
      <small class.danger={risk.last_day <= @trip.today}>
        if risk.is_lost { "Already lost" } else { "{words.countdown(risk.last_day, @trip.today)}" }
      </small>
    </div>
    "total" => if @trip.status is :accepted(offer, _) {
      "{words.money(offer.total, @trip.currency)}"
    } else {
      <span class.danger={risk.is_lost}>
        {words.total(outlook.total_on(@trip, @trip.today), @trip.currency)}
      </span>
    }
    "trip.agent" => "{@trip.agent}"
    "last_call" => if @trip.status is :accepted(_, day) {
      <span class="status success">"Said yes, {words.day(day, @trip.today)}"</span>
    } else {
      <LastCall trip={@trip}/>
    }
    else => <ReassignButton class="small" trip={@trip}/>
  }
}

view TeamCard(colleague: Colleague, at_risk: Int) {
  // All of a leaver's trips may need a new agent, and not only the open ones.
  live only = if colleague.can_take_trips { "status:open," } else { "" }

  <li class="card">
    <Avatar name={colleague.name}/>
    <div class="lines">
      <a class="title" href="/trips?filter={@only}agent:{colleague.id}">{colleague.name}</a>
      <small>"{colleague.open_trips} open · {at_risk} at risk"</small>
      if not colleague.can_take_trips {
        <small class="danger">"Has left, so nobody is calling these"</small>
      }
    </div>
  </li>
}
