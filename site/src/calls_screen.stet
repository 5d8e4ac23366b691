// The first screen: who to call, in the order that their holds run out.
import icons { Icon }
import locale
import time
import ../../src/account
import ../../src/call_list { CallList }
import ../../src/trips { ShownTrip }
import ./call_dialog { CallDialog }
import ./call_row { CallRow }
import ./layout { Shell }
import ./outlook
import ./whose_switch { WhoseSwitch }
import ./words

table Due     | heading: Str {
  today       | "Today"
  tomorrow    | "Tomorrow"
  this_week   | "Within a week"
  later       | "Later"
  no_deadline | "No deadline"
}

fn due(trip: ShownTrip) -> Due {
  expiry = outlook.deadline(trip) else return :no_deadline
  match time.days_between(trip.today, expiry) {
    0 => :today
    1 => :tomorrow
    2..=7 => :this_week
    else => :later
  }
}

view CallsScreen(everyone: Bool = false) at "/" in Shell {
  live list = await Server.call_list.calls(everyone)
  live is_admin = await Server.account.is_admin()
  var logging_id: Text? = none
  live logging = @list.trips.first_where(trip => trip.id == @logging_id)

  // Otherwise the dialog would open again if its trip came back to the list.
  task forget_trip {
    run while @logging_id is not none and @logging is none

    @logging_id = none
  }

  <title>"Calls"</title>
  <header>
    <hgroup>
      <h1>"Calls"</h1>
      <p>"{locale.date(@list.today, :full)}"</p>
    </hgroup>
    <WhoseSwitch label="Whose calls" screen="/" everyone={everyone}/>
    <a class="button primary" href="/new-trip"><Icon name={icons.plus}/>"New trip"</a>
  </header>
  if @is_admin and @list.needs_setup {
    <div class="alert warning">
      <span>
        "Holds expire at midnight UTC, and prices are in {@list.currency.code}. "
        <a href="/agency">"Set your agency's time zone and currency"</a>
        " before the first trip."
      </span>
    </div>
  }
  if @list.pieces_due > 0 {
    <div class="alert warning pieces-due">
      <span>
        "{@list.pieces_due.with_noun("piece is", "pieces are")} due today or overdue. "
        <a href="/suppliers?everyone={everyone}">"Confirm with the suppliers"</a>
      </span>
    </div>
  }
  if @list.trips.is_empty() {
    <div class="empty">
      <Icon name={icons.phone}/>
      <p>
        "There's nobody to call. Start a trip and add its holds, and it will be listed here by the first one to expire."
      </p>
    </div>
  } else {
    <Summary list={@list}/>
  }
  for group in Due.all {
    members = @list.trips.filter(trip => due(trip) == group)
    if members.is_empty() { continue }
    <section class="due due-{group.name}">
      <h2>{group.heading}</h2>
      <ul class="calls">
        for trip in members {
          <CallRow trip={trip} shows_agent={everyone} on.log_call={@logging_id = trip.id}/>
        }
      </ul>
    </section>
  }

  // This isn't in the trip's row, which is drawn afresh if the trip moves under another heading.
  if @logging is some(trip) {
    <CallDialog key={trip.id} trip={trip} on.close={@logging_id = none}/>
  }
}

view Summary(list: CallList) {
  live ending = list.trips.filter(trip => due(trip) is :today)
  live unreached = @ending.count(trip => not trip.is_reached_today)
  live totals = list.trips.filter_map(trip => outlook.total_on(trip, list.today))

  <dl class="stats">
    <div>
      <dt>"Answers needed today"</dt>
      <dd>"{@ending.size}"</dd>
      <dd class.danger={@unreached > 0}>"{@unreached} not reached yet"</dd>
    </div>
    <div>
      <dt>"On offer today"</dt>
      <dd>{words.money(@totals.sum(total => total), list.currency)}</dd>
      <dd>"In {@totals.size.with_noun("trip", "trips")}"</dd>
    </div>
    <div>
      <dt>"Can't be booked"</dt>
      <dd>"{list.trips.size - @totals.size}"</dd>
      <dd>"Of {list.trips.size.with_noun("open trip", "open trips")}"</dd>
    </div>
  </dl>
}
