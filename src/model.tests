// Runs generated days at the agency on the server and on a plain model, and compares them after
// each step. The model is written from SPEC.md and NOTES.md, in whole dollars and days of March. It
// mustn't call the code that it checks.
import calls { Edit, Seen }
import time { Date }
import server/scenarios { TestClient, kill, start, wait }
import ../share/booking { Errand, Progress }
import ../share/event { Outcome }
import ../share/hold { Kind, Money, Price, Terms }
import ../share/offer { Line, Offer }
import ../share/plan { Count, Name, Plan }
import ../share/samples { march }
import ../share/seating
import ./account
import ./answers
import ./call_list
import ./history { ShownEvent }
import ./holds
import ./main { play }
import ./scenes {
  call_from, change_hold, choir, hand_over, id_of, invited, reopening, seen_piece, trip_of,
}
import ./supervision
import ./supplier_list
import ./suppliers
import ./trips { Details, ShownTrip }
import ./user_names { UserName }

// Sue is a supervisor. With so few values, trips often tie and steps often meet.
type Person = ann | bo | sue
type Pick = Int where 0 <= it <= 2
type Ahead = Int where -1 <= it <= 4
type Dollars = Int where 0 <= it <= 3
type Tens = Int where 1 <= it <= 3

data Quote {
  price: Dollars,
  fallback: Dollars?,
  ahead: Ahead,
  is_essential: Bool,
  kind: Kind = :room,
  tens: Tens = 1,
}

// An `older` screen is as it was when the trip was started, or at the last `look`.
type Screen = fresh | older

type Act =
  | add_hold(Quote)
  | change_hold(Pick, Quote)
  | remove_hold(Pick)
  | move_departure(Ahead)
  | go_to_porto
  | resize(Tens)
  | log_call(Screen, Outcome, Ahead?)
  | accept_as_now
  | accept_as_on_first_day
  | decline
  | reopen(Screen)
  | reassign(Person)
  | tell(Screen, Pick, News)
  | hold_again(Pick, Ahead)

// What's recorded with a supplier.
type News = confirm(Dollars) | take_back | release

// Each person starts with their own name, and can take any of these that's free.
type Alias = ann | bo | sue | lee

type Step = act(Person, Pick, Act) | look(Pick) | rename(Person, Alias) | next_day | restart
type Steps = List<Step> where it.size <= 20

// ## The model

data Piece {
  name: Text,
  kind: Kind,
  quantity: Int,
  price: Int,
  fallback: Int?,
  until: Int,
  is_essential: Bool,
  confirmed_at: Int? = none,
  is_released: Bool = false,
}

data Journey { departs: Int = 6, destination: Text = "Lisbon", travelers: Int = 20 }

// What a customer agrees to: the journey, and each piece's name, price and quantity.
data Deal { journey: Journey, prices: List<(Text, Int, Int)> }

type Answer = waiting | yes(Deal, Int) | no(Int)

data Sale {
  agent: Person,
  journey: Journey = Journey {},
  pieces: List<Piece> = [],
  answer: Answer = :waiting,
  call_back: Int? = none,
  days_reached: List<Int> = [],
  history: List<Text> = [],  // It has "<ann>" for whatever Ann is called when it's read.

  // What the older screen has missed.
  missed_call_back: Bool = false,
  missed_answer: Bool = false,
  missed_pieces: List<Text> = [],
  looked_on: Int = 1,
}

fn Quote.piece(self, name: Str, today: Int) -> Piece {
  Piece {
    name,
    kind: @kind,
    quantity: @tens * 10,
    price: @price,
    fallback: @fallback,
    until: today + @ahead,
    is_essential: @is_essential,
  }
}

fn Piece.is_vital(self) -> Bool { @is_essential and @fallback is none }

fn Piece.runs(self, day: Int) -> Bool {
  @confirmed_at is none and not @is_released and day <= @until
}

fn Sale.deal(self, day: Int) -> Deal? {
  var prices = List<(Text, Int, Int)>()
  for piece in @pieces {
    var price = if piece.runs(day) { some(piece.price) } else { piece.fallback }
    if piece.confirmed_at is not none { price = piece.confirmed_at }
    if price is some(dollars) {
      prices.push((copy piece.name, dollars, piece.quantity))
    } else if piece.is_essential {
      return none
    }
  }

  if prices.is_empty() or day > @journey.departs {
    none
  } else {
    Deal { journey: @journey, prices }
  }
}

// Calls are made in this order, lowest first.
fn Sale.rank(self, today: Int) -> (Int, Int, Int) {
  if @journey.departs < today { return (99, 0, 0) }
  expiry = @pieces.filter(it => it.runs(today)).map(it => it.until).min()
  if expiry is none and @deal(today) is none { return (99, 0, 0) }
  deadline = min(expiry else @journey.departs, @journey.departs)
  ending = @pieces.filter(it => it.runs(today) and it.until == deadline)
  rise = ending.sum(it => ((it.fallback else it.price) - it.price) * it.quantity)
  (deadline, if ending.any(it => it.is_vital()) { 0 } else { 1 }, -rise)
}

fn Sale.agreed_price(self, piece: Piece) -> Int? {
  :yes(deal, _) = @answer else return none
  deal.prices.first_where(it => it.0 == piece.name).map(it => it.1)
}

// The seats that are on offer or agreed, if there are some, but too few.
fn Sale.too_few_seats(self, today: Int) -> Int? {
  deal = match @answer {
    :waiting => try @deal(today)
    :yes(agreed, _) => agreed
    :no(_) => return none
  }

  flights = @pieces.filter(it => it.kind is :flight).map(it => it.name)
  seats = deal.prices.filter(it => flights.has(it.0)).sum(it => it.2)
  if 0 < seats < @journey.travelers { seats } else { none }
}

// Suppliers is in this order, lowest first. It starts with 0 to confirm, 1 to cancel or 2 to
// release.
fn Sale.chore(self, piece: Piece, today: Int) -> (Int, Int, Int, Int)? {
  if @journey.departs < today { return none }
  match @answer {
    :yes(_, day) if piece.confirmed_at is none => {
      agreed = try @agreed_price(piece)
      due = if piece.runs(day) { min(piece.until, @journey.departs) } else { day }
      rise = if piece.runs(due + 1) { 0 } else { (piece.fallback else agreed) - agreed }
      some((0, due, if piece.is_vital() { 0 } else { 1 }, -rise * piece.quantity))
    }
    :no(_) if piece.confirmed_at is not none => some((1, @journey.departs, 0, 0))
    :no(_) if piece.runs(today) => some((2, piece.until, 0, 0))
    else => none
  }
}

// ## What each act does to the model

// An act that's `saved` has its line for the history.
type Verdict = refused | unchanged | saved(Text)

// Returns whether it's allowed. `first_deal` is the one on a screen that has been open all along.
fn Sale.apply(edit self, person: Person, act: Act, today: Int, first_deal: Deal) -> Bool {
  if not @lets(person, act) { return false }
  verdict = match act {
    :add_hold(quote) => @add_hold(quote, today)
    :change_hold(at, quote) => @change_hold(at, quote, today)
    :remove_hold(at) => @remove_hold(at)
    :move_departure(ahead) => @move_departure(today + ahead, today)
    :go_to_porto => @go_to_porto()
    :resize(tens) => @resize(tens * 10)
    :log_call(screen, outcome, ahead) => @log_call(screen, outcome, ahead, today)
    :accept_as_now => @accept(@deal(today), today)
    :accept_as_on_first_day => @accept(first_deal, today)
    :decline => @decline(today)
    :reopen(screen) => @reopen(screen)
    :reassign(agent) => @reassign(agent)
    :tell(screen, at, news) => @tell(screen, at, news, today)
    :hold_again(at, ahead) => @hold_again(at, today + ahead, today)
  }

  if verdict is :saved(line) { @history.push("<{person.name}>: {line}") }
  verdict is not :refused
}

// Whether this person may try the act at all, with the answer as it stands.
fn Sale.lets(self, person: Person, act: Act) -> Bool {
  is_open = @answer is :waiting
  handles = person == @agent or person is :sue
  match act {
    :add_hold(_) | :change_hold(_, _) | :remove_hold(_) | :hold_again(_, _) => is_open
    :move_departure(_) | :go_to_porto | :resize(_) => is_open and handles
    :log_call(_, _, _) | :accept_as_now | :accept_as_on_first_day | :decline => is_open and handles
    :reopen(_) => not is_open and handles and (@answer is :no(_) or person is :sue)
    :reassign(_) | :tell(_, _, :take_back) => person is :sue
    :tell(_, _, _) => handles
  }
}

fn Sale.add_hold(edit self, quote: Quote, today: Int) -> Verdict {
  if quote.ahead < 0 { return :refused }
  @pieces.push(quote.piece("Piece {@history.size}", today))
  @missed_pieces.push("Piece {@history.size}")
  :saved("hold_added")
}

fn Sale.change_hold(edit self, at: Int, quote: Quote, today: Int) -> Verdict {
  was = copy (@pieces.get(at) else return :refused)
  piece = Piece { ..quote.piece(was.name, today), is_released: was.is_released }
  if was.confirmed_at is not none { return :refused }
  if piece.until < today and piece.until != was.until { return :refused }
  if piece == was { return :unchanged }
  @pieces[at] = piece
  :saved("hold_changed")
}

fn Sale.remove_hold(edit self, at: Int) -> Verdict {
  if at >= @pieces.size or @pieces[at].confirmed_at is not none { return :refused }
  _ = @pieces.remove(at)
  :saved("hold_removed")
}

fn Sale.move_departure(edit self, day: Int, today: Int) -> Verdict {
  if day == @journey.departs { return :unchanged }
  if day < today or @pieces.any(it => it.confirmed_at is not none) { return :refused }
  @journey.departs = day
  :saved("details_changed")
}

fn Sale.go_to_porto(edit self) -> Verdict {
  if @journey.destination == "Porto" { return :unchanged }
  if @pieces.any(it => it.confirmed_at is not none) { return :refused }
  @journey.destination = "Porto"
  :saved("details_changed")
}

fn Sale.resize(edit self, travelers: Int) -> Verdict {
  was = copy @journey.travelers
  if travelers == was { return :unchanged }
  var followed = List<Text>()
  for edit piece in @pieces {
    if piece.kind is :room or piece.quantity != was or piece.confirmed_at is not none { continue }
    piece.quantity = travelers
    followed.push(piece.name)
  }

  @journey.travelers = travelers
  :saved("travelers from {was} to {travelers}, with {followed.join(", ")}")
}

fn Sale.log_call(
  edit self,
  screen: Screen,
  outcome: Outcome,
  ahead: Ahead?,
  today: Int,
) -> Verdict {
  if ahead is some(days) and days < 0 { return :refused }
  if screen is :older and @missed_call_back { return :refused }
  call_back = ahead.map(days => today + days)
  if call_back != @call_back { @missed_call_back = true }
  @call_back = call_back
  if outcome is :deciding { @days_reached.push(today) }
  :saved("called")
}

fn Sale.accept(edit self, seen: Deal?, today: Int) -> Verdict {
  deal = @deal(today) else return :refused
  if seen != deal { return :refused }
  @answer = :yes(deal, today)
  @missed_answer = true
  :saved("accepted at {deal.offer().total}")
}

fn Sale.decline(edit self, today: Int) -> Verdict {
  @answer = :no(today)
  @missed_answer = true
  :saved("declined")
}

fn Sale.reopen(edit self, screen: Screen) -> Verdict {
  if screen is :older and @missed_answer { return :refused }
  @answer = :waiting
  @missed_answer = true
  :saved("reopened")
}

fn Sale.reassign(edit self, agent: Person) -> Verdict {
  was = replace(edit @agent, agent)
  if agent == was { :unchanged } else { :saved("reassigned from <{was.name}> to <{agent.name}>") }
}

fn Sale.tell(edit self, screen: Screen, at: Int, news: News, today: Int) -> Verdict {
  piece = copy (@pieces.get(at) else return :refused)
  is_out_of_date =
    @missed_answer or @missed_pieces.has(piece.name) or piece.runs(@looked_on) != piece.runs(today)
  if screen is :older and is_out_of_date { return :refused }
  line: Text = match news {
    :confirm(price) => {
      if @agreed_price(piece) is none or piece.confirmed_at is not none { return :refused }
      if piece.runs(today) and price != piece.price { return :refused }
      @pieces[at].confirmed_at = price
      "confirmed {piece.name} at {price_of(price)}"
    }
    :take_back => {
      if piece.confirmed_at is none { return :refused }
      @pieces[at].confirmed_at = none
      "took back {piece.name}"
    }
    :release => {
      if @answer is not :no(_) or not piece.runs(today) { return :refused }
      @pieces[at].is_released = true
      "released {piece.name}"
    }
  }

  @missed_pieces.push(piece.name)
  :saved(line)
}

fn Sale.hold_again(edit self, at: Int, until: Int, today: Int) -> Verdict {
  piece = copy (@pieces.get(at) else return :refused)
  if until < today or not piece.is_released or piece.confirmed_at is not none { return :refused }
  @pieces[at] = Piece { ..piece, until, is_released: false }
  @missed_pieces.push(piece.name)
  :saved("held {piece.name} again")
}

// ## The model's values as the server writes them

// The model's day 1 is March 1, and its day 0 is the day before.
fn date_of(day: Int) -> Date { march(1).plus_days(day - 1) else never }

fn price_of(dollars: Int) -> Price { Price.of(Money.units(dollars * 100)) else never }

fn count_of(number: Int) -> Count { Count.of(number) else never }

fn Piece.terms(self) -> Terms {
  Terms {
    kind: @kind,
    name: Name.of(@name) else never,
    supplier: "Tivoli",
    quantity: count_of(@quantity),
    price: price_of(@price),
    held_until: date_of(@until),
    fallback: @fallback.map(dollars => price_of(dollars)),
    is_essential: @is_essential,
  }
}

fn Deal.offer(self) -> Offer {
  Offer {
    destination: @journey.destination,
    departs: date_of(@journey.departs),
    travelers: count_of(@journey.travelers),
    lines: @prices.map(((name, dollars, quantity)) => Line {
      name,
      supplier: "Tivoli",
      quantity: count_of(quantity),
      price: price_of(dollars),
    }),
    total: Money.units(@prices.sum(it => it.1 * it.2) * 100),
  }
}

fn Journey.details(self) -> Details {
  plan = Plan {
    group: "Choir",
    destination: Name.of(@destination) else never,
    departs: date_of(@departs),
    travelers: count_of(@travelers),
  }

  Details { ..choir(), plan }
}

fn word_for(event: ShownEvent) -> Text {
  match event {
    :started => "started"
    :details_changed => "details_changed"
    :hold_added(_) => "hold_added"
    :hold_changed(_, _) => "hold_changed"
    :hold_removed(_) => "hold_removed"
    :called(_, _) => "called"
    :accepted(total) => "accepted at {total}"
    :declined(_) => "declined"
    :reopened => "reopened"
    :reassigned(from_name, to_name) => "reassigned from {from_name} to {to_name}"
    :confirmed(terms, confirmation) => "confirmed {terms.name} at {confirmation.price}"
    :taken_back(terms, _) => "took back {terms.name}"
    :released(terms) => "released {terms.name}"
    :held_again(terms) => "held {terms.name} again"
    :resized(it) => "travelers from {it.was} to {it.now}, with {it.followed.join(", ")}"
  }
}

// ## Both together

type World {
  clients: List<TestClient>,
  user_ids: List<Text>,
  names: List<Alias> = [:ann, :bo, :sue],
  ids: List<Text> = [],
  sales: List<Sale> = [],
  first_deals: List<Deal> = [],
  older_screens: List<ShownTrip> = [],
  today: Int = 1,
}

fn World.client(self, person: Person) -> TestClient { @clients[Int(person)] }

// The trips start out tied on March 2, where each stands to lose something different.
fn World.new() -> World {
  var world = World {
    clients: [invited("ann"), invited("bo"), invited("sue", :supervisor)],
    user_ids: Person.all.map(person => id_of(person.name)),
  }

  hotel = Quote { price: 1, fallback: 2, ahead: 1, is_essential: true }
  world.start_trip(:ann, [
    hotel,
    Quote { ..hotel, fallback: none, ahead: 3, kind: :flight, tens: 2 },
  ])
  world.start_trip(:bo, [
    Quote { ..hotel, fallback: none, is_essential: false, kind: :tour, tens: 2 },
    Quote { ..hotel, fallback: 3 },
  ])
  world.start_trip(:ann, [Quote { ..hotel, fallback: none }])
  world
}

fn World.start_trip(edit self, agent: Person, quotes: [Quote]) {
  at = @ids.size
  @ids.push(@client(agent).send(Server.trips.start(Journey {}.details())))
  @sales.push(Sale { agent, history: ["<{agent.name}>: started"] })
  @first_deals.push(Deal { journey: Journey {}, prices: [] })
  @older_screens.push(trip_of(@client(agent), @ids[at]))
  for quote in quotes { @act(agent, at, :add_hold(quote)) }
  @first_deals[at] = @sales[at].deal(1) else never
}

fn World.take_step(edit self, step: Step) {
  match step {
    :act(person, at, act) => @act(person, at, act)
    :look(at) => {
      @older_screens[at] = trip_of(@client(:sue), @ids[at])
      @sales[at].missed_call_back = false
      @sales[at].missed_answer = false
      @sales[at].missed_pieces.clear()
      @sales[at].looked_on = @today
    }
    :rename(person, alias) => @rename(person, alias)
    :next_day => {
      wait(24h)
      @today += 1
    }
    :restart => {
      kill()
      start([])
    }
  }
}

fn World.act(edit self, person: Person, at: Int, act: Act) {
  is_saved = @send(person, at, act) catch refusal {
    // A 500 would mean that the mutation let it through, and only a rule stopped it.
    expect refusal.kind is :forbidden | :invalid | :not_found
    false
  }

  expect is_saved == @sales[at].apply(person, act, @today, @first_deals[at])
}

fn World.rename(edit self, person: Person, alias: Alias) {
  was = copy @names[Int(person)]
  change = Edit.of(UserName.of(was.name) else never, UserName.of(alias.name) else never)
  is_saved = @client(person).post_call(Server.account.rename(change)).status() == 200
  expect is_saved == (alias == was or not @names.has(alias))
  if is_saved { @names[Int(person)] = alias }
}

fn World.with_names(self, line: Str) -> Text {
  var named: Text = line
  for person in Person.all {
    named = named.replace("<{person.name}>", @names[Int(person)].name)
  }

  named
}

fn World.shown(self, screen: Screen, at: Int) -> ShownTrip {
  if screen is :older { @older_screens[at] } else { trip_of(@client(:sue), @ids[at]) }
}

fn seen_on(screen: ShownTrip, hold_id: Str) -> Seen<booking.Piece>? {
  hold = try screen.holds.first_where(it => it.id == hold_id)
  seen_piece(screen, hold)
}

fn change_journey(client: TestClient, id: Str, sale: Sale, journey: Journey) {
  _ = client.send(Server.trips.update(id, Edit.of(sale.journey.details(), journey.details())))
}

fn World.send(self, person: Person, at: Int, act: Act) -> Bool {
  (client, id, sale) = (@client(person), @ids[at], @sales[at])
  saved = trip_of(client, id)
  match act {
    :add_hold(quote) =>
      client.send(Server.holds.add(id, quote.piece("Piece {sale.history.size}", @today).terms()))
    :change_hold(index, quote) => {
      hold = saved.holds.get(index) else return false
      change = Edit.of(hold.terms, quote.piece(hold.terms.name, @today).terms())
      _ = client.send(Server.holds.update(id, hold.id, change))
    }
    :remove_hold(index) =>
      client.send(Server.holds.remove(id, Seen.of(saved.holds.get(index) else return false)))
    :move_departure(ahead) =>
      change_journey(client, id, sale, Journey { ..sale.journey, departs: @today + ahead })
    :go_to_porto =>
      change_journey(client, id, sale, Journey { ..sale.journey, destination: "Porto" })
    :resize(tens) =>
      change_journey(client, id, sale, Journey { ..sale.journey, travelers: tens * 10 })
    :log_call(screen, outcome, ahead) =>
      client.send(call_from(@shown(screen, at), outcome, ahead.map(days => date_of(@today + days))))
    :accept_as_now => {
      deal = sale.deal(@today) else @first_deals[at]
      client.send(Server.answers.accept(id, Seen.of(deal.offer())))
    }
    :accept_as_on_first_day =>
      client.send(Server.answers.accept(id, Seen.of(@first_deals[at].offer())))
    :decline => client.send(Server.answers.decline(id, ""))
    :reopen(screen) => client.send(reopening(@shown(screen, at)))
    :reassign(agent) => hand_over(client, id, @user_ids[Int(agent)])
    :tell(screen, index, news) => {
      hold = saved.holds.get(index) else return false
      seen = seen_on(@shown(screen, at), hold.id) else return false
      client.send(match news {
        :confirm(price) => Server.suppliers.confirm(id, seen, price_of(price), "")
        :take_back => Server.suppliers.take_back(id, seen)
        :release => Server.suppliers.release(id, seen)
      })
    }
    :hold_again(index, ahead) => {
      hold = saved.holds.get(index) else return false
      seen = seen_on(saved, hold.id) else never
      client.send(Server.suppliers.hold_again(id, seen, date_of(@today + ahead)))
    }
  }

  true
}

fn World.compare(self) {
  for at in 0..@ids.size { @compare_trip(at) }
  for person in Person.all { @compare_calls(person, false) }
  @compare_calls(:bo, true)
  @compare_suppliers(:ann, false)
  @compare_suppliers(:bo, true)
  for days in [1, 3] { @compare_risks(days) }
}

fn World.compare_trip(self, at: Int) {
  (sue, sale) = (@client(:sue), @sales[at])
  trip = trip_of(sue, @ids[at])
  expect (trip.agent, trip.plan, trip.today)
    == (@names[Int(sale.agent)].name, sale.journey.details().plan, date_of(@today))
  expect trip.holds.map(hold => hold.terms) == sale.pieces.map(piece => piece.terms())
  expect trip.last_call?.call_back == sale.call_back.map(day => date_of(day))
  expect trip.is_reached_today == sale.days_reached.has(@today)
  expect trip.status == match sale.answer {
    :waiting => :open
    :yes(deal, day) => :accepted(deal.offer(), date_of(day))
    :no(day) => :declined(date_of(day))
  }

  expect trip.holds.map(hold => (hold.told.confirmation?.price, hold.told.released_on is not none))
    == sale.pieces.map(it => (it.confirmed_at.map(dollars => price_of(dollars)), it.is_released))
  if sale.answer is :yes(deal, _) {
    overs = sale.pieces.filter_map(it => {
      some(((try it.confirmed_at) - (sale.agreed_price(it) else never)) * it.quantity)
    })

    expect booking.progress(trip.holds, trip.status) == Progress {
      confirmed: overs.size,
      agreed: deal.prices.size,
      over: Money.units(overs.sum() * 100),
    }
  }

  expect seating.shortfall(trip.plan, trip.holds, trip.status, trip.today)?.seats
    == sale.too_few_seats(@today)
  entries = sue.send(Server.history.of_trip(trip.id)).reversed()
  expect entries.map(entry => "{entry.author}: {word_for(entry.event)}")
    == sale.history.map(line => @with_names(line))
}

fn World.open_trips(self, is_wanted: fn(Sale) -> Bool) -> List<Text> {
  @ids.filter(id => @sale(id).answer is :waiting and is_wanted(@sale(id))).sorted()
}

fn World.sale(self, id: Str) -> Sale { @sales[@ids.find_where(it => it == id) else never] }

fn World.compare_calls(self, person: Person, everyone: Bool) {
  list = @client(person).send(Server.call_list.calls(everyone))
  expect list.pieces_due == @chores(person, everyone).count((_, it) => it.0 == 0 and it.1 <= @today)
  listed = list.trips
  expect listed.map(trip => trip.id).sorted()
    == @open_trips(sale => everyone or sale.agent == person)
  ranks = listed.map(trip => @sale(trip.id).rank(@today))
  expect ranks == ranks.sorted()
  expect listed.all(trip => (trip.customer is not none) == (@sale(trip.id).agent == person))
}

// By the trip's id and the piece's name.
fn World.chores(self, person: Person, everyone: Bool) -> Map<Text, (Int, Int, Int, Int)> {
  var chores = Map<Text, (Int, Int, Int, Int)>()
  for at, sale in @sales {
    if not everyone and sale.agent != person { continue }
    for piece in sale.pieces {
      chores["{@ids[at]} {piece.name}"] = sale.chore(piece, @today) else continue
    }
  }

  chores
}

fn World.compare_suppliers(self, person: Person, everyone: Bool) {
  var left = @chores(person, everyone), ranks = List<(Int, Int, Int, Int)>()
  for row in @client(person).send(Server.supplier_list.list(everyone)).rows {
    rank = left.swap_remove("{row.trip_id} {row.piece.hold.terms.name}")
      else panic("this row is repeated, or shouldn't be listed")
    expect row.errand == match rank.0 {
      0 => Errand.confirm(date_of(rank.1), Money.units(-rank.3 * 100))
      1 => :cancel
      else => :release
    }

    ranks.push(rank)
  }

  expect left.is_empty() and ranks == ranks.sorted()
}

fn World.compare_risks(self, days: Int) {
  risks = @client(:sue).send(Server.supervision.at_risk(days))
  expect risks.map(risk => risk.trip.id).sorted() == @ids.sorted().filter(id => {
    sale = @sale(id)
    sale.answer is not :no(_)
      and @today <= sale.journey.departs
      and sale.pieces.any(
        it => it.is_vital()
          and it.confirmed_at is none
          and not it.runs(min(@today + days, sale.journey.departs))
      )
  })
}

fn agrees(steps: [Step]) {
  play(() => {
    var world = World()
    world.compare()
    for step in steps {
      world.take_step(step)
      world.compare()
    }
  })
}

test "the server agrees with a plain model of the agency" (steps: Steps) with scenarios {
  set_time_limit(5m)
  agrees(steps)
}

// Generated steps seldom get far, so this tries every act by everyone from each of these places.
test "each act by each person agrees with the model, wherever a trip has got to" with scenarios {
  set_time_limit(5m)
  lead_up: List<Step> = each(
    [],
    [:next_day, :next_day],
    [:next_day, :next_day, :next_day, :next_day],
    [:act(:ann, 0, :move_departure(0)), :next_day],
    [:act(:ann, 0, :accept_as_now), :next_day, :next_day],
    [:act(:ann, 0, :decline), :next_day, :next_day],
    [:act(:sue, 0, :reassign(:bo)), :restart],
  )
  dearer = Quote { price: 1, fallback: 3, ahead: 0, is_essential: true }
  act: Act = each(
    :add_hold(dearer),
    :add_hold(Quote { ..dearer, ahead: -1 }),
    :change_hold(0, dearer),
    :change_hold(0, Quote { ..dearer, ahead: -1 }),
    :remove_hold(1),
    :move_departure(0),
    :move_departure(-1),
    :go_to_porto,
    :resize(3),
    :log_call(:fresh, :deciding, 0),
    :log_call(:fresh, :deciding, -1),
    :accept_as_now,
    :accept_as_on_first_day,
    :decline,
    :reopen(:fresh),
    :reassign(:bo),
  )
  person = each(Person.ann, :bo, :sue)
  play(() => {
    var world = World()
    for step in lead_up { world.take_step(step) }
    world.act(person, 0, act)
    world.compare()
  })
}

test "a call from an older screen agrees with the model, whatever has become of the call-back date"
    with scenarios {
  set_time_limit(2m)
  dates: List<Ahead?> = [none, 0, 2]
  (shown, next, last) = (dates[each(0..3)], dates[each(0..3)], dates[each(0..3)])
  agrees([
    :act(:ann, 0, :log_call(:fresh, :deciding, shown)),
    :look(0),
    :act(:sue, 0, :log_call(:fresh, :deciding, next)),
    :act(:sue, 0, :log_call(:fresh, :deciding, last)),
    :act(:ann, 0, :log_call(:older, :no_answer, 2)),
  ])
}

test "who has been reached agrees with the model, after any run of calls" with scenarios {
  set_time_limit(2m)
  choices: List<Step> = [
    :act(:ann, 0, :log_call(:fresh, :deciding, none)),
    :act(:sue, 0, :log_call(:fresh, :no_answer, none)),
    :next_day,
  ]
  agrees([choices[each(0..3)], choices[each(0..3)], choices[each(0..3)], :restart])
}

test "a Reopen from an older screen agrees with the model, whenever that screen was drawn"
    with scenarios {
  set_time_limit(2m)
  var steps: List<Step> = [
    :act(:ann, 0, each(:accept_as_now, :decline)),
    :act(:sue, 0, :reopen(:fresh)),
    :act(:ann, 0, each(:accept_as_now, :decline)),
    each(:act(:sue, 0, :reassign(:bo)), :restart),
  ]
  steps.insert(each(0..=3), :look(0))
  steps.push(:act(:sue, 0, :reopen(:older)))
  agrees(steps)
}

test "a history names the right people, whoever takes whose name and whenever" with scenarios {
  set_time_limit(2m)
  (first, second): (Person, Person) = (each(Person.ann, :bo, :sue), each(Person.ann, :bo, :sue))
  freed = Alias.from_name(first.name) else never
  var steps: List<Step> = [:rename(first, :lee), :rename(second, freed), :restart]
  steps.insert(each(0..=2), :act(:sue, 0, :reassign(:bo)))
  agrees(steps)
}

test "the lists agree with the model on each day, until every group has left" with scenarios {
  agrees(List.filled(8, Step.next_day))
}

test "each thing that's recorded with a supplier agrees with the model, wherever a piece has got to"
    with scenarios {
  set_time_limit(5m)
  (yes, no, reopen): (Step, Step, Step) =
    (:act(:ann, 0, :accept_as_now), :act(:ann, 0, :decline), :act(:sue, 0, :reopen(:fresh)))
  (confirm, release): (Step, Step) =
    (:act(:ann, 0, :tell(:fresh, 0, :confirm(1))), :act(:ann, 0, :tell(:fresh, 0, :release)))
  lead_up: List<Step> = each(
    [yes],
    [yes, :next_day, :next_day],
    [yes, confirm, :restart],
    [yes, confirm, reopen, :next_day, :next_day],
    [yes, confirm, reopen, :next_day, :next_day, yes],
    [yes, confirm, reopen, no],
    [no],
    [no, release, reopen],
    [no, release, reopen, yes],
    [no, release, reopen, yes, confirm, reopen],
  )
  act: Act = each(
    :tell(:fresh, 0, :confirm(1)),
    :tell(:fresh, 0, :confirm(3)),
    :tell(:fresh, 0, :take_back),
    :tell(:fresh, 0, :release),
    :hold_again(0, 0),
    :change_hold(0, Quote { price: 1, fallback: none, ahead: 2, is_essential: true }),
    :remove_hold(0),
    :move_departure(1),
    :go_to_porto,
  )
  person = each(Person.ann, :bo, :sue)
  play(() => {
    var world = World()
    for step in lead_up { world.take_step(step) }
    world.act(person, 0, act)
    world.compare()
  })
}

test "a new size agrees with the model, whatever a piece is and however it stands" with scenarios {
  set_time_limit(5m)
  (kind, tens): (Kind, Tens) = (each(Kind.room, :flight, :tour), each(1, 2))
  quote = Quote { price: 1, fallback: 2, ahead: 0, is_essential: true, kind, tens }
  reopen: Step = :act(:sue, 0, :reopen(:fresh))
  lead_up: List<Step> = each(
    [],
    [:next_day],
    [:act(:ann, 0, :accept_as_now), :act(:ann, 0, :tell(:fresh, 0, :confirm(1))), reopen],
    [:act(:ann, 0, :decline), :act(:ann, 0, :tell(:fresh, 0, :release)), reopen],
  )

  // Going by way of 10 brings a piece of that quantity into step with the group.
  first: List<Step> = [:act(:bo, 0, :change_hold(0, quote))]
  agrees(first + lead_up + [:act(:ann, 0, :resize(1)), :act(:sue, 0, :resize(3))])
}

// These are the steps that move one trip between its customer and its suppliers, so they get far.
type Move =
  | yes
  | no
  | reopen
  | tell(Screen, Bool, News)
  | hold_again(Bool)
  | resize(Tens)
  | look
  | next_day

type Moves = List<Move> where it.size <= 20

test "one trip's dealings with its suppliers agree with the model" (is_yes: Bool, moves: Moves)
    with scenarios {
  set_time_limit(5m)
  opening: List<Move> = if is_yes {
    [:yes, :tell(:fresh, true, :confirm(1)), :look]
  } else {
    [:no, :tell(:fresh, false, :release), :look]
  }

  agrees((opening + moves).map(move => step_for(move)))
}

fn step_for(move: Move) -> Step {
  match move {
    :yes => :act(:sue, 0, :accept_as_now)
    :no => :act(:sue, 0, :decline)
    :reopen => :act(:sue, 0, :reopen(:fresh))
    :tell(screen, is_second, news) =>
      :act(:sue, 0, :tell(screen, if is_second { 1 } else { 0 }, news))
    :hold_again(is_second) => :act(:sue, 0, :hold_again(if is_second { 1 } else { 0 }, 1))
    :resize(tens) => :act(:sue, 0, :resize(tens))
    :look => :look(0)
    :next_day => :next_day
  }
}
