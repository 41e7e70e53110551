// Plays drawn exercises in the game and in a slow model, which follows every unit by itself.
// The model is written from the rules in README.md and NOTES.md, and calls none of the game's code.
import error
import json
import random { Rng }
import ./blame { Cause, Discarded, Finding, OnShelf, OnTruck, Place }
import ./budgets { Budget }
import ./demand { Demand }
import ./drawn { any_budget, any_orders, any_scenario, any_world }
import ./game { Game }
import ./orders { RequestLine, Orders, Purchase, Shipment }
import ./report { DepotReport, Report }
import ./samples { valley }
import ./scenario { Events, Need, Scenario }
import ./world { World }

// `fills` is the id of the request that the unit is for.
data Trip { from: Text?, to: Text, months_left: Int, fills: Text? = none }

// A unit expires at `depot`, or on a truck that's going there.
data Dump { depot: Text, on_truck: Bool }

type Whereabouts = on_shelf(Text) | on_truck(Trip) | used | discarded(Dump)

// A unit that `is_waiting` is set aside for an incomplete kit, and one that `is_blamed` has
// explained a shortage.
data Unit {
  item: Text,
  good_through: Int,
  is_at: Whereabouts,
  is_waiting: Bool = false,
  is_blamed: Bool = false,
}

type Standing = owed | on_the_way | received | spoiled | declined | withdrawn

// A request, with the standing of each unit that it asked for.
data Ask {
  id: Text,
  from: Text,
  to: Text,
  item: Text,
  month: Int,
  line: Int,
  units: List<Standing>,
}

fn oldest_first(asks: [Ask]) -> List<Ask> { asks.sorted_by(it => (it.month, it.from, it.line)) }

// A month's report, with a line for each unit. Nothing says in which order lots are listed.
type News = List<Text>

// `news` is what each depot has seen this month. `blamed_waste` counts the discarded units of each
// item that have explained a shortage, and `needed` counts all that have been called for.
type Model {
  world: World,
  budgets: Map<Text, Int>,
  month: Int = 1,
  units: List<Unit> = [],
  news: Map<Text, News> = Map(),
  blamed_waste: Map<Text, Int> = Map(),
  needed: Map<Text, Int> = Map(),
  asks: Map<Text, Ask> = Map(),
}

fn Model.new(scenario: Scenario) -> Model {
  budgets = Map.of(
    scenario.world.depots.keys(),
    depot => (Text(depot), Int(scenario.budgets.get(depot) else 0)),
  )

  var model = Model { world: scenario.world, budgets }
  for lot in scenario.stock {
    unit = Unit { item: lot.item, good_through: lot.good_through, is_at: :on_shelf(lot.depot) }
    model.units.grow_by(lot.quantity, unit)
  }

  model
}

fn Model.recipe(self, supply: Str, item: Str) -> Int {
  if supply == item { 1 } else { @world.kits.get(supply)?.get(item) else 0 }
}

fn Model.road_between(self, one: Text, other: Text) -> Text? {
  @world.roads.keys().first_where(name => {
    (start, end) = @world.roads[name].between
    (start == one and end == other) or (start == other and end == one)
  })
}

// Tries every way that passes through none of `avoided`, and returns the months of the quickest.
fn Model.quickest_way(self, from: Text, to: Text, avoided: [Text]) -> Int? {
  times = @world.depots.keys().filter_map(next => {
    if avoided.has(next) { return none }
    months = Int(@world.roads[try @road_between(from, next)].months)
    if next == to { months } else { months + 1 + (try @quickest_way(next, to, avoided + [from])) }
  })

  times.min()
}

fn Model.is_held_up(self, trip: Trip, events: Events) -> Bool {
  trip.from is some(from)
    and @road_between(from, trip.to) is some(road)
    and events.closed_roads.has(road)
}

fn Model.shelved(self, depot: Str, item: Str) -> Int {
  @units.count(unit => unit.item == item and unit.is_at == :on_shelf(depot))
}

// Returns the date of the unit that it moved.
fn Model.move_oldest(edit self, depot: Str, item: Str, to: Whereabouts) -> Int {
  @units.sort_by(unit => unit.good_through)
  edit oldest = @units.first_where(unit => unit.item == item and unit.is_at == :on_shelf(depot))
    else panic("the model counts before it moves")
  oldest.is_at = to
  oldest.good_through
}

fn Model.tell(edit self, depot: Str, line: Str) { @news.get_or_insert(depot, []).push(line) }

// Returns false if the purchase isn't allowed.
fn Model.buy(edit self, depot: Str, purchase: Purchase, delay: Int) -> Bool {
  item = @world.items.get(purchase.item) else return false
  cost = item.price * purchase.quantity
  if @world.depots[depot] is not :national or cost > @budgets[depot] { return false }

  @budgets[depot] -= cost
  @units.grow_by(purchase.quantity, Unit {
    item: purchase.item,
    good_through: @month + item.lead_time + item.shelf_life - 1,
    is_at: :on_truck(Trip { from: none, to: depot, months_left: item.lead_time + delay }),
  })

  true
}

// Returns false if the shipment isn't allowed.
fn Model.send(edit self, depot: Str, shipment: Shipment, delay: Int) -> Bool {
  Shipment { to, item, quantity } = shipment
  road = @road_between(depot, to) else return false
  if quantity > @shelved(depot, item) { return false }

  trip = Trip { from: depot, to, months_left: @world.roads[road].months + delay }
  for _ in 0..quantity {
    fills = oldest_first(@asks.values())
      .first_where(
        it => it.to == depot and it.from == to and it.item == item and it.units.has(:owed)
      )
      .map(it => copy it.id)
    @mark_one(fills, :owed, :on_the_way)
    _ = @move_oldest(depot, item, :on_truck(Trip { ..trip, fills }))
  }

  true
}

fn Model.mark_one(edit self, id: Text?, was: Standing, now: Standing) {
  edit units = @asks[id else return].units
  units[units.find(was) else panic("the request has such a unit")] = now
}

// Once every truck is loaded, closes requests, and opens this month's.
fn Model.update_asks(edit self, given: Map<Text, Orders>) {
  for id, ask in copy @asks {
    is_withdrawn = given.get(ask.from) is some(orders) and orders.withdraw.has(id)
    is_declined = given.get(ask.to) is some(orders) and orders.decline.has(id)
    if not is_withdrawn and not is_declined { continue }
    for _ in 0..ask.units.count(it => it is :owed) {
      @mark_one(id, :owed, if is_withdrawn { :withdrawn } else { :declined })
    }
  }

  for from, orders in given {
    for at, line in orders.request {
      RequestLine { to, item, quantity } = line
      id = "{from}-{@month}-{at + 1}"
      units = List.filled(quantity, Standing.owed)
      @asks[id] = Ask { id, from, to, item, month: @month, line: at + 1, units }
      @tell(to, "{id}: {from} asks for {quantity} {item}")
    }
  }
}

// Carries out the lines of `wished` that are allowed, and returns them. It expects the game to
// accept those, and to refuse each of the rest. `owing` has the ids of the requests that had
// something owed when the month began.
fn Model.give_orders(
  edit self,
  depot: Str,
  wished: Orders,
  owing: [Text],
  events: Events,
  game: Game,
) -> Orders {
  delay = if events.emergency { @world.emergency_delay } else { 0 }
  var given = Orders {}
  for id in wished.decline {
    tried = Orders { ..given, decline: given.decline + [id] }
    is_allowed = @asks.get(id)?.to == depot and owing.has(id) and not given.decline.has(id)
    if is_allowed { given = tried } else { expect_refused(tried, game, depot) }
  }

  for id in wished.withdraw {
    tried = Orders { ..given, withdraw: given.withdraw + [id] }
    is_allowed = @asks.get(id)?.from == depot and owing.has(id) and not given.withdraw.has(id)
    if is_allowed { given = tried } else { expect_refused(tried, game, depot) }
  }

  for purchase in wished.buy {
    tried = Orders { ..given, buy: given.buy + [purchase] }
    if @buy(depot, purchase, delay) { given = tried } else { expect_refused(tried, game, depot) }
  }

  for shipment in wished.send {
    tried = Orders { ..given, send: given.send + [shipment] }
    if @send(depot, shipment, delay) { given = tried } else { expect_refused(tried, game, depot) }
  }

  for line in wished.request {
    tried = Orders { ..given, request: given.request + [line] }
    is_allowed = @road_between(depot, line.to) is not none and @world.items.has(line.item)
    if is_allowed { given = tried } else { expect_refused(tried, game, depot) }
  }

  given.validate(game, depot)
  given
}

fn expect_refused(orders: Orders, game: Game, depot: Str) {
  expect orders.validate(game, depot) fails error.Error { status: 400, .. }
}

// The facilitator sets a budget, and the game is expected to refuse just when the model does.
// `saved` is the depot's orders, which the model has paid for already.
fn Model.set_budget(edit self, depot: Str, budget: Budget, saved: Orders?, edit game: Game) {
  paid = (saved else Orders {}).buy.sum(it => it.quantity * @world.items[it.item].price)
  if @world.depots[depot] is not :national {
    expect game.set_budget(depot, @month, budget, saved) fails error.Error { status: 400, .. }
  } else if paid > budget {
    expect game.set_budget(depot, @month, budget, saved) fails error.Error { status: 409, .. }
  } else {
    game.set_budget(depot, @month, budget, saved)
    @budgets[depot] = budget - paid
  }
}

fn Model.drive(edit self, events: Events) {
  for road in events.closed_roads {
    (one, other) = copy @world.roads[road].between
    for depot in [one, other] { @tell(depot, "{road} is closed") }
  }

  for at, unit in copy @units {
    :on_truck(trip) = unit.is_at else continue
    if @is_held_up(trip, events) { continue }
    if trip.months_left > 0 {
      @units[at].is_at = :on_truck(Trip { ..trip, months_left: trip.months_left - 1 })
    } else {
      @units[at].is_at = :on_shelf(trip.to)
      @mark_one(trip.fills, :on_the_way, :received)
      @tell(trip.to, "{unit.item} {unit.good_through} came from {trip.from else "the supplier"}")
    }
  }
}

// Issues one kit at a time, and returns how many it fell short by. The need is the depot's `nth`.
fn Model.meet(edit self, need: Need, nth: Int) -> Int {
  Need { depot, supply, quantity } = need
  items = @world.items.keys()
  for item in items {
    @needed.get_or_insert(item, 0) += quantity * @recipe(supply, item)
  }

  var short: Int = quantity
  while short > 0 and items.all(item => @shelved(depot, item) >= @recipe(supply, item)) {
    for item in items {
      for _ in 0..@recipe(supply, item) {
        date = @move_oldest(depot, item, :used)
        @tell(depot, "need {nth} used {item} {date}")
      }
    }

    short -= 1
  }

  @tell(depot, "need {nth} got {quantity - short} of {quantity} {supply}")
  short
}

// Returns the needs that it fell short of, with how far.
fn Model.meet_all(edit self, needs: [Need]) -> List<(Need, Int)> {
  var unmet = List<(Need, Int)>()
  for at, need in needs {
    short = @meet(need, nth: needs[..at].count(earlier => earlier.depot == need.depot))
    if short > 0 { unmet.push((need, short)) }
  }

  unmet
}

fn Model.discard_expired(edit self) {
  for at, unit in copy @units {
    if unit.good_through != @month { continue }
    match unit.is_at {
      :on_shelf(depot) => {
        @units[at].is_at = :discarded(Dump { depot, on_truck: false })
        @tell(depot, "{unit.item} {unit.good_through} expired")
      }
      :on_truck(trip) => {
        @units[at].is_at = :discarded(Dump { depot: trip.to, on_truck: true })
        @mark_one(trip.fills, :on_the_way, :spoiled)
      }
      :used | :discarded(_) => {}
    }
  }
}

fn news_in(report: DepotReport) -> News {
  var news = report.closed_roads.map(road => "{road} is closed")
  for it in report.requests {
    news.push("{it.id else "no id"}: {it.from} asks for {it.quantity} {it.item}")
  }

  for it in report.delivered {
    news.grow_by(it.quantity, "{it.item} {it.good_through} came from {it.from else "the supplier"}")
  }

  for nth, outcome in report.needs {
    news.push("need {nth} got {outcome.issued} of {outcome.needed} {outcome.supply}")
    for it in outcome.lots {
      news.grow_by(it.quantity, "need {nth} used {it.item} {it.good_through}")
    }
  }

  for it in report.discarded {
    news.grow_by(it.quantity, "{it.item} {it.good_through} expired")
  }

  news
}

// The rows of README.md's table of causes.
table Reason      | cause: Cause {
  coming          | :late
  expired_here    | :out_of_date
  on_other_shelf  | :elsewhere
  on_other_truck  | :elsewhere
  expired_far_off | :out_of_date
  waiting_far_off | :elsewhere
}

fn Unit.reason(self, short_depot: Str) -> Reason? {
  match @is_at {
    :on_truck(trip) => if trip.to == short_depot { :coming } else { :on_other_truck }
    :discarded(dump) => if dump.depot == short_depot { :expired_here } else { :expired_far_off }
    :on_shelf(depot) if depot == short_depot => none
    :on_shelf(_) => if @is_waiting { :waiting_far_off } else { :on_other_shelf }
    :used => none
  }
}

fn Model.place_of(self, unit: Unit, events: Events) -> Place? {
  match unit.is_at {
    :on_shelf(depot) if unit.is_waiting => :waiting(OnShelf { depot })
    :on_shelf(depot) => :shelf(OnShelf { depot })
    :on_truck(trip) =>
      :truck(OnTruck { from: trip.from, to: trip.to, road_closed: @is_held_up(trip, events) })
    :discarded(Dump { depot, on_truck }) =>
      :discarded(Discarded { depot, good_through: unit.good_through, on_truck })
    :used => none
  }
}

// Units of one item that a need lacked, and those of the game's findings that are yet to be
// checked.
data Lack { depot: Text, item: Text, unexplained: Int, findings: List<Finding>, never_bought: Int }

// Sets aside the parts that wait for incomplete kits, and expects the rest to be reported missing.
fn Model.expect_gaps(edit self, unmet: [(Need, Int)], report: Report) -> List<Lack> {
  var lacks = List<Lack>()
  for at, (need, short) in unmet {
    for item in @world.items.keys() {
      var missing = short * @recipe(need.supply, item)
      for edit unit in @units {
        if missing == 0 or unit.is_waiting { continue }
        if unit.item == item and unit.is_at == :on_shelf(need.depot) {
          unit.is_waiting = true
          missing -= 1
        }
      }

      gaps = report.shortages[at].gaps.filter(gap => gap.item == item)
      expect gaps.map(gap => Int(gap.missing)) == if missing > 0 { [missing] } else { [] }
      for gap in gaps {
        (findings, never_bought) = (gap.causes, gap.never_bought)
        lacks.push(Lack { depot: need.depot, item, unexplained: missing, findings, never_bought })
      }
    }
  }

  lacks
}

// Where a place comes in the order of blame, lowest first. `present` has the place of each unit of
// the item, before any was blamed. The rules don't order trucks, or discarded stock.
fn Model.rank(self, place: Place, short_depot: Text, present: [Place]) -> (Bool, Int, Int) {
  :shelf(OnShelf { depot }) | :waiting(OnShelf { depot }) = place else return (false, 0, 0)
  way = @quickest_way(depot, short_depot, [])
  (way is none, way else 0, -present.count(it => it == place))
}

// Expects a lack's next findings to blame as many units for this reason as they could, each in a
// place that really has them, and that no other outranks.
fn Model.expect_blame(
  edit self,
  edit lack: Lack,
  reason: Reason,
  events: Events,
  present: [Place],
) {
  loop {
    suspects = List.filled_by(@units.size, at => at).filter(at => {
      unit = @units[at]
      unit.item == lack.item and not unit.is_blamed and unit.reason(lack.depot) == reason
    })

    if lack.unexplained == 0 or suspects.is_empty() { return }
    expect not lack.findings.is_empty()
    finding = lack.findings.remove(0)
    there = suspects.filter(at => @place_of(@units[at], events) == finding.place)
    expect finding.cause == reason.cause
    expect finding.quantity == min(there.size, lack.unexplained) and finding.quantity >= 1

    rivals = Set.of(suspects.filter_map(at => @place_of(@units[at], events))).keys()
    expect @rank(finding.place, lack.depot, present)
      == rivals.map(place => @rank(place, lack.depot, present)).min()

    for at in there[..finding.quantity] { @units[at].is_blamed = true }
    lack.unexplained -= finding.quantity
  }
}

fn Model.expect_findings(edit self, unmet: [(Need, Int)], events: Events, report: Report) {
  var lacks = @expect_gaps(unmet, report)
  unblamed = @units.filter(unit => not unit.is_blamed)
  for reason in Reason.all {
    for edit lack in lacks {
      present =
        unblamed.filter(unit => unit.item == lack.item).filter_map(unit => @place_of(unit, events))
      @expect_blame(edit lack, reason, events, present)
    }
  }

  for lack in lacks {
    expect lack.findings.is_empty() and lack.never_bought == lack.unexplained
  }

  // Only a discarded unit stays blamed.
  for edit unit in @units {
    unit.is_waiting = false
    if unit.is_at is not :discarded(_) { unit.is_blamed = false }
  }
}

// Checks the totals by themselves, without the order in which stock is blamed.
fn Model.expect_causes(edit self, item: Str, unmet: [(Need, Int)], report: Report) {
  var lacking = 0, never_bought = 0, waiting = 0
  discarded = @units.count(unit => unit.item == item and unit.is_at is :discarded(_))
  waste = discarded - @blamed_waste.get_or_insert(item, 0)
  for depot in @world.depots.keys() {
    gaps = report.shortages
      .filter(shortage => shortage.depot == depot)
      .flat_map(shortage => shortage.gaps.filter(gap => gap.item == item))
    causes = gaps.flat_map(gap => gap.causes)
    lacking_here =
      unmet.filter(it => it.0.depot == depot).sum(it => it.1 * @recipe(it.0.supply, item))
    missing = max(lacking_here - @shelved(depot, item), 0)
    inbound =
      @units.count(unit => unit.item == item and unit.is_at is :on_truck(trip) and trip.to == depot)
    expect gaps.sum(gap => gap.missing) == missing
    expect causes.filter(it => it.cause is :late).sum(it => it.quantity) == min(missing, inbound)

    lacking += lacking_here
    waiting += causes.filter(it => it.place is :waiting(_)).sum(it => it.quantity)
    never_bought += gaps.sum(gap => gap.never_bought)
    @blamed_waste[item] += causes.filter(it => it.cause is :out_of_date).sum(it => it.quantity)
  }

  // Waiting parts, and then `never_bought`, account for just what every unit that wasn't used
  // couldn't have made up.
  idle = @units.count(unit => unit.item == item and unit.is_at is :on_shelf(_) | :on_truck(_))
  expect waiting + never_bought == max(lacking - idle - waste, 0)
  expect @blamed_waste[item] <= discarded
}

// Expects the game to have each unit of an item where the model does, with the same date, and on a
// truck that's due in the same month.
fn Model.expect_stock(self, item: Str, game: Game) {
  ledger = game.stock[item]
  units = @units.filter(unit => unit.item == item)
  expect ledger.bought == units.size
  expect ledger.used == units.count(unit => unit.is_at is :used)
  expect ledger.discarded == units.count(unit => unit.is_at is :discarded(_))
  for depot, _ in @world.depots {
    dates = units.filter(unit => unit.is_at == :on_shelf(depot)).map(unit => unit.good_through)
    lots = ledger.lots_at(depot)
    expect lots.flat_map(lot => List.filled(lot.quantity, Int(lot.good_through))) == dates.sorted()
  }

  loads = units.filter_map(unit => {
    :on_truck(trip) = unit.is_at else return none
    load(trip.from, trip.to, unit.good_through, @month + trip.months_left)
  })

  cargoes = ledger.trucks.flat_map(it => {
    List.filled(it.lot.quantity, load(it.route.from, it.route.to, it.lot.good_through, it.arrives))
  })

  expect cargoes.sorted() == loads.sorted()
}

// A tally's fields, as they're sent.
fn counts(units: [Standing]) -> Text {
  fields = Standing.all.map(it => "\"{it.name}\":{units.count(unit => unit == it)}")
  "\"quantity\":{units.size},{fields.join(",")}"
}

fn Ask.listed(self) -> Text {
  "\{\"id\":\"{@id}\",\"from\":\"{@from}\",\"to\":\"{@to}\",\"item\":\"{@item}\","
    + "\"month\":{@month},{counts(@units)}}"
}

fn is_awaited(unit: Standing) -> Bool { unit is :owed | :on_the_way }

fn Model.expect_dealings(self, depot: Str, game: Game) {
  dealings = game.dealings(depot)
  asks = oldest_first(@asks.values()).filter(it => it.from == depot or it.to == depot)
  for only_open in [false, true] {
    var listed = List<Text>(), from: Text? = none
    loop {
      page = dealings.page(from, only_open)
      listed.append(page.requests.map(it => json.encode(it)))
      from = page.next else break
    }

    expect listed
      == asks.filter(it => not only_open or it.units.any(is_awaited)).map(it => it.listed())
  }

  for item, _ in @world.items {
    incoming = asks.filter(it => it.item == item and it.to == depot).flat_map(it => it.units)
    own = asks.filter(it => it.item == item and it.from == depot).flat_map(it => it.units)
    expect dealings.owes()[item] == incoming.count(unit => unit is :owed)
    expect dealings.awaits()[item] == own.count(is_awaited)
  }
}

fn Model.expect_asked(self, depot: Text, item: Text, report: Report) {
  earlier = @asks.values().filter(it => it.from == depot and it.item == item and it.month < @month)
  expected = Map.of(earlier, ask => {
    (ask.to, "\{{counts(earlier.filter(it => it.to == ask.to).flat_map(it => it.units))}}")
  })

  found = report.asked[(depot, item)]
  expect Map.of(found.keys(), neighbor => (neighbor, json.encode(found[neighbor]))) == expected
}

fn Model.demand(self) -> Map<Text, Demand> {
  Map.of(@world.items.keys(), item => {
    needed = @needed.get(item) else 0
    bought = @units.count(unit => unit.item == item)
    (Text(item), Demand { needed, underbought: if needed > bought { needed - bought } else { 0 } })
  })
}

fn load(from: Text?, to: Str, good_through: Int, arrives: Int) -> Text {
  "{from else "the supplier"} to {to}, due in {arrives} and good through {good_through}"
}

fn expect_agreement(edit rng: Rng, world: World) {
  scenario = any_scenario(edit rng, world)
  scenario.validate("scenario")
  var game = Game(scenario), model = Model(scenario)
  for events in scenario.script {
    var given = Map<Text, Orders>()
    owing = model.asks.filter((_, ask) => ask.units.has(:owed)).keys()
    for depot, _ in world.depots {
      if rng.chance(0.15) {
        model.set_budget(depot, any_budget(edit rng), none, edit game)
      }

      if rng.chance(0.2) { continue }
      wished = any_orders(edit rng, world, model.month)
      given[depot] = model.give_orders(depot, wished, owing, events, game)
      if rng.chance(0.15) {
        model.set_budget(depot, any_budget(edit rng), given[depot], edit game)
      }
    }

    report = game.resolve(given)
    model.update_asks(given)
    model.drive(events)
    unmet = model.meet_all(events.needs)
    expect report.shortages.map(it => "{it.depot} {it.supply} {it.short} of {it.needed}")
      == unmet.map(((need, short)) => "{need.depot} {need.supply} {short} of {need.quantity}")
    model.expect_findings(unmet, events, report)
    for item, _ in world.items { model.expect_causes(item, unmet, report) }

    model.discard_expired()
    expect report.emergency == events.emergency
    for depot, _ in world.depots {
      expect report.depots[depot].orders == (given.get(depot) else Orders {})
      expect news_in(report.depots[depot]).sorted() == (model.news.get(depot) else []).sorted()
      model.expect_dealings(depot, game)
    }

    for shortage in report.shortages {
      for gap in shortage.gaps { model.expect_asked(shortage.depot, gap.item, report) }
    }

    model.news.clear()
    model.month += 1
    for item, _ in world.items { model.expect_stock(item, game) }
    for depot, budget in model.budgets { expect game.budgets[depot] == budget }
    expect demand.by_item(game) == model.demand()
  }
}

test "the game agrees with a model that follows every unit" (seed: u64) {
  var rng = random.new(seed)
  expect_agreement(edit rng, valley().world)
}

test "the game agrees with the model on any map, and with any catalog" (seed: u64) {
  var rng = random.new(seed)
  world = any_world(edit rng)
  expect_agreement(edit rng, world)
}
