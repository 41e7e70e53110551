// Plays generated exercises in the game and in a slow model, which follows every unit by itself.
// The model is written from the rules in README.md, and calls none of the game's code.
import error
import ./game { Game }
import ./orders { Orders, Purchase, Shipment }
import ./report { Report }
import ./samples { valley }
import ./scenario { Events, Need, OpeningLot }

type Depot = capital | hill | delta
type Item = water | tarp
type Supply = water | tarp | family
type Few = Int where 1 <= it <= 6

type Move =
  | buy(Item, Few)
  | send(Depot, Depot, Item, Few)
  | need(Depot, Supply, Few)
  | close_highway
  | close_causeway
  | emergency

type Moves = List<Move> where it.size <= 10
type Months = List<Moves> where 1 <= it.size <= 9
type Opening = List<(Depot, Item, Few, Few)> where it.size <= 20

// The sample's world.
table recipe(supply: Supply, item: Item) -> Int {
  :water  | :water => 1
  :tarp   | :tarp  => 1
  :family | :water => 2
  :family | :tarp  => 1
  _       | _      => 0
}

table distance(from: Depot, to: Depot) -> Int? {
  :capital | :hill    => 0
  :hill    | :capital => 0
  :hill    | :delta   => 1
  :delta   | :hill    => 1
  _        | _        => none
}

data Trip { from: Depot?, to: Depot, months_left: Int }
type Whereabouts = on_shelf(Depot) | on_truck(Trip) | used | discarded
data Unit { item: Item, good_through: Int, is_at: Whereabouts }

// `blamed_waste` counts the discarded units of each item that have explained a shortage.
type Model { units: List<Unit> = [], budget: Int = 100, blamed_waste: [Int; 2] = [0, 0] }

fn Model.add(edit self, count: Int, unit: Unit) { @units.grow_by(count, unit) }

fn Model.shelved(self, depot: Depot, item: Item) -> Int {
  @units.count(unit => unit.item == item and unit.is_at == :on_shelf(depot))
}

fn Model.move_oldest(edit self, depot: Depot, item: Item, count: Int, to: Whereabouts) {
  @units.sort_by(unit => unit.good_through)
  for _ in 0..count {
    at = @units.find_where(unit => unit.item == item and unit.is_at == :on_shelf(depot))
    @units[at else panic("the model counts before it moves")].is_at = to
  }
}

// Carries out the moves that are allowed, and returns them as orders. It expects the game to refuse
// the rest.
fn Model.give_orders(edit self, moves: Moves, month: Int, game: Game) -> Map<Text, Orders> {
  var given = Map.of(Depot.all, depot => (copy depot.name, Orders {}))
  delay = if moves.has(:emergency) { 1 } else { 0 }
  for move in moves {
    depot = match move {
      :buy(_, _) => Depot.capital
      :send(from, _, _, _) => from
      else => continue
    }

    var tried = copy given[depot.name], is_allowed = false
    if move is :buy(item, quantity) {
      tried.buy.push(Purchase { item: item.name, quantity })
      (price, life) = if item is :water { (1, 3) } else { (5, 24) }
      is_allowed = price * quantity <= @budget
      if is_allowed {
        @budget -= price * quantity
        trip = Trip { from: none, to: depot, months_left: 1 + delay }
        @add(quantity, Unit { item, good_through: month + life, is_at: :on_truck(trip) })
      }
    } else if move is :send(from, to, item, quantity) {
      tried.send.push(Shipment { to: to.name, item: item.name, quantity })
      if distance(from, to) is some(months) and quantity <= @shelved(from, item) {
        is_allowed = true
        @move_oldest(from, item, quantity, :on_truck(Trip {
          from,
          to,
          months_left: months + delay,
        }))
      }
    }

    if is_allowed {
      tried.validate(game, depot.name)
      given[depot.name] = tried
    } else {
      expect tried.validate(game, depot.name) fails error.Error { status: 400, .. }
    }
  }

  given
}

fn Model.drive(edit self, moves: Moves) {
  for edit unit in @units {
    :on_truck(trip) = copy unit.is_at else continue
    if trip.from is some(from) {
      closure: Move = if from is :delta or trip.to is :delta {
        :close_causeway
      } else {
        :close_highway
      }

      if moves.has(closure) { continue }
    }

    unit.is_at = if trip.months_left == 0 {
      :on_shelf(trip.to)
    } else {
      :on_truck(Trip { ..trip, months_left: trip.months_left - 1 })
    }
  }
}

// Issues one kit at a time, and returns the needs that it fell short of, with how far.
fn Model.meet_needs(edit self, moves: Moves) -> List<(Depot, Supply, Int)> {
  var unmet = List<(Depot, Supply, Int)>()
  for move in moves {
    :need(depot, supply, quantity) = move else continue
    var short: Int = quantity
    while short > 0 and Item.all.all(item => @shelved(depot, item) >= recipe(supply, item)) {
      for item in Item.all { @move_oldest(depot, item, recipe(supply, item), :used) }
      short -= 1
    }

    if short > 0 { unmet.push((depot, supply, short)) }
  }

  unmet
}

fn Model.expect_causes(edit self, item: Item, unmet: [(Depot, Supply, Int)], report: Report) {
  var lacking = 0, never_bought = 0
  waste =
    @units.count(unit => unit.item == item and unit.is_at is :discarded) - @blamed_waste[Int(item)]
  for depot in Depot.all {
    gaps = report.shortages
      .filter(shortage => shortage.depot == depot.name)
      .flat_map(shortage => shortage.gaps.filter(gap => gap.item == item.name))
    causes = gaps.flat_map(gap => gap.causes)
    lacking_here = unmet.filter(it => it.0 == depot).sum(it => it.2 * recipe(it.1, item))
    missing = max(lacking_here - @shelved(depot, item), 0)
    inbound =
      @units.count(unit => unit.item == item and unit.is_at is :on_truck(trip) and trip.to == depot)
    expect gaps.sum(gap => gap.missing) == missing
    expect causes.filter(it => it.cause is :late).sum(it => it.quantity) == min(missing, inbound)

    lacking += lacking_here
    never_bought += gaps.sum(gap => gap.never_bought)
    @blamed_waste[Int(item)] += causes.filter(it => it.cause is :out_of_date).sum(it => it.quantity)
  }

  // Too little was bought only if every unit that wasn't used couldn't have closed the gaps.
  idle = @units.count(unit => unit.item == item and unit.is_at is :on_shelf(_) | :on_truck(_))
  expect never_bought == max(lacking - idle - waste, 0)
  expect @blamed_waste[Int(item)]
    <= @units.count(unit => unit.item == item and unit.is_at is :discarded)
}

fn Model.expect_stock(self, item: Item, game: Game) {
  ledger = game.stock[item.name]
  units = @units.filter(unit => unit.item == item)
  expect ledger.bought == units.size
  expect ledger.used == units.count(unit => unit.is_at is :used)
  expect ledger.discarded == units.count(unit => unit.is_at is :discarded)
  for depot in Depot.all {
    dates = units.filter(unit => unit.is_at == :on_shelf(depot)).map(unit => unit.good_through)
    lots = ledger.lots_at(depot.name)
    expect lots.flat_map(lot => List.filled(lot.quantity, Int(lot.good_through))) == dates.sorted()
  }
}

fn events_of(moves: Moves) -> Events {
  var events = Events {}
  for move in moves {
    match move {
      :need(depot, supply, quantity) =>
        events.needs.push(Need { depot: depot.name, supply: supply.name, quantity })
      :close_highway => events.closed_roads.push("highway")
      :close_causeway => events.closed_roads.push("causeway")
      :emergency => events.emergency = true
      :buy(_, _) | :send(_, _, _, _) => {}
    }
  }

  events
}

test "the game agrees with a model that follows every unit" (opening: Opening, months: Months) {
  var scenario = valley(), model = Model {}
  scenario.script = months.map(events_of)
  scenario.stock = []
  for (depot, item, quantity, good_through) in opening {
    scenario.stock.push(OpeningLot { depot: depot.name, item: item.name, quantity, good_through })
    model.add(quantity, Unit { item, good_through, is_at: :on_shelf(depot) })
  }

  var game = Game(scenario)
  for at, moves in months {
    month = at + 1
    report = game.resolve(model.give_orders(moves, month, game))
    model.drive(moves)
    unmet = model.meet_needs(moves)
    expect report.shortages.map(it => "{it.depot} {it.supply} {it.short}")
      == unmet.map(((depot, supply, short)) => "{depot.name} {supply.name} {short}")
    for item in Item.all { model.expect_causes(item, unmet, report) }

    for edit unit in model.units {
      if unit.good_through == month and unit.is_at is not :used { unit.is_at = :discarded }
    }

    for item in Item.all { model.expect_stock(item, game) }
    expect game.budgets["capital"] == model.budget
  }
}
