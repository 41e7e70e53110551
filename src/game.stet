// The true state of an exercise, which no keeper sees whole, and how a month is resolved.
import error
import json { Json }
import server/store
import ./kits { ItemLot, Stock }
import ./ledger { Account, Ledger, Route }
import ./orders { Orders }
import ./report { Delivery, DepotReport, IncomingRequest, Outcome, Report }
import ./scenario { Budget, Events, Need, Scenario, Script }
import ./shelf { Lot, Month, Shelf }
import ./shortages { Unblamed, Unmet }
import ./world { Name, World }

// `month` is the one that's being planned. Once the script has run out, it's one past the last.
pub type Game {
  pub readonly world: World,
  pub readonly script: Script,
  pub readonly month: Month,
  pub readonly budgets: Map<Text, Budget>,
  pub readonly stock: Stock,
  unblamed: Unblamed,
}

pub Game is store.Row
pub Game is Equal

// The scenario has to have passed `validate`.
pub fn Game.new(scenario: Scenario) -> Game {
  var stock: Stock = Map.of(scenario.world.items.keys(), item => (item, Ledger()))
  for opening in scenario.stock {
    lot = Lot { quantity: opening.quantity, good_through: opening.good_through }
    stock[opening.item].add_opening_stock(opening.depot, lot)
  }

  var budgets = Map<Text, Budget>()
  for depot, _ in scenario.world.depots { budgets[depot] = scenario.budgets.get(depot) else 0 }
  unblamed: Unblamed = Map.of(stock.keys(), item => (item, []))
  Game { world: scenario.world, script: scenario.script, month: 1, budgets, stock, unblamed }
}

pub fn Game.is_over(self) -> Bool { @month > @script.size }

pub fn Game.is_emergency(self) -> Bool { not @is_over() and @script[@month - 1].emergency }

pub fn Game.must_be_in(self, month: Month) {
  claim succeeds == (month == @month and month <= @script.size)

  if @is_over() { fail error.conflict("the exercise is over", code: "over") }
  if month != @month {
    fail error.conflict("this is month {@month}", code: "wrong_month")
  }
}

// What one depot has. `shelves` lists every item, with the earliest lot to expire first.
pub data Holdings is Json { budget: Int, shelves: Map<Text, List<Lot>> }

pub fn Game.holdings(self, depot: Str) -> Holdings {
  var shelves = Map<Text, List<Lot>>()
  for item, ledger in @stock { shelves[item] = ledger.lots_at(depot) }
  Holdings { budget: @budgets[depot], shelves }
}

pub fn Game.accounts(self) -> Map<Text, Account> {
  Map.of(@stock.keys(), item => (item, @stock[item].account()))
}

// Replaces a month of the script that hasn't been resolved yet.
pub fn Game.rewrite(edit self, month: Month, events: Events) {
  claim @month == old @month and @script.size == (old @script).size
  claim every at in 0..min(@month - 1, @script.size) { @script[at] == (old @script)[at] }

  if month > @script.size { fail error.not_found() }
  if month < @month {
    fail error.conflict("that month has been resolved", code: "wrong_month")
  }

  events.validate(@world, "")
  @script[month - 1] = events
}

// Plays the current month. `orders` has those that were given, by depot, and each has to have
// passed `validate` in this month.
pub fn Game.resolve(edit self, orders: Map<Text, Orders>) -> Report {
  require not @is_over()

  claim @month == old @month + 1

  // Whatever leaves a shelf is judged by the month that's being played.
  claim before Shelf.pick(_, _, month) { month == old @month }

  events = copy @script[@month - 1]
  var report = Report {
    emergency: events.emergency,
    depots: Map.of(
      @world.depots.keys(),
      depot => (depot, DepotReport { orders: orders.get(depot) else Orders {} }),
    ),
  }

  // Every truck is loaded before any arrives, so each depot ships from the shelves that its keeper
  // saw, whatever order the depots are in.
  delay = if events.emergency { @world.emergency_delay } else { 0 }
  for depot in @world.depots.keys() {
    if orders.get(depot) is some(given) { @carry_out(depot, given, delay, edit report) }
  }

  closed = @close_roads(events.closed_roads, edit report)
  @drive_trucks(closed, edit report)

  var unmet = List<Unmet>()
  for need in events.needs {
    if @meet(need, edit report) is some(lacking) { unmet.push(lacking) }
  }

  report.shortages = shortages.trace_all(unmet, @stock, @month, closed, edit @unblamed)
  @discard_expired(edit report)
  @month += 1
  report
}

fn Game.carry_out(edit self, depot: Str, orders: Orders, delay: Int, edit report: Report) {
  for purchase in orders.buy {
    item = @world.items[purchase.item]
    @budgets[depot] -= purchase.quantity * item.price

    // A shelf life counts from the month in which the lot would arrive with no delay.
    due = @month + item.lead_time
    lot = Lot { quantity: purchase.quantity, good_through: due + item.shelf_life - 1 }
    @stock[purchase.item].buy(depot, lot, arrives: due + delay)
  }

  for shipment in orders.send {
    months = @world.travel_time(depot, shipment.to) else panic("checked orders follow a road")
    arrives = @month + months + delay

    // allow(slow-guard): it adds up one shelf's lots, which `send` goes through anyway.
    @stock[shipment.item].send(depot, shipment.to, shipment.quantity, @month, arrives)
  }

  for appeal in orders.request {
    request = IncomingRequest { from: depot, item: appeal.item, quantity: appeal.quantity }
    report.depots[appeal.to].requests.push(request)
  }
}

// Tells the depots at both ends of each closed road, and returns the routes that can't be driven.
fn Game.close_roads(self, closed_roads: [Name], edit report: Report) -> Set<Route> {
  var closed = Set<Route>()
  for name, road in @world.roads {
    if not closed_roads.has(name) { continue }
    for route in road.routes() {
      closed.add(route)
      report.depots[route.to].closed_roads.push(name)
    }
  }

  closed
}

fn Game.drive_trucks(edit self, closed: Set<Route>, edit report: Report) {
  for item in @stock.keys() {
    for cargo in @stock[item].drive(@month, closed) {
      Lot { quantity, good_through } = cargo.lot
      delivery = Delivery { from: cargo.route.from, item, quantity, good_through }
      report.depots[cargo.route.to].delivered.push(delivery)
    }
  }
}

// Issues what it can, and returns the rest of the need, if any.
fn Game.meet(edit self, need: Need, edit report: Report) -> Unmet? {
  Need { depot, supply, quantity: needed } = need
  parts = @world.parts_of(supply) else panic("a checked script needs only known supplies")
  made = kits.assemble(edit @stock, depot, parts, needed, @month)
  report.depots[depot].needs.push(Outcome { supply, needed, issued: made.kits, lots: made.lots })
  if made.kits == needed { return none }
  Unmet { depot, supply, needed, short: needed - made.kits, parts }
}

fn Game.discard_expired(edit self, edit report: Report) {
  for item in @stock.keys() {
    wasted = @stock[item].discard_expired(@month)
    shortages.remember_waste(edit @unblamed, item, wasted)
    for waste in wasted {
      // A keeper doesn't see the trucks on their way, and so isn't told what expired on one.
      if not waste.on_truck {
        report.depots[waste.depot].discarded.push(ItemLot(item, waste.lot))
      }
    }
  }
}
