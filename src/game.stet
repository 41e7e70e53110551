// The true state of an exercise, which no keeper sees whole, and how a month is resolved.
import error
import json { Json }
import server/store
import ./budgets { Budget, Budgets }
import ./dealings { Dealings }
import ./dispatch { Departure, kept, purchases_in, shipments_in }
import ./ledger { Account, Ledger }
import ./orders { cost_of, Orders }
import ./phases { needed_in, fell_short, scripted, shortages_at, wanting }
import ./report { Report }
import ./scenario { Events, Revision, Scenario, Script }
import ./shelf { Lot, Month, Shelf }
import ./shortages { blamed_on_shelf, missing }
import ./stock { is_stocked, lasting_at, max_intake, Stock }
import ./waste { is_all_discarded, Unblamed }
import ./ways
import ./world { max_quantity, World }

// `month` is the one that's being planned. Once the script has run out, it's one past the last.
pub type Game {
  pub readonly world: World,
  pub readonly script: Script,
  pub readonly month: Month,
  pub readonly budgets: Budgets,
  pub readonly stock: Stock,
  unblamed: Unblamed,
}
  // Stock on a shelf or a truck is looked for afresh each month.
  claim is_all_discarded(@unblamed)
  // No count of units can overflow.
  claim is_stocked(@stock, @world, @month * max_intake)

pub Game is store.Row
pub Game is Equal

// The scenario has to have passed `validate`.
pub fn Game.new(scenario: Scenario) -> Game {
  var stock: Stock = Map.of(scenario.world.items.keys(), item => (item, Ledger()))
  for at, opening in scenario.stock {
    invariant is_stocked(stock, scenario.world, at * max_quantity)

    lot = Lot { quantity: opening.quantity, good_through: opening.good_through }
    stock[opening.item].add_opening_stock(opening.depot, lot)
  }

  var budgets: Budgets = Map()
  for depot, _ in scenario.world.depots { budgets[depot] = scenario.budgets.get(depot) else 0 }
  unblamed: Unblamed = Map.of(stock.keys(), item => (item, []))
  Game { world: scenario.world, script: scenario.script, month: 1, budgets, stock, unblamed }
}

pub fn Game.is_over(self) -> Bool { @month > @script.size }

pub fn Game.is_emergency(self) -> Bool { not @is_over() and @script[@month - 1].emergency }

pub fn Game.must_be_in(self, month: Int) {
  claim succeeds == (month == @month and month <= @script.size)

  if @is_over() { fail error.conflict("the exercise is over", code: "over") }
  if month != @month {
    fail error.conflict("this is month {@month}", code: "wrong_month")
  }
}

// What one depot has. `shelves` lists every item, with the earliest lot to expire first.
pub data Holdings is Json { budget: Int, shelves: Map<Text, List<Lot>> }

pub fn Game.holdings(self, depot: Str) -> Holdings {
  claim @budgets.get(depot) == result.budget
  claim every item, _ in result.shelves { @world.items.has(item) }
  claim every item, _ in @world.items {
    result.shelves.get(item) is some(lots)
      and @stock.get(item) is some(ledger)
      and lots == ledger.lots_at(depot)
  }

  Holdings { budget: @budgets[depot], shelves: @shelves_at(depot) }
}

// This reads no budget, which `budgets_are_hidden` relies on.
fn Game.shelves_at(self, depot: Str) -> Map<Text, List<Lot>> {
  var shelves = Map<Text, List<Lot>>()
  for item, _ in @world.items { shelves[item] = @stock[item].lots_at(depot) }
  shelves
}

pub fn Game.dealings(self, depot: Str) -> Dealings { Dealings(@stock, depot) }

pub fn Game.accounts(self) -> Map<Text, Account> {
  Map.of(@stock.keys(), item => (item, @stock[item].account()))
}

// Changes a month of the script that hasn't been resolved yet.
pub fn Game.rewrite(edit self, month: Month, sent: Revision) {
  claim @month == old @month and @script.size == (old @script).size
  claim every at in 0..min(@month - 1, @script.size) { @script[at] == (old @script)[at] }

  // Each field that's sent replaces the old one whole, and the rest stay as they were.
  claim if succeeds {
    (was, now) = ((old @script)[month - 1], @script[month - 1])
    now.needs == (sent.needs else was.needs)
      and now.closed_roads == (sent.closed_roads else was.closed_roads)
      and now.emergency == (sent.emergency else was.emergency)
  }

  // No other month changes, and not even that one if it's refused.
  claim every at in 0..@script.size {
    if at != month - 1 or fails { @script[at] == (old @script)[at] }
  }

  // The orders that have been given stay allowed.
  claim identical(self, Game { ..old self, script: @script })

  if month > @script.size { fail error.not_found() }
  if month < @month {
    fail error.conflict("that month has been resolved", code: "wrong_month")
  }

  current = @script[month - 1]
  events = Events {
    needs: sent.needs else current.needs,
    closed_roads: sent.closed_roads else current.closed_roads,
    emergency: sent.emergency else current.emergency,
  }

  events.validate(@world, path: "")
  @script[month - 1] = events
}

// Replaces what a depot has left to spend. `saved` is its orders for this month, if it has any.
pub fn Game.set_budget(edit self, depot: Str, month: Int, budget: Budget, saved: Orders?) {
  claim succeeds
    == (@world.depots.get(depot) == :national
      and month == @month
      and month <= @script.size
      and if saved is some(orders) { cost_of(orders.buy, @world) <= budget })

  // Nothing changes but that depot's budget, and not even that if it's refused.
  claim if succeeds { @budgets.get(depot) == budget }
  claim every other: Text {
    if other != depot or fails { @budgets.get(other) == (old @budgets).get(other) }
  }

  claim identical(self, Game { ..old self, budgets: @budgets })

  @world.check_has_budget(depot, "depot")
  @must_be_in(month)

  // Orders that were accepted are carried out, so a cut has to leave enough to pay for them.
  cost = if saved is some(orders) { orders.cost(@world) } else { 0 }
  if budget < cost {
    fail error.conflict("this month's saved orders cost {cost}", code: "committed")
  }

  @budgets[depot] = budget
}

// Plays the current month. `orders` has those that were given, by depot.
pub fn Game.resolve(edit self, orders: Map<Text, Orders>) -> Report {
  require not @is_over()
  proved require every depot, given in orders { given.are_allowed(self, depot) }

  claim @month == old @month + 1
  claim identical(@script, old @script) and identical(@world, old @world)

  // Whatever leaves a shelf is judged by the month that's being played.
  claim before Shelf.pick(_, _, month) { month == old @month }

  // Each depot pays for its own purchases, and is left with 0 or more.
  claim every depot, was in old @budgets {
    @budgets.get(depot) is some(left)
      and left >= 0
      and left == was - cost_of(purchases_in(orders, old @world, depot), old @world)
  }

  // Each depot's report has its own shipments, and its own needs from the script, in order.
  claim every depot: Text {
    result.shipments_from(depot) == shipments_in(orders, old @world, depot)
  }

  claim every depot: Text {
    needed_in(result.outcomes_at(depot)) == scripted((old @script)[old @month - 1].needs, depot)
  }

  // A kit is reported as issued only with all of its parts, and none of them expired.
  claim every depot: Text {
    every outcome in result.outcomes_at(depot) { outcome.is_whole(old @world, old @month) }
  }

  // A report explains its depot's shelves, date by date. The oldest units left as its orders said,
  // and the rest, with what was delivered, were issued, were discarded or are still there.
  claim every depot: Text, item: Text, date: Int {
    if date >= old @month {
      lasting_at(@stock, depot, item, date)
          + result.issued(depot, item, date)
          + result.discarded(depot, item, date)
        == result.delivered(depot, item, date)
          + kept(old @stock, result.shipments_from(depot), old @month, depot, item, date)
    }
  }

  // Nothing that's reported as discarded could have been used next month.
  claim every depot: Text, item: Text { result.discarded(depot, item, old @month + 1) == 0 }

  // There's a shortage for each need that wasn't met in full, and for no other.
  claim every depot: Text {
    shortages_at(result.shortages, depot) == fell_short(result.outcomes_at(depot))
  }

  // Nobody goes without a supply while their depot has every part of one, even one about to expire.
  claim every shortage in result.shortages {
    any item: Text {
      lasting_at(@stock, shortage.depot, item, old @month)
          + result.discarded(shortage.depot, item, old @month)
        < (old @world).recipe(shortage.supply, item)
    }
  }

  // What's missing is what the shortages would have taken, less what the depot could still use.
  claim every depot: Text, item: Text {
    missing(result.shortages, depot, item) == max(
      wanting(result.shortages, old @world, depot, item)
        - lasting_at(@stock, depot, item, old @month)
        - result.discarded(depot, item, old @month),
      0,
    )
  }

  // A depot is never blamed for more than it could still use, whether that's waiting or not.
  claim every depot: Text, item: Text {
    blamed_on_shelf(result.shortages, depot, item)
      <= lasting_at(@stock, depot, item, old @month) + result.discarded(depot, item, old @month)
  }

  events = copy @script[@month - 1]
  var report = phases.blank_report(@world, events.emergency, orders)

  // Every truck is loaded before any arrives, so each depot ships from the shelves that its keeper
  // saw, whatever order the depots are in.
  delay = if events.emergency { @world.emergency_delay } else { 0 }
  departure = Departure { month: @month, delay }
  dispatch.load_trucks(edit @stock, edit @budgets, @world, orders, departure)

  // The trucks have left, so none is turned back, and none fills a request of this month.
  phases.close_requests(edit @stock, orders)
  phases.open_requests(edit @stock, @world, orders, @month, edit report)

  closed = phases.close_roads(@world, events.closed_roads, edit report)
  phases.drive_trucks(edit @stock, @month, closed, edit report)
  unmet = phases.meet_needs(edit @stock, @world, events.needs, @month, edit report)
  report.shortages =
    shortages.trace_all(unmet, @stock, @month, closed, ways.quickest(@world), edit @unblamed)
  proof phases.shortages_follow_needs(report.shortages, unmet, @world)
  spec stocked = @stock
  phases.discard_expired(edit @stock, @month, edit @unblamed, edit report)
  prove every depot: Text, item: Text {
    lasting_at(@stock, depot, item, @month) + report.discarded(depot, item, @month)
      == lasting_at(stocked, depot, item, @month)
  }

  // This comes last, so that it counts what spoiled in this month.
  report.asked = phases.tally_asked(@stock, report.shortages, @month)
  @month += 1
  report
}
