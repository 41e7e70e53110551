// The parts of a month that are written up in its report. `Game.resolve` puts them in order.
import ./dispatch { shipments_in }
import ./gaps { lacking, Unmet }
import ./kits { ItemLot }
import ./ledger { Cargo, cleared, Route, unloaded, Waste }
import ./orders { RequestLine, Orders }
import ./report { Delivery, DepotReport, IncomingRequest, Outcome, Report }
import ./requests { Asked, Closing, Request }
import ./scenario { Need }
import ./shelf { Lot, Month, Shelf }
import ./shortages { are_about, Shortage }
import ./stock { has_same_purchases, lasting_at, Stock }
import ./waste { is_all_discarded, remember_waste, Unblamed }
import ./world { Name, World }

pub fn blank_report(world: World, emergency: Bool, orders: Map<Text, Orders>) -> Report {
  claim every depot: Text {
    result.shipments_from(depot) == shipments_in(orders, world, depot)
  }

  claim every depot: Text { result.outcomes_at(depot).is_empty() }
  claim every depot: Text, item: Text, date: Int {
    result.delivered(depot, item, date) == 0 and result.discarded(depot, item, date) == 0
  }

  Report {
    emergency,
    depots: Map.of(
      world.depots.keys(),
      depot => (depot, DepotReport { orders: orders.get(depot) else Orders {} }),
    ),
  }
}

// A request that both ends close is withdrawn, since nothing is then left to decline.
pub fn close_requests(edit stock: Stock, orders: Map<Text, Orders>) {
  claim has_same_purchases(stock, old stock)
  claim every depot: Text, item: Text, date: Int {
    lasting_at(stock, depot, item, date) == lasting_at(old stock, depot, item, date)
  }

  for closing in [Closing.withdraw, Closing.decline] {
    var ids = Set<Text>()
    for _, given in orders { ids.extend(given.ids_to(closing)) }
    if ids.is_empty() { continue }
    for item in stock.keys() { stock[item].close_requests(ids, closing) }
  }
}

pub fn open_requests(
  edit stock: Stock,
  world: World,
  orders: Map<Text, Orders>,
  month: Month,
  edit report: Report,
) {
  claim report.adds_only(:notices, to: old report)
  claim has_same_purchases(stock, old stock)
  claim every depot: Text, item: Text, date: Int {
    lasting_at(stock, depot, item, date) == lasting_at(old stock, depot, item, date)
  }

  for depot, _ in world.depots {
    for at, line in (orders.get(depot) else continue).request {
      RequestLine { to, item, quantity } = line
      request = Request(depot, month, line: at + 1, quantity)
      stock[item].open_request(Route { from: to, to: depot }, request)
      report.depots[to].requests.push(IncomingRequest {
        id: request.id,
        from: depot,
        item,
        quantity,
      })
    }
  }
}

// Tells the depots at both ends of each closed road, and returns the routes that can't be driven.
pub fn close_roads(world: World, closed_roads: [Name], edit report: Report) -> Set<Route> {
  claim report.adds_only(:notices, to: old report)

  var closed = Set<Route>()
  for name, road in world.roads {
    if not closed_roads.has(name) { continue }
    for route in road.routes() {
      closed.add(route)
      report.depots[route.to].closed_roads.push(name)
    }
  }

  closed
}

pub fn drive_trucks(edit stock: Stock, month: Month, closed: Set<Route>, edit report: Report) {
  claim report.adds_only(:deliveries, to: old report)
  claim every depot: Text, item: Text, date: Int {
    lasting_at(stock, depot, item, date) - report.delivered(depot, item, date)
      == lasting_at(old stock, depot, item, date) - (old report).delivered(depot, item, date)
  }

  claim has_same_purchases(stock, old stock)

  for item in stock.keys() {
    report_deliveries(item, stock[item].drive(month, closed), edit report)
  }
}

fn report_deliveries(item: Str, arrived: [Cargo], edit report: Report) {
  claim report.adds_only(:deliveries, to: old report)
  claim every depot: Text, name: Text, date: Int {
    report.delivered(depot, name, date)
      == (old report).delivered(depot, name, date)
        + if name == item { unloaded(arrived, depot, date) } else { 0 }
  }

  for cargo in arrived {
    Lot { quantity, good_through } = cargo.lot
    delivery = Delivery { from: cargo.route.from, item, quantity, good_through }
    report.depots[cargo.route.to].delivered.push(delivery)
  }
}

// These two give a depot's needs as supplies and quantities, from its report and from the script.
pub spec fn needed_in(outcomes: [Outcome]) -> [(Text, Int)] {
  outcomes.map(it => (it.supply, it.needed))
}

pub spec fn scripted(needs: [Need], depot: Str) -> [(Text, Int)] {
  needs.filter(need => need.depot == depot).map(need => (Text(need.supply), Int(need.quantity)))
}

// A supply, how many were needed and how many of those weren't issued.
pub spec data Shortfall { supply: Text, needed: Int, short: Int }

pub spec fn fell_short(outcomes: [Outcome]) -> [Shortfall] {
  outcomes
    .filter(it => it.issued < it.needed)
    .map(it => Shortfall { supply: it.supply, needed: it.needed, short: it.needed - it.issued })
}

pub spec fn unmet_at(unmet: [Unmet], depot: Str) -> [Shortfall] {
  unmet
    .filter(it => it.depot == depot)
    .map(it => Shortfall { supply: it.supply, needed: it.needed, short: it.short })
}

pub spec fn shortages_at(shortages: [Shortage], depot: Str) -> [Shortfall] {
  shortages
    .filter(it => it.depot == depot)
    .map(it => Shortfall { supply: it.supply, needed: it.needed, short: it.short })
}

// The units of an item that it would have taken to make up a depot's shortages.
pub spec fn wanting(shortages: [Shortage], world: World, depot: Str, item: Str) -> Int {
  shortages.sum(it => if it.depot == depot { it.short * world.recipe(it.supply, item) } else { 0 })
}

pub proof fn shortages_follow_needs(shortages: [Shortage], unmet: [Unmet], world: World) {
  require are_about(shortages, unmet)
  require every need in unmet {
    every item: Text {
      need.units_of(item) == need.short * world.recipe(need.supply, item)
    }
  }

  claim every depot: Text { shortages_at(shortages, depot) == unmet_at(unmet, depot) }
  claim every depot: Text, item: Text {
    wanting(shortages, world, depot, item) == lacking(unmet, depot, item)
  }

  if unmet.size > 0 {
    shortages_follow_needs(shortages[..unmet.size - 1], unmet[..unmet.size - 1], world)
  }
}

// Whether a depot has too little of some part to make up even one of a supply.
pub spec fn is_out_of(stock: Stock, world: World, depot: Str, supply: Str, month: Int) -> Bool {
  any item: Text {
    lasting_at(stock, depot, item, month) < world.recipe(supply, item)
  }
}

// Returns the needs that weren't met in full.
pub fn meet_needs(
  edit stock: Stock,
  world: World,
  needs: [Need],
  month: Month,
  edit report: Report,
) -> List<Unmet> {
  proved require every depot: Text { report.outcomes_at(depot).is_empty() }

  claim has_same_purchases(stock, old stock)
  claim before Shelf.pick(_, _, judged_in) { judged_in == month }
  claim report.adds_only(:outcomes, to: old report)
  claim every depot: Text {
    needed_in(report.outcomes_at(depot)) == scripted(needs, depot)
  }

  claim every depot: Text {
    every outcome in report.outcomes_at(depot) { outcome.is_whole(world, month) }
  }

  claim every depot: Text, item: Text, date: Int {
    lasting_at(stock, depot, item, date) + report.issued(depot, item, date)
      == lasting_at(old stock, depot, item, date)
  }

  // What it returns is what the outcomes fell short by.
  claim every depot: Text {
    unmet_at(result, depot) == fell_short(report.outcomes_at(depot))
  }

  claim every need in result {
    every item: Text {
      need.units_of(item) == need.short * world.recipe(need.supply, item)
    }
  }

  claim every need in result { is_out_of(stock, world, need.depot, need.supply, month) }

  var unmet = List<Unmet>()
  for need in needs {
    invariant every it in unmet { is_out_of(stock, world, it.depot, it.supply, month) }

    Need { depot, supply, quantity: needed } = need
    parts = world.parts_of(supply) else panic("a checked script needs only known supplies")
    spec before = stock
    made = kits.assemble(edit stock, depot, parts, needed, month)
    prove every place: Text, item: Text {
      lasting_at(stock, place, item, month) <= lasting_at(before, place, item, month)
    }

    prove every it in unmet { is_out_of(stock, world, it.depot, it.supply, month) }
    prove if made.kits < needed { is_out_of(stock, world, depot, supply, month) }
    report_outcome(
      depot,
      Outcome { supply, needed, issued: made.kits, lots: made.lots },
      edit report,
    )
    if made.kits < needed {
      unmet.push(Unmet { depot, supply, needed, short: needed - made.kits, parts })
    }
  }

  unmet
}

fn report_outcome(depot: Str, outcome: Outcome, edit report: Report) {
  claim report.adds_only(:outcomes, to: old report)
  claim every place: Text {
    report.outcomes_at(place)
      == (old report).outcomes_at(place) + if place == depot { [outcome] } else { [] }
  }

  report.depots[depot].needs.push(outcome)
}

pub fn discard_expired(
  edit stock: Stock,
  month: Month,
  edit unblamed: Unblamed,
  edit report: Report,
) {
  claim report.adds_only(:discards, to: old report)
  claim every depot: Text, item: Text, date: Int {
    lasting_at(stock, depot, item, date) + report.discarded(depot, item, date)
      == lasting_at(old stock, depot, item, date) + (old report).discarded(depot, item, date)
  }

  claim has_same_purchases(stock, old stock)
  claim every depot: Text, item: Text {
    report.discarded(depot, item, month + 1) == (old report).discarded(depot, item, month + 1)
  }

  claim if is_all_discarded(old unblamed) { is_all_discarded(unblamed) }

  for item in stock.keys() {
    wasted = stock[item].discard_expired(month)
    remember_waste(edit unblamed, item, wasted)
    report_waste(item, wasted, edit report)
  }
}

fn report_waste(item: Str, wasted: [Waste], edit report: Report) {
  claim report.adds_only(:discards, to: old report)
  claim every depot: Text, name: Text, date: Int {
    report.discarded(depot, name, date)
      == (old report).discarded(depot, name, date)
        + if name == item { cleared(wasted, depot, date) } else { 0 }
  }

  for waste in wasted {
    // A keeper doesn't see the trucks on their way, and so isn't told what expired on one.
    if not waste.on_truck {
      report.depots[waste.depot].discarded.push(ItemLot(item, waste.lot))
    }
  }
}

// Returns how the earlier requests stand for each item that a depot lacked.
pub fn tally_asked(stock: Stock, shortages: [Shortage], month: Month) -> Map<(Text, Text), Asked> {
  var tallies = Map<(Text, Text), Asked>()
  for shortage in shortages {
    for gap in shortage.gaps {
      _ = tallies.get_or_insert_by((shortage.depot, gap.item), () => {
        requests.asked_before(stock[gap.item].requests, shortage.depot, month)
      })
    }
  }

  tallies
}
