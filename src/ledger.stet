// Where every unit of one item is, and who has asked for any. Units move only through this module.
import json { Json }
import server/store
import ./requests { Closing, Count, counted, Fill, filling, gain, made_on, Request, Requests }
import ./shelf { Lot, Month, Shelf, units, usable_units }

// The way that a truck goes. One from the supplier has no `from`.
pub data Route is Json { from: Text?, to: Text }

// A lot on a truck. It's unloaded in the month `arrives`, unless its road is closed before then.
// Any of its units that aren't in `fills` are surplus.
pub data Cargo { route: Route, lot: Lot, arrives: Month, fills: List<Fill> = [] }
pub Cargo is Json { skip fills }
pub Cargo is store.Row

// A lot that expired at `depot`, or on a truck that was going there.
pub data Waste is Json { depot: Text, lot: Lot, on_truck: Bool }

pub type Ledger {
  pub readonly bought: Int = 0,
  pub readonly shelves: Map<Text, Shelf> = Map(),
  pub readonly trucks: List<Cargo> = [],
  pub readonly used: Int = 0,
  pub readonly discarded: Int = 0,
  pub readonly requests: Requests = Map(),
}
  // Every unit bought is on a shelf, on a truck, used or discarded.
  claim @bought
    == @shelves.values().sum(shelf => shelf.lots.sum(lot => lot.quantity))
      + @trucks.sum(cargo => cargo.lot.quantity)
      + @used
      + @discarded
  claim @used >= 0 and @discarded >= 0
  // Only buying adds to what can be used in any month, so nothing gives a unit a later date.
  claim every method except [add_opening_stock, buy] {
    every date: Int { @lasting(date) <= (old self).lasting(date) }
  }
  // What's on the way is on trucks between the two depots, and no unit fills two requests.
  claim every method {
    every route: Route, at: Int { @off_trucks(route, at) == (old self).off_trucks(route, at) }
  }
  claim every method {
    if hold_their_fills(old @trucks) { hold_their_fills(@trucks) }
  }
  // Only unloading a truck changes what was received, and no request changes its quantity.
  claim every method except [drive] {
    every route: Route, at: Int {
      counted(@requests, route, at, :received) == counted(old @requests, route, at, :received)
    }
  }
  claim every method except [open_request] {
    every route: Route, at: Int {
      counted(@requests, route, at, :quantity) == counted(old @requests, route, at, :quantity)
    }
  }

pub Ledger is store.Row
pub Ledger is Equal

pub fn Ledger.new() -> Ledger {
  claim every route: Route, at: Int { result.off_trucks(route, at) == 0 }
  claim hold_their_fills(result.trucks)

  Ledger {}
}

// What a request has on the way, less what trucks carry for it. It starts at 0, and never changes.
spec fn Ledger.off_trucks(self, route: Route, at: Int) -> Int {
  counted(@requests, route, at, :on_the_way) - filling(@trucks, route, at)
}

spec fn hold_their_fills(trucks: [Cargo]) -> Bool {
  every cargo in trucks {
    cargo.fills.sum(it => Int(it.quantity)) <= cargo.lot.quantity
  }
}

spec fn shelved(shelves: Map<Text, Shelf>) -> Int {
  shelves.values().sum(shelf => units(shelf.lots))
}

spec fn loaded(trucks: [Cargo]) -> Int { trucks.sum(cargo => cargo.lot.quantity) }

spec fn lasting_on_shelves(shelves: Map<Text, Shelf>, date: Int) -> Int {
  shelves.values().sum(shelf => usable_units(shelf.lots, date))
}

spec fn lasting_on_trucks(trucks: [Cargo], date: Int) -> Int {
  trucks.sum(cargo => cargo.lot.usable_units(date))
}

spec fn lasting_in_waste(wasted: [Waste], date: Int) -> Int {
  wasted.sum(waste => waste.lot.usable_units(date))
}

// The units on shelves and trucks that are good through `date`, or longer.
pub spec fn Ledger.lasting(self, date: Int) -> Int {
  lasting_on_shelves(@shelves, date) + lasting_on_trucks(@trucks, date)
}

pub data Account is Json { bought: Int, on_shelves: Int, on_trucks: Int, used: Int, discarded: Int }

pub fn Ledger.account(self) -> Account {
  claim result.bought == result.on_shelves + result.on_trucks + result.used + result.discarded

  Account {
    bought: @bought,
    on_shelves: @shelves.values().sum(shelf => shelf.lots.sum(lot => lot.quantity)),
    on_trucks: @trucks.sum(cargo => cargo.lot.quantity),
    used: @used,
    discarded: @discarded,
  }
}

// Returns a depot's lots, the earliest to expire first.
pub fn Ledger.lots_at(self, depot: Str) -> [Lot] {
  if @shelves.get(depot) is some(shelf) { shelf.lots } else { [] }
}

// The units on one depot's shelf that are good through `date`, or longer.
pub spec fn Ledger.lasting_at(self, depot: Str, date: Int) -> Int {
  claim result >= 0

  lasting_on_shelf(@shelves, depot, date)
}

spec fn lasting_on_shelf(shelves: Map<Text, Shelf>, depot: Str, date: Int) -> Int {
  if shelves.get(depot) is some(shelf) { usable_units(shelf.lots, date) } else { 0 }
}

pub proof fn Ledger.fewer_last_longer(self) {
  claim every place: Text, date: Int, later: Int {
    if date <= later { @lasting_at(place, later) <= @lasting_at(place, date) }
  }
}

proof fn Ledger.shelf_was_bought(self, depot: Str, month: Int) {
  claim @lasting_at(depot, month) <= units(@lots_at(depot)) <= @bought
}

pub fn Ledger.usable_at(self, depot: Str, month: Month) -> Int {
  claim result == usable_units(@lots_at(depot), month) and result >= 0
  claim result == @lasting_at(depot, month)
  claim never panics

  proof @shelf_was_bought(depot, month)

  if @shelves.get(depot) is some(shelf) { shelf.usable(month) } else { 0 }
}

pub fn Ledger.usable_by_depot(self, month: Month) -> Map<Text, Size> {
  claim every depot: Text { (result.get(depot) else 0) == @lasting_at(depot, month) }

  var usable = Map<Text, Size>()
  for depot, shelf in @shelves { usable[depot] = shelf.usable(month) }
  usable
}

// Adds stock that was bought before the exercise began.
pub fn Ledger.add_opening_stock(edit self, depot: Str, lot: Lot) {
  claim @bought == old @bought + lot.quantity
  claim @used == old @used and @discarded == old @discarded
  claim every date: Int {
    @lasting(date) == (old self).lasting(date) + lot.usable_units(date)
  }

  @shelves.get_or_insert(depot, Shelf()).add(lot)
  @bought += lot.quantity
}

pub fn Ledger.buy(edit self, depot: Str, lot: Lot, arrives: Month) {
  claim @bought == old @bought + lot.quantity
  claim @used == old @used and @discarded == old @discarded
  claim every date: Int {
    @lasting(date) == (old self).lasting(date) + lot.usable_units(date)
  }

  claim identical(@shelves, old @shelves)

  @trucks.push(Cargo { route: Route { from: none, to: depot }, lot, arrives })
  @bought += lot.quantity
}

// `route` leads from the depot that's asked to the one that asks.
pub fn Ledger.open_request(edit self, route: Route, request: Request) {
  require request.tally.owed == request.tally.quantity

  claim identical(self, Ledger { ..old self, requests: @requests })
  claim every other: Route {
    made_on(@requests, other)
      == made_on(old @requests, other) + if other == route { [request] } else { [] }
  }

  @requests.get_or_insert(route, []).push(request)
}

pub fn Ledger.close_requests(edit self, ids: Set<Text>, closing: Closing) {
  claim identical(self, Ledger { ..old self, requests: @requests })

  requests.close(edit @requests, ids, closing)
}

pub fn Ledger.send(edit self, from: Str, to: Str, quantity: Int, month: Month, arrives: Month) {
  require 0 <= quantity <= @usable_at(from, month)

  claim never panics
  claim @bought == old @bought and @used == old @used and @discarded == old @discarded
  claim units(@lots_at(from)) == units((old self).lots_at(from)) - quantity
  claim every date: Int { @lasting(date) == (old self).lasting(date) }

  // The oldest usable units leave this depot's shelf, and no other is touched.
  claim every place: Text, date: Int {
    if date >= month {
      @lasting_at(place, date) == min(
        (old self).lasting_at(place, date),
        (old self).lasting_at(place, month) - if place == from { quantity } else { 0 },
      )
    }
  }

  proof @fewer_last_longer()
  lots = @shelves.get_or_insert(from, Shelf()).pick(quantity, month)
  @trucks.append(load(lots, Route { from, to }, arrives, edit @requests))
}

fn load(lots: [Lot], route: Route, arrives: Month, edit by_route: Requests) -> List<Cargo> {
  claim never panics
  claim loaded(result) == units(lots) and hold_their_fills(result)
  claim every date: Int { lasting_on_trucks(result, date) == usable_units(lots, date) }
  claim every other: Route, at: Int, count: Count {
    counted(by_route, other, at, count)
      == counted(old by_route, other, at, count)
        + gain(count, filling(result, other, at), :owed, :on_the_way)
  }

  var trucks = List<Cargo>()
  for lot in lots {
    trucks.push(Cargo {
      route,
      lot,
      arrives,
      fills: requests.fill(edit by_route, route, lot.quantity),
    })
  }

  trucks
}

// Uses up stock at a depot, and returns the lots that it came from.
pub fn Ledger.issue(edit self, depot: Str, quantity: Int, month: Month) -> List<Lot> {
  require 0 <= quantity <= @usable_at(depot, month)

  claim @used == old @used + quantity and @bought == old @bought and @discarded == old @discarded
  claim units(result) == quantity
  claim units(@lots_at(depot)) == units((old self).lots_at(depot)) - quantity
  claim every lot in result { lot.good_through >= month }
  claim every date: Int {
    @lasting(date) + usable_units(result, date) == (old self).lasting(date)
  }

  // The lots come from this depot's shelf, and no other is touched.
  claim every place: Text, date: Int {
    @lasting_at(place, date) + (if place == depot { usable_units(result, date) } else { 0 })
      == (old self).lasting_at(place, date)
  }

  lots = @shelves.get_or_insert(depot, Shelf()).pick(quantity, month)
  @used += quantity
  lots
}

pub spec fn unloaded(arrived: [Cargo], depot: Str, date: Int) -> Int {
  arrived.sum(cargo => if cargo.route.to == depot { cargo.lot.usable_units(date) } else { 0 })
}

// Lets the trucks drive for a month, and returns what they unloaded. A truck on a closed route
// stands still, and so arrives a month later.
pub fn Ledger.drive(edit self, month: Month, closed: Set<Route>) -> List<Cargo> {
  claim @bought == old @bought and @used == old @used and @discarded == old @discarded
  claim every cargo in result { cargo.arrives <= month and not closed.has(cargo.route) }
  claim every date: Int { @lasting(date) == (old self).lasting(date) }

  // What it returns is just what each shelf has gained.
  claim every place: Text, date: Int {
    @lasting_at(place, date) == (old self).lasting_at(place, date) + unloaded(result, place, date)
  }

  // Each request receives just what was unloaded for it.
  claim every route: Route, at: Int {
    counted(@requests, route, at, :received)
      == counted(old @requests, route, at, :received) + filling(result, route, at)
  }

  var arrived = List<Cargo>(), driving = List<Cargo>()
  for at, cargo in @trucks {
    invariant if hold_their_fills(@trucks) { hold_their_fills(driving) }
    invariant every route: Route, request: Int {
      filling(arrived, route, request) + filling(driving, route, request)
        == filling(@trucks[..at], route, request)
    }

    invariant shelved(@shelves) + loaded(driving) == shelved(old @shelves) + loaded(@trucks[..at])
    invariant every date: Int {
      lasting_on_shelves(@shelves, date) + lasting_on_trucks(driving, date)
        == lasting_on_shelves(old @shelves, date) + lasting_on_trucks(@trucks[..at], date)
    }

    invariant every place: Text, date: Int {
      lasting_on_shelf(@shelves, place, date)
        == lasting_on_shelf(old @shelves, place, date) + unloaded(arrived, place, date)
    }

    if closed.has(cargo.route) {
      driving.push(Cargo { ..cargo, arrives: cargo.arrives + 1 })
    } else if cargo.arrives > month {
      driving.push(cargo)
    } else {
      @shelves.get_or_insert(cargo.route.to, Shelf()).add(cargo.lot)
      arrived.push(cargo)
    }
  }

  @trucks = driving
  requests.settle(edit @requests, arrived, :received)
  arrived
}

pub spec fn cleared(wasted: [Waste], depot: Str, date: Int) -> Int {
  wasted.sum(waste => {
    if waste.depot == depot and not waste.on_truck { waste.lot.usable_units(date) } else { 0 }
  })
}

// Discards all that can't be used after `month`, from shelves and trucks alike.
pub fn Ledger.discard_expired(edit self, month: Month) -> List<Waste> {
  claim @bought == old @bought and @used == old @used
  claim @discarded == old @discarded + result.sum(waste => waste.lot.quantity)
  claim every waste in result { waste.lot.good_through <= month }
  claim every date: Int {
    @lasting(date) + lasting_in_waste(result, date) == (old self).lasting(date)
  }

  // What it says expired on a shelf is just what that shelf has lost.
  claim every place: Text, date: Int {
    @lasting_at(place, date) + cleared(result, place, date) == (old self).lasting_at(place, date)
  }

  wasted = clear_trucks(edit @trucks, edit @requests, month) + clear_shelves(edit @shelves, month)
  @discarded += wasted.sum(waste => waste.lot.quantity)
  wasted
}

fn clear_trucks(edit trucks: List<Cargo>, edit by_route: Requests, month: Month) -> List<Waste> {
  claim loaded(trucks) + result.sum(waste => waste.lot.quantity) == loaded(old trucks)
  claim every waste in result { waste.lot.good_through <= month }
  claim every date: Int {
    lasting_on_trucks(trucks, date) + lasting_in_waste(result, date)
      == lasting_on_trucks(old trucks, date)
  }

  claim every place: Text, date: Int { cleared(result, place, date) == 0 }
  claim if hold_their_fills(old trucks) { hold_their_fills(trucks) }
  claim every route: Route, at: Int, count: Count {
    counted(by_route, route, at, count)
      == counted(old by_route, route, at, count) + gain(
        count,
        filling(old trucks, route, at) - filling(trucks, route, at),
        :on_the_way,
        :spoiled,
      )
  }

  expired = trucks.filter(cargo => cargo.lot.good_through <= month)
  trucks.retain(cargo => cargo.lot.good_through > month)
  prove every route: Route, at: Int {
    filling(expired, route, at) + filling(trucks, route, at) == filling(old trucks, route, at)
  }

  requests.settle(edit by_route, expired, :spoiled)
  expired.map(cargo => Waste { depot: cargo.route.to, lot: cargo.lot, on_truck: true })
}

fn clear_shelves(edit shelves: Map<Text, Shelf>, month: Month) -> List<Waste> {
  claim shelved(shelves) + result.sum(waste => waste.lot.quantity) == shelved(old shelves)
  claim every waste in result { waste.lot.good_through <= month }
  claim every date: Int {
    lasting_on_shelves(shelves, date) + lasting_in_waste(result, date)
      == lasting_on_shelves(old shelves, date)
  }

  claim every place: Text, date: Int {
    lasting_on_shelf(shelves, place, date) + cleared(result, place, date)
      == lasting_on_shelf(old shelves, place, date)
  }

  var wasted = List<Waste>()
  for depot in shelves.keys() {
    invariant shelved(shelves) + wasted.sum(waste => waste.lot.quantity) == shelved(old shelves)
    invariant every date: Int {
      lasting_on_shelves(shelves, date) + lasting_in_waste(wasted, date)
        == lasting_on_shelves(old shelves, date)
    }

    invariant every place: Text, date: Int {
      lasting_on_shelf(shelves, place, date) + cleared(wasted, place, date)
        == lasting_on_shelf(old shelves, place, date)
    }

    wasted.append(clear_shelf(edit shelves[depot], depot, month))
  }

  wasted
}

fn clear_shelf(edit shelf: Shelf, depot: Str, month: Month) -> List<Waste> {
  claim units(shelf.lots) + result.sum(waste => waste.lot.quantity) == units(old shelf.lots)
  claim every waste in result { waste.lot.good_through <= month }
  claim every date: Int {
    usable_units(shelf.lots, date) + lasting_in_waste(result, date)
      == usable_units(old shelf.lots, date)
  }

  claim every place: Text, date: Int {
    cleared(result, place, date) == if place == depot { lasting_in_waste(result, date) } else { 0 }
  }

  shelf.remove_expired(month).map(lot => Waste { depot, lot, on_truck: false })
}
