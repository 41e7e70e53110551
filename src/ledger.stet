// Where every unit of one item is. Units move only through this module.
import json { Json }
import server/store
import ./shelf { Lot, Month, Shelf, units, usable_units }

// The way that a truck goes. One from the supplier has no `from`.
pub data Route is Json { from: Text?, to: Text }

// A lot on a truck. It's unloaded in the month `arrives`, unless its road is closed before then.
pub data Cargo is Json { route: Route, lot: Lot, arrives: Month }

// A lot that expired at `depot`, or on a truck that was going there.
pub data Waste is Json { depot: Text, lot: Lot, on_truck: Bool }

pub type Ledger {
  pub readonly bought: Int = 0,
  pub readonly shelves: Map<Text, Shelf> = Map(),
  pub readonly trucks: List<Cargo> = [],
  pub readonly used: Int = 0,
  pub readonly discarded: Int = 0,
}
  // Every unit bought is on a shelf, on a truck, used or discarded.
  claim @bought
    == @shelves.values().sum(shelf => shelf.lots.sum(lot => lot.quantity))
      + @trucks.sum(cargo => cargo.lot.quantity)
      + @used
      + @discarded

pub Ledger is store.Row
pub Ledger is Equal

pub fn Ledger.new() -> Ledger { Ledger {} }

spec fn shelved(shelves: Map<Text, Shelf>) -> Int {
  shelves.values().sum(shelf => units(shelf.lots))
}

spec fn loaded(trucks: [Cargo]) -> Int { trucks.sum(cargo => cargo.lot.quantity) }

pub data Account is Json { bought: Int, on_shelves: Int, on_trucks: Int, used: Int, discarded: Int }

pub fn Ledger.account(self) -> Account {
  claim result.bought == result.on_shelves + result.on_trucks + result.used + result.discarded

  Account {
    bought: @bought,
    on_shelves: @shelves.values().sum(shelf => shelf.lots.sum(lot => lot.quantity)),
    on_trucks: @trucks.sum(cargo => cargo.lot.quantity),
    used: @used,
    discarded: @discarded,
  }
}

// Returns a depot's lots, the earliest to expire first.
pub fn Ledger.lots_at(self, depot: Str) -> [Lot] {
  if @shelves.get(depot) is some(shelf) { shelf.lots } else { [] }
}

pub fn Ledger.usable_at(self, depot: Str, month: Month) -> Int {
  claim result == usable_units(@lots_at(depot), month) and result >= 0

  if @shelves.get(depot) is some(shelf) { shelf.usable(month) } else { 0 }
}

// Adds stock that was bought before the exercise began.
pub fn Ledger.add_opening_stock(edit self, depot: Str, lot: Lot) {
  claim @bought == old @bought + lot.quantity
  claim @used == old @used and @discarded == old @discarded

  @shelves.get_or_insert(depot, Shelf()).add(lot)
  @bought += lot.quantity
}

pub fn Ledger.buy(edit self, depot: Str, lot: Lot, arrives: Month) {
  claim @bought == old @bought + lot.quantity
  claim @used == old @used and @discarded == old @discarded

  @trucks.push(Cargo { route: Route { from: none, to: depot }, lot, arrives })
  @bought += lot.quantity
}

pub fn Ledger.send(edit self, from: Str, to: Str, quantity: Int, month: Month, arrives: Month) {
  require 0 <= quantity <= @usable_at(from, month)

  claim @bought == old @bought and @used == old @used and @discarded == old @discarded
  claim units(@lots_at(from)) == units((old self).lots_at(from)) - quantity

  lots = @shelves.get_or_insert(from, Shelf()).pick(quantity, month)
  @trucks.append(lots.map(lot => Cargo { route: Route { from, to }, lot, arrives }))
}

// Uses up stock at a depot, and returns the lots that it came from.
pub fn Ledger.issue(edit self, depot: Str, quantity: Int, month: Month) -> List<Lot> {
  require 0 <= quantity <= @usable_at(depot, month)

  claim @used == old @used + quantity and @bought == old @bought and @discarded == old @discarded
  claim units(result) == quantity
  claim units(@lots_at(depot)) == units((old self).lots_at(depot)) - quantity
  claim every lot in result { lot.good_through >= month }

  lots = @shelves.get_or_insert(depot, Shelf()).pick(quantity, month)
  @used += quantity
  lots
}

// Lets the trucks drive for a month, and returns what they unloaded. A truck on a closed route
// stands still, and so arrives a month later.
pub fn Ledger.drive(edit self, month: Month, closed: Set<Route>) -> List<Cargo> {
  claim @bought == old @bought and @used == old @used and @discarded == old @discarded
  claim every cargo in result { cargo.arrives <= month and not closed.has(cargo.route) }

  var arrived = List<Cargo>(), driving = List<Cargo>()
  for at, cargo in @trucks {
    invariant shelved(@shelves) + loaded(driving) == shelved(old @shelves) + loaded(@trucks[..at])

    if closed.has(cargo.route) {
      driving.push(Cargo { ..cargo, arrives: cargo.arrives + 1 })
    } else if cargo.arrives > month {
      driving.push(cargo)
    } else {
      @shelves.get_or_insert(cargo.route.to, Shelf()).add(cargo.lot)
      arrived.push(cargo)
    }
  }

  @trucks = driving
  arrived
}

// Discards all that can't be used after `month`, from shelves and trucks alike.
pub fn Ledger.discard_expired(edit self, month: Month) -> List<Waste> {
  claim @bought == old @bought and @used == old @used
  claim @discarded == old @discarded + result.sum(waste => waste.lot.quantity)
  claim every waste in result { waste.lot.good_through <= month }

  var wasted = @trucks
    .filter(cargo => cargo.lot.good_through <= month)
    .map(cargo => Waste { depot: cargo.route.to, lot: cargo.lot, on_truck: true })
  @trucks.retain(cargo => cargo.lot.good_through > month)

  for depot in @shelves.keys() {
    invariant shelved(@shelves) + loaded(@trucks) + wasted.sum(waste => waste.lot.quantity)
      == shelved(old @shelves) + loaded(old @trucks)

    expired = @shelves[depot].remove_expired(month)
    wasted.append(expired.map(lot => Waste { depot, lot, on_truck: false }))
  }

  @discarded += wasted.sum(waste => waste.lot.quantity)
  wasted
}
