// Traces a month's shortages to their causes. It runs once the month's needs have been met as far
// as they can be, and before anything that expires in that month is discarded.
import json { Json }
import ./blame { Discarded, Gap, Link, OnShelf, OnTruck, Place, Suspect }
import ./kits { Parts, Stock }
import ./ledger { Ledger, Route, Waste }
import ./shelf { Month }

// `short` counts kits if `supply` is a kit. `gaps` has the items that they lacked.
pub data Shortage is Json { depot: Text, supply: Text, needed: Int, short: Int, gaps: List<Gap> }

// A need that wasn't met in full, and what one unit of it takes.
pub data Unmet { depot: Text, supply: Text, needed: Int, short: Int, parts: Parts }

// Discarded stock that no shortage has been blamed on, by item, with the most recent first. It's
// kept from month to month, since a unit that hadn't expired could still only have been used once.
pub type Unblamed = Map<Text, List<Suspect>>

pub fn remember_waste(edit unblamed: Unblamed, item: Str, wasted: [Waste]) {
  var suspects = totals_by_place(wasted.map(waste => {
    Waste { depot, lot, on_truck } = waste
    (Place.discarded(Discarded { depot, good_through: lot.good_through, on_truck }), lot.quantity)
  }))

  suspects.extend(unblamed[item])
  unblamed[item] = suspects
}

pub fn trace_all(
  unmet: [Unmet],
  stock: Stock,
  month: Month,
  closed: Set<Route>,
  edit unblamed: Unblamed,
) -> List<Shortage> {
  // What's left on the shelves, by item and depot.
  var spare = Map<Text, Map<Text, Int>>()
  for item, ledger in stock {
    spare[item] = Map.of(ledger.shelves.keys(), depot => (depot, ledger.usable_at(depot, month)))
  }

  var shortages = List<Shortage>()
  for need in unmet { shortages.push(need.find_gaps(edit spare)) }

  var suspects = Map<Text, List<Suspect>>()
  for item, ledger in stock {
    suspects[item] = on_shelves(spare[item]) + on_trucks(ledger, closed) + unblamed[item]
  }

  // Each link is tried for every shortage before the next, so that one depot's late truck isn't
  // spent on explaining another's shortage.
  for link in Link.all {
    for edit shortage in shortages {
      for edit gap in shortage.gaps { gap.blame(shortage.depot, link, edit suspects[gap.item]) }
    }
  }

  for item, left in suspects {
    unblamed[item] = left.filter(suspect => suspect.place is :discarded(_) and suspect.quantity > 0)
  }

  shortages
}

// Parts that the depot still has weren't missing. They're set aside for its own incomplete kits,
// and so can't explain a shortage anywhere else.
fn Unmet.find_gaps(self, edit spare: Map<Text, Map<Text, Int>>) -> Shortage {
  var gaps = List<Gap>()
  for item, count in @parts {
    edit left = spare[item].get_or_insert(@depot, 0)
    present = min(left, @short * count)
    left -= present
    missing = @short * count - present
    if missing > 0 { gaps.push(Gap(item, missing)) }
  }

  Shortage { depot: @depot, supply: @supply, needed: @needed, short: @short, gaps }
}

// The fullest shelf is first.
fn on_shelves(spare: Map<Text, Int>) -> List<Suspect> {
  spare
    .map((depot, quantity) => Suspect { place: :shelf(OnShelf { depot }), quantity })
    .sorted_by(suspect => -suspect.quantity)
}

fn on_trucks(ledger: Ledger, closed: Set<Route>) -> List<Suspect> {
  totals_by_place(ledger.trucks.map(cargo => {
    Route { from, to } = cargo.route
    (Place.truck(OnTruck { from, to, road_closed: closed.has(cargo.route) }), cargo.lot.quantity)
  }))
}

fn totals_by_place(quantities: [(Place, Int)]) -> List<Suspect> {
  var totals = Map<Place, Int>()
  for (place, quantity) in quantities { totals.get_or_insert(place, 0) += quantity }
  totals.map((place, quantity) => Suspect { place, quantity })
}
