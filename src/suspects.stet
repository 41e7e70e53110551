// Gathers the stock that a month's shortages could be blamed on.
import ./blame { held, OnShelf, OnTruck, Place, Suspect }
import ./gaps { count_at, ShelfCounts }
import ./ledger { Cargo, Ledger, Route }
import ./stock { Stock }
import ./waste { Unblamed }

// The stock that could still be blamed, by item.
pub type Suspects = Map<Text, List<Suspect>>

pub spec fn suspected(suspects: Suspects, item: Str, place: Place) -> Int {
  if suspects.get(item) is some(its) { held(its, place) } else { 0 }
}

// `shelved` is all that the shelves have left, and `spare` is the part of it that isn't waiting.
pub fn round_up(
  stock: Stock,
  shelved: ShelfCounts,
  spare: ShelfCounts,
  closed: Set<Route>,
  unblamed: Unblamed,
) -> Suspects {
  claim every item: Text, place: Place {
    suspected(result, item, place)
      <= at_large(stock, shelved, spare, closed, item, place) + suspected(unblamed, item, place)
  }

  var suspects: Suspects = Map()
  for item, ledger in stock {
    invariant every name: Text, place: Place {
      suspected(suspects, name, place)
        <= at_large(stock, shelved, spare, closed, name, place) + suspected(unblamed, name, place)
    }

    suspects[item] =
      on_shelves(shelved[item], spare[item]) + on_trucks(ledger, closed) + unblamed[item]
  }

  suspects
}

// The units of an item in one place. `present_at` in shortages.stet works out the same from the
// ledgers and the unmet needs, while this takes the shelves from the counts that `round_up` gets.
spec fn at_large(
  stock: Stock,
  shelved: ShelfCounts,
  spare: ShelfCounts,
  closed: Set<Route>,
  item: Str,
  place: Place,
) -> Int {
  ledger = stock.get(item) else return 0
  match place {
    :shelf(shelf) => count_at(spare, shelf.depot, item)
    :waiting(shelf) =>
      max(count_at(shelved, shelf.depot, item) - count_at(spare, shelf.depot, item), 0)
    :truck(_) | :discarded(_) => carried(ledger.trucks, closed, place)
  }
}

// As `at_large`, but for the counts of one item, by depot, and with nothing on trucks.
spec fn stored_at(shelved: Map<Text, Size>, spare: Map<Text, Size>, place: Place) -> Int {
  match place {
    :shelf(shelf) => spare.get(shelf.depot) else 0
    :waiting(shelf) => if spare.get(shelf.depot) is some(left) {
      (shelved.get(shelf.depot) else 0) - left
    } else {
      0
    }
    :truck(_) | :discarded(_) => 0
  }
}

// What's shelved and isn't spare is waiting. The fullest place is first, which settles ties between
// those that are as near to a shortage.
fn on_shelves(shelved: Map<Text, Size>, spare: Map<Text, Size>) -> List<Suspect> {
  claim every place: Place { held(result, place) == stored_at(shelved, spare, place) }

  var suspects = List<Suspect>()
  for depot, quantity in spare {
    invariant every place: Place {
      held(suspects, place)
        == if place is :shelf(shelf) | :waiting(shelf) and not _rest.has(shelf.depot) {
          stored_at(shelved, spare, place)
        } else {
          0
        }
    }

    waiting = (shelved.get(depot) else 0) - quantity
    suspects.push(Suspect { place: :shelf(OnShelf { depot }), quantity })
    suspects.push(Suspect { place: :waiting(OnShelf { depot }), quantity: waiting })
  }

  suspects.sorted_by(suspect => -suspect.quantity)
}

pub spec fn carried(trucks: [Cargo], closed: Set<Route>, place: Place) -> Int {
  claim result >= 0

  :truck(truck) = place else return 0
  trucks.sum(cargo => {
    is_there = cargo.route.from == truck.from and cargo.route.to == truck.to
    if is_there and closed.has(cargo.route) == truck.road_closed { cargo.lot.quantity } else { 0 }
  })
}

fn on_trucks(ledger: Ledger, closed: Set<Route>) -> List<Suspect> {
  claim every place: Place { held(result, place) == carried(ledger.trucks, closed, place) }

  totals_by_place(ledger.trucks.map(cargo => {
    Route { from, to } = cargo.route
    (Place.truck(OnTruck { from, to, road_closed: closed.has(cargo.route) }), cargo.lot.quantity)
  }))
}

pub fn totals_by_place(quantities: [(Place, Int)]) -> List<Suspect> {
  claim every suspect in result {
    any entry in quantities { entry.0 == suspect.place }
  }

  claim every wanted: Place {
    held(result, wanted) == quantities.sum(entry => if entry.0 == wanted { entry.1 } else { 0 })
  }

  var totals = Map<Place, Int>()
  for at, (place, quantity) in quantities {
    invariant every known, _ in totals {
      any entry in quantities { entry.0 == known }
    }

    invariant every wanted: Place {
      (totals.get(wanted) else 0)
        == quantities[..at].sum(entry => if entry.0 == wanted { entry.1 } else { 0 })
    }

    totals.get_or_insert(place, 0) += quantity
  }

  var suspects = List<Suspect>()
  for place, quantity in totals {
    invariant every suspect in suspects { totals.has(suspect.place) }
    invariant every wanted: Place {
      held(suspects, wanted) == if _rest.has(wanted) { 0 } else { totals.get(wanted) else 0 }
    }

    suspects.push(Suspect { place, quantity })
  }

  suspects
}
