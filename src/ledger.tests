fn lot(quantity: Int, good_through: Month) -> Lot { Lot { quantity, good_through } }

const downhill = Route { from: "hill", to: "delta" }

// Ten units at hill, of which six have left in month 1 and are due at delta in month 2.
fn ledger_with_truck() -> Ledger {
  var ledger = Ledger {}
  ledger.add_opening_stock("hill", lot(6, 9))
  ledger.add_opening_stock("hill", lot(4, 2))
  ledger.send("hill", "delta", 6, month: 1, arrives: 2)
  ledger
}

test "a truck takes the oldest lots, and unloads them when it's due" {
  var ledger = ledger_with_truck()
  expect ledger.lots_at("hill") == [lot(4, 9)]
  expect ledger.drive(1, Set()).is_empty() and ledger.lots_at("delta").is_empty()
  expect ledger.drive(2, Set()).size == 2 and ledger.trucks.is_empty()
  expect ledger.issue("delta", 5, 2) == [lot(4, 2), lot(1, 9)]
}

test "a closed road holds a truck up, and its load can expire on the way" {
  var ledger = ledger_with_truck()
  expect ledger.drive(1, Set.of([downhill])).is_empty() and ledger.discard_expired(1).is_empty()
  expect ledger.drive(2, Set()).is_empty()
  expect ledger.discard_expired(2) == [Waste { depot: "delta", lot: lot(4, 2), on_truck: true }]
  expect ledger.drive(3, Set()) == [Cargo { route: downhill, lot: lot(2, 9), arrives: 3 }]
  expect ledger.discarded == 4 and ledger.lots_at("delta") == [lot(2, 9)]
}

test "a purchase counts as bought while it's still on the supplier's truck" {
  var ledger = Ledger {}
  ledger.buy("hill", lot(7, 3), arrives: 2)
  expect ledger.bought == 7 and ledger.usable_at("hill", 1) == 0
  _ = ledger.drive(2, Set.of([downhill]))
  expect ledger.usable_at("hill", 2) == 7
  expect ledger.discard_expired(3) == [Waste { depot: "hill", lot: lot(7, 3), on_truck: false }]
}
