import ./ledger { Ledger }

const family_kit: Parts = Map.of_pairs([("water", 3), ("tarp", 1)])

// Takes lots as (item, quantity, good_through).
fn stock_at_delta(lots: [(Str, Int, Month)]) -> Stock {
  var stock: Stock = Map.of_pairs([("water", Ledger()), ("tarp", Ledger())])
  for (item, quantity, good_through) in lots {
    stock[item].add_opening_stock("delta", Lot { quantity, good_through })
  }

  stock
}

test "the scarcest part decides how many kits there are, and spare parts stay on the shelf" {
  var stock = stock_at_delta([("water", 8, 5), ("tarp", 10, 9)])
  expect assemble(edit stock, "delta", family_kit, 5, 1) == Assembly {
    kits: 2,
    lots: [
      ItemLot { item: "water", quantity: 6, good_through: 5 },
      ItemLot { item: "tarp", quantity: 2, good_through: 9 },
    ],
  }

  expect stock["water"].usable_at("delta", 1) == 2 and stock["tarp"].usable_at("delta", 1) == 8
}

test "a part that's expired or at another depot makes no kit, and nothing is used up" {
  var stock = stock_at_delta([("water", 30, 2), ("tarp", 10, 9)])
  stock["water"].add_opening_stock("hill", Lot { quantity: 30, good_through: 9 })
  expect assemble(edit stock, "delta", family_kit, 5, 3) == Assembly { kits: 0, lots: [] }
  expect stock["water"].used == 0 and stock["tarp"].used == 0
}

test "no more kits are issued than are needed, and one may draw on several lots" {
  var stock = stock_at_delta([("water", 30, 7), ("water", 1, 5), ("tarp", 10, 9)])
  assembly = assemble(edit stock, "delta", family_kit, 1, 1)
  expect assembly.kits == 1 and assembly.lots.map(lot => lot.quantity) == [1, 2, 1]
}
