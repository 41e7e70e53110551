fn lot(quantity: Int, good_through: Month) -> Lot { Lot { quantity, good_through } }

fn shelf_of(lots: [Lot]) -> Shelf {
  var shelf = Shelf {}
  for each_lot in lots { shelf.add(each_lot) }
  shelf
}

test "lots leave in order of expiry, whatever order they came in" {
  var shelf = shelf_of([lot(5, 9), lot(2, 4), lot(3, 6), lot(1, 4)])
  expect shelf.pick(4, 1) == [lot(3, 4), lot(1, 6)]
  expect shelf.lots == [lot(2, 6), lot(5, 9)]
}

test "a lot is usable in its last month, and not after it" {
  var shelf = shelf_of([lot(2, 4), lot(3, 6)])
  expect shelf.usable(4) == 5 and shelf.usable(5) == 3 and shelf.usable(7) == 0
  expect shelf.pick(3, 5) == [lot(3, 6)]
  expect shelf.remove_expired(3).is_empty()
  expect shelf.remove_expired(4) == [lot(2, 4)] and shelf.lots.is_empty()
}

type Few = Int where 1 <= it <= 5

test "a shelf agrees with a sorted list of single units" (
  added: List<(Few, Few)>,
  month: Few,
  wanted: u8,
) {
  var shelf = shelf_of(added.map(((quantity, date)) => lot(quantity, date)))
  dates = added.flat_map(((quantity, date)) => List.filled(quantity, Int(date)))
  expected = dates.filter(date => date >= month).sorted()
  quantity = min(Int(wanted), expected.size)
  picked = shelf.pick(quantity, month)
  expect picked.flat_map(it => List.filled(it.quantity, Int(it.good_through)))
    == expected[..quantity]
}
