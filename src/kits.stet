// Assembles kits from the items on one depot's shelves.
import json { Json }
import ./shelf { Lot, Month, Shelf, units, usable_units }
import ./stock { has_same_purchases, lasting_at, Stock }

pub type PartCount = Int where 1 <= it <= 1_000

// How many of each item one kit takes. A need for a single item is met as a kit of one part.
pub type Parts = Map<Text, PartCount>

pub data ItemLot is Json { item: Text, quantity: Int, good_through: Month }

pub fn ItemLot.new(item: Str, lot: Lot) -> ItemLot {
  ItemLot { item, quantity: lot.quantity, good_through: lot.good_through }
}

pub spec fn units_of(lots: [ItemLot], item: Str) -> Int {
  lots.sum(lot => if lot.item == item { lot.quantity } else { 0 })
}

// The units of `item` among `lots` that are good through `date`, or longer.
pub spec fn lasting_among(lots: [ItemLot], item: Str, date: Int) -> Int {
  lots.sum(lot => if lot.item == item and lot.good_through >= date { lot.quantity } else { 0 })
}

fn labeled(item: Str, lots: [Lot]) -> List<ItemLot> {
  claim every name: Text {
    units_of(result, name) == if name == item { units(lots) } else { 0 }
  }

  claim every name: Text, date: Int {
    lasting_among(result, name, date) == if name == item { usable_units(lots, date) } else { 0 }
  }

  lots.map(lot => ItemLot(item, lot))
}

// The kits that were issued, and the lots that went into them.
pub data Assembly { kits: Int, lots: List<ItemLot> }

// Returns how many of the `wanted` kits a depot has every part for.
fn complete_kits(stock: Stock, depot: Str, parts: Parts, wanted: Size, month: Month) -> Int {
  require every item, _ in parts { stock.has(item) }

  claim 0 <= result <= wanted
  claim every item, count in parts { result * count <= stock[item].usable_at(depot, month) }
  claim result == wanted
    or any item, count in parts { (result + 1) * count > stock[item].usable_at(depot, month) }

  var kits: Int = wanted
  for item, count in parts {
    kits = min(kits, stock[item].usable_at(depot, month) / count)
  }

  kits
}

// Issues as many of the `wanted` kits as the depot can complete.
pub fn assemble(
  edit stock: Stock,
  depot: Str,
  parts: Parts,
  wanted: Size,
  month: Month,
) -> Assembly {
  require every item, _ in parts { stock.has(item) }

  claim 0 <= result.kits <= wanted

  // Each kit that counts has used up all of its parts, and nothing else is used.
  claim every item, was in old stock {
    stock.get(item) is some(now) and now.used == was.used + result.kits * (parts.get(item) else 0)
  }

  // Nobody goes without a kit that the depot could have completed.
  claim result.kits == wanted or any item, count in parts {
    (result.kits + 1) * count > (old stock)[item].usable_at(depot, month)
  }

  claim result.kits == wanted
    or any item, count in parts { lasting_at(stock, depot, item, month) < count }

  claim every lot in result.lots { lot.good_through >= month }
  claim every place: Text, item: Text {
    lasting_at(stock, place, item, month) <= lasting_at(old stock, place, item, month)
  }

  claim has_same_purchases(stock, old stock)
  claim before Shelf.pick(_, _, judged_in) { judged_in == month }

  // The lots that it lists are the parts of just those kits, and are what left this depot's
  // shelves.
  claim every item: Text {
    units_of(result.lots, item) == result.kits * (parts.get(item) else 0)
  }

  claim every place: Text, item: Text, date: Int {
    lasting_at(stock, place, item, date)
        + (if place == depot { lasting_among(result.lots, item, date) } else { 0 })
      == lasting_at(old stock, place, item, date)
  }

  kits = complete_kits(stock, depot, parts, wanted, month)
  var lots = List<ItemLot>()
  for item, count in parts {
    invariant every name, was in old stock {
      stock.get(name) is some(now)
        and now.used == was.used + if _rest.has(name) { 0 } else { kits * (parts.get(name) else 0) }
    }

    invariant every name: Text {
      units_of(lots, name) == if _rest.has(name) { 0 } else { kits * (parts.get(name) else 0) }
    }

    invariant every name: Text { lasting_among(lots, name, month) == units_of(lots, name) }

    // allow(slow-guard): it adds up one shelf's lots, which `issue` goes through anyway.
    issued = stock[item].issue(depot, kits * count, month)
    lots.append(labeled(item, issued))
  }

  prove every item: Text {
    lasting_at(stock, depot, item, month) + units_of(lots, item)
      == lasting_at(old stock, depot, item, month)
  }

  prove kits == wanted or any item, count in parts {
    (kits + 1) * count > lasting_at(old stock, depot, item, month)
  }

  proof one_runs_out(old stock, stock, depot, parts, kits, month)
  Assembly { kits, lots }
}

proof fn one_runs_out(was: Stock, stock: Stock, depot: Str, parts: Parts, kits: Int, month: Int) {
  require every item: Text {
    lasting_at(stock, depot, item, month) + kits * (parts.get(item) else 0)
      == lasting_at(was, depot, item, month)
  }

  claim every item, count in parts {
    if (kits + 1) * count > lasting_at(was, depot, item, month) {
      lasting_at(stock, depot, item, month) < count
    }
  }
}
