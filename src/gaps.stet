// Finds the items that a month's unmet needs lacked, and sets aside the parts that they did have.
import ./blame { Gap, Place }
import ./kits { Parts }
import ./shelf { Month }
import ./shortages { are_about, blamed_at, blamed_in, missing, missing_in, Shortage }
import ./stock { lasting_at, Stock }

// A need that wasn't met in full, and what one unit of it takes.
pub data Unmet { depot: Text, supply: Text, needed: Int, short: Size, parts: Parts }

pub spec fn Unmet.units_of(self, item: Str) -> Int {
  claim result >= 0

  if @parts.get(item) is some(count) { @short * count } else { 0 }
}

// The units of an item that a depot's unmet needs would have taken.
pub spec fn lacking(unmet: [Unmet], depot: Str, item: Str) -> Int {
  claim result >= 0

  unmet.sum(need => if need.depot == depot { need.units_of(item) } else { 0 })
}

// Units on shelves, by item and depot. One of these has all that's `shelved`, and another just
// what's `spare`, which leaves out the parts that wait for incomplete kits.
pub type ShelfCounts = Map<Text, Map<Text, Size>>

pub spec fn count_at(counts: ShelfCounts, depot: Str, item: Str) -> Int {
  if counts.get(item) is some(shelves) and shelves.get(depot) is some(left) { Int(left) } else { 0 }
}

pub fn left_on_shelves(stock: Stock, month: Month) -> ShelfCounts {
  claim every depot: Text, item: Text {
    count_at(result, depot, item) == lasting_at(stock, depot, item, month)
  }

  var shelved: ShelfCounts = Map()
  for item, ledger in stock {
    invariant every depot: Text, name: Text {
      count_at(shelved, depot, name)
        == if _rest.has(name) { 0 } else { lasting_at(stock, depot, name, month) }
    }

    shelved[item] = ledger.usable_by_depot(month)
  }

  shelved
}

// Returns a shortage for each need, with nothing blamed yet. `spare` starts as all that's shelved,
// and loses the parts that these needs set aside.
pub fn find_all_gaps(unmet: [Unmet], edit spare: ShelfCounts) -> List<Shortage> {
  claim every shortage in result { shortage.has_fitting_causes() }
  claim every item: Text, place: Place { blamed_at(result, item, place) == 0 }
  claim every depot: Text, item: Text {
    count_at(spare, depot, item)
      == max(count_at(old spare, depot, item) - lacking(unmet, depot, item), 0)
  }

  claim are_about(result, unmet)
  claim every depot: Text, item: Text {
    missing(result, depot, item)
      == max(lacking(unmet, depot, item) - count_at(old spare, depot, item), 0)
  }

  var shortages = List<Shortage>()
  for at, need in unmet {
    invariant every depot: Text, item: Text {
      missing(shortages, depot, item)
          == max(lacking(unmet[..at], depot, item) - count_at(old spare, depot, item), 0)
        and count_at(spare, depot, item)
          == max(count_at(old spare, depot, item) - lacking(unmet[..at], depot, item), 0)
    }

    shortages.push(need.find_gaps(edit spare))
  }

  shortages
}

// Parts that the depot still has weren't missing. They're set aside for its own incomplete kits,
// and so explain a shortage elsewhere only when nothing else does.
fn Unmet.find_gaps(self, edit spare: ShelfCounts) -> Shortage {
  claim result.is_about(self) and result.has_fitting_causes()
  claim every item: Text, place: Place { blamed_in(result.gaps, item, place) == 0 }
  claim every item: Text {
    missing_in(result.gaps, item) == max(@units_of(item) - count_at(old spare, @depot, item), 0)
  }

  claim every depot: Text, item: Text {
    count_at(spare, depot, item) == max(
      count_at(old spare, depot, item) - if depot == @depot { @units_of(item) } else { 0 },
      0,
    )
  }

  var gaps = List<Gap>()
  for item, count in @parts {
    invariant every name: Text {
      missing_in(gaps, name)
        == if _rest.has(name) {
          0
        } else {
          max(@units_of(name) - count_at(old spare, @depot, name), 0)
        }
    }

    invariant every depot: Text, name: Text {
      count_at(spare, depot, name) == max(
        count_at(old spare, depot, name)
          - if depot == @depot and not _rest.has(name) { @units_of(name) } else { 0 },
        0,
      )
    }

    edit left = spare[item].get_or_insert(@depot, 0)
    present = min(left, @short * count)
    left -= present
    absent = @short * count - present
    if absent > 0 { gaps.push(Gap(item, absent)) }
  }

  Shortage { depot: @depot, supply: @supply, needed: @needed, short: @short, gaps }
}
