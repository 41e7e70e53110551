// Traces a month's shortages to their causes. It runs once the month's needs have been met as far
// as they can be, and before anything that expires in that month is discarded.
//
// `trace_all` puts the steps in order, which are in gaps.stet, suspects.stet, blame.stet and
// waste.stet. The rest of this file is the terms that their claims share.
import json { Json }
import ./blame { blame_all, blamed, Gap, OnShelf, Place }
import ./gaps { find_all_gaps, lacking, left_on_shelves, Unmet }
import ./ledger { Route }
import ./shelf { Month }
import ./stock { lasting_at, Stock }
import ./suspects { carried, round_up, suspected }
import ./waste { is_all_discarded, still_unblamed, Unblamed }
import ./ways { Ways }

// `short` counts kits if `supply` is a kit. `gaps` has the items that they lacked.
pub data Shortage is Json { depot: Text, supply: Text, needed: Int, short: Int, gaps: List<Gap> }

// The units of an item that a depot's shortages report as missing.
pub spec fn missing(shortages: [Shortage], depot: Str, item: Str) -> Int {
  shortages.sum(shortage => if shortage.depot == depot {
    missing_in(shortage.gaps, item)
  } else {
    0
  })
}

pub spec fn missing_in(gaps: [Gap], item: Str) -> Int {
  gaps.sum(gap => if gap.item == item { Int(gap.missing) } else { 0 })
}

// Whether each shortage is about the unmet need in the same position.
pub spec fn are_about(shortages: [Shortage], unmet: [Unmet]) -> Bool {
  shortages.size == unmet.size and every at in 0..unmet.size { shortages[at].is_about(unmet[at]) }
}

pub spec fn Shortage.is_about(self, need: Unmet) -> Bool {
  @depot == need.depot
    and @supply == need.supply
    and @needed == need.needed
    and @short == need.short
}

// The units of an item that a month's shortages blame in one place.
pub spec fn blamed_at(shortages: [Shortage], item: Str, place: Place) -> Int {
  shortages.sum(shortage => blamed_in(shortage.gaps, item, place))
}

// The units that they blame at one depot, whether spare or waiting.
pub spec fn blamed_on_shelf(shortages: [Shortage], depot: Text, item: Str) -> Int {
  blamed_at(shortages, item, :shelf(OnShelf { depot }))
    + blamed_at(shortages, item, :waiting(OnShelf { depot }))
}

pub spec fn blamed_in(gaps: [Gap], item: Str, place: Place) -> Int {
  gaps.sum(gap => if gap.item == item { blamed(gap.causes, place) } else { 0 })
}

pub spec fn Shortage.has_fitting_causes(self) -> Bool {
  every gap in @gaps {
    every finding in gap.causes { finding.fits(@depot) }
  }
}

// The units of an item that the ledgers have on a shelf, and still usable, or on trucks. Those that
// their own depot's unmet needs would have taken are waiting.
spec fn present_at(
  stock: Stock,
  unmet: [Unmet],
  month: Int,
  closed: Set<Route>,
  item: Str,
  place: Place,
) -> Int {
  ledger = stock.get(item) else return 0
  match place {
    :shelf(shelf) =>
      max(ledger.lasting_at(shelf.depot, month) - lacking(unmet, shelf.depot, item), 0)
    :waiting(shelf) => min(ledger.lasting_at(shelf.depot, month), lacking(unmet, shelf.depot, item))
    :truck(_) | :discarded(_) => carried(ledger.trucks, closed, place)
  }
}

pub fn trace_all(
  unmet: [Unmet],
  stock: Stock,
  month: Month,
  closed: Set<Route>,
  ways: Ways,
  edit unblamed: Unblamed,
) -> List<Shortage> {
  claim are_about(result, unmet)

  // What's missing is what the unmet needs would have taken, less what the depot still has.
  claim every depot: Text, item: Text {
    missing(result, depot, item)
      == max(lacking(unmet, depot, item) - lasting_at(stock, depot, item, month), 0)
  }

  // Each cause is true of the place that it names.
  claim every shortage in result { shortage.has_fitting_causes() }

  // No place is blamed for more than it has, and a discarded unit that's blamed is used up.
  claim is_all_discarded(unblamed)
  claim every item: Text, place: Place {
    blamed_at(result, item, place) + suspected(unblamed, item, place)
      <= present_at(stock, unmet, month, closed, item, place) + suspected(old unblamed, item, place)
  }

  // No unit on a shelf is blamed both as spare and as waiting.
  claim if is_all_discarded(old unblamed) {
    every depot: Text, item: Text {
      blamed_on_shelf(result, depot, item) <= lasting_at(stock, depot, item, month)
    }
  }

  shelved = left_on_shelves(stock, month)
  var spare = copy shelved
  var shortages = find_all_gaps(unmet, edit spare)
  var suspects = round_up(stock, shelved, spare, closed, unblamed)
  blame_all(edit shortages, ways, edit suspects)
  prove if is_all_discarded(unblamed) {
    every item: Text, place: Place {
      if place is not :discarded(_) { suspected(unblamed, item, place) == 0 }
    }
  }

  unblamed = still_unblamed(suspects)
  shortages
}
