// Remembers discarded stock from month to month, until a shortage is blamed on it.
import ./blame { Discarded, Place, Suspect }
import ./ledger { Waste }
import ./suspects { suspected, Suspects, totals_by_place }

// Discarded stock that no shortage has been blamed on, by item, with the most recent first. It's
// kept from month to month, since a unit that hadn't expired could still only have been used once.
pub type Unblamed = Map<Text, List<Suspect>>

pub spec fn is_all_discarded(unblamed: Unblamed) -> Bool {
  every _, suspects in unblamed {
    every suspect in suspects { suspect.place is :discarded(_) }
  }
}

spec fn dumped_at(wasted: [Waste], place: Place) -> Int {
  :discarded(dump) = place else return 0
  wasted.sum(waste => {
    is_there = waste.depot == dump.depot and waste.on_truck == dump.on_truck
    if is_there and waste.lot.good_through == dump.good_through { waste.lot.quantity } else { 0 }
  })
}

pub fn remember_waste(edit unblamed: Unblamed, item: Str, wasted: [Waste]) {
  claim if is_all_discarded(old unblamed) { is_all_discarded(unblamed) }

  // What can be blamed from now on is just what expired, with its own place and date.
  claim every name: Text, place: Place {
    suspected(unblamed, name, place)
      == suspected(old unblamed, name, place)
        + if name == item { dumped_at(wasted, place) } else { 0 }
  }

  var suspects = totals_by_place(wasted.map(waste => {
    Waste { depot, lot, on_truck } = waste
    (Place.discarded(Discarded { depot, good_through: lot.good_through, on_truck }), lot.quantity)
  }))

  suspects.extend(unblamed[item])
  unblamed[item] = suspects
}

// Returns the discarded stock that a month's shortages have left unblamed.
pub fn still_unblamed(suspects: Suspects) -> Unblamed {
  claim is_all_discarded(result)
  claim every item: Text, place: Place {
    suspected(result, item, place) <= suspected(suspects, item, place)
  }

  var unblamed: Unblamed = Map()
  for item, left in suspects {
    unblamed[item] = left.filter(suspect => suspect.place is :discarded(_) and suspect.quantity > 0)
  }

  unblamed
}
