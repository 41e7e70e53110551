// One item's lots at one depot, and the order in which they leave.
import json { Json }
import server/store

// A month of the exercise. The first is 1.
pub type Month = Int where it >= 1

// Units of one item that share a date. They may be used in the month `good_through`, and no later.
pub data Lot is Json { quantity: Int, good_through: Month } where quantity > 0

pub type Shelf { pub readonly lots: List<Lot> = [] }
  // The lots are in order of expiry, with one for each date.
  // allow(slow-guard): shelf lives are limited, so a shelf has few dates.
  claim every later in 0..@lots.size {
    every earlier in 0..later { @lots[earlier].good_through < @lots[later].good_through }
  }

pub Shelf is store.Row
pub Shelf is Equal

pub fn Shelf.new() -> Shelf { Shelf {} }

pub spec fn units(lots: [Lot]) -> Int { lots.sum(lot => lot.quantity) }

pub spec fn Lot.usable_units(self, month: Int) -> Int {
  if @good_through >= month { @quantity } else { 0 }
}

// Two sets of lots that agree on this for every month have as many units of each date. So that's
// how the claims say that units keep their dates.
pub spec fn usable_units(lots: [Lot], month: Int) -> Int {
  lots.sum(lot => lot.usable_units(month))
}

pub fn count_usable(lots: [Lot], month: Month) -> Int {
  claim result == usable_units(lots, month) and result >= 0

  lots.sum(lot => if lot.good_through >= month { lot.quantity } else { 0 })
}

pub fn Shelf.usable(self, month: Month) -> Int {
  claim result == usable_units(@lots, month) and result >= 0

  count_usable(@lots, month)
}

pub fn Shelf.add(edit self, lot: Lot) {
  claim units(@lots) == units(old @lots) + lot.quantity
  claim every date: Int {
    usable_units(@lots, date) == usable_units(old @lots, date) + lot.usable_units(date)
  }

  for at, other in @lots {
    if other.good_through == lot.good_through {
      @lots[at].quantity += lot.quantity
      return
    }

    if other.good_through > lot.good_through { return @lots.insert(at, lot) }
  }

  @lots.push(lot)
}

// Removes `quantity` usable units, the earliest to expire first. This is the only way that stock
// leaves a shelf for a truck or for use.
pub fn Shelf.pick(edit self, quantity: Int, month: Month) -> List<Lot> {
  proved require 0 <= quantity <= usable_units(@lots, month)

  claim never panics
  claim units(result) == quantity and units(@lots) == units(old @lots) - quantity

  // Nothing expired is picked.
  claim every lot in result { lot.good_through >= month }

  // Nothing is picked while a usable lot with an earlier date stays behind.
  claim every picked in result {
    every left in @lots {
      left.good_through < month or picked.good_through <= left.good_through
    }
  }

  // No unit gets another date.
  claim every date: Int {
    usable_units(result, date) + usable_units(@lots, date) == usable_units(old @lots, date)
  }

  // What stays is the longest lasting of what was there.
  claim every date: Int {
    if date >= month {
      usable_units(@lots, date)
        == min(usable_units(old @lots, date), usable_units(old @lots, month) - quantity)
    }
  }

  var picked = List<Lot>(), kept = List<Lot>(), wanted = quantity
  for at, lot in @lots {
    invariant units(picked) + wanted == quantity
    invariant 0 <= wanted <= usable_units(@lots[at..], month)
    invariant units(picked) + units(kept) == units(@lots[..at])
    invariant every date: Int {
      usable_units(picked, date) + usable_units(kept, date) == usable_units(@lots[..at], date)
    }

    invariant wanted == 0 or every left in kept { left.good_through < month }

    invariant every taken in picked {
      every i in at..@lots.size { taken.good_through < @lots[i].good_through }
    }

    part = if lot.good_through >= month { min(wanted, lot.quantity) } else { 0 }
    if part > 0 { picked.push(Lot { ..lot, quantity: part }) }
    if part < lot.quantity { kept.push(Lot { ..lot, quantity: lot.quantity - part }) }
    wanted -= part
  }

  proof oldest_leave(picked, kept, month)
  @lots = kept
  picked
}

proof fn oldest_leave(picked: [Lot], kept: [Lot], month: Int) {
  require every lot in picked { lot.good_through >= month }
  require every taken in picked {
    every left in kept {
      left.good_through < month or taken.good_through <= left.good_through
    }
  }

  claim usable_units(picked, month) == units(picked)
  claim every date: Int {
    if date >= month {
      0 <= usable_units(picked, date)
        and usable_units(kept, date) <= usable_units(kept, month)
        and (usable_units(picked, date) == 0
          or usable_units(kept, date) == usable_units(kept, month))
    }
  }
}

// Removes the lots that can't be used after `month`.
pub fn Shelf.remove_expired(edit self, month: Month) -> List<Lot> {
  claim units(@lots) + units(result) == units(old @lots)
  claim every lot in result { lot.good_through <= month }
  claim every lot in @lots { lot.good_through > month }
  claim every date: Int {
    usable_units(result, date) + usable_units(@lots, date) == usable_units(old @lots, date)
  }

  expired = @lots.filter(lot => lot.good_through <= month)
  @lots.retain(lot => lot.good_through > month)
  expired
}
