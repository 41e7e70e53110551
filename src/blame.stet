// Matches units that were missing with stock that could have taken their place.
import json { Json }
import server/store
import ./shelf { Month }
import ./shortages { blamed_at, blamed_in, missing, missing_in, Shortage }
import ./suspects { suspected, Suspects }
import ./ways { Ways }

pub data OnShelf is Json { depot: Text }

// `road_closed` is about the month of the shortage.
pub data OnTruck is Json { from: Text?, to: Text, road_closed: Bool }

// If `on_truck`, it expired on its way to `depot`.
pub data Discarded is Json { depot: Text, good_through: Month, on_truck: Bool }

// What's `waiting` is on a shelf too, but is set aside for that depot's incomplete kits.
pub type Place = shelf(OnShelf) | truck(OnTruck) | discarded(Discarded) | waiting(OnShelf)
pub Place is Json { tag = :member("type") }

pub type Cause = late | out_of_date | elsewhere

// How some stock relates to a depot that ran short. The closest link is first, and is blamed first.
pub table Link      | cause: Cause {
  on_its_way        | :late
  expired_here      | :out_of_date
  on_another_shelf  | :elsewhere
  on_another_truck  | :elsewhere
  expired_elsewhere | :out_of_date
  waiting_elsewhere | :elsewhere
}

// Stock on the depot's own shelf has no link, since it wasn't missing.
fn Place.link_to(self, depot: Str) -> Link? {
  match self {
    :shelf(shelf) => if shelf.depot == depot { none } else { :on_another_shelf }
    :truck(truck) => if truck.to == depot { :on_its_way } else { :on_another_truck }
    :discarded(waste) => if waste.depot == depot { :expired_here } else { :expired_elsewhere }
    :waiting(shelf) => if shelf.depot == depot { none } else { :waiting_elsewhere }
  }
}

// Orders the places that have the same link to a depot. `ways` has the months that it takes to get
// there from each other depot, and one with no way comes last.
fn Place.remoteness(self, ways: Map<Text, Int>) -> Int {
  match self {
    :shelf(shelf) | :waiting(shelf) => ways.get(shelf.depot) else Int.max_value()
    :truck(_) | :discarded(_) => 0
  }
}

// Units of one item that no shortage has been blamed on yet.
pub data Suspect { place: Place, quantity: Size }

pub data Finding is Json { cause: Cause, quantity: Int, place: Place }

// Whether a finding's cause is true of its place, for a shortage at `depot`.
pub spec fn Finding.fits(self, depot: Str) -> Bool {
  @quantity > 0 and match @cause {
    :late => @place is :truck(truck) and truck.to == depot
    :out_of_date => @place is :discarded(_)
    :elsewhere => (@place is :shelf(shelf) and shelf.depot != depot)
      or (@place is :truck(truck) and truck.to != depot)
      or (@place is :waiting(shelf) and shelf.depot != depot)
  }
}

// The units of one item that a need lacked.
pub type Gap {
  pub readonly item: Text,
  pub readonly missing: Size,
  pub readonly causes: List<Finding> = [],
  pub readonly never_bought: Size,
}
  // Every missing unit is accounted for, once.
  claim @missing == @causes.sum(finding => finding.quantity) + @never_bought

pub Gap is Json
pub Gap is store.Row
pub Gap is Equal

pub fn Gap.new(item: Str, missing: Size) -> Gap { Gap { item, missing, never_bought: missing } }

pub spec fn blamed(causes: [Finding], place: Place) -> Int {
  causes.sum(finding => if finding.place == place { finding.quantity } else { 0 })
}

pub spec fn held(suspects: [Suspect], place: Place) -> Int {
  claim result >= 0

  suspects.sum(suspect => if suspect.place == place { suspect.quantity } else { 0 })
}

// Returns the positions of the suspects that have units left, and this link to `depot`. Those that
// are as near stay in the list's order.
fn nearest_first(suspects: [Suspect], depot: Str, ways: Map<Text, Int>, link: Link) -> List<Int> {
  claim every at in result {
    0 <= at < suspects.size and suspects[at].place.link_to(depot) == link
  }

  var linked = List<Int>()
  for at, suspect in suspects {
    if suspect.quantity > 0 and suspect.place.link_to(depot) == link { linked.push(at) }
  }

  linked.sorted_by(at => suspects[at].place.remoteness(ways))
}

// Explains as much of a gap at `depot` as it can with the suspects that have this link to it.
fn Gap.blame(
  edit self,
  depot: Str,
  ways: Map<Text, Int>,
  link: Link,
  edit suspects: List<Suspect>,
) {
  claim @missing == old @missing and @item == old @item

  // What's blamed is taken from the suspects, so it can't be blamed again.
  claim every place: Place {
    blamed(@causes, place) + held(suspects, place)
      == blamed(old @causes, place) + held(old suspects, place)
  }

  claim if every finding in old @causes { finding.fits(depot) } {
    every finding in @causes { finding.fits(depot) }
  }

  if @never_bought == 0 { return }
  for at in nearest_first(suspects, depot, ways, link) {
    quantity = min(@never_bought, suspects[at].quantity)
    if quantity == 0 { break }
    @causes.push(Finding { cause: link.cause, quantity, place: suspects[at].place })
    @never_bought -= quantity
    suspects[at].quantity -= quantity
  }
}

spec fn has_same_gaps(now: Shortage, was: Shortage) -> Bool {
  now.depot == was.depot
    and now.supply == was.supply
    and now.needed == was.needed
    and now.short == was.short
    and every item: Text { missing_in(now.gaps, item) == missing_in(was.gaps, item) }
}

// Each link is tried for every shortage before the next, so that one depot's late truck isn't
// spent on explaining another's shortage.
pub fn blame_all(edit shortages: List<Shortage>, ways: Ways, edit suspects: Suspects) {
  claim shortages.size == (old shortages).size
  claim every at in 0..shortages.size { has_same_gaps(shortages[at], (old shortages)[at]) }
  claim every depot: Text, item: Text {
    missing(shortages, depot, item) == missing(old shortages, depot, item)
  }

  claim if every shortage in old shortages { shortage.has_fitting_causes() } {
    every shortage in shortages { shortage.has_fitting_causes() }
  }

  claim every item: Text, place: Place {
    blamed_at(shortages, item, place) + suspected(suspects, item, place)
      == blamed_at(old shortages, item, place) + suspected(old suspects, item, place)
  }

  for link in Link.all {
    for at in 0..shortages.size {
      blame_shortage(edit shortages[at], ways, link, edit suspects)
    }
  }
}

fn blame_shortage(edit shortage: Shortage, ways: Ways, link: Link, edit suspects: Suspects) {
  claim has_same_gaps(shortage, old shortage)
  claim if (old shortage).has_fitting_causes() { shortage.has_fitting_causes() }
  claim every item: Text, place: Place {
    blamed_in(shortage.gaps, item, place) + suspected(suspects, item, place)
      == blamed_in((old shortage).gaps, item, place) + suspected(old suspects, item, place)
  }

  for edit gap in shortage.gaps {
    gap.blame(shortage.depot, ways[shortage.depot], link, edit suspects[gap.item])
  }
}
