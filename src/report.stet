// What happened in one month.
import json { Json }
import ./kits { ItemLot, lasting_among, units_of }
import ./orders { Orders, Shipment }
import ./requests { Asked }
import ./shelf { Month }
import ./shortages { Shortage }
import ./world { World }

// A delivery from the supplier has no `from`.
pub data Delivery is Json { from: Text?, item: Text, quantity: Int, good_through: Month }

// How far one need was met. `needed` and `issued` count kits if `supply` is a kit.
pub data Outcome is Json { supply: Text, needed: Int, issued: Int, lots: List<ItemLot> }

// One that was made before requests stayed open has no `id`.
pub data IncomingRequest is Json { id: Text? = none, from: Text, item: Text, quantity: Int }

// The month as one depot saw it. Its keeper is shown all of this, so it holds nothing of another
// depot's but what was sent here.
pub data DepotReport is Json {
  orders: Orders,
  closed_roads: List<Text> = [],
  delivered: List<Delivery> = [],
  needs: List<Outcome> = [],
  discarded: List<ItemLot> = [],
  requests: List<IncomingRequest> = [],
}

// `asked` has the totals of requests that the debrief shows under that name. It's by the depot and
// the item of a gap, so shortages that lack the same item share an entry. A month that was resolved
// before requests stayed open has no entries.
pub data Report {
  emergency: Bool,
  depots: Map<Text, DepotReport>,
  shortages: List<Shortage> = [],
  asked: Map<(Text, Text), Asked> = Map(),
}

// The rest of this file is the terms that `Game.resolve` uses in its claims about a report.

// The lots are all the parts of the kits that count, and no more, and none of them had expired.
pub spec fn Outcome.is_whole(self, world: World, month: Int) -> Bool {
  0 <= @issued <= @needed
    and (every item: Text {
      units_of(@lots, item) == @issued * world.recipe(@supply, item)
    })
    and every lot in @lots { lot.good_through >= month }
}

pub spec fn Report.shipments_from(self, depot: Str) -> [Shipment] {
  if @depots.get(depot) is some(its) { its.orders.send } else { [] }
}

pub spec fn Report.outcomes_at(self, depot: Str) -> [Outcome] {
  if @depots.get(depot) is some(its) { its.needs } else { [] }
}

// These three count the units of an item that are good through `date`, or longer.
pub spec fn Report.delivered(self, depot: Str, item: Str, date: Int) -> Int {
  its = @depots.get(depot) else return 0
  its.delivered.sum(it => if it.item == item and it.good_through >= date { it.quantity } else { 0 })
}

pub spec fn Report.issued(self, depot: Str, item: Str, date: Int) -> Int {
  @outcomes_at(depot).sum(outcome => lasting_among(outcome.lots, item, date))
}

pub spec fn Report.discarded(self, depot: Str, item: Str, date: Int) -> Int {
  if @depots.get(depot) is some(its) { lasting_among(its.discarded, item, date) } else { 0 }
}

// `notices` are closures and requests, which say nothing of the stock.
pub type Section = notices | deliveries | outcomes | discards

// Whether all that's said of the stock outside one section is as it was in the report `to`.
pub spec fn Report.adds_only(self, section: Section, to: Report) -> Bool {
  identical(@shortages, to.shortages)
    and (every depot: Text { @shipments_from(depot) == to.shipments_from(depot) })
    and (section is :outcomes or every depot: Text { @outcomes_at(depot) == to.outcomes_at(depot) })
    and every depot: Text, item: Text, date: Int {
      (section is :deliveries or @delivered(depot, item, date) == to.delivered(depot, item, date))
        and (section is :discards
          or @discarded(depot, item, date) == to.discarded(depot, item, date))
    }
}
