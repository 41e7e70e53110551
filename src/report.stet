// What happened in one month.
import json { Json }
import ./kits { ItemLot }
import ./orders { Orders }
import ./shelf { Month }
import ./shortages { Shortage }

// A delivery from the supplier has no `from`.
pub data Delivery is Json { from: Text?, item: Text, quantity: Int, good_through: Month }

// How far one need was met. `needed` and `issued` count kits if `supply` is a kit.
pub data Outcome is Json { supply: Text, needed: Int, issued: Int, lots: List<ItemLot> }

pub data IncomingRequest is Json { from: Text, item: Text, quantity: Int }

// The month as one depot saw it. Its keeper is shown all of this, so it holds nothing of another
// depot's but what was sent here.
pub data DepotReport is Json {
  orders: Orders,
  closed_roads: List<Text> = [],
  delivered: List<Delivery> = [],
  needs: List<Outcome> = [],
  discarded: List<ItemLot> = [],
  requests: List<IncomingRequest> = [],
}

pub data Report { emergency: Bool, depots: Map<Text, DepotReport>, shortages: List<Shortage> = [] }
