// All of a game's stock, and the terms that claims use for it.
import ./ledger { Ledger }
import ./scenario { max_opening_lots }
import ./world { max_quantity, World }

// Each item's ledger, by the item's name.
pub type Stock = Map<Text, Ledger>

// No more of one item than this is bought before the exercise, or in any one month. It comes from
// the limit on opening lots. A month's purchases fit it too, as `load_trucks` proves, since all the
// depots together may have fewer lines than that.
pub const max_intake = max_opening_lots * max_quantity

// Whether each item has a ledger, and no more than `limit` of it have been bought. That's what
// keeps the counts from overflowing.
pub spec fn is_stocked(stock: Stock, world: World, limit: Int) -> Bool {
  every item, _ in world.items { stock.get(item) is some(ledger) and ledger.bought <= limit }
}

// The units of `item` on a depot's shelves that are good through `date`, or longer.
pub spec fn lasting_at(stock: Stock, depot: Str, item: Str, date: Int) -> Int {
  if stock.get(item) is some(ledger) { ledger.lasting_at(depot, date) } else { 0 }
}

pub proof fn fewer_last_longer(stock: Stock) {
  claim every depot: Text, item: Text, date: Int, later: Int {
    if date <= later {
      lasting_at(stock, depot, item, later) <= lasting_at(stock, depot, item, date)
    }
  } by {
    if stock.get(item) is some(ledger) { ledger.fewer_last_longer() }
  }
}

// Whether both have the same items, and as many of each have been bought.
pub spec fn has_same_purchases(stock: Stock, was: Stock) -> Bool {
  every item: Text { stock.get(item)?.bought == was.get(item)?.bought }
}
