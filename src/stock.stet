// All of a game's stock, and the terms that claims use for it.
import ./ledger { Ledger }

// Each item's ledger, by the item's name.
pub type Stock = Map<Text, Ledger>

// The units of `item` on a depot's shelves that are good through `date`, or longer.
pub spec fn lasting_at(stock: Stock, depot: Str, item: Str, date: Int) -> Int {
  if stock.get(item) is some(ledger) { ledger.lasting_at(depot, date) } else { 0 }
}

pub proof fn fewer_last_longer(stock: Stock) {
  claim every depot: Text, item: Text, date: Int, later: Int {
    if date <= later {
      lasting_at(stock, depot, item, later) <= lasting_at(stock, depot, item, date)
    }
  } by {
    if stock.get(item) is some(ledger) { ledger.fewer_last_longer() }
  }
}

// Whether both have the same items, and as many of each have been bought.
pub spec fn has_same_purchases(stock: Stock, was: Stock) -> Bool {
  every item: Text { stock.get(item)?.bought == was.get(item)?.bought }
}
