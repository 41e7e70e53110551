// Carries out the month's purchases and shipments, which puts stock on trucks.
import ./kits { lasting_at, Stock }
import ./orders { Orders, Purchase, Shipment, shipped }
import ./scenario { Budget }
import ./shelf { Lot, Month, Shelf }
import ./world { World }

pub type Budgets = Map<Text, Budget>

// Trucks that leave in `month` take `delay` months longer than usual.
pub data Departure { month: Month, delay: Int }

pub spec fn shipments_in(orders: Map<Text, Orders>, world: World, depot: Str) -> [Shipment] {
  if world.depots.has(depot) and orders.get(depot) is some(given) { given.send } else { [] }
}

// How many units that are good through `date` a depot keeps, once `sent` has taken the oldest of
// those that are usable in `month`.
pub spec fn kept(
  stock: Stock,
  sent: [Shipment],
  month: Int,
  depot: Str,
  item: Str,
  date: Int,
) -> Int {
  usable = lasting_at(stock, depot, item, month)
  min(lasting_at(stock, depot, item, date), usable - shipped(sent, item))
}

pub fn load_trucks(
  edit stock: Stock,
  edit budgets: Budgets,
  world: World,
  orders: Map<Text, Orders>,
  departure: Departure,
) {
  claim before Shelf.pick(_, _, month) { month == departure.month }
  claim every depot: Text, item: Text, date: Int {
    if date >= departure.month {
      lasting_at(stock, depot, item, date)
        == kept(old stock, shipments_in(orders, world, depot), departure.month, depot, item, date)
    }
  }

  proof kits.fewer_last_longer(stock)
  for depot, _ in world.depots {
    invariant every place: Text, item: Text, date: Int {
      if date >= departure.month {
        lasting_at(stock, place, item, date)
          == if not _rest.has(place) {
            kept(old stock, shipments_in(orders, world, place), departure.month, place, item, date)
          } else {
            lasting_at(old stock, place, item, date)
          }
      }
    }

    given = orders.get(depot) else continue
    buy(edit stock, edit budgets[depot], world, depot, given.buy, departure)
    ship(edit stock, world, depot, given.send, departure)
  }
}

fn buy(
  edit stock: Stock,
  edit budget: Budget,
  world: World,
  depot: Str,
  purchases: [Purchase],
  departure: Departure,
) {
  claim every place: Text, item: Text, date: Int {
    lasting_at(stock, place, item, date) == lasting_at(old stock, place, item, date)
  }

  for purchase in purchases {
    item = world.items[purchase.item]
    budget -= purchase.quantity * item.price

    // A shelf life counts from the month in which the lot would arrive with no delay.
    due = departure.month + item.lead_time
    lot = Lot { quantity: purchase.quantity, good_through: due + item.shelf_life - 1 }
    stock[purchase.item].buy(depot, lot, arrives: due + departure.delay)
  }
}

fn ship(edit stock: Stock, world: World, depot: Str, shipments: [Shipment], departure: Departure) {
  claim every place: Text, item: Text, date: Int {
    if date >= departure.month {
      lasting_at(stock, place, item, date)
        == if place == depot {
          kept(old stock, shipments, departure.month, place, item, date)
        } else {
          lasting_at(old stock, place, item, date)
        }
    }
  }

  proof kits.fewer_last_longer(stock)
  for at, shipment in shipments {
    invariant every place: Text, item: Text, date: Int {
      if date >= departure.month {
        lasting_at(stock, place, item, date)
          == if place == depot {
            kept(old stock, shipments[..at], departure.month, place, item, date)
          } else {
            lasting_at(old stock, place, item, date)
          }
      }
    }

    months = world.travel_time(depot, shipment.to) else panic("checked orders follow a road")
    arrives = departure.month + months + departure.delay

    // allow(slow-guard): it adds up one shelf's lots, which `send` goes through anyway.
    stock[shipment.item].send(depot, shipment.to, shipment.quantity, departure.month, arrives)
  }
}
