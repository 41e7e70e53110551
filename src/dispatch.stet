// Carries out the month's purchases and shipments, which puts stock on trucks.
import ./budgets { Budget, Budgets }
import ./orders { cost_of, max_lines, Orders, Purchase, Purchases, Shipment, shipped }
import ./scenario { max_months }
import ./shelf { Lot, Month, Shelf }
import ./stock { fewer_last_longer, has_same_purchases, is_stocked, lasting_at, max_intake, Stock }
import ./world { Delay, max_quantity, World }

// Trucks that leave in `month` take `delay` months longer than usual.
pub data Departure { month: Month, delay: Delay } where month <= max_months

// The most of one item that a depot can buy in a month.
const max_purchase = max_lines * max_quantity

// The most of one item that an exercise can hold: its opening stock, and each month's purchases.
const max_bought = (max_months + 1) * max_intake

pub spec fn purchases_in(orders: Map<Text, Orders>, world: World, depot: Str) -> [Purchase] {
  if world.depots.has(depot) and orders.get(depot) is some(given) { given.buy } else { [] }
}

pub spec fn shipments_in(orders: Map<Text, Orders>, world: World, depot: Str) -> [Shipment] {
  if world.depots.has(depot) and orders.get(depot) is some(given) { given.send } else { [] }
}

// How many units that are good through `date` a depot keeps, once `sent` has taken the oldest of
// those that are usable in `month`.
pub spec fn kept(
  stock: Stock,
  sent: [Shipment],
  month: Int,
  depot: Str,
  item: Str,
  date: Int,
) -> Int {
  usable = lasting_at(stock, depot, item, month)
  min(lasting_at(stock, depot, item, date), usable - shipped(sent, item))
}

pub fn load_trucks(
  edit stock: Stock,
  edit budgets: Budgets,
  world: World,
  orders: Map<Text, Orders>,
  departure: Departure,
) {
  proved require is_stocked(stock, world, departure.month * max_intake)
  proved require every depot, given in orders {
    given.can_be_met(world, stock, budgets, departure.month, depot)
  }

  // Orders that were accepted are carried out, whatever the other depots have ordered.
  claim never panics
  claim is_stocked(stock, world, (departure.month + 1) * max_intake)

  // Each depot pays for its own purchases, and for nothing else.
  claim every depot, was in old budgets {
    budgets.get(depot) is some(left)
      and left == was - cost_of(purchases_in(orders, world, depot), world)
  }

  claim before Shelf.pick(_, _, month) { month == departure.month }
  claim every depot: Text, item: Text, date: Int {
    if date >= departure.month {
      lasting_at(stock, depot, item, date)
        == kept(old stock, shipments_in(orders, world, depot), departure.month, depot, item, date)
    }
  }

  proof fewer_last_longer(stock)
  for depot, _ in world.depots {
    invariant is_stocked(
      stock,
      world,
      departure.month * max_intake + (world.depots.size - _rest.size()) * max_purchase,
    )
    invariant every place, was in old budgets {
      budgets.get(place) is some(left)
        and left
          == was
            - if _rest.has(place) { 0 } else { cost_of(purchases_in(orders, world, place), world) }
    }

    invariant every place: Text, item: Text, date: Int {
      if date >= departure.month {
        lasting_at(stock, place, item, date)
          == if not _rest.has(place) {
            kept(old stock, shipments_in(orders, world, place), departure.month, place, item, date)
          } else {
            lasting_at(old stock, place, item, date)
          }
      }
    }

    given = orders.get(depot) else continue
    buy(edit stock, edit budgets[depot], world, depot, given.buy, departure)
    ship(edit stock, world, depot, given.send, departure)
  }
}

fn buy(
  edit stock: Stock,
  edit budget: Budget,
  world: World,
  depot: Str,
  purchases: Purchases,
  departure: Departure,
) {
  proved require is_stocked(stock, world, max_bought)
  proved require every purchase in purchases { world.items.has(purchase.item) }
  proved require cost_of(purchases, world) <= budget

  claim never panics
  claim budget == old budget - cost_of(purchases, world)
  claim every item, was in old stock {
    stock.get(item) is some(now) and now.bought <= was.bought + max_purchase
  }

  claim every place: Text, item: Text, date: Int {
    lasting_at(stock, place, item, date) == lasting_at(old stock, place, item, date)
  }

  for at, purchase in purchases {
    invariant budget == old budget - cost_of(purchases[..at], world)
    invariant every name, was in old stock {
      stock.get(name) is some(now) and now.bought <= was.bought + at * max_quantity
    }

    item = world.items[purchase.item]
    budget -= purchase.quantity * item.price

    // A shelf life counts from the month in which the lot would arrive with no delay.
    due = departure.month + item.lead_time
    lot = Lot { quantity: purchase.quantity, good_through: due + item.shelf_life - 1 }
    stock[purchase.item].buy(depot, lot, arrives: due + departure.delay)
  }
}

fn ship(edit stock: Stock, world: World, depot: Str, shipments: [Shipment], departure: Departure) {
  proved require is_stocked(stock, world, max_bought)
  proved require every it in shipments { world.has_road(depot, it.to) and world.items.has(it.item) }
  proved require every item: Text {
    shipped(shipments, item) <= lasting_at(stock, depot, item, departure.month)
  }

  claim never panics
  claim before Shelf.pick(_, _, month) { month == departure.month }
  claim has_same_purchases(stock, old stock)
  claim every place: Text, item: Text, date: Int {
    if date >= departure.month {
      lasting_at(stock, place, item, date)
        == if place == depot {
          kept(old stock, shipments, departure.month, place, item, date)
        } else {
          lasting_at(old stock, place, item, date)
        }
    }
  }

  proof fewer_last_longer(stock)
  for at, shipment in shipments {
    invariant every place: Text, item: Text, date: Int {
      if date >= departure.month {
        lasting_at(stock, place, item, date)
          == if place == depot {
            kept(old stock, shipments[..at], departure.month, place, item, date)
          } else {
            lasting_at(old stock, place, item, date)
          }
      }
    }

    months = world.travel_time(depot, shipment.to) else panic("checked orders follow a road")
    arrives = departure.month + months + departure.delay

    // allow(slow-guard): it adds up one shelf's lots, which `send` goes through anyway.
    stock[shipment.item].send(depot, shipment.to, shipment.quantity, departure.month, arrives)
  }
}
