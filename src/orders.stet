// What a keeper decides for one month.
import json { Json }
import ./budgets { Budgets }
import ./dealings { Dealings, may_close }
import ./game { Game, Holdings }
import ./input { check_input }
import ./requests { Closing }
import ./shelf { count_usable, Month, usable_units }
import ./stock { lasting_at, Stock }
import ./world { Name, Quantity, World }

pub data Purchase is Json { item: Name, quantity: Quantity }
pub data Shipment is Json { to: Name, item: Name, quantity: Quantity }

// Asks a neighbor for stock, and opens a `Request` when its month is resolved. It moves nothing,
// and their keeper decides what to do about it.
pub data RequestLine is Json { to: Name, item: Name, quantity: Quantity }

pub const max_lines = 60
pub type Purchases = List<Purchase> where it.size <= max_lines, "must have at most 60 lines"
pub type Shipments = List<Shipment> where it.size <= max_lines, "must have at most 60 lines"
pub type RequestLines = List<RequestLine> where it.size <= max_lines, "must have at most 60 lines"
pub type RequestIds = List<Text> where it.size <= max_lines, "must have at most 60 ids"

// Shipments are loaded in the order that they're listed, so the first gets the oldest lots.
pub data Orders is Json {
  buy: Purchases = [],
  send: Shipments = [],
  request: RequestLines = [],
  decline: RequestIds = [],
  withdraw: RequestIds = [],
}

pub fn Orders.ids_to(self, closing: Closing) -> [Text] {
  match closing {
    :decline => @decline
    :withdraw => @withdraw
  }
}

pub spec fn shipped(shipments: [Shipment], item: Str) -> Int {
  claim result >= 0

  shipments.sum(shipment => if shipment.item == item { Int(shipment.quantity) } else { 0 })
}

pub spec fn cost_of(purchases: [Purchase], world: World) -> Int {
  claim result >= 0

  purchases.sum(it => if world.items.get(it.item) is some(item) {
    it.quantity * item.price
  } else {
    0
  })
}

// The orders have to have passed `validate`.
pub fn Orders.cost(self, world: World) -> Int {
  claim result == cost_of(@buy, world)

  @buy.sum(purchase => purchase.quantity * world.items[purchase.item].price)
}

// Whether only a national depot buys, every line is for an item, and every trip has a road.
pub spec fn Orders.fit(self, world: World, depot: Str) -> Bool {
  (every it in @buy {
    world.depots.get(depot) == :national and world.items.has(it.item)
  })
    and (every it in @send { world.has_road(depot, it.to) and world.items.has(it.item) })
    and every it in @request { world.has_road(depot, it.to) and world.items.has(it.item) }
}

// Whether `depot` may give these orders in the game's current month.
pub spec fn Orders.are_allowed(self, game: Game, depot: Str) -> Bool {
  @can_be_met(game.world, game.stock, game.budgets, game.month, depot)
    and may_close_all(game.stock, depot, @decline, :decline)
    and may_close_all(game.stock, depot, @withdraw, :withdraw)
}

spec fn may_close_all(stock: Stock, depot: Str, ids: [Text], closing: Closing) -> Bool {
  has_no_repeats(ids) and every id in ids { may_close(stock, depot, id, closing) }
}

spec fn has_no_repeats(ids: [Text]) -> Bool {
  every later in 0..ids.size {
    every earlier in 0..later { ids[earlier] != ids[later] }
  }
}

pub spec fn Orders.can_be_met(
  self,
  world: World,
  stock: Stock,
  budgets: Budgets,
  month: Int,
  depot: Str,
) -> Bool {
  @fit(world, depot)
    and budgets.get(depot) is some(budget)
    and cost_of(@buy, world) <= budget
    and every item: Text {
      shipped(@send, item) <= lasting_at(stock, depot, item, month)
    }
}

// Fails unless `depot` can carry out all of these orders.
pub fn Orders.validate(self, game: Game, depot: Str) {
  claim succeeds == @are_allowed(game, depot)

  @check(game.world, game.month, depot, game.holdings(depot))
  dealings = game.dealings(depot)
  check_closings(@decline, :decline, dealings)
  check_closings(@withdraw, :withdraw, dealings)
}

// This is given only what the depot's keeper is shown, so a refusal can't give anything else away,
// such as whether a road will be closed.
fn Orders.check(self, world: World, month: Month, depot: Str, holdings: Holdings) {
  claim succeeds
    == (@fit(world, depot)
      and cost_of(@buy, world) <= holdings.budget
      and every item, _ in world.items { shipped(@send, item) <= usable_in(holdings, item, month) })

  check_purchases(@buy, world, depot, holdings.budget)
  check_shipments(@send, world, month, depot, holdings)
  for at, line in @request {
    check_line(world, depot, line.to, line.item, "request[{at}]")
  }
}

fn check_purchases(purchases: [Purchase], world: World, depot: Str, budget: Int) {
  claim succeeds
    == ((every it in purchases {
      world.depots.get(depot) == :national and world.items.has(it.item)
    }) and cost_of(purchases, world) <= budget)

  var cost = 0
  for at, purchase in purchases {
    check_input(world.depots[depot] is :national, "buy", "only a national depot can buy")
    world.check_item(purchase.item, "buy[{at}].item")
    cost += purchase.quantity * world.items[purchase.item].price
  }

  check_input(cost <= budget, "buy", "that costs {cost}, and the budget has {budget} left")
}

spec fn usable_in(holdings: Holdings, item: Str, month: Int) -> Int {
  claim result >= 0

  if holdings.shelves.get(item) is some(lots) { usable_units(lots, month) } else { 0 }
}

fn check_shipments(
  shipments: [Shipment],
  world: World,
  month: Month,
  depot: Str,
  holdings: Holdings,
) {
  claim succeeds
    == ((every it in shipments { world.has_road(depot, it.to) and world.items.has(it.item) })
      and every item, _ in world.items {
        shipped(shipments, item) <= usable_in(holdings, item, month)
      })

  var sent = Map<Text, Int>()
  for at, shipment in shipments {
    invariant every item: Text { (sent.get(item) else 0) == shipped(shipments[..at], item) }
    invariant every item: Text {
      shipped(shipments[..at], item) <= usable_in(holdings, item, month)
    }

    check_line(world, depot, shipment.to, shipment.item, "send[{at}]")
    edit total = sent.get_or_insert(shipment.item, 0)
    left = count_usable(holdings.shelves[shipment.item], month) - total
    check_input(shipment.quantity <= left, "send[{at}].quantity", "only {left} are left to send")
    total += shipment.quantity
  }
}

fn check_line(world: World, depot: Str, to: Str, item: Str, path: Str) {
  claim succeeds == (world.has_road(depot, to) and world.items.has(item))

  has_road = world.travel_time(depot, to) is not none
  check_input(has_road, "{path}.to", "no road leads there from this depot")
  world.check_item(item, "{path}.item")
}

// This too is given only what the keeper is shown, so another pair's request is like none at all.
fn check_closings(ids: [Text], closing: Closing, dealings: Dealings) {
  claim succeeds == (has_no_repeats(ids) and every id in ids { dealings.allows(id, closing) })

  if ids.is_empty() { return }
  closable = dealings.closable(closing)
  for at, id in ids {
    field = "{closing.name}[{at}]"
    check_input(closable.has(id), field, "this depot has no such request with anything owed")
    check_input(not ids[..at].has(id), field, "that request is listed twice")
  }
}
