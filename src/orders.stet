// What a keeper decides for one month.
import json { Json }
import ./game { Game }
import ./world { check_input, Name, Quantity }

pub data Purchase is Json { item: Name, quantity: Quantity }
pub data Shipment is Json { to: Name, item: Name, quantity: Quantity }

// Asks a neighbor for stock. It moves nothing, and their keeper decides what to do about it.
pub data Appeal is Json { to: Name, item: Name, quantity: Quantity }

pub type Purchases = List<Purchase> where it.size <= 60, "must have at most 60 lines"
pub type Shipments = List<Shipment> where it.size <= 60, "must have at most 60 lines"
pub type Appeals = List<Appeal> where it.size <= 60, "must have at most 60 lines"

// Shipments are loaded in the order that they're listed, so the first gets the oldest lots.
pub data Orders is Json { buy: Purchases = [], send: Shipments = [], request: Appeals = [] }

pub spec fn shipped(shipments: [Shipment], item: Str) -> Int {
  shipments.sum(shipment => if shipment.item == item { Int(shipment.quantity) } else { 0 })
}

// Fails unless `depot` can carry out all of these orders. Nothing touches a depot's shelves or
// budget between now and then, so orders that pass can't fall short later. The answer depends on
// nothing that's hidden from the depot's keeper, such as whether a road will be closed.
pub fn Orders.validate(self, game: Game, depot: Str) {
  var cost = 0
  for at, purchase in @buy {
    check_input(game.world.depots[depot] is :national, "buy", "only a national depot can buy")
    game.world.check_item(purchase.item, "buy[{at}].item")
    cost += purchase.quantity * game.world.items[purchase.item].price
  }

  budget = game.budgets[depot]
  check_input(cost <= budget, "buy", "that costs {cost}, and the budget has {budget} left")

  var sent = Map<Text, Int>()
  for at, shipment in @send {
    check_line(game, depot, shipment.to, shipment.item, "send[{at}]")
    edit total = sent.get_or_insert(shipment.item, 0)
    left = game.stock[shipment.item].usable_at(depot, game.month) - total
    check_input(shipment.quantity <= left, "send[{at}].quantity", "only {left} are left to send")
    total += shipment.quantity
  }

  for at, appeal in @request {
    check_line(game, depot, appeal.to, appeal.item, "request[{at}]")
  }
}

fn check_line(game: Game, depot: Str, to: Str, item: Str, path: Str) {
  has_road = game.world.travel_time(depot, to) is not none
  check_input(has_road, "{path}.to", "no road leads there from this depot")
  game.world.check_item(item, "{path}.item")
}
