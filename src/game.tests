import ./kits { ItemLot }
import ./report { Delivery, IncomingRequest }
import ./samples { play, valley }
import ./scenario { Need }

const water_to_delta = `{"hill": {"send": [{"to": "delta", "item": "water", "quantity": 10}]}}`

test "a lot is issued in its last month, and what's left of it is then discarded" {
  var scenario = valley()
  scenario.script[1].needs.push(Need { depot: "delta", supply: "water", quantity: 1 })
  var game = Game(scenario)
  expect play(edit game).depots["delta"].discarded.is_empty()

  delta = play(edit game).depots["delta"]
  expect delta.needs[0].issued == 1
  expect delta.discarded == [ItemLot { item: "water", quantity: 5, good_through: 2 }]
  expect play(edit game).depots["delta"].needs[0].issued == 0
}

test "stock that's moved in the quiet months makes kits in the emergency" {
  var game = Game(valley())
  expect play(edit game, water_to_delta).depots["delta"].delivered.is_empty()
  expect play(edit game).depots["delta"].delivered
    == [Delivery { from: "hill", item: "water", quantity: 10, good_through: 6 }]
  expect play(edit game).depots["delta"].needs[0].issued == 3
  expect not game.is_over()
  _ = play(edit game)
  expect game.is_over() and not game.is_emergency()
}

test "a truck that's caught by a closure comes a month late, in time for that month's needs" {
  var game = Game(valley())
  _ = play(edit game)
  _ = play(edit game, water_to_delta)

  flood = play(edit game)
  expect flood.depots["delta"].needs[0].issued == 0
  expect flood.depots["hill"].closed_roads == ["causeway"]
  expect flood.depots["capital"].closed_roads.is_empty()
  expect play(edit game).depots["delta"].needs[0].issued == 2
}

test "trucks that leave in an emergency are slower, even the supplier's" {
  var scenario = valley()
  scenario.script[0].emergency = each(false, true)
  var game = Game(scenario)
  delay = if game.is_emergency() { 1 } else { 0 }
  orders = `
    {"capital": {
      "buy": [{"item": "tarp", "quantity": 6}],
      "send": [{"to": "hill", "item": "tarp", "quantity": 4}]
    }}
    `

  reports = [play(edit game, orders), play(edit game), play(edit game)]
  expect reports[delay].depots["hill"].delivered.size == 1
  expect reports[1 + delay].depots["capital"].delivered
    == [Delivery { from: none, item: "tarp", quantity: 6, good_through: 25 }]
  expect game.budgets["capital"] == 70
}

test "a request reaches only the depot that's asked, and moves nothing" {
  var game = Game(valley())
  report =
    play(edit game, `{"delta": {"request": [{"to": "hill", "item": "water", "quantity": 9}]}}`)
  expect report.depots["hill"].requests
    == [IncomingRequest { id: "delta-1-1", from: "delta", item: "water", quantity: 9 }]
  expect report.depots["capital"].requests.is_empty() and game.stock["water"].trucks.is_empty()
}
