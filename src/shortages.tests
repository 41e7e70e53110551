import json
import ./blame { Cause, Discarded, Finding, OnTruck }
import ./demand { Demand }
import ./game { Game }
import ./samples { crossroads, play, valley }
import ./scenario { Events, Need, OpeningLot, Scenario }
import ./world { Name, Quantity, World }

fn causes(gap: Gap) -> List<(Cause, Int)> { gap.causes.map(it => (it.cause, it.quantity)) }

const water_to_delta = `{"hill": {"send": [{"to": "delta", "item": "water", "quantity": 7}]}}`

test "a shortage is traced to stock that was late, out of date or elsewhere" {
  var game = Game(valley())
  expect play(edit game).shortages.is_empty()
  _ = play(edit game, water_to_delta)

  [shortage] = play(edit game).shortages else panic("delta alone runs short")
  expect (shortage.depot, shortage.supply, shortage.short) == ("delta", "family", 10)
  [water, tarps] = shortage.gaps else panic("both parts are lacking")
  expect (water.item, water.missing, water.never_bought) == ("water", 20, 4)
  expect water.causes == [
    Finding {
      cause: :late,
      quantity: 7,
      place: :truck(OnTruck { from: "hill", to: "delta", road_closed: true }),
    },
    Finding {
      cause: :out_of_date,
      quantity: 6,
      place: :discarded(Discarded { depot: "delta", good_through: 2, on_truck: false }),
    },
    Finding { cause: :elsewhere, quantity: 3, place: :shelf(OnShelf { depot: "hill" }) },
  ]

  // Delta had 3 of the 10 tarps.
  expect (tarps.missing, causes(tarps), tarps.never_bought) == (7, [(:elsewhere, 4)], 3)
}

test "discarded stock is blamed only once, and a part that was there isn't blamed at all" {
  var game = Game(valley())
  for _ in 1..=3 { _ = play(edit game) }
  [water] = play(edit game).shortages[0].gaps else panic("delta has enough tarps")
  expect causes(water) == [(:elsewhere, 4)]
}

test "a late truck explains the shortage where it's going, before any other" {
  var scenario = valley()
  scenario.script[2].needs.insert(0, Need { depot: "capital", supply: "water", quantity: 9 })
  var game = Game(scenario)
  _ = play(edit game)
  _ = play(edit game, water_to_delta)

  [capital, delta] = play(edit game).shortages else panic("two depots run short")
  expect causes(capital.gaps[0]) == [(:elsewhere, 3)] and capital.gaps[0].never_bought == 6
  expect causes(delta.gaps[0]) == [(:late, 7), (:out_of_date, 6)]
}

test "stock that's going to another depot, or expired at one, is blamed after the spare shelves" {
  var scenario = valley()
  scenario.script[2].needs = [Need { depot: "capital", supply: "water", quantity: 15 }]
  var game = Game(scenario)
  _ = play(edit game)
  _ = play(edit game, water_to_delta)
  expect causes(play(edit game).shortages[0].gaps[0])
    == [(:elsewhere, 3), (:elsewhere, 7), (:out_of_date, 5)]
}

fn on_shelf(depot: Str, quantity: Int) -> Finding {
  Finding { cause: :elsewhere, quantity, place: :shelf(OnShelf { depot }) }
}

test "the nearest shelf is blamed first, then the fullest, whatever is closed or delayed" {
  var scenario = crossroads()
  if each(false, true) { scenario.script[0].closed_roads = ["town-hub"] }
  scenario.script[0].emergency = each(false, true)
  var game = Game(scenario)
  expect play(edit game).shortages[0].gaps[0].causes
    == [on_shelf("hill", 20), on_shelf("port", 10), on_shelf("ridge", 30), on_shelf("island", 5)]
}

test "each shortage has its own nearest shelf, and ties go by what was spare before any blame" {
  var scenario = crossroads()
  scenario.script[0].needs = [
    Need { depot: "town", supply: "water", quantity: 15 },
    Need { depot: "town", supply: "water", quantity: 6 },
    Need { depot: "hub", supply: "water", quantity: 31 },
  ]

  var game = Game(scenario)
  expect play(edit game).shortages.map(it => it.gaps[0].causes) == [
    [on_shelf("hill", 15)],
    [on_shelf("hill", 5), on_shelf("port", 1)],
    [on_shelf("ridge", 30), on_shelf("port", 1)],
  ]
}

fn waiting_at(depot: Str, quantity: Int) -> Finding {
  Finding { cause: :elsewhere, quantity, place: :waiting(OnShelf { depot }) }
}

test "parts that wait for a depot's own incomplete kits are blamed after every spare shelf" {
  var scenario = valley()
  scenario.script[0].needs = [
    Need { depot: "capital", supply: "water", quantity: 20 },
    Need { depot: "hill", supply: "family", quantity: 3 },
  ]

  // Hill has no tarps, and its three kits would take 6 of its 10 water. Delta, beyond it, has 8.
  var game = Game(scenario)
  water = play(edit game).shortages[0].gaps[0]
  expect water.causes == [on_shelf("hill", 4), on_shelf("delta", 8), waiting_at("hill", 6)]
  expect water.never_bought == 2
}

// Plays one month with no orders, on a line of roads from town through camp to far. Each of `stock`
// is a depot, an item and a quantity, and each of `needs` is a depot, a supply and a quantity.
fn play_month(
  stock: [(Name, Name, Quantity)],
  needs: [(Name, Name, Quantity)],
) -> (Game, List<Gap>) {
  world = json.decode<World>(`
    {
      "items": {"water": {"shelf_life": 12}, "tarp": {"shelf_life": 12}},
      "kits": {"family": {"water": 1, "tarp": 1}},
      "depots": {"town": "district", "camp": "district", "far": "district"},
      "roads": {
        "town-camp": {"between": ["town", "camp"], "months": 1},
        "camp-far": {"between": ["camp", "far"], "months": 1}
      }
    }
    `)

  var game = Game(Scenario {
    world,
    stock: stock.map(((depot, item, quantity)) => OpeningLot {
      depot,
      item,
      quantity,
      good_through: 12,
    }),
    script: [
      Events { needs: needs.map(((depot, supply, quantity)) => Need { depot, supply, quantity }) },
    ],
  })

  gaps = play(edit game).shortages.flat_map(shortage => shortage.gaps)
  (game, gaps)
}

test "waiting parts explain what a further shelf can't, and stay where they are" {
  (game, gaps) = play_month(stock: [("camp", "water", 10), ("far", "water", 4)], needs: [
    ("camp", "family", 10),
    ("town", "water", 15),
  ])

  expect gaps.map(gap => (gap.item, gap.causes, Int(gap.never_bought)))
    == [("tarp", [], 10), ("water", [on_shelf("far", 4), waiting_at("camp", 10)], 1)]

  expect game.stock["water"].usable_at("camp", 2) == 10
}

test "two depots may each wait with what the other lacks, though too little was bought" {
  (game, gaps) = play_month(stock: [("camp", "water", 10), ("town", "tarp", 10)], needs: [
    ("camp", "family", 10),
    ("town", "family", 10),
  ])

  expect gaps.map(gap => (gap.item, gap.causes, Int(gap.never_bought)))
    == [("tarp", [waiting_at("town", 10)], 0), ("water", [waiting_at("camp", 10)], 0)]

  expect demand.by_item(game).values() == List.filled(2, Demand { needed: 20, underbought: 10 })
}

test "waiting parts are blamed once, the nearest first, and never for their own depot's shortage" {
  (_, gaps) = play_month(stock: [("camp", "water", 4), ("far", "water", 6)], needs: [
    ("town", "water", 7),
    ("far", "family", 9),
    ("camp", "family", 9),
  ])

  expect gaps.filter(gap => gap.item == "water").map(gap => (gap.causes, Int(gap.never_bought)))
    == [([waiting_at("camp", 4), waiting_at("far", 3)], 0), ([], 3), ([waiting_at("far", 3)], 2)]
}
