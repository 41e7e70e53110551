// Small scenarios that several modules' tests share.
import json
import ./game { Game }
import ./orders { Orders }
import ./report { Report }
import ./scenario { Scenario }

// Two quiet months, and then two of flood. In month 3 the road to delta is closed.
pub const valley_json = `
  {
    "world": {
      "items": {"water": {"shelf_life": 3}, "tarp": {"shelf_life": 24, "price": 5}},
      "kits": {"family": {"water": 2, "tarp": 1}},
      "depots": {"capital": "national", "hill": "regional", "delta": "district"},
      "roads": {
        "highway": {"between": ["capital", "hill"], "months": 0},
        "causeway": {"between": ["hill", "delta"], "months": 1}
      }
    },
    "budgets": {"capital": 100},
    "stock": [
      {"depot": "capital", "item": "tarp", "quantity": 4, "good_through": 20},
      {"depot": "hill", "item": "water", "quantity": 10, "good_through": 6},
      {"depot": "delta", "item": "water", "quantity": 8, "good_through": 2},
      {"depot": "delta", "item": "tarp", "quantity": 3, "good_through": 20}
    ],
    "script": [
      {"needs": [{"depot": "delta", "supply": "water", "quantity": 2}]},
      {},
      {
        "emergency": true,
        "closed_roads": ["causeway"],
        "needs": [{"depot": "delta", "supply": "family", "quantity": 10}]
      },
      {"emergency": true, "needs": [{"depot": "delta", "supply": "family", "quantity": 2}]}
    ]
  }
  `

pub fn valley() -> Scenario { json.decode<Scenario>(valley_json) }

// Town needs 65 water. The further a depot is, the more it holds, and island has no road.
const crossroads_json = `
  {
    "world": {
      "items": {"water": {"shelf_life": 12}},
      "depots": {
        "town": "district", "hub": "district", "hill": "district",
        "port": "district", "ridge": "district", "island": "district"
      },
      "roads": {
        "town-hub": {"between": ["town", "hub"], "months": 0},
        "hub-hill": {"between": ["hub", "hill"], "months": 0},
        "town-port": {"between": ["town", "port"], "months": 1},
        "hub-ridge": {"between": ["hub", "ridge"], "months": 1}
      }
    },
    "stock": [
      {"depot": "port", "item": "water", "quantity": 10, "good_through": 12},
      {"depot": "hill", "item": "water", "quantity": 20, "good_through": 12},
      {"depot": "ridge", "item": "water", "quantity": 30, "good_through": 12},
      {"depot": "island", "item": "water", "quantity": 40, "good_through": 12}
    ],
    "script": [{"needs": [{"depot": "town", "supply": "water", "quantity": 65}]}]
  }
  `

pub fn crossroads() -> Scenario { json.decode<Scenario>(crossroads_json) }

// Six quiet months. Hub's road to town takes a month, and its road to camp takes none.
pub const hub_json = `
  {
    "world": {
      "items": {"water": {"shelf_life": 12}},
      "depots": {"hub": "regional", "town": "district", "camp": "district"},
      "roads": {
        "hub-town": {"between": ["hub", "town"], "months": 1},
        "hub-camp": {"between": ["hub", "camp"], "months": 0}
      }
    },
    "stock": [
      {"depot": "hub", "item": "water", "quantity": 20, "good_through": 3},
      {"depot": "hub", "item": "water", "quantity": 100, "good_through": 12}
    ],
    "script": [{}, {}, {}, {}, {}, {}]
  }
  `

// Four quiet months with no stock. Of the two national depots, only capital is given a budget.
pub const ministry_json = `
  {
    "world": {
      "items": {"water": {"shelf_life": 12, "price": 2, "lead_time": 1}},
      "depots": {"capital": "national", "port": "national", "town": "district"}
    },
    "budgets": {"capital": 100},
    "script": [{}, {}, {}, {}]
  }
  `

// Resolves a month. `given` is JSON that has the orders by depot.
pub fn play(edit game: Game, given: Str = `{}`) -> Report {
  orders = json.decode_strict<Map<Text, Orders>>(given)
  for depot, its_orders in orders { its_orders.validate(game, depot) }
  game.resolve(orders)
}
