// Giving a depot's orders.
import json
import server/scenarios
import ../main { with_server }
import ./drill { flood_drill, sending_water, sign_up, valley_drill }

test "a keeper sees and commands only their own depot" with scenarios {
  with_server(() => {
    drill = valley_drill()
    (ann, bo, cy) = (drill.facilitator, drill.keepers["hill"], drill.keepers["delta"])
    hill = "{drill.exercise}/depots/hill"
    expect bo.get(hill).json_at("shelves")
      == `{"water":[{"quantity":10,"good_through":6}],"tarp":[]}`
    expect cy.get(hill).status() == 403 and ann.get(hill).body == bo.get(hill).body
    for other in [ann, cy] {
      expect drill.try_give(other, "hill", 1, json.encode(sending_water("delta", 1))).status()
        == 403
    }

    expect bo.get(hill).json_at("orders") == "null"
  })
}

test "new orders replace the month's earlier ones, unless they're refused" with scenarios {
  with_server(() => {
    drill = valley_drill()
    drill.give("hill", sending_water("delta", 10))
    drill.give("hill", sending_water("delta", 7))

    bo = drill.keepers["hill"]
    (one, too_many) =
      (json.encode(sending_water("delta", 1)), json.encode(sending_water("delta", 11)))
    expect drill.try_give(bo, "hill", 1, too_many).text_at("field") == "send[0].quantity"
    expect drill.try_give(bo, "hill", 1, one.replace("1", "-1")).status() == 400
    expect drill.try_give(bo, "hill", 2, one).text_at("error") == "wrong_month"
    expect drill.depot_view("hill").json_at("orders") == json.encode(sending_water("delta", 7))
  })
}

test "a purchase is paid for when it's resolved, and comes after its lead time" with scenarios {
  with_server(() => {
    var drill = valley_drill()
    bo = drill.keepers["hill"]
    drill.appoint("capital", bo)
    expect drill.try_give(bo, "capital", 1, `{"buy":[{"item":"tarp","quantity":3}]}`).status()
      == 204
    expect drill.depot_view("capital").int_at("budget") == 100

    drill.play_through(1)
    expect drill.depot_view("capital").int_at("budget") == 85
    expect drill.depot_view("capital", "/reports/1").json_at("delivered") == "[]"

    drill.play_through(2)
    expect drill.depot_view("capital", "/reports/2").json_at("delivered")
      == `[{"item":"tarp","quantity":3,"good_through":25}]`
  })
}

test "orders stand when their keeper is replaced, or their month is rewritten" with scenarios {
  with_server(() => {
    var drill = valley_drill()
    (ann, bo, cy) = (drill.facilitator, drill.keepers["hill"], drill.keepers["delta"])
    drill.give("hill", sending_water("delta", 4))
    expect drill.try_free(bo, "hill").status() == 204
    drill.appoint("hill", cy)
    expect drill.try_rewrite(ann, 1, `{"emergency":true}`).status() == 204
    drill.play_through(1)
    expect drill.depot_view("hill").int_at("shelves.water.0.quantity") == 6
  })
}

test "a road that's closed twice holds a truck up for one month, and its older lot is issued first"
    with scenarios {
  with_server(() => {
    var drill = flood_drill()
    drill.appoint("north", sign_up("bo"))
    twice = `{"closed_roads":["hill-track","hill-track"]}`
    expect drill.try_rewrite(drill.facilitator, 1, twice).status() == 204
    drill.give("north", sending_water("upland", 60))
    drill.play_through(2)

    (first, second) =
      (drill.view("/depots/upland/reports/1"), drill.view("/depots/upland/reports/2"))
    expect first.json_at("closed_roads") == `["hill-track"]` and first.json_at("delivered") == "[]"
    expect second.json_at("delivered")
      == `[{"from":"north","item":"water","quantity":60,"good_through":3}]`
    expect second.json_at("needs.0.lots") == `[{"item":"water","quantity":40,"good_through":3}]`
    expect drill.view("/depots/upland").json_at("shelves.water")
      == `[{"quantity":20,"good_through":3},{"quantity":20,"good_through":4}]`
  })
}
