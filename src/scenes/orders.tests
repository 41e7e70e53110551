// Giving a depot's orders.
import json
import server/scenarios
import ../main { with_server }
import ./drill { sending_water, valley_drill }

test "a keeper sees and commands only their own depot" with scenarios {
  with_server(() => {
    drill = valley_drill()
    (ann, bo, cy) = (drill.facilitator, drill.keepers["hill"], drill.keepers["delta"])
    hill = "{drill.exercise}/depots/hill"
    expect bo.get(hill).json_at("shelves")
      == `{"water":[{"quantity":10,"good_through":6}],"tarp":[]}`
    expect cy.get(hill).status() == 403 and ann.get(hill).body == bo.get(hill).body
    for other in [ann, cy] {
      expect drill.try_give(other, "hill", 1, json.encode(sending_water("delta", 1))).status()
        == 403
    }

    expect bo.get(hill).json_at("orders") == "null"
  })
}

test "new orders replace the month's earlier ones, unless they're refused" with scenarios {
  with_server(() => {
    drill = valley_drill()
    drill.give("hill", sending_water("delta", 10))
    drill.give("hill", sending_water("delta", 7))

    bo = drill.keepers["hill"]
    (one, too_many) =
      (json.encode(sending_water("delta", 1)), json.encode(sending_water("delta", 11)))
    expect drill.try_give(bo, "hill", 1, too_many).text_at("field") == "send[0].quantity"
    expect drill.try_give(bo, "hill", 1, one.replace("1", "-1")).status() == 400
    expect drill.try_give(bo, "hill", 2, one).text_at("error") == "wrong_month"
    expect drill.depot_view("hill").json_at("orders") == json.encode(sending_water("delta", 7))
  })
}

test "a purchase is paid for when it's resolved, and comes after its lead time" with scenarios {
  with_server(() => {
    var drill = valley_drill()
    bo = drill.keepers["hill"]
    drill.appoint("capital", bo)
    expect drill.try_give(bo, "capital", 1, `{"buy":[{"item":"tarp","quantity":3}]}`).status()
      == 204
    expect drill.depot_view("capital").int_at("budget") == 100

    drill.play_through(1)
    expect drill.depot_view("capital").int_at("budget") == 85
    expect drill.depot_view("capital", "/reports/1").json_at("delivered") == "[]"

    drill.play_through(2)
    expect drill.depot_view("capital", "/reports/2").json_at("delivered")
      == `[{"item":"tarp","quantity":3,"good_through":25}]`
  })
}

test "orders stand when their keeper is replaced, or their month is rewritten" with scenarios {
  with_server(() => {
    var drill = valley_drill()
    (ann, bo, cy) = (drill.facilitator, drill.keepers["hill"], drill.keepers["delta"])
    drill.give("hill", sending_water("delta", 4))
    expect drill.try_free(bo, "hill").status() == 204
    drill.appoint("hill", cy)
    expect drill.try_rewrite(ann, 1, `{"emergency":true}`).status() == 204
    drill.play_through(1)
    expect drill.depot_view("hill").int_at("shelves.water.0.quantity") == 6
  })
}
