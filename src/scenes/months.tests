// Resolving months by hand, up to the last. clock.tests has those that the clock resolves.
import json
import tasks
import server/scenarios
import ../main { with_server }
import ./drill { flood_drill, sending_water, sign_up, valley_drill }

test "the facilitator sees where every unit is, and who has yet to give orders" with scenarios {
  with_server(() => {
    var drill = valley_drill()
    drill.play_through(1)
    drill.give("hill", sending_water("delta", 7))
    expect drill.view("/overview").json_at("without_orders") == `["capital","delta"]`
    drill.play_through(2)

    overview = drill.view("/overview")
    expect overview.json_at("accounts.water")
      == `{"bought":18,"on_shelves":3,"on_trucks":7,"used":2,"discarded":6}`
    expect overview.int_at("trucks.water.0.arrives") == 3
    expect drill.keepers["hill"].get("{drill.exercise}/overview").status() == 403
  })
}

test "when the script runs out, play stops and every depot is open to view" with scenarios {
  with_server(() => {
    var drill = valley_drill()
    (ann, bo, cy) = (drill.facilitator, drill.keepers["hill"], drill.keepers["delta"])
    hill = "{drill.exercise}/depots/hill"
    drill.play_through(3)
    expect cy.get("{hill}/reports/1").status() == 403
    expect drill.try_resolve(ann, 4).json_at("month") == "null"
    expect cy.get("{hill}/reports/1").status() == 200 and cy.get(hill).status() == 200
    expect drill.try_resolve(ann, 5).text_at("error") == "over"
    expect drill.try_give(bo, "hill", each(4, 5), `{}`).text_at("error") == "over"
  })
}

// With `only: []` there are no faults, and just the order of the server's tasks changes.
test "a month is resolved once, and orders that race it are carried out or refused" with scenarios {
  with_server(() => {
    drill = valley_drill()
    statuses = simulate(only: [], () => tasks.map_index(3, i => {
      reply = if i == 0 {
        drill.try_give(drill.keepers["hill"], "hill", 1, json.encode(sending_water("delta", 4)))
      } else {
        drill.try_resolve(drill.facilitator, 1)
      }

      reply.status()
    }))

    expect statuses[0] is 204 | 409 and statuses[1..].sorted() == [200, 409]
    view = drill.depot_view("hill")
    expect view.int_at("month") == 2 and view.json_at("orders") == "null"
    expect view.int_at("shelves.water.0.quantity") == if statuses[0] == 204 { 6 } else { 10 }
  })
}

// This runs many times, each with a different crash, power loss or disk fault inside `simulate`.
test "whatever fails, a month is resolved whole or not at all" with scenarios {
  with_server(() => {
    drill = valley_drill()
    orders = sending_water("delta", 4)
    drill.give("hill", orders)
    reply = simulate(() => drill.try_resolve(drill.facilitator, 1))

    was_saved = drill.depot_view("hill").int_at("month") == 2
    if reply.end is :status(200) { expect was_saved }
    expect drill.try_resolve(drill.facilitator, 1).status() == if was_saved { 409 } else { 200 }
    expect drill.depot_view("hill").int_at("shelves.water.0.quantity") == 6
    expect drill.depot_view("hill", "/reports/1").json_at("orders") == json.encode(orders)
  })
}

test "after the last month the clock is stopped, the script is fixed and a keeper may be appointed"
    with scenarios {
  with_server(() => {
    var drill = flood_drill()
    (ann, cy) = (drill.facilitator, sign_up("cy"))
    _ = drill.start_clock()
    drill.play_through(9)
    last = drill.try_resolve(ann, 10)
    expect last.json_at("month") == "null" and last.json_at("deadline") == "null"
    expect drill.try_stop_clock(ann).status() == 200

    refusal = drill.try_rewrite(ann, 10, `{}`)
    expect refusal.status() == 409 and refusal.text_at("error") == "wrong_month"

    expect cy.get("{drill.exercise}/debrief").status() == 404
    drill.appoint("delta", cy)
    expect cy.get("{drill.exercise}/debrief").status() == 200
  })
}
