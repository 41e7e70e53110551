// Starts the server for the scenes in scenes/, which has a file for each subject. The two tests
// here cover every route.
import server/access_test { Customer }
import server/request_search
import server/scenarios
import ./orders { RequestLine, Orders, Purchase, Shipment }
import ./scenario { Events, Need }
import ./scenes/drill { Drill, exercise_json, sign_up }

pub fn with_server(scene: fn()) { with_settings([], scene) }

pub fn with_settings(settings: [Str], scene: fn()) {
  scenarios.run(main, settings: settings, scene)
}

// The next two tests find each route by themselves. If they can't make a request work, send that
// route one here.
fn set_up_customer(name: Str) -> Customer {
  (facilitator, keeper, spare) = (sign_up(name), sign_up("{name}-keeper"), sign_up("{name}-spare"))

  // A leak is recognized by the customer's name, so an item is named after them. The access test
  // makes up a kit called "aa", and needs to see one work with two parts.
  item = "{name}-water"
  body = exercise_json(title: name)
    .replace(`"kits": {`, `"kits": {"aa": {"water": 1, "tarp": 1}, `)
    .replace("water", item)
    .replace(`"hill": "regional"`, `"hill": "national"`)
    .replace(`"capital": 100`, `"capital": 100, "hill": 50`)
  var drill = Drill(facilitator, body)
  drill.appoint("capital", facilitator)
  drill.appoint("hill", keeper)
  drill.appoint("delta", spare)

  drill.give("capital", Orders {
    request: List.filled(2, RequestLine { to: "hill", item, quantity: 3 }),
  })

  drill.give("hill", Orders {
    request: List.filled(2, RequestLine { to: "capital", item, quantity: 3 }),
  })

  drill.play_through(1)
  expect drill.view("/depots/capital/requests?from=capital-1-1").status() == 200
  drill.give("capital", Orders {
    buy: [Purchase { item, quantity: 2 }, Purchase { item: "tarp", quantity: 1 }],
    send: List.filled(2, Shipment { to: "hill", item: "tarp", quantity: 1 }),
    request: List.filled(2, RequestLine { to: "hill", item, quantity: 1 }),
    decline: ["hill-1-1", "hill-1-2"],
    withdraw: ["capital-1-1", "capital-1-2"],
  })

  asking = `{"request":[{"to":"hill","item":"tarp","quantity":1}]}`
  expect drill.try_give(facilitator, "capital", 2, asking).status() == 204
  expect drill.view("/depots/delta/reports/1").status() == 200
  drill.rewrite(4, Events {
    needs: List.filled(2, Need { depot: "hill", supply: item, quantity: 5 }),
    closed_roads: ["highway", "causeway"],
  })

  drill.set_budget("hill", 60)
  dismissal = facilitator.new_request("DELETE", "{drill.exercise}/depots/delta/keeper", "")
  Customer { people: [facilitator, keeper], leavers: [(spare, dismissal)] }
}

test "each route keeps exercises apart" with scenarios {
  set_time_limit(5m)

  // Members don't belong to an exercise, so any facilitator may appoint any of them by name.
  access_test.run(with_server, set_up_customer, [
    :shared_input("PUT /exercises/:id/depots/:depot/keeper", "name"),
  ])
}

// This sends thousands of generated requests, and fails if one breaks a rule in state.stet, causes
// a panic or gets a 500.
test "no sequence of requests breaks a rule" (seed: request_search.Seed) with scenarios {
  request_search.run(with_server, seed, set_up_customer)
}
