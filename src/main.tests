// These tests run the real server on a simulated network, disk and clock.
import json
import server/access_test { Customer }
import server/request_search
import server/scenarios { TestClient, anonymous, as_user, day, kill, start, wait }
import ./orders { Appeal, Orders, Purchase, Shipment }
import ./samples { valley_json }

fn with_server(scenario: fn()) { scenarios.run(main, scenario) }

fn sign_up(name: Str) -> TestClient {
  as_user(name).with_login(anonymous().post("/join", "name={name}&password={name}+password", :form))
}

fn new_exercise(title: Str) -> Text {
  "\{\"title\":{json.quote(title)},\"scenario\":{valley_json}}"
}

// Returns the path of a new exercise with the sample scenario.
fn create(facilitator: TestClient) -> Text {
  id = facilitator.post("/exercises", new_exercise("{facilitator.name}'s flood")).text_at("id")
  "/exercises/{id}"
}

test "an exercise is created once for each idempotency key, even across a crash" with scenarios {
  with_server(() => {
    ann = sign_up("ann")
    exercise = create(ann.with_header("idempotency-key", "k"))
    kill()
    start([])
    expect create(ann.with_header("idempotency-key", "k")) == exercise
    expect ann.get("/exercises").int_at("exercises.size") == 1

    shown = ann.get(exercise)
    expect shown.int_at("month") == 1 and shown.int_at("world.kits.family.water") == 2
    expect ann.delete(exercise).status() == 204 and ann.get(exercise).status() == 404
  })
}

test "a scenario that can't be played is refused, with the field at fault" with scenarios {
  with_server(() => {
    ann = sign_up("ann")
    refused = ann.post("/exercises", new_exercise("Flood").replace(`["causeway"]`, `["ford"]`))
    expect refused.status() == 400
    expect refused.text_at("field") == "scenario.script[2].closed_roads[0]"
    expect ann.get("/exercises").int_at("exercises.size") == 0
  })
}

fn appoint(facilitator: TestClient, exercise: Str, depot: Str, name: Str) -> Int {
  body = json.object().put("name", name).finish()
  facilitator.put("{exercise}/depots/{depot}/keeper", body).status()
}

// An exercise that Ann runs, where Bo keeps hill and Cy keeps delta.
data Team { exercise: Text, ann: TestClient, bo: TestClient, cy: TestClient }

fn set_up_team() -> Team {
  (ann, bo, cy) = (sign_up("ann"), sign_up("bo"), sign_up("cy"))
  exercise = create(ann)
  expect appoint(ann, exercise, "hill", "bo") == 204
    and appoint(ann, exercise, "delta", "cy") == 204
  Team { exercise, ann, bo, cy }
}

test "only the facilitator appoints keepers, and one who's replaced or leaves is shut out"
    with scenarios {
  with_server(() => {
    Team { exercise, ann, bo, cy } = set_up_team()
    expect bo.get("/exercises").json_at("exercises.0.my_depots") == `["hill"]`
    expect bo.get(exercise).json_at("keepers") == `{"hill":"bo","delta":"cy"}`
    expect appoint(bo, exercise, "capital", "bo") == 403 and bo.delete(exercise).status() == 403
    expect bo.delete("{exercise}/depots/delta/keeper").status() == 403
    expect appoint(ann, exercise, "moon", "bo") == 404
      and appoint(ann, exercise, "hill", "zed") == 400

    expect appoint(ann, exercise, "hill", "ann") == 204
    expect cy.delete("{exercise}/depots/delta/keeper").status() == 204
    for gone in [bo, cy] {
      expect gone.get(exercise).status() == 404
        and gone.get("/exercises").int_at("exercises.size") == 0
    }
  })
}

test "deleting an account frees its depots, and deletes the exercises that it ran" with scenarios {
  with_server(() => {
    Team { exercise, ann, bo, cy } = set_up_team()
    expect bo.delete("/me").status() == 204
    wait(1m)
    expect cy.get(exercise).json_at("keepers") == `{"delta":"cy"}`
    expect ann.delete("/me").status() == 204
    wait(1m)
    expect cy.get(exercise).status() == 404
  })
}

fn sending_water(quantity: Int) -> Text {
  json.encode(Orders { send: [Shipment { to: "delta", item: "water", quantity }] })
}

test "a keeper sees and commands only their own depot" with scenarios {
  with_server(() => {
    Team { exercise, ann, bo, cy } = set_up_team()
    hill = "{exercise}/depots/hill"
    expect bo.get(hill).json_at("shelves")
      == `{"water":[{"quantity":10,"good_through":6}],"tarp":[]}`
    expect cy.get(hill).status() == 403 and ann.get(hill).body == bo.get(hill).body
    for other in [ann, cy] {
      expect other.put("{hill}/orders/1", sending_water(1)).status() == 403
    }

    expect bo.get(hill).json_at("orders") == "null"
  })
}

test "new orders replace the month's earlier ones, unless they're refused" with scenarios {
  with_server(() => {
    Team { exercise, bo, .. } = set_up_team()
    hill = "{exercise}/depots/hill"
    expect bo.put("{hill}/orders/1", sending_water(10)).status() == 204
    expect bo.put("{hill}/orders/1", sending_water(7)).status() == 204
    expect bo.put("{hill}/orders/1", sending_water(11)).text_at("field") == "send[0].quantity"
    expect bo.put("{hill}/orders/1", sending_water(1).replace("1", "-1")).status() == 400
    expect bo.put("{hill}/orders/2", sending_water(1)).text_at("error") == "wrong_month"
    expect bo.get(hill).json_at("orders") == sending_water(7)
  })
}

test "an old session needs the password to delete the account" with scenarios {
  with_server(() => {
    ann = sign_up("ann")
    wait(day)
    expect ann.delete("/me").status() == 403
    expect ann.call("DELETE", "/me", `{"password":"ann password"}`).status() == 204
  })
}

// The next two tests find each route by themselves. If they can't make a request work, send that
// route one here.
fn set_up_customer(name: Str) -> Customer {
  (facilitator, keeper, spare) = (sign_up(name), sign_up("{name}-keeper"), sign_up("{name}-spare"))

  // A leak is recognized by the customer's name, so an item is named after them.
  item = "{name}-water"
  id = facilitator.post("/exercises", new_exercise(name).replace("water", item)).text_at("id")
  exercise = "/exercises/{id}"
  expect appoint(facilitator, exercise, "capital", facilitator.name) == 204
  expect appoint(facilitator, exercise, "hill", keeper.name) == 204
  expect appoint(facilitator, exercise, "delta", spare.name) == 204

  orders = json.encode(Orders {
    buy: [Purchase { item, quantity: 2 }, Purchase { item: "tarp", quantity: 1 }],
    send: List.filled(2, Shipment { to: "hill", item: "tarp", quantity: 1 }),
    request: List.filled(2, Appeal { to: "hill", item, quantity: 1 }),
  })

  expect facilitator.put("{exercise}/depots/capital/orders/1", orders).status() == 204
  dismissal = facilitator.new_request("DELETE", "{exercise}/depots/delta/keeper", "")
  Customer { people: [facilitator, keeper], leavers: [(spare, dismissal)] }
}

test "each route keeps exercises apart" with scenarios {
  set_time_limit(5m)

  // Members don't belong to an exercise, so any facilitator may appoint any of them by name.
  access_test.run(with_server, set_up_customer, [
    :shared_input("PUT /exercises/:id/depots/:depot/keeper", "name"),
  ])
}

// This sends thousands of generated requests, and fails if one breaks a rule in state.stet, causes
// a panic or gets a 500.
test "no sequence of requests breaks a rule" (seed: request_search.Seed) with scenarios {
  request_search.run(with_server, seed, set_up_customer)
}
