// The steps that the scenes in this folder share. A scene is a test that runs the real server on a
// simulated network, disk and clock.
import json
import server/scenarios { Reply, TestClient, anonymous, as_user }
import ../orders { Orders, Purchase, Shipment }
import ../samples { valley_json }
import ../scenario { Events, Scenario }

pub fn sign_up(name: Str) -> TestClient {
  as_user(name).with_login(anonymous().post("/join", "name={name}&password={name}+password", :form))
}

pub fn try_log_in(name: Str) -> Reply {
  anonymous().post("/login", "name={name}&password={name}+password", :form)
}

// One field of each entry in a reply's list.
pub fn column(reply: Reply, list: Str, field: Str) -> List<Text> {
  List.filled_by(reply.int_at("{list}.size"), at => reply.text_at("{list}.{at}.{field}"))
}

// The body that creates an exercise.
pub fn exercise_json(scenario: Str = valley_json, title: Str = "Flood") -> Text {
  "\{\"title\":{json.quote(title)},\"scenario\":{scenario}}"
}

const flood: [u8] = embed "../../examples/flood.json"

pub fn flood_json() -> Text { flood.utf8_lossy() }

// An exercise, and those who take part in it. `exercise` is its path, `keepers` has whoever was
// last appointed to each depot, and `month` is the one that `play_through` has reached.
//
// A step such as `try_appoint` sends a request as any caller, and returns the reply. One such as
// `appoint` sends it as the member whose job it is, and expects it to succeed.
pub data Drill {
  exercise: Text,
  facilitator: TestClient,
  keepers: Map<Text, TestClient> = Map(),
  month: Int = 1,
}

pub fn Drill.new(facilitator: TestClient, body: Str = exercise_json()) -> Drill {
  id = facilitator.post("/exercises", body).text_at("id")
  Drill { exercise: "/exercises/{id}", facilitator }
}

// Ann runs the valley sample, where Bo keeps hill and Cy keeps delta.
pub fn valley_drill() -> Drill {
  var drill = Drill(sign_up("ann"))
  drill.appoint("hill", sign_up("bo"))
  drill.appoint("delta", sign_up("cy"))
  drill
}

// Ann runs the example flood, which has no keepers yet.
pub fn flood_drill() -> Drill { Drill(sign_up("ann"), flood_json()) }

// Ann runs this scenario, and each depot has a keeper who's named after it.
pub fn staffed_drill(scenario: Str) -> Drill {
  var drill = Drill(sign_up("ann"), exercise_json(scenario))
  for depot, _ in json.decode<Scenario>(scenario).world.depots {
    drill.appoint(depot, sign_up(depot))
  }

  drill
}

// What the facilitator gets for a path under the exercise.
pub fn Drill.view(self, path: Str = "") -> Reply { @facilitator.get("{@exercise}{path}") }

// What a depot's own keeper gets for a path under it.
pub fn Drill.depot_view(self, depot: Str, path: Str = "") -> Reply {
  @keepers[depot].get("{@exercise}/depots/{depot}{path}")
}

pub fn Drill.try_appoint(self, caller: TestClient, depot: Str, name: Str) -> Reply {
  caller.put("{@exercise}/depots/{depot}/keeper", json.object().put("name", name).finish())
}

pub fn Drill.appoint(edit self, depot: Str, keeper: TestClient) {
  expect @try_appoint(@facilitator, depot, keeper.name).status() == 204
  @keepers[depot] = keeper
}

pub fn Drill.try_free(self, caller: TestClient, depot: Str) -> Reply {
  caller.delete("{@exercise}/depots/{depot}/keeper")
}

pub fn Drill.try_give(self, caller: TestClient, depot: Str, month: Int, orders: Str) -> Reply {
  caller.put("{@exercise}/depots/{depot}/orders/{month}", orders)
}

pub fn Drill.give(self, depot: Str, orders: Orders) {
  expect @try_give(@keepers[depot], depot, @month, json.encode(orders)).status() == 204
}

// Expects a 400 for this field that leaves the saved orders as they were, and returns its body.
pub fn Drill.expect_refusal(self, depot: Str, orders: Orders, field: Str) -> Text {
  saved = @depot_view(depot).json_at("orders")
  reply = @try_give(@keepers[depot], depot, @month, json.encode(orders))
  expect reply.status() == 400 and reply.text_at("field") == field
  expect @depot_view(depot).json_at("orders") == saved
  reply.body
}

pub fn Drill.try_resolve(self, caller: TestClient, month: Int) -> Reply {
  caller.post("{@exercise}/months/{month}/resolve", "")
}

pub fn Drill.play_through(edit self, last: Int) {
  while @month <= last {
    expect @try_resolve(@facilitator, @month).status() == 200
    @month += 1
  }
}

pub fn Drill.try_start_clock(self, caller: TestClient) -> Reply {
  caller.put("{@exercise}/clock", "")
}

// Returns the deadline.
pub fn Drill.start_clock(self) -> Text {
  reply = @try_start_clock(@facilitator)
  expect reply.status() == 200
  reply.text_at("deadline")
}

pub fn Drill.try_stop_clock(self, caller: TestClient) -> Reply {
  caller.delete("{@exercise}/clock")
}

pub fn Drill.try_rewrite(self, caller: TestClient, month: Int, revision: Str) -> Reply {
  caller.put("{@exercise}/script/{month}", revision)
}

pub fn Drill.rewrite(self, month: Int, events: Events) {
  expect @try_rewrite(@facilitator, month, json.encode(events)).status() == 204
}

pub fn budget_json(budget: Int) -> Text { json.object().put("budget", budget).finish() }

pub fn Drill.try_set_budget(self, caller: TestClient, depot: Str, month: Int, body: Str) -> Reply {
  caller.put("{@exercise}/depots/{depot}/budget/{month}", body)
}

pub fn Drill.set_budget(self, depot: Str, budget: Int) {
  expect @try_set_budget(@facilitator, depot, @month, budget_json(budget)).status() == 204
}

pub fn buying_water(quantity: Int) -> Orders {
  Orders { buy: [Purchase { item: "water", quantity }] }
}

pub fn sending_water(to: Str, quantity: Int) -> Orders {
  Orders { send: [Shipment { to, item: "water", quantity }] }
}
