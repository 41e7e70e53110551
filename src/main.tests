// These tests run the real server on a simulated network, disk and clock.
import json
import tasks
import server/access_test { Customer }
import server/request_search
import server/scenarios {
  Reply, TestClient, anonymous, as_user, checkpoint, count_writes_containing, day, kill, move_clock,
  served_routes, set_disk_fault, start, stored_rows, wait,
}
import ./orders { Appeal, Orders, Purchase, Shipment }
import ./samples { hub_json, ministry_json, valley_json }
import ./scenario { Events, Need, Scenario }
import ./scenes/drill { budget_json, buying_water, sign_up }

pub fn with_server(scene: fn()) { with_settings([], scene) }

pub fn with_settings(settings: [Str], scene: fn()) {
  scenarios.run(main, settings: settings, scene)
}

fn new_exercise(title: Str) -> Text {
  "\{\"title\":{json.quote(title)},\"scenario\":{valley_json}}"
}

// Returns the path of a new exercise with the sample scenario.
fn create(facilitator: TestClient) -> Text {
  id = facilitator.post("/exercises", new_exercise("{facilitator.name}'s flood")).text_at("id")
  "/exercises/{id}"
}

fn appoint(facilitator: TestClient, exercise: Str, depot: Str, name: Str) -> Int {
  body = json.object().put("name", name).finish()
  facilitator.put("{exercise}/depots/{depot}/keeper", body).status()
}

// An exercise that Ann runs, where Bo keeps hill and Cy keeps delta.
data Team { exercise: Text, ann: TestClient, bo: TestClient, cy: TestClient }

fn set_up_team() -> Team {
  (ann, bo, cy) = (sign_up("ann"), sign_up("bo"), sign_up("cy"))
  exercise = create(ann)
  expect appoint(ann, exercise, "hill", "bo") == 204
    and appoint(ann, exercise, "delta", "cy") == 204
  Team { exercise, ann, bo, cy }
}

fn resolve(facilitator: TestClient, exercise: Str, month: Int) -> Reply {
  facilitator.post("{exercise}/months/{month}/resolve", "")
}

test "the clock isn't started by a request that has anything else to say" with scenarios {
  with_server(() => {
    ann = sign_up("ann")
    exercise = create_flood(ann)
    clock = "{exercise}/clock"
    for (body, field) in [
      (`{"running":false}`, "running"),
      (`{"deadline":"2030-01-01T00:00:00Z"}`, "deadline"),
    ] {
      refusal = ann.put(clock, body)
      expect refusal.status() == 400 and refusal.text_at("field") == field
    }

    expect ann.put(clock, "stop").status() == 400
    expect ann.get(exercise).json_at("deadline") == "null"

    started = ann.put(clock, "")
    wait(1h)
    again = ann.put(clock, `{}`)
    expect started.status() == 200 and again.status() == 200
    expect again.text_at("deadline") == started.text_at("deadline")
  })
}

test "a dry run of resolving, stopping, freeing or deleting is refused, and not carried out"
    with scenarios {
  with_server(() => {
    (ann, bo) = (sign_up("ann"), sign_up("bo"))
    exercise = create_flood(ann)
    expect appoint(ann, exercise, "north", "bo") == 204
    deadline = ann.put("{exercise}/clock", "").text_at("deadline")
    changes: List<(Text, Text)> = [
      ("POST", "{exercise}/months/1/resolve"),
      ("DELETE", "{exercise}/clock"),
      ("DELETE", "{exercise}/depots/north/keeper"),
      ("DELETE", exercise),
    ]

    for (method, path) in changes {
      refusal = ann.call(method, path, `{"dry_run":true}`)
      expect refusal.status() == 400 and refusal.text_at("field") == "dry_run"
    }

    shown = bo.get(exercise)
    expect shown.int_at("month") == 1 and shown.text_at("deadline") == deadline
    expect shown.json_at("my_depots") == `["north"]`

    replies = changes.map(((method, path)) => ann.call(method, path, `{}`))
    expect replies.map(reply => reply.status()) == [200, 200, 204, 204]
    expect replies[0].int_at("month") == 2 and replies[1].json_at("deadline") == "null"
    expect ann.get(exercise).status() == 404
  })
}

const flood: [u8] = embed "../examples/flood.json"

fn create_flood(facilitator: TestClient) -> Text {
  "/exercises/{facilitator.post("/exercises", flood.utf8_lossy()).text_at("id")}"
}

// Tries to delete an account with these fields, in one of the ways that a body can be sent.
fn leave_with(member: TestClient, fields: [(Str, Str)]) -> Reply {
  match each("json", "form", "multipart") {
    "json" =>
      member.call("DELETE", "/me", json.encode(Map.of(fields, it => (copy it.0, copy it.1))))
    "form" => member.call("DELETE", "/me", fields.map(it => "{it.0}={it.1}").join("&"), :form)
    else => {
      parts = fields.map(((name, value)) => {
        "--cut\r\ncontent-disposition: form-data; name=\"{name}\"\r\n\r\n{value}\r\n"
      })

      member.with_header("content-type", "multipart/form-data; boundary=cut")
        .call("DELETE", "/me", parts.join("") + "--cut--\r\n")
    }
  }
}

test "an account and its exercises are deleted by a request with the password and nothing else"
    with scenarios {
  with_server(() => {
    Team { exercise, ann, bo, .. } = set_up_team()
    wait(day)
    refusal = leave_with(ann, [("password", "ann password"), ("dry_run", "true")])
    expect refusal.status() == 400 and refusal.text_at("field") == "dry_run"
    wait(1m)
    expect bo.get(exercise).status() == 200

    expect leave_with(ann, [("password", "ann password")]).status() == 204
    wait(1m)
    expect bo.get(exercise).status() == 404
  })
}

// A body that a route accepts. Give a new route one here, unless it takes `{}`.
fn usual_body(method: Str, pattern: Str) -> Text {
  match "{method} {pattern}" {
    "POST /exercises" => new_exercise("Flood")
    "PUT /exercises/:id/depots/:depot/keeper" => `{"name":"bo"}`
    "PUT /exercises/:id/depots/:depot/orders/:month" => json.encode(buying_water(1))
    "PUT /exercises/:id/depots/:depot/budget/:month" => budget_json(5)
    "PUT /exercises/:id/script/:month" =>
      `{"needs":[{"depot":"hill","supply":"tarp","quantity":1}]}`
    "DELETE /me" => `{"password":"ann password"}`
    else => `{}`
  }
}

// Returns the body with an unknown field added, once for each object in it.
fn with_stray_field(body: Str) -> List<Text> {
  var bodies = List<Text>()
  for at, byte in body.bytes {
    if byte != '{' { continue }
    rest = body[at + 1..]
    bodies.push(body[..at + 1] + `"dry_run":true` + (if rest[0] == '}' { "" } else { "," }) + rest)
  }

  bodies
}

// This finds the routes by itself, so it covers new ones. The three that it leaves out can't change
// an exercise.
test "no change to an exercise goes ahead while ignoring a part of its body" with scenarios {
  with_server(() => {
    Team { exercise, ann, .. } = set_up_team()
    expect appoint(ann, exercise, "capital", "ann") == 204
    (method, pattern) = each(served_routes().filter(((method, pattern)) => {
      method != "GET" and pattern is not "/join" | "/login" | "/logout"
    }))

    path = pattern
      .replace("/exercises/:id", exercise)
      .replace(":depot", "capital")
      .replace(":month", "1")
    body = usual_body(method, pattern)
    before = stored_rows()
    for stray in with_stray_field(body) {
      expect (pattern, ann.call(method, path, stray).status()) == (pattern, 400)
    }

    for other in ["dry_run=true", "null", "[]", "false", "\{", `{}{"dry_run":true}`] {
      expect (pattern, ann.call(method, path, other, :form).status()) == (pattern, 400)
    }

    expect stored_rows() == before
    expect ann.call(method, path, body).status() is 200 | 201 | 204
  })
}

// The next two tests find each route by themselves. If they can't make a request work, send that
// route one here.
fn set_up_customer(name: Str) -> Customer {
  (facilitator, keeper, spare) = (sign_up(name), sign_up("{name}-keeper"), sign_up("{name}-spare"))

  // A leak is recognized by the customer's name, so an item is named after them. The access test
  // makes up a kit called "aa", and needs to see one work with two parts.
  item = "{name}-water"
  body = new_exercise(name)
    .replace(`"kits": {`, `"kits": {"aa": {"water": 1, "tarp": 1}, `)
    .replace("water", item)
    .replace(`"hill": "regional"`, `"hill": "national"`)
    .replace(`"capital": 100`, `"capital": 100, "hill": 50`)
  id = facilitator.post("/exercises", body).text_at("id")
  exercise = "/exercises/{id}"
  expect appoint(facilitator, exercise, "capital", facilitator.name) == 204
  expect appoint(facilitator, exercise, "hill", keeper.name) == 204
  expect appoint(facilitator, exercise, "delta", spare.name) == 204

  orders = json.encode(Orders {
    buy: [Purchase { item, quantity: 2 }, Purchase { item: "tarp", quantity: 1 }],
    send: List.filled(2, Shipment { to: "hill", item: "tarp", quantity: 1 }),
    request: List.filled(2, Appeal { to: "hill", item, quantity: 1 }),
    decline: ["hill-1-1", "hill-1-2"],
    withdraw: ["capital-1-1", "capital-1-2"],
  })

  asking_hill =
    json.encode(Orders { request: List.filled(2, Appeal { to: "hill", item, quantity: 3 }) })
  expect facilitator.put("{exercise}/depots/capital/orders/1", asking_hill).status() == 204
  expect keeper.put("{exercise}/depots/hill/orders/1", asking_hill.replace("hill", "capital"))
      .status()
    == 204
  expect resolve(facilitator, exercise, 1).status() == 200
  expect facilitator.get("{exercise}/depots/capital/requests?from=capital-1-1").status() == 200
  expect facilitator.put("{exercise}/depots/capital/orders/2", orders).status() == 204
  appeal = `{"request":[{"to":"hill","item":"tarp","quantity":1}]}`
  expect facilitator.put("{exercise}/depots/capital/orders/2", appeal).status() == 204
  expect facilitator.get("{exercise}/depots/delta/reports/1").status() == 200
  events = json.encode(Events {
    needs: List.filled(2, Need { depot: "hill", supply: item, quantity: 5 }),
    closed_roads: ["highway", "causeway"],
  })

  expect facilitator.put("{exercise}/script/4", events).status() == 204
  expect facilitator.put("{exercise}/depots/hill/budget/2", budget_json(60)).status() == 204
  dismissal = facilitator.new_request("DELETE", "{exercise}/depots/delta/keeper", "")
  Customer { people: [facilitator, keeper], leavers: [(spare, dismissal)] }
}

test "each route keeps exercises apart" with scenarios {
  set_time_limit(5m)

  // Members don't belong to an exercise, so any facilitator may appoint any of them by name.
  access_test.run(with_server, set_up_customer, [
    :shared_input("PUT /exercises/:id/depots/:depot/keeper", "name"),
  ])
}

// This sends thousands of generated requests, and fails if one breaks a rule in state.stet, causes
// a panic or gets a 500.
test "no sequence of requests breaks a rule" (seed: request_search.Seed) with scenarios {
  request_search.run(with_server, seed, set_up_customer)
}
