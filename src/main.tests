// These tests run the real server on a simulated network, disk and clock.
import json
import server/access_test { Customer }
import server/request_search
import server/scenarios { TestClient, anonymous, as_user, day, kill, start, wait }
import ./samples { valley_json }

fn with_server(scenario: fn()) { scenarios.run(main, scenario) }

fn sign_up(name: Str) -> TestClient {
  as_user(name).with_login(anonymous().post("/join", "name={name}&password={name}+password", :form))
}

fn log_in(name: Str) -> TestClient {
  as_user(name)
    .with_login(anonymous().post("/login", "name={name}&password={name}+password", :form))
}

fn new_exercise(title: Str) -> Text {
  "\{\"title\":{json.quote(title)},\"scenario\":{valley_json}}"
}

// Returns the path of a new exercise with the sample scenario.
fn create(facilitator: TestClient) -> Text {
  id = facilitator.post("/exercises", new_exercise("{facilitator.name}'s flood")).text_at("id")
  "/exercises/{id}"
}

test "an exercise is created once for each idempotency key, even across a crash" with scenarios {
  with_server(() => {
    ann = sign_up("ann")
    exercise = create(ann.with_header("idempotency-key", "k"))
    kill()
    start([])
    expect create(ann.with_header("idempotency-key", "k")) == exercise
    expect ann.get("/exercises").int_at("exercises.size") == 1

    shown = ann.get(exercise)
    expect shown.int_at("month") == 1 and shown.int_at("world.kits.family.water") == 2
    expect ann.delete(exercise).status() == 204 and ann.get(exercise).status() == 404
  })
}

test "a scenario that can't be played is refused, with the field at fault" with scenarios {
  with_server(() => {
    ann = sign_up("ann")
    refused = ann.post("/exercises", new_exercise("Flood").replace(`["causeway"]`, `["ford"]`))
    expect refused.status() == 400
    expect refused.text_at("field") == "scenario.script[2].closed_roads[0]"
    expect ann.get("/exercises").int_at("exercises.size") == 0
  })
}

test "an old session needs the password to delete the account" with scenarios {
  with_server(() => {
    ann = sign_up("ann")
    wait(day)
    expect ann.delete("/me").status() == 403
    expect ann.call("DELETE", "/me", `{"password":"ann password"}`).status() == 204
  })
}

// The next two tests find each route by themselves. If they can't make a request work, send that
// route one here.
fn set_up_customer(name: Str) -> Customer {
  (owner, spare) = (sign_up(name), log_in(name))
  _ = create(owner)
  Customer { people: [owner], leavers: [(spare, spare.new_request("POST", "/logout", ""))] }
}

test "each route keeps exercises apart" with scenarios {
  set_time_limit(5m)
  access_test.run(with_server, set_up_customer)
}

// This sends thousands of generated requests, and fails if one breaks a rule in state.stet, causes
// a panic or gets a 500.
test "no sequence of requests breaks a rule" (seed: request_search.Seed) with scenarios {
  request_search.run(with_server, seed, set_up_customer)
}
