// A change refuses a body that it would otherwise ignore, in whole or in part.
import json
import server/scenarios { Reply, TestClient, anonymous, day, served_routes, stored_rows, wait }
import ../main { with_server }
import ./drill { budget_json, buying_water, exercise_json, flood_drill, sign_up, valley_drill }

test "the clock isn't started by a request that has anything else to say" with scenarios {
  with_server(() => {
    drill = flood_drill()
    (ann, clock) = (drill.facilitator, "{drill.exercise}/clock")
    for (body, field) in [
      (`{"running":false}`, "running"),
      (`{"deadline":"2030-01-01T00:00:00Z"}`, "deadline"),
    ] {
      refusal = ann.put(clock, body)
      expect refusal.status() == 400 and refusal.text_at("field") == field
    }

    expect ann.put(clock, "stop").status() == 400
    expect drill.view().json_at("deadline") == "null"

    deadline = drill.start_clock()
    wait(1h)
    again = ann.put(clock, `{}`)
    expect again.status() == 200 and again.text_at("deadline") == deadline
  })
}

test "a dry run of resolving, stopping, freeing or deleting is refused, and not carried out"
    with scenarios {
  with_server(() => {
    var drill = flood_drill()
    (exercise, ann, bo) = (drill.exercise, drill.facilitator, sign_up("bo"))
    drill.appoint("north", bo)
    deadline = drill.start_clock()
    changes: List<(Text, Text)> = [
      ("POST", "{exercise}/months/1/resolve"),
      ("DELETE", "{exercise}/clock"),
      ("DELETE", "{exercise}/depots/north/keeper"),
      ("DELETE", exercise),
    ]

    for (method, path) in changes {
      refusal = ann.call(method, path, `{"dry_run":true}`)
      expect refusal.status() == 400 and refusal.text_at("field") == "dry_run"
    }

    shown = bo.get(exercise)
    expect shown.int_at("month") == 1 and shown.text_at("deadline") == deadline
    expect shown.json_at("my_depots") == `["north"]`

    replies = changes.map(((method, path)) => ann.call(method, path, `{}`))
    expect replies.map(reply => reply.status()) == [200, 200, 204, 204]
    expect replies[0].int_at("month") == 2 and replies[1].json_at("deadline") == "null"
    expect drill.view().status() == 404
  })
}

// Tries to delete an account with these fields, in one of the ways that a body can be sent.
fn leave_with(member: TestClient, fields: [(Str, Str)]) -> Reply {
  match each("json", "form", "multipart") {
    "json" =>
      member.call("DELETE", "/me", json.encode(Map.of(fields, it => (copy it.0, copy it.1))))
    "form" => member.call("DELETE", "/me", fields.map(it => "{it.0}={it.1}").join("&"), :form)
    else => {
      parts = fields.map(((name, value)) => {
        "--cut\r\ncontent-disposition: form-data; name=\"{name}\"\r\n\r\n{value}\r\n"
      })

      member.with_header("content-type", "multipart/form-data; boundary=cut")
        .call("DELETE", "/me", parts.join("") + "--cut--\r\n")
    }
  }
}

test "an account and its exercises are deleted by a request with the password and nothing else"
    with scenarios {
  with_server(() => {
    drill = valley_drill()
    (exercise, ann, bo) = (drill.exercise, drill.facilitator, drill.keepers["hill"])
    wait(day)
    refusal = leave_with(ann, [("password", "ann password"), ("dry_run", "true")])
    expect refusal.status() == 400 and refusal.text_at("field") == "dry_run"
    wait(1m)
    expect bo.get(exercise).status() == 200

    expect leave_with(ann, [("password", "ann password")]).status() == 204
    wait(1m)
    expect bo.get(exercise).status() == 404
  })
}

// A body that a route accepts. Give a new route one here, unless it takes `{}`.
fn usual_body(method: Str, pattern: Str) -> Text {
  match "{method} {pattern}" {
    "POST /exercises" => exercise_json()
    "PUT /exercises/:id/depots/:depot/keeper" => `{"name":"bo"}`
    "PUT /exercises/:id/depots/:depot/orders/:month" => json.encode(buying_water(1))
    "PUT /exercises/:id/depots/:depot/budget/:month" => budget_json(5)
    "PUT /exercises/:id/script/:month" =>
      `{"needs":[{"depot":"hill","supply":"tarp","quantity":1}]}`
    "DELETE /me" => `{"password":"ann password"}`
    else => `{}`
  }
}

// Returns the body with an unknown field added, once for each object in it.
fn with_stray_field(body: Str) -> List<Text> {
  var bodies = List<Text>()
  for at, byte in body.bytes {
    if byte != '{' { continue }
    rest = body[at + 1..]
    bodies.push(body[..at + 1] + `"dry_run":true` + (if rest[0] == '}' { "" } else { "," }) + rest)
  }

  bodies
}

// This finds the routes by itself, so it covers new ones. The three that it leaves out can't change
// an exercise.
test "no change to an exercise goes ahead while ignoring a part of its body" with scenarios {
  with_server(() => {
    var drill = valley_drill()
    ann = drill.facilitator
    drill.appoint("capital", ann)
    (method, pattern) = each(served_routes().filter(((method, pattern)) => {
      method != "GET" and pattern is not "/join" | "/login" | "/logout"
    }))

    path = pattern
      .replace("/exercises/:id", drill.exercise)
      .replace(":depot", "capital")
      .replace(":month", "1")
    body = usual_body(method, pattern)
    before = stored_rows()
    for stray in with_stray_field(body) {
      expect (pattern, ann.call(method, path, stray).status()) == (pattern, 400)
    }

    for other in ["dry_run=true", "null", "[]", "false", "\{", `{}{"dry_run":true}`] {
      expect (pattern, ann.call(method, path, other, :form).status()) == (pattern, 400)
    }

    expect stored_rows() == before
    expect ann.call(method, path, body).status() is 200 | 201 | 204
  })
}

test "a body is checked after signing in, and before the caller's part in the exercise"
    with scenarios {
  with_server(() => {
    drill = flood_drill()
    (resolve, zed) = ("{drill.exercise}/months/1/resolve", sign_up("zed"))
    expect anonymous().post(resolve, `{"dry_run":true}`).status() == 401
    expect zed.post(resolve, `{"dry_run":true}`).status() == 400
    expect zed.post(resolve, `{}`).status() == 404
    expect drill.facilitator.post(resolve, "  ").status() == 400
    expect drill.view().int_at("month") == 1
  })
}

test "a change's query string is ignored" with scenarios {
  with_server(() => {
    drill = flood_drill()
    expect drill.facilitator.post("{drill.exercise}/months/1/resolve?dry_run=true", "").status()
      == 200
    expect drill.view().int_at("month") == 2
  })
}
