// Joining, logging in and out, and deleting an account.
import json
import tasks
import server/scenarios {
  Reply, TestClient, anonymous, as_user, checkpoint, count_writes_containing, day, kill, start,
  wait,
}
import ../main { with_server, with_settings }
import ./drill { column, Drill, flood_drill, sign_up, try_log_in, valley_drill }

const river = "river-2027"

// `code` is JSON, and is left out if it's none.
fn try_join(name: Str, code: Str?) -> Reply {
  field = if code is some(sent) { `,"code":` + sent } else { "" }
  anonymous().post("/join", "\{\"name\":\"{name}\",\"password\":\"{name} password\"{field}}")
}

test "once the server has a code, joining needs it and logging in doesn't" with scenarios {
  with_server(() => {
    _ = sign_up("ann")
    kill()
    since = checkpoint()
    start(["JOIN_CODE={river}"])
    expect try_log_in("ann").status() == 200

    refusal = try_join("bo", none)
    expect refusal.status() == 403 and refusal.text_at("error") == "wrong_code"
    near_misses = [`"River-2027"`, `""`, `"river-202"`, `"river-2027 "`, `"river-2027\u0000"`]
    for code in near_misses[..] + ["null", "true", "2027", `["river-2027"]`, `"river-2027`] {
      for name in ["bo", "ann", ""] {
        reply = try_join(name, code)
        expect reply.status() == 403 and reply.body == refusal.body
      }
    }

    expect anonymous().post("/join?code={river}", "name=bo&password=bo+password", :form).status()
      == 403
    expect try_log_in("bo").status() == 401

    (joined, taken) = (try_join("bo", json.quote(river)), try_join("ann", json.quote(river)))
    expect joined.status() == 200 and taken.status() == 409 and try_log_in("bo").status() == 200
    by_form = anonymous().post("/join", "name=cy&password=cy+password&code={river}", :form)
    expect by_form.status() == 200

    wait(1m)
    for reply in [refusal, joined, taken, by_form] { expect not reply.contains(river) }
    expect since.was_logged("POST /join") and since.places_reached(river).is_empty()
    expect not since.output().contains(river) and count_writes_containing(river) == 0
  })
}

test "with no JOIN_CODE, or an empty one, any code is ignored" with scenarios {
  with_settings(if each(false, true) { ["JOIN_CODE="] } else { [] }, () => {
    for at, code in [`"guess"`, `""`, "null", `{"a":1}`] {
      expect try_join("member{at}", code).status() == 200
    }
  })
}

test "of those who join at the same time, just the ones with the code get in" with scenarios {
  with_settings(["JOIN_CODE={river}"], () => {
    statuses = simulate(only: [], () => tasks.map_index(4, i => {
      try_join("member{i}", json.quote(if i % 2 == 0 { river } else { "guess" })).status()
    }))

    expect statuses == [200, 403, 200, 403]
    expect List.filled_by(4, i => try_log_in("member{i}").status()) == [200, 401, 200, 401]
  })
}

test "logging out ends just that session, even after a restart" with scenarios {
  with_server(() => {
    drill = flood_drill()
    (first, second) = (drill.facilitator, as_user("ann").with_login(try_log_in("ann")))
    expect first.post("/logout", "").status() == 204
    expect [first, second].map(it => it.get(drill.exercise).status()) == [401, 200]

    kill()
    start([])
    expect [first, second].map(it => it.get(drill.exercise).status()) == [401, 200]
    expect anonymous().get("/healthz").status() == 200
  })
}

test "for ten minutes after logging in, deleting the account checks no password" with scenarios {
  with_server(() => {
    ann = sign_up("ann")
    (age, status) = each((9m, 204), (11m, 403))
    wait(age)
    expect ann.call("DELETE", "/me", `{"password":"a wrong password"}`).status() == status
  })
}

test "an old session needs the password to delete the account" with scenarios {
  with_server(() => {
    ann = sign_up("ann")
    wait(day)
    expect ann.delete("/me").status() == 403
    expect ann.call("DELETE", "/me", `{"password":"ann password"}`).status() == 204
  })
}

test "deleting an account frees its depots, and deletes the exercises that it ran" with scenarios {
  with_server(() => {
    drill = valley_drill()
    (ann, bo, cy) = (drill.facilitator, drill.keepers["hill"], drill.keepers["delta"])
    expect bo.delete("/me").status() == 204
    wait(1m)
    expect cy.get(drill.exercise).json_at("keepers") == `{"delta":"cy"}`
    expect ann.delete("/me").status() == 204
    wait(1m)
    expect cy.get(drill.exercise).status() == 404
  })
}

// Ann and Bo each run two exercises, and keep a depot in the other's.
fn set_up_pair() -> (TestClient, TestClient) {
  (ann, bo) = (sign_up("ann"), sign_up("bo"))
  for _ in 0..2 {
    for (facilitator, keeper) in [(ann, bo), (bo, ann)] {
      var drill = Drill(facilitator)
      drill.appoint("hill", keeper)
    }
  }

  (ann, bo)
}

fn roles(member: TestClient) -> List<Text> { column(member.get("/exercises"), "exercises", "role") }

test "whatever fails, all of a deleted account's exercises go, and no others" with scenarios {
  set_time_limit(120s)
  with_server(() => {
    (ann, bo) = set_up_pair()
    reply = simulate(() => {
      deleted = ann.delete("/me")
      wait(1s)
      deleted
    })

    wait(1h)
    is_gone = ann.get("/exercises").status() == 401
    if reply.end is :status(204) { expect is_gone }
    expect roles(bo).count(role => role == "facilitator") == 2
    expect roles(bo).count(role => role == "keeper") == if is_gone { 0 } else { 2 }
  })
}
