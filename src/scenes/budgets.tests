// Setting a depot's budget.
import json
import tasks
import server/scenarios { kill, start, wait }
import ../main { with_server }
import ../orders { Orders }
import ../samples { ministry_json }
import ./drill { budget_json, buying_water, Drill, flood_drill, sign_up, staffed_drill }

// Expects a depot's view and the overview to agree on its budget, and returns it.
fn Drill.budget(self, depot: Str) -> Int {
  budget = @depot_view(depot).int_at("budget")
  expect @view("/overview").int_at("depots.{depot}.budget") == budget
  budget
}

test "a budget that's raised can be spent in the same month" with scenarios {
  with_server(() => {
    var drill = staffed_drill(ministry_json)
    _ = drill.expect_refusal("capital", buying_water(80), "buy")
    drill.set_budget("capital", 200)
    expect drill.budget("capital") == 200

    drill.give("capital", buying_water(80))
    drill.play_through(1)
    expect drill.budget("capital") == 40
    drill.play_through(2)
    expect drill.depot_view("capital", "/reports/2").int_at("delivered.0.quantity") == 80
  })
}

test "a budget replaces the old one, lasts, and isn't charged for earlier months" with scenarios {
  with_server(() => {
    var drill = staffed_drill(ministry_json)
    drill.set_budget("capital", 30)
    _ = drill.expect_refusal("capital", buying_water(16), "buy")
    drill.give("capital", buying_water(15))
    drill.play_through(1)
    expect drill.budget("capital") == 0

    for _ in 0..2 { drill.set_budget("capital", 50) }
    expect drill.budget("capital") == 50
    drill.play_through(4)
    expect drill.budget("capital") == 50
      and drill.view("/overview").int_at("accounts.water.bought") == 15
  })
}

test "saved orders stand when a budget is set, and are paid for from the new one" with scenarios {
  with_server(() => {
    var drill = staffed_drill(ministry_json)
    (budget, left) = each((500, 460), (40, 0))
    drill.give("capital", buying_water(20))
    drill.set_budget("capital", budget)
    expect drill.budget("capital") == budget
    expect drill.depot_view("capital").json_at("orders") == json.encode(buying_water(20))
    drill.play_through(1)
    expect drill.budget("capital") == left
  })
}

test "a cut is refused while the depot's saved orders cost more" with scenarios {
  with_server(() => {
    var drill = staffed_drill(ministry_json)
    drill.give("capital", Orders { buy: buying_water(15).buy + buying_water(5).buy })
    before = drill.depot_view("capital").body
    refusal = drill.try_set_budget(drill.facilitator, "capital", 1, budget_json(each(0, 39)))
    expect refusal.status() == 409 and refusal.text_at("error") == "committed"
    expect refusal.text_at("message").contains("cost 40")
      and drill.depot_view("capital").body == before

    // Orders hold back only their own depot's budget, and only until they're changed or paid for.
    drill.set_budget("port", 0)
    drill.give("capital", buying_water(5))
    drill.set_budget("capital", 39)
    drill.play_through(1)
    expect drill.budget("capital") == 29
    drill.set_budget("capital", 0)
  })
}

// All that a depot's keeper can read, with their refusals.
fn Drill.seen_by(self, keeper: Str) -> List<Text> {
  var paths: List<Text> = ["", "/overview", "/script", "/debrief"]
  for depot, _ in @keepers {
    paths.append(["", "/requests", "/reports/1"].map(path => "/depots/{depot}{path}"))
  }

  (paths.map(path => "{@exercise}{path}") + ["/exercises"]).map(path => {
    reply = @keepers[keeper].get(path)
    "{reply.status()} {reply.body}"
  })
}

test "a depot with no keeper gets its budget, which is saved, and no other keeper can tell"
    with scenarios {
  with_server(() => {
    drill = staffed_drill(ministry_json)
    deadline = drill.start_clock()
    expect drill.try_free(drill.keepers["port"], "port").status() == 204
    seen = ["capital", "town"].map(it => drill.seen_by(it))
    wait(1h)

    drill.set_budget("port", 10)
    expect drill.view().text_at("deadline") == deadline
    expect ["capital", "town"].map(it => drill.seen_by(it)) == seen

    kill()
    start([])
    expect drill.view("/overview").int_at("depots.port.budget") == 10
      and drill.budget("capital") == 100
  })
}

test "only the facilitator sets a budget, for a national depot and within the limits"
    with scenarios {
  with_server(() => {
    drill = staffed_drill(ministry_json)
    (ann, five) = (drill.facilitator, budget_json(5))
    before = drill.view("/overview").body
    for _, keeper in drill.keepers {
      expect drill.try_set_budget(keeper, "capital", 1, five).status() == 403
    }

    expect drill.try_set_budget(sign_up("zed"), "capital", 1, five).status() == 404
    district = drill.try_set_budget(ann, "town", 1, five)
    expect district.status() == 400 and district.text_at("field") == "depot"
    expect drill.try_set_budget(ann, "nowhere", 1, five).status() == 404

    values = ["-1", "1.5", "1000000000001", "99999999999999999999", `"5"`, "null", "[5]"]
    for body in values.map(it => "\{\"budget\":{it}}") + [`{}`, `{"amount":5}`, "5", ""] {
      refusal = drill.try_set_budget(ann, "capital", 1, body)
      expect refusal.status() == 400 and refusal.text_at("field") == "budget"
    }

    expect drill.budget("capital") == 100 and drill.view("/overview").body == before
    for budget in [0, 1_000_000_000_000] {
      drill.set_budget("capital", budget)
      expect drill.budget("capital") == budget
    }
  })
}

test "a budget is set only for the current month" with scenarios {
  with_server(() => {
    var drill = staffed_drill(ministry_json)
    (played, code) = each((1, "wrong_month"), (4, "over"))
    drill.play_through(played)
    for month in [0, 1, 3, 4, 5, 1_000] {
      refusal = drill.try_set_budget(drill.facilitator, "capital", month, budget_json(5))
      expect refusal.status() == 409 and refusal.text_at("error") == code
    }

    expect drill.budget("capital") == 100
  })
}

test "a budget is checked for its body, the caller, the depot and then the month" with scenarios {
  with_server(() => {
    var drill = flood_drill()
    (ann, bo, five) = (drill.facilitator, sign_up("bo"), budget_json(5))
    drill.appoint("north", bo)
    negative = drill.try_set_budget(bo, "moon", 2, budget_json(-1))
    expect negative.status() == 400 and negative.text_at("field") == "budget"
    expect negative.text_at("message")
      == "budget: must be the only field, and a whole number from 0 to 1000000000000"
    expect drill.try_set_budget(bo, "moon", 2, five).status() == 403
    expect drill.try_set_budget(ann, "moon", 2, five).status() == 404

    regional = drill.try_set_budget(ann, "north", 2, five)
    expect regional.status() == 400 and regional.text_at("field") == "depot"
    early = drill.try_set_budget(ann, "capital", 2, five)
    expect early.status() == 409 and early.text_at("error") == "wrong_month"

    capital = drill.view("/depots/capital")
    expect capital.int_at("month") == 1 and capital.int_at("budget") == 3_000
  })
}

test "of a cut and a purchase that race each other and the month's end, at most one is accepted"
    with scenarios {
  with_server(() => {
    drill = staffed_drill(ministry_json)
    statuses = simulate(only: [], () => tasks.map_index(3, i => {
      reply = match i {
        0 => drill.try_set_budget(drill.facilitator, "capital", 1, budget_json(30))
        1 => drill.try_give(drill.keepers["capital"], "capital", 1, json.encode(buying_water(20)))
        else => drill.try_resolve(drill.facilitator, 1)
      }

      reply.status()
    }))

    bought = drill.view("/overview").int_at("accounts.water.bought")
    expect (drill.budget("capital"), bought) == match statuses {
      [204, 400 | 409, 200] => (30, 0)
      [409, 204, 200] => (60, 20)
      [409, 409, 200] => (100, 0)
      else => panic("the statuses were {statuses}")
    }
  })
}

test "whatever fails, a budget that was accepted is saved" with scenarios {
  with_server(() => {
    drill = staffed_drill(ministry_json)
    reply = simulate(() => drill.try_set_budget(drill.facilitator, "capital", 1, budget_json(30)))
    expect drill.budget("capital") is 30 | 100 and drill.budget("port") == 0
    if reply.end is :status(204) { expect drill.budget("capital") == 30 }
  })
}
