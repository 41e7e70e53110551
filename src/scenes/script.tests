// Rewriting the months of a script.
import json
import random
import tasks
import server/scenarios { kill, start }
import ../drawn { any_events, any_scenario, any_world }
import ../main { with_server }
import ../scenario { Events, Need }
import ./drill { Drill, flood_drill, staffed_drill, valley_drill }

fn Drill.script(self) -> List<Events> {
  json.decode<List<Events>>(@view("/script").json_at("script"))
}

test "the facilitator can rewrite the months to come, and not the past" with scenarios {
  with_server(() => {
    var drill = valley_drill()
    (ann, bo) = (drill.facilitator, drill.keepers["hill"])
    storm = `{"emergency":true,"needs":[{"depot":"hill","supply":"water","quantity":3}]}`
    drill.play_through(1)
    expect drill.try_rewrite(ann, 1, storm).status() == 409
    expect drill.try_rewrite(ann, 5, storm).status() == 404
    expect drill.try_rewrite(ann, 2, storm.replace("hill", "moon")).text_at("field")
      == "needs[0].depot"
    expect drill.try_rewrite(bo, 2, storm).status() == 403
    expect bo.get("{drill.exercise}/script").status() == 403

    expect drill.try_rewrite(ann, 2, storm).status() == 204
    expect drill.view("/script").int_at("script.1.needs.0.quantity") == 3
    expect bo.get(drill.exercise).json_at("emergency") == "true"
    drill.play_through(2)
    expect drill.depot_view("hill", "/reports/2").int_at("needs.0.issued") == 3
  })
}

test "closing a road keeps the month's needs and emergency, until those are sent too"
    with scenarios {
  with_server(() => {
    drill = flood_drill()
    ann = drill.facilitator
    var script = drill.script()
    needs: List<Need> = [
      Need { depot: "delta", supply: "cholera", quantity: 50 },
      Need { depot: "riverside", supply: "cholera", quantity: 20 },
    ]

    rewrites: List<(Text, Events)> = [
      (`{"closed_roads":["ferry"]}`, Events { needs, closed_roads: ["ferry"], emergency: true }),
      (`{}`, Events { needs, closed_roads: ["ferry"], emergency: true }),
      (`{"emergency":false}`, Events { needs, closed_roads: ["ferry"], emergency: false }),
      (`{"needs":[]}`, Events { needs: [], closed_roads: ["ferry"], emergency: false }),
    ]

    for (body, events) in rewrites {
      expect drill.try_rewrite(ann, 9, body).status() == 204
      script[8] = events
      expect drill.script() == script
    }

    kill()
    start([])
    expect drill.script() == script
  })
}

test "a month is played with the needs that it kept, and a refused rewrite changes nothing"
    with scenarios {
  with_server(() => {
    var drill = flood_drill()
    ann = drill.facilitator
    expect drill.try_rewrite(ann, 1, `{"closed_roads":["ferry"]}`).status() == 204
    drill.play_through(1)
    report = drill.view("/depots/riverside/reports/1")
    expect report.json_at("closed_roads") == `["ferry"]` and report.int_at("needs.size") == 1
    expect report.text_at("needs.0.supply") == "water" and report.int_at("needs.0.needed") == 30

    script = drill.script()
    too_late = drill.try_rewrite(ann, 1, `{}`)
    expect too_late.status() == 409 and too_late.text_at("error") == "wrong_month"

    (body, field) = each(
      (`{"needs":[],"closed_roads":["moon"]}`, "closed_roads[0]"),
      (`{"emergency":null}`, "emergency"),
      (`{"needs":null}`, "needs"),
      (`{"closed_roads":null}`, "closed_roads"),
    )
    refusal = drill.try_rewrite(ann, 9, body)
    expect refusal.status() == 400 and refusal.text_at("field") == field
    expect drill.script() == script
  })
}

test "a rewrite changes just the fields that it sends, in just its month" (seed: u64)
    with scenarios {
  with_server(() => {
    var rng = random.new(seed)
    world = any_world(edit rng)
    scenario = any_scenario(edit rng, world)
    var drill = staffed_drill(json.encode(scenario)), script: List<Events> = copy scenario.script
    for _ in 0..20 {
      month = 1 + rng.below(script.size)
      wished = any_events(edit rng, world)
      var body = json.object(), rewritten = copy script[month - 1]
      if rng.chance(0.5) {
        body = body.put("needs", wished.needs)
        rewritten.needs = wished.needs
      }

      if rng.chance(0.5) {
        body = body.put("closed_roads", wished.closed_roads)
        rewritten.closed_roads = wished.closed_roads
      }

      if rng.chance(0.5) {
        body = body.put("emergency", wished.emergency)
        rewritten.emergency = wished.emergency
      }

      status = drill.try_rewrite(drill.facilitator, month, body.finish()).status()
      expect status == if month < drill.month { 409 } else { 204 }
      if status == 204 { script[month - 1] = rewritten }
      expect drill.script() == script
      if rng.chance(0.1) { drill.play_through(month) }
    }
  })
}

test "rewrites of a month's different fields that race each other all stand" with scenarios {
  with_server(() => {
    drill = flood_drill()
    ann = drill.facilitator
    bodies = [`{"needs":[]}`, `{"closed_roads":["ferry"]}`, `{"emergency":false}`]
    statuses = simulate(only: [], () => tasks.map_index(3, i => {
      drill.try_rewrite(ann, 9, bodies[i]).status()
    }))

    expect statuses == [204, 204, 204]
    expect drill.script()[8] == Events { closed_roads: ["ferry"] }
  })
}
