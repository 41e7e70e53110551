// The debrief. What it says of requests is in requests.tests.
import server/scenarios { Reply, kill, start }
import ../main { with_server }
import ../scenario { Events, Need }
import ./drill { Drill, flood_drill, sending_water, sign_up, valley_drill }

test "the debrief traces each shortage, and keepers get it once the exercise is over"
    with scenarios {
  with_server(() => {
    var drill = valley_drill()
    cy = drill.keepers["delta"]
    drill.play_through(1)
    drill.give("hill", sending_water("delta", 7))
    drill.play_through(3)
    expect cy.get("{drill.exercise}/debrief").text_at("error") == "hidden"
    expect drill.view("/debrief").int_at("months.size") == 1
    drill.play_through(4)

    debrief = cy.get("{drill.exercise}/debrief")
    expect debrief.json_at("service")
      == `{"water":{"needed":2,"issued":2},"family":{"needed":12,"issued":2}}`
    expect debrief.json_at("missing.water")
      == `{"late":7,"out_of_date":6,"elsewhere":3,"never_bought":4}`
    expect debrief.int_at("months.size") == 1 and debrief.int_at("months.0.month") == 3
    expect debrief.json_at("months.0.shortages.0.gaps.0.causes.0")
      == `{"cause":"late","quantity":7,"place":{"type":"truck","from":"hill","to":"delta","road_closed":true}}`
  })
}

test "the debrief names the depot where parts were waiting, even after a restart" with scenarios {
  with_server(() => {
    var drill = Drill(sign_up("ann"))
    needs: List<Need> = [
      Need { depot: "capital", supply: "water", quantity: 20 },
      Need { depot: "hill", supply: "family", quantity: 5 },
    ]

    drill.rewrite(1, Events { needs })
    drill.play_through(1)
    kill()
    start([])

    debrief = drill.view("/debrief")
    expect debrief.json_at("months.0.shortages.0.gaps.0.causes.1")
      == `{"cause":"elsewhere","quantity":10,"place":{"type":"waiting","depot":"hill"}}`
    expect debrief.json_at("missing.water")
      == `{"late":0,"out_of_date":0,"elsewhere":18,"never_bought":2}`
  })
}

test "a long debrief comes in pages, each with the totals of the whole" with scenarios {
  with_server(() => {
    var drill = valley_drill()
    dry = Events { needs: List.filled(50, Need { depot: "capital", supply: "water", quantity: 1 }) }
    for month in 1..=4 {
      drill.rewrite(month, dry)
      drill.play_through(month)
    }

    (first, second) = (drill.view("/debrief"), drill.view("/debrief?from=3"))
    expect first.int_at("months.size") == 2 and first.int_at("next") == 3
    expect second.int_at("months.0.month") == 3 and second.int_at("months.size") == 2
    expect second.json_at("next") == "null" and second.int_at("service.water.needed") == 200
    for page in [first, second] {
      expect page.json_at("demand")
        == `{"water":{"needed":200,"underbought":182},"tarp":{"needed":0,"underbought":0}}`
    }
  })
}

// Returns `needed` and `underbought` for water, salts, tarp and blanket.
fn flood_demand(debrief: Reply) -> List<(Int, Int)> {
  ["water", "salts", "tarp", "blanket"].map(item => {
    (debrief.int_at("demand.{item}.needed"), debrief.int_at("demand.{item}.underbought"))
  })
}

test "the debrief says when too little was bought, though the same stock is blamed each month"
    with scenarios {
  with_server(() => {
    var drill = flood_drill()
    expect flood_demand(drill.view("/debrief")) == [(0, 0), (0, 0), (0, 0), (0, 0)]

    drill.play_through(7)
    expect flood_demand(drill.view("/debrief")) == [(820, 50), (120, 0), (60, 0), (120, 0)]

    drill.play_through(10)
    debrief = drill.view("/debrief")
    expect flood_demand(debrief) == [(1_580, 810), (600, 250), (140, 40), (280, 100)]
    expect debrief.int_at("missing.tarp.elsewhere") == 140
  })
}
