// Requests between depots: how they're opened, filled, closed, listed and shown in the debrief.
import json
import tasks
import server/scenarios { Reply, kill, start }
import ../main { with_server }
import ../orders { RequestLine, Orders }
import ../samples { hub_json }
import ../scenario { Events, Need }
import ./drill { column, Drill, sending_water, staffed_drill, valley_drill }

test "a request is seen the next month, and the shipment that answers it arrives by road"
    with scenarios {
  with_server(() => {
    var drill = valley_drill()
    asking = `{"request":[{"to":"hill","item":"water","quantity":6}]}`
    expect drill.try_give(drill.keepers["delta"], "delta", 1, asking).status() == 204
    expect drill.depot_view("hill").json_at("requests") == "[]"
    expect drill.try_resolve(drill.keepers["hill"], 1).status() == 403

    expect drill.try_resolve(drill.facilitator, 1).int_at("month") == 2
    drill.month = 2
    expect drill.depot_view("hill").json_at("requests")
      == `[{"id":"delta-1-1","from":"delta","item":"water","quantity":6}]`
    expect drill.depot_view("delta").json_at("orders") == "null"
    drill.give("hill", sending_water("delta", 6))
    drill.play_through(4)

    expect drill.depot_view("delta", "/reports/3").json_at("closed_roads") == `["causeway"]`
    expect drill.depot_view("delta", "/reports/4").int_at("delivered.0.quantity") == 6
    expect drill.depot_view("delta", "/reports/4").int_at("needs.0.issued") == 2
    expect drill.depot_view("delta", "/reports/5").status() == 404
  })
}

fn Drill.ask_hub(self, depot: Str, quantities: [Int]) {
  @give(depot, Orders {
    request: quantities.map(it => RequestLine { to: "hub", item: "water", quantity: it }),
  })
}

fn ids_in(page: Reply) -> List<Text> { column(page, "requests", "id") }

// The counts that aren't 0, of the tally at `path`.
fn counts_at(reply: Reply, path: Str) -> Text {
  ["owed", "on_the_way", "received", "spoiled", "declined", "withdrawn"]
    .filter(count => reply.int_at("{path}.{count}") != 0)
    .map(count => "{reply.int_at("{path}.{count}")} {count}")
    .join(", ")
}

// Expects both ends to list a request alike, and returns its counts.
fn Drill.counts(self, id: Str) -> Text {
  seen = ["hub", id.cut('-').0].map(depot => {
    page = @depot_view(depot, "/requests")
    counts_at(page, "requests.{ids_in(page).find(id) else panic("it's listed")}")
  })

  expect seen[0] == seen[1]
  seen[0]
}

// What a depot owes, and what it awaits.
fn Drill.totals(self, depot: Str) -> (Int, Int) {
  view = @depot_view(depot)
  (view.int_at("owes.water"), view.int_at("awaits.water"))
}

fn numbered(prefix: Str, first: Int, last: Int) -> List<Text> {
  List.filled_by(last - first + 1, at => "{prefix}-{first + at}")
}

test "a request opens when its month is resolved, and both ends list it until the end"
    with scenarios {
  with_server(() => {
    var drill = staffed_drill(hub_json)
    drill.ask_hub("town", [50])
    expect drill.depot_view("town", "/requests").body == `{"requests":[],"next":null}`

    for month in [1, 6] {
      drill.play_through(month)
      for depot in ["hub", "town"] {
        expect drill.depot_view(depot, "/requests").json_at("requests")
          == `[{"id":"town-1-1","from":"town","to":"hub","item":"water","month":1,"quantity":50,`
            + `"owed":50,"on_the_way":0,"received":0,"spoiled":0,"declined":0,"withdrawn":0}]`
      }

      expect ids_in(drill.depot_view("camp", "/requests")).is_empty()
    }

    expect ids_in(drill.depot_view("hub", "/reports/1")) == ["town-1-1"]
    expect ids_in(drill.depot_view("hub")).is_empty()
      and drill.depot_view("hub", "/requests?open=maybe").status() == 400
  })
}

test "requests are listed by month, asker and line, 100 to a page" with scenarios {
  with_server(() => {
    var drill = staffed_drill(hub_json)
    for depot in ["town", "camp"] { drill.ask_hub(depot, List.filled(60, 1)) }
    drill.play_through(1)

    first = drill.depot_view("hub", "/requests")
    expect ids_in(first) == numbered("camp-1", 1, 60) + numbered("town-1", 1, 40)
    second = drill.depot_view("hub", "/requests?from={first.text_at("next")}")
    expect ids_in(second) == numbered("town-1", 41, 60) and second.json_at("next") == "null"
    expect drill.depot_view("hub", "/requests?from=").body == first.body
    expect drill.totals("hub") == (120, 0)

    drill.ask_hub("camp", [1])
    drill.play_through(2)
    full = drill.depot_view("hub", "/requests?from=camp-1-22")
    expect ids_in(full) == numbered("camp-1", 22, 60) + numbered("town-1", 1, 60) + ["camp-2-1"]
    expect full.json_at("next") == "null"
  })
}

test "a shipment is on the way and then received, and the rest stays owed" with scenarios {
  with_server(() => {
    var drill = staffed_drill(hub_json)
    drill.ask_hub("town", [50])
    drill.play_through(1)
    drill.give("hub", sending_water("town", 30))
    expect drill.counts("town-1-1") == "50 owed"
    expect ["hub", "town", "camp"].map(it => drill.totals(it)) == [(50, 0), (0, 50), (0, 0)]

    drill.play_through(2)
    expect drill.counts("town-1-1") == "20 owed, 30 on_the_way"
    expect drill.totals("hub") == (20, 0) and drill.totals("town") == (0, 50)
    expect drill.view("/overview").json_at("trucks.water.0")
      == `{"route":{"from":"hub","to":"town"},"lot":{"quantity":20,"good_through":3},"arrives":3}`

    for month in [3, 6] {
      drill.play_through(month)
      expect drill.counts("town-1-1") == "20 owed, 30 received" and drill.totals("town") == (0, 20)
    }

    expect drill.depot_view("town", "/reports/3").int_at("discarded.0.quantity") == 20
  })
}

test "the oldest request is filled first, and a surplus fills nothing" with scenarios {
  with_server(() => {
    var drill = staffed_drill(hub_json)
    for quantity in [10, 15, 40] {
      drill.ask_hub("camp", [quantity])
      if drill.month == 2 { drill.give("hub", sending_water("camp", 12)) }
      drill.play_through(drill.month)
    }

    expect drill.counts("camp-1-1") == "10 received" and drill.counts("camp-2-1") == "15 owed"
    expect drill.totals("hub") == (55, 0)

    drill.give("hub", sending_water("camp", 25))
    drill.play_through(4)
    expect drill.counts("camp-2-1") == "15 received"
    expect drill.counts("camp-3-1") == "30 owed, 10 received"
  })
}

test "units that expire on the truck are spoiled, and aren't owed again" with scenarios {
  with_server(() => {
    var drill = staffed_drill(hub_json)
    drill.rewrite(3, Events { closed_roads: ["hub-town"] })
    drill.ask_hub("town", [15, 25])
    drill.play_through(1)
    drill.give("hub", sending_water("town", 50))
    drill.play_through(2)
    expect drill.totals("town") == (0, 40)

    // What each truck fills is saved with it.
    kill()
    start([])
    drill.play_through(3)
    expect drill.counts("town-1-1") == "15 spoiled"
    expect drill.counts("town-1-2") == "20 on_the_way, 5 spoiled"
    for from in ["", "town-1-1"] {
      expect ids_in(drill.depot_view("town", "/requests?open=true&from={from}")) == ["town-1-2"]
    }

    drill.play_through(4)
    expect drill.counts("town-1-2") == "20 received, 5 spoiled" and drill.totals("hub") == (0, 0)
    expect drill.depot_view("town", "/reports/4").json_at("delivered")
      == `[{"from":"hub","item":"water","quantity":30,"good_through":12}]`
  })
}

// Town and camp have asked for 50 and 40. In month 2, hub is to send part of each and decline the
// rest, and camp is to withdraw.
fn Drill.order_closings(edit self) {
  @ask_hub("town", [50])
  @ask_hub("camp", [40])
  @play_through(1)
  @give("hub", Orders {
    send: sending_water("town", 30).send + sending_water("camp", 10).send,
    decline: ["town-1-1", "camp-1-1"],
  })

  @give("camp", Orders { withdraw: ["camp-1-1"] })
}

test "what's still owed once the trucks are loaded is withdrawn, or else declined" with scenarios {
  with_server(() => {
    var drill = staffed_drill(hub_json)
    drill.order_closings()
    expect drill.counts("town-1-1") == "50 owed" and drill.counts("camp-1-1") == "40 owed"

    drill.play_through(2)
    expect drill.counts("town-1-1") == "30 on_the_way, 20 declined"
    expect drill.counts("camp-1-1") == "10 received, 30 withdrawn"
    expect ids_in(drill.depot_view("hub", "/requests?open=true")) == ["town-1-1"]

    drill.play_through(3)
    expect ids_in(drill.depot_view("hub", "/requests?open=true")).is_empty()
  })
}

// The first gap of each month that has one.
fn Drill.gaps(self) -> List<Text> {
  debrief = @view("/debrief")
  List.filled_by(debrief.int_at("months.size"), at => {
    debrief.json_at("months.{at}.shortages.0.gaps.0")
  })
}

const town_needs_60 = Need { depot: "town", supply: "water", quantity: 60 }

test "each gap says what had been asked for, as it stood when that month ended" with scenarios {
  with_server(() => {
    var drill = staffed_drill(hub_json)
    for month in 1..=3 { drill.rewrite(month, Events { needs: [town_needs_60] }) }
    drill.order_closings()
    drill.play_through(3)

    gaps = drill.gaps()
    expect gaps[0].ends_with(`"asked":{}}`)
    expect gaps[1]
      == `{"item":"water","missing":60,"causes":[{"cause":"late","quantity":30,"place":`
        + `{"type":"truck","from":"hub","to":"town","road_closed":false}},`
        + `{"cause":"elsewhere","quantity":30,"place":{"type":"shelf","depot":"hub"}}],`
        + `"never_bought":0,"asked":{"hub":{"quantity":50,"owed":0,"on_the_way":30,"received":0,`
        + `"spoiled":0,"declined":20,"withdrawn":0}}}`
    expect gaps[2].contains(`"missing":30,`)
      and gaps[2].ends_with(
        `"asked":{"hub":{"quantity":50,"owed":0,"on_the_way":0,"received":30,`
          + `"spoiled":0,"declined":20,"withdrawn":0}}}`
      )

    drill.play_through(6)
    expect drill.gaps() == gaps
  })
}

test "a gap adds up earlier requests, with what spoiled in its own month" with scenarios {
  with_server(() => {
    var drill = staffed_drill(hub_json)
    drill.rewrite(3, Events { needs: [town_needs_60], closed_roads: ["hub-town"] })
    for month in 1..=3 {
      drill.ask_hub("town", [15, 25])
      if month == 2 { drill.give("hub", sending_water("town", 30)) }
      drill.play_through(month)
    }

    expect counts_at(drill.view("/debrief"), "months.0.shortages.0.gaps.0.asked.hub")
      == "50 owed, 10 on_the_way, 20 spoiled"
  })
}

test "only its own end closes a request, once, and while something is owed" with scenarios {
  with_server(() => {
    var drill = staffed_drill(hub_json)
    drill.order_closings()
    _ = drill.expect_refusal("town", Orders { decline: ["town-1-1"] }, "decline[0]")
    _ = drill.expect_refusal("hub", Orders { withdraw: ["town-1-1"] }, "withdraw[0]")
    _ = drill.expect_refusal("hub", Orders { decline: ["town-1-1", "town-1-1"] }, "decline[1]")
    anothers = drill.expect_refusal("camp", Orders { withdraw: ["town-1-1"] }, "withdraw[0]")
    for id in ["town-1-9", "camp-01-1", "camp-2-1", ""] {
      expect drill.expect_refusal("camp", Orders { withdraw: [id] }, "withdraw[0]") == anothers
    }

    drill.play_through(2)
    _ = drill.expect_refusal("hub", Orders { decline: ["town-1-1"] }, "decline[0]")
    expect ids_in(drill.depot_view("camp", "/requests")) == ["camp-1-1"]
  })
}

test "a month's orders close at most 60 requests in each way" with scenarios {
  with_server(() => {
    var drill = staffed_drill(hub_json)
    for month in 1..=2 {
      drill.ask_hub("town", List.filled(60, 1))
      drill.play_through(month)
    }

    (depot, field) = each(("hub", "decline"), ("town", "withdraw"))
    ids = numbered("town-1", 1, 60)
    keeper = drill.keepers[depot]
    refusal =
      drill.try_give(keeper, depot, 3, json.object().put(field, ids + ["town-2-1"]).finish())
    expect refusal.status() == 400 and refusal.text_at("field") == field
    expect drill.try_give(keeper, depot, 3, json.object().put(field, ids).finish()).status() == 204
    drill.play_through(3)
    expect drill.totals("hub") == (60, 0)
  })
}

test "closings that race each other and the month's end count just if they were accepted"
    with scenarios {
  with_server(() => {
    var drill = staffed_drill(hub_json)
    drill.ask_hub("town", [50])
    drill.play_through(1)
    withdrawing = json.encode(Orders { withdraw: ["town-1-1"] })
    declining = json.encode(Orders { ..sending_water("town", 30), decline: ["town-1-1"] })
    statuses = simulate(only: [], () => tasks.map_index(3, i => {
      reply = match i {
        0 => drill.try_give(drill.keepers["town"], "town", 2, withdrawing)
        1 => drill.try_give(drill.keepers["hub"], "hub", 2, declining)
        else => drill.try_resolve(drill.facilitator, 2)
      }

      reply.status()
    }))

    expect drill.counts("town-1-1") == match statuses {
      [204, 204, 200] => "30 on_the_way, 20 withdrawn"
      [204, 409, 200] => "50 withdrawn"
      [409, 204, 200] => "30 on_the_way, 20 declined"
      [409, 409, 200] => "50 owed"
      else => panic("the statuses were {statuses}")
    }
  })
}

test "another depot's requests are hidden until the exercise is over" with scenarios {
  with_server(() => {
    var drill = staffed_drill(hub_json)
    drill.ask_hub("town", [50])
    drill.play_through(5)
    towns = "{drill.exercise}/depots/town/requests"
    for other in ["hub", "camp"] { expect drill.keepers[other].get(towns).status() == 403 }
    expect ids_in(drill.facilitator.get(towns)) == ["town-1-1"]
    expect drill.facilitator.get(towns.replace("town", "moon")).status() == 404

    guess = drill.depot_view("camp", "/requests?from=town-1-1")
    expect guess.status() == 400 and guess.text_at("field") == "from"
    expect guess.body == drill.depot_view("camp", "/requests?from=town-1-9").body

    drill.play_through(6)
    expect ids_in(drill.keepers["camp"].get(towns)) == ["town-1-1"]
  })
}
