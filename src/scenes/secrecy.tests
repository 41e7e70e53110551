// What a keeper can't find out. Each test plays two exercises whose secrets differ, and compares
// the replies that Cy, who keeps delta, gets about them.
//
// The library has a test of that kind, server/two_worlds. But it tries every word that a scene sent
// in every part of a path, and a scenario has too many words for that.
import json
import random { Rng }
import server/scenarios { Reply, TestClient }
import ../drawn { any_budget, any_events, any_orders, any_scenario, any_world }
import ../main { with_server }
import ../orders { Orders }
import ../scenario { Events, Scenario }
import ../world { World }
import ./drill { budget_json, Drill, exercise_json, sending_water, sign_up }

// Each reply's status and body, without the exercise's id, which is meant to differ.
fn Drill.transcript(self, replies: [Reply]) -> List<Text> {
  id = @exercise.trim_prefix("/exercises/")
  replies.map(reply => "{reply.status()} {reply.body.replace(id, "")}")
}

// Plays the first month of an exercise, and returns all that delta's keeper is sent about it.
fn seen_from_delta(
  take drill: Drill,
  bo: TestClient,
  cy: TestClient,
  hill_orders: Orders,
) -> List<Text> {
  drill.appoint("hill", bo)
  drill.appoint("delta", cy)
  drill.give("hill", hill_orders)

  var paths: List<Text> = ["", "/overview", "/script", "/debrief"]
  for depot in ["hill", "delta"] {
    paths.append(["/depots/{depot}", "/depots/{depot}/reports/1"])
  }

  var replies = paths.map(path => cy.get("{drill.exercise}{path}"))
  drill.play_through(1)
  replies.append(paths.map(path => cy.get("{drill.exercise}{path}")))
  replies.push(drill.try_give(cy, "hill", 2, json.encode(sending_water("delta", 10))))
  drill.transcript(replies)
}

test "a keeper can't tell what others hold or send, or what the script has to come" with scenarios {
  with_server(() => {
    (ann, bo, cy) = (sign_up("ann"), sign_up("bo"), sign_up("cy"))
    different = exercise_json()
      .replace(`"water", "quantity": 10`, `"water", "quantity": 11`)
      .replace(`"capital": 100`, `"capital": 7`)
      .replace(`{},`, `{"closed_roads": ["causeway"]}, {},`)
    expect different.contains(`["causeway"]}, {},`) and different.contains("11")
    expect seen_from_delta(Drill(ann), bo, cy, Orders {})
      == seen_from_delta(Drill(ann, different), bo, cy, sending_water("delta", 4))
  })
}

// The next test plays a drawn exercise twice. Cy keeps delta, which trades with hill. All that
// happens at those two is drawn from `known`, and is the same both times. The rest, and whatever
// hasn't happened yet, is drawn from `secret`.
type Twin { drill: Drill, world: World, known: Rng, secret: Rng, seen: List<Text> = [] }

const twin_months = 4

fn is_known(depot: Str) -> Bool { depot is "delta" | "hill" }

// Ann runs it, and Bo keeps every depot but delta.
fn Twin.new(
  ann: TestClient,
  bo: TestClient,
  cy: TestClient,
  seed: u64,
  secret_stream: Int,
) -> Twin {
  var known = random.stream(seed, 0), secret = random.stream(seed, secret_stream)
  world = any_world(edit known)
  (shown, hidden) = (any_scenario(edit known, world), any_scenario(edit secret, world))
  scenario = Scenario {
    world,
    budgets: Map.of(shown.budgets.keys(), depot => {
      (depot, if is_known(depot) { shown.budgets[depot] } else { hidden.budgets[depot] })
    }),
    stock: shown.stock.filter(lot => is_known(lot.depot))
      + hidden.stock.filter(lot => not is_known(lot.depot)),
    script: List.filled_by(twin_months + 1 + secret.below(3), _ => any_events(edit secret, world)),
  }

  var drill = Drill(ann, exercise_json(json.encode(scenario)))
  for depot, _ in world.depots {
    drill.appoint(depot, if depot == "delta" { cy } else { bo })
  }

  Twin { drill, world, known, secret }
}

// Adds each line of `wished` to the orders in turn, and leaves out those that are refused.
fn Drill.try_each_line(self, caller: TestClient, depot: Str, wished: Orders) -> List<Reply> {
  var given = Orders {}, replies: List<Reply> = [@try_give(caller, depot, @month, `{}`)]
  lines = wished.buy.map(it => Orders { buy: [it] })
    + wished.send.map(it => Orders { send: [it] })
    + wished.request.map(it => Orders { request: [it] })
    + wished.decline.map(it => Orders { decline: [it] })
    + wished.withdraw.map(it => Orders { withdraw: [it] })
  for line in lines {
    tried = Orders {
      buy: given.buy + line.buy,
      send: given.send + line.send,
      request: given.request + line.request,
      decline: given.decline + line.decline,
      withdraw: given.withdraw + line.withdraw,
    }

    reply = @try_give(caller, depot, @month, json.encode(tried))
    if reply.status() == 204 { given = tried }
    replies.push(reply)
  }

  replies
}

// Cy gives delta's orders, tries to give hill's and to set budgets, and reads all that there is to
// read.
fn Twin.probe(edit self) {
  Drill { exercise, month, keepers, .. } = copy @drill
  cy = keepers["delta"]
  var replies = @drill.try_each_line(cy, "hill", any_orders(edit @known, @world, month))
  replies.push(@drill.try_give(cy, "delta", month + 1, `{}`))
  for _ in 0..3 {
    replies.append(@drill.try_each_line(cy, "delta", any_orders(edit @known, @world, month)))
  }

  for path in ["", "/overview", "/script", "/debrief"] { replies.push(cy.get("{exercise}{path}")) }
  for depot in ["delta", "coast"] {
    replies.push(@drill.try_set_budget(cy, depot, month, budget_json(0)))
    for path in ["", "/requests", "/requests?open=true", "/requests?from=coast-1-1"] {
      replies.push(cy.get("{exercise}/depots/{depot}{path}"))
    }

    for past in 1..=month {
      replies.push(cy.get("{exercise}/depots/{depot}/reports/{past}"))
    }
  }

  @seen.append(@drill.transcript(replies))
}

// While Cy decides, the month's script and the others' orders are secret. Only then are they
// replaced with ones that show the same from delta.
fn Twin.play_month(edit self) {
  month = @drill.month
  shown = any_events(edit @known, @world)
  hidden = any_events(edit @secret, @world)
  @drill.rewrite(month, Events { ..hidden, emergency: shown.emergency })
  others = @world.depots.keys().filter(depot => depot != "delta")
  for depot in others {
    _ = @drill.try_each_line(@drill.keepers[depot], depot, any_orders(edit @secret, @world, month))
  }

  @change_hidden_budgets()
  @probe()
  if month > twin_months { return }

  @drill.rewrite(month, Events {
    needs: shown.needs.filter(need => is_known(need.depot))
      + hidden.needs.filter(need => not is_known(need.depot)),
    closed_roads: shown.closed_roads.filter(road => road.contains("delta"))
      + hidden.closed_roads.filter(road => not road.contains("delta")),
    emergency: shown.emergency,
  })

  for depot in others {
    unseen = @unseen_orders(depot)
    _ = @drill.try_each_line(@drill.keepers[depot], depot, unseen)
  }

  @drill.play_through(month)
}

// Some of these are refused, for the depot's tier or its saved orders.
fn Twin.change_hidden_budgets(edit self) {
  for depot in @world.depots.keys().filter(depot => not is_known(depot)) {
    if @secret.chance(0.5) { continue }
    body = budget_json(any_budget(edit @secret))
    _ = @drill.try_set_budget(@drill.facilitator, depot, @drill.month, body)
  }
}

// Whether `depot` still owes delta any of this item.
fn Twin.owes_delta(self, depot: Str, item: Str) -> Bool {
  page = @drill.view("/depots/delta/requests")
  json.parse(page.body).at("requests").items().any(it => {
    it.at("to").text() == depot and it.at("item").text() == item and it.at("owed").int() > 0
  })
}

// A hidden depot may send trucks toward delta, as long as they fill none of its requests, and don't
// arrive while Cy is watching.
fn Twin.unseen_orders(edit self, depot: Str) -> Orders {
  month = @drill.month
  if is_known(depot) { return any_orders(edit @known, @world, month) }

  var orders = any_orders(edit @secret, @world, month)
  orders.request.retain(line => line.to != "delta")
  orders.decline.retain(id => not id.starts_with("delta-"))
  orders.send.retain(shipment => shipment.to != "delta" or not @owes_delta(depot, shipment.item))
  orders.send.retain(shipment => {
    not is_known(shipment.to)
      or month + (@world.travel_time(depot, shipment.to) else 0) > twin_months
  })

  orders
}

test "no reply to a keeper, not even a refusal of their orders, depends on what's hidden" (
  seed: u64,
) with scenarios {
  set_time_limit(120s)
  with_server(() => {
    (ann, bo, cy) = (sign_up("ann"), sign_up("bo"), sign_up("cy"))
    var one = Twin(ann, bo, cy, seed, secret_stream: 1)
    var other = Twin(ann, bo, cy, seed, secret_stream: 2)
    for _ in 1..=twin_months + 1 {
      one.play_month()
      other.play_month()
    }

    for at, reply in one.seen { expect reply == other.seen[at] }
    expect one.drill.view("/script").body != other.drill.view("/script").body
  })
}
