// Plays the largest exercise that the limits allow on the built server, with the longest names and
// as many orders as there may be. Every road is closed until the last month, so trucks pile up, and
// nearly every need falls short. A request that takes too much time or memory fails the script.
import exec
import json { Json }
import web
import /src/orders { RequestLine, Orders, Purchase, Shipment }
import /src/scenario { Events, Need, OpeningLot, Scenario }
import /src/world { Item, Kit, Name, Road, World }
import ./built

data NewExercise is Json { title: Text, scenario: Scenario }
data Account is Json { bought: Int, on_shelves: Int, on_trucks: Int, used: Int, discarded: Int }
data Demand is Json { needed: Int }
data Debrief is Json { demand: Map<Text, Demand>, accounts: Map<Text, Account>, next: Int? }
data Depot is Json { budget: Int }
data Request is Json { withdrawn: Int }
data Requests is Json { requests: List<Request>, next: Text? }

const count = 30  // of items, of kits and of depots
const months = 36
const lines = 60
const budget = 1_000_000_000_000

fn name(kind: Str, number: Int) -> Name { "{kind}{number}".pad_start(32, 'x') }
fn item(number: Int) -> Name { name("item", number % count) }
fn depot(number: Int) -> Name { name("depot", number % count) }

// The depots are in a ring, with a road to each of the two before and the two after.
fn neighbor(number: Int, which: Int) -> Name {
  depot(number + [1, 2, count - 1, count - 2][which % 4])
}

fn kit(number: Int) -> Kit { Map.of(range(10), part => (item(number + 3 * part), 1_000)) }

fn range(size: Size) -> List<Int> { List.filled_by(size, i => i) }

fn largest_scenario() -> Scenario {
  world = World {
    items: Map.of(
      range(count),
      i => (item(i), Item { shelf_life: 4 + 4 * i, price: 0, lead_time: i % 13 }),
    ),
    kits: Map.of(range(count), i => (name("kit", i), kit(i))),
    depots: Map.of(range(count), i => (depot(i), :national)),
    roads: Map.of(
      range(60),
      i => (name("road", i), Road { between: (depot(i / 2), neighbor(i / 2, i % 2)), months: 0 }),
    ),
  }

  // Each shelf has one lot that outlasts the exercise, and the other lots expire during it.
  stock = List.filled_by(2_000, i => OpeningLot {
    depot: depot(i),
    item: item(i / count),
    quantity: 300,
    good_through: if i < count * count { 120 } else { 1 + i % months },
  })

  // No shelf has the 1,000 units that a kit takes, so the stock stays to be shipped.
  script = List.filled_by(months, month => Events {
    needs: List.filled_by(120, i => Need {
      depot: depot(i),
      supply: name("kit", (i / 4 + month) % count),
      quantity: 1_000_000_000,
    }),
    closed_roads: if month < months - 1 { world.roads.keys() } else { [] },
  })

  Scenario { world, stock, script }
}

fn largest_orders(from: Int, month: Int) -> Orders {
  Orders {
    buy: List.filled_by(lines, i => Purchase { item: item(i), quantity: 1 }),
    send: List.filled_by(lines, i => Shipment {
      to: neighbor(from, i / count + 2 * month),
      item: item(i),
      quantity: 1,
    }),
    request: List.filled_by(lines, i => RequestLine {
      to: neighbor(from, i),
      item: item(i),
      quantity: 1_000_000_000,
    }),

    // Requests stay open for as long as they can, and each closing is for one of the oldest.
    decline: if month == months { asked_of(from) } else { [] },
    withdraw: if month == months { range(lines).map(i => "{depot(from)}-1-{i + 1}") } else { [] },
  }
}

// The ids of the requests that a depot was sent in month 1.
fn asked_of(number: Int) -> List<Text> {
  range(lines).map(i => "{neighbor(number, i + 2)}-1-{i + 1}")
}

fn timed<E>(what: Str, step: fn() fails E) {
  began = Clock.monotonic()
  step()
  Console.print("{what} took {Clock.monotonic() - began}")
}

fn set_up(ann: web.Client, scenario: Scenario) -> Url {
  exercise = built.create(ann, json.encode(NewExercise { title: "Largest", scenario }))
  for i in 0..count { built.appoint(ann, exercise, depot(i), "ann") }
  exercise
}

fn play(ann: web.Client, exercise: Url, scenario: Scenario) {
  for month in 1..=months {
    for i in 0..count {
      orders = json.encode(largest_orders(i, month))
      _ = built.send(ann, "PUT", "{exercise}/depots/{depot(i)}/orders/{month}", orders)
    }

    if month == months { facilitate_last_month(ann, exercise, scenario) }
    timed("month {month}", () => _ = built.resolve(ann, exercise, month))
  }
}

// Makes each of the facilitator's other changes while the exercise is at its largest.
fn facilitate_last_month(ann: web.Client, exercise: Url, scenario: Scenario) {
  _ = ann.get("{exercise}/overview")
  changes: List<(Text, Url, Text)> = [
    ("PUT", "{exercise}/depots/{depot(0)}/budget/{months}", json.encode(Depot { budget })),
    ("PUT", "{exercise}/script/{months}", json.encode(scenario.script[0])),

    // This second rewrite keeps the month's needs, as the debrief's demand will show.
    ("PUT", "{exercise}/script/{months}", `{"closed_roads":[]}`),
    ("PUT", "{exercise}/clock", `{}`),
    ("DELETE", "{exercise}/clock", `{}`),
    ("DELETE", "{exercise}/depots/{depot(1)}/keeper", `{}`),
  ]

  for (method, path, body) in changes {
    timed("{method} {Str(path)}", () => _ = built.send(ann, method, path, body))
  }
}

fn check_depot(ann: web.Client, exercise: Url) {
  left = ann.get_json<Depot>("{exercise}/depots/{depot(0)}").budget
  if left != budget { panic("the budget is {left}") }
  _ = ann.get("{exercise}/depots/{depot(0)}/reports/{months}")
}

fn check_requests(ann: web.Client, exercise: Url) {
  var listed = List<Request>(), cursor: Text? = ""
  while cursor is some(from) {
    page = ann.get_json<Requests>("{exercise}/depots/{depot(0)}/requests?from={from}")
    listed.extend(page.requests)
    cursor = page.next
  }

  if listed.size != 2 * months * lines { panic("{listed.size} requests were listed") }
  withdrawn = listed.count(request => request.withdrawn > 0)
  if withdrawn != 2 * lines { panic("{withdrawn} requests were withdrawn") }
}

fn check_debrief(ann: web.Client, exercise: Url) {
  var next: Int? = 1
  while next is some(from) {
    debrief = ann.get_json<Debrief>("{exercise}/debrief?from={from}")
    bought = debrief.accounts.values().sum(account => account.bought)
    if bought != 2_000 * 300 + months * count * lines { panic("{bought} units were bought") }
    needed = debrief.demand.values().sum(demand => demand.needed)
    if needed != months * 120 * 1_000_000_000 * 10 * 1_000 { panic("{needed} units were needed") }
    next = debrief.next
  }
}

fn main() {
  var server = built.start()
  ann = built.join("ann")
  scenario = largest_scenario()
  exercise = set_up(ann, scenario)
  play(ann, exercise, scenario)

  // What's checked has been read back from the disk.
  _ = exec.stop(server, :kill, 0s)
  server = built.start()
  _ = ann.get("{exercise}/script")
  check_depot(ann, exercise)
  check_requests(ann, exercise)
  check_debrief(ann, exercise)

  _ = ann.request(exercise, web.Request { method: "DELETE" })
  _ = exec.stop(server, :term, 10s)
}
