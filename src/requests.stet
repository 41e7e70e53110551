// The requests for one item, and what has become of each unit that was asked for.
import json { Json }
import server/store
import ./ledger { Cargo, Route }
import ./shelf { Month }

// The units of one request, or of several together.
pub type Tally {
  pub readonly quantity: Size = 0,
  pub readonly owed: Size = 0,
  pub readonly on_the_way: Size = 0,
  pub readonly received: Size = 0,
  pub readonly spoiled: Size = 0,
  pub readonly declined: Size = 0,
  pub readonly withdrawn: Size = 0,
}
  // Every unit that was asked for is in exactly one of the six counts.
  claim @quantity == @owed + @on_the_way + @received + @spoiled + @declined + @withdrawn

pub Tally is Json
pub Tally is store.Row
pub Tally is Equal

pub fn Tally.new(quantity: Size) -> Tally { Tally { quantity, owed: quantity } }

pub fn Tally.awaited(self) -> Int { @owed + @on_the_way }

// The claims name a tally's fields by these.
pub type Count = quantity | owed | on_the_way | received | spoiled | declined | withdrawn

spec fn Tally.at(self, count: Count) -> Int {
  match count {
    :quantity => @quantity
    :owed => @owed
    :on_the_way => @on_the_way
    :received => @received
    :spoiled => @spoiled
    :declined => @declined
    :withdrawn => @withdrawn
  }
}

fn Tally.plus(self, other: Tally) -> Tally {
  Tally {
    quantity: @quantity + other.quantity,
    owed: @owed + other.owed,
    on_the_way: @on_the_way + other.on_the_way,
    received: @received + other.received,
    spoiled: @spoiled + other.spoiled,
    declined: @declined + other.declined,
    withdrawn: @withdrawn + other.withdrawn,
  }
}

// Moves as many as `available` from `owed` to `on_the_way`, and returns how many.
fn Tally.load(edit self, available: Int) -> Size {
  require available >= 0

  loaded = min(available, @owed)
  @owed -= loaded
  @on_the_way += loaded
  loaded
}

// How a truck's trip ends.
pub table Fate | count: Count {
  received     | :received
  spoiled      | :spoiled
}

fn Tally.settle(edit self, quantity: Size, fate: Fate) {
  require quantity <= @on_the_way

  @on_the_way -= quantity
  match fate {
    :received => @received += quantity
    :spoiled => @spoiled += quantity
  }
}

// The depot that was asked may decline, and the asker may withdraw.
pub table Closing | count: Count {
  decline         | :declined
  withdraw        | :withdrawn
}

fn Tally.close(edit self, closing: Closing) {
  match closing {
    :decline => @declined += @owed
    :withdraw => @withdrawn += @owed
  }

  @owed = 0
}

// `line` is its position in the asker's orders, from 1.
pub data Request { id: Text, month: Month, line: Int, tally: Tally }

// A name may have digits and dashes, but the last two numbers say where it ends.
pub fn id_of(asker: Str, month: Month, line: Int) -> Text { "{asker}-{month}-{line}" }

pub fn Request.new(asker: Str, month: Month, line: Int, quantity: Size) -> Request {
  Request { id: id_of(asker, month, line), month, line, tally: Tally(quantity) }
}

// They're kept by the route that would fill them, which leads to the asker. Each list is oldest
// first, and is only ever added to.
pub type Requests = Map<Route, List<Request>>

pub fn asked_on(route: Route) -> Text { route.from else panic("nobody asks the supplier") }

pub spec fn made_on(requests: Requests, route: Route) -> [Request] {
  if requests.get(route) is some(made) { made } else { [] }
}

spec fn counted_in(made: [Request], at: Int, count: Count) -> Int {
  if 0 <= at < made.size { made[at].tally.at(count) } else { 0 }
}

// One count of the request in position `at` of a route's list, or 0 if there's none.
pub spec fn counted(requests: Requests, route: Route, at: Int, count: Count) -> Int {
  counted_in(made_on(requests, route), at, count)
}

// What `count` gains when some units move between two counts.
pub spec fn gain(count: Count, units: Int, from: Count, to: Count) -> Int {
  if count == to { units } else if count == from { -units } else { 0 }
}

// Units of a cargo that fill a request, which is given by its position in their route's list.
pub data Fill { request: Size, quantity: Size }

pub spec fn filled(fills: [Fill], at: Int) -> Int {
  fills.sum(it => if it.request == at { Int(it.quantity) } else { 0 })
}

// The units on these trucks that go by `route`, and fill the request in position `at` of its list.
pub spec fn filling(trucks: [Cargo], route: Route, at: Int) -> Int {
  trucks.sum(cargo => if cargo.route == route { filled(cargo.fills, at) } else { 0 })
}

// Puts units that are being loaded toward what's owed on their route, the oldest request first.
pub fn fill(edit requests: Requests, route: Route, quantity: Int) -> List<Fill> {
  require quantity >= 0

  claim never panics
  claim result.sum(it => Int(it.quantity)) <= quantity
  claim every other: Route, at: Int, count: Count {
    counted(requests, other, at, count)
      == counted(old requests, other, at, count)
        + if other == route { gain(count, filled(result, at), :owed, :on_the_way) } else { 0 }
  }

  edit made = requests.get(route) else return []
  fill_in_order(edit made, quantity)
}

fn fill_in_order(edit made: List<Request>, quantity: Int) -> List<Fill> {
  require quantity >= 0

  claim never panics
  claim result.sum(it => Int(it.quantity)) <= quantity
  claim every at: Int, count: Count {
    counted_in(made, at, count)
      == counted_in(old made, at, count) + gain(count, filled(result, at), :owed, :on_the_way)
  }

  // A request is left with something owed only if every unit went to it or to an older one.
  claim every at in 0..made.size {
    made[at].tally.owed == 0
      or (result.sum(it => Int(it.quantity)) == quantity
        and every it in result { it.request <= at })
  }

  var fills = List<Fill>(), left = quantity
  for at in 0..made.size {
    invariant fills.sum(it => Int(it.quantity)) + left == quantity
    invariant every it in fills { it.request < at }

    loaded = made[at].tally.load(left)
    if loaded > 0 { fills.push(Fill { request: at, quantity: loaded }) }
    left -= loaded
  }

  fills
}

// Records what became of the units that were filling requests on these trucks.
pub fn settle(edit requests: Requests, trucks: [Cargo], fate: Fate) {
  claim every route: Route, at: Int, count: Count {
    counted(requests, route, at, count)
      == counted(old requests, route, at, count)
        + gain(count, filling(trucks, route, at), :on_the_way, fate.count)
  }

  for done, cargo in trucks {
    invariant every route: Route, at: Int, count: Count {
      counted(requests, route, at, count)
        == counted(old requests, route, at, count)
          + gain(count, filling(trucks[..done], route, at), :on_the_way, fate.count)
    }

    if not cargo.fills.is_empty() { settle_fills(edit requests[cargo.route], cargo.fills, fate) }
  }
}

fn settle_fills(edit made: List<Request>, fills: [Fill], fate: Fate) {
  claim every at: Int, count: Count {
    counted_in(made, at, count)
      == counted_in(old made, at, count) + gain(count, filled(fills, at), :on_the_way, fate.count)
  }

  for done, it in fills {
    invariant every at: Int, count: Count {
      counted_in(made, at, count)
        == counted_in(old made, at, count)
          + gain(count, filled(fills[..done], at), :on_the_way, fate.count)
    }

    made[it.request].tally.settle(it.quantity, fate)
  }
}

// Closes all that's still owed on the requests with these ids.
pub fn close(edit requests: Requests, ids: Set<Text>, closing: Closing) {
  claim every route: Route, at: Int, count: Count {
    counted(requests, route, at, count)
      == counted(old requests, route, at, count)
        + gain(count, owed_if_named(made_on(old requests, route), at, ids), :owed, closing.count)
  }

  routes = requests.keys()
  for done, route in routes {
    invariant every other: Route {
      routes[..done].has(other) or made_on(requests, other) == made_on(old requests, other)
    }

    invariant every other: Route, at: Int, count: Count {
      if routes[..done].has(other) {
        counted(requests, other, at, count)
          == counted(old requests, other, at, count) + gain(
            count,
            owed_if_named(made_on(old requests, other), at, ids),
            :owed,
            closing.count,
          )
      }
    }

    close_among(edit requests[route], ids, closing)
  }
}

spec fn owed_if_named(made: [Request], at: Int, ids: Set<Text>) -> Int {
  if 0 <= at < made.size and ids.has(made[at].id) { made[at].tally.owed } else { 0 }
}

fn close_among(edit made: List<Request>, ids: Set<Text>, closing: Closing) {
  claim every at: Int, count: Count {
    counted_in(made, at, count)
      == counted_in(old made, at, count)
        + gain(count, owed_if_named(old made, at, ids), :owed, closing.count)
  }

  for done in 0..made.size {
    invariant every at in 0..done {
      every count: Count {
        counted_in(made, at, count)
          == counted_in(old made, at, count)
            + gain(count, owed_if_named(old made, at, ids), :owed, closing.count)
      }
    }

    if ids.has(made[done].id) { made[done].tally.close(closing) }
  }
}

// One depot's requests for an item, added up for each neighbor that it asked.
pub type Asked = Map<Text, Tally>

pub fn asked_before(requests: Requests, asker: Str, month: Month) -> Asked {
  var asked: Asked = Map()
  for route, made in requests {
    if route.to != asker { continue }
    var total = Tally {}
    for request in made {
      if request.month < month { total = total.plus(request.tally) }
    }

    if total.quantity > 0 { asked[asked_on(route)] = total }
  }

  asked
}
