// The requests for one item, and what has become of each unit that was asked for.
import json { Json }
import server/store
import ./ledger { Cargo, Route }
import ./shelf { Month }

// The units of one request, or of several together.
pub type Tally {
  pub readonly quantity: Size = 0,
  pub readonly owed: Size = 0,
  pub readonly on_the_way: Size = 0,
  pub readonly received: Size = 0,
  pub readonly spoiled: Size = 0,
  pub readonly declined: Size = 0,
  pub readonly withdrawn: Size = 0,
}
  // Every unit that was asked for is in exactly one of the six counts.
  claim @quantity == @owed + @on_the_way + @received + @spoiled + @declined + @withdrawn

pub Tally is Json
pub Tally is store.Row
pub Tally is Equal

pub fn Tally.new(quantity: Size) -> Tally { Tally { quantity, owed: quantity } }

pub fn Tally.awaited(self) -> Int { @owed + @on_the_way }

fn Tally.plus(self, other: Tally) -> Tally {
  Tally {
    quantity: @quantity + other.quantity,
    owed: @owed + other.owed,
    on_the_way: @on_the_way + other.on_the_way,
    received: @received + other.received,
    spoiled: @spoiled + other.spoiled,
    declined: @declined + other.declined,
    withdrawn: @withdrawn + other.withdrawn,
  }
}

// Moves as many as `available` from `owed` to `on_the_way`, and returns how many.
fn Tally.load(edit self, available: Size) -> Size {
  loaded = min(available, @owed)
  @owed -= loaded
  @on_the_way += loaded
  loaded
}

// How a truck's trip ends.
pub type Fate = received | spoiled

fn Tally.settle(edit self, quantity: Size, fate: Fate) {
  require quantity <= @on_the_way

  @on_the_way -= quantity
  match fate {
    :received => @received += quantity
    :spoiled => @spoiled += quantity
  }
}

// The depot that was asked may decline, and the asker may withdraw.
pub type Closing = decline | withdraw

fn Tally.close(edit self, closing: Closing) {
  match closing {
    :decline => @declined += @owed
    :withdraw => @withdrawn += @owed
  }

  @owed = 0
}

// `line` is its position in the asker's orders, from 1.
pub data Request { id: Text, month: Month, line: Int, tally: Tally }

// A name may have digits and dashes, but the last two numbers say where it ends.
pub fn id_of(asker: Str, month: Month, line: Int) -> Text { "{asker}-{month}-{line}" }

pub fn Request.new(asker: Str, month: Month, line: Int, quantity: Size) -> Request {
  Request { id: id_of(asker, month, line), month, line, tally: Tally(quantity) }
}

// They're kept by the route that would fill them, which leads to the asker. Each list is oldest
// first, and is only ever added to.
pub type Requests = Map<Route, List<Request>>

pub fn asked_on(route: Route) -> Text { route.from else panic("nobody asks the supplier") }

// Units of a cargo that fill a request, which is given by its position in their route's list.
pub data Fill { request: Size, quantity: Size }

// Puts units that are being loaded toward what's owed on their route, the oldest request first.
pub fn fill(edit requests: Requests, route: Route, quantity: Size) -> List<Fill> {
  edit made = requests.get(route) else return []
  var fills = List<Fill>(), left = quantity
  for at in 0..made.size {
    loaded = made[at].tally.load(left)
    if loaded > 0 { fills.push(Fill { request: at, quantity: loaded }) }
    left -= loaded
  }

  fills
}

// Records what became of the units that were filling requests on these trucks.
pub fn settle(edit requests: Requests, trucks: [Cargo], fate: Fate) {
  for cargo in trucks {
    for it in cargo.fills {
      requests[cargo.route][it.request].tally.settle(it.quantity, fate)
    }
  }
}

// Closes all that's still owed on the requests with these ids.
pub fn close(edit requests: Requests, ids: Set<Text>, closing: Closing) {
  for route in requests.keys() {
    for edit request in requests[route] {
      if ids.has(request.id) { request.tally.close(closing) }
    }
  }
}

// One depot's requests for an item, added up for each neighbor that it asked.
pub type Asked = Map<Text, Tally>

pub fn asked_before(requests: Requests, asker: Str, month: Month) -> Asked {
  var asked: Asked = Map()
  for route, made in requests {
    if route.to != asker { continue }
    var total = Tally {}
    for request in made {
      if request.month < month { total = total.plus(request.tally) }
    }

    if total.quantity > 0 { asked[asked_on(route)] = total }
  }

  asked
}
