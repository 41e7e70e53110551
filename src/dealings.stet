// The requests made by or to one depot, which are all that its keeper may know of.
import format
import json { Json }
import ./input { bad_input }
import ./ledger { Route }
import ./requests { asked_on, Closing, made_on, Request, Requests, Tally }
import ./stock { Stock }

const page_size = 100

pub data Dealings { depot: Text, by_item: Map<Text, Requests> }

spec fn made_in(stock: Stock, item: Str, route: Route) -> [Request] {
  if stock.get(item) is some(ledger) { made_on(ledger.requests, route) } else { [] }
}

spec fn Dealings.made(self, item: Str, route: Route) -> [Request] {
  if @by_item.get(item) is some(by_route) { made_on(by_route, route) } else { [] }
}

pub fn Dealings.new(stock: Stock, depot: Str) -> Dealings {
  // It has every request that the depot is at one end of, and no others.
  claim result.depot == depot
  claim every item: Text, route: Route {
    result.made(item, route)
      == if route.from == depot or route.to == depot { made_in(stock, item, route) } else { [] }
  }

  claim every id: Text, closing: Closing {
    result.allows(id, closing) == may_close(stock, depot, id, closing)
  }

  var by_item = Map<Text, Requests>()
  for item, ledger in stock {
    invariant every name: Text, route: Route {
      Dealings { depot, by_item }.made(name, route)
        == if not _rest.has(name) and (route.from == depot or route.to == depot) {
          made_in(stock, name, route)
        } else {
          []
        }
    }

    by_item[item] = involving(ledger.requests, depot)
  }

  Dealings { depot, by_item }
}

fn involving(by_route: Requests, depot: Str) -> Requests {
  claim every route: Route {
    made_on(result, route)
      == if route.from == depot or route.to == depot { made_on(by_route, route) } else { [] }
  }

  by_route.filter((route, _) => route.from == depot or route.to == depot)
}

// What the depot owes others, by item.
pub fn Dealings.owes(self) -> Map<Text, Int> {
  @totals((route, tally) => if route.from == @depot { tally.owed } else { 0 })
}

// What's owed or on the way on its own requests, by item.
pub fn Dealings.awaits(self) -> Map<Text, Int> {
  @totals((route, tally) => if route.to == @depot { tally.awaited() } else { 0 })
}

fn Dealings.totals(self, count: fn(Route, Tally) -> Int) -> Map<Text, Int> {
  var totals = Map<Text, Int>()
  for item, by_route in @by_item {
    totals[item] = by_route.map((route, made) => made.sum(it => count(route, it.tally))).sum()
  }

  totals
}

// Whether `made` has a request with this id that has something owed, and that `depot` is at the
// right end of.
spec fn offers(made: [Request], route: Route, depot: Str, id: Str, closing: Closing) -> Bool {
  (if closing is :decline { route.from == depot } else { route.to == depot })
    and any request in made { request.id == id and request.tally.owed > 0 }
}

pub spec fn may_close(stock: Stock, depot: Str, id: Str, closing: Closing) -> Bool {
  any item: Text, route: Route {
    offers(made_in(stock, item, route), route, depot, id, closing)
  }
}

pub spec fn Dealings.allows(self, id: Str, closing: Closing) -> Bool {
  any item: Text, route: Route { offers(@made(item, route), route, @depot, id, closing) }
}

// Returns the ids of the requests that the depot may close in this way.
pub fn Dealings.closable(self, closing: Closing) -> Set<Text> {
  claim every id: Text { result.has(id) == @allows(id, closing) }

  var ids = Set<Text>()
  for _, by_route in @by_item {
    invariant every id: Text {
      ids.has(id) == any done: Text, route: Route {
        not _rest.has(done) and offers(@made(done, route), route, @depot, id, closing)
      }
    }

    add_closable(edit ids, by_route, @depot, closing)
  }

  ids
}

fn add_closable(edit ids: Set<Text>, by_route: Requests, depot: Str, closing: Closing) {
  claim every id: Text {
    ids.has(id)
      == ((old ids).has(id)
        or any route: Route { offers(made_on(by_route, route), route, depot, id, closing) })
  }

  for route, made in by_route {
    invariant every id: Text {
      ids.has(id)
        == ((old ids).has(id) or any done: Route {
          not _rest.has(done) and offers(made_on(by_route, done), done, depot, id, closing)
        })
    }

    is_its_end = match closing {
      :decline => route.from == depot
      :withdraw => route.to == depot
    }

    if is_its_end { add_owed(edit ids, made) }
  }
}

fn add_owed(edit ids: Set<Text>, made: [Request]) {
  claim every id: Text {
    ids.has(id)
      == ((old ids).has(id) or any request in made { request.id == id and request.tally.owed > 0 })
  }

  for request in made {
    if request.tally.owed > 0 { ids.add(request.id) }
  }
}

pub data Listed is Json {
  id: Text,
  from: Text,
  to: Text,
  item: Text,
  month: Int,
  tally: format.Flat<Tally>,
}

// `next` is the id that the next page starts from. A position among all of the exercise's requests
// would say how many others there are.
pub data RequestPage { requests: List<Listed>, next: Text? }
pub RequestPage is Json { writes_null = true }

data Entry { item: Str, route: read Route, request: read Request }

fn Entry.listed(self) -> Listed {
  Listed {
    id: @request.id,
    from: @route.to,
    to: asked_on(@route),
    item: @item,
    month: @request.month,
    tally: format.Flat(@request.tally),
  }
}

fn Dealings.oldest_first(self) -> List<Entry> {
  var entries = List<Entry>()
  for item, by_route in @by_item {
    for route, made in by_route {
      for request in made { entries.push(Entry { item, route, request }) }
    }
  }

  entries.sort_by(it => (it.request.month, it.route.to[..], it.request.line))
  entries
}

// `from` may have been closed since it was given as `next`, so it's looked for among them all.
pub fn Dealings.page(self, from: Str?, only_open: Bool) -> RequestPage {
  entries = @oldest_first()
  found = if from is some(id) { entries.find_where(it => it.request.id == id) } else { 0 }
  start = found else fail bad_input("from", "this depot has no such request")

  var requests = List<Listed>()
  for entry in entries[start..] {
    if only_open and entry.request.tally.awaited() == 0 { continue }
    if requests.size == page_size { return RequestPage { requests, next: entry.request.id } }
    requests.push(entry.listed())
  }

  RequestPage { requests, next: none }
}
