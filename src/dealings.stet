// The requests made by or to one depot, which are all that its keeper may know of.
import format
import json { Json }
import ./kits { Stock }
import ./ledger { Route }
import ./requests { asked_on, Closing, Request, Requests, Tally }
import ./world { bad_input }

const page_size = 100

pub data Dealings { depot: Text, by_item: Map<Text, Requests> }

pub fn Dealings.new(stock: Stock, depot: Str) -> Dealings {
  var by_item = Map<Text, Requests>()
  for item, ledger in stock {
    by_item[item] = ledger.requests.filter((route, _) => route.from == depot or route.to == depot)
  }

  Dealings { depot, by_item }
}

// What the depot owes others, by item.
pub fn Dealings.owes(self) -> Map<Text, Int> {
  @totals((route, tally) => if route.from == @depot { tally.owed } else { 0 })
}

// What's owed or on the way on its own requests, by item.
pub fn Dealings.awaits(self) -> Map<Text, Int> {
  @totals((route, tally) => if route.to == @depot { tally.awaited() } else { 0 })
}

fn Dealings.totals(self, count: fn(Route, Tally) -> Int) -> Map<Text, Int> {
  var totals = Map<Text, Int>()
  for item, by_route in @by_item {
    totals[item] = by_route.map((route, made) => made.sum(it => count(route, it.tally))).sum()
  }

  totals
}

// Returns the ids of the requests that the depot may close in this way.
pub fn Dealings.closable(self, closing: Closing) -> Set<Text> {
  var ids = Set<Text>()
  for _, by_route in @by_item {
    for route, made in by_route {
      is_its_end = match closing {
        :decline => route.from == @depot
        :withdraw => route.to == @depot
      }

      if not is_its_end { continue }
      for request in made {
        if request.tally.owed > 0 { ids.add(request.id) }
      }
    }
  }

  ids
}

pub data Listed is Json {
  id: Text,
  from: Text,
  to: Text,
  item: Text,
  month: Int,
  tally: format.Flat<Tally>,
}

// `next` is the id that the next page starts from. A position among all of the exercise's requests
// would say how many others there are.
pub data RequestPage { requests: List<Listed>, next: Text? }
pub RequestPage is Json { writes_null = true }

data Entry { item: Str, route: read Route, request: read Request }

fn Entry.listed(self) -> Listed {
  Listed {
    id: @request.id,
    from: @route.to,
    to: asked_on(@route),
    item: @item,
    month: @request.month,
    tally: format.Flat(@request.tally),
  }
}

fn Dealings.oldest_first(self) -> List<Entry> {
  var entries = List<Entry>()
  for item, by_route in @by_item {
    for route, made in by_route {
      for request in made { entries.push(Entry { item, route, request }) }
    }
  }

  entries.sort_by(it => (it.request.month, it.route.to[..], it.request.line))
  entries
}

// `from` may have been closed since it was given as `next`, so it's looked for among them all.
pub fn Dealings.page(self, from: Str?, only_open: Bool) -> RequestPage {
  entries = @oldest_first()
  found = if from is some(id) { entries.find_where(it => it.request.id == id) } else { 0 }
  start = found else fail bad_input("from", "this depot has no such request")

  var requests = List<Listed>()
  for entry in entries[start..] {
    if only_open and entry.request.tally.awaited() == 0 { continue }
    if requests.size == page_size { return RequestPage { requests, next: entry.request.id } }
    requests.push(entry.listed())
  }

  RequestPage { requests, next: none }
}
