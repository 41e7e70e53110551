// The routes that a keeper plays with.
import error
import json { Json }
import server/http { Request, Response, SignedIn }
import server/private_rows { Private }
import server/verbs { Verbs }
import ./access { Viewer }
import ./dealings { RequestPage }
import ./orders { Orders }
import ./report { DepotReport, IncomingRequest }
import ./shelf { Lot, Month }
import ./state { database, State }

pub fn add_routes(edit router: http.Router<Text>) {
  router.read("GET /exercises/:id/depots/:depot", show)
  router.read("GET /exercises/:id/depots/:depot/reports/:month", show_report)
  router.read("GET /exercises/:id/depots/:depot/requests", list_requests)

  // allow(mass-assignment): every field of Orders is the keeper's to set.
  router.write("PUT /exercises/:id/depots/:depot/orders/:month", give_orders)
}

// `requests` were made last month, and `orders` is null until this month's have been given.
pub data DepotView {
  month: Int?,
  emergency: Bool,
  budget: Int,
  shelves: Map<Text, List<Lot>>,
  requests: List<IncomingRequest>,
  owes: Map<Text, Int>,
  awaits: Map<Text, Int>,
  orders: Orders?,
}

pub DepotView is Json { writes_null = true }

fn show(caller: SignedIn<Text>, request: Request, id: Str, depot: Str) -> DepotView {
  database.read(request, state => view(state, access.viewer_for(state, caller, id), depot))
}

// secrecy.stet proves what this can't depend on, so put any new logic here and not in the handler.
pub fn view(state: State, viewer: Viewer, depot: Str) -> DepotView {
  holdings = viewer.holdings(state, depot)
  dealings = viewer.dealings(state, depot)
  briefing = viewer.briefing(state)
  last_report = viewer.depot_report(state, depot, state.reports.count_under(viewer.id()))
  DepotView {
    month: briefing.month,
    emergency: briefing.emergency,
    budget: holdings.budget,
    shelves: holdings.shelves,
    requests: if last_report is some(report) { report.requests } else { [] },
    owes: dealings.owes(),
    awaits: dealings.awaits(),
    orders: viewer.orders(state, depot),
  }
}

fn show_report(
  caller: SignedIn<Text>,
  request: Request,
  id: Str,
  depot: Str,
  month: Month,
) -> DepotReport {
  database.read(request, state => {
    error.found(access.viewer_for(state, caller, id).depot_report(state, depot, month))
  })
}

pub data Wanted is http.Query { from: Text?, open: Bool = false }

fn list_requests(
  caller: SignedIn<Text>,
  request: Request,
  id: Str,
  depot: Str,
  wanted: Wanted,
) -> RequestPage {
  database.read(request, state => {
    request_page(state, access.viewer_for(state, caller, id), depot, wanted)
  })
}

// secrecy.stet covers this too.
pub fn request_page(state: State, viewer: Viewer, depot: Str, wanted: Wanted) -> RequestPage {
  viewer.dealings(state, depot).page(wanted.from, only_open: wanted.open)
}

// These replace any that were given earlier in the month. The path names the month, so that orders
// that come too late aren't carried out in the next one.
fn give_orders(
  caller: SignedIn<Text>,
  request: Request,
  id: Str,
  depot: Str,
  month: Month,
  given: Orders,
) -> Response {
  database.write(request, caller, (state, tx) => {
    access.writer_for(state, tx, id).check_orders(state, depot, month, given)
    state.orders.put((id, depot), Private(id, given))
    http.empty(204)
  })
}
