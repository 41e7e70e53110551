// The routes that a keeper plays with.
import json { Json }
import server/http { Request, Response, SignedIn }
import server/private_rows { Private }
import server/verbs { Verbs }
import ./access
import ./orders { Orders }
import ./shelf { Lot, Month }
import ./state { database }

pub fn add_routes(edit router: http.Router<Text>) {
  router.read("GET /exercises/:id/depots/:depot", show)

  // allow(mass-assignment): every field of Orders is the keeper's to set.
  router.write("PUT /exercises/:id/depots/:depot/orders/:month", give_orders)
}

// `orders` is null until this month's have been given.
data DepotView {
  month: Int?,
  emergency: Bool,
  budget: Int,
  shelves: Map<Text, List<Lot>>,
  orders: Orders?,
}

DepotView is Json { writes_null = true }

fn show(caller: SignedIn<Text>, request: Request, id: Str, depot: Str) -> DepotView {
  database.read(request, state => {
    viewer = access.viewer_for(state, caller, id)
    holdings = viewer.holdings(state, depot)
    briefing = viewer.briefing(state)
    DepotView {
      month: briefing.month,
      emergency: briefing.emergency,
      budget: holdings.budget,
      shelves: holdings.shelves,
      orders: viewer.orders(state, depot),
    }
  })
}

// These replace any that were given earlier in the month. The path names the month, so that orders
// that come too late aren't carried out in the next one.
fn give_orders(
  caller: SignedIn<Text>,
  request: Request,
  id: Str,
  depot: Str,
  month: Month,
  given: Orders,
) -> Response {
  database.write(request, caller, (state, tx) => {
    access.writer_for(state, tx, id).check_orders(state, depot, month, given)
    state.orders.put((id, depot), Private(id, given))
    http.empty(204)
  })
}
