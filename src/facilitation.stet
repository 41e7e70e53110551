// The routes that show a facilitator the whole exercise, and let them rewrite what's to come.
import json { Json }
import server/http { Request, Response, SignedIn }
import server/private_rows { Private }
import server/verbs { Verbs }
import ./access
import ./game { Holdings }
import ./ledger { Account, Cargo }
import ./scenario { Events }
import ./shelf { Month }
import ./state { database }

pub fn add_routes(edit router: http.Router<Text>) {
  router.read("GET /exercises/:id/overview", show_overview)
  router.read("GET /exercises/:id/script", show_script)

  // allow(mass-assignment): every field of Events is the facilitator's to set.
  router.write("PUT /exercises/:id/script/:month", rewrite_month)
}

// `accounts` and `trucks` are by item.
data Overview is Json {
  without_orders: List<Text>,
  accounts: Map<Text, Account>,
  depots: Map<Text, Holdings>,
  trucks: Map<Text, List<Cargo>>,
}

fn show_overview(caller: SignedIn<Text>, request: Request, id: Str) -> Overview {
  database.read(request, state => {
    access.viewer_for(state, caller, id).whole_game(state, game => {
      depots = game.world.depots.keys()
      Overview {
        without_orders: depots.filter(depot => not state.orders.has((id, depot))),
        accounts: game.accounts(),
        depots: Map.of(depots, depot => (depot, game.holdings(depot))),
        trucks: Map.of(game.stock.keys(), item => (item, game.stock[item].trucks)),
      }
    })
  })
}

data ScriptView is Json { script: List<Events> }

fn show_script(caller: SignedIn<Text>, request: Request, id: Str) -> ScriptView {
  database.read(request, state => {
    access.viewer_for(state, caller, id)
      .whole_game(state, game => ScriptView { script: game.script })
  })
}

fn rewrite_month(
  caller: SignedIn<Text>,
  request: Request,
  id: Str,
  month: Month,
  events: Events,
) -> Response {
  database.write(request, caller, (state, tx) => {
    viewer = access.writer_for(state, tx, id)
    viewer.must_facilitate()
    var game = viewer.whole_game(state, game => copy game)
    game.rewrite(month, events)
    state.games.put(id, Private(id, game))
    http.empty(204)
  })
}
