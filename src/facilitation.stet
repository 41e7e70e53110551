// The routes that show a facilitator the whole exercise, and let them rewrite what's to come
// and change a budget.
import error
import json { Json }
import server/http { Request, Response, SignedIn }
import server/private_rows { Private }
import server/verbs { Verbs }
import ./access { Viewer }
import ./budgets { Budget, max_budget }
import ./game { Game, Holdings }
import ./input { bad_input }
import ./ledger { Account, Cargo }
import ./scenario { Events, Revision }
import ./shelf { Month }
import ./state { database, State }

pub fn add_routes(edit router: http.Router<Text>) {
  router.read("GET /exercises/:id/overview", show_overview)
  router.read("GET /exercises/:id/script", show_script)
  router.write("PUT /exercises/:id/depots/:depot/budget/:month", set_budget)
  router.write("PUT /exercises/:id/script/:month", rewrite_month)
}

// `accounts` and `trucks` are by item.
data Overview is Json {
  without_orders: List<Text>,
  accounts: Map<Text, Account>,
  depots: Map<Text, Holdings>,
  trucks: Map<Text, List<Cargo>>,
}

fn show_overview(caller: SignedIn<Text>, request: Request, id: Str) -> Overview {
  database.read(request, state => {
    access.viewer_for(state, caller, id).whole_game(state, game => {
      depots = game.world.depots.keys()
      Overview {
        without_orders: depots.filter(depot => not state.orders.has((id, depot))),
        accounts: game.accounts(),
        depots: Map.of(depots, depot => (depot, game.holdings(depot))),
        trucks: Map.of(game.stock.keys(), item => (item, game.stock[item].trucks)),
      }
    })
  })
}

data ScriptView is Json { script: List<Events> }

fn show_script(caller: SignedIn<Text>, request: Request, id: Str) -> ScriptView {
  database.read(request, state => {
    access.viewer_for(state, caller, id)
      .whole_game(state, game => ScriptView { script: game.script })
  })
}

fn rewrite_month(
  caller: SignedIn<Text>,
  request: Request,
  id: Str,
  month: Month,
  sent: Revision,
) -> Response {
  database.write(request, caller, (state, tx) => {
    viewer = access.writer_for(state, tx, id)
    viewer.must_facilitate()
    var game = viewer.whole_game(state, game => copy game)
    game.rewrite(month, sent)
    state.games.put(id, Private(id, game))
    http.empty(204)
  })
}

data NewBudget is Json { budget: Budget }

// The path names the month, so that a change that comes too late isn't applied to the next one.
fn set_budget(
  caller: SignedIn<Text>,
  request: Request,
  id: Str,
  depot: Str,
  month: Int,
  body: http.Later<NewBudget>,
) -> Response {
  // The library would name some other field, or none, for a body that has no `budget` at all.
  new = body.read() catch error.Error { status: 400, .. } {
    fail bad_input("budget", "must be the only field, and a whole number from 0 to {max_budget}")
  }

  database.write(request, caller, (state, tx) => {
    game = game_with_budget(state, access.writer_for(state, tx, id), depot, month, new.budget)
    state.games.put(id, Private(id, game))
    http.empty(204)
  })
}

// secrecy.stet proves what this can't tell a keeper, so put any new logic here and not in the
// handler.
pub fn game_with_budget(
  state: State,
  viewer: Viewer,
  depot: Str,
  month: Int,
  budget: Budget,
) -> Game {
  claim if succeeds { viewer.member == viewer.exercise.facilitator }

  viewer.must_facilitate()
  viewer.must_find_depot(state, depot)
  var game = viewer.whole_game(state, game => copy game)
  game.set_budget(depot, month, budget, saved: viewer.orders(state, depot))
  game
}
