// Moves an exercise on from one month to the next.
import server/http { Request, Response, SignedIn }
import server/private_rows { Private }
import server/verbs { Verbs }
import ./access { Viewer }
import ./exercises
import ./orders { Orders }
import ./shelf { Month }
import ./state { database, State }

pub fn add_routes(edit router: http.Router<Text>) {
  router.write("POST /exercises/:id/months/:month/resolve", resolve)
}

// The path names the month, so that a request that's sent twice doesn't resolve two.
fn resolve(caller: SignedIn<Text>, request: Request, id: Str, month: Month) -> Response {
  database.write(request, caller, (state, tx) => {
    viewer = access.writer_for(state, tx, id)
    viewer.must_facilitate()
    resolve_month(edit state, viewer, month)
    http.json_of(200, exercises.summarize(state, viewer))
  })
}

fn resolve_month(edit state: State, facilitator: Viewer, month: Month) {
  id = facilitator.id()
  var game = facilitator.whole_game(state, game => copy game)
  game.must_be_in(month)

  var given = Map<Text, Orders>()
  for depot, _ in game.world.depots {
    if facilitator.orders(state, depot) is some(orders) { given[depot] = orders }
  }

  report = game.resolve(given)
  _ = state.orders.remove_range(:under(id))
  state.reports.insert((id, month), Private(id, report))
  state.games.put(id, Private(id, game))
}
