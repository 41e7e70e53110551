// The routes that set an exercise up, and say how it stands.
import format
import json { Json }
import server/http { Created, Reply, Request, Response, SignedIn }
import server/private_rows { Private }
import server/verbs { Verbs }
import ./access { Briefing, Viewer }
import ./bodies { NoBody }
import ./game { Game }
import ./scenario { Scenario }
import ./state { database, Exercise, State, Title }
import ./world { World }

pub fn add_routes(edit router: http.Router<Text>) {
  // The largest scenario that its types allow is about 1 MB.
  router.with(http.Options { max_body: 2_000_000 }, group => group.write("POST /exercises", create))
  router.read("GET /exercises", list)
  router.read("GET /exercises/:id", show)
  router.write("DELETE /exercises/:id", delete)
}

type Role = facilitator | keeper

// `my_depots` are those that the caller keeps, and `month` is null once the exercise is over.
pub data Summary {
  id: Text,
  title: Text,
  role: Role,
  my_depots: List<Text>,
  month: Int?,
  emergency: Bool,
  deadline: Moment?,
}

pub Summary is Json { writes_null = true }

pub fn summarize(state: State, viewer: Viewer) -> Summary {
  Briefing { month, emergency, .. } = viewer.briefing(state)
  Summary {
    id: viewer.id(),
    title: viewer.exercise.title,
    role: if viewer.is_facilitator() { :facilitator } else { :keeper },
    my_depots: viewer.exercise.keepers.keys().filter(depot => viewer.keeps(depot)),
    month,
    emergency,
    deadline: viewer.exercise.deadline,
  }
}

data NewExercise is Json { title: Title, scenario: Scenario }

fn create(caller: SignedIn<Text>, request: Request, new: NewExercise) -> Response {
  new.scenario.validate("scenario")
  game = Game(new.scenario)
  database.write(request, caller, (state, tx) => {
    id = tx.new_id()
    state.exercises.insert(id, Exercise { title: new.title, facilitator: tx.user_id })
    state.games.insert(id, Private(id, game))
    Created(summarize(state, access.writer_for(state, tx, id))).respond()
  })
}

type PageSize = Int where 1 <= it <= 200
data Wanted is http.Query { from: Text = "", limit: PageSize = 50 }

data Listing { exercises: List<Summary>, next: Text? }
Listing is Json { writes_null = true }

fn list(caller: SignedIn<Text>, request: Request, wanted: Wanted) -> Listing {
  database.read(request, state => {
    rows = state.exercises.all_with_key(it => it.people, caller.id)
    page = rows.page(wanted.from, wanted.limit, (id, _) => copy id)
    exercises = page.items.map(id => summarize(state, access.viewer_for(state, caller, id)))
    Listing { exercises, next: page.next }
  })
}

// `keepers` has each keeper's name, by depot.
data Details is Json { summary: format.Flat<Summary>, keepers: Map<Text, Text>, world: World }

fn show(caller: SignedIn<Text>, request: Request, id: Str) -> Details {
  accounts = database.members()
  database.read(request, state => {
    viewer = access.viewer_for(state, caller, id)

    // A keeper who has just deleted their account has no name, and their depot is about to be
    // freed.
    names = viewer.exercise.keepers.filter_map(
      (depot, keeper) => (copy depot, (try accounts.get(keeper)).name)
    )
    Details {
      summary: format.Flat(summarize(state, viewer)),
      keepers: Map.of_pairs(names),
      world: viewer.briefing(state).world,
    }
  })
}

fn delete(caller: SignedIn<Text>, request: Request, id: Str, _: NoBody) -> Response {
  database.write(request, caller, (state, tx) => {
    access.writer_for(state, tx, id).must_facilitate()
    state.remove_exercise(id)
    http.empty(204)
  })
}
