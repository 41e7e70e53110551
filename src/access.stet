// Who may see and do what. Handlers look inside a game only through these functions, and don't test
// the caller themselves.
import error
import server/http { SignedIn }
import server/private_rows { Reader }
import server/saved_state { Tx }
import ./dealings { Dealings }
import ./game { Game, Holdings }
import ./orders { Orders }
import ./report { DepotReport, Report }
import ./shelf { Month }
import ./state { Exercise, State }
import ./world { World }

// Someone who takes part in an exercise. The reader's owner is the exercise's id.
pub check Viewer { reader: Reader, pub readonly member: Text, pub readonly exercise: Exercise }

// Someone else's exercise gets 404, as if it didn't exist.
fn admit(state: State, member: Str, id: Str) -> Viewer {
  claim if succeeds {
    result.member == member
      and result.reader.owner == id
      and (result.exercise.facilitator == member
        or any _, keeper in result.exercise.keepers { keeper == member })
      and state.exercises.row(id) == result.exercise
  }

  exercise = error.found(state.exercises.get(id))
  if not exercise.involves(member) { fail error.not_found() }
  Viewer { reader: private_rows.read_as(id), member, exercise }
}

pub fn viewer_for(state: State, caller: SignedIn<Text>, id: Str) -> Viewer {
  admit(state, caller.id, id)
}

// Use this inside a change.
pub fn writer_for(state: State, tx: Tx, id: Str) -> Viewer { admit(state, tx.user_id, id) }

pub fn Viewer.id(self) -> Str { @reader.owner }

pub fn Viewer.is_facilitator(self) -> Bool { @member == @exercise.facilitator }

pub fn Viewer.must_facilitate(self) {
  claim succeeds == (@member == @exercise.facilitator)

  if not @is_facilitator() {
    fail error.forbidden("only the facilitator may do that", code: "not_facilitator")
  }
}

pub fn Viewer.keeps(self, depot: Str) -> Bool { @exercise.keepers.get(depot) == @member }

pub fn Viewer.must_find_depot(self, state: State, depot: Str) {
  if not @peek(state, game => game.world.depots.has(depot)) { fail error.not_found() }
}

// Lends the whole game, so each caller has to limit what it gives out.
fn Viewer.peek<R: Owned, E>(self, state: State, look: fn(Game) -> R fails E) -> R {
  found = state.games.read(@id(), stored => {
    look(stored.read(@reader) else panic("a game belongs to its exercise"))
  })

  found else panic("every exercise has a game")
}

// What everyone who takes part may know. `month` is none once the exercise is over.
pub data Briefing { world: World, month: Month?, emergency: Bool }

pub fn Viewer.briefing(self, state: State) -> Briefing {
  @peek(state, game => Briefing {
    world: game.world,
    month: if game.is_over() { none } else { game.month },
    emergency: game.is_emergency(),
  })
}

// The facilitator sees everything, and so does every keeper once the exercise is over.
fn Viewer.sees_everything(self, game: Game) -> Bool { @is_facilitator() or game.is_over() }

spec fn Viewer.may_see_all(self, state: State) -> Bool {
  @member == @exercise.facilitator
    or (state.games.row(@reader.owner) is some(stored)
      and stored.read(@reader) is some(game)
      and game.month > game.script.size)
}

spec fn Viewer.may_see(self, state: State, depot: Str) -> Bool {
  @exercise.keepers.get(depot) == @member or @may_see_all(state)
}

pub fn Viewer.whole_game<R: Owned, E>(self, state: State, look: fn(Game) -> R fails E) -> R {
  claim if succeeds { @may_see_all(state) }

  @must_see_everything(state)
  @peek(state, look)
}

fn Viewer.must_see_everything(self, state: State) {
  if not @peek(state, game => @sees_everything(game)) {
    fail error.forbidden("that's hidden until the exercise is over", code: "hidden")
  }
}

fn Viewer.must_see(self, state: State, depot: Str) {
  @must_find_depot(state, depot)
  if not @keeps(depot) and not @peek(state, game => @sees_everything(game)) { fail not_keeper() }
}

fn not_keeper() -> error.Error {
  error.forbidden("you don't keep that depot", code: "not_keeper")
}

pub fn Viewer.holdings(self, state: State, depot: Str) -> Holdings {
  claim if succeeds { @may_see(state, depot) }

  @must_see(state, depot)
  @peek(state, game => game.holdings(depot))
}

pub fn Viewer.dealings(self, state: State, depot: Str) -> Dealings {
  claim if succeeds { @may_see(state, depot) }

  @must_see(state, depot)
  @peek(state, game => game.dealings(depot))
}

// Returns the orders that a depot has given for the current month.
pub fn Viewer.orders(self, state: State, depot: Str) -> Orders? {
  claim if succeeds { @may_see(state, depot) }

  @must_see(state, depot)
  stored = try state.orders.get((@id(), depot))
  stored.read(@reader) else panic("orders belong to their exercise")
}

// Returns none if that month hasn't been resolved.
pub fn Viewer.depot_report(self, state: State, depot: Str, month: Int) -> DepotReport? {
  claim if succeeds { @may_see(state, depot) }

  @must_see(state, depot)
  @peek_at_report(state, month, report => copy report.depots[depot])
}

// Lends each resolved month's whole report, in order.
pub fn Viewer.each_report(self, state: State, look: fn(Int, Report)) {
  claim if succeeds { @may_see_all(state) }

  @must_see_everything(state)
  for month in 1..=state.reports.count_under(@id()) {
    @peek_at_report(state, month, report => look(month, report))
      else panic("months are resolved in order")
  }
}

fn Viewer.peek_at_report<R: Owned>(self, state: State, month: Int, look: fn(Report) -> R) -> R? {
  state.reports.read((@id(), month), stored => {
    look(stored.read(@reader) else panic("a report belongs to its exercise"))
  })
}

// Fails unless the viewer may give these orders now. Even the facilitator has to keep the depot.
pub fn Viewer.check_orders(self, state: State, depot: Str, month: Month, given: Orders) {
  claim if succeeds { @exercise.keepers.get(depot) == @member }
  claim if succeeds {
    state.games.row(@reader.owner) is some(stored)
      and stored.read(@reader) is some(game)
      and given.are_allowed(game, depot)
  }

  @must_find_depot(state, depot)
  if not @keeps(depot) { fail not_keeper() }
  @peek(state, game => {
    game.must_be_in(month)
    given.validate(game, depot)
  })
}
