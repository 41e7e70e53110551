// Moves an exercise on from one month to the next, once a day or when its facilitator says so.
import server/http { Request, Response, SignedIn }
import server/jobs
import server/private_rows { Private, Reader }
import server/saved_state { Tx }
import server/verbs { Verbs }
import ./access { Viewer }
import ./bodies { NoBody }
import ./exercises
import ./game { Game }
import ./orders { Orders }
import ./shelf { Month }
import ./state { database, State }

const day = 24h

pub fn add_routes(edit router: http.Router<Text>) {
  router.write("POST /exercises/:id/months/:month/resolve", resolve)
  router.write("PUT /exercises/:id/clock", start_clock)
  router.write("DELETE /exercises/:id/clock", stop_clock)

  database.background(edit router, operator => {
    jobs.when_due(
      database,
      state => state.exercises.times(it => it.deadline),
      (state, tx, id) => {
        exercise = state.exercises.get(id) else panic("an exercise that's due is there")
        tx.act_for(operator, exercise.facilitator)
        end_day(edit state, tx, id)
      },
    )
  })
}

// The path names the month, so that a request that's sent twice, or races the clock, doesn't
// resolve two.
fn resolve(caller: SignedIn<Text>, request: Request, id: Str, month: Month, _: NoBody) -> Response {
  database.write(request, caller, (state, tx) => {
    viewer = access.writer_for(state, tx, id)
    viewer.must_facilitate()
    resolve_month(edit state, viewer, month)
    if viewer.exercise.deadline is not none { set_deadline(edit state, viewer, tx.now + day) }
    summary_response(state, tx, id)
  })
}

// A clock that's already running keeps its deadline.
fn start_clock(caller: SignedIn<Text>, request: Request, id: Str, _: NoBody) -> Response {
  database.write(request, caller, (state, tx) => {
    viewer = access.writer_for(state, tx, id)
    viewer.must_facilitate()
    viewer.whole_game(state, game => game.must_be_in(game.month))
    set_deadline(edit state, viewer, viewer.exercise.deadline else (tx.now + day))
    summary_response(state, tx, id)
  })
}

fn stop_clock(caller: SignedIn<Text>, request: Request, id: Str, _: NoBody) -> Response {
  database.write(request, caller, (state, tx) => {
    viewer = access.writer_for(state, tx, id)
    viewer.must_facilitate()
    set_deadline(edit state, viewer, none)
    summary_response(state, tx, id)
  })
}

fn summary_response(state: State, tx: Tx, id: Str) -> Response {
  http.json_of(200, exercises.summarize(state, access.writer_for(state, tx, id)))
}

fn end_day(edit state: State, tx: Tx, id: Str) {
  // The clock never plays a month that keepers may have been locked out of.
  claim before resolve_month(_, _, _) {
    (old state).exercises.row(id)?.deadline is some(due) and tx.now - due <= 1h
  }

  viewer = access.writer_for(state, tx, id)
  deadline = viewer.exercise.deadline else panic("an exercise that's due has a deadline")
  month = viewer.briefing(state).month else panic("the clock stops when the exercise is over")
  if was_missed(deadline, tx.now) {
    set_deadline(edit state, viewer, tx.now + day)
  } else {
    resolve_month(edit state, viewer, month)
    set_deadline(edit state, viewer, deadline + day)  // Months end at the same time each day.
  }
}

// Whether the server may have been down for long enough to keep keepers from giving their orders.
fn was_missed(deadline: Moment, now: Moment) -> Bool { now - deadline > 1h }

expect not was_missed(Moment.epoch(), Moment.epoch() + 1h)
expect was_missed(Moment.epoch(), Moment.epoch() + 1h + 1ms)

// The clock stops for good when the exercise is over.
fn set_deadline(edit state: State, viewer: Viewer, deadline: Moment?) {
  is_over = viewer.briefing(state).month is none
  _ = state.exercises.update(viewer.id(), it => {
    it.deadline = if is_over { none } else { deadline }
  })
}

fn resolve_month(edit state: State, facilitator: Viewer, month: Month) {
  // The month is played with every depot's saved orders, and no others.
  claim before Game.resolve(game, given) {
    every depot: Text, reader: Reader {
      if reader.owner == facilitator.id() and game.world.depots.has(depot) {
        given.get(depot) == (old state).orders_of(reader, depot)
      }
    }
  }

  // The report that's saved is that month's own.
  claim if succeeds {
    any Game.resolve returned played {
      every reader: Reader {
        if reader.owner == facilitator.id() {
          state.reports.row((reader.owner, month)) is some(saved)
            and saved.read(reader) is some(report)
            and identical(report, played)
        }
      }
    }
  }

  id = facilitator.id()
  var game = facilitator.whole_game(state, game => copy game)
  game.must_be_in(month)

  var given = Map<Text, Orders>()
  for depot, _ in game.world.depots {
    invariant every place: Text, reader: Reader {
      if reader.owner == id {
        given.get(place)
          == if game.world.depots.has(place) and not _rest.has(place) {
            state.orders_of(reader, place)
          } else {
            none
          }
      }
    }

    orders = facilitator.orders(state, depot) else continue
    orders.validate(game, depot) catch _ {
      panic("saved orders stay allowed until they're carried out")
    }

    given[depot] = orders
  }

  report = game.resolve(given)
  _ = state.orders.remove_range(:under(id))
  state.reports.insert((id, month), Private(id, report))
  state.games.put(id, Private(id, game))
}
