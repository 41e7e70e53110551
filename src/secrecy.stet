// Proves that until the exercise is over, no answer that a keeper gets depends on what's hidden
// from them. Nothing calls this code.
import error
import server/private_rows { Private }
import ./access { Briefing, Viewer }
import ./budgets { Budget }
import ./dealings { RequestPage }
import ./depots { DepotView, Wanted }
import ./facilitation
import ./game { Game }
import ./orders { Orders }
import ./report { DepotReport, Report }
import ./shelf { Month }
import ./state { State }

// Each way in which a handler looks inside an exercise. Add a case for each new one. `whole_game`
// is behind the overview, the script and the debrief.
pub type Question =
  | briefing
  | depot(Text)
  | report(Text, Month)
  | requests(Text, Wanted)
  | give_orders(Text, Month, Orders)
  | set_budget(Text, Int, Budget)
  | whole_game

type Answer =
  | briefed(Briefing)
  | shown(DepotView)
  | reported(DepotReport?)
  | listed(RequestPage)
  | accepted
  | revealed(Game)
  | refused(error.Error)

fn answer(state: State, viewer: Viewer, question: Question) -> Answer {
  match question {
    :briefing => Answer.briefed(viewer.briefing(state))
    :depot(depot) => Answer.shown(depots.view(state, viewer, depot))
    :report(depot, month) => Answer.reported(viewer.depot_report(state, depot, month))
    :requests(depot, wanted) => Answer.listed(depots.request_page(state, viewer, depot, wanted))
    :give_orders(depot, month, orders) => {
      viewer.check_orders(state, depot, month, orders)
      Answer.accepted
    }
    :set_budget(depot, month, budget) =>
      Answer.revealed(facilitation.game_with_budget(state, viewer, depot, month, budget))
    :whole_game => Answer.revealed(viewer.whole_game(state, game => copy game))
  } catch refusal {
    :refused(refusal)
  }
}

// These two don't call access.stet, or a mistake there would change the rule along with the code.
spec fn is_only_keeper(viewer: Viewer) -> Bool { viewer.member != viewer.exercise.facilitator }

spec fn keeps(viewer: Viewer, depot: Str) -> Bool {
  viewer.exercise.keepers.get(depot) == viewer.member
}

// Two games that are under way, and agree on the map, the catalog, the month, whether it's an
// emergency, what the viewer's depots hold and the requests made by or to those. Their scripts,
// trucks, other depots and other requests may differ.
spec fn look_alike(one: Game, other: Game, viewer: Viewer) -> Bool {
  one.month == other.month
    and one.month <= min(one.script.size, other.script.size)
    and one.script[one.month - 1].emergency == other.script[one.month - 1].emergency
    and identical(one.world, other.world)
    and every depot: Text {
      if keeps(viewer, depot)
          and one.holdings(depot) returns mine
          and other.holdings(depot) returns theirs {
        identical(mine, theirs)
      }
    }
    and every depot: Text {
      if keeps(viewer, depot)
          and one.dealings(depot) returns mine
          and other.dealings(depot) returns theirs {
        identical(mine, theirs)
      }
    }
}

pub fn game_is_hidden(
  edit state: State,
  viewer: Viewer,
  question: Question,
  one: Game,
  other: Game,
) -> ProofOnly<Bool> fails nothing {
  claim result

  id = viewer.id()
  state.games.put(id, Private(id, one))
  before = answer(state, viewer, question)
  state.games.put(id, Private(id, other))
  after = answer(state, viewer, question)
  spec is_hidden = is_only_keeper(viewer) and look_alike(one, other, viewer)
  prove if is_hidden
      and question is :briefing | :whole_game | :set_budget(_, _, _) | :report(_, _) {
    identical(before, after)
  }

  prove if is_hidden and question is :requests(_, _) { identical(before, after) }
  prove if is_hidden and question is :depot(_) { identical(before, after) }
  prove if is_hidden and question is :give_orders(_, _, _) { identical(before, after) }
  proof_only(not is_hidden or identical(before, after))
}

// Setting the budget of a depot that the viewer doesn't keep leaves a game that looks alike, so
// `game_is_hidden` covers it.
pub fn budgets_are_hidden(
  viewer: Viewer,
  game: Game,
  depot: Str,
  month: Int,
  budget: Budget,
  saved: Orders?,
) -> ProofOnly<Bool> fails nothing {
  claim result

  var changed = copy game
  changed.set_budget(depot, month, budget, saved) catch _ { return proof_only(true) }
  proof_only(keeps(viewer, depot) or look_alike(game, changed, viewer))
}

// Giving, changing or removing the orders of a depot that the viewer doesn't keep.
pub fn orders_are_hidden(
  edit state: State,
  viewer: Viewer,
  question: Question,
  game: Game,
  depot: Str,
  orders: Orders?,
) -> ProofOnly<Bool> fails nothing {
  claim result

  id = viewer.id()
  state.games.put(id, Private(id, game))
  before = answer(state, viewer, question)
  if orders is some(given) {
    state.orders.put((id, depot), Private(id, given))
  } else {
    state.orders.remove((id, depot))
  }

  after = answer(state, viewer, question)
  proof_only(
    not is_only_keeper(viewer)
      or game.month > game.script.size
      or keeps(viewer, depot)
      or identical(before, after)
  )
}

spec fn read_alike(one: Report, other: Report, viewer: Viewer) -> Bool {
  every depot: Text {
    if keeps(viewer, depot) { identical(one.depots.get(depot), other.depots.get(depot)) }
  }
}

// Two reports of a month that agree only on what the viewer's depots saw.
pub fn reports_are_hidden(
  edit state: State,
  viewer: Viewer,
  question: Question,
  game: Game,
  month: Month,
  one: Report,
  other: Report,
) -> ProofOnly<Bool> fails nothing {
  claim result

  id = viewer.id()
  state.games.put(id, Private(id, game))
  state.reports.put((id, month), Private(id, one))
  spec months = state.reports.count_in(:under(id))
  before = answer(state, viewer, question)
  state.reports.put((id, month), Private(id, other))
  prove state.reports.count_in(:under(id)) == months
  after = answer(state, viewer, question)
  spec is_hidden =
    is_only_keeper(viewer) and game.month <= game.script.size and read_alike(one, other, viewer)
  prove if is_hidden
      and question is :briefing
        | :whole_game
        | :requests(_, _)
        | :give_orders(_, _, _)
        | :set_budget(_, _, _) {
    identical(before, after)
  }

  prove if is_hidden and question is :report(_, _) { identical(before, after) }
  prove if is_hidden and question is :depot(_) { identical(before, after) } by {
    cases months == month
  }

  proof_only(not is_hidden or identical(before, after))
}
