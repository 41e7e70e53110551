// The stored data, and the rules that every change to it follows.
import server/private_rows { Private, Reader }
import server/saved_state { Tx }
import server/store
import ./game { Game }
import ./orders { Orders }
import ./report { Report }

pub type Title = Text where 1 <= it.char_count() <= 120

// Who takes part in an exercise. People are given by their member ids, and `keepers` is by depot.
// While the clock runs, `deadline` is when the current month will be resolved.
pub data Exercise {
  title: Title,
  facilitator: Text,
  keepers: Map<Text, Text> = Map(),
  deadline: Moment? = none,
}

pub fn Exercise.involves(self, member: Str) -> Bool {
  member == @facilitator or @keepers.any((_, keeper) => keeper == member)
}

// Whether `now` is this exercise with nothing changed, except that `member` may have left depots.
fn Exercise.is_left_by(self, member: Str, now: Exercise) -> Bool {
  now == Exercise { ..self, keepers: now.keepers }
    and now.keepers.all((depot, keeper) => @keepers.get(depot) == keeper)
    and @keepers.all((depot, keeper) => keeper == member or now.keepers.has(depot))
}

pub data ExerciseIndexes {
  facilitator: store.Index<Text>,
  people: store.Index<Text>,
  deadline: store.Due,
}

pub ExerciseIndexes is store.Indexes<Text, Exercise> {
  fn add_keys(edit self, _id: Text, exercise: Exercise) {
    @deadline.add(exercise.deadline)
    @facilitator.add(exercise.facilitator)
    for person in Set.of(exercise.keepers.values() + [exercise.facilitator]) { @people.add(person) }
  }
}

// Every key is or begins with an exercise's id, which is also the owner of each `Private` row. Only
// access.stet can look inside those.
pub type State {
  pub exercises: store.Table<Text, Exercise, store.InMemory, ExerciseIndexes> = store.Table(),
  pub games: store.Table<Text, Private<Game>> = store.Table(),

  // The current month's, by depot.
  pub orders: store.Table<(Text, Text), Private<Orders>> = store.Table(),

  // One for each month that has been resolved.
  pub reports: store.Table<(Text, Int), Private<Report>> = store.Table(),
}

pub State is store.Tables

pub const database = saved_state.Database<State>.new()

pub fn State.remove_exercise(edit self, id: Str) {
  // A new table won't compile until it's listed here.
  State { exercises: _, games: _, orders: _, reports: _ } = self
  @exercises.remove(id)
  @games.remove(id)
  _ = @orders.remove_range(:under(id))
  _ = @reports.remove_range(:under(id))
}

// Takes a removed member out of one exercise, and returns false if none was left. One that they ran
// is deleted, and in any other their depots are freed. The library calls it as that member.
pub fn State.remove_member(edit self, edit tx: Tx, _member_id: Str) -> Bool {
  [id] = @exercises.all_with_key(it => it.people, tx.user_id).limit(1).keys() else return false
  if @is_run_by(id, tx.user_id) {
    @remove_exercise(id)
  } else {
    _ = @exercises.update(id, it => it.keepers.retain((_, keeper) => keeper != tx.user_id))
  }

  true
}

fn State.is_run_by(self, id: Str, member: Str) -> Bool { @exercises.get(id)?.facilitator == member }

// Returns the ids of the exercises that have had a row added, edited or removed in this change.
fn State.changed_exercises(self, before: State) -> Set<Text> {
  // A new table won't compile until it's listed here.
  State { exercises, games, orders, reports } = self
  var ids = Set.of(changed_keys(exercises, before.exercises))
  ids.extend(changed_keys(games, before.games))
  for (id, _) in changed_keys(orders, before.orders) { ids.add(id) }
  for (id, _) in changed_keys(reports, before.reports) { ids.add(id) }
  ids
}

// A table can't list its changes, but only test a rule on each, and it stops at the first that
// fails. So this notes each key in a rule that always holds.
fn changed_keys<K: store.SavedKey, V: Copy + Owned + Equal, By: store.Indexes<K, V>>(
  rows: store.Table<K, V, store.InMemory, By>,
  before: store.Table<K, V, store.InMemory, By>,
) -> List<K> {
  var keys = List<K>()
  _ = rows.all_changes(before, (key, _, _) => {
    keys.push(key)
    true
  })

  keys
}

pub spec fn State.orders_of(self, reader: Reader, depot: Str) -> Orders? {
  if @orders.row((reader.owner, depot)) is some(saved) and saved.read(reader) is some(orders) {
    orders
  } else {
    none
  }
}

// Every depot's saved orders are allowed in their game as it's saved, so resolving the month won't
// refuse them.
spec fn State.has_allowed_orders(self) -> Bool {
  every id: Text, depot: Text, reader: Reader {
    if reader.owner == id and @orders.row((id, depot)) is some(saved) {
      saved.read(reader) is some(orders)
        and @games.row(id) is some(stored)
        and stored.read(reader) is some(game)
        and orders.are_allowed(game, depot)
    }
  }
}

// Each game has a report for every month that it has played. Reports are only ever added, so no
// change can play a month again, or play one without reporting it.
spec fn State.has_every_report(self) -> Bool {
  every id: Text, reader: Reader {
    if reader.owner == id {
      @reports.count_in(:under(id)) == match @games.row(id) {
        some(stored) => if stored.read(reader) is some(game) { game.month - 1 } else { -1 }
        none => 0
      }
    }
  }
}

pub proof fn new_state_is_valid() {
  claim State {}.has_allowed_orders() and State {}.has_every_report()
}

pub State is saved_state.Stored {
  keeps_members = true

  // This runs after every change, whichever route or job made it. If a rule is broken, nothing is
  // saved.
  fn rules(before: State, after: State, edit tx: Tx) {
    // A new table won't compile until it's listed here.
    State { exercises, games, orders, reports } = after

    by_facilitator = exercises.all_changes(before.exercises, (_, was, now) => {
      if was is some(earlier) and now is some(later) and earlier.is_left_by(tx.user_id, later) {
        return true
      }

      (was is none or was?.facilitator == tx.user_id)
        and (now is none or now?.facilitator == tx.user_id)
    })

    tx.guard_rule(
      "only its facilitator changes an exercise, but a keeper may leave",
      by_facilitator,
    )

    own_games = games.all_changes(before.games, (id, _, _) => {
      before.is_run_by(id, tx.user_id) or after.is_run_by(id, tx.user_id)
    })

    tx.guard_rule("only its facilitator changes a game", own_games)

    // The facilitator's changes remove orders, when they resolve a month or delete the exercise.
    by_keeper = orders.all_changes(before.orders, ((id, depot), _, now) => {
      if now is none { return before.is_run_by(id, tx.user_id) }
      before.exercises.get(id) is some(exercise) and exercise.keepers.get(depot) == tx.user_id
    })

    tx.guard_rule("only its keeper gives a depot's orders", by_keeper)

    history_is_kept = reports.all_changes(before.reports, ((id, month), was, now) => {
      if was is not none { return now is none and not exercises.has(id) }
      month == before.reports.count_under(id) + 1 and before.is_run_by(id, tx.user_id)
    })

    tx.guard_rule("months are resolved in order, and a report never changes", history_is_kept)

    within_quota = exercises.all_new_values(
      before.exercises,
      exercise => exercise.facilitator,
      member => exercises.count_by(it => it.facilitator, member) <= 100,
    )

    tx.guard_rule(
      "a member runs at most 100 exercises",
      within_quota,
      message: "You have 100 exercises. Delete one first.",
    )

    // Every other writer waits for a change, and the limits on an exercise keep that wait short.
    tx.guard_rule("a change is to one exercise at most", after.changed_exercises(before).size <= 1)

    if not tx.skips_proof {
      proved require if before.has_allowed_orders() { after.has_allowed_orders() }
      proved require if before.has_every_report() { after.has_every_report() }
    }
  }
}
