// These tests break each rule in `State.rules` on purpose. The routes never do, so nothing else
// would notice if a rule were weakened or removed.
import ./samples { valley }

// Returns whether the rules let `user_id` make this edit, starting from a State in which Ann runs
// the exercise "flood", where Bo keeps hill and Cy keeps delta. She runs `others` more like it,
// whose ids count from "1".
fn is_allowed(user_id: Str, make_edit: fn(edit State), others: Int = 0) -> Bool {
  var before = State {}
  add_played(edit before, "flood", "ann")
  for id in 1..=others { add_played(edit before, "{id}", "ann") }
  var after = copy before, tx = saved_state.fake_tx(user_id, Moment.epoch())
  make_edit(edit after)
  saved_state.run_rules(before, after, edit tx)
  tx.broken_rule is none
}

fn add_exercise(edit state: State, id: Str, facilitator: Str) {
  keepers: Map<Text, Text> = Map.of_pairs([("hill", "bo"), ("delta", "cy")])
  state.exercises.put(id, Exercise { title: "Flood", facilitator, keepers })
  state.games.put(id, Private(id, Game(valley())))
}

// Adds an exercise that's being played, so that every table has a row of it.
fn add_played(edit state: State, id: Str, facilitator: Str) {
  add_exercise(edit state, id, facilitator)
  state.orders.put((id, "delta"), Private(id, Orders {}))
  add_report(edit state, id, 1)
}

fn add_report(edit state: State, id: Str, month: Int, emergency: Bool = false) {
  state.reports.put((id, month), Private(id, Report { emergency, depots: Map() }))
}

test "only its facilitator changes an exercise" {
  expect is_allowed("ann", state => state.remove_exercise("flood"))
  expect not is_allowed("bo", state => state.remove_exercise("flood"))
  expect not is_allowed("bo", state => add_exercise(edit state, "flood", "bo"))
  expect not is_allowed("bo", state => add_exercise(edit state, "storm", "ann"))
}

fn set_keeper(edit state: State, depot: Str, keeper: Str?) {
  _ = state.exercises.update("flood", exercise => match keeper {
    some(member) => exercise.keepers[depot] = member
    none => exercise.keepers.retain((kept, _) => kept != depot)
  })
}

test "a keeper may leave, but not appoint or dismiss anyone" {
  expect is_allowed("bo", state => set_keeper(edit state, "hill", none))
  expect not is_allowed("bo", state => set_keeper(edit state, "delta", none))
  expect not is_allowed("bo", state => set_keeper(edit state, each("capital", "delta"), "bo"))
  expect not is_allowed("bo", state => set_keeper(edit state, "hill", "cy"))
  expect is_allowed("ann", state => set_keeper(edit state, "delta", "bo"))
}

test "only its facilitator changes a game" {
  expect is_allowed("ann", state => state.games.remove("flood"))
  expect not is_allowed("bo", state => state.games.remove("flood"))
}

test "only its keeper gives a depot's orders" {
  orders = Private("flood", Orders {})
  expect is_allowed("bo", state => state.orders.put(("flood", "hill"), orders))
  expect not is_allowed(each("ann", "cy"), state => state.orders.put(("flood", "hill"), orders))
  expect not is_allowed("bo", state => state.orders.remove(("flood", "delta")))
}

test "months are resolved in order, and a report never changes" {
  expect is_allowed("ann", state => add_report(edit state, "flood", 2))
  expect not is_allowed("bo", state => add_report(edit state, "flood", 2))
  expect not is_allowed("ann", state => add_report(edit state, "flood", 3))
  expect not is_allowed("ann", state => add_report(edit state, "flood", 1, emergency: true))
  expect not is_allowed("ann", state => state.reports.remove(("flood", 1)))
}

test "a member runs at most 100 exercises" {
  expect is_allowed("ann", state => add_exercise(edit state, "storm", "ann"), others: 98)
  expect not is_allowed("ann", state => add_exercise(edit state, "storm", "ann"), others: 99)
}

type TableName = exercises | games | orders | reports

// Makes an edit to one table that the facilitator is allowed to make.
fn touch(edit state: State, id: Str, name: TableName) {
  match name {
    :exercises => _ = state.exercises.update(id, it => { it.deadline = Moment.epoch() })
    :games => state.games.remove(id)
    :orders => state.orders.remove((id, "delta"))
    :reports => add_report(edit state, id, 2)
  }
}

test "a change is to one exercise at most" {
  (first, second, id) = (each(TableName.all), each(TableName.all), each("flood", "1"))
  was_allowed = is_allowed("ann", state => {
    touch(edit state, "flood", first)
    touch(edit state, id, second)
  }, others: 1)

  expect was_allowed == (id == "flood")
}

test "a removed member's exercises are deleted, and nobody else's are" {
  var state = State {}, tx = saved_state.fake_tx("ann", Moment.epoch())
  add_played(edit state, "flood", "ann")
  add_played(edit state, "storm", "bo")
  while state.remove_member(edit tx, "ann") {}
  expect state.exercises.all().keys() == ["storm"] and state.games.all().keys() == ["storm"]
  expect state.orders.all().keys() == [("storm", "delta")]
  expect state.reports.all().keys() == [("storm", 1)]
}

// Every other writer waits for a change, and one exercise can hold over 100 MB.
test "a removed member's exercises are deleted one to a change" {
  var state = State {}, tx = saved_state.fake_tx("ann", Moment.epoch())
  for id in ["flood", "quake", "storm"] { add_played(edit state, id, "ann") }
  for left in reverse 0..3 {
    expect state.remove_member(edit tx, "ann")
    expect state.exercises.size() == left and state.reports.size() == left
  }

  expect not state.remove_member(edit tx, "ann")
}

test "a removed member's depots are freed, and nobody else's are" {
  var state = State {}, tx = saved_state.fake_tx("bo", Moment.epoch())
  for id in ["flood", "storm"] { add_played(edit state, id, "ann") }
  set_keeper(edit state, "capital", "bo")
  while state.remove_member(edit tx, "bo") {}
  expect state.exercises.all().values().map(it => it.keepers.keys()) == [["delta"], ["delta"]]
}
