// Creating, listing and deleting exercises.
import server/scenarios { kill, start }
import ../main { with_server }
import ./drill { column, Drill, exercise_json, flood_drill, flood_json, sign_up }

test "an exercise is created once for each idempotency key, even across a crash" with scenarios {
  with_server(() => {
    ann = sign_up("ann")
    exercise = Drill(ann.with_header("idempotency-key", "k")).exercise
    kill()
    start([])
    expect Drill(ann.with_header("idempotency-key", "k")).exercise == exercise
    expect ann.get("/exercises").int_at("exercises.size") == 1

    shown = ann.get(exercise)
    expect shown.int_at("month") == 1 and shown.int_at("world.kits.family.water") == 2
    expect ann.delete(exercise).status() == 204 and ann.get(exercise).status() == 404
  })
}

test "a scenario that can't be played is refused, with the field at fault" with scenarios {
  with_server(() => {
    ann = sign_up("ann")
    refused = ann.post("/exercises", exercise_json().replace(`["causeway"]`, `["ford"]`))
    expect refused.status() == 400
    expect refused.text_at("field") == "scenario.script[2].closed_roads[0]"
    expect ann.get("/exercises").int_at("exercises.size") == 0
  })
}

test "a member runs at most 100 exercises, but may keep a depot in another's" with scenarios {
  with_server(() => {
    first = flood_drill()
    ann = first.facilitator
    for _ in 0..99 { _ = Drill(ann, flood_json()) }
    refusal = ann.post("/exercises", flood_json())
    expect refusal.status() == 409
    expect refusal.text_at("message") == "You have 100 exercises. Delete one first."

    var bos = Drill(sign_up("bo"), flood_json())
    bos.appoint("north", ann)
    expect ann.delete(first.exercise).status() == 204
    expect ann.post("/exercises", flood_json()).status() == 201
  })
}

test "exercises are listed 50 to a page, or as many as a limit from 1 to 200" with scenarios {
  with_server(() => {
    ann = sign_up("ann")
    created = List.filled_by(60, _ => Drill(ann, flood_json()).exercise)
    first = ann.get("/exercises")
    second = ann.get("/exercises?from={first.text_at("next")}")
    expect first.int_at("exercises.size") == 50 and second.json_at("next") == "null"

    ids = column(first, "exercises", "id") + column(second, "exercises", "id")
    expect ids.map(id => "/exercises/{id}").sorted() == created.sorted()
    expect column(ann.get("/exercises?limit=200"), "exercises", "id") == ids
    for limit in [0, 201] {
      refusal = ann.get("/exercises?limit={limit}")
      expect refusal.status() == 400 and refusal.text_at("field") == "limit"
    }
  })
}
