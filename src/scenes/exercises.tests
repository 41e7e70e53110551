// Creating, listing and deleting exercises.
import server/scenarios { kill, start }
import ../main { with_server }
import ./drill { Drill, exercise_json, sign_up }

test "an exercise is created once for each idempotency key, even across a crash" with scenarios {
  with_server(() => {
    ann = sign_up("ann")
    exercise = Drill(ann.with_header("idempotency-key", "k")).exercise
    kill()
    start([])
    expect Drill(ann.with_header("idempotency-key", "k")).exercise == exercise
    expect ann.get("/exercises").int_at("exercises.size") == 1

    shown = ann.get(exercise)
    expect shown.int_at("month") == 1 and shown.int_at("world.kits.family.water") == 2
    expect ann.delete(exercise).status() == 204 and ann.get(exercise).status() == 404
  })
}

test "a scenario that can't be played is refused, with the field at fault" with scenarios {
  with_server(() => {
    ann = sign_up("ann")
    refused = ann.post("/exercises", exercise_json().replace(`["causeway"]`, `["ford"]`))
    expect refused.status() == 400
    expect refused.text_at("field") == "scenario.script[2].closed_roads[0]"
    expect ann.get("/exercises").int_at("exercises.size") == 0
  })
}
