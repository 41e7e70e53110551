// Appointing keepers, and freeing their depots.
import json
import random
import unicode
import server/scenarios { TestClient, anonymous, as_user }
import ../drawn { any_member_name }
import ../main { with_server }
import ./drill { Drill, flood_drill, sign_up, valley_drill }

test "only the facilitator appoints keepers, and one who's replaced or leaves is shut out"
    with scenarios {
  with_server(() => {
    var drill = valley_drill()
    (ann, bo, cy) = (drill.facilitator, drill.keepers["hill"], drill.keepers["delta"])
    expect bo.get("/exercises").json_at("exercises.0.my_depots") == `["hill"]`
    expect bo.get(drill.exercise).json_at("keepers") == `{"hill":"bo","delta":"cy"}`
    expect drill.try_appoint(bo, "capital", "bo").status() == 403
    expect bo.delete(drill.exercise).status() == 403
    expect drill.try_free(bo, "delta").status() == 403
    expect drill.try_appoint(ann, "moon", "bo").status() == 404
    expect drill.try_appoint(ann, "hill", "zed").status() == 400

    drill.appoint("hill", ann)
    expect drill.try_free(cy, "delta").status() == 204
    for gone in [bo, cy] {
      expect gone.get(drill.exercise).status() == 404
        and gone.get("/exercises").int_at("exercises.size") == 0
    }
  })
}

test "a member whose name is an email address can keep a depot" with scenarios {
  with_server(() => {
    drill = flood_drill()
    (ann, bo) = (drill.facilitator, sign_up("bo@example.org"))
    north = "{drill.exercise}/depots/north"
    expect bo.get(north).status() == 404

    expect drill.try_appoint(ann, "north", "BO@Example.org").status() == 204
    expect drill.view().json_at("keepers") == `{"north":"bo@example.org"}`
    expect bo.get(north).status() == 200 and drill.try_give(bo, "north", 1, `{}`).status() == 204

    refusal = drill.try_appoint(ann, "north", "nobody@example.org")
    expect refusal.status() == 400 and refusal.text_at("field") == "name"
    expect bo.get(drill.exercise).json_at("my_depots") == `["north"]`
  })
}

test "whoever can join can be appointed by that name, in any case, and nobody else is" (seed: u64)
    with scenarios {
  with_server(() => {
    drill = Drill(sign_up("ann"))
    var rng = random.new(seed), joined = List<TestClient>()
    for _ in 0..8 {
      name = any_member_name(edit rng)
      login = json.object().put("name", name).put("password", "a long password").finish()
      reply = anonymous().post("/join", login)
      if reply.status() == 200 {
        joined.push(as_user(name).with_login(reply))
      } else {
        expect reply.text_at("error") is "bad_name" | "taken"
      }
    }

    for keeper in joined {
      for spelling in [copy keeper.name, unicode.upper(keeper.name)] {
        expect drill.try_appoint(drill.facilitator, "hill", spelling).status() == 204
        expect keeper.get(drill.exercise).json_at("my_depots") == `["hill"]`
        expect drill.try_free(keeper, "hill").status() == 204
      }
    }
  })
}

test "a keeper of two depots may free one and keep the other, but not free an empty one"
    with scenarios {
  with_server(() => {
    var drill = flood_drill()
    bo = sign_up("bo")
    for depot in ["north", "upland"] { drill.appoint(depot, bo) }
    expect bo.get(drill.exercise).json_at("my_depots") == `["north","upland"]`

    expect drill.try_free(bo, "north").status() == 204
    expect bo.get(drill.exercise).json_at("my_depots") == `["upland"]`
    north = bo.get("{drill.exercise}/depots/north")
    expect north.status() == 403 and north.text_at("error") == "not_keeper"
    expect drill.depot_view("upland").status() == 200

    refusal = drill.try_free(bo, "south")
    expect refusal.status() == 403 and refusal.text_at("error") == "not_facilitator"
    expect drill.try_free(drill.facilitator, "south").status() == 204
  })
}
