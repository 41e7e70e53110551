// Appoints members who were saved by a build that couldn't appoint a name with an @. In
// email-names/, Ann runs the example flood, and those in `keepers` have joined but keep nothing.
import exec
import web
import ./built { Summary }

const saved = embed "email-names/"

const keepers: List<(Text, Text)> = [
  ("capital", "bo"),
  ("north", "bo@north"),
  ("south", "bo@"),
  ("delta", "bo @ north"),
]

fn must_keep_just(member: web.Client, exercise: Url, depot: Str) {
  kept = member.get_json<Summary>(exercise).my_depots
  if kept != [depot] { panic("{depot}'s keeper keeps {kept}") }
}

fn main() {
  server = built.start_on(saved)
  ann = built.log_in("ann")
  flood = built.find_exercise(ann, "The river floods")
  for (depot, name) in keepers { built.appoint(ann, flood, depot, name) }
  for (depot, name) in keepers { must_keep_just(built.log_in(name), flood, depot) }

  bo = built.log_in("bo@north")
  own = built.create_flood(bo)
  built.appoint(bo, own, "north", "bo@north")
  must_keep_just(bo, own, "north")

  _ = exec.stop(server, :term, 10s)
}
