// Appoints members who were saved by a build that couldn't appoint a name with an @. In
// email-names/, Ann runs the example flood, and those in `keepers` have joined but keep nothing.
import exec
import io
import json { Json }
import settings
import web

data Login is Json { name: Text, password: Text = "a long password" }
data Joined is Json { token: Text }
data Summary is Json { id: Text, my_depots: List<Text> }
data Listing is Json { exercises: List<Summary> }

const old_data = embed "email-names/"
const flood: [u8] = embed "../examples/flood.json"

const keepers: List<(Text, Text)> = [
  ("capital", "bo"),
  ("north", "bo@north"),
  ("south", "bo@"),
  ("delta", "bo @ north"),
]

// Starts the server, and waits until it says that it's ready.
fn start() -> exec.Child {
  program = settings.program("PROGRAM") else panic("PROGRAM isn't set")
  options = exec.Start { output: :pipe, error: :inherit, overrides: exec.any_environment() }
  :started(server) = exec.start(program, options) else panic("the server didn't start")
  if Exec.stream(server, :output)?.next() is none { panic("the server didn't start") }
  server
}

fn log_in(name: Str) -> web.Client {
  url = settings.url("URL") else panic("URL isn't set")
  var api = web.Client { site: web.site(url) }
  token = api.post_json<Joined>("/login", json.encode(Login { name })).token
  api.auth = web.bearer_from_secret(copy token, url)
  api
}

fn appoint(facilitator: web.Client, id: Str, depot: Str, name: Str) {
  reply = facilitator.request("/exercises/{id}/depots/{depot}/keeper", web.Request {
    method: "PUT",
    body: :json(json.object().put("name", name).finish()),
  })

  if reply.status != 204 { panic("appointing {name} got {reply.status}") }
}

fn must_keep_just(member: web.Client, id: Str, depot: Str) {
  kept = member.get_json<Summary>("/exercises/{id}").my_depots
  if kept != [depot] { panic("{depot}'s keeper keeps {kept}") }
}

fn main() {
  io.make_folders("data")
  for (name, bytes) in old_data { io.save("data/{name}", bytes) }

  var server = start()
  ann = log_in("ann")
  id = ann.get_json<Listing>("/exercises").exercises[0].id
  for (depot, name) in keepers { appoint(ann, id, depot, name) }
  for (depot, name) in keepers { must_keep_just(log_in(name), id, depot) }

  bo = log_in("bo@north")
  own = bo.post_json<Summary>("/exercises", flood.utf8() else panic("the example is text")).id
  appoint(bo, own, "north", "bo@north")
  must_keep_just(bo, own, "north")

  _ = exec.stop(server, :term, 10s)
}
