// What the scripts in this folder share. Each tries the built server on real sockets and files. It
// runs in an empty folder, with the program's path in PROGRAM, a free port in PORT, and its address
// in URL.
import exec
import io
import json { Json }
import settings
import web

data Login is Json { name: Text, password: Text = "a long password" }
data Joined is Json { token: Text }

pub data Summary is Json { id: Text, title: Text, my_depots: List<Text>, month: Int? }
data Listing is Json { exercises: List<Summary> }

const flood: [u8] = embed "../examples/flood.json"

// Starts the server, and waits until it says that it's ready.
pub fn start() -> exec.Child {
  program = settings.program("PROGRAM") else panic("PROGRAM isn't set")
  options = exec.Start { output: :pipe, error: :inherit, overrides: exec.any_environment() }
  :started(server) = exec.start(program, options) else panic("the server didn't start")
  if Exec.stream(server, :output)?.next() is none { panic("the server didn't start") }
  server
}

// Starts the server on a copy of the files that an earlier build saved.
pub fn start_on(saved: [(Str, [u8])]) -> exec.Child {
  io.make_folders("data")
  for (name, bytes) in saved { io.save("data/{name}", bytes) }
  start()
}

pub fn join(name: Str) -> web.Client { sign_in("/join", name) }

pub fn log_in(name: Str) -> web.Client { sign_in("/login", name) }

fn sign_in(route: Url, name: Str) -> web.Client {
  url = settings.url("URL") else panic("URL isn't set")
  var api = web.Client { site: web.site(url) }
  token = api.post_json<Joined>(route, json.encode(Login { name })).token
  api.auth = web.bearer_from_secret(copy token, url)
  api
}

// Fails unless the reply is a success.
pub fn send(api: web.Client, method: Str, path: Url, body: Str) -> web.Response {
  api.request(path, web.Request { method, body: :json(body) })
}

// Returns the new exercise's path.
pub fn create(facilitator: web.Client, body: Str) -> Url {
  "/exercises/{facilitator.post_json<Summary>("/exercises", body).id}"
}

pub fn create_flood(facilitator: web.Client) -> Url {
  create(facilitator, flood.utf8() else panic("the example is text"))
}

// Returns the path of the member's exercise that has this title.
pub fn find_exercise(member: web.Client, title: Str) -> Url {
  listed = member.get_json<Listing>("/exercises").exercises
  found = listed.first_where(it => it.title == title) else panic("{title} isn't listed")
  "/exercises/{found.id}"
}

pub fn appoint(facilitator: web.Client, exercise: Url, depot: Str, name: Str) {
  body = json.object().put("name", name).finish()
  status = send(facilitator, "PUT", "{exercise}/depots/{depot}/keeper", body).status
  if status != 204 { panic("appointing {name} got {status}") }
}

pub fn resolve(facilitator: web.Client, exercise: Url, month: Int) -> Summary {
  facilitator.post_json<Summary>("{exercise}/months/{month}/resolve", `{}`)
}
