// Opens data that was saved before requests stayed open. In before-requests/, Ann keeps hub and
// town in two exercises with the `hub_json` sample. In month 1 town asked for 50 and needed 5, and
// it has saved a request for 20 in month 2. In "On the road", hub also sent it 30, which are due in
// month 2.
import exec
import io
import json { Json }
import settings
import web

data Joined is Json { token: Text }
data Summary is Json { id: Text, title: Text }
data Listing is Json { exercises: List<Summary> }

const old_data = embed "before-requests/"

// Starts the server, and waits until it says that it's ready.
fn start() -> exec.Child {
  program = settings.program("PROGRAM") else panic("PROGRAM isn't set")
  options = exec.Start { output: :pipe, error: :inherit, overrides: exec.any_environment() }
  :started(server) = exec.start(program, options) else panic("the server didn't start")
  if Exec.stream(server, :output)?.next() is none { panic("the server didn't start") }
  server
}

fn must_show(api: web.Client, path: Url, expected: Str) {
  body = api.get_json<json.RawJson>(path)
  if not body.text().contains(expected) { panic("{body.text()} doesn't have {expected}") }
}

fn put(api: web.Client, path: Url, body: Str) {
  _ = api.request(path, web.Request { method: "PUT", body: :json(body) })
}

const only_the_new_request =
  `{"requests":[{"id":"town-2-1","from":"town","to":"hub","item":"water","month":2,"quantity":20,`
    + `"owed":20,"on_the_way":0,"received":0,"spoiled":0,"declined":0,"withdrawn":0}],"next":null}`

fn main() {
  io.make_folders("data")
  for (name, bytes) in old_data { io.save("data/{name}", bytes) }

  url = settings.url("URL") else panic("URL isn't set")
  var api = web.Client { site: web.site(url) }, server = start()
  token = api.post_json<Joined>("/login", `{"name":"ann","password":"a long password"}`).token
  api.auth = web.bearer_from_secret(copy token, url)
  ids = Map.of(api.get_json<Listing>("/exercises").exercises, it => (it.title, it.id))

  for title in ["Asked", "On the road"] {
    exercise: Url = "/exercises/{ids[title]}"
    hub: Url = "{exercise}/depots/hub"
    without_id = `"requests":[{"from":"town","item":"water","quantity":50}]`
    must_show(api, hub, without_id)
    must_show(api, "{hub}/reports/1", without_id)
    must_show(api, "{hub}/requests", `{"requests":[],"next":null}`)
    put(api, "{hub}/orders/2", `{"send":[{"to":"town","item":"water","quantity":50}]}`)
    put(api, "{exercise}/script/2", `{"needs":[{"depot":"town","supply":"water","quantity":40}]}`)
    _ = api.post_json<Summary>("{exercise}/months/2/resolve", `{}`)
    must_show(api, "{hub}/requests", only_the_new_request)

    // Month 1's gap has no `asked`, and month 2's doesn't count month 1's request.
    must_show(api, "{exercise}/debrief", `"never_bought":0}]}]},{"month":2,`)
    must_show(api, "{exercise}/debrief", `"never_bought":0,"asked":{}}]}]}],"next":null`)
  }

  must_show(
    api,
    "/exercises/{ids["On the road"]}/depots/town/reports/2",
    `{"from":"hub","item":"water","quantity":10,"good_through":12}`,
  )

  _ = exec.stop(server, :term, 10s)
}
