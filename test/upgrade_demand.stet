// Opens data that was saved before the debrief had `demand`, when the fullest shelf was blamed
// first. In before-demand/, Ann has played one month of two exercises with the `crossroads` sample.
// "Finished" ends there, and "Under way" has a second month with the same need.
import exec
import io
import json { Json }
import settings
import web

data Joined is Json { token: Text }
data Summary is Json { id: Text, title: Text }
data Listing is Json { exercises: List<Summary> }

const old_data = embed "before-demand/"

// Starts the server, and waits until it says that it's ready.
fn start() -> exec.Child {
  program = settings.program("PROGRAM") else panic("PROGRAM isn't set")
  options = exec.Start { output: :pipe, error: :inherit, overrides: exec.any_environment() }
  :started(server) = exec.start(program, options) else panic("the server didn't start")
  if Exec.stream(server, :output)?.next() is none { panic("the server didn't start") }
  server
}

// Returns water's demand, and then the shelves that each month blames.
fn summarize_debrief(api: web.Client, id: Str) -> List<Text> {
  debrief = json.parse(api.get_json<json.RawJson>("/exercises/{id}/debrief").text())
  water = debrief.at("demand").at("water")
  var lines: List<Text> = [
    "{water.at("needed").int()} needed, {water.at("underbought").int()} underbought",
  ]
  for month in debrief.at("months").items() {
    causes = month.at("shortages").item(0).at("gaps").item(0).at("causes").items()
    lines.push(
      causes.map(it => "{it.at("place").at("depot").text()} {it.at("quantity").int()}").join(", ")
    )
  }

  lines
}

fn must_equal(found: [Text], expected: [Text]) {
  if found != expected { panic("the debrief has {found}, and not {expected}") }
}

fn main() {
  io.make_folders("data")
  for (name, bytes) in old_data { io.save("data/{name}", bytes) }

  url = settings.url("URL") else panic("URL isn't set")
  var api = web.Client { site: web.site(url) }, server = start()
  token = api.post_json<Joined>("/login", `{"name":"ann","password":"a long password"}`).token
  api.auth = web.bearer_from_secret(copy token, url)
  ids = Map.of(api.get_json<Listing>("/exercises").exercises, it => (it.title, it.id))

  as_saved = "island 40, ridge 25"
  must_equal(summarize_debrief(api, ids["Finished"]), ["65 needed, 0 underbought", as_saved])

  _ = api.post_json<Summary>("/exercises/{ids["Under way"]}/months/2/resolve", `{}`)
  must_equal(summarize_debrief(api, ids["Under way"]), [
    "130 needed, 30 underbought",
    as_saved,
    "hill 20, port 10, ridge 30, island 5",
  ])

  _ = exec.stop(server, :term, 10s)
}
