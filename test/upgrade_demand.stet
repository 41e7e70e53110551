// Opens data that was saved before the debrief had `demand`, when the fullest shelf was blamed
// first. In before-demand/, Ann has played one month of two exercises with the `crossroads` sample.
// "Finished" ends there, and "Under way" has a second month with the same need.
import exec
import json
import web
import ./built

const saved = embed "before-demand/"

// Returns water's demand, and then the shelves that each month blames.
fn summarize_debrief(api: web.Client, exercise: Url) -> List<Text> {
  debrief = json.parse(api.get_json<json.RawJson>("{exercise}/debrief").text())
  water = debrief.at("demand").at("water")
  var lines: List<Text> = [
    "{water.at("needed").int()} needed, {water.at("underbought").int()} underbought",
  ]
  for month in debrief.at("months").items() {
    causes = month.at("shortages").item(0).at("gaps").item(0).at("causes").items()
    lines.push(
      causes.map(it => "{it.at("place").at("depot").text()} {it.at("quantity").int()}").join(", ")
    )
  }

  lines
}

fn must_equal(found: [Text], expected: [Text]) {
  if found != expected { panic("the debrief has {found}, and not {expected}") }
}

fn main() {
  server = built.start_on(saved)
  ann = built.log_in("ann")
  finished = built.find_exercise(ann, "Finished")
  as_saved = "island 40, ridge 25"
  must_equal(summarize_debrief(ann, finished), ["65 needed, 0 underbought", as_saved])

  under_way = built.find_exercise(ann, "Under way")
  _ = built.resolve(ann, under_way, 2)
  must_equal(summarize_debrief(ann, under_way), [
    "130 needed, 30 underbought",
    as_saved,
    "hill 20, port 10, ridge 30, island 5",
  ])

  _ = exec.stop(server, :term, 10s)
}
