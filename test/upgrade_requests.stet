// Opens data that was saved before requests stayed open. In before-requests/, Ann keeps hub and
// town in two exercises with the `hub_json` sample. In month 1 town asked for 50 and needed 5, and
// it has saved a request for 20 in month 2. In "On the road", hub also sent it 30, which are due in
// month 2.
import exec
import json
import web
import ./built

const saved = embed "before-requests/"

fn must_show(api: web.Client, path: Url, expected: Str) {
  body = api.get_json<json.RawJson>(path)
  if not body.text().contains(expected) { panic("{body.text()} doesn't have {expected}") }
}

const only_the_new_request =
  `{"requests":[{"id":"town-2-1","from":"town","to":"hub","item":"water","month":2,"quantity":20,`
    + `"owed":20,"on_the_way":0,"received":0,"spoiled":0,"declined":0,"withdrawn":0}],"next":null}`

fn main() {
  server = built.start_on(saved)
  ann = built.log_in("ann")
  for title in ["Asked", "On the road"] {
    exercise = built.find_exercise(ann, title)
    hub: Url = "{exercise}/depots/hub"
    without_id = `"requests":[{"from":"town","item":"water","quantity":50}]`
    must_show(ann, hub, without_id)
    must_show(ann, "{hub}/reports/1", without_id)
    must_show(ann, "{hub}/requests", `{"requests":[],"next":null}`)
    _ = built.send(
      ann,
      "PUT",
      "{hub}/orders/2",
      `{"send":[{"to":"town","item":"water","quantity":50}]}`,
    )
    _ = built.send(
      ann,
      "PUT",
      "{exercise}/script/2",
      `{"needs":[{"depot":"town","supply":"water","quantity":40}]}`,
    )
    _ = built.resolve(ann, exercise, 2)
    must_show(ann, "{hub}/requests", only_the_new_request)

    // Month 1's gap has no `asked`, and month 2's doesn't count month 1's request.
    must_show(ann, "{exercise}/debrief", `"never_bought":0}]}]},{"month":2,`)
    must_show(ann, "{exercise}/debrief", `"never_bought":0,"asked":{}}]}]}],"next":null`)
  }

  must_show(
    ann,
    "{built.find_exercise(ann, "On the road")}/depots/town/reports/2",
    `{"from":"hub","item":"water","quantity":10,"good_through":12}`,
  )

  _ = exec.stop(server, :term, 10s)
}
