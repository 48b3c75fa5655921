// One engineer stores all that the built server lets them, and another team's round still has to
// go on. That's tried for each thing that takes up room: plans, reports and trials.
import json
import settings
import web
import /src/plan { max_methods }
import ./support/built { enroll, largest_plan, open_round, sign_up, start, stop_cleanly }

// Runs rounds until the server refuses something.
fn hoard(engineer: web.Client, plan: Str, listeners: [Text]) {
  loop {
    id = open_round(engineer, plan)
    for name in listeners { _ = enroll(engineer, id, name) }
    _ = engineer.post("/rounds/{id}/close", :empty)
  }
}

fn try_to_fill(url: Url, what: Literal, methods: Size, listeners: Size) {
  server = start(memory: "384M", folder: "data-{what}")
  (eve, mal) = (sign_up(url, "eve"), sign_up(url, "mal"))
  names = List.filled_by(listeners, at => "listener{at}")
  for name in names { _ = sign_up(url, name) }
  plan = json.encode(largest_plan(max_methods))
  id = open_round(eve, plan)

  hoard(mal, json.encode(largest_plan(methods)), names) catch e {
    Console.print("mal was stopped from adding {what}: {e}")
  }

  _ = enroll(eve, id, "mal")
  _ = eve.post("/rounds/{id}/close", :empty)
  _ = open_round(eve, plan)

  stop_cleanly(server)
}

fn main() {
  url = settings.url("URL") else panic("URL isn't set")
  try_to_fill(url, "trials", methods: 2, listeners: 40)
  try_to_fill(url, "plans", methods: 3, listeners: 0)
  try_to_fill(url, "reports", methods: max_methods, listeners: 0)
}
