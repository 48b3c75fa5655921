// One engineer stores all that the built server lets them, and another team's round still has to
// go on.
import exec
import json
import settings
import web
import /src/plan { max_methods }
import ./support/built { largest_plan, Made, sign_up, start }

fn open_round(engineer: web.Client, plan: Str) -> Text {
  id = engineer.post_json<Made>("/rounds", plan).id
  _ = engineer.post("/rounds/{id}/open", :empty)
  id
}

// Runs rounds until the server refuses something.
fn hoard(engineer: web.Client, plan: Str) {
  loop {
    id = open_round(engineer, plan)
    _ = engineer.post("/rounds/{id}/close", :empty)
  }
}

fn main() {
  url = settings.url("URL") else panic("URL isn't set")
  server = start([exec.EnvVar { name: "STET_MEMORY", value: "512M" }])
  (eve, mal) = (sign_up(url, "eve"), sign_up(url, "mal"))
  plan = json.encode(largest_plan(max_methods))
  id = open_round(eve, plan)

  hoard(mal, plan) catch e { Console.print("mal was stopped: {e}") }
  _ = eve.post("/rounds/{id}/close", :empty)

  if exec.stop(server, :term, 10s) is not :exited(0) { panic("the server didn't stop cleanly") }
}
