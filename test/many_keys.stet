// Sends the built server an idempotency key with every write. One account's keys can't fill the
// server, and ordinary use isn't refused.
import json { Json }
import settings
import tasks
import web
import /src/plan { max_methods }
import /src/sheet { BlindTrial }
import ./support/built {
  enroll, id_in, largest_plan, new_key, open_round, round_ids, sign_up, start, stop_cleanly, timed,
}

fn write(client: web.Client, method: Str, path: Url, key: Str?, body: Str = "") -> web.Response {
  headers: List<(Str, Str)> = if key is some(text) { [("idempotency-key", text)] } else { [] }
  sent = client.send(path, web.Request {
    method,
    headers,
    body: if body.is_empty() { :empty } else { :json(body) },
  })

  :response(response) = sent else panic("there's no response: {sent}")
  response
}

// Makes a write with a new key, which has to be accepted.
fn must_write(client: web.Client, method: Str, path: Url, body: Str = "") -> web.Response {
  response = write(client, method, path, new_key(), body)
  if not response.ok() { panic("{method} {path} got {response.status}") }
  response
}

// Makes a write with a new key, and returns none if the account has too many.
fn try_write(client: web.Client, method: Str, path: Url, body: Str = "") -> web.Response? {
  response = write(client, method, path, new_key(), body)
  if response.status == 429 { return none }
  if not response.ok() { panic("{method} {path} got {response.status}") }
  response
}

// Mal has to be stopped at just the limit that README.md gives, and can still retry a write.
fn churn_drafts(mal: web.Client, plan: Str) {
  id = id_in(write(mal, "POST", "/rounds", "first", plan))
  replaced = tasks.map_index(5_000, 4, _ => {
    if try_write(mal, "PUT", "/rounds/{id}", plan) is none { 0 } else { 1 }
  })

  made_and_deleted = tasks.map_index(5_000, 4, _ => {
    made = try_write(mal, "POST", "/rounds", plan) else return 0
    if try_write(mal, "DELETE", "/rounds/{id_in(made)}") is none { 1 } else { 2 }
  })

  accepted = 1 + replaced.sum() + made_and_deleted.sum()
  if accepted != 10_000 { panic("{accepted} keys were accepted") }
  if id_in(write(mal, "POST", "/rounds", "first", plan)) != id { panic("a retry wasn't known") }
}

// Runs rounds until one of the account's own limits stops him.
fn hoard(mal: web.Client, plan: Str, has_keys: Bool) {
  loop {
    var response = write(mal, "POST", "/rounds", if has_keys { new_key() } else { none }, plan)
    if response.ok() {
      id = id_in(response)
      for step in ["open", "close"] {
        response =
          write(mal, "POST", "/rounds/{id}/{step}", if has_keys { new_key() } else { none })
        if not response.ok() { break }
      }
    }

    if response.status == 409 or (has_keys and response.status == 429) { return }
    if not response.ok() { panic("mal was stopped by {response.status}") }
  }
}

fn finish_round(url: Url, eve: web.Client, id: Str, plan: Str, newcomer: Str) {
  _ = enroll(eve, id, "bob", has_key: true)
  _ = must_write(eve, "POST", "/rounds/{id}/close")
  _ = eve.get("/rounds/{id}/report")
  _ = open_round(eve, plan, has_keys: true)
  _ = sign_up(url, newcomer)
}

data Sheet is Json { trials: List<BlindTrial> }

fn run_largest_round(url: Url, eve: web.Client, plan: Str) {
  id = open_round(eve, plan, has_keys: true)
  listeners = tasks.map_index(200, 4, at => {
    listener = sign_up(url, "listener{at}")
    _ = enroll(eve, id, "listener{at}", has_key: true)
    listener
  })

  for score in 0..3 {
    for trial in listeners[0].get_json<Sheet>("/listening/{id}").trials {
      body = json.object().put("scores", Map.of(trial.codes, code => (code, score))).finish()
      _ = must_write(listeners[0], "PUT", "/listening/{id}/trials/{trial.number}", body)
    }
  }

  _ = must_write(eve, "POST", "/rounds/{id}/close")
}

// The reply has to be the first one, and there's no new round.
fn check_retry(eve: web.Client, plan: Str, first: web.Response) {
  before = round_ids(eve, "/rounds")
  again = write(eve, "POST", "/rounds", "retried", plan)
  if again.status != 201 or again.body != first.body { panic("a retry got {again.status}") }
  if round_ids(eve, "/rounds") != before { panic("a retry made another round") }
}

fn main() {
  url = settings.url("URL") else panic("URL isn't set")
  var server = start(memory: "384M")
  (eve, mal, _) = (sign_up(url, "eve"), sign_up(url, "mal"), sign_up(url, "bob"))
  plan = json.encode(largest_plan(max_methods))
  rounds = List.filled_by(2, _ => open_round(eve, plan, has_keys: true))

  timed("mal's drafts", () => churn_drafts(mal, plan))
  for has_keys in [true, false] { hoard(mal, plan, has_keys) }
  finish_round(url, eve, rounds[0], plan, "cy")
  timed("the largest round", () => run_largest_round(url, eve, plan))
  first = write(eve, "POST", "/rounds", "retried", plan)
  check_retry(eve, plan, first)

  stop_cleanly(server, 30s)
  server = start(memory: "384M")
  finish_round(url, eve, rounds[1], plan, "dee")
  check_retry(eve, plan, first)

  stop_cleanly(server, 30s)
}
