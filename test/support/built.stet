// Helpers for the scripts that run the built server.
import codec
import exec
import json { Json }
import settings
import web
import /src/plan { Clip, max_clips, Name, Plan }
import /src/sheet { CuedTrial }

data Login is Json { name: Text, password: Text }
data Joined is Json { token: Text }
data Made is Json { id: Text }
data RoundList is Json { rounds: List<Made> }
data CueSheet is Json { trials: List<CuedTrial> }

// Starts the server, and waits until it says that it's ready. `memory` is a limit such as "128M".
pub fn start(memory: Setting? = none, folder: Setting? = none) -> exec.Child {
  var variables = List<exec.EnvVar>()
  if memory is some(value) { variables.push(exec.EnvVar { name: "STET_MEMORY", value }) }
  if folder is some(value) { variables.push(exec.EnvVar { name: "DATA", value }) }
  program = settings.program("PROGRAM") else panic("PROGRAM isn't set")
  options = exec.Start {
    output: :pipe,
    error: :inherit,
    settings: variables,
    overrides: exec.any_environment(),
  }

  :started(server) = exec.start(program, options) else panic("the server didn't start")
  if Exec.stream(server, :output)?.next() is none { panic("the server didn't start") }
  server
}

pub fn stop_cleanly(take server: exec.Child, limit: Duration = 10s) {
  if exec.stop(server, :term, limit) is not :exited(0) { panic("the server didn't stop cleanly") }
}

pub fn sign_up(url: Url, name: Str) -> web.Client { sign_in(url, "/join", name) }
pub fn log_in(url: Url, name: Str) -> web.Client { sign_in(url, "/login", name) }

fn sign_in(url: Url, path: Url, name: Str) -> web.Client {
  guest = web.Client { site: web.site(url) }
  joined = guest.post_json<Joined>(path, json.encode(Login { name, password: "a long password" }))
  web.Client { site: web.site(url), auth: web.bearer_from_secret(joined.token, url) }
}

pub fn new_key() -> Text { codec.hex(Random.bytes(16)) }

// Fails unless it's accepted. With `has_key`, it's sent under a new idempotency key.
fn post(client: web.Client, path: Url, body: web.Body, has_key: Bool) -> web.Response {
  key = new_key()
  headers: List<(Str, Str)> = if has_key { [("idempotency-key", key)] } else { [] }
  client.request(path, web.Request { method: "POST", headers, body })
}

pub fn id_in(response: web.Response) -> Text { response.parse_json<Made>().id }

// This and `open_round` return the new round's id.
pub fn draft_round(engineer: web.Client, plan: Str, has_key: Bool = false) -> Text {
  id_in(post(engineer, "/rounds", :json(plan), has_key))
}

pub fn open_round(engineer: web.Client, plan: Str, has_keys: Bool = false) -> Text {
  id = draft_round(engineer, plan, has_keys)
  _ = post(engineer, "/rounds/{id}/open", :empty, has_keys)
  id
}

// Returns the listener's id.
pub fn enroll(engineer: web.Client, id: Str, name: Str, has_key: Bool = false) -> Text {
  body = json.object().put("name", name).finish()
  id_in(post(engineer, "/rounds/{id}/listeners", :json(body), has_key))
}

pub fn cue_sheet(engineer: web.Client, id: Str, listener_id: Str) -> List<CuedTrial> {
  engineer.get_json<CueSheet>("/rounds/{id}/listeners/{listener_id}/cues").trials
}

// `path` is that of an engineer's or a listener's list of rounds.
pub fn round_ids(client: web.Client, path: Url) -> List<Text> {
  client.get_json<RoundList>(path).rounds.map(round => round.id)
}

pub fn long_name(number: Int) -> Name { number.zero_pad(2) + "🥁".repeat(78) }

// It has the most clips, each of a different material, and the longest names.
pub fn largest_plan(methods: Size) -> Plan {
  Plan {
    title: long_name(0),
    methods: List.filled_by(methods, at => long_name(at)),
    clips: List.filled_by(max_clips, at => Clip { name: long_name(at), material: long_name(at) }),
  }
}

// Returns a refusal's status and code.
pub fn refusal_of(sent: web.SendResult) -> (Int, Text) {
  :response(response) = sent else panic("there's no response: {sent}")
  if response.ok() { panic("a request wasn't refused") }
  (response.status, response.json().at("error").text())
}

pub fn timed<E>(what: Str, step: fn() fails E) fails E {
  began = Clock.monotonic()
  step()
  Console.print("{what} took {(Clock.monotonic() - began).ms()} ms")
}
