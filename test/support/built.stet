// Helpers for the scripts that run the built server.
import exec
import json { Json }
import settings
import web
import /src/plan { Clip, max_clips, Name, Plan }

data Login is Json { name: Text, password: Text }
data Joined is Json { token: Text }
pub data Made is Json { id: Text }

// Starts the server, and waits until it says that it's ready.
pub fn start(variables: List<exec.EnvVar> = []) -> exec.Child {
  program = settings.program("PROGRAM") else panic("PROGRAM isn't set")
  options = exec.Start {
    output: :pipe,
    error: :inherit,
    settings: variables,
    overrides: exec.any_environment(),
  }

  :started(server) = exec.start(program, options) else panic("the server didn't start")
  if Exec.stream(server, :output)?.next() is none { panic("the server didn't start") }
  server
}

pub fn sign_up(url: Url, name: Str) -> web.Client { sign_in(url, "/join", name) }
pub fn log_in(url: Url, name: Str) -> web.Client { sign_in(url, "/login", name) }

fn sign_in(url: Url, path: Url, name: Str) -> web.Client {
  guest = web.Client { site: web.site(url) }
  joined = guest.post_json<Joined>(path, json.encode(Login { name, password: "a long password" }))
  web.Client { site: web.site(url), auth: web.bearer_from_secret(joined.token, url) }
}

pub fn long_name(number: Int) -> Name { number.zero_pad(2) + "🥁".repeat(78) }

// It has the most clips, each of a different material, and the longest names.
pub fn largest_plan(methods: Size) -> Plan {
  Plan {
    title: long_name(0),
    methods: List.filled_by(methods, at => long_name(at)),
    clips: List.filled_by(max_clips, at => Clip { name: long_name(at), material: long_name(at) }),
  }
}

// Returns a refusal's status and code.
pub fn refusal_of(sent: web.SendResult) -> (Int, Text) {
  :response(response) = sent else panic("there's no response: {sent}")
  if response.ok() { panic("a request wasn't refused") }
  (response.status, response.json().at("error").text())
}

pub fn timed<E>(what: Str, step: fn() fails E) fails E {
  began = Clock.monotonic()
  step()
  Console.print("{what} took {(Clock.monotonic() - began).ms()} ms")
}
