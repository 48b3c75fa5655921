// Runs the largest round that the limits allow through the built server: 10 methods, 100 clips of
// different materials, the longest names, and 200 listeners who rate everything at the same time.
import exec
import json
import settings
import tasks
import web
import /src/plan { max_methods }
import /src/sheet { Cue }
import ./support/built {
  cue_sheet, enroll, largest_plan, long_name, open_round, sign_up, start, stop_cleanly, timed,
}

const listeners = 200

// Each method is 5 points ahead of the one before, except on the first clip, where it's 5 behind.
// Every tenth listener can't find the original.
fn score(listener: Int, clip: Str, cue: Cue) -> Int {
  method = cue.method else return if cue.role == :original and listener % 10 != 0 { 100 } else { 5 }
  rank = method[..2].to_int() else panic("a name starts with its number")
  20 + listener % 30 + 5 * if clip == long_name(0) { 9 - rank } else { rank }
}

fn listen(url: Url, engineer: web.Client, id: Str, number: Int) {
  name = "listener{number}"
  listener = sign_up(url, name)
  for trial in cue_sheet(engineer, id, enroll(engineer, id, name)) {
    scores = Map.of(trial.cues, cue => (cue.code, score(number, trial.clip, cue)))
    body = json.object().put("scores", scores).finish()
    _ = listener.request("/listening/{id}/trials/{trial.number}", web.Request {
      method: "PUT",
      body: :json(body),
    })
  }

  _ = listener.get("/listening/{id}")
}

// Someone is enrolled in the last free place, and then gives it up again.
fn enroll_by_mistake(url: Url, engineer: web.Client, id: Str) {
  _ = sign_up(url, "mistake")
  seat = enroll(engineer, id, "mistake")
  timed("removing a listener", () => {
    _ = engineer.request("/rounds/{id}/listeners/{seat}", web.Request { method: "DELETE" })
  })
}

fn check_report(report: json.Node) {
  if report.at("best").text() != long_name(9) { panic("the wrong method is best") }
  if report.at("comparisons").items().count() != 45 { panic("a pair is missing") }
  for pair in report.at("comparisons").items() {
    if pair.at("overall").at("listeners").int() != 180 { panic("the wrong listeners were kept") }
    if pair.at("reverses_on").decode<List<Text>>() != [long_name(0)] {
      panic("the wrong materials are named")
    }
  }
}

fn main() {
  url = settings.url("URL") else panic("URL isn't set")
  var server = start()
  engineer = sign_up(url, "eve")
  id = open_round(engineer, json.encode(largest_plan(max_methods)))

  timed("rating", () => _ = tasks.map_index(listeners - 1, 16, at => listen(url, engineer, id, at)))
  enroll_by_mistake(url, engineer, id)
  listen(url, engineer, id, listeners - 1)
  timed("listing the panel", () => _ = engineer.get("/rounds/{id}/listeners"))
  timed("closing", () => _ = engineer.post("/rounds/{id}/close", :empty))

  // The report is really on the disk.
  _ = exec.stop(server, :kill, 0s)
  server = start()
  report = json.parse(engineer.get("/rounds/{id}/report").body)
  check_report(report.root())

  stop_cleanly(server)
}
