// Starts the built server on data that it wrote when every listener still weighed the same. This
// isn't a scene, since those don't hash passwords as the built server does.
//
// Eve has two rounds with the same scores, and closed only the first. In each, nine listeners rated
// ten clips with leads of 8 to 16, and a tenth rated one with a lead of -100. It's also from before
// rounds had audio, and before a listener could be removed.
import io
import json
import settings
import web
import ./support/built {
  enroll, log_in, open_round, refusal_of, round_ids, sign_up, start, stop_cleanly,
}

const old_data = embed "data_before_weights/"

fn check_report(engineer: web.Client, id: Str, best: Str, overall: Str) {
  report = json.parse(engineer.get("/rounds/{id}/report").body)
  found = (report.at("best").json(), report.at("comparisons").item(0).at("overall").json())
  if found.0 != best or found.1 != overall { panic("the report says {found}") }
}

// A listener has nothing to hear, and can give their first trial's scores again.
fn check_listening(url: Url, engineer: web.Client, id: Str) {
  panel = json.parse(engineer.get("/rounds/{id}/listeners").body)
  listener = log_in(url, panel.at("listeners").item(0).at("name").text())
  sheet = json.parse(listener.get("/listening/{id}").body)
  if sheet.at("has_audio").bool() { panic("an old round has audio") }
  if refusal_of(listener.send("/listening/{id}/trials/1/audio/reference", web.Request {}))
      != (404, "no_audio") {
    panic("an old round's reference isn't refused")
  }

  trial = sheet.at("trials").item(0)
  (codes, given) = (trial.at("codes").decode<List<Text>>(), trial.at("scores").decode<List<Int>>())
  scores = Map.of_pairs(List.filled_by(codes.size, at => (codes[at], given[at])))
  body = json.object().put("scores", scores).finish()
  _ = listener.request("/listening/{id}/trials/1", web.Request { method: "PUT", body: :json(body) })
}

// Bob is removed from the old round, and stays in a new one.
fn check_removal(url: Url, engineer: web.Client, id: Str) {
  bob = sign_up(url, "bob")
  plan = json.parse(engineer.get("/rounds/{id}").body).at("plan").json()
  second = open_round(engineer, plan)
  seat = enroll(engineer, id, "bob")
  _ = enroll(engineer, second, "bob")
  sheet = bob.get("/listening/{second}").body

  removal = web.Request { method: "DELETE" }
  if engineer.request("/rounds/{id}/listeners/{seat}", removal).status != 204 {
    panic("bob wasn't removed")
  }

  if round_ids(bob, "/listening") != [second] { panic("bob is in the wrong rounds") }

  if bob.get("/listening/{second}").body != sheet { panic("bob's other trials have changed") }
  codes = json.parse(sheet).at("trials").item(0).at("codes").decode<List<Text>>()
  body = json.object().put("scores", Map.of(codes, code => (code, 50))).finish()
  _ = bob.request("/listening/{second}/trials/1", web.Request { method: "PUT", body: :json(body) })

  // The old listeners have all rated something, so they stay.
  for listener in json.parse(engineer.get("/rounds/{id}/listeners").body).at("listeners").items() {
    sent = engineer.send("/rounds/{id}/listeners/{listener.at("id").text()}", removal)
    if refusal_of(sent) != (409, "listener_has_rated") { panic("an old listener isn't kept") }
  }
}

fn main() {
  url = settings.url("URL") else panic("URL isn't set")
  io.make_folders("data")
  for (name, contents) in old_data { io.save("data/{name}", contents) }
  server = start()
  eve = log_in(url, "eve")
  [closed, open] = round_ids(eve, "/rounds") else panic("a round is missing")
  check_listening(url, eve, open)
  check_removal(url, eve, open)
  _ = eve.post("/rounds/{open}/close", :empty)

  check_report(
    eve,
    closed,
    "null",
    `{"listeners":10,"mean":0.80,"range":{"low":-24.61,"high":26.21},"verdict":"undecided"}`,
  )
  check_report(
    eve,
    open,
    `"A"`,
    `{"listeners":10,"mean":10.77,"range":{"low":7.21,"high":14.33},"verdict":"first_better"}`,
  )

  stop_cleanly(server)
}
