// Helpers for the tests that run the whole server, on a simulated network, disk and clock.
import json
import server/scenarios { Reply, TestClient, anonymous, as_user }
import ./sheet { Cue, CuedTrial }

pub fn sign_up(name: Str) -> TestClient {
  as_user(name).with_login(anonymous().post("/join", "name={name}&password={name}+password", :form))
}

pub const sample_plan = """
  \{"title": "Stretch", "methods": ["vocoder", "wsola"], "clips": [
    \{"name": "cello", "material": "strings"},
    \{"name": "aria", "material": "voice"},
    \{"name": "snare", "material": "drums"}]}
  """

// Returns the new round's id.
pub fn draft_round(engineer: TestClient, plan: Str = sample_plan) -> Text {
  engineer.post("/rounds", plan).text_at("id")
}

pub fn open_round(engineer: TestClient, plan: Str = sample_plan) -> Text {
  engineer.post("/rounds/{draft_round(engineer, plan)}/open", "").text_at("id")
}

pub fn enroll(engineer: TestClient, id: Str, name: Str) -> Reply {
  engineer.post("/rounds/{id}/listeners", json.object().put("name", name).finish())
}

pub fn new_listener(engineer: TestClient, id: Str, name: Str) -> TestClient {
  listener = sign_up(name)
  expect enroll(engineer, id, name).status() == 201
  listener
}

pub fn cue_sheet(engineer: TestClient, id: Str, name: Str) -> List<CuedTrial> {
  panel = engineer.get("/rounds/{id}/listeners")
  for at in 0..panel.int_at("listeners.size") {
    if panel.text_at("listeners.{at}.name") != name { continue }
    sheet = engineer.get("/rounds/{id}/listeners/{panel.text_at("listeners.{at}.id")}/cues")
    return json.try_decode<List<CuedTrial>>(sheet.json_at("trials")) else panic("not a cue sheet")
  }

  panic("{name} isn't a listener")
}

pub fn version_name(cue: Cue) -> Text { cue.method else cue.role.name }

// `ear` is given the names of a clip and a version, and returns a score.
pub fn rate(listener: TestClient, id: Str, trial: CuedTrial, ear: fn(Str, Str) -> Int) -> Reply {
  scores = Map.of(trial.cues, cue => (cue.code, ear(trial.clip, version_name(cue))))
  put_scores(listener, id, trial.number, scores)
}

pub fn put_scores(listener: TestClient, id: Str, number: Int, scores: Map<Text, Int>) -> Reply {
  listener.put("/listening/{id}/trials/{number}", json.object().put("scores", scores).finish())
}
