// Helpers for the scenes, which are the tests that run the whole server, on a simulated network,
// disk and clock. Each subject's scenes have a file of their own, such as scoring.tests.
import json
import server/scenarios { Reply, TestClient, anonymous, as_user }
import ./main
import ./sample_plans { audio_plan, sample_plan }
import ./sheet { Cue, CuedTrial }
import ./sounds { chunk, format_chunk, riff, samples_16, tag_chunk, wav_file }

pub fn with_server(scene: fn()) { scenarios.run(main.main, scene) }

pub fn sign_up(name: Str) -> TestClient {
  as_user(name).with_login(anonymous().post("/join", "name={name}&password={name}+password", :form))
}

// Returns the new round's id.
pub fn draft_round(engineer: TestClient, plan: Str = sample_plan) -> Text {
  engineer.post("/rounds", plan).text_at("id")
}

// Returns the same id.
pub fn open_draft(engineer: TestClient, id: Str) -> Text {
  opened = engineer.post("/rounds/{id}/open", "")
  expect opened.status() == 200
  opened.text_at("id")
}

pub fn open_round(engineer: TestClient, plan: Str = sample_plan) -> Text {
  open_draft(engineer, draft_round(engineer, plan))
}

pub fn enroll(engineer: TestClient, id: Str, name: Str) -> Reply {
  engineer.post("/rounds/{id}/listeners", json.object().put("name", name).finish())
}

pub fn new_listener(engineer: TestClient, id: Str, name: Str) -> TestClient {
  listener = sign_up(name)
  expect enroll(engineer, id, name).status() == 201
  listener
}

pub fn listener_id(engineer: TestClient, id: Str, name: Str) -> Text {
  panel = engineer.get("/rounds/{id}/listeners")
  for at in 0..panel.int_at("listeners.size") {
    if panel.text_at("listeners.{at}.name") == name { return panel.text_at("listeners.{at}.id") }
  }

  panic("{name} isn't a listener")
}

pub fn cue_sheet(engineer: TestClient, id: Str, name: Str) -> List<CuedTrial> {
  sheet = engineer.get("/rounds/{id}/listeners/{listener_id(engineer, id, name)}/cues")
  json.try_decode<List<CuedTrial>>(sheet.json_at("trials")) else panic("not a cue sheet")
}

pub fn trial_of(engineer: TestClient, id: Str, name: Str, clip: Str) -> CuedTrial {
  trials = cue_sheet(engineer, id, name)
  trials.first_where(trial => trial.clip == clip) else panic("no such clip")
}

pub fn version_name(cue: Cue) -> Text { cue.method else cue.role.name }

// `ear` is given the names of a clip and a version, and returns a score.
pub fn rate(listener: TestClient, id: Str, trial: CuedTrial, ear: fn(Str, Str) -> Int) -> Reply {
  scores = Map.of(trial.cues, cue => (cue.code, ear(trial.clip, version_name(cue))))
  put_scores(listener, id, trial.number, scores)
}

pub fn put_scores(listener: TestClient, id: Str, number: Int, scores: Map<Text, Int>) -> Reply {
  listener.put("/listening/{id}/trials/{number}", json.object().put("scores", scores).finish())
}

pub const version_names: List<Text> = ["original", "degraded", "vocoder", "wsola"]

// `version` is the name of a control or a method.
pub fn audio_path(id: Str, clip: Str, version: Str) -> Text {
  role = if version is "original" | "degraded" { "{version}" } else { "method&method={version}" }
  "/rounds/{id}/audio?clip={clip}&role={role}"
}

pub fn upload(engineer: TestClient, id: Str, clip: Str, version: Str, file: [u8]) -> Reply {
  engineer.call_with_bytes("PUT", audio_path(id, clip, version), file)
}

// A few samples that no other version has. Snare's versions differ in length, and one has tags.
pub fn sample_file(clip: Str, version: Str) -> List<u8> {
  if clip != "snare" {
    at = u16(version_names.find_where(name => name == version) else panic("no such version"))
    return wav_file(samples_16([20 + at, 30 + at]))
  }

  match version {
    "original" => wav_file(samples_16([1, 2, 3]))
    "degraded" => wav_file(samples_16([4, 5]))
    "vocoder" => wav_file(samples_16([6, 7, 8, 9]))
    else => {
      tag = tag_chunk("wsola")
      riff([format_chunk(), tag, chunk("data", samples_16([10, 11, 12])), tag])
    }
  }
}

// Returns the id of a draft of `audio_plan` that has all eight files. `file_for` is given that id
// and the names of a clip and a version.
pub fn draft_with_files(engineer: TestClient, file_for: fn(Str, Str, Str) -> List<u8>) -> Text {
  id = draft_round(engineer, audio_plan)
  for clip in ["snare", "aria"] {
    for version in version_names {
      expect upload(engineer, id, clip, version, file_for(id, clip, version)).status() == 200
    }
  }

  id
}

pub fn draft_with_audio(engineer: TestClient) -> Text {
  draft_with_files(engineer, (_, clip, version) => sample_file(clip, version))
}

pub fn open_with_audio(engineer: TestClient) -> Text {
  open_draft(engineer, draft_with_audio(engineer))
}

pub fn hear(listener: TestClient, id: Str, number: Int, code: Str) -> Reply {
  listener.get("/listening/{id}/trials/{number}/audio/{code}")
}

// Each file's contents, by its path.
pub type Files = Map<Text, List<u8>>

pub fn files_under(prefix: Str) -> Files {
  scenarios.main_host().edit_disk(disk => {
    var found = Files()
    for path, contents in disk.files {
      if path.starts_with(prefix) { found[path] = contents }
    }

    found
  })
}

pub fn audio_files() -> Files { files_under("data/audio/") }

// Returns the frames of each version in the engineer's list, or 0 if it has no audio.
pub fn frames(engineer: TestClient, id: Str) -> List<Int> {
  listed = engineer.get("/rounds/{id}/audio")
  List.filled_by(listed.int_at("files.size"), at => {
    if listed.json_at("files.{at}.audio") == "null" {
      0
    } else {
      listed.int_at("files.{at}.audio.frames")
    }
  })
}

// Opens the round if it's still a draft, and returns the samples that a new listener hears.
pub fn samples_heard(engineer: TestClient, id: Str, clip: Str, version: Str) -> List<u8> {
  _ = engineer.post("/rounds/{id}/open", "")
  ann = new_listener(engineer, id, "ann")
  for trial in cue_sheet(engineer, id, "ann") {
    for cue in trial.cues {
      if trial.clip != clip or version_name(cue) != version { continue }
      return copy hear(ann, id, trial.number, cue.code).bytes()[44..]
    }
  }

  panic("no such version")
}

// Returns the status and the code of a refusal, which has to have a message too.
pub fn refusal_of(reply: Reply) -> (Int, Text) {
  expect not reply.text_at("message").is_empty()
  (reply.status(), reply.text_at("error"))
}
