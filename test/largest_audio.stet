// Runs the largest file, and the round with the most files, through the built server. It has less
// memory than the files that it's sent and asked for at once. slow/audio_quota.stet fills the 4
// GiB.
import exec
import json { Json }
import settings
import tasks
import web
import /src/plan { max_clips, max_methods, Plan }
import /src/sheet { CuedTrial }
import ./support/built { largest_plan, long_name, Made, refusal_of, sign_up, start, timed }
import ./support/wav_files { frames_saved, upload, upload_url, wav_of }

const most_frames = 24_999_978

data CueSheet is Json { trials: List<CuedTrial> }

// Opens the round, and returns Ann's cue sheet.
fn open_for_ann(engineer: web.Client, id: Str) -> List<CuedTrial> {
  timed("opening", () => _ = engineer.post("/rounds/{id}/open", :empty))
  seat = engineer.post_json<Made>("/rounds/{id}/listeners", `{"name": "ann"}`)
  engineer.get_json<CueSheet>("/rounds/{id}/listeners/{seat.id}/cues").trials
}

fn check_heard(listener: web.Client, id: Str, number: Int, code: Str, expected: [u8]) {
  request = web.Request { max_body: 50_000_000 }
  if listener.request("/listening/{id}/trials/{number}/audio/{code}", request).body != expected {
    panic("a code plays the wrong file")
  }
}

// This doesn't say how long the file is, so the server only finds out as it reads.
fn upload_unsized(engineer: web.Client, url: Url, file: [u8]) -> web.SendResult {
  engineer.upload(url, web.Request { method: "PUT" }, none, at => {
    piece = copy file[at..].first_items(65_536)
    at += piece.size
    if piece.is_empty() { none } else { piece }
  })
}

fn try_largest_file(eve: web.Client, ann: web.Client) {
  plan = `{"title": "a", "methods": ["b", "c"], "clips": [{"name": "d", "material": "e"}]}`
  id = eve.post_json<Made>("/rounds", plan).id
  largest = wav_of(most_frames, 1)
  timed("uploading the largest file three times at once", () => {
    saved = tasks.map_index(3, _ => frames_saved(upload(eve, id, "d", "original", largest)))
    if largest.size != 50_000_000 or saved != [most_frames; 3] { panic("frames were lost") }
  })

  (too_large, url) = (wav_of(most_frames + 1, 2), upload_url(id, "d", "original"))
  refusals = [
    upload(eve, id, "d", "original", too_large),
    upload_unsized(eve, url, too_large),
    upload_unsized(eve, url, List.filled(too_large.size, u8(0))),
  ]
  for sent in refusals {
    if refusal_of(sent).0 != 413 { panic("a file that's too large didn't get 413") }
  }

  for version in ["degraded", "b", "c"] {
    _ = frames_saved(upload(eve, id, "d", version, wav_of(1, 3)))
  }

  var padded = wav_of(most_frames, 0)
  padded[44] = 3
  padded[45] = 3
  cues = open_for_ann(eve, id)[0].cues
  timed("hearing four of them at once", () => {
    _ = tasks.map_index(4, at => {
      check_heard(
        ann,
        id,
        1,
        cues[at].code,
        if cues[at].role == :original { largest[..] } else { padded[..] },
      )
    })
  })
}

// Every clip has a length of its own, and every version a sample of its own.
fn try_most_files(eve: web.Client, ann: web.Client) {
  plan = largest_plan(max_methods)
  id = eve.post_json<Made>("/rounds", json.encode(plan)).id
  versions: List<Text> = ["original", "degraded"] + plan.methods.map(name => name)
  timed("uploading 1,200 files", () => {
    _ = tasks.map_index(max_clips * versions.size, 8, at => {
      (clip, version) = (at / versions.size, at % versions.size)
      frames_saved(
        upload(eve, id, long_name(clip), versions[version], wav_of(clip + 1, u8(version)))
      )
    })
  })

  reversed =
    json.encode(Plan { ..plan, methods: plan.methods.reversed(), clips: plan.clips.reversed() })
  timed("reversing the plan", () => {
    _ = eve.request("/rounds/{id}", web.Request { method: "PUT", body: :json(reversed) })
  })

  timed("listing the files", () => _ = eve.get("/rounds/{id}/audio"))

  for trial in open_for_ann(eve, id) {
    clip = trial.clip[..2].to_int() else panic("a name starts with its number")
    for cue in trial.cues {
      version = versions.find(cue.method else cue.role.name) else panic("no such version")
      check_heard(ann, id, trial.number, cue.code, wav_of(clip + 1, u8(version)))
    }
  }

  _ = eve.post("/rounds/{id}/close", :empty)
  timed("deleting the files", () => _ =
    eve.request("/rounds/{id}/audio", web.Request { method: "DELETE" }))

  // This runs while the files that were dropped leave the disk.
  next = eve.post_json<Made>("/rounds", json.encode(plan)).id
  timed(
    "the next upload",
    () => _ = frames_saved(upload(eve, next, long_name(0), "original", wav_of(1, 0))),
  )
}

fn main() {
  url = settings.url("URL") else panic("URL isn't set")
  server = start([exec.EnvVar { name: "STET_MEMORY", value: "128M" }])
  (eve, ann) = (sign_up(url, "eve"), sign_up(url, "ann"))
  try_largest_file(eve, ann)
  try_most_files(eve, ann)

  if exec.stop(server, :term, 10s) is not :exited(0) { panic("the server didn't stop cleanly") }
}
