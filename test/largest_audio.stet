// Runs the largest file, and the round with the most files, through the built server. It has less
// memory than the files that it's sent and asked for at once. slow/audio_quota.stet fills the 4
// GiB.
import json
import settings
import tasks
import web
import /src/plan { max_clips, max_methods, Plan }
import ./support/built {
  cue_sheet, draft_round, enroll, largest_plan, long_name, refusal_of, sign_up, start, stop_cleanly,
  timed,
}
import ./support/wav_files { frames_saved, upload, upload_url, wav_of }

const most_frames = 24_999_978

fn check_heard(listener: web.Client, id: Str, number: Int, code: Str, expected: [u8]) {
  request = web.Request { max_body: 50_000_000 }
  if listener.request("/listening/{id}/trials/{number}/audio/{code}", request).body != expected {
    panic("a code plays the wrong file")
  }
}

// This doesn't say how long the file is, so the server only finds out as it reads.
fn upload_unsized(engineer: web.Client, url: Url, file: [u8]) -> web.SendResult {
  engineer.upload(url, web.Request { method: "PUT" }, none, at => {
    piece = copy file[at..].first_items(65_536)
    at += piece.size
    if piece.is_empty() { none } else { piece }
  })
}

fn try_largest_file(eve: web.Client, ann: web.Client) {
  plan = `{"title": "a", "methods": ["b", "c"], "clips": [{"name": "d", "material": "e"}]}`
  id = draft_round(eve, plan)
  largest = wav_of(most_frames, 1)
  timed("uploading the largest file three times at once", () => {
    saved = tasks.map_index(3, _ => frames_saved(upload(eve, id, "d", "original", largest)))
    if largest.size != 50_000_000 or saved != [most_frames; 3] { panic("frames were lost") }
  })

  (too_large, url) = (wav_of(most_frames + 1, 2), upload_url(id, "d", "original"))
  refusals = [
    upload(eve, id, "d", "original", too_large),
    upload_unsized(eve, url, too_large),
    upload_unsized(eve, url, List.filled(too_large.size, u8(0))),
  ]
  for sent in refusals {
    if refusal_of(sent).0 != 413 { panic("a file that's too large didn't get 413") }
  }

  for version in ["degraded", "b", "c"] {
    _ = frames_saved(upload(eve, id, "d", version, wav_of(1, 3)))
  }

  var padded = wav_of(most_frames, 0)
  padded[44] = 3
  padded[45] = 3
  timed("opening", () => _ = eve.post("/rounds/{id}/open", :empty))
  cues = cue_sheet(eve, id, enroll(eve, id, "ann"))[0].cues
  timed("hearing four of them at once", () => {
    _ = tasks.map_index(4, at => {
      check_heard(
        ann,
        id,
        1,
        cues[at].code,
        if cues[at].role == :original { largest[..] } else { padded[..] },
      )
    })
  })
}

// Every clip has a length of its own, and every version a sample of its own.
fn try_most_files(eve: web.Client, ann: web.Client) {
  plan = largest_plan(max_methods)
  id = draft_round(eve, json.encode(plan))
  versions: List<Text> = ["original", "degraded"] + plan.methods.map(name => name)
  timed("uploading 1,200 files", () => {
    _ = tasks.map_index(max_clips * versions.size, 8, at => {
      (clip, version) = (at / versions.size, at % versions.size)
      frames_saved(
        upload(eve, id, long_name(clip), versions[version], wav_of(clip + 1, u8(version)))
      )
    })
  })

  reversed =
    json.encode(Plan { ..plan, methods: plan.methods.reversed(), clips: plan.clips.reversed() })
  timed("reversing the plan", () => {
    _ = eve.request("/rounds/{id}", web.Request { method: "PUT", body: :json(reversed) })
  })

  timed("listing the files", () => _ = eve.get("/rounds/{id}/audio"))
  timed("opening", () => _ = eve.post("/rounds/{id}/open", :empty))

  for trial in cue_sheet(eve, id, enroll(eve, id, "ann")) {
    clip = trial.clip[..2].to_int() else panic("a name starts with its number")
    for cue in trial.cues {
      version = versions.find(cue.method else cue.role.name) else panic("no such version")
      check_heard(ann, id, trial.number, cue.code, wav_of(clip + 1, u8(version)))
    }
  }

  _ = eve.post("/rounds/{id}/close", :empty)
  timed("deleting the files", () => _ =
    eve.request("/rounds/{id}/audio", web.Request { method: "DELETE" }))

  // This runs while the files that were dropped leave the disk.
  next = draft_round(eve, json.encode(plan))
  timed(
    "the next upload",
    () => _ = frames_saved(upload(eve, next, long_name(0), "original", wav_of(1, 0))),
  )
}

fn main() {
  url = settings.url("URL") else panic("URL isn't set")
  server = start(memory: "128M")
  (eve, ann) = (sign_up(url, "eve"), sign_up(url, "ann"))
  try_largest_file(eve, ann)
  try_most_files(eve, ann)

  stop_cleanly(server)
}
