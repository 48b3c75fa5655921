// Fills an engineer's 4 GiB on the built server, to the byte, and frees room in each way. The gate
// doesn't run this, since it needs that much disk. After `stet build`:
//
//     DATA=tmp/quota PORT=8099 URL=http://127.0.0.1:8099 PROGRAM=tmp/main stet run slow/audio_quota.stet
//
// Then delete tmp/quota.
import exec
import json
import settings
import web
import /src/plan { Clip, Plan }
import /test/support/built { draft_round, refusal_of, sign_up, start, stop_cleanly }
import /test/support/wav_files { frames_saved, upload, wav_of }

// 128 files of this many frames have 4 GiB of samples.
const frames = 1 << 24

fn plan_of(clips: Size) -> Text {
  json.encode(Plan {
    title: "Stretch",
    methods: ["a", "b"],
    clips: List.filled_by(clips, at => Clip { name: "{at}", material: "drums" }),
  })
}

fn fill_clips(engineer: web.Client, id: Str, first: Size, count: Size) {
  file = wav_of(frames, 1)
  for clip in first..first + count {
    for version in ["original", "degraded", "a", "b"] {
      _ = frames_saved(upload(engineer, id, "{clip}", version, file))
    }
  }
}

fn check_full(engineer: web.Client, id: Str) {
  if refusal_of(upload(engineer, id, "99", "a", wav_of(1, 1))).0 != 409 { panic("there's room") }
}

fn delete(engineer: web.Client, path: Url) {
  _ = engineer.request(path, web.Request { method: "DELETE" })
}

fn main() {
  url = settings.url("URL") else panic("URL isn't set")
  var server = start(memory: "128M")
  (eve, bo) = (sign_up(url, "eve"), sign_up(url, "bo"))
  id = draft_round(eve, plan_of(100))
  others = List.filled_by(3, _ => draft_round(eve, plan_of(2)))
  fill_clips(eve, id, 0, 29)
  for other in others { fill_clips(eve, other, 1, 1) }
  check_full(eve, id)

  _ = exec.stop(server, :kill, 0s)
  server = start(memory: "128M")
  check_full(eve, id)
  fill_clips(bo, draft_round(bo, plan_of(1)), 0, 1)

  // A replacement needs room only for what it adds.
  fill_clips(eve, id, 0, 1)
  if refusal_of(upload(eve, id, "0", "a", wav_of(frames + 1, 1))).0 != 409 { panic("it grew") }

  delete(eve, "/rounds/{others[0]}")
  delete(eve, "/rounds/{others[1]}/audio")
  _ = eve.request("/rounds/{others[2]}", web.Request { method: "PUT", body: :json(plan_of(1)) })
  fill_clips(eve, id, 29, 3)
  check_full(eve, id)

  stop_cleanly(server)
}
