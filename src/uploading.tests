// An engineer uploads a draft's audio.
import sim
import tasks
import server/scenarios {
  anonymous, becomes_true, count_files_containing, kill, start, TestClient, wait, write_bytes,
}
import ./sample_plans { audio_plan, plan_with_names }
import ./scenes {
  audio_files, audio_path, draft_round, draft_with_audio, frames, sample_file, samples_heard,
  sign_up, upload, version_names, with_server,
}
import ./sounds { bad_files, chunk, format_chunk, Header, riff, samples_16, tag_chunk, wav_file }

with scenarios

test "an upload replies with its entry, and the list has every version in the plan's order" {
  with_server(() => {
    eve = sign_up("eve")
    id = draft_round(eve, audio_plan)
    expect upload(eve, id, "Snare", "WSOLA", sample_file("snare", "wsola")).json_at("audio")
      == `{"rate":48000,"channels":1,"bits":16,"frames":3}`

    floats = Header { tag: 3, bits: 32, channels: 2, rate: 44_100 }
    uploaded = upload(eve, id, "aria", "degraded", wav_file(List.filled(16, u8(1)), floats))
    expect uploaded.status() == 200

    kill()
    start([])
    listed = eve.get("/rounds/{id}/audio")
    expect List.filled_by(listed.int_at("files.size"), at => listed.json_at("files.{at}")) == [
      `{"clip":"snare","role":"original","audio":null}`,
      `{"clip":"snare","role":"degraded","audio":null}`,
      `{"clip":"snare","role":"method","method":"vocoder","audio":null}`,
      `{"clip":"snare","role":"method","method":"wsola","audio":{"rate":48000,"channels":1,"bits":16,"frames":3}}`,
      `{"clip":"aria","role":"original","audio":null}`,
      `{"clip":"aria","role":"degraded","audio":{"rate":44100,"channels":2,"bits":32,"frames":2}}`,
      `{"clip":"aria","role":"method","method":"vocoder","audio":null}`,
      `{"clip":"aria","role":"method","method":"wsola","audio":null}`,
    ]
    expect listed.json_at("files.5") == uploaded.body
  })
}

test "an upload replaces only its own version, and its tags aren't stored" {
  with_server(() => {
    eve = sign_up("eve")
    id = draft_with_audio(eve)
    expect frames(eve, id) == [3, 2, 4, 3, 2, 2, 2, 2]

    tagged = riff([format_chunk(), tag_chunk("a telling tag"), chunk("data", "new sample")])
    expect upload(eve, id, "snare", "vocoder", tagged).status() == 200
    expect frames(eve, id) == [3, 2, 5, 3, 2, 2, 2, 2]
    expect count_files_containing("new sample") == 1
    expect count_files_containing("a telling tag") == 0
  })
}

// test/largest_audio.stet tries the files that are too large.
test "an upload of a bad file, under a wrong name or by another member changes nothing" {
  with_server(() => {
    (eve, bo) = (sign_up("eve"), sign_up("bo"))
    id = draft_round(eve, audio_plan)
    expect upload(eve, id, "snare", "original", sample_file("snare", "original")).status() == 200
    before = eve.get("/rounds/{id}/audio").body

    good = riff([format_chunk(), chunk("data", "unsaved!"), tag_chunk("wsola")])
    for file in bad_files() + [copy good[..good.size - 2]] {
      refusal = upload(eve, id, "snare", "original", file)
      expect refusal.status() == 400 and refusal.text_at("error") == "bad_audio"
    }

    wrong_names: List<Text> = [
      "clip=tuba&role=original",
      "clip=snare&role=method",
      "clip=snare&role=degraded&method=wsola",
      "clip=snare&role=original&method=",
      "clip=snare&role=method&method=psola",
      "clip=snare&role=wsola",
      "clip=snare&role=original&role=degraded",
      "clip=snare&method=wsola",
      "role=original",
      "",
    ]
    for query in wrong_names {
      refusal = eve.call_with_bytes("PUT", "/rounds/{id}/audio?{query}", good)
      expect refusal.status() == 400 and refusal.text_at("error") == "unknown_version"
      expect bo.call_with_bytes("PUT", "/rounds/{id}/audio?{query}", good).status() == 404
    }

    expect upload(bo, id, "snare", "original", good).status() == 404
    expect bo.get("/rounds/{id}/audio").status() == 404
    expect bo.delete("/rounds/{id}/audio").status() == 404
    expect upload(anonymous(), id, "snare", "original", good).status() == 401
    expect eve.get("/rounds/{id}/audio").body == before
    expect count_files_containing("unsaved!") == 0
  })
}

const new_samples = "a new take of it"

// Sends a new upload of snare's wsola, but for its last four bytes.
fn start_upload(engineer: TestClient, id: Str) {
  file = wav_file(new_samples)
  var head = "PUT {audio_path(id, "snare", "wsola")} HTTP/1.1\r\nhost: 127.0.0.1\r\n"
  for (name, value) in engineer.headers { head.add("{name}: {value}\r\n") }
  head.add("content-length: {file.size}\r\n\r\n")
  expect write_bytes("upload", concat([head, file[..file.size - 4]]), 1s).end is :gave_up
}

fn finish_upload() -> Text { write_bytes("upload", new_samples.last_bytes(4), 5s).body }

test "an upload that's half sent when the round opens is refused" {
  with_server(() => {
    eve = sign_up("eve")
    id = draft_with_audio(eve)
    start_upload(eve, id)
    expect eve.post("/rounds/{id}/open", "").status() == 200
    refusal = finish_upload()
    expect refusal.starts_with("HTTP/1.1 409") and refusal.contains("round_is_open")
    expect samples_heard(eve, id, "snare", "wsola") == samples_16([10, 11, 12, 0])
    expect count_files_containing("a new take") == 0
  })
}

test "an upload that's half sent when the plan is replaced goes by the new plan" {
  with_server(() => {
    eve = sign_up("eve")
    id = draft_with_audio(eve)
    start_upload(eve, id)
    _ = eve.put("/rounds/{id}", plan_with_names(["wsola", "vocoder"], ["aria", "snare"]))
    expect finish_upload().starts_with("HTTP/1.1 200")
    expect frames(eve, id) == [2, 2, 2, 2, 3, 2, 8, 4]

    start_upload(eve, id)
    _ = eve.put("/rounds/{id}", plan_with_names(["psola", "vocoder"], ["aria", "snare"]))
    expect finish_upload().contains("unknown_version")
    expect frames(eve, id) == [2, 2, 0, 2, 3, 2, 0, 4]
  })
}

test "an upload that's broken off changes nothing" {
  with_server(() => {
    eve = sign_up("eve")
    id = draft_with_audio(eve)
    start_upload(eve, id)
    match each(0..3) {
      0 => scenarios.close("upload")
      1 => wait(2m)
      else => {
        kill()
        start([])
      }
    }

    expect becomes_true(1m, () => count_files_containing("a new take") == 0)
    expect samples_heard(eve, id, "snare", "wsola") == samples_16([10, 11, 12, 0])
  })
}

// With `only: []` there are no faults, and just the order of the server's tasks changes.
test "uploads that race with each other and the opening are kept exactly if they were accepted" {
  with_server(() => {
    eve = sign_up("eve")
    id = draft_with_audio(eve)
    replies = simulate(only: [], () => tasks.map_index(3, at => {
      if at == 2 {
        wait(Duration.from_ms(Sim.below(40)))
        return eve.post("/rounds/{id}/open", "")
      }

      upload(eve, id, "aria", version_names[at], wav_file(new_samples))
    }))

    expect replies[2].status() == 200
    stored = frames(eve, id)
    for at in 0..2 {
      expect (replies[at].status(), stored[4 + at]) is (200, 8) | (409, 2)
    }
  })
}

// This runs many times, with a crash, a power loss or a failing disk at each write in turn.
test "whatever fails, a version is its old file or its new one, and an accepted one is kept" {
  with_server(() => {
    eve = sign_up("eve")
    id = draft_with_audio(eve)
    reply = simulate(() => upload(eve, id, "snare", "wsola", wav_file(new_samples)))
    heard = samples_heard(eve, id, "snare", "wsola")
    if heard != new_samples.bytes {
      expect reply.end is not :status(200) and heard == samples_16([10, 11, 12, 0])

      // A crash may have left the whole file, which a start can't tell from another store's.
      since = scenarios.checkpoint()
      start([])
      left = if since.was_logged("kept 1 file ") { 1 } else { 0 }
      expect count_files_containing(new_samples) == left and audio_files().size == 8 + left
    }
  })
}

test "of several uploads of one version at once, one is kept and the others leave the disk" {
  with_server(() => {
    eve = sign_up("eve")
    id = draft_with_audio(eve)
    replies = simulate(only: [], () => tasks.map_index(3, at => {
      upload(eve, id, "snare", "wsola", wav_file("a new take {at}"))
    }))

    expect replies.all(reply => reply.status() == 200)
    expect becomes_true(1m, () => count_files_containing("a new take") == 1)
    expect samples_heard(eve, id, "snare", "wsola").starts_with("a new take")
  })
}

test "an upload to a full disk gets 507, and changes nothing" {
  with_server(() => {
    eve = sign_up("eve")
    id = draft_with_audio(eve)
    scenarios.set_disk_fault(:full)
    expect upload(eve, id, "snare", "wsola", wav_file(new_samples)).status() == 507
    scenarios.set_disk_fault(:ok)
    expect samples_heard(eve, id, "snare", "wsola") == samples_16([10, 11, 12, 0])
  })
}

test "a start removes an upload that a crash cut off, and leaves anyone else's files alone" {
  with_server(() => {
    eve = sign_up("eve")
    id = draft_with_audio(eve)
    hex = "0f".repeat(16)
    for name in ["mix.wav", ".{hex}.wav.{hex[..16]}.saving~", ".{hex}.old.wav"] {
      scenarios.write_file("data/audio/{name}", "by hand")
    }

    before = audio_files()
    start_upload(eve, id)
    kill()
    expect audio_files().size == before.size + 1
    start([])
    expect audio_files() == before
  })
}
