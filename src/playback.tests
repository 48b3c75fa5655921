// A listener hears the versions behind their codes.
import server/scenarios { anonymous, kill, start, TestClient }
import ./sample_plans { audio_plan }
import ./scenes {
  cue_sheet, draft_round, draft_with_audio, hear, new_listener, open_draft, open_round,
  open_with_audio, rate, sample_file, sign_up, trial_of, upload, version_name, version_names,
  with_server,
}
import ./sheet { CuedTrial }
import ./sounds { from_hex, Header, samples_16, wav_file }

with scenarios

// Returns the file under each of the trial's codes, by the name of its version on the cue sheet.
// Their replies' headers have to be the reference's, and the reference has to be the original.
fn files_heard(listener: TestClient, id: Str, trial: CuedTrial) -> Map<Text, List<u8>> {
  reference = hear(listener, id, trial.number, "reference")
  expect reference.status() == 200 and reference.header("content-type") == "audio/wav"
  expect reference.header("content-length") == "{reference.bytes().size}"
  expect reference.header("cache-control") == "no-store"
  files = Map.of(trial.cues, cue => {
    reply = hear(listener, id, trial.number, cue.code)
    expect reply.status() == 200 and reply.header_text == reference.header_text
    (version_name(cue), copy reply.bytes())
  })

  expect files["original"] == reference.bytes()
  files
}

test "each code plays its own version, padded to the clip's longest" {
  header = from_hex(
    "52494646 2c000000 57415645 666d7420 10000000 01000100 80bb0000 00770100 02001000"
      + "64617461 08000000"
  )
  with_server(() => {
    eve = sign_up("eve")
    id = open_with_audio(eve)
    ann = new_listener(eve, id, "ann")
    for _ in 0..2 {
      expect ann.get("/listening/{id}").json_at("has_audio") == "true"
      snare = files_heard(ann, id, trial_of(eve, id, "ann", "snare"))
      expect snare["original"] == header + samples_16([1, 2, 3, 0])
      expect snare["degraded"] == header + samples_16([4, 5, 0, 0])
      expect snare["vocoder"] == header + samples_16([6, 7, 8, 9])
      expect snare["wsola"] == header + samples_16([10, 11, 12, 0])
      for version, file in files_heard(ann, id, trial_of(eve, id, "ann", "aria")) {
        expect file.size == 48 and file == sample_file("aria", version)
      }

      kill()
      start([])
    }
  })
}

test "24-bit and floating-point files get plain headers, and a pad byte if they need it" {
  (whole, floats) = (Header { bits: 24, rate: 44_100 }, Header { tag: 3, bits: 32, channels: 2 })
  frames = [3, 1, 2, 2]
  with_server(() => {
    eve = sign_up("eve")
    id = draft_round(eve, audio_plan)
    for at, version in version_names {
      header = Header { ..whole, is_extensible: version == "original" }
      _ = upload(
        eve,
        id,
        "snare",
        version,
        wav_file(List.filled(3 * frames[at], u8(at + 1)), header),
      )
      _ = upload(eve, id, "aria", version, wav_file(List.filled(16, u8(at + 1)), floats))
    }

    ann = new_listener(eve, open_draft(eve, id), "ann")
    snare = files_heard(ann, id, trial_of(eve, id, "ann", "snare"))
    aria = files_heard(ann, id, trial_of(eve, id, "ann", "aria"))
    for at, version in version_names {
      file = snare[version]
      expect file.size == 54 and file.le16(20) == 1 and file.le32(40) == 9 and file.le32(4) == 46
      samples = List.filled_by(9, byte => if byte < 3 * frames[at] { u8(at + 1) } else { 0 })
      expect file == wav_file(samples, whole)

      expect aria[version].size == 60 and aria[version].le16(20) == 3
      expect aria[version] == wav_file(List.filled(16, u8(at + 1)), floats)
    }
  })
}

test "a file that's sent in many pieces comes out whole, as does a long silence" {
  longest = each(version_names)
  long = List.filled_by(150_000, at => u8(at % 251))
  with_server(() => {
    eve = sign_up("eve")
    id = draft_with_audio(eve)
    expect upload(eve, id, "aria", longest, wav_file(long)).status() == 200
    ann = new_listener(eve, open_draft(eve, id), "ann")
    for version, file in files_heard(ann, id, trial_of(eve, id, "ann", "aria")) {
      var samples = if version == longest {
        copy long
      } else {
        copy sample_file("aria", version)[44..]
      }

      samples.grow_to(long.size, 0)
      expect file == wav_file(samples)
    }
  })
}

test "after the plan's names have moved, a code still plays the file that was uploaded for it" {
  moved = """
    \{"title": "Stretch", "methods": ["wsola", "vocoder"], "clips": [
      \{"name": "aria", "material": "voice"},
      \{"name": "snare", "material": "drums"}]}
    """
  with_server(() => {
    eve = sign_up("eve")
    id = draft_with_audio(eve)
    expect eve.put("/rounds/{id}", moved).status() == 200
    ann = new_listener(eve, open_draft(eve, id), "ann")
    for version, file in files_heard(ann, id, trial_of(eve, id, "ann", "aria")) {
      expect file == sample_file("aria", version)
    }
  })
}

test "only a listener hears a trial, by its own codes, and until the closing" {
  with_server(() => {
    (eve, cy) = (sign_up("eve"), sign_up("cy"))
    id = open_with_audio(eve)
    (ann, _) = (new_listener(eve, id, "ann"), new_listener(eve, id, "bo"))
    (own, others) = (cue_sheet(eve, id, "ann"), cue_sheet(eve, id, "bo"))
    expect hear(ann, id, 1, own[1].cues[0].code).status() == 404
    expect hear(ann, id, 1, others[0].cues[0].code).status() == 404
    for name in version_names { expect hear(ann, id, 1, name).status() == 404 }
    for number in [0, 3] { expect hear(ann, id, number, "reference").status() == 404 }
    for code in ["reference", own[0].cues[0].code] {
      expect hear(ann, id, 1, code).status() == 200
      for stranger in [eve, cy] {
        expect hear(stranger, id, 1, code).text_at("error") == "not_found"
      }

      expect hear(anonymous(), id, 1, code).status() == 401
    }

    expect ann.get("/rounds/{id}/audio").status() == 404
    expect eve.post("/rounds/{id}/close", "").status() == 200
    refusal = hear(ann, id, 1, "reference")
    expect refusal.status() == 409 and refusal.text_at("error") == "round_is_closed"
    for stranger in [eve, cy] { expect hear(stranger, id, 1, "reference").status() == 404 }

    report = eve.get("/rounds/{id}/report")
    expect ann.delete("/rounds/{id}/audio").status() == 404
    expect ann.get("/listening/{id}").json_at("has_audio") == "true"
    expect eve.delete("/rounds/{id}/audio").status() == 204
    listed = eve.get("/rounds/{id}/audio")
    for at in 0..8 { expect listed.json_at("files.{at}.audio") == "null" }
    expect eve.get("/rounds/{id}/report").body == report.body
    expect ann.get("/listening/{id}").json_at("has_audio") == "false"
    expect hear(ann, id, 1, "reference").body == refusal.body
  })
}

// test/old_reports.stet tries this on a round that was saved before there was audio.
test "a round with no uploads has nothing to hear, but can be scored and closed" {
  with_server(() => {
    eve = sign_up("eve")
    (_, id) = (draft_with_audio(eve), open_round(eve, audio_plan))
    ann = new_listener(eve, id, "ann")
    expect ann.get("/listening/{id}").json_at("has_audio") == "false"
    refusal = hear(ann, id, 1, "reference")
    expect refusal.status() == 404 and refusal.text_at("error") == "no_audio"
    expect hear(eve, id, 1, "reference").text_at("error") == "not_found"

    expect rate(ann, id, cue_sheet(eve, id, "ann")[0], (_, _) => 50).status() == 200
    expect eve.post("/rounds/{id}/close", "").status() == 200
    expect eve.get("/rounds/{id}/report").int_at("listeners.0.screening.trials_rated") == 1
  })
}
