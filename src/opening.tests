// A round opens with all of its audio or none.
import server/scenarios { TestClient }
import ./sample_plans { audio_plan }
import ./scenes {
  draft_round, draft_with_audio, frames, sample_file, sign_up, upload, version_names, with_server,
}
import ./sounds { Header, samples_16, wav_file }

with scenarios

fn expect_no_opening(engineer: TestClient, id: Str, code: Str, clip: Str) {
  refusal = engineer.post("/rounds/{id}/open", "")
  expect refusal.status() == 409 and refusal.text_at("error") == code
  for name in ["snare", "aria"] {
    expect refusal.text_at("message").contains(name) == (name == clip)
  }

  expect engineer.get("/rounds/{id}").text_at("status") == "draft"
}

test "a round with any audio needs all of it to open, and then the audio is fixed" {
  with_server(() => {
    eve = sign_up("eve")
    id = draft_round(eve, audio_plan)
    for clip in ["snare", "aria"] {
      for version in version_names {
        if clip == "aria" and version == "wsola" { continue }
        _ = upload(eve, id, clip, version, sample_file(clip, version))
      }
    }

    expect frames(eve, id) == [3, 2, 4, 3, 2, 2, 2, 0]
    expect_no_opening(eve, id, "audio_missing", "aria")

    slower = wav_file(samples_16([1, 2]), Header { rate: 44_100 })
    expect upload(eve, id, "aria", "wsola", slower).status() == 200
    expect_no_opening(eve, id, "audio_mismatch", "aria")

    expect upload(eve, id, "aria", "wsola", sample_file("aria", "wsola")).status() == 200
    expect eve.post("/rounds/{id}/open", "").status() == 200
    for refusal in [upload(eve, id, "aria", "wsola", slower), eve.delete("/rounds/{id}/audio")] {
      expect refusal.status() == 409 and refusal.text_at("error") == "round_is_open"
    }

    expect eve.post("/rounds/{id}/close", "").status() == 200
    expect upload(eve, id, "aria", "wsola", slower).text_at("error") == "round_is_closed"
    expect frames(eve, id) == [3, 2, 4, 3, 2, 2, 2, 2]
  })
}

test "a refusal to open names the first clip with the problem, and missing audio comes first" {
  header = each(Header { rate: 44_100 }, Header { channels: 2 }, Header { bits: 24 })
  (version, odd) = (each(version_names), wav_file(List.filled(12, u8(1)), header))
  with_server(() => {
    eve = sign_up("eve")
    id = draft_with_audio(eve)
    for clip in ["aria", "snare"] {
      _ = upload(eve, id, clip, version, odd)
      expect_no_opening(eve, id, "audio_mismatch", clip)
    }

    for plan in [audio_plan.replace("aria", "tuba"), audio_plan] {
      _ = eve.put("/rounds/{id}", plan)
    }

    expect_no_opening(eve, id, "audio_missing", "aria")

    _ = eve.put("/rounds/{id}", audio_plan.replace("wsola", "psola"))
    expect_no_opening(eve, id, "audio_missing", "snare")
  })
}

test "a round whose audio has all gone opens without any" {
  with_server(() => {
    eve = sign_up("eve")
    id = draft_round(eve, audio_plan)
    expect upload(eve, id, "snare", "wsola", sample_file("snare", "wsola")).status() == 200
    if each(false, true) {
      expect eve.delete("/rounds/{id}/audio").status() == 204
    } else {
      expect eve.put("/rounds/{id}", audio_plan.replace("wsola", "psola")).status() == 200
    }

    expect eve.post("/rounds/{id}/open", "").status() == 200
  })
}
