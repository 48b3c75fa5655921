// Audio follows its names into a new plan, and leaves the disk when it's dropped.
import server/scenarios { becomes_true, count_files_containing, main_host }
import ./sample_plans { audio_plan, plan_with_names }
import ./scenes {
  audio_files, draft_round, draft_with_audio, frames, sample_file, samples_heard, sign_up, upload,
  with_server,
}
import ./sounds { samples_16, wav_file }
import ./state { Status }

with scenarios

test "files follow their names into a new plan" {
  with_server(() => {
    eve = sign_up("eve")
    id = draft_with_audio(eve)
    expect eve.put("/rounds/{id}", plan_with_names(["WSOLA", "original"], ["aria", "snare"]))
        .status()
      == 200
    listed = eve.get("/rounds/{id}/audio")
    expect listed.text_at("files.0.clip") == "aria" and listed.text_at("files.6.method") == "WSOLA"
    expect frames(eve, id) == [2, 2, 2, 0, 3, 2, 3, 0]

    path = "/rounds/{id}/audio?clip=SNARE&role=method&method=original"
    expect eve.call_with_bytes("PUT", path, wav_file(samples_16([1, 2, 3, 4, 5]))).status() == 200
    expect frames(eve, id) == [2, 2, 2, 0, 3, 2, 3, 5]

    expect eve.put("/rounds/{id}", audio_plan).status() == 200
    expect frames(eve, id) == [3, 2, 0, 3, 2, 2, 0, 2]
  })
}

// The model knows each file by its names alone, and every file has a length of its own.
test "whichever names a new plan has, and in whatever order, each keeps its own files" {
  orders: List<List<Text>> = [
    ["a", "b", "c"],
    ["C", "a", "B"],
    ["b", "A"],
    ["d", "c", "e", "a"],
    ["d", "e"],
  ]
  (methods, clips) = (each(orders), each(orders))
  with_server(() => {
    eve = sign_up("eve")
    id = draft_round(eve, plan_with_names(orders[0], orders[0]))
    var model = Map<(Text, Text), Int>()
    for clip in orders[0] {
      for version in ["original", "degraded", "a", "b", "c"] {
        if clip == "b" and version != "c" { continue }
        size = model.size + 1
        model[(clip, version)] = size
        expect upload(eve, id, clip, version, wav_file(List.filled(2 * size, u8(1)))).status()
          == 200
      }
    }

    expect eve.put("/rounds/{id}", plan_with_names(methods, clips)).status() == 200
    versions: List<Text> = ["original", "degraded"] + methods
    expect frames(eve, id) == clips.flat_map(clip => {
      versions.map(version => model.get((clip.lower_ascii(), version.lower_ascii())) else 0)
    })
  })
}

test "whatever fails as a plan is replaced, each name keeps its own file" {
  with_server(() => {
    eve = sign_up("eve")
    id = draft_with_audio(eve)
    _ = simulate(
      () => eve.put("/rounds/{id}", plan_with_names(["wsola", "vocoder"], ["aria", "snare"]))
    )
    expect samples_heard(eve, id, "snare", "wsola") == samples_16([10, 11, 12, 0])
  })
}

test "whatever is dropped or replaced leaves the disk, and other rounds keep theirs" {
  with_server(() => {
    eve = sign_up("eve")
    (id, other) = (draft_with_audio(eve), draft_with_audio(eve))
    expect upload(eve, id, "snare", "wsola", wav_file("old sample")).status() == 200
    expect count_files_containing("old sample") == 1

    match each(0..5) {
      0 => expect upload(eve, id, "snare", "wsola", wav_file("new sample")).status() == 200
      1 => expect eve.put("/rounds/{id}", audio_plan.replace("wsola", "psola")).status() == 200
      2 => expect eve.put("/rounds/{id}", audio_plan.replace("snare", "kick")).status() == 200
      3 => expect eve.delete("/rounds/{id}").status() == 204
      else => {
        for _ in 0..2 { expect eve.delete("/rounds/{id}/audio").status() == 204 }
        expect frames(eve, id) == [0; 8]
      }
    }

    expect becomes_true(1m, () => count_files_containing("old sample") == 0)
    expect frames(eve, other) == [3, 2, 4, 3, 2, 2, 2, 2]
  })
}

test "deleting the audio at one upload's address is refused, after the usual refusals" {
  (status, query) = (each(Status.all), each("clip=snare&role=original", "Clip=snare"))
  with_server(() => {
    (eve, bob) = (sign_up("eve"), sign_up("bob"))
    id = draft_with_audio(eve)
    if status != :draft { expect eve.post("/rounds/{id}/open", "").status() == 200 }
    if status == :closed { expect eve.post("/rounds/{id}/close", "").status() == 200 }

    expect bob.delete("/rounds/{id}/audio?{query}").status() == 404
    refusal = eve.delete("/rounds/{id}/audio?{query}")
    expect frames(eve, id) == [3, 2, 4, 3, 2, 2, 2, 2]
    if status == :open {
      expect refusal.status() == 409 and refusal.text_at("error") == "round_is_open"
      return
    }

    expect refusal.status() == 400 and refusal.text_at("error") == "unexpected_query"
    for words in ["drops all the audio", "uploading again replaces one file"] {
      expect refusal.text_at("message").contains(words)
    }

    expect eve.delete("/rounds/{id}/audio{each("", "?")}").status() == 204
    expect frames(eve, id) == [0; 8] and becomes_true(1m, () => audio_files().is_empty())
  })
}

test "whatever its query's parameters are, a request to delete the audio drops none of it" (
  first: (Text, Text?),
  rest: List<(Text, Text?)>,
) {
  set_time_limit(2m)
  parameters = ([first] + rest).first_items(4).map(((name, value)) => {
    sent = name.first_bytes(40).percent_encode()
    if value is none and not sent.is_empty() { return sent }
    "{sent}={(value else "").first_bytes(40).percent_encode()}"
  })

  with_server(() => {
    eve = sign_up("eve")
    id = draft_round(eve, audio_plan)
    _ = upload(eve, id, "snare", "original", sample_file("snare", "original"))
    refusal = eve.delete("/rounds/{id}/audio?{parameters.join("&")}")
    expect frames(eve, id)[0] == 3 and refusal.text_at("error") == "unexpected_query"
  })
}

test "audio can be deleted when the disk is full, and then leaves it" {
  with_server(() => {
    eve = sign_up("eve")
    id = draft_with_audio(eve)
    main_host().edit_disk(disk => disk.free_bytes = 0)
    expect eve.post("/rounds", audio_plan).status() == 507 and audio_files().size == 8
    expect eve.delete("/rounds/{id}/audio").status() == 204
    expect becomes_true(1m, () => audio_files().is_empty())
  })
}
