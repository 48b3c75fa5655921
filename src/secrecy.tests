// Compares whole replies, headers included, in two worlds that differ only in a secret.
import server/scenarios { anonymous, Reply, TestClient }
import server/two_worlds
import ./sample_plans { sample_plan }
import ./scenes {
  cue_sheet, draft_round, enroll, hear, listener_id, new_listener, open_round, put_scores, rate,
  sample_file, sign_up, upload, with_server,
}
import ./sounds { chunk, format_chunk, Header, riff, tag_chunk, wav_file }

with scenarios

// This runs in two worlds, which differ only in Ann's scores, and tries every route in both,
// apart from the closing, which is meant to tell the engineer.
test "before the closing, nobody else can tell what a listener scored" {
  set_time_limit(5m)
  two_worlds.run(with_server, except: ["POST /rounds/:id/close"], worlds => {
    eve = sign_up("eve")
    id = open_round(eve)
    (ann, bo) = (new_listener(eve, id, "ann"), new_listener(eve, id, "bo"))
    trial = cue_sheet(eve, id, "ann")[0]
    _ = worlds.secretly_either(
      owner: ann,
      outsiders: [eve, bo, anonymous()],
      () => rate(ann, id, trial, (_, _) => 20),
      () => rate(ann, id, trial, (_, _) => 95),
    )

    for outsider in [eve, bo, anonymous()] {
      _ = outsider.put("/rounds/{id}", sample_plan)
      _ = upload(outsider, id, "aria", "wsola", sample_file("aria", "wsola"))
      _ = outsider.delete("/rounds/{id}/listeners/{listener_id(eve, id, "ann")}")
    }
  })
}

// Opens a round of one clip, and enrolls Ann. `draws` are the random numbers for the shuffle.
fn deal_to_ann(engineer: TestClient, id: Str, plan: Str, draws: [Int]) -> Reply {
  expect engineer.put("/rounds/{id}", plan).status() == 200
  expect engineer.post("/rounds/{id}/open", "").status() == 200
  for draw in draws { Random.below.answer_next(draw) }
  enroll(engineer, id, "ann")
}

// Ann has the same codes in both worlds, with a different version behind each. The methods' names
// and the limits differ too.
test "nothing that a listener is sent, even a refusal, depends on what's behind the codes" {
  set_time_limit(5m)
  is_closed = each(false, true)
  plan = `{"title": "a", "methods": ["b", "c"], "clips": [{"name": "d", "material": "e"}]}`
  other_plan = plan.replace(
    `["b", "c"]`,
    `["f", "g"], "limits": {"original_at_least": 60, "degraded_at_most": 5}`,
  )
  two_worlds.run(with_server, worlds => {
    (eve, ann) = (sign_up("eve"), sign_up("ann"))
    id = draft_round(eve)
    _ = worlds.secretly_either(
      owner: eve,
      outsiders: [ann],
      () => deal_to_ann(eve, id, plan, [1, 2, 3]),
      () => deal_to_ann(eve, id, other_plan, [0, 0, 0]),
    )

    expect ann.delete("/rounds/{id}/listeners/{listener_id(eve, id, "ann")}").status() == 404
    expect upload(ann, id, "d", "b", sample_file("aria", "wsola")).status() == 404
    sheet = ann.get("/listening/{id}")
    codes = List.filled_by(4, at => sheet.text_at("trials.0.codes.{at}"))
    for wrong in [[], codes[1..], codes + ["ABCD2345"], codes[1..] + ["ABCD2345"]] {
      scores = Map.of(wrong, code => (code, 50))
      expect put_scores(ann, id, 1, scores).text_at("error") == "wrong_codes"
    }

    // These scores pass both controls in the first world, and miss both in the second.
    scores = Map.of_pairs([(codes[0], 100), (codes[1], 0), (codes[2], 70), (codes[3], 40)])
    expect put_scores(ann, id, 1, scores).status() == 200
    expect put_scores(ann, id, 2, scores).status() == 404
    expect ann.get("/listening/{id}").json_at("trials.0.scores") == "[100,0,70,40]"

    if is_closed { expect eve.post("/rounds/{id}/close", "").status() == 200 }
    expect put_scores(ann, id, 1, scores).status() == if is_closed { 409 } else { 200 }
  })
}

// The versions differ in length, and in their files' headers and tags. They're all silent, so that
// the replies can be compared byte for byte.
test "nothing but its samples tells a listener which version they're played" {
  set_time_limit(5m)
  plan = `{"title": "a", "methods": ["b", "c"], "clips": [{"name": "d", "material": "e"}]}`
  two_worlds.run(with_server, worlds => {
    (eve, ann) = (sign_up("eve"), sign_up("ann"))
    id = draft_round(eve, plan)
    for at, version in ["original", "degraded", "b", "c"] {
      format = format_chunk(Header { is_extensible: at == 0 })
      file = riff([format, tag_chunk(version), chunk("data", List.filled(2 * at + 2, u8(0)))])
      expect upload(eve, id, "d", version, file).status() == 200
    }

    _ = worlds.secretly_either(
      owner: eve,
      outsiders: [ann],
      () => deal_to_ann(eve, id, plan, [1, 2, 3]),
      () => deal_to_ann(eve, id, plan, [0, 0, 0]),
    )

    expect upload(ann, id, "d", "b", sample_file("aria", "wsola")).status() == 404
    sheet = ann.get("/listening/{id}")
    codes = List.filled_by(4, at => sheet.text_at("trials.0.codes.{at}"))
    expect put_scores(ann, id, 1, Map.of(codes, code => (code, 50))).status() == 200
    for code in codes + ["reference"] {
      path = "/listening/{id}/trials/1/audio/{code}"
      for asker in [
        ann,
        ann.with_header("range", "bytes=48-"),
        ann.with_header("if-none-match", "*"),
      ] {
        expect asker.get(path).bytes() == wav_file([0; 8])
      }

      expect ann.call("HEAD", path, "").header("content-length") == "52"
      expect hear(ann, id, 2, code).status() == 404
    }
  })
}
