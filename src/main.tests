// These tests run the real server on a simulated network, disk and clock.
import json
import tasks
import server/access_test { Customer }
import server/request_search
import server/scenarios { anonymous, kill, Reply, start, TestClient }
import server/two_worlds
import ./plan { Clip, Plan }
import ./sample_plans { sample_plan }
import ./sheet { CuedTrial }
import ./scenes {
  with_server, cue_sheet, draft_round, enroll, hear, listener_id, new_listener, open_round,
  put_scores, rate, open_with_audio, sign_up, upload, version_name, version_names, sample_file,
}
import ./sounds { chunk, format_chunk, Header, riff, tag_chunk, wav_file }

with scenarios

test "a new round is a draft, with the usual limits unless it gives its own" {
  with_server(() => {
    eve = sign_up("eve")
    round = eve.post("/rounds", sample_plan)
    expect round.status() == 201 and round.text_at("status") == "draft"
    expect round.json_at("plan.limits")
      == `{"original_at_least":90,"degraded_at_most":50,"max_missed_percent":15}`

    strict = sample_plan.replace(`"clips"`, `"limits": {"original_at_least": 100}, "clips"`)
    expect eve.post("/rounds", strict).int_at("plan.limits.original_at_least") == 100
    expect anonymous().post("/rounds", sample_plan).status() == 401
  })
}

test "a plan that can't be run is refused" {
  with_server(() => {
    eve = sign_up("eve")
    id = draft_round(eve)
    mistakes: List<(Text, Text)> = [
      (`"vocoder", `, ""),
      (`"vocoder"`, `"WSOLA"`),
      (`"aria"`, `"Cello"`),
      (`"aria"`, `""`),
      (`"drums"`, `"drums "`),
      (`"clips"`, `"limits": {"degraded_at_most": 90}, "clips"`),
      (`"clips"`, `"limits": {"original_at_least": 101}, "clips"`),
      (`"clips"`, `"limits": {"max_missed_percent": 100}, "clips"`),
    ]
    for (right, wrong) in mistakes {
      expect eve.post("/rounds", sample_plan.replace(right, wrong)).status() == 400
      expect eve.put("/rounds/{id}", sample_plan.replace(right, wrong)).status() == 400
    }

    expect eve.post("/rounds", `{"title":"a","methods":["a","b"],"clips":[]}`).status() == 400
  })
}

test "a plan can be replaced or deleted until its round opens" {
  with_server(() => {
    eve = sign_up("eve")
    (id, spare) = (draft_round(eve), draft_round(eve))
    expect eve.put("/rounds/{id}", sample_plan.replace("wsola", "psola")).status() == 200
    expect eve.delete("/rounds/{spare}").status() == 204
    expect eve.get("/rounds/{spare}").status() == 404

    expect eve.post("/rounds/{id}/open", "").text_at("status") == "open"
    expect eve.post("/rounds/{id}/open", "").status() == 409
    expect eve.put("/rounds/{id}", sample_plan).status() == 409
    expect eve.delete("/rounds/{id}").status() == 409
    expect eve.get("/rounds/{id}").text_at("plan.methods.1") == "psola"
  })
}

test "an engineer's rounds are listed in pages" {
  with_server(() => {
    eve = sign_up("eve")
    ids = [draft_round(eve), draft_round(sign_up("bo")), draft_round(eve)]
    first = eve.get("/rounds?limit=1")
    second = eve.get("/rounds?limit=1&from={first.text_at("next")}")
    expect first.text_at("rounds.0.id") == ids[0] and second.text_at("rounds.0.id") == ids[2]
    expect second.json_at("next") == "null"
  })
}

test "only another member can be enrolled, once, and only in an open round" {
  with_server(() => {
    (eve, ann) = (sign_up("eve"), sign_up("ann"))
    expect enroll(eve, draft_round(eve), "ann").text_at("error") == "round_is_draft"

    id = open_round(eve)
    expect ann.get("/listening/{id}").status() == 404
    expect enroll(ann, id, "ann").status() == 404
    expect enroll(eve, id, "nobody").text_at("error") == "unknown_member"
    expect enroll(eve, id, "Eve").text_at("error") == "own_round"
    expect enroll(eve, id, "Ann").text_at("name") == "ann"
    expect enroll(eve, id, "ann").text_at("error") == "already_enrolled"
    expect ann.get("/listening").text_at("rounds.0.id") == id
  })
}

// This is case 4 of the ticket about losing audio.
test "a member whose name is an email address is a listener like any other" {
  with_server(() => {
    (eve, early) = (sign_up("eve@example.com"), sign_up("ann@example.com"))
    start([])
    listeners = [early, sign_up("dj@home"), sign_up("ann")]
    id = open_with_audio(eve)
    for listener in listeners {
      enrolled = enroll(eve, id, listener.name)
      expect enrolled.status() == 201 and enrolled.text_at("name") == listener.name
      for trial in cue_sheet(eve, id, listener.name) {
        for cue in trial.cues {
          expect hear(listener, id, trial.number, cue.code).status() == 200
        }

        expect rate(listener, id, trial, (_, _) => 50).status() == 200
      }
    }

    refusals: List<(Text, Int, Text)> = [
      ("ANN@example.com", 409, "already_enrolled"),
      ("nobody@example.com", 400, "unknown_member"),
      ("eve@example.com", 409, "own_round"),
    ]
    for (name, status, code) in refusals {
      refusal = enroll(eve, id, name)
      expect refusal.status() == status and refusal.text_at("error") == code
    }

    expect eve.post("/rounds/{id}/close", "").status() == 200
    report = eve.get("/rounds/{id}/report")
    expect report.int_at("listeners.size") == 3
    for at, listener in listeners {
      expect report.text_at("listeners.{at}.name") == listener.name
      expect report.int_at("listeners.{at}.screening.trials_rated") == 2
    }
  })
}

fn login_of(name: Str) -> Text {
  json.object().put("name", name).put("password", "a long password").finish()
}

test "whatever spelling of a name logs a member in also enrolls them" {
  (name, spelling) = each(
    ("a@b", "A@B"),
    ("@cat", "@cat"),
    ("x@y@z", "x@y@z"),
    ("ann+1@müller.de", "Ann+1@MÜLLER.de"),
    ("zo\u{eb}@home", "zoe\u{308}@home"),
    ("dj@home", " dj@home "),
    ("ann lee", "Ann Lee "),
  )
  with_server(() => {
    eve = sign_up("eve")
    member = anonymous().post("/join", login_of(name)).text_at("id")
    expect anonymous().post("/login", login_of(spelling)).text_at("id") == member
    expect enroll(eve, open_round(eve), spelling).text_at("id") == member
  })
}

test "a listener sees the same codes each time, and nothing of the methods or the limits" {
  with_server(() => {
    eve = sign_up("eve")
    id = open_round(eve)
    (ann, bo) = (new_listener(eve, id, "ann"), new_listener(eve, id, "bo"))
    sheet = ann.get("/listening/{id}")
    expect sheet.int_at("trials.size") == 3 and sheet.int_at("trials.2.codes.size") == 4
    for word in ["vocoder", "wsola", "original", "degraded"] { expect not sheet.contains(word) }

    expect ann.get("/listening/{id}").body == sheet.body
    expect not bo.get("/listening/{id}").contains(sheet.text_at("trials.0.codes.0"))
    expect ann.get("/rounds/{id}").status() == 404
  })
}

test "the cue sheet says what to play under each of a listener's codes, and only to the engineer" {
  with_server(() => {
    eve = sign_up("eve")
    id = open_round(eve)
    ann = new_listener(eve, id, "ann")
    (cued, blind) = (cue_sheet(eve, id, "ann"), ann.get("/listening/{id}"))
    expect cued.map(trial => trial.clip).sorted() == ["aria", "cello", "snare"]
    for at, trial in cued {
      expect trial.cues.map(version_name).sorted() == ["degraded", "original", "vocoder", "wsola"]
      expect blind.json_at("trials.{at}.codes") == json.encode(trial.cues.map(cue => cue.code))
      expect blind.text_at("trials.{at}.clip") == trial.clip
    }

    ann_id = eve.get("/rounds/{id}/listeners").text_at("listeners.0.id")
    expect ann.get("/rounds/{id}/listeners/{ann_id}/cues").status() == 404
    expect eve.get("/rounds/{id}/listeners/nobody/cues").status() == 404
  })
}

test "a listener scores a whole trial at once, and may change their mind" {
  with_server(() => {
    eve = sign_up("eve")
    id = open_round(eve)
    (ann, bo) = (new_listener(eve, id, "ann"), new_listener(eve, id, "bo"))
    trial = cue_sheet(eve, id, "ann")[1]
    expect rate(ann, id, trial, (_, _) => 0).json_at("scores") == "[0,0,0,0]"

    ear = Map.of_pairs([("original", 100), ("degraded", 10), ("vocoder", 60), ("wsola", 70)])
    expect rate(ann, id, trial, (_, version) => ear[version]).status() == 200
    sheet = ann.get("/listening/{id}")
    expect sheet.json_at("trials.1.scores")
      == json.encode(trial.cues.map(cue => ear[version_name(cue)]))
    expect sheet.json_at("trials.0.scores") == "null"

    expect rate(bo, id, trial, (_, _) => 50).status() == 400
    expect rate(eve, id, trial, (_, _) => 50).status() == 404
    panel = eve.get("/rounds/{id}/listeners")
    expect panel.int_at("listeners.0.trials_rated") == 1
    expect panel.int_at("listeners.1.trials_rated") == 0
  })
}

test "scores are refused unless each code has exactly one, from 0 to 100" {
  with_server(() => {
    eve = sign_up("eve")
    id = open_round(eve)
    ann = new_listener(eve, id, "ann")
    trial = cue_sheet(eve, id, "ann")[0]
    entries = trial.cues.map(cue => "{json.quote(cue.code)}: 50")
    stranger = `"ABCD2345": 50`
    wrong: List<List<Text>> = [
      [],
      entries[1..],
      entries + [stranger],
      entries[1..] + [stranger],
      entries + [entries[0]],
    ]
    for scores in wrong {
      expect ann.put("/listening/{id}/trials/1", "\{\"scores\": \{{scores.join(",")}}}").status()
        == 400
    }

    for score in [-1, 101] { expect rate(ann, id, trial, (_, _) => score).status() == 400 }
    for number in [0, 4] {
      expect rate(ann, id, CuedTrial { ..trial, number }, (_, _) => 50).status() == 404
    }

    expect ann.get("/listening/{id}").json_at("trials.0.scores") == "null"
  })
}

// This runs many times, with a crash, a power loss or a failing disk at each write in turn.
test "whatever fails, scores that were acknowledged are kept" {
  with_server(() => {
    eve = sign_up("eve")
    id = open_round(eve)
    ann = new_listener(eve, id, "ann")
    trials = cue_sheet(eve, id, "ann")
    replies = simulate(() => tasks.map_index(3, at => rate(ann, id, trials[at], (_, _) => 50)))

    sheet = ann.get("/listening/{id}")
    for at, reply in replies {
      if reply.end is :status(200) { expect sheet.json_at("trials.{at}") == reply.body }
    }

    expect cue_sheet(eve, id, "ann") == trials
  })
}

// To an attentive listener, the vocoder is well ahead except on drums.
fn attentive_score(clip: Str, version: Str, quirk: Int) -> Int {
  match version {
    "original" => 100
    "degraded" => 15
    "wsola" => 50
    else => quirk + if clip == "snare" { 30 } else { 80 }
  }
}

test "the report sets aside a careless listener, picks the best method and names the drums" {
  with_server(() => {
    eve = sign_up("eve")
    id = open_round(eve)
    for quirk, name in ["ann", "bo", "cy"] {
      listener = new_listener(eve, id, name)
      for trial in cue_sheet(eve, id, name) {
        _ = rate(listener, id, trial, (clip, version) => attentive_score(clip, version, quirk))
      }
    }

    (careless, _) = (new_listener(eve, id, "dee"), new_listener(eve, id, "absent"))
    for trial in cue_sheet(eve, id, "dee") {
      _ = rate(careless, id, trial, (_, version) => if version == "wsola" { 100 } else { 60 })
    }

    expect eve.get("/rounds/{id}/report").text_at("error") == "round_is_open"
    expect eve.post("/rounds/{id}/close", "").text_at("status") == "closed"
    report = eve.get("/rounds/{id}/report")
    expect report.text_at("best") == "vocoder"
    expect report.json_at("comparisons.0.overall")
      == `{"listeners":3,"mean":14.33,"range":{"low":11.84,"high":16.82},"verdict":"first_better"}`
    expect report.json_at("comparisons.0.reverses_on") == `["drums"]`
    expect List.filled_by(5, at => report.json_at("listeners.{at}.screening.set_aside"))
      == ["false", "false", "false", "true", "false"]
    expect careless.get("/rounds/{id}/report").status() == 404

    kill()
    start([])
    expect eve.get("/rounds/{id}/report").body == report.body
  })
}

// The risk is shared between 4,500 ranges, and t has one degree of freedom.
test "a round closes even with the widest ranges that there can be" {
  set_time_limit(2m)
  plan = Plan {
    title: "Stretch",
    methods: List.filled_by(10, at => "method {at}"),
    clips: List.filled_by(100, at => Clip { name: "clip {at}", material: "material {at}" }),
  }

  with_server(() => {
    eve = sign_up("eve")
    id = open_round(eve, json.encode(plan))
    for (name, favorite) in [("ann", "method 0"), ("bo", "method 1")] {
      listener = new_listener(eve, id, name)
      for trial in cue_sheet(eve, id, name) {
        _ = rate(listener, id, trial, (_, version) => match version {
          "original" => 100
          "degraded" => 10
          else => if version == favorite { 100 } else { 0 }
        })
      }
    }

    expect eve.post("/rounds/{id}/close", "").status() == 200
    report = eve.get("/rounds/{id}/report")
    expect report.json_at("comparisons.0.overall.range") == `{"low":-57295.73,"high":57295.73}`
    for at in [0, 99] {
      found = "comparisons.0.materials.{at}.difference"
      expect report.json_at("{found}.range") == `{"low":-5729577.96,"high":5729577.96}`
      expect report.text_at("{found}.verdict") == "undecided"
    }
  })
}

// Ann gives the same scores in two rounds, of which one has the default limits. Each case moves one
// limit across her scores, so that she's set aside in just one of the two.
test "each round is screened by its own limits, and on its own scores" {
  (limits, original, degraded, is_out_by_default) = each(
    (`{"original_at_least":96,"degraded_at_most":50,"max_missed_percent":15}`, 95, 40, false),
    (`{"original_at_least":80,"degraded_at_most":50,"max_missed_percent":15}`, 80, 40, true),
    (`{"original_at_least":90,"degraded_at_most":39,"max_missed_percent":15}`, 95, 40, false),
    (`{"original_at_least":90,"degraded_at_most":60,"max_missed_percent":15}`, 95, 60, true),
    (`{"original_at_least":90,"degraded_at_most":50,"max_missed_percent":67}`, 10, 90, true),
  )
  with_server(() => {
    (eve, ann) = (sign_up("eve"), sign_up("ann"))
    own_plan = sample_plan.replace(`"clips"`, `"limits": ` + limits + `, "clips"`)
    (usual, own) = (open_round(eve), open_round(eve, own_plan))
    for id in [usual, own] {
      expect enroll(eve, id, "ann").status() == 201
      for trial in cue_sheet(eve, id, "ann") {
        _ = rate(ann, id, trial, (clip, version) => match version {
          "original" => if clip == "cello" { 95 } else { original }
          "degraded" => if clip == "cello" { 40 } else { degraded }
          else => 70
        })
      }
    }

    for (id, is_out) in [(usual, is_out_by_default), (own, not is_out_by_default)] {
      expect eve.post("/rounds/{id}/close", "").status() == 200
      report = eve.get("/rounds/{id}/report")
      expect report.int_at("listeners.size") == 1
      expect report.int_at("listeners.0.screening.trials_rated") == 3
      expect report.json_at("listeners.0.screening.set_aside") == "{is_out}"
      expect report.int_at("comparisons.0.overall.listeners") == if is_out { 0 } else { 1 }
    }

    expect eve.get("/rounds/{own}/report").json_at("limits") == limits
  })
}

test "only an open round can close, and nothing changes afterward" {
  with_server(() => {
    eve = sign_up("eve")
    expect eve.post("/rounds/{draft_round(eve)}/close", "").status() == 409

    id = open_round(eve)
    (ann, _) = (new_listener(eve, id, "ann"), sign_up("bo"))
    expect ann.post("/rounds/{id}/close", "").status() == 404
    expect eve.post("/rounds/{id}/close", "").status() == 200
    refusals = [
      rate(ann, id, cue_sheet(eve, id, "ann")[0], (_, _) => 50),
      enroll(eve, id, "bo"),
      eve.post("/rounds/{id}/open", ""),
      eve.post("/rounds/{id}/close", ""),
      eve.put("/rounds/{id}", sample_plan),
      eve.delete("/rounds/{id}"),
    ]
    for reply in refusals { expect reply.text_at("error") == "round_is_closed" }
    expect eve.get("/rounds/{id}/report").json_at("best") == "null"
  })
}

// With `only: []` there are no faults, and just the order of the server's tasks changes.
test "scores that race with the closing are in the report exactly if they were accepted" {
  with_server(() => {
    eve = sign_up("eve")
    id = open_round(eve)
    names = ["ann", "bo"]
    listeners = names.map(name => (new_listener(eve, id, name), cue_sheet(eve, id, name)[0]))
    replies = simulate(only: [], () => tasks.map_index(3, at => {
      (listener, trial) = listeners.get(at) else return eve.post("/rounds/{id}/close", "")
      rate(listener, id, trial, (_, _) => 50)
    }))

    report = eve.get("/rounds/{id}/report")
    for at in 0..2 {
      counted = report.int_at("listeners.{at}.screening.trials_rated")
      expect (replies[at].status(), counted) is (200, 1) | (409, 0)
    }
  })
}

test "limits that race with the opening are fixed exactly if they were accepted" {
  with_server(() => {
    eve = sign_up("eve")
    id = draft_round(eve)
    strict = sample_plan.replace(`"clips"`, `"limits": {"original_at_least": 100}, "clips"`)
    replies = simulate(only: [], () => tasks.map_index(2, at => {
      if at == 0 { eve.put("/rounds/{id}", strict) } else { eve.post("/rounds/{id}/open", "") }
    }))

    round = eve.get("/rounds/{id}")
    expect round.text_at("status") == "open" and round.body == replies[1].body
    expect (replies[0].status(), round.int_at("plan.limits.original_at_least")) is (200, 100)
      | (409, 90)
  })
}

test "a listener who is enrolled twice at once is dealt one set of trials" {
  with_server(() => {
    (eve, ann) = (sign_up("eve"), sign_up("ann"))
    id = open_round(eve)
    replies = simulate(only: [], () => tasks.map_index(2, _ => enroll(eve, id, "ann")))
    expect replies.map(reply => Int(reply.status())).sorted() == [201, 409]
    expect ann.get("/listening/{id}").int_at("trials.size") == 3
  })
}

test "whatever fails during the closing, the round stays open or has its whole report" {
  with_server(() => {
    eve = sign_up("eve")
    id = open_round(eve)
    ann = new_listener(eve, id, "ann")
    for trial in cue_sheet(eve, id, "ann") {
      _ = rate(ann, id, trial, (clip, version) => attentive_score(clip, version, 0))
    }

    closing = simulate(() => eve.post("/rounds/{id}/close", ""))
    if eve.get("/rounds/{id}").text_at("status") == "open" {
      expect closing.end is not :status(200)
      expect eve.post("/rounds/{id}/close", "").status() == 200
    }

    expect eve.get("/rounds/{id}/report").json_at("comparisons.0.overall.mean") == "13.33"
  })
}

// This runs in two worlds, which differ only in Ann's scores, and tries every route in both,
// apart from the closing, which is meant to tell the engineer.
test "before the closing, nobody else can tell what a listener scored" {
  set_time_limit(5m)
  two_worlds.run(with_server, except: ["POST /rounds/:id/close"], worlds => {
    eve = sign_up("eve")
    id = open_round(eve)
    (ann, bo) = (new_listener(eve, id, "ann"), new_listener(eve, id, "bo"))
    trial = cue_sheet(eve, id, "ann")[0]
    _ = worlds.secretly_either(
      owner: ann,
      outsiders: [eve, bo, anonymous()],
      () => rate(ann, id, trial, (_, _) => 20),
      () => rate(ann, id, trial, (_, _) => 95),
    )

    for outsider in [eve, bo, anonymous()] {
      _ = outsider.put("/rounds/{id}", sample_plan)
      _ = upload(outsider, id, "aria", "wsola", sample_file("aria", "wsola"))
      _ = outsider.delete("/rounds/{id}/listeners/{listener_id(eve, id, "ann")}")
    }
  })
}

// Opens a round of one clip, and enrolls Ann. `draws` are the random numbers for the shuffle.
fn deal_to_ann(engineer: TestClient, id: Str, plan: Str, draws: [Int]) -> Reply {
  expect engineer.put("/rounds/{id}", plan).status() == 200
  expect engineer.post("/rounds/{id}/open", "").status() == 200
  for draw in draws { Random.below.answer_next(draw) }
  enroll(engineer, id, "ann")
}

// Ann has the same codes in both worlds, with a different version behind each. The methods' names
// and the limits differ too.
test "nothing that a listener is sent, even a refusal, depends on what's behind the codes" {
  set_time_limit(5m)
  is_closed = each(false, true)
  plan = `{"title": "a", "methods": ["b", "c"], "clips": [{"name": "d", "material": "e"}]}`
  other_plan = plan.replace(
    `["b", "c"]`,
    `["f", "g"], "limits": {"original_at_least": 60, "degraded_at_most": 5}`,
  )
  two_worlds.run(with_server, worlds => {
    (eve, ann) = (sign_up("eve"), sign_up("ann"))
    id = draft_round(eve)
    _ = worlds.secretly_either(
      owner: eve,
      outsiders: [ann],
      () => deal_to_ann(eve, id, plan, [1, 2, 3]),
      () => deal_to_ann(eve, id, other_plan, [0, 0, 0]),
    )

    expect ann.delete("/rounds/{id}/listeners/{listener_id(eve, id, "ann")}").status() == 404
    expect upload(ann, id, "d", "b", sample_file("aria", "wsola")).status() == 404
    sheet = ann.get("/listening/{id}")
    codes = List.filled_by(4, at => sheet.text_at("trials.0.codes.{at}"))
    for wrong in [[], codes[1..], codes + ["ABCD2345"], codes[1..] + ["ABCD2345"]] {
      scores = Map.of(wrong, code => (code, 50))
      expect put_scores(ann, id, 1, scores).text_at("error") == "wrong_codes"
    }

    // These scores pass both controls in the first world, and miss both in the second.
    scores = Map.of_pairs([(codes[0], 100), (codes[1], 0), (codes[2], 70), (codes[3], 40)])
    expect put_scores(ann, id, 1, scores).status() == 200
    expect put_scores(ann, id, 2, scores).status() == 404
    expect ann.get("/listening/{id}").json_at("trials.0.scores") == "[100,0,70,40]"

    if is_closed { expect eve.post("/rounds/{id}/close", "").status() == 200 }
    expect put_scores(ann, id, 1, scores).status() == if is_closed { 409 } else { 200 }
  })
}

// The versions differ in length, and in their files' headers and tags. They're all silent, so that
// the replies can be compared byte for byte.
test "nothing but its samples tells a listener which version they're played" {
  set_time_limit(5m)
  plan = `{"title": "a", "methods": ["b", "c"], "clips": [{"name": "d", "material": "e"}]}`
  two_worlds.run(with_server, worlds => {
    (eve, ann) = (sign_up("eve"), sign_up("ann"))
    id = draft_round(eve, plan)
    for at, version in ["original", "degraded", "b", "c"] {
      format = format_chunk(Header { is_extensible: at == 0 })
      file = riff([format, tag_chunk(version), chunk("data", List.filled(2 * at + 2, u8(0)))])
      expect upload(eve, id, "d", version, file).status() == 200
    }

    _ = worlds.secretly_either(
      owner: eve,
      outsiders: [ann],
      () => deal_to_ann(eve, id, plan, [1, 2, 3]),
      () => deal_to_ann(eve, id, plan, [0, 0, 0]),
    )

    expect upload(ann, id, "d", "b", sample_file("aria", "wsola")).status() == 404
    sheet = ann.get("/listening/{id}")
    codes = List.filled_by(4, at => sheet.text_at("trials.0.codes.{at}"))
    expect put_scores(ann, id, 1, Map.of(codes, code => (code, 50))).status() == 200
    for code in codes + ["reference"] {
      path = "/listening/{id}/trials/1/audio/{code}"
      for asker in [
        ann,
        ann.with_header("range", "bytes=48-"),
        ann.with_header("if-none-match", "*"),
      ] {
        expect asker.get(path).bytes() == wav_file([0; 8])
      }

      expect ann.call("HEAD", path, "").header("content-length") == "52"
      expect hear(ann, id, 2, code).status() == 404
    }
  })
}

// The next two tests find each route by themselves, and copy the requests that are sent here. The
// team has a draft, an open round and a closed one.
fn set_up_team(name: Str) -> Customer {
  (engineer, listener) = (sign_up(name), sign_up("{name}-listener"))
  limits = `{"original_at_least": 80, "degraded_at_most": 40, "max_missed_percent": 20}`
  plan = sample_plan
    .replace("Stretch", "{name}'s test")
    .replace(`"clips"`, `"limits": ` + limits + `, "clips"`)
  ids = List.filled_by(3, _ => engineer.post("/rounds", plan).text_at("id"))
  expect engineer.put("/rounds/{ids[0]}", plan).status() == 200
  for id in ids {
    for version in version_names {
      for clip in ["cello", "aria", "snare"] {
        expect upload(engineer, id, clip, version, sample_file(clip, version)).status() == 200
      }
    }
  }

  for id in ids[1..] {
    expect engineer.post("/rounds/{id}/open", "").status() == 200
    expect enroll(engineer, id, listener.name).status() == 201
    expect listener.get("/listening/{id}").status() == 200
    trial = cue_sheet(engineer, id, listener.name)[0]
    expect hear(listener, id, trial.number, trial.cues[0].code).status() == 200
    expect rate(listener, id, trial, (_, _) => 50).status() == 200
  }

  expect listener.get("/listening").status() == 200
  expect engineer.post("/rounds/{ids[2]}/close", "").status() == 200
  expect engineer.get("/rounds/{ids[2]}/report").status() == 200

  // The spare listener rates nothing, so that they can be removed.
  spare = new_listener(engineer, ids[1], "{name}-spare")
  expect hear(spare, ids[1], 1, "reference").status() == 200
  seat = "/rounds/{ids[1]}/listeners/{listener_id(engineer, ids[1], spare.name)}"
  Customer {
    people: [engineer, listener],
    refused: [(listener, "/rounds/:id/*")],
    leavers: [(spare, engineer.new_request("DELETE", seat, ""))],
  }
}

test "no route shows or changes another team's round" {
  set_time_limit(5m)

  // Any member may be asked to listen, whoever else they listen for.
  access_test.run(with_server, set_up_team, [:shared_input("POST /rounds/:id/listeners", "name")])
}

test "no sequence of requests breaks a rule" (seed: request_search.Seed) {
  set_time_limit(5m)
  request_search.run(with_server, seed, set_up_team)
}
