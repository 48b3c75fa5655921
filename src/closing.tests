// An engineer closes a round, and reads its report.
import json
import tasks
import server/scenarios { kill, start }
import ./plan { Clip, Plan }
import ./sample_plans { sample_plan }
import ./scenes {
  cue_sheet, draft_round, enroll, new_listener, open_round, rate, sign_up, with_server,
}

with scenarios

// To an attentive listener, the vocoder is well ahead except on drums.
fn attentive_score(clip: Str, version: Str, quirk: Int) -> Int {
  match version {
    "original" => 100
    "degraded" => 15
    "wsola" => 50
    else => quirk + if clip == "snare" { 30 } else { 80 }
  }
}

test "the report sets aside a careless listener, picks the best method and names the drums" {
  with_server(() => {
    eve = sign_up("eve")
    id = open_round(eve)
    for quirk, name in ["ann", "bo", "cy"] {
      listener = new_listener(eve, id, name)
      for trial in cue_sheet(eve, id, name) {
        _ = rate(listener, id, trial, (clip, version) => attentive_score(clip, version, quirk))
      }
    }

    (careless, _) = (new_listener(eve, id, "dee"), new_listener(eve, id, "absent"))
    for trial in cue_sheet(eve, id, "dee") {
      _ = rate(careless, id, trial, (_, version) => if version == "wsola" { 100 } else { 60 })
    }

    expect eve.get("/rounds/{id}/report").text_at("error") == "round_is_open"
    expect eve.post("/rounds/{id}/close", "").text_at("status") == "closed"
    report = eve.get("/rounds/{id}/report")
    expect report.text_at("best") == "vocoder"
    expect report.json_at("comparisons.0.overall")
      == `{"listeners":3,"mean":14.33,"range":{"low":11.84,"high":16.82},"verdict":"first_better"}`
    expect report.json_at("comparisons.0.reverses_on") == `["drums"]`
    expect List.filled_by(5, at => report.json_at("listeners.{at}.screening.set_aside"))
      == ["false", "false", "false", "true", "false"]
    expect careless.get("/rounds/{id}/report").status() == 404

    kill()
    start([])
    expect eve.get("/rounds/{id}/report").body == report.body
  })
}

// The risk is shared between 4,500 ranges, and t has one degree of freedom.
test "a round closes even with the widest ranges that there can be" {
  set_time_limit(2m)
  plan = Plan {
    title: "Stretch",
    methods: List.filled_by(10, at => "method {at}"),
    clips: List.filled_by(100, at => Clip { name: "clip {at}", material: "material {at}" }),
  }

  with_server(() => {
    eve = sign_up("eve")
    id = open_round(eve, json.encode(plan))
    for (name, favorite) in [("ann", "method 0"), ("bo", "method 1")] {
      listener = new_listener(eve, id, name)
      for trial in cue_sheet(eve, id, name) {
        _ = rate(listener, id, trial, (_, version) => match version {
          "original" => 100
          "degraded" => 10
          else => if version == favorite { 100 } else { 0 }
        })
      }
    }

    expect eve.post("/rounds/{id}/close", "").status() == 200
    report = eve.get("/rounds/{id}/report")
    expect report.json_at("comparisons.0.overall.range") == `{"low":-57295.73,"high":57295.73}`
    for at in [0, 99] {
      found = "comparisons.0.materials.{at}.difference"
      expect report.json_at("{found}.range") == `{"low":-5729577.96,"high":5729577.96}`
      expect report.text_at("{found}.verdict") == "undecided"
    }
  })
}

// Ann gives the same scores in two rounds, of which one has the default limits. Each case moves one
// limit across her scores, so that she's set aside in just one of the two.
test "each round is screened by its own limits, and on its own scores" {
  (limits, original, degraded, is_out_by_default) = each(
    (`{"original_at_least":96,"degraded_at_most":50,"max_missed_percent":15}`, 95, 40, false),
    (`{"original_at_least":80,"degraded_at_most":50,"max_missed_percent":15}`, 80, 40, true),
    (`{"original_at_least":90,"degraded_at_most":39,"max_missed_percent":15}`, 95, 40, false),
    (`{"original_at_least":90,"degraded_at_most":60,"max_missed_percent":15}`, 95, 60, true),
    (`{"original_at_least":90,"degraded_at_most":50,"max_missed_percent":67}`, 10, 90, true),
  )
  with_server(() => {
    (eve, ann) = (sign_up("eve"), sign_up("ann"))
    own_plan = sample_plan.replace(`"clips"`, `"limits": ` + limits + `, "clips"`)
    (usual, own) = (open_round(eve), open_round(eve, own_plan))
    for id in [usual, own] {
      expect enroll(eve, id, "ann").status() == 201
      for trial in cue_sheet(eve, id, "ann") {
        _ = rate(ann, id, trial, (clip, version) => match version {
          "original" => if clip == "cello" { 95 } else { original }
          "degraded" => if clip == "cello" { 40 } else { degraded }
          else => 70
        })
      }
    }

    for (id, is_out) in [(usual, is_out_by_default), (own, not is_out_by_default)] {
      expect eve.post("/rounds/{id}/close", "").status() == 200
      report = eve.get("/rounds/{id}/report")
      expect report.int_at("listeners.size") == 1
      expect report.int_at("listeners.0.screening.trials_rated") == 3
      expect report.json_at("listeners.0.screening.set_aside") == "{is_out}"
      expect report.int_at("comparisons.0.overall.listeners") == if is_out { 0 } else { 1 }
    }

    expect eve.get("/rounds/{own}/report").json_at("limits") == limits
  })
}

test "only an open round can close, and nothing changes afterward" {
  with_server(() => {
    eve = sign_up("eve")
    expect eve.post("/rounds/{draft_round(eve)}/close", "").status() == 409

    id = open_round(eve)
    (ann, _) = (new_listener(eve, id, "ann"), sign_up("bo"))
    expect ann.post("/rounds/{id}/close", "").status() == 404
    expect eve.post("/rounds/{id}/close", "").status() == 200
    refusals = [
      rate(ann, id, cue_sheet(eve, id, "ann")[0], (_, _) => 50),
      enroll(eve, id, "bo"),
      eve.post("/rounds/{id}/open", ""),
      eve.post("/rounds/{id}/close", ""),
      eve.put("/rounds/{id}", sample_plan),
      eve.delete("/rounds/{id}"),
    ]
    for reply in refusals { expect reply.text_at("error") == "round_is_closed" }
    expect eve.get("/rounds/{id}/report").json_at("best") == "null"
  })
}

// With `only: []` there are no faults, and just the order of the server's tasks changes.
test "scores that race with the closing are in the report exactly if they were accepted" {
  with_server(() => {
    eve = sign_up("eve")
    id = open_round(eve)
    names = ["ann", "bo"]
    listeners = names.map(name => (new_listener(eve, id, name), cue_sheet(eve, id, name)[0]))
    replies = simulate(only: [], () => tasks.map_index(3, at => {
      (listener, trial) = listeners.get(at) else return eve.post("/rounds/{id}/close", "")
      rate(listener, id, trial, (_, _) => 50)
    }))

    report = eve.get("/rounds/{id}/report")
    for at in 0..2 {
      counted = report.int_at("listeners.{at}.screening.trials_rated")
      expect (replies[at].status(), counted) is (200, 1) | (409, 0)
    }
  })
}

test "whatever fails during the closing, the round stays open or has its whole report" {
  with_server(() => {
    eve = sign_up("eve")
    id = open_round(eve)
    ann = new_listener(eve, id, "ann")
    for trial in cue_sheet(eve, id, "ann") {
      _ = rate(ann, id, trial, (clip, version) => attentive_score(clip, version, 0))
    }

    closing = simulate(() => eve.post("/rounds/{id}/close", ""))
    if eve.get("/rounds/{id}").text_at("status") == "open" {
      expect closing.end is not :status(200)
      expect eve.post("/rounds/{id}/close", "").status() == 200
    }

    expect eve.get("/rounds/{id}/report").json_at("comparisons.0.overall.mean") == "13.33"
  })
}
