// These tests find every route by themselves, so they also cover those that are added later.
import server/access_test { Customer }
import server/request_search
import server/scenarios
import ./sample_plans { sample_plan }
import ./scenes {
  cue_sheet, enroll, hear, listener_id, new_listener, rate, sample_file, sign_up, upload,
  version_names, with_server,
}

with scenarios

// The tests copy the requests that are sent here. The team has a draft, an open round and a closed
// one.
fn set_up_team(name: Str) -> Customer {
  (engineer, listener) = (sign_up(name), sign_up("{name}-listener"))
  limits = `{"original_at_least": 80, "degraded_at_most": 40, "max_missed_percent": 20}`
  plan = sample_plan
    .replace("Stretch", "{name}'s test")
    .replace(`"clips"`, `"limits": ` + limits + `, "clips"`)
  ids = List.filled_by(3, _ => engineer.post("/rounds", plan).text_at("id"))
  expect engineer.put("/rounds/{ids[0]}", plan).status() == 200
  for id in ids {
    for version in version_names {
      for clip in ["cello", "aria", "snare"] {
        expect upload(engineer, id, clip, version, sample_file(clip, version)).status() == 200
      }
    }
  }

  for id in ids[1..] {
    expect engineer.post("/rounds/{id}/open", "").status() == 200
    expect enroll(engineer, id, listener.name).status() == 201
    expect listener.get("/listening/{id}").status() == 200
    trial = cue_sheet(engineer, id, listener.name)[0]
    expect hear(listener, id, trial.number, trial.cues[0].code).status() == 200
    expect rate(listener, id, trial, (_, _) => 50).status() == 200
  }

  expect listener.get("/listening").status() == 200
  expect engineer.post("/rounds/{ids[2]}/close", "").status() == 200
  expect engineer.get("/rounds/{ids[2]}/report").status() == 200

  // The spare listener rates nothing, so that they can be removed.
  spare = new_listener(engineer, ids[1], "{name}-spare")
  expect hear(spare, ids[1], 1, "reference").status() == 200
  seat = "/rounds/{ids[1]}/listeners/{listener_id(engineer, ids[1], spare.name)}"
  Customer {
    people: [engineer, listener],
    refused: [(listener, "/rounds/:id/*")],
    leavers: [(spare, engineer.new_request("DELETE", seat, ""))],
  }
}

test "no route shows or changes another team's round" {
  set_time_limit(5m)

  // Any member may be asked to listen, whoever else they listen for.
  access_test.run(with_server, set_up_team, [:shared_input("POST /rounds/:id/listeners", "name")])
}

test "no sequence of requests breaks a rule" (seed: request_search.Seed) {
  set_time_limit(5m)
  request_search.run(with_server, seed, set_up_team)
}
