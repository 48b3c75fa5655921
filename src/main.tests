// These tests run the real server on a simulated network, disk and clock.
import server/scenarios { anonymous }
import ./scenes { sample_plan, sign_up }

with scenarios

fn with_server(scene: fn()) { scenarios.run(main, scene) }

test "a new round is a draft, with the usual limits unless it gives its own" {
  with_server(() => {
    eve = sign_up("eve")
    round = eve.post("/rounds", sample_plan)
    expect round.status() == 201 and round.text_at("status") == "draft"
    expect round.json_at("plan.limits")
      == `{"original_at_least":90,"degraded_at_most":50,"max_missed_percent":15}`

    strict = sample_plan.replace(`"clips"`, `"limits": {"original_at_least": 100}, "clips"`)
    expect eve.post("/rounds", strict).int_at("plan.limits.original_at_least") == 100
    expect anonymous().post("/rounds", sample_plan).status() == 401
  })
}

test "a plan that can't be run is refused" {
  with_server(() => {
    eve = sign_up("eve")
    mistakes: List<(Text, Text)> = [
      (`"vocoder", `, ""),
      (`"vocoder"`, `"WSOLA"`),
      (`"aria"`, `"Cello"`),
      (`"aria"`, `""`),
      (`"drums"`, `"drums "`),
      (`"clips"`, `"limits": {"degraded_at_most": 90}, "clips"`),
      (`"clips"`, `"limits": {"original_at_least": 101}, "clips"`),
      (`"clips"`, `"limits": {"max_missed_percent": 100}, "clips"`),
    ]
    for (right, wrong) in mistakes {
      expect eve.post("/rounds", sample_plan.replace(right, wrong)).status() == 400
    }

    expect eve.post("/rounds", `{"title":"a","methods":["a","b"],"clips":[]}`).status() == 400
  })
}
