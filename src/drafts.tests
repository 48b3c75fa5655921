// An engineer makes a plan, and may replace or delete it until the round opens.
import tasks
import server/scenarios { anonymous }
import ./sample_plans { audio_plan, plan_with_names, sample_plan }
import ./scenes { draft_round, open_round, refusal_of, sign_up, with_server }

with scenarios

test "a new round is a draft, with the usual limits unless it gives its own" {
  with_server(() => {
    eve = sign_up("eve")
    round = eve.post("/rounds", sample_plan)
    expect round.status() == 201 and round.text_at("status") == "draft"
    expect round.json_at("plan.limits")
      == `{"original_at_least":90,"degraded_at_most":50,"max_missed_percent":15}`

    strict = sample_plan.replace(`"clips"`, `"limits": {"original_at_least": 100}, "clips"`)
    expect eve.post("/rounds", strict).int_at("plan.limits.original_at_least") == 100
    expect anonymous().post("/rounds", sample_plan).status() == 401
  })
}

test "a plan that can't be run is refused" {
  with_server(() => {
    eve = sign_up("eve")
    id = draft_round(eve)
    mistakes: List<(Text, Text)> = [
      (`"vocoder", `, ""),
      (`"vocoder"`, `"WSOLA"`),
      (`"aria"`, `"Cello"`),
      (`"aria"`, `""`),
      (`"drums"`, `"drums "`),
      (`"clips"`, `"limits": {"degraded_at_most": 90}, "clips"`),
      (`"clips"`, `"limits": {"original_at_least": 101}, "clips"`),
      (`"clips"`, `"limits": {"max_missed_percent": 100}, "clips"`),
    ]
    for (right, wrong) in mistakes {
      expect eve.post("/rounds", sample_plan.replace(right, wrong)).status() == 400
      expect eve.put("/rounds/{id}", sample_plan.replace(right, wrong)).status() == 400
    }

    expect eve.post("/rounds", `{"title":"a","methods":["a","b"],"clips":[]}`).status() == 400
  })
}

test "a repeated name is refused with its field, methods first, and before the round's status" {
  (methods, field): (List<Text>, Text) =
    each((["vocoder", "wsola"], "clips"), (["wsola", "WSOLA"], "methods"))
  plan = plan_with_names(methods, ["aria", "Aria"])
  with_server(() => {
    eve = sign_up("eve")
    id = open_round(eve, audio_plan)
    for reply in [eve.post("/rounds", plan), eve.put("/rounds/{id}", plan)] {
      expect refusal_of(reply) == (400, "repeated_name") and reply.text_at("field") == field
    }
  })
}

test "a title may have 80 characters, however many bytes they take" {
  with_server(() => {
    eve = sign_up("eve")
    expect eve.post("/rounds", audio_plan.replace("Stretch", "🥁".repeat(80))).status() == 201
    refusal = eve.post("/rounds", audio_plan.replace("Stretch", "🥁".repeat(81)))
    expect refusal.status() == 400 and refusal.text_at("field") == "title"
  })
}

test "a plan can be replaced or deleted until its round opens" {
  with_server(() => {
    eve = sign_up("eve")
    (id, spare) = (draft_round(eve), draft_round(eve))
    expect eve.put("/rounds/{id}", sample_plan.replace("wsola", "psola")).status() == 200
    expect eve.delete("/rounds/{spare}").status() == 204
    expect eve.get("/rounds/{spare}").status() == 404

    expect eve.post("/rounds/{id}/open", "").text_at("status") == "open"
    expect eve.post("/rounds/{id}/open", "").status() == 409
    expect eve.put("/rounds/{id}", sample_plan).status() == 409
    expect eve.delete("/rounds/{id}").status() == 409
    expect eve.get("/rounds/{id}").text_at("plan.methods.1") == "psola"
  })
}

// With `only: []` there are no faults, and just the order of the server's tasks changes.
test "limits that race with the opening are fixed exactly if they were accepted" {
  with_server(() => {
    eve = sign_up("eve")
    id = draft_round(eve)
    strict = sample_plan.replace(`"clips"`, `"limits": {"original_at_least": 100}, "clips"`)
    replies = simulate(only: [], () => tasks.map_index(2, at => {
      if at == 0 { eve.put("/rounds/{id}", strict) } else { eve.post("/rounds/{id}/open", "") }
    }))

    round = eve.get("/rounds/{id}")
    expect round.text_at("status") == "open" and round.body == replies[1].body
    expect (replies[0].status(), round.int_at("plan.limits.original_at_least")) is (200, 100)
      | (409, 90)
  })
}
