// A listener sees their trials, and scores them.
import json
import tasks
import server/scenarios
import ./scenes { cue_sheet, new_listener, open_round, rate, sign_up, version_name, with_server }
import ./sheet { CuedTrial }

with scenarios

test "a listener sees the same codes each time, and nothing of the methods or the limits" {
  with_server(() => {
    eve = sign_up("eve")
    id = open_round(eve)
    (ann, bo) = (new_listener(eve, id, "ann"), new_listener(eve, id, "bo"))
    sheet = ann.get("/listening/{id}")
    expect sheet.int_at("trials.size") == 3 and sheet.int_at("trials.2.codes.size") == 4
    for word in ["vocoder", "wsola", "original", "degraded"] { expect not sheet.contains(word) }

    expect ann.get("/listening/{id}").body == sheet.body
    expect not bo.get("/listening/{id}").contains(sheet.text_at("trials.0.codes.0"))
    expect ann.get("/rounds/{id}").status() == 404
  })
}

test "a listener scores a whole trial at once, and may change their mind" {
  with_server(() => {
    eve = sign_up("eve")
    id = open_round(eve)
    (ann, bo) = (new_listener(eve, id, "ann"), new_listener(eve, id, "bo"))
    trial = cue_sheet(eve, id, "ann")[1]
    expect rate(ann, id, trial, (_, _) => 0).json_at("scores") == "[0,0,0,0]"

    ear = Map.of_pairs([("original", 100), ("degraded", 10), ("vocoder", 60), ("wsola", 70)])
    expect rate(ann, id, trial, (_, version) => ear[version]).status() == 200
    sheet = ann.get("/listening/{id}")
    expect sheet.json_at("trials.1.scores")
      == json.encode(trial.cues.map(cue => ear[version_name(cue)]))
    expect sheet.json_at("trials.0.scores") == "null"

    expect rate(bo, id, trial, (_, _) => 50).status() == 400
    expect rate(eve, id, trial, (_, _) => 50).status() == 404
    panel = eve.get("/rounds/{id}/listeners")
    expect panel.int_at("listeners.0.trials_rated") == 1
    expect panel.int_at("listeners.1.trials_rated") == 0
  })
}

test "scores are refused unless each code has exactly one, from 0 to 100" {
  with_server(() => {
    eve = sign_up("eve")
    id = open_round(eve)
    ann = new_listener(eve, id, "ann")
    trial = cue_sheet(eve, id, "ann")[0]
    entries = trial.cues.map(cue => "{json.quote(cue.code)}: 50")
    stranger = `"ABCD2345": 50`
    wrong: List<List<Text>> = [
      [],
      entries[1..],
      entries + [stranger],
      entries[1..] + [stranger],
      entries + [entries[0]],
    ]
    for scores in wrong {
      expect ann.put("/listening/{id}/trials/1", "\{\"scores\": \{{scores.join(",")}}}").status()
        == 400
    }

    for score in [-1, 101] { expect rate(ann, id, trial, (_, _) => score).status() == 400 }
    for number in [0, 4] {
      expect rate(ann, id, CuedTrial { ..trial, number }, (_, _) => 50).status() == 404
    }

    expect ann.get("/listening/{id}").json_at("trials.0.scores") == "null"
  })
}

// This runs many times, with a crash, a power loss or a failing disk at each write in turn.
test "whatever fails, scores that were acknowledged are kept" {
  with_server(() => {
    eve = sign_up("eve")
    id = open_round(eve)
    ann = new_listener(eve, id, "ann")
    trials = cue_sheet(eve, id, "ann")
    replies = simulate(() => tasks.map_index(3, at => rate(ann, id, trials[at], (_, _) => 50)))

    sheet = ann.get("/listening/{id}")
    for at, reply in replies {
      if reply.end is :status(200) { expect sheet.json_at("trials.{at}") == reply.body }
    }

    expect cue_sheet(eve, id, "ann") == trials
  })
}
