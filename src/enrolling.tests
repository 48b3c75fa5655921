// An engineer enrolls listeners, and gets a cue sheet for each.
import json
import tasks
import server/scenarios { anonymous, start }
import ./scenes {
  cue_sheet, draft_round, enroll, hear, new_listener, open_round, open_with_audio, rate, sign_up,
  version_name, with_server,
}

with scenarios

test "only another member can be enrolled, once, and only in an open round" {
  with_server(() => {
    (eve, ann) = (sign_up("eve"), sign_up("ann"))
    expect enroll(eve, draft_round(eve), "ann").text_at("error") == "round_is_draft"

    id = open_round(eve)
    expect ann.get("/listening/{id}").status() == 404
    expect enroll(ann, id, "ann").status() == 404
    expect enroll(eve, id, "nobody").text_at("error") == "unknown_member"
    expect enroll(eve, id, "Eve").text_at("error") == "own_round"
    expect enroll(eve, id, "Ann").text_at("name") == "ann"
    expect enroll(eve, id, "ann").text_at("error") == "already_enrolled"
    expect ann.get("/listening").text_at("rounds.0.id") == id
  })
}

test "a member whose name is an email address is a listener like any other" {
  with_server(() => {
    (eve, early) = (sign_up("eve@example.com"), sign_up("ann@example.com"))
    start([])
    listeners = [early, sign_up("dj@home"), sign_up("ann")]
    id = open_with_audio(eve)
    for listener in listeners {
      enrolled = enroll(eve, id, listener.name)
      expect enrolled.status() == 201 and enrolled.text_at("name") == listener.name
      for trial in cue_sheet(eve, id, listener.name) {
        for cue in trial.cues {
          expect hear(listener, id, trial.number, cue.code).status() == 200
        }

        expect rate(listener, id, trial, (_, _) => 50).status() == 200
      }
    }

    refusals: List<(Text, Int, Text)> = [
      ("ANN@example.com", 409, "already_enrolled"),
      ("nobody@example.com", 400, "unknown_member"),
      ("eve@example.com", 409, "own_round"),
    ]
    for (name, status, code) in refusals {
      refusal = enroll(eve, id, name)
      expect refusal.status() == status and refusal.text_at("error") == code
    }

    expect eve.post("/rounds/{id}/close", "").status() == 200
    report = eve.get("/rounds/{id}/report")
    expect report.int_at("listeners.size") == 3
    for at, listener in listeners {
      expect report.text_at("listeners.{at}.name") == listener.name
      expect report.int_at("listeners.{at}.screening.trials_rated") == 2
    }
  })
}

fn login_of(name: Str) -> Text {
  json.object().put("name", name).put("password", "a long password").finish()
}

test "whatever spelling of a name logs a member in also enrolls them" {
  (name, spelling) = each(
    ("a@b", "A@B"),
    ("@cat", "@cat"),
    ("x@y@z", "x@y@z"),
    ("ann+1@müller.de", "Ann+1@MÜLLER.de"),
    ("zo\u{eb}@home", "zoe\u{308}@home"),
    ("dj@home", " dj@home "),
    ("ann lee", "Ann Lee "),
  )
  with_server(() => {
    eve = sign_up("eve")
    member = anonymous().post("/join", login_of(name)).text_at("id")
    expect anonymous().post("/login", login_of(spelling)).text_at("id") == member
    expect enroll(eve, open_round(eve), spelling).text_at("id") == member
  })
}

test "the cue sheet says what to play under each of a listener's codes, and only to the engineer" {
  with_server(() => {
    eve = sign_up("eve")
    id = open_round(eve)
    ann = new_listener(eve, id, "ann")
    (cued, blind) = (cue_sheet(eve, id, "ann"), ann.get("/listening/{id}"))
    expect cued.map(trial => trial.clip).sorted() == ["aria", "cello", "snare"]
    for at, trial in cued {
      expect trial.cues.map(version_name).sorted() == ["degraded", "original", "vocoder", "wsola"]
      expect blind.json_at("trials.{at}.codes") == json.encode(trial.cues.map(cue => cue.code))
      expect blind.text_at("trials.{at}.clip") == trial.clip
    }

    ann_id = eve.get("/rounds/{id}/listeners").text_at("listeners.0.id")
    expect ann.get("/rounds/{id}/listeners/{ann_id}/cues").status() == 404
    expect eve.get("/rounds/{id}/listeners/nobody/cues").status() == 404
  })
}

// With `only: []` there are no faults, and just the order of the server's tasks changes.
test "a listener who is enrolled twice at once is dealt one set of trials" {
  with_server(() => {
    (eve, ann) = (sign_up("eve"), sign_up("ann"))
    id = open_round(eve)
    replies = simulate(only: [], () => tasks.map_index(2, _ => enroll(eve, id, "ann")))
    expect replies.map(reply => Int(reply.status())).sorted() == [201, 409]
    expect ann.get("/listening/{id}").int_at("trials.size") == 3
  })
}
