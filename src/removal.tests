// An engineer takes a listener off a round's panel.
import json
import tasks
import server/scenarios { anonymous, kill, Reply, start, TestClient }
import ./sample_plans { audio_plan, plan_sized }
import ./scenes {
  cue_sheet, draft_round, draft_with_audio, enroll, hear, listener_id, new_listener, open_round,
  open_with_audio, rate, refusal_of, sample_file, sign_up, version_name, with_server,
}
import ./sheet { CuedTrial }
import ./sounds { samples_16 }

with scenarios

fn take_off(caller: TestClient, id: Str, member_id: Str) -> Reply {
  caller.delete("/rounds/{id}/listeners/{member_id}")
}

// Returns each listener's name, and how many trials they've rated.
fn progress(engineer: TestClient, id: Str) -> List<(Text, Int)> {
  listed = engineer.get("/rounds/{id}/listeners")
  List.filled_by(listed.int_at("listeners.size"), at => {
    (listed.text_at("listeners.{at}.name"), listed.int_at("listeners.{at}.trials_rated"))
  })
}

// The same, from a closed round's report.
fn reported(engineer: TestClient, id: Str) -> List<(Text, Int)> {
  report = engineer.get("/rounds/{id}/report")
  List.filled_by(report.int_at("listeners.size"), at => {
    (report.text_at("listeners.{at}.name"), report.int_at("listeners.{at}.screening.trials_rated"))
  })
}

// A listener's trials, codes and scores, and the versions behind the codes.
fn sheets(engineer: TestClient, id: Str, listener: TestClient) -> (Text, List<CuedTrial>) {
  (listener.get("/listening/{id}").json_at("trials"), cue_sheet(engineer, id, listener.name))
}

fn steady_score(version: Str, vocoder: Int) -> Int {
  match version {
    "original" => 100
    "degraded" => 20
    "wsola" => 60
    else => vocoder
  }
}

fn rate_all(engineer: TestClient, id: Str, listener: TestClient, vocoder: Int) {
  for trial in cue_sheet(engineer, id, listener.name) {
    expect rate(listener, id, trial, (_, version) => steady_score(version, vocoder)).status() == 200
  }
}

test "a removed listener loses the round, and gets a fresh deal if they come back" {
  with_server(() => {
    eve = sign_up("eve")
    id = open_with_audio(eve)
    (ann, bob) = (new_listener(eve, id, "ann"), new_listener(eve, id, "bob"))
    cat = new_listener(eve, id, "cat")
    rate_all(eve, id, ann, 70)
    expect hear(bob, id, 1, "reference").status() == 200
    others = [sheets(eve, id, ann), sheets(eve, id, cat)]
    (bob_id, first_deal) = (listener_id(eve, id, "bob"), cue_sheet(eve, id, "bob"))

    expect take_off(eve, id, bob_id).status() == 204
    for _ in 0..2 {
      expect progress(eve, id) == [("ann", 2), ("cat", 0)]
      expect [sheets(eve, id, ann), sheets(eve, id, cat)] == others
      expect bob.get("/listening").int_at("rounds.size") == 0
      for reply in [
        bob.get("/listening/{id}"),
        hear(bob, id, 1, "reference"),
        hear(bob, id, 1, first_deal[0].cues[0].code),
        rate(bob, id, first_deal[0], (_, _) => 50),
        eve.get("/rounds/{id}/listeners/{bob_id}/cues"),
        take_off(eve, id, bob_id),
      ] {
        expect refusal_of(reply) == (404, "not_found")
      }

      kill()
      start([])
    }

    enrolled = enroll(eve, id, "bob")
    expect enrolled.status() == 201 and enrolled.int_at("trials_rated") == 0
    (sheet, second_deal) = (bob.get("/listening/{id}"), cue_sheet(eve, id, "bob"))
    expect sheet.int_at("trials.size") == 2
    expect second_deal.map(trial => trial.clip).sorted() == ["aria", "snare"]
    for trial in first_deal {
      for cue in trial.cues {
        expect not sheet.contains(cue.code)
        expect hear(bob, id, trial.number, cue.code).status() == 404
      }
    }

    expect refusal_of(rate(bob, id, first_deal[0], (_, _) => 50)) == (400, "wrong_codes")
    for trial in second_deal {
      for cue in trial.cues {
        expect hear(bob, id, trial.number, cue.code).bytes()[44..]
          == samples_played(trial.clip, version_name(cue))
      }
    }
  })
}

fn samples_played(clip: Str, version: Str) -> List<u8> {
  if clip == "aria" { return copy sample_file(clip, version)[44..] }
  match version {
    "original" => samples_16([1, 2, 3, 0])
    "degraded" => samples_16([4, 5, 0, 0])
    "vocoder" => samples_16([6, 7, 8, 9])
    else => samples_16([10, 11, 12, 0])
  }
}

test "a removed listener isn't in the report" {
  with_server(() => {
    eve = sign_up("eve")
    id = open_with_audio(eve)
    (ann, _) = (new_listener(eve, id, "ann"), new_listener(eve, id, "bob"))
    expect take_off(eve, id, listener_id(eve, id, "bob")).status() == 204
    (cat, dan) = (new_listener(eve, id, "cat"), new_listener(eve, id, "dan"))
    for (listener, vocoder) in [(ann, 70), (cat, 72), (dan, 74)] {
      rate_all(eve, id, listener, vocoder)
    }

    expect eve.post("/rounds/{id}/close", "").status() == 200
    expect reported(eve, id) == [("ann", 2), ("cat", 2), ("dan", 2)]
    report = eve.get("/rounds/{id}/report")
    expect report.json_at("comparisons.0.overall")
      == `{"listeners":3,"mean":12.00,"range":{"low":7.03,"high":16.97},"verdict":"first_better"}`
    expect report.text_at("best") == "vocoder"
  })
}

test "only the engineer removes a listener, and only from an open round's own panel" {
  with_server(() => {
    (eve, cy) = (sign_up("eve"), sign_up("cy"))
    (id, draft, other) = (open_with_audio(eve), draft_with_audio(eve), open_round(cy))
    (ann, bob) = (new_listener(eve, id, "ann"), new_listener(eve, id, "bob"))
    (bob_id, before) = (listener_id(eve, id, "bob"), sheets(eve, id, bob))
    _ = new_listener(cy, other, "dan")
    strangers: List<Text> = [
      enroll(cy, other, "eve").text_at("id"),
      listener_id(cy, other, "dan"),
      "bob",
      bob_id[..bob_id.size - 1],
      "x".repeat(4_000),  // Any address over 4,096 bytes gets 414 before it reaches a route.
    ]
    for member_id in strangers {
      expect refusal_of(take_off(eve, id, member_id)) == (404, "not_found")
    }

    expect take_off(anonymous(), id, bob_id).status() == 401
    for caller in [ann, bob, cy] {
      for round in [id, draft] {
        expect refusal_of(take_off(caller, round, bob_id)) == (404, "not_found")
      }
    }

    expect eve.post("/rounds/{id}/close", "").status() == 200
    for member_id in strangers + [bob_id] {
      expect refusal_of(take_off(eve, draft, member_id)) == (409, "round_is_draft")
      expect refusal_of(take_off(eve, id, member_id)) == (409, "round_is_closed")
    }

    expect refusal_of(take_off(bob, id, bob_id)) == (404, "not_found")
    expect reported(eve, id) == [("ann", 0), ("bob", 0)]
    expect sheets(eve, id, bob) == before
    expect progress(cy, other) == [("eve", 0), ("dan", 0)]
  })
}

// Fills the round with this many listeners, and checks that a removal makes room for just one more.
fn expect_one_place_freed(engineer: TestClient, id: Str, room: Size, message: Str) {
  names = List.filled_by(room + 2, at => "member{at}")
  for name in names { _ = sign_up(name) }
  for name in names[..room] { expect enroll(engineer, id, name).status() == 201 }
  refused = enroll(engineer, id, names[room])
  expect refused.status() == 409 and refused.text_at("message") == message

  expect take_off(engineer, id, listener_id(engineer, id, names[1])).status() == 204
  expect enroll(engineer, id, names[room]).status() == 201
  next = enroll(engineer, id, names[room + 1])
  expect next.status() == 409 and next.body == refused.body
}

test "a removal frees a place among the round's 200" {
  set_time_limit(2m)
  with_server(() => {
    eve = sign_up("eve")
    expect_one_place_freed(eve, open_with_audio(eve), 200, "The round is full.")
  })
}

test "a removal frees entries among the engineer's 250,000" {
  set_time_limit(2m)
  plan = json.encode(plan_sized(10, 100))
  with_server(() => {
    eve = sign_up("eve")
    for _ in 0..54 { _ = draft_round(eve, plan) }
    expect_one_place_freed(eve, open_round(eve, plan), 25, "Your rounds take up too much room.")
  })
}

// Bob rates one trial or both, with scores that pass the controls or miss them.
test "a listener who has rated anything can't be removed, and their ratings are reported" {
  (numbers, is_attentive) = (each<List<Int>>([1], [2], [1, 2]), each(true, false))
  with_server(() => {
    eve = sign_up("eve")
    id = open_round(eve, audio_plan)
    bob = new_listener(eve, id, "bob")
    bob_id = listener_id(eve, id, "bob")
    for number in numbers {
      trial = cue_sheet(eve, id, "bob")[number - 1]
      _ = rate(bob, id, trial, (_, name) => if is_attentive { steady_score(name, 70) } else { 0 })
    }

    before = sheets(eve, id, bob)
    expect refusal_of(take_off(eve, id, bob_id)) == (409, "listener_has_rated")
    expect refusal_of(take_off(bob, id, bob_id)) == (404, "not_found")
    expect sheets(eve, id, bob) == before

    expect eve.post("/rounds/{id}/close", "").status() == 200
    expect refusal_of(take_off(eve, id, bob_id)) == (409, "round_is_closed")
    expect reported(eve, id) == [("bob", numbers.size)]
  })
}

test "neither refused scores nor ratings in another round keep a listener on the panel" {
  with_server(() => {
    eve = sign_up("eve")
    (id, other) = (open_round(eve), open_round(eve))
    bob = new_listener(eve, id, "bob")
    bob_id = enroll(eve, other, "bob").text_at("id")
    rate_all(eve, other, bob, 70)
    expect rate(bob, id, cue_sheet(eve, other, "bob")[0], (_, _) => 50).status() == 400
    before = sheets(eve, other, bob)

    expect take_off(eve, id, bob_id).status() == 204
    listed = bob.get("/listening")
    expect listed.int_at("rounds.size") == 1 and listed.text_at("rounds.0.id") == other
    expect sheets(eve, other, bob) == before
  })
}

test "a listener's list of rounds goes on from a page whose rounds they've since left" {
  with_server(() => {
    (eve, bob) = (sign_up("eve"), sign_up("bob"))
    ids = List.filled_by(3, _ => open_round(eve))
    seats = ids.map(id => enroll(eve, id, "bob").text_at("id"))
    next = bob.get("/listening?limit=1").text_at("next")
    for at in 0..2 { expect take_off(eve, ids[at], seats[at]).status() == 204 }
    rest = bob.get("/listening?from={next}")
    expect rest.int_at("rounds.size") == 1 and rest.text_at("rounds.0.id") == ids[2]
  })
}

test "a listener can be removed when the disk is full" {
  with_server(() => {
    (eve, bob) = (sign_up("eve"), sign_up("bob"))
    id = open_round(eve)
    bob_id = enroll(eve, id, "bob").text_at("id")
    scenarios.main_host().edit_disk(disk => disk.free_bytes = 0)
    expect eve.post("/rounds", audio_plan).status() == 507
    expect take_off(eve, id, bob_id).status() == 204
    expect bob.get("/listening/{id}").status() == 404
  })
}

// With `only: []` there are no faults, and just the order of the server's tasks changes.
test "of a listener's first scores and their removal, sent at once, just one is accepted" {
  with_server(() => {
    eve = sign_up("eve")
    id = open_round(eve)
    bob = new_listener(eve, id, "bob")
    (bob_id, trial) = (listener_id(eve, id, "bob"), cue_sheet(eve, id, "bob")[0])
    replies = simulate(only: [], () => tasks.map_index(2, at => {
      if at == 0 { take_off(eve, id, bob_id) } else { rate(bob, id, trial, (_, _) => 50) }
    }))

    expect eve.post("/rounds/{id}/close", "").status() == 200
    if replies[0].status() == 204 {
      expect replies[1].status() == 404 and reported(eve, id).is_empty()
    } else {
      expect refusal_of(replies[0]) == (409, "listener_has_rated")
      expect replies[1].status() == 200 and reported(eve, id) == [("bob", 1)]
    }
  })
}

test "a removal that races with the closing shows in the report exactly if it was accepted" {
  with_server(() => {
    (eve, bob) = (sign_up("eve"), sign_up("bob"))
    id = open_round(eve)
    bob_id = enroll(eve, id, "bob").text_at("id")
    replies = simulate(only: [], () => tasks.map_index(2, at => {
      if at == 0 { take_off(eve, id, bob_id) } else { eve.post("/rounds/{id}/close", "") }
    }))

    outcome = (replies[0].status(), reported(eve, id).size, bob.get("/listening/{id}").status())
    expect outcome is (204, 0, 404) | (409, 1, 200)
  })
}

// This runs many times, with a crash, a power loss or a failing disk at each write in turn.
test "whatever fails, a listener is wholly there or wholly gone, and an accepted removal is kept" {
  with_server(() => {
    eve = sign_up("eve")
    id = open_round(eve)
    (ann, bob) = (new_listener(eve, id, "ann"), new_listener(eve, id, "bob"))
    rate_all(eve, id, ann, 70)
    (bob_id, before) = (listener_id(eve, id, "bob"), [sheets(eve, id, ann), sheets(eve, id, bob)])
    removal = simulate(() => take_off(eve, id, bob_id))

    expect sheets(eve, id, ann) == before[0]
    if bob.get("/listening/{id}").status() == 200 {
      expect removal.end is not :status(204) and sheets(eve, id, bob) == before[1]
    } else {
      expect progress(eve, id) == [("ann", 3)]
      expect enroll(eve, id, "bob").status() == 201
    }
  })
}
