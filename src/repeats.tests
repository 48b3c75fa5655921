// A write is sent again under the same idempotency key.
import json
import tasks
import server/scenarios { anonymous, Call, kill, Reply, start, stored_rows, TestClient }
import ./plan { Clip, max_clips, max_methods, Name, Plan }
import ./sample_plans { audio_plan, sample_plan }
import ./scenes {
  audio_path, cue_sheet, draft_round, open_draft, refusal_of, sample_file, sign_up, with_server,
}

with scenarios

// JSON takes six bytes for each of these characters, which is the most for any.
fn long_name(number: Int) -> Name { number.zero_pad(2) + "\u{1}".repeat(78) }

fn largest_plan(title: Int) -> Text {
  json.encode(Plan {
    title: long_name(title),
    methods: List.filled_by(max_methods, at => long_name(at)),
    clips: List.filled_by(max_clips, at => Clip { name: long_name(at), material: long_name(at) }),
  })
}

// The size of all that's stored for keys.
fn key_bytes() -> Int {
  rows = stored_rows().filter(row => row.table.starts_with("kit_keys"))
  rows.sum(row => row.key.size + row.value.size)
}

// The bytes that each route stored for a key, and the writes that can be repeated.
type Sent { stored: Map<Text, Int> = Map(), writes: List<(Call, Reply)> = [] }

// `send` is given a long new key.
fn Sent.measure(edit self, route: Str, send: fn(Str) -> Reply) -> Reply {
  before = key_bytes()
  reply = send("{@stored.size}".pad_end(4_000, 'k'))
  expect reply.status() < 300
  @stored[route] = key_bytes() - before
  reply
}

fn Sent.write(edit self, client: TestClient, route: Str, path: Str, body: Str = "") -> Reply {
  var calls = List<Call>()
  reply = @measure(route, key => {
    calls.push(client.with_header("idempotency-key", key).new_request(route.cut(' ').0, path, body))
    calls[0].send()
  })

  @writes.push((calls[0], reply))
  reply
}

// Runs a round from start to end, with the largest reply that each route has.
fn Sent.run_round(edit self, eve: TestClient, ann: TestClient) {
  id = @write(eve, "POST /rounds", "/rounds", largest_plan(0)).text_at("id")
  _ = @write(eve, "PUT /rounds/:id", "/rounds/{id}", largest_plan(1))
  _ = @write(eve, "DELETE /rounds/:id/audio", "/rounds/{id}/audio")
  _ = eve.put("/rounds/{id}", largest_plan(2))
  _ = @write(eve, "POST /rounds/:id/open", "/rounds/{id}/open")

  (panel, name) = ("/rounds/{id}/listeners", json.object().put("name", ann.name).finish())
  seat = @write(eve, "POST /rounds/:id/listeners", panel, name).text_at("id")
  _ = @write(eve, "DELETE /rounds/:id/listeners/:listener", "{panel}/{seat}")
  _ = eve.post(panel, name)

  scores = Map.of(cue_sheet(eve, id, ann.name)[0].cues, cue => (cue.code, 100))
  body = json.object().put("scores", scores).finish()
  _ = @write(ann, "PUT /listening/:id/trials/:number", "/listening/{id}/trials/1", body)
  _ = @write(eve, "POST /rounds/:id/close", "/rounds/{id}/close")
  _ = @write(eve, "DELETE /rounds/:id", "/rounds/{draft_round(eve)}")
}

test "on every route that writes, a key stores only a little, however large the reply is" {
  set_time_limit(2m)
  with_server(() => {
    (eve, ann) = (sign_up("eve"), sign_up("a".repeat(64)))
    var sent = Sent {}
    sent.run_round(eve, ann)

    path = audio_path(draft_round(eve), "aria", "wsola")
    _ = sent.measure("PUT /rounds/:id/audio", key => {
      keyed = eve.with_header("idempotency-key", key)
      keyed.call_with_bytes("PUT", path, sample_file("aria", "wsola"))
    })

    _ = sent.measure("POST /logout", key => {
      ann.with_header("idempotency-key", key).post("/logout", "")
    })

    for route in ["/join", "/login"] {
      _ = sent.measure("POST {route}", key => {
        anonymous()
          .with_header("idempotency-key", key)
          .post(route, "name=bo&password=bo+password", :form)
      })
    }

    for (method, pattern) in scenarios.served_routes() {
      if method == "GET" { continue }
      expect sent.stored.get("{method} {pattern}") is some(bytes) and bytes <= 1_500
    }

    // A stranger's keys would count against their address, which a whole office may share.
    expect sent.stored["POST /join"] == 0 and sent.stored["POST /login"] == 0
  })
}

fn own_rows() -> List<scenarios.StoredRow> {
  stored_rows().filter(row => not row.table.starts_with("kit_"))
}

test "a repeat gets its first reply and changes nothing, whatever has happened since" {
  set_time_limit(2m)
  with_server(() => {
    var sent = Sent {}
    sent.run_round(sign_up("eve"), sign_up("a".repeat(64)))
    rows = own_rows()
    kill()
    start([])
    for (call, first) in sent.writes {
      again = call.send()
      expect again.status() == first.status() and again.body == first.body
      expect again.contains("x-already-done") and not first.contains("x-already-done")
    }

    expect not rows.is_empty() and own_rows() == rows
  })
}

test "a key stands for one request by one account, even once its draft has been deleted" {
  with_server(() => {
    (eve, ann) = (sign_up("eve"), sign_up("ann"))
    keyed = eve.with_header("idempotency-key", "k")
    first = keyed.post("/rounds", audio_plan)
    expect first.status() == 201
    id = first.text_at("id")

    retitled = audio_plan.replace("Stretch", "Squeeze")
    expect refusal_of(keyed.post("/rounds", retitled)) == (409, "key_reused")
    expect eve.get("/rounds").int_at("rounds.size") == 1

    anns = ann.with_header("idempotency-key", "k").post("/rounds", audio_plan)
    expect anns.status() == 201 and anns.text_at("id") != id

    expect eve.delete("/rounds/{id}").status() == 204
    again = keyed.post("/rounds", audio_plan)
    expect again.status() == 201 and again.body == first.body
    expect eve.get("/rounds/{id}").status() == 404
  })
}

test "a refused write doesn't use up its key" {
  with_server(() => {
    eve = sign_up("eve")
    (id, keyed) = (draft_round(eve, audio_plan), eve.with_header("idempotency-key", "c"))
    expect refusal_of(keyed.post("/rounds/{id}/close", "")) == (409, "round_is_draft")

    expect keyed.post("/rounds/{open_draft(eve, id)}/close", "").status() == 200
    expect eve.get("/rounds/{id}").text_at("status") == "closed"
  })
}

// With `only: []` there are no faults, and just the order of the server's tasks changes.
test "writes that race with their own repeats make and open one round, and all get its reply" {
  with_server(() => {
    eve = sign_up("eve")
    replies = simulate(only: [], () => tasks.map_index(3, _ => {
      made = eve.with_header("idempotency-key", "make").post("/rounds", sample_plan)
      expect made.status() == 201
      eve.with_header("idempotency-key", "open").post("/rounds/{made.text_at("id")}/open", "")
    }))

    listed = eve.get("/rounds")
    expect listed.int_at("rounds.size") == 1
    round = eve.get("/rounds/{listed.text_at("rounds.0.id")}")
    for reply in replies { expect reply.status() == 200 and reply.body == round.body }
  })
}
