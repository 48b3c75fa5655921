// The engineer's routes for a round, from its plan to its report.
import error
import json { Json }
import server/http { Created, Reply, Request, Response, SignedIn }
import server/private_rows { Private }
import server/verbs { Verbs }
import ./access
import ./paging { PageWanted, RoundList, RoundSummary }
import ./plan { Plan }
import ./report { Report }
import ./round_audio
import ./state { database, Round, Status }

pub fn add_routes(edit router: http.Router<Text>) {
  router.write("POST /rounds", create)
  router.read("GET /rounds", list)
  router.read("GET /rounds/:id", show)
  router.write("PUT /rounds/:id", replace_plan)
  router.write("DELETE /rounds/:id", delete)
  router.write("POST /rounds/:id/open", open)
  router.read("GET /rounds/:id/report", show_report)

  // The largest round takes about 120 ms to close, which is too near the usual limit.
  router.with(http.Options { cpu: 1s }, group => group.write("POST /rounds/:id/close", close))
}

data RoundReply is Json { id: Text, status: Status, plan: Plan }

fn reply_for(id: Str, round: Round) -> RoundReply {
  RoundReply { id, status: round.status, plan: round.plan }
}

// A change's reply is stored for a day under any idempotency key, and a plan is too large for that.
// So a change replies with just this, and `in_full` makes the real reply, for a repeat too.
data Receipt is Json { id: Text }

// `round` returns the round as the change left it, and isn't called for a refusal.
fn in_full(reply: Response, round: fn() -> Round fails error.Error) -> Response {
  if reply.status >= 400 { return reply }
  body = reply.bytes() else panic("a receipt has no secret")
  receipt = json.decode<Receipt>(body) catch _ { panic("a change replies with a receipt") }
  full = http.json_of(reply.status, reply_for(receipt.id, round()))
  if reply.is_repeat { full.as_repeat() } else { full }
}

// A round that has opened is never removed, and its plan never changes.
fn fixed_plan(user_id: Str, id: Str) -> Plan {
  access.engineer(database.state(), user_id, id).round.plan
}

fn refuse_repeated_names(plan: Plan) {
  if plan.field_with_repeat() is some(field) {
    fail error.with_field(error.bad_request("a name is used twice", code: "repeated_name"), field)
  }
}

fn create(caller: SignedIn<Text>, request: Request, plan: Plan) -> Response {
  refuse_repeated_names(plan)
  reply = database.write(request, caller, (state, tx) => {
    id = tx.new_id()
    state.rounds.insert(id, Private(tx.user_id, Round { plan }))
    Created(Receipt { id }).respond()
  })

  in_full(reply, () => Round { plan })
}

fn list(caller: SignedIn<Text>, request: Request, wanted: PageWanted) -> RoundList {
  database.read(request, state => {
    rows = state.rounds.all_with_key(it => it.engineer, caller.id)
    page = rows.page(wanted.from, wanted.limit, (id, _) => {
      round = access.engineer(state, caller.id, id).round
      RoundSummary { id, title: round.plan.title, status: round.status }
    })

    RoundList { rounds: page.items, next: page.next }
  })
}

fn show(caller: SignedIn<Text>, request: Request, id: Str) -> RoundReply {
  database.read(request, state => reply_for(id, access.engineer(state, caller.id, id).round))
}

fn replace_plan(caller: SignedIn<Text>, request: Request, id: Str, plan: Plan) -> Response {
  refuse_repeated_names(plan)
  reply = database.write(request, caller, (state, tx) => {
    engineer = access.engineer(state, tx.user_id, id)
    engineer.round.status.must_be(:draft)
    round_audio.follow_plan(edit state, edit tx, engineer, plan)
    state.rounds.put(id, Private(tx.user_id, Round { plan }))
    http.json_of(200, Receipt { id })
  })

  in_full(reply, () => Round { plan })
}

fn delete(caller: SignedIn<Text>, request: Request, id: Str) -> Response {
  database.write(request, caller, (state, tx) => {
    engineer = access.engineer(state, tx.user_id, id)
    engineer.round.status.must_be(:draft)
    round_audio.drop_all(edit state, edit tx, engineer)
    state.rounds.remove(id)
    http.empty(204)
  })
}

fn open(caller: SignedIn<Text>, request: Request, id: Str) -> Response {
  reply = database.write(request, caller, (state, tx) => {
    engineer = access.engineer(state, tx.user_id, id)
    draft = engineer.round
    draft.status.must_be(:draft)
    if round_audio.refusal_to_open(state, engineer) is some(refusal) {
      return http.json(409, json.encode(refusal))
    }

    prove state.is_playable(id, draft.plan, private_rows.read_as(tx.user_id))
    state.rounds.put(id, Private(tx.user_id, Round { ..draft, status: :open }))
    http.json_of(200, Receipt { id })
  })

  in_full(reply, () => Round { plan: fixed_plan(caller.id, id), status: :open })
}

// The report is made in the same change that closes the round, so it has every score that was
// accepted.
fn close(caller: SignedIn<Text>, request: Request, id: Str) -> Response {
  reply = database.write(request, caller, (state, tx) => {
    running = access.engineer(state, tx.user_id, id).round
    running.status.must_be(:open)
    round = Round { ..running, status: :closed }
    state.rounds.put(id, Private(tx.user_id, round))

    submissions = access.engineer(state, tx.user_id, id).submissions(state)
    state.reports.insert(id, Private(tx.user_id, report.analyze(round.plan, submissions)))
    http.json_of(200, Receipt { id })
  })

  in_full(reply, () => Round { plan: fixed_plan(caller.id, id), status: :closed })
}

fn show_report(caller: SignedIn<Text>, request: Request, id: Str) -> Report {
  database.read(request, state => access.engineer(state, caller.id, id).report(state))
}
