// The engineer's routes for a round, from its plan to its report.
import error
import json
import server/http { Request, Response, SignedIn }
import server/private_rows { Private }
import server/verbs { Verbs }
import ./access
import ./paging { PageWanted, RoundList, RoundSummary }
import ./plan { Plan }
import ./receipts { reply_for, RoundReply }
import ./report { Report }
import ./round_audio
import ./state { database, Round }

pub fn add_routes(edit router: http.Router<Text>) {
  router.write("POST /rounds", create)
  router.read("GET /rounds", list)
  router.read("GET /rounds/:id", show)
  router.write("PUT /rounds/:id", replace_plan)
  router.write("DELETE /rounds/:id", delete)
  router.write("POST /rounds/:id/open", open)
  router.read("GET /rounds/:id/report", show_report)

  // The largest round takes about 120 ms to close, which is too near the usual limit.
  router.with(http.Options { cpu: 1s }, group => group.write("POST /rounds/:id/close", close))
}

fn refuse_repeated_names(plan: Plan) {
  if plan.field_with_repeat() is some(field) {
    fail error.with_field(error.bad_request("a name is used twice", code: "repeated_name"), field)
  }
}

fn create(caller: SignedIn<Text>, request: Request, plan: Plan) -> Response {
  refuse_repeated_names(plan)
  receipts.write_draft(request, caller, plan, (state, tx, draft) => {
    id = tx.new_id()
    state.rounds.insert(id, Private(tx.user_id, draft))
    :created(id)
  })
}

fn list(caller: SignedIn<Text>, request: Request, wanted: PageWanted) -> RoundList {
  database.read(request, state => {
    rows = state.rounds.all_with_key(it => it.engineer, caller.id)
    page = rows.page(wanted.from, wanted.limit, (id, _) => {
      round = access.engineer(state, caller.id, id).round
      RoundSummary { id, title: round.plan.title, status: round.status }
    })

    RoundList { rounds: page.items, next: page.next }
  })
}

fn show(caller: SignedIn<Text>, request: Request, id: Str) -> RoundReply {
  database.read(request, state => reply_for(id, access.engineer(state, caller.id, id).round))
}

fn replace_plan(caller: SignedIn<Text>, request: Request, id: Str, plan: Plan) -> Response {
  refuse_repeated_names(plan)
  receipts.write_draft(request, caller, plan, (state, tx, draft) => {
    engineer = access.engineer(state, tx.user_id, id)
    engineer.round.status.must_be(:draft)
    round_audio.follow_plan(edit state, edit tx, engineer, draft.plan)
    state.rounds.put(id, Private(tx.user_id, draft))
    :changed(id)
  })
}

fn delete(caller: SignedIn<Text>, request: Request, id: Str) -> Response {
  database.write(request, caller, (state, tx) => {
    engineer = access.engineer(state, tx.user_id, id)
    engineer.round.status.must_be(:draft)
    round_audio.drop_all(edit state, edit tx, engineer)
    state.rounds.remove(id)
    http.empty(204)
  })
}

fn as_open(round: Round) -> Round { Round { ..round, status: :open } }

fn open(caller: SignedIn<Text>, request: Request, id: Str) -> Response {
  receipts.write_step(request, caller, id, as_open, (state, tx, engineer, opened) => {
    engineer.round.status.must_be(:draft)
    if round_audio.refusal_to_open(state, engineer) is some(refusal) {
      return :refused(http.json(409, json.encode(refusal)))
    }

    round_id = engineer.round_id
    prove state.is_playable(round_id, opened.plan, private_rows.read_as(tx.user_id))
    state.rounds.put(round_id, Private(tx.user_id, opened))
    :changed(round_id)
  })
}

fn as_closed(round: Round) -> Round { Round { ..round, status: :closed } }

// The report is made in the same change that closes the round, so it has every score that was
// accepted.
fn close(caller: SignedIn<Text>, request: Request, id: Str) -> Response {
  receipts.write_step(request, caller, id, as_closed, (state, tx, engineer, closed) => {
    engineer.round.status.must_be(:open)
    round_id = engineer.round_id
    state.rounds.put(round_id, Private(tx.user_id, closed))

    submissions = access.engineer(state, tx.user_id, round_id).submissions(state)
    state.reports.insert(round_id, Private(tx.user_id, report.analyze(closed.plan, submissions)))
    :changed(round_id)
  })
}

fn show_report(caller: SignedIn<Text>, request: Request, id: Str) -> Report {
  database.read(request, state => access.engineer(state, caller.id, id).report(state))
}
