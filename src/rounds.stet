// The engineer's routes for planning a round.
import error
import json { Json }
import server/http { Created, Reply, Request, Response, SignedIn }
import server/private_rows { Private }
import server/verbs { Verbs }
import ./plan { Plan }
import ./state { database, Round, Status }

pub fn add_routes(edit router: http.Router<Text>) { router.write("POST /rounds", create) }

data RoundReply is Json { id: Text, status: Status, plan: Plan }

fn reply_for(id: Str, round: Round) -> RoundReply {
  RoundReply { id, status: round.status, plan: round.plan }
}

fn refuse_repeated_names(plan: Plan) {
  if plan.field_with_repeat() is some(field) {
    fail error.with_field(error.bad_request("a name is used twice", code: "repeated_name"), field)
  }
}

fn create(caller: SignedIn<Text>, request: Request, plan: Plan) -> Response {
  refuse_repeated_names(plan)
  database.write(request, caller, (state, tx) => {
    id = tx.new_id()
    round = Round { plan }
    state.rounds.insert(id, Private(tx.user_id, round))
    Created(reply_for(id, round)).respond()
  })
}
