// Makes the writes that reply with a whole round.
//
// A change's reply is stored for a day under any idempotency key, and a plan is too large for that.
// So the change replies with just a receipt, and the real reply is made from that afterward. A
// repeat runs no change, and has to get the same reply whatever has happened since.
import error
import json { Json }
import server/http { Created, Reply, Request, Response, SignedIn }
import server/saved_state { Tx }
import ./access { Engineer }
import ./plan { Plan }
import ./state { database, Round, State, Status }

pub data RoundReply is Json { id: Text, status: Status, plan: Plan }

pub fn reply_for(id: Str, round: Round) -> RoundReply {
  RoundReply { id, status: round.status, plan: round.plan }
}

// How a change ended: with its round saved under this id, or with a refusal that isn't an Error.
pub type Ending = created(Text) | changed(Text) | refused(Response)

// Has `save` store a draft, and replies with it. The draft may be replaced or deleted before a
// repeat, so the reply never reads it back.
pub fn write_draft(
  request: Request,
  caller: SignedIn<Text>,
  plan: Plan,
  save: fn(edit State, edit Tx, take Round) -> Ending fails error.Error,
) -> Response {
  reply = database.write(request, caller, (state, tx) => {
    respond(save(edit state, edit tx, Round { plan }))
  })

  in_full(reply, () => Round { plan })
}

// Has `save` store what `step` makes of the caller's round, and replies with that. A repeat takes
// the step from the round as it is by then, so `step` has to open or close it. After that it's
// never removed, and its plan never changes. `save` should use the Engineer's `round_id`, since the
// proof of a change doesn't know that the handler's own id is the same.
pub fn write_step(
  request: Request,
  caller: SignedIn<Text>,
  id: Str,
  step: fn(Round) -> Round,
  save: fn(edit State, edit Tx, Engineer, take Round) -> Ending fails error.Error,
) -> Response {
  reply = database.write(request, caller, (state, tx) => {
    engineer = access.engineer(state, tx.user_id, id)
    respond(save(edit state, edit tx, engineer, step(engineer.round)))
  })

  in_full(reply, () => step(access.engineer(database.state(), caller.id, id).round))
}

data Receipt is Json { id: Text }

fn respond(take ending: Ending) -> Response {
  match take ending {
    :created(id) => Created(Receipt { id }).respond()
    :changed(id) => http.json_of(200, Receipt { id })
    :refused(refusal) => refusal
  }
}

// `round` isn't called for a refusal.
fn in_full(reply: Response, round: fn() -> Round fails error.Error) -> Response {
  if reply.status >= 400 { return reply }
  body = reply.bytes() else panic("a receipt has no secret")
  receipt = json.decode<Receipt>(body) catch _ { panic("a change replies with a receipt") }
  full = http.json_of(reply.status, reply_for(receipt.id, round()))
  if reply.is_repeat { full.as_repeat() } else { full }
}
