// The engineer's routes for a round's listeners.
import error
import json { Json }
import server/http { Created, Reply, Request, Response, SignedIn }
import server/private_rows { Private }
import server/verbs { Verbs }
import ./access
import ./sheet { CuedTrial }
import ./state { database, Seat }
import ./trial

pub fn add_routes(edit router: http.Router<Text>) {
  router.write("POST /rounds/:id/listeners", enroll)
  router.read("GET /rounds/:id/listeners", list)
  router.read("GET /rounds/:id/listeners/:listener/cues", show_cues)
}

// The name that the listener signed up with.
data NewListener is Json { name: Text }
data ListenerReply is Json { id: Text, name: Text, trials_rated: Int }

fn enroll(caller: SignedIn<Text>, request: Request, id: Str, new: NewListener) -> Response {
  database.write(request, caller, (state, tx) => {
    round = access.engineer(state, tx.user_id, id).round
    round.status.must_be(:open)
    member = tx.members.by_name(new.name)
      else fail error.bad_request("nobody has signed up with that name", code: "unknown_member")
    if member.id == tx.user_id {
      fail error.conflict("the engineer knows the codes, so can't listen", code: "own_round")
    }

    if state.seats.has((id, member.id)) {
      fail error.conflict("they're already a listener", code: "already_enrolled")
    }

    state.seats.insert((id, member.id), Private(tx.user_id, Seat { name: member.name }))
    for at, dealt in trial.deal(round.plan) {
      state.trials.insert((id, member.id, at + 1), Private(tx.user_id, dealt))
    }

    Created(ListenerReply { id: member.id, name: member.name, trials_rated: 0 }).respond()
  })
}

data PanelReply is Json { listeners: List<ListenerReply> }

fn list(caller: SignedIn<Text>, request: Request, id: Str) -> PanelReply {
  database.read(request, state => {
    engineer = access.engineer(state, caller.id, id)
    PanelReply {
      listeners: engineer.seats(state).map(((listener_id, seat)) => ListenerReply {
        id: listener_id,
        name: seat.name,
        trials_rated: engineer.trials_rated(state, listener_id),
      }),
    }
  })
}

data CueSheet is Json { trials: List<CuedTrial> }

fn show_cues(caller: SignedIn<Text>, request: Request, id: Str, listener: Str) -> CueSheet {
  database.read(request, state => {
    CueSheet { trials: access.engineer(state, caller.id, id).cue_sheet(state, listener) }
  })
}
