// The engineer's routes for a round's listeners.
import error
import json { Json }
import server/http { Created, Reply, Request, Response, SignedIn }
import server/private_rows { Private }
import server/store
import server/verbs { Verbs }
import ./access
import ./sheet { CuedTrial }
import ./state { database, Seat, SeatKey, State, TrialKey }
import ./trial { Trial }

pub fn add_routes(edit router: http.Router<Text>) {
  router.write("POST /rounds/:id/listeners", enroll)
  router.read("GET /rounds/:id/listeners", list)
  router.write("DELETE /rounds/:id/listeners/:listener", remove)
  router.read("GET /rounds/:id/listeners/:listener/cues", show_cues)
}

// The name that the listener logs in with. An email address is just a name, and is never confirmed.
data NewListener is Json { name: Text }
pub data ListenerReply is Json { id: Text, name: Text, trials_rated: Int }

fn enroll(caller: SignedIn<Text>, request: Request, id: Str, new: NewListener) -> Response {
  database.write(request, caller, (state, tx) => {
    round = access.engineer(state, tx.user_id, id).round
    round.status.must_be(:open)
    member = tx.members.any_by_name(new.name)
      else fail error.bad_request("nobody has signed up with that name", code: "unknown_member")
    if member.id == tx.user_id {
      fail error.conflict("the engineer knows the codes, so can't listen", code: "own_round")
    }

    if state.seats.has((id, member.id)) {
      fail error.conflict("they're already a listener", code: "already_enrolled")
    }

    state.seats.insert((id, member.id), Private(tx.user_id, Seat { name: member.name }))
    add_trials(edit state.trials, tx.user_id, (id, member.id), trial.deal(round.plan))
    Created(ListenerReply { id: member.id, name: member.name, trials_rated: 0 }).respond()
  })
}

type TrialTable = store.Table<TrialKey, Private<Trial>>

fn add_trials(edit rows: TrialTable, owner: Str, seat: SeatKey, dealt: [Trial]) {
  // This tells the proof of `State.rules` that no row is touched but the new ones.
  claim every key: TrialKey {
    if key.0 == seat.0 and key.1 == seat.1 and 1 <= key.2 <= dealt.size {
      (old rows).row(key) is none
        and identical(rows.row(key), some(Private(owner, dealt[key.2 - 1])))
    } else {
      identical(rows.row(key), (old rows).row(key))
    }
  }

  for at, new in dealt { rows.insert((seat.0, seat.1, at + 1), Private(owner, new)) }
}

fn remove(caller: SignedIn<Text>, request: Request, id: Str, listener: Str) -> Response {
  database.write(request, caller, (state, tx) => {
    remove_listener(edit state, tx.user_id, id, listener)
    tx.allow_when_full()  // A full disk mustn't leave the wrong member hearing the audio.
    http.empty(204)
  })
}

pub fn remove_listener(edit state: State, user_id: Str, id: Str, listener_id: Str) {
  engineer = access.engineer(state, user_id, id)
  engineer.round.status.must_be(:open)
  if not state.seats.has((id, listener_id)) { fail error.not_found() }

  // Only the controls may keep someone's ratings out of the report.
  if engineer.trials_rated(state, listener_id) > 0 {
    fail error.conflict("they've rated a trial, so have to stay", code: "listener_has_rated")
  }

  state.seats.remove((id, listener_id))
  _ = state.trials.remove_range(:under((id, listener_id)))
}

pub data PanelReply is Json { listeners: List<ListenerReply> }

// This and `show_cues` only pass their inputs to functions that secrecy.stet covers.
fn list(caller: SignedIn<Text>, request: Request, id: Str) -> PanelReply {
  database.read(request, state => list_reply(state, caller.id, id))
}

pub fn list_reply(state: State, user_id: Str, id: Str) -> PanelReply {
  engineer = access.engineer(state, user_id, id)
  PanelReply {
    listeners: engineer.seats(state).map(((listener_id, seat)) => ListenerReply {
      id: listener_id,
      name: seat.name,
      trials_rated: engineer.trials_rated(state, listener_id),
    }),
  }
}

pub data CueSheet is Json { trials: List<CuedTrial> }

fn show_cues(caller: SignedIn<Text>, request: Request, id: Str, listener: Str) -> CueSheet {
  database.read(request, state => cues_reply(state, caller.id, id, listener))
}

pub fn cues_reply(state: State, user_id: Str, id: Str, listener_id: Str) -> CueSheet {
  // It's that listener's sheet, with the names from the round's stored plan.
  spec reader = private_rows.read_as(user_id)
  claim if succeeds {
    state.rounds.row(id)?.read(reader) is some(round)
      and access.are_cues_for(result.trials, state.trial_rows(id, listener_id), round.plan, reader)
  }

  CueSheet { trials: access.engineer(state, user_id, id).cue_sheet(state, listener_id) }
}
