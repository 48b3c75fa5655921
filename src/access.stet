// Who may see and do what. Handlers look inside rows only through these functions.
import error
import server/private_rows { Reader }
import ./state { Round, State }

// Shows that the caller made this round.
pub check Engineer { pub round_id: Text, pub round: Round, reader: Reader }

// Someone else's round gets 404, as if it didn't exist.
pub fn engineer(state: State, user_id: Str, round_id: Str) -> Engineer {
  claim if succeeds {
    result.round_id == round_id
      and result.reader.owner == user_id
      and state.rounds.row(round_id) is some(stored)
      and stored.owner == user_id
  }

  reader = private_rows.read_as(user_id)
  stored = error.found(state.rounds.get(round_id))
  round = error.found(stored.read(reader))
  Engineer { round_id, round, reader }
}
