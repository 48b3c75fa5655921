// Proves that no reply to a listener depends on which versions are behind the codes. Nothing calls
// this code. Each function makes a reply in two worlds, and compares refusals too. The worlds
// differ in one trial, which may be anyone's, so by repeating that they may differ in every trial.
import error
import server/private_rows { Private }
import ./listening { NewScores }
import ./paging { PageWanted }
import ./state { State, TrialKey }
import ./trial { Trial }

type Outcome<T> = replied(T) | refused(error.Error)

fn outcome<T>(reply: fn() -> T fails error.Error) -> Outcome<T> {
  :replied(reply() catch refusal { return :refused(refusal) })
}

// Two trials that may differ only in which versions are behind their codes.
pub data Reshuffle { key: TrialKey, owner: Text, one: Trial, other: Trial }
  where one.clip == other.clip and one.codes == other.codes and one.scores == other.scores

pub fn list_hides_versions(
  edit state: State,
  secret: Reshuffle,
  user_id: Str,
  wanted: PageWanted,
) -> ProofOnly<Bool> fails nothing {
  claim result

  state.trials.put(secret.key, Private(secret.owner, secret.one))
  one = outcome(() => listening.list_reply(state, user_id, wanted))
  state.trials.put(secret.key, Private(secret.owner, secret.other))
  other = outcome(() => listening.list_reply(state, user_id, wanted))
  proof_only(identical(one, other))
}

pub fn sheet_hides_versions(
  edit state: State,
  secret: Reshuffle,
  user_id: Str,
  id: Str,
) -> ProofOnly<Bool> fails nothing {
  claim result

  state.trials.put(secret.key, Private(secret.owner, secret.one))
  one = outcome(() => listening.sheet_reply(state, user_id, id))
  spec rows = state.trial_rows(id, user_id)
  spec all_rows = state.trials.entries()
  state.trials.put(secret.key, Private(secret.owner, secret.other))
  other = outcome(() => listening.sheet_reply(state, user_id, id))
  spec other_rows = state.trial_rows(id, user_id)
  prove state.trials.entries().map(row => row.0) == all_rows.map(row => row.0)
  prove rows.map(row => row.0) == other_rows.map(row => row.0)
  prove every at, row in rows {
    row.0 == other_rows[at].0
      and if row.0 == secret.key {
        identical(row.1, Private(secret.owner, secret.one))
          and identical(other_rows[at].1, Private(secret.owner, secret.other))
      } else {
        identical(row.1, other_rows[at].1)
      }
  }

  prove if one is :replied(a) and other is :replied(b) {
    a.trials.size == b.trials.size
      and every at, trial in a.trials { identical(trial, b.trials[at]) }
  }

  prove if one is :replied(a) and other is :replied(b) { identical(a.trials, b.trials) }
  proof_only(identical(one, other))
}

pub fn scoring_hides_versions(
  edit state: State,
  secret: Reshuffle,
  user_id: Str,
  id: Str,
  number: Int,
  new: NewScores,
) -> ProofOnly<Bool> fails nothing {
  claim result

  start = copy state
  state.trials.put(secret.key, Private(secret.owner, secret.one))
  one = outcome(() => listening.save_scores(edit state, user_id, id, number, new))
  state = start
  state.trials.put(secret.key, Private(secret.owner, secret.other))
  other = outcome(() => listening.save_scores(edit state, user_id, id, number, new))
  proof_only(identical(one, other))
}
