// Proves that an outsider gets nothing from a round, that no reply to a listener depends on which
// versions are behind the codes, apart from the samples that they're played, and that the
// engineer's views of the panel don't depend on the scores. As in guarantees.stet, each public
// function is a theorem, which `stet prove` checks and which never has to run.
//
// To show that something is hidden, a function makes a reply in two worlds, and compares refusals
// too. The worlds differ in one trial, which may be anyone's, so by repeating that they may differ
// in every trial.
import error
import server/private_rows { Private, Reader }
import ./access
import ./listening { NewScores }
import ./paging { PageWanted }
import ./panel
import ./plan { Plan }
import ./recordings { Playback, Recording }
import ./sheet { CuedTrial }
import ./state { State, TrialKey }
import ./trial { Trial }
import ./wav { Shape }

type Outcome<T> = replied(T) | refused(error.Error)

fn outcome<T>(reply: fn() -> T fails error.Error) -> Outcome<T> {
  :replied(reply() catch refusal { return :refused(refusal) })
}

// Someone who isn't on a round's panel, as after their removal, can't see, hear or score anything
// in it.
pub fn outsider_gets_nothing(
  edit state: State,
  user_id: Str,
  id: Str,
  number: Int,
  code: Str,
  new: NewScores,
  wanted: PageWanted,
) -> Bool {
  proved require state.seats.row((id, user_id)) is none
  claim if succeeds { result }

  outcome(() => listening.sheet_reply(state, user_id, id)) is :refused(_)
    and outcome(() => listening.audio_reply(state, user_id, id, number, code)) is :refused(_)
    and outcome(() => listening.save_scores(edit state, user_id, id, number, new)) is :refused(_)
    and listening.list_reply(state, user_id, wanted).rounds.all(round => round.id != id)
}

// Two trials that may differ only in which versions are behind their codes.
pub data Reshuffle { key: TrialKey, owner: Text, one: Trial, other: Trial }
  where one.clip == other.clip and one.codes == other.codes and one.scores == other.scores

pub fn list_hides_versions(
  edit state: State,
  secret: Reshuffle,
  user_id: Str,
  wanted: PageWanted,
) -> ProofOnly<Bool> fails nothing {
  claim result

  state.trials.put(secret.key, Private(secret.owner, secret.one))
  one = outcome(() => listening.list_reply(state, user_id, wanted))
  state.trials.put(secret.key, Private(secret.owner, secret.other))
  other = outcome(() => listening.list_reply(state, user_id, wanted))
  proof_only(identical(one, other))
}

pub fn sheet_hides_versions(
  edit state: State,
  secret: Reshuffle,
  user_id: Str,
  id: Str,
) -> ProofOnly<Bool> fails nothing {
  claim result

  state.trials.put(secret.key, Private(secret.owner, secret.one))
  one = outcome(() => listening.sheet_reply(state, user_id, id))
  spec first = state
  state.trials.put(secret.key, Private(secret.owner, secret.other))
  other = outcome(() => listening.sheet_reply(state, user_id, id))
  proof rows_line_up(first, state, secret.key, id, user_id)
  prove if one is :replied(a) and other is :replied(b) {
    a.trials.size == b.trials.size
      and every at, trial in a.trials { identical(trial, b.trials[at]) }
  }

  prove if one is :replied(a) and other is :replied(b) { identical(a.trials, b.trials) }
  proof_only(identical(one, other))
}

// A Playback's shape makes the reply's header, and its clip's files decide whether it's refused.
// Only the samples may differ.
fn apart_from_samples(playback: Playback) -> (Shape, List<Recording>) {
  (playback.shape, playback.clip)
}

pub fn audio_hides_versions(
  edit state: State,
  secret: Reshuffle,
  user_id: Str,
  id: Str,
  number: Int,
  code: Str,
) -> ProofOnly<Bool> fails nothing {
  claim result

  state.trials.put(secret.key, Private(secret.owner, secret.one))
  one = outcome(() => apart_from_samples(listening.audio_reply(state, user_id, id, number, code)))
  state.trials.put(secret.key, Private(secret.owner, secret.other))
  other = outcome(() => apart_from_samples(listening.audio_reply(state, user_id, id, number, code)))
  proof_only(identical(one, other))
}

pub fn scoring_hides_versions(
  edit state: State,
  secret: Reshuffle,
  user_id: Str,
  id: Str,
  number: Int,
  new: NewScores,
) -> ProofOnly<Bool> fails nothing {
  claim result

  start = copy state
  state.trials.put(secret.key, Private(secret.owner, secret.one))
  one = outcome(() => listening.save_scores(edit state, user_id, id, number, new))
  state = start
  state.trials.put(secret.key, Private(secret.owner, secret.other))
  other = outcome(() => listening.save_scores(edit state, user_id, id, number, new))
  proof_only(identical(one, other))
}

// Two ratings of the same trial. That it has been rated isn't a secret.
pub data Rescore { key: TrialKey, owner: Text, one: Trial, other: Trial }
  where one.is_dealt_like(other) and one.scores is not none and other.scores is not none

pub fn panel_hides_scores(
  edit state: State,
  secret: Rescore,
  user_id: Str,
  id: Str,
) -> ProofOnly<Bool> fails nothing {
  claim result

  state.trials.put(secret.key, Private(secret.owner, secret.one))
  one = outcome(() => panel.list_reply(state, user_id, id))
  spec first = state
  state.trials.put(secret.key, Private(secret.owner, secret.other))
  other = outcome(() => panel.list_reply(state, user_id, id))
  spec reader = private_rows.read_as(user_id)
  prove every listener: Text {
    first.trial_rows(id, listener).count(row => row.1.read(reader)?.scores is not none)
      == state.trial_rows(id, listener).count(row => row.1.read(reader)?.scores is not none)
  } by {
    as_many_are_rated(first, state, secret, id, listener, reader)
  }

  proof_only(identical(one, other))
}

pub fn cues_hide_scores(
  edit state: State,
  secret: Rescore,
  user_id: Str,
  id: Str,
  listener_id: Str,
) -> ProofOnly<Bool> fails nothing {
  claim result

  state.trials.put(secret.key, Private(secret.owner, secret.one))
  one = outcome(() => panel.cues_reply(state, user_id, id, listener_id))
  spec first = state
  state.trials.put(secret.key, Private(secret.owner, secret.other))
  other = outcome(() => panel.cues_reply(state, user_id, id, listener_id))
  spec reader = private_rows.read_as(user_id)
  prove if one is :replied(a) and other is :replied(b) { identical(a.trials, b.trials) } by {
    if one is :replied(a)
        and other is :replied(b)
        and state.rounds.row(id)?.read(reader) is some(round) {
      cues_agree(first, state, secret, id, listener_id, reader, round.plan, a.trials, b.trials)
    }
  }

  proof_only(identical(one, other))
}

pub fn removal_hides_scores(
  edit state: State,
  secret: Rescore,
  user_id: Str,
  id: Str,
  listener_id: Str,
) -> ProofOnly<Bool> fails nothing {
  claim result

  start = copy state
  state.trials.put(secret.key, Private(secret.owner, secret.one))
  spec first = state
  one = outcome(() => panel.remove_listener(edit state, user_id, id, listener_id))
  state = start
  state.trials.put(secret.key, Private(secret.owner, secret.other))
  proof as_many_are_rated(first, state, secret, id, listener_id, private_rows.read_as(user_id))
  other = outcome(() => panel.remove_listener(edit state, user_id, id, listener_id))
  proof_only(identical(one, other))
}

// Replacing one trial leaves each listener with the same rows, in the same order.
proof fn rows_line_up(first: State, second: State, key: TrialKey, round_id: Str, listener_id: Str) {
  require second.trials.differs_only_at(first.trials, key)
  require first.trials.row(key) is not none and second.trials.row(key) is not none

  spec rows = first.trial_rows(round_id, listener_id)
  spec others = second.trial_rows(round_id, listener_id)
  claim rows.size == others.size
  claim every at, (found, row) in rows {
    others[at].0 == found
      and identical(first.trials.row(found), some(row))
      and identical(second.trials.row(found), some(others[at].1))
  }

  prove first.trials.entries().map(row => row.0) == second.trials.entries().map(row => row.0)
  prove rows.map(row => row.0) == others.map(row => row.0)
}

spec fn Rescore.separates(self, first: State, second: State) -> Bool {
  second.trials.differs_only_at(first.trials, @key)
    and identical(first.trials.row(@key), some(Private(@owner, @one)))
    and identical(second.trials.row(@key), some(Private(@owner, @other)))
}

proof fn as_many_are_rated(
  first: State,
  second: State,
  secret: Rescore,
  round_id: Str,
  listener_id: Str,
  reader: Reader,
) {
  require secret.separates(first, second)

  spec rows = first.trial_rows(round_id, listener_id)
  spec others = second.trial_rows(round_id, listener_id)
  claim rows.count(row => row.1.read(reader)?.scores is not none)
    == others.count(row => row.1.read(reader)?.scores is not none)

  rows_line_up(first, second, secret.key, round_id, listener_id)
  prove every at, row in rows {
    (row.1.read(reader)?.scores is none) == (others[at].1.read(reader)?.scores is none)
  } by {
    if row.0 != secret.key { prove identical(row.1, others[at].1) }
  }
}

proof fn cues_agree(
  first: State,
  second: State,
  secret: Rescore,
  round_id: Str,
  listener_id: Str,
  reader: Reader,
  plan: Plan,
  one: [CuedTrial],
  other: [CuedTrial],
) {
  require secret.separates(first, second)
  require access.are_cues_for(one, first.trial_rows(round_id, listener_id), plan, reader)
  require access.are_cues_for(other, second.trial_rows(round_id, listener_id), plan, reader)

  claim identical(one, other)

  rows_line_up(first, second, secret.key, round_id, listener_id)
  spec rows = first.trial_rows(round_id, listener_id)
  spec others = second.trial_rows(round_id, listener_id)
  prove every at in 0..one.size { identical(one[at], other[at]) } by {
    if rows[at].1.read(reader) is some(a) and others[at].1.read(reader) is some(b) {
      sheet.scores_are_hidden(one[at], other[at], rows[at].0.2, plan, a, b)
    }
  }
}
