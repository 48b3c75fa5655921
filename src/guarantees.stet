// Proves what scoring, playing and removing a listener do. Each public function is a theorem: it
// makes the call that a route makes, and `stet prove` shows that its claims hold for every input.
// So it never has to run, and deleting it would delete the guarantee.
//
// The claims aren't on the routes' own functions, since the proofs in secrecy.stet would then go by
// those claims, and wouldn't look inside.
import server/private_rows
import ./listening { NewScores }
import ./panel
import ./recordings { ClipAudio, Playback }
import ./state { State, TrialKey }
import ./trial { Trial }

// The trial with this key, if its listener is enrolled and its round is open.
spec fn open_trial(state: State, key: TrialKey) -> Trial? {
  _ = try state.seats.row((key.0, key.1))
  stored = try state.rounds.row(key.0)
  reader = private_rows.read_as(stored.owner)
  if stored.read(reader)?.status == :open { state.trials.row(key)?.read(reader) } else { none }
}

// A listener's scores are accepted while the round is open, and go to the trial that they named.
pub fn scores_are_saved(edit state: State, user_id: Str, id: Str, number: Int, new: NewScores) {
  spec wanted = (id, user_id, number)
  claim succeeds
    == (open_trial(old state, wanted) is some(dealt)
      and new.scores.size == dealt.codes.size
      and dealt.codes.all(code => new.scores.has(code)))
  claim if succeeds {
    state.trials.differs_only_at((old state).trials, wanted)
      and open_trial(state, wanted) is some(saved)
      and saved.scores is some(given)
      and every at, code in saved.codes { new.scores.get(code) == given[at] }
  }

  _ = listening.save_scores(edit state, user_id, id, number, new)
}

spec fn stored_audio(state: State, id: Str, clip: Int) -> ClipAudio? {
  stored = try state.audio.row((id, clip))
  stored.read(private_rows.read_as(stored.owner))
}

// Only an open round's listener is played anything. It's the version at the code's place in their
// trial, which is where its score goes.
pub fn right_version_is_played(
  state: State,
  user_id: Str,
  id: Str,
  number: Int,
  code: Str,
) -> Playback {
  spec wanted = (id, user_id, number)
  claim succeeds
    == (open_trial(state, wanted) is some(dealt)
      and state.has_audio(id)
      and (code == "reference" or any known in dealt.codes { known == code }))
  claim if succeeds {
    open_trial(state, wanted) is some(dealt)
      and stored_audio(state, id, dealt.clip) is some(audio)
      and if code == "reference" {
        result.plays(audio.original)
      } else {
        every at, known in dealt.codes {
          if known == code { result.plays(audio.get(dealt.versions[at])) }
        }
      }
  }

  listening.audio_reply(state, user_id, id, number, code)
}

pub fn only_listener_is_removed(edit state: State, user_id: Str, id: Str, listener_id: Str) {
  // An open round's engineer can remove any of its listeners who has rated nothing.
  spec reader = private_rows.read_as(user_id)
  claim succeeds
    == ((old state).rounds.row(id)?.read(reader)?.status == :open
      and (old state).seats.row((id, listener_id)) is not none
      and every (_, stored) in (old state).trial_rows(id, listener_id) {
        stored.read(reader)?.scores is none
      })

  claim if fails { identical(state, old state) }

  // Their place and their trials go, and nothing else changes.
  claim if succeeds {
    state.seats.row((id, listener_id)) is none
      and state.seats.differs_only_at((old state).seats, (id, listener_id))
      and state.differs_only_in_seats_and_trials(old state)
      and every key: TrialKey {
        if key.0 == id and key.1 == listener_id {
          state.trials.row(key) is none
        } else {
          identical(state.trials.row(key), (old state).trials.row(key))
        }
      }
  }

  panel.remove_listener(edit state, user_id, id, listener_id)
}
