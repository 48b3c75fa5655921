// Who may see and do what. Handlers look inside rows only through these functions.
import error
import server/private_rows { Private, Reader }
import ./plan { Plan, Score }
import ./recordings { ClipAudio, Playback }
import ./report { Report, Submission }
import ./sheet { BlindTrial, CuedTrial }
import ./state { are_ratings_of, contents, Round, Seat, State, Status, TrialKey }
import ./trial { Rating, Trial }

// Shows that the caller made this round.
pub check Engineer { pub round_id: Text, pub round: Round, reader: Reader }

// Someone else's round gets 404, as if it didn't exist.
pub fn engineer(state: State, user_id: Str, round_id: Str) -> Engineer {
  claim succeeds == (state.rounds.row(round_id)?.owner == user_id)
  claim if succeeds {
    result.round_id == round_id
      and result.reader.owner == user_id
      and state.rounds.row(round_id) is some(stored)
      and stored.read(result.reader) == result.round
  }

  reader = private_rows.read_as(user_id)
  stored = error.found(state.rounds.get(round_id))
  round = error.found(stored.read(reader))
  Engineer { round_id, round, reader }
}

// Returns each listener's id and seat, in the order that they signed up.
pub fn Engineer.seats(self, state: State) -> List<(Text, Seat)> {
  rows = state.read_seat_rows(@round_id)
  rows.map((((_, listener_id), stored)) => (listener_id, contents(stored, @reader)))
}

pub fn Engineer.trials_rated(self, state: State, listener_id: Str) -> Int {
  claim result == state.trial_rows(@round_id, listener_id)
    .count(row => row.1.read(@reader)?.scores is not none)

  rows = state.read_trial_rows(@round_id, listener_id)
  rows.count(((_, stored)) => contents(stored, @reader).scores is not none)
}

pub spec fn are_cues_for(
  cued: [CuedTrial],
  rows: [(TrialKey, Private<Trial>)],
  plan: Plan,
  reader: Reader,
) -> Bool {
  cued.size == rows.size and every at, (key, stored) in rows {
    stored.read(reader) is some(trial) and cued[at].shows(key.2, plan, trial)
  }
}

pub fn Engineer.cue_sheet(self, state: State, listener_id: Str) -> List<CuedTrial> {
  claim succeeds == (state.seats.row((@round_id, listener_id)) is not none)
  claim if succeeds {
    are_cues_for(result, state.trial_rows(@round_id, listener_id), @round.plan, @reader)
  }

  if not state.seats.has((@round_id, listener_id)) { fail error.not_found() }
  rows = state.read_trial_rows(@round_id, listener_id)
  rows.map((((_, _, number), stored)) => sheet.cued(number, @round.plan, contents(stored, @reader)))
}

// This is the engineer's only way to the scores. An engineer who could watch them come in could
// close the round at a lucky moment.
pub fn Engineer.submissions(self, state: State) -> List<Submission> {
  claim succeeds == (@round.status == :closed)
  claim if succeeds { state.has_submissions(@round_id, @reader, result) }

  @round.status.must_be(:closed)
  @seats(state).map(((listener_id, seat)) => {
    Submission { name: seat.name, ratings: @ratings(state, listener_id) }
  })
}

fn Engineer.ratings(self, state: State, listener_id: Str) -> List<Rating> {
  claim are_ratings_of(result, state.trial_rows(@round_id, listener_id), @reader)

  rows = state.read_trial_rows(@round_id, listener_id)
  var ratings = List<Rating>()
  for (_, stored) in rows {
    if contents(stored, @reader).rating() is some(rating) { ratings.push(rating) }
  }

  ratings
}

pub fn Engineer.report(self, state: State) -> Report {
  claim succeeds == (@round.status == :closed)
  claim if succeeds { state.reports.row(@round_id)?.read(@reader) == result }

  @round.status.must_be(:closed)
  contents(state.reports.get(@round_id) else panic("a closed round has a report"), @reader)
}

// Returns the audio of each of the plan's clips.
pub fn Engineer.audio(self, state: State) -> List<ClipAudio> {
  claim result.size == @round.plan.clips.size
  claim every clip, audio in result {
    match state.audio.row((@round_id, clip)) {
      some(stored) => identical(stored.read(@reader), some(audio))
      none => audio.is_blank()
    }
  }

  List.filled_by(@round.plan.clips.size, clip => @clip_audio(state, clip))
}

pub fn Engineer.clip_audio(self, state: State, clip: Size) -> ClipAudio {
  stored = state.audio.get((@round_id, clip)) else return ClipAudio.empty(@round.plan)
  contents(stored, @reader)
}

// Shows that the caller is enrolled in this round. Its fields are private, so a listener's routes
// can't reach the methods, the limits or the versions behind the codes.
pub check Listener { round_id: Text, id: Text, round: Round, reader: Reader }

pub fn listener(state: State, user_id: Str, round_id: Str) -> Listener {
  claim succeeds == (state.seats.row((round_id, user_id)) is not none)
  claim if succeeds {
    result.round_id == round_id
      and result.id == user_id
      and state.rounds.row(round_id) is some(stored)
      and stored.read(result.reader) == result.round
  }

  if not state.seats.has((round_id, user_id)) { fail error.not_found() }
  stored = state.rounds.get(round_id) else panic("a round that has listeners is never removed")
  reader = private_rows.read_as(stored.owner)
  Listener { round_id, id: user_id, round: contents(stored, reader), reader }
}

pub fn Listener.title(self) -> Str { @round.plan.title }

pub fn Listener.status(self) -> Status { @round.status }

pub fn Listener.has_audio(self, state: State) -> Bool { state.has_audio(@round_id) }

pub fn Listener.trials(self, state: State) -> List<BlindTrial> {
  spec rows = state.trial_rows(@round_id, @id)
  claim result.size == rows.size
  claim every at, (key, stored) in rows {
    stored.read(@reader) is some(trial)
      and result[at].number == key.2
      and result[at].clip == @round.plan.clips.get(trial.clip)?.name
      and result[at].codes == trial.codes
      and result[at].scores == trial.scores
  }

  state.read_trial_rows(@round_id, @id).map((((_, _, number), stored)) => {
    trial = contents(stored, @reader)
    sheet.blind(number, @round.plan.clips[trial.clip].name, trial)
  })
}

// `code` is one of the trial's, or "reference" for the original.
pub fn Listener.playback(self, state: State, number: Int, code: Str) -> Playback {
  @round.status.must_be(:open)
  if not @has_audio(state) {
    fail error.new(404, "the round has no audio", code: "no_audio")
  }

  trial = contents(error.found(state.trials.get((@round_id, @id, number))), @reader)
  version = if code == "reference" { :original } else { error.found(trial.version_behind(code)) }
  stored =
    state.audio.get((@round_id, trial.clip)) else panic("a round opens with all of its audio")
  contents(stored, @reader).playback(version)
}

// Saves the scores for one trial, in place of any that the listener gave before.
pub fn Listener.rate(self, edit state: State, number: Int, scores: Map<Text, Score>) -> BlindTrial {
  spec wanted = (@round_id, @id, number)

  // A score for each code is accepted while the round is open, and nothing else is.
  claim succeeds
    == (@round.status == :open
      and (old state).trials.row(wanted)?.read(@reader) is some(dealt)
      and scores.size == dealt.codes.size
      and dealt.codes.all(code => scores.has(code)))

  // Each is saved under its code, and no other trial is touched.
  claim if succeeds {
    state.trials.differs_only_at((old state).trials, wanted)
      and state.trials.row(wanted)?.read(@reader) is some(saved)
      and saved.scores is some(given)
      and every at, code in saved.codes { scores.get(code) == given[at] }
  }

  key = (@round_id, @id, number)
  stored = error.found(state.trials.get(key))
  @round.status.must_be(:open)
  rated = contents(stored, @reader).with_scores(scores)
    else fail error.bad_request("give one score for each of the trial's codes", code: "wrong_codes")
  state.trials.put(key, Private(stored.owner, rated))
  sheet.blind(number, @round.plan.clips[rated.clip].name, rated)
}
