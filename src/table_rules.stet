// The rules that every change has to pass, a table at a time. A rule with `keeps_rule` is proved of
// every route, and is also checked on every write. One with `guard_rule` is only checked.
part of state

// A rule has to judge every engineer's rows. Keep this private, so that no handler can use it.
fn read_as_owner<T: Copy>(row: Private<T>) -> T { contents(row, reader_for(row)) }

fn reader_for<T>(row: Private<T>) -> Reader { private_rows.read_as(row.owner) }

fn caller_reader(tx: Tx) -> Reader { private_rows.read_as(tx.user_id) }

// Returns none unless the round is the reader's.
fn State.round(self, round_id: Str, reader: Reader) -> Round? {
  stored = try @rounds.get(round_id)
  try stored.read(reader)
}

// Returns none unless the round is open, and is the reader's.
fn State.open_plan(self, round_id: Str, reader: Reader) -> Plan? {
  round = try @round(round_id, reader)
  if round.status == :open { round.plan } else { none }
}

fn round_rules(before: State, after: State, edit tx: Tx) {
  rounds = after.rounds

  only_own_rounds = rounds.all_old_rows(before.rounds, round => round.owner == tx.user_id)
    and rounds.all_new_values(before.rounds, round => round.owner, owner => owner == tx.user_id)
  kept_only_own_rounds = tx.keeps_rule("only its engineer can change a round", only_own_rounds)
  proved require kept_only_own_rounds

  rounds_move_forward = rounds.all_changes(before.rounds, (_, earlier, later) => {
    round_may_become(earlier.map(row => read_as_owner(row)), later.map(row => read_as_owner(row)))
  })

  kept_rounds_move_forward = tx.keeps_rule(
    "a round's plan is fixed once it opens, and it never reopens",
    rounds_move_forward,
  )
  proved require kept_rounds_move_forward
}

// None stands for a round that doesn't exist.
fn round_may_become(earlier: Round?, later: Round?) -> Bool {
  from = earlier else return later?.status == :draft
  to = later else return from.status == :draft
  match from.status {
    :draft => to.status == :draft or (to.status == :open and to.plan == from.plan)
    :open => to.status != :draft and to.plan == from.plan
    :closed => to == from
  }
}

fn seat_rules(before: State, after: State, edit tx: Tx) {
  State { seats, trials, .. } = after

  seats_are_fair = seats.all_changes(before.seats, ((round_id, listener_id), earlier, later) => {
    if before.open_plan(round_id, caller_reader(tx)) is none { return false }
    stored = later else return true
    earlier is none and stored.owner == tx.user_id and listener_id != tx.user_id
  })

  kept_seats_are_fair =
    tx.keeps_rule("the engineer enrolls others in an open round, or removes them", seats_are_fair)
  proved require kept_seats_are_fair

  leaves_whole = seats.all_changes(before.seats, ((round_id, listener_id), _, later) => {
    later is not none or after.read_trial_rows(round_id, listener_id).is_empty()
  })
    and trials.all_changes(before.trials, ((round_id, listener_id, _), _, later) => {
      seat = (round_id, listener_id)
      later is not none or (before.seats.has(seat) and not seats.has(seat))
    })

  kept_leaves_whole =
    tx.keeps_rule("a listener and their trials are only removed together", leaves_whole)
  proved require kept_leaves_whole
}

fn trial_rules(before: State, after: State, edit tx: Tx) {
  trials = after.trials

  keeps_ratings = trials.all_changes(before.trials, (_, earlier, later) => {
    stored = earlier else return true
    later is not none or read_as_owner(stored).scores is none
  })

  kept_keeps_ratings = tx.keeps_rule("a trial that has been rated is never removed", keeps_ratings)
  proved require kept_keeps_ratings

  trials_are_fair = trials.all_changes(before.trials, ((round_id, _, _), earlier, later) => {
    stored = later else return true
    plan = before.open_plan(round_id, reader_for(stored)) else return false
    trial = read_as_owner(stored)
    dealt = earlier else return stored.owner == tx.user_id and trial.fits(plan)
    dealt.owner == stored.owner and trial.is_dealt_like(read_as_owner(dealt))
  })

  kept_trials_are_fair =
    tx.keeps_rule("a trial is dealt from its round's plan, and stays as dealt", trials_are_fair)
  proved require kept_trials_are_fair

  only_own_scores = trials.all_changes(before.trials, ((_, listener_id, _), earlier, later) => {
    is_rated = read_as_owner(later else return true).scores is not none
    if earlier is none { not is_rated } else { is_rated and listener_id == tx.user_id }
  })

  kept_only_own_scores =
    tx.keeps_rule("only its listener can score a trial, and nobody can clear it", only_own_scores)
  proved require kept_only_own_scores
}

// What a new report has to be made from is at the end of `State.rules`.
fn report_rules(before: State, after: State, edit tx: Tx) {
  State { rounds, reports, .. } = after

  reports_are_final = reports.all_changes(before.reports, (round_id, earlier, later) => {
    earlier is none
      and later?.owner == tx.user_id
      and before.open_plan(round_id, caller_reader(tx)) is not none
      and after.open_plan(round_id, caller_reader(tx)) is none
  })

  kept_reports_are_final =
    tx.keeps_rule("a report is made as its round closes, and never changes", reports_are_final)
  proved require kept_reports_are_final

  closes_with_report = rounds.all_changes(before.rounds, (round_id, _, later) => {
    stored = later else return true
    round = read_as_owner(stored)
    round.status != :closed
      or reports.get(round_id) is some(saved)
        and contents(saved, reader_for(stored)).limits == round.plan.limits
  })

  kept_closes_with_report =
    tx.keeps_rule("a round closes with a report under its own limits", closes_with_report)
  proved require kept_closes_with_report
}

fn audio_rules(before: State, after: State, edit tx: Tx) {
  State { rounds, audio, .. } = after

  audio_is_fixed = audio.all_changes(before.audio, ((round_id, _), _, later) => {
    status = before.round(round_id, caller_reader(tx))?.status
    stored = later else return status == :draft or status == :closed
    status == :draft and stored.owner == tx.user_id
  })

  kept_audio_is_fixed = tx.keeps_rule(
    "only its engineer changes a round's audio, in a draft, or drops it after the closing",
    audio_is_fixed,
  )
  proved require kept_audio_is_fixed

  audio_fits = rounds.all_changes(before.rounds, (id, _, _) => {
    audio.all().under(id).to_list().all(((key, stored)) => after.has_place_for(key, stored))
  })
    and audio.all_changes(before.audio, (key, _, later) => {
      after.has_place_for(key, later else return true)
    })

  tx.guard_rule("audio is kept only for the versions in its round's plan", audio_fits)

  opens_playable = rounds.all_changes(before.rounds, (round_id, _, later) => {
    stored = later else return true
    round = read_as_owner(stored)
    round.status != :open or after.is_playable(round_id, round.plan, reader_for(stored))
  })

  kept_opens_playable = tx.keeps_rule(
    "a round opens with all of its audio or none, in one format for each clip",
    opens_playable,
  )
  proved require kept_opens_playable
}

fn State.has_place_for(self, key: ClipKey, stored: Private<ClipAudio>) -> Bool {
  round = @round(key.0, reader_for(stored)) else return false
  audio = read_as_owner(stored)
  0 <= key.1 < round.plan.clips.size
    and audio.methods.size == round.plan.methods.size
    and not audio.is_blank()
}

// Whether the round has no audio, or all of it, in one format for each clip.
pub fn State.is_playable(self, round_id: Str, plan: Plan, reader: Reader) -> Bool {
  not @has_audio(round_id) or every clip in 0..plan.clips.size {
    @audio.get((round_id, clip))?.read(reader) is some(versions)
      and versions.is_complete()
      and versions.has_one_format()
  }
}
