// The stored data, and the rules that every change to it has to pass.
part gathering, quota

import error
import server/private_rows { Private, Reader }
import server/saved_state { Tx }
import server/store
import ./plan { Plan }
import ./recordings { ClipAudio }
import ./report { Report }
import ./trial { Trial }

pub type Status = draft | open | closed
pub data Round { plan: Plan, status: Status = :draft }

// Fails with 409 unless the round has reached this status, and no later one.
pub fn Status.must_be(self, wanted: Status) {
  claim succeeds == (self == wanted)

  if self == wanted { return }
  fail match self {
    :draft => error.conflict("the round hasn't opened", code: "round_is_draft")
    :open => error.conflict("the round is open", code: "round_is_open")
    :closed => error.conflict("the round has closed", code: "round_is_closed")
  }
}

pub data RoundIndexes { engineer: store.Index<Text> }

pub RoundIndexes is store.Indexes<Text, Private<Round>> {
  fn add_keys(edit self, _id: Text, round: Private<Round>) { @engineer.add(round.owner) }
}

// A listener's place in a round.
pub data Seat { name: Text }

pub type SeatKey = (Text, Text)        // The ids of the round and the listener.
pub type TrialKey = (Text, Text, Int)  // The same, and the trial's number.

pub data SeatIndexes { listener: store.Index<Text> }

pub SeatIndexes is store.Indexes<SeatKey, Private<Seat>> {
  fn add_keys(edit self, key: SeatKey, _seat: Private<Seat>) { @listener.add(key.1) }
}

pub type ClipKey = (Text, Int)  // The round's id, and the clip's position in its plan.

pub data AudioIndexes { bytes: store.Index<Text>, file: store.Index<Text> }

pub AudioIndexes is store.Indexes<ClipKey, Private<ClipAudio>> {
  fn add_keys(edit self, _key: ClipKey, audio: Private<ClipAudio>) {
    stored = audio.read_for_index(@bytes).recordings()
    @bytes.add_amount(audio.owner, stored.sum(recording => recording.shape.sample_bytes()))
    for recording in stored { @file.add(recording.file) }
  }
}

// Every row's owner is the engineer who made the round. Only access.stet can look inside one.
pub type State {
  pub rounds: store.Table<Text, Private<Round>, store.InMemory, RoundIndexes> = store.Table(),
  pub seats: store.Table<SeatKey, Private<Seat>, store.InMemory, SeatIndexes> = store.Table(),
  pub trials: store.Table<TrialKey, Private<Trial>> = store.Table(),
  pub reports: store.Table<Text, Private<Report>> = store.Table(),

  // A clip has a row only while it has some audio.
  pub audio: store.Table<ClipKey, Private<ClipAudio>, store.InMemory, AudioIndexes> = store.Table(),
}

pub State is store.Tables

pub const database = saved_state.Database<State>.new()

pub State is saved_state.Stored {
  keeps_members = true
  keeps_jobs = true

  fn rules(before: State, after: State, edit tx: Tx) {
    State { rounds, seats, trials, reports, audio } = after

    only_own_rounds = rounds.all_old_rows(before.rounds, round => round.owner == tx.user_id)
      and rounds.all_new_values(before.rounds, round => round.owner, owner => owner == tx.user_id)
    kept_only_own_rounds = tx.keeps_rule("only its engineer can change a round", only_own_rounds)
    proved require kept_only_own_rounds

    rounds_move_forward = rounds.all_changes(before.rounds, (_, earlier, later) => {
      round_may_become(
        earlier.map(row => contents(row, private_rows.read_as(row.owner))),
        later.map(row => contents(row, private_rows.read_as(row.owner))),
      )
    })

    kept_rounds_move_forward = tx.keeps_rule(
      "a round's plan is fixed once it opens, and it never reopens",
      rounds_move_forward,
    )
    proved require kept_rounds_move_forward

    seats_are_fair = seats.all_changes(before.seats, ((round_id, listener_id), earlier, later) => {
      if before.open_plan(round_id, private_rows.read_as(tx.user_id)) is none { return false }
      stored = later else return true
      earlier is none and stored.owner == tx.user_id and listener_id != tx.user_id
    })

    kept_seats_are_fair =
      tx.keeps_rule("the engineer enrolls others in an open round, or removes them", seats_are_fair)
    proved require kept_seats_are_fair

    leaves_whole = seats.all_changes(before.seats, ((round_id, listener_id), _, later) => {
      later is not none or after.trials_of(round_id, listener_id).is_empty()
    })
      and trials.all_changes(before.trials, ((round_id, listener_id, _), _, later) => {
        seat = (round_id, listener_id)
        later is not none or (before.seats.has(seat) and not seats.has(seat))
      })

    kept_leaves_whole =
      tx.keeps_rule("a listener and their trials are only removed together", leaves_whole)
    proved require kept_leaves_whole

    keeps_ratings = trials.all_changes(before.trials, (_, earlier, later) => {
      stored = earlier else return true
      later is not none or contents(stored, private_rows.read_as(stored.owner)).scores is none
    })

    kept_keeps_ratings =
      tx.keeps_rule("a trial that has been rated is never removed", keeps_ratings)
    proved require kept_keeps_ratings

    trials_are_fair = trials.all_changes(before.trials, ((round_id, _, _), earlier, later) => {
      stored = later else return true
      reader = private_rows.read_as(stored.owner)
      plan = before.open_plan(round_id, reader) else return false
      trial = contents(stored, reader)
      dealt = earlier else return stored.owner == tx.user_id and trial.fits(plan)
      dealt.owner == stored.owner and trial.is_dealt_like(contents(dealt, reader))
    })

    kept_trials_are_fair =
      tx.keeps_rule("a trial is dealt from its round's plan, and stays as dealt", trials_are_fair)
    proved require kept_trials_are_fair

    only_own_scores = trials.all_changes(before.trials, ((_, listener_id, _), earlier, later) => {
      stored = later else return true
      is_rated = contents(stored, private_rows.read_as(stored.owner)).scores is not none
      if earlier is none { not is_rated } else { is_rated and listener_id == tx.user_id }
    })

    kept_only_own_scores =
      tx.keeps_rule("only its listener can score a trial, and nobody can clear it", only_own_scores)
    proved require kept_only_own_scores

    reports_are_final = reports.all_changes(before.reports, (round_id, earlier, later) => {
      reader = private_rows.read_as(tx.user_id)
      earlier is none
        and later?.owner == tx.user_id
        and before.open_plan(round_id, reader) is not none
        and after.open_plan(round_id, reader) is none
    })

    kept_reports_are_final =
      tx.keeps_rule("a report is made as its round closes, and never changes", reports_are_final)
    proved require kept_reports_are_final

    closes_with_report = rounds.all_changes(before.rounds, (round_id, _, later) => {
      stored = later else return true
      reader = private_rows.read_as(stored.owner)
      round = contents(stored, reader)
      round.status != :closed
        or reports.get(round_id) is some(saved)
          and contents(saved, reader).limits == round.plan.limits
    })

    kept_closes_with_report =
      tx.keeps_rule("a round closes with a report under its own limits", closes_with_report)
    proved require kept_closes_with_report

    // A new report is the analysis of the round's stored plan and of all of its stored scores. This
    // is only proved, since checking it would make the report a second time.
    if not tx.skips_proof {
      proved require every round_id: Text {
        if before.reports.row(round_id) is none and reports.row(round_id) is some(saved) {
          after.is_report_of(round_id, saved)
        }
      }
    }

    audio_is_fixed = audio.all_changes(before.audio, ((round_id, _), _, later) => {
      status = before.round(round_id, private_rows.read_as(tx.user_id))?.status
      stored = later else return status == :draft or status == :closed
      status == :draft and stored.owner == tx.user_id
    })

    kept_audio_is_fixed = tx.keeps_rule(
      "only its engineer changes a round's audio, in a draft, or drops it after the closing",
      audio_is_fixed,
    )
    proved require kept_audio_is_fixed

    audio_fits = rounds.all_changes(before.rounds, (id, _, _) => {
      audio.all().under(id).to_list().all(((key, stored)) => after.has_place_for(key, stored))
    })
      and audio.all_changes(before.audio, (key, _, later) => {
        after.has_place_for(key, later else return true)
      })

    tx.guard_rule("audio is kept only for the versions in its round's plan", audio_fits)

    opens_playable = rounds.all_changes(before.rounds, (round_id, _, later) => {
      stored = later else return true
      reader = private_rows.read_as(stored.owner)
      round = contents(stored, reader)
      round.status != :open or after.is_playable(round_id, round.plan, reader)
    })

    kept_opens_playable = tx.keeps_rule(
      "a round opens with all of its audio or none, in one format for each clip",
      opens_playable,
    )
    proved require kept_opens_playable

    has_room =
      seats.all_changes(before.seats, ((round_id, _), _, _) => seats.count_under(round_id) <= 200)
    tx.guard_rule("a round has at most 200 listeners", has_room, message: "The round is full.")

    within_quota = rounds.all_new_values(
      before.rounds,
      round => round.owner,
      owner => rounds.count_by(it => it.engineer, owner) <= 1_000,
    )
    tx.guard_rule(
      "an engineer has at most 1,000 rounds",
      within_quota,
      message: "You have too many rounds.",
    )

    within_room = rounds.all_changes(before.rounds, (id, _, _) => after.has_room_for(id, before))
      and seats.all_changes(before.seats, ((id, _), _, _) => after.has_room_for(id, before))
    tx.guard_rule(
      "an engineer's rounds have at most 250,000 entries",
      within_room,
      message: "Your rounds take up too much room.",
    )

    // Only its engineer can add to a round's audio, so nobody else's total can have grown.
    tx.guard_rule(
      "an engineer has at most 4 GiB of audio",
      audio.sum_by(it => it.bytes, tx.user_id) <= max_audio_bytes,
      message: "Your audio takes up too much room.",
    )
  }
}

pub fn contents<T: Copy>(row: Private<T>, reader: Reader) -> T {
  row.read(reader) else panic("a row is read as its owner")
}

// None stands for a round that doesn't exist.
fn round_may_become(earlier: Round?, later: Round?) -> Bool {
  from = earlier else return later?.status == :draft
  to = later else return from.status == :draft
  match from.status {
    :draft => to.status == :draft or (to.status == :open and to.plan == from.plan)
    :open => to.status != :draft and to.plan == from.plan
    :closed => to == from
  }
}

// Returns none unless the round is the reader's.
fn State.round(self, round_id: Str, reader: Reader) -> Round? {
  stored = try @rounds.get(round_id)
  try stored.read(reader)
}

// Returns none unless the round is open, and is the reader's.
fn State.open_plan(self, round_id: Str, reader: Reader) -> Plan? {
  round = try @round(round_id, reader)
  if round.status == :open { round.plan } else { none }
}

pub fn State.has_audio(self, round_id: Str) -> Bool { @audio.count_under(round_id) > 0 }

pub fn State.uses_file(self, name: Str) -> Bool { @audio.count_by(it => it.file, name) > 0 }

pub fn State.drop_audio(edit self, round_id: Str) { _ = @audio.remove_range(:under(round_id)) }

fn State.has_place_for(self, key: ClipKey, stored: Private<ClipAudio>) -> Bool {
  reader = private_rows.read_as(stored.owner)
  round = @round(key.0, reader) else return false
  audio = contents(stored, reader)
  0 <= key.1 < round.plan.clips.size
    and audio.methods.size == round.plan.methods.size
    and not audio.is_blank()
}

// Whether the round has no audio, or all of it, in one format for each clip.
pub fn State.is_playable(self, round_id: Str, plan: Plan, reader: Reader) -> Bool {
  not @has_audio(round_id) or every clip in 0..plan.clips.size {
    @audio.get((round_id, clip))?.read(reader) is some(versions)
      and versions.is_complete()
      and versions.has_one_format()
  }
}
