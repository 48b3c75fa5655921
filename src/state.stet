// The stored data. Every change to it has to pass the rules in table_rules.stet and quota.stet.
part gathering, quota, table_rules

import error
import server/private_rows { Private, Reader }
import server/saved_state { Tx }
import server/store
import ./plan { Plan }
import ./recordings { ClipAudio }
import ./report { Report }
import ./trial { Trial }

pub type Status = draft | open | closed
pub data Round { plan: Plan, status: Status = :draft }

// Fails with 409 unless the round has reached this status, and no later one.
pub fn Status.must_be(self, wanted: Status) {
  claim succeeds == (self == wanted)

  if self != wanted { fail @refusal() }
}

pub fn Status.must_not_be(self, unwanted: Status) {
  claim succeeds == (self != unwanted)

  if self == unwanted { fail @refusal() }
}

fn Status.refusal(self) -> error.Error {
  match self {
    :draft => error.conflict("the round hasn't opened", code: "round_is_draft")
    :open => error.conflict("the round is open", code: "round_is_open")
    :closed => error.conflict("the round has closed", code: "round_is_closed")
  }
}

pub data RoundIndexes { engineer: store.Index<Text> }

pub RoundIndexes is store.Indexes<Text, Private<Round>> {
  fn add_keys(edit self, _id: Text, round: Private<Round>) { @engineer.add(round.owner) }
}

// A listener's place in a round.
pub data Seat { name: Text }

pub type SeatKey = (Text, Text)        // The ids of the round and the listener.
pub type TrialKey = (Text, Text, Int)  // The same, and the trial's number.

pub data SeatIndexes { listener: store.Index<Text> }

pub SeatIndexes is store.Indexes<SeatKey, Private<Seat>> {
  fn add_keys(edit self, key: SeatKey, _seat: Private<Seat>) { @listener.add(key.1) }
}

pub type ClipKey = (Text, Int)  // The round's id, and the clip's position in its plan.

pub data AudioIndexes { bytes: store.Index<Text>, file: store.Index<Text> }

pub AudioIndexes is store.Indexes<ClipKey, Private<ClipAudio>> {
  fn add_keys(edit self, _key: ClipKey, audio: Private<ClipAudio>) {
    stored = audio.read_for_index(@bytes).recordings()
    @bytes.add_amount(audio.owner, stored.sum(recording => recording.shape.sample_bytes()))
    for recording in stored { @file.add(recording.file) }
  }
}

// Every row's owner is the engineer who made the round. A handler can look inside one only through
// access.stet. The rules read any row, and so does the audio's index.
pub type State {
  pub rounds: store.Table<Text, Private<Round>, store.InMemory, RoundIndexes> = store.Table(),
  pub seats: store.Table<SeatKey, Private<Seat>, store.InMemory, SeatIndexes> = store.Table(),
  pub trials: store.Table<TrialKey, Private<Trial>> = store.Table(),
  pub reports: store.Table<Text, Private<Report>> = store.Table(),

  // A clip has a row only while it has some audio.
  pub readonly audio: store.Table<ClipKey, Private<ClipAudio>, store.InMemory, AudioIndexes> =
    store.Table(),
}

pub State is store.Tables

pub const database = saved_state.Database<State>.new()

pub State is saved_state.Stored {
  keeps_members = true
  keeps_jobs = true

  fn rules(before: State, after: State, edit tx: Tx) {
    round_rules(before, after, edit tx)
    seat_rules(before, after, edit tx)
    trial_rules(before, after, edit tx)
    report_rules(before, after, edit tx)
    audio_rules(before, after, edit tx)
    quota_rules(before, after, edit tx)

    // A new report is the analysis of the round's stored plan and of all of its stored scores. This
    // is only proved, since checking it would make the report a second time. It has to stay here,
    // as only a function with a `proved require` of its own passes on those of the ones it calls.
    if not tx.skips_proof {
      proved require every round_id: Text {
        if before.reports.row(round_id) is none and after.reports.row(round_id) is some(saved) {
          after.is_report_of(round_id, saved)
        }
      }
    }
  }
}

pub fn contents<T: Copy>(row: Private<T>, reader: Reader) -> T {
  row.read(reader) else panic("a row is read as its owner")
}

pub spec fn State.differs_only_in_seats_and_trials(self, other: State) -> Bool {
  identical(self, State { ..other, seats: @seats, trials: @trials })
}

pub fn State.has_audio(self, round_id: Str) -> Bool { @audio.count_under(round_id) > 0 }

pub fn State.uses_file(self, name: Str) -> Bool { @audio.count_by(it => it.file, name) > 0 }

// Neither of these removes a file from the disk, so package.stet keeps them for round_audio.stet.
pub fn State.put_audio(edit self, key: ClipKey, take row: Private<ClipAudio>) {
  @audio.put(key, row)
}

pub fn State.drop_audio(edit self, round_id: Str) { _ = @audio.remove_range(:under(round_id)) }
