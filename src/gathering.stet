// Gathers a round's rows from the tables, and says what its report has to be made from.
part of state

import ./report { Submission }
import ./trial { Rating }

// Whether `saved` is the analysis of this round's plan and of all of its listeners' scores.
spec fn State.is_report_of(self, round_id: Str, saved: Private<Report>) -> Bool {
  reader = reader_for(saved)
  stored = @rounds.row(round_id) else return false
  round = stored.read(reader) else return false
  any submissions: List<Submission> {
    @has_submissions(round_id, reader, submissions)
      and report.analyze(round.plan, submissions) returns _
      and saved.read(reader) == report.analyze(round.plan, submissions)
  }
}

// Whether there's one for each of the round's listeners, with every trial that they've rated.
pub spec fn State.has_submissions(
  self,
  round_id: Str,
  reader: Reader,
  submissions: [Submission],
) -> Bool {
  opaque  // Looking inside this slows the proofs of the closing's other rules.

  seats = @seat_rows(round_id)
  submissions.size == seats.size and every at, (key, seat) in seats {
    seat.read(reader)?.name == submissions[at].name
      and are_ratings_of(submissions[at].ratings, @trial_rows(round_id, key.1), reader)
  }
}

// Whether there's one for each of these trials that has been scored.
pub spec fn are_ratings_of(
  ratings: [Rating],
  rows: [(TrialKey, Private<Trial>)],
  reader: Reader,
) -> Bool {
  rated = rows.filter(row => row.1.read(reader)?.scores is not none)
  ratings.size == rated.size and every at, row in rated {
    row.1.read(reader) is some(trial) and trial.is_rated_as(ratings[at])
  }
}

pub spec fn State.seat_rows(self, round_id: Str) -> [(SeatKey, Private<Seat>)] {
  @seats.entries().filter(row => row.0.0 == round_id)
}

pub spec fn State.trial_rows(
  self,
  round_id: Str,
  listener_id: Str,
) -> [(TrialKey, Private<Trial>)] {
  @trials.entries().filter(row => row.0.0 == round_id and row.0.1 == listener_id)
}

// The code for `seat_rows`, which walks just those rows.
pub fn State.read_seat_rows(self, round_id: Str) -> List<(SeatKey, Private<Seat>)> {
  claim identical(result, @seat_rows(round_id))

  rows = @seats.all().under(round_id).to_list()
  proof walk_is_filter(rows, @seats.entries(), row => row.0.0 == round_id, (a, b) => a.0 < b.0)
  rows
}

// The code for `trial_rows`, which walks just those rows.
pub fn State.read_trial_rows(
  self,
  round_id: Str,
  listener_id: Str,
) -> List<(TrialKey, Private<Trial>)> {
  claim identical(result, @trial_rows(round_id, listener_id))

  rows = @trials.all().under((round_id, listener_id)).to_list()
  proof walk_is_filter(
    rows,
    @trials.entries(),
    row => row.0.0 == round_id and row.0.1 == listener_id,
    (a, b) => a.0 < b.0,
  )
  rows
}

// A walk that finds just the wanted entries of a table, in the table's order, is a filter of them.
proof fn walk_is_filter<T: Exact>(
  rows: [T],
  entries: [T],
  is_wanted: fn(T) -> Bool,
  before: fn(T, T) -> Bool,
) {
  require rows.strictly_sorted(before), entries.strictly_sorted(before)
  require every row in rows {
    is_wanted(row) and any other in entries { identical(row, other) }
  }

  require every row in entries {
    if is_wanted(row) {
      any other in rows { identical(row, other) }
    }
  }

  claim identical(rows, entries.filter(is_wanted))

  same_members_sorted(rows, entries.filter(is_wanted), before)
}
