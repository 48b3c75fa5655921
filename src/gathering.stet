// Gathers a round's rows from the tables, and says what its report has to be made from.
part of state

import ./report { Submission }
import ./trial { Rating }

// Whether `saved` is the analysis of this round's plan and of all of its listeners' scores.
spec fn State.is_report_of(self, round_id: Str, saved: Private<Report>) -> Bool {
  reader = reader_for(saved)
  stored = @rounds.row(round_id) else return false
  round = stored.read(reader) else return false
  any submissions: List<Submission> {
    @has_submissions(round_id, reader, submissions)
      and report.analyze(round.plan, submissions) returns _
      and saved.read(reader) == report.analyze(round.plan, submissions)
  }
}

// Whether there's one for each of the round's listeners, with every trial that they've rated.
pub spec fn State.has_submissions(
  self,
  round_id: Str,
  reader: Reader,
  submissions: [Submission],
) -> Bool {
  opaque  // Looking inside this slows the proofs of the closing's other rules.

  seats = @seat_rows(round_id)
  submissions.size == seats.size and every at, (key, seat) in seats {
    seat.read(reader)?.name == submissions[at].name
      and are_ratings_of(submissions[at].ratings, @trial_rows(round_id, key.1), reader)
  }
}

// Whether there's one for each of these trials that has been scored.
pub spec fn are_ratings_of(
  ratings: [Rating],
  rows: [(TrialKey, Private<Trial>)],
  reader: Reader,
) -> Bool {
  rated = rows.filter(row => row.1.read(reader)?.scores is not none)
  ratings.size == rated.size and every at, row in rated {
    row.1.read(reader) is some(trial) and trial.is_rated_as(ratings[at])
  }
}

pub spec fn State.seat_rows(self, round_id: Str) -> [(SeatKey, Private<Seat>)] {
  @seats.entries().filter(row => row.0.0 == round_id)
}

pub spec fn State.trial_rows(
  self,
  round_id: Str,
  listener_id: Str,
) -> [(TrialKey, Private<Trial>)] {
  @trials.entries().filter(row => row.0.0 == round_id and row.0.1 == listener_id)
}

pub fn State.seats_in(self, round_id: Str) -> List<(SeatKey, Private<Seat>)> {
  claim identical(result, @seat_rows(round_id))

  rows = @seats.all().under(round_id).to_list()
  spec wanted = @seat_rows(round_id)
  prove every row in rows {
    row.0.0 == round_id and identical(@seats.row(row.0), some(row.1))
  }

  prove every row in rows {
    any other in @seats.entries() { identical(row, other) }
  }

  prove every row in rows {
    any other in wanted { identical(row, other) }
  }

  prove every row in wanted {
    any other in rows { identical(row, other) }
  }

  // Both lists have the same rows, and are in the order of their keys.
  prove every j in 0..rows.size {
    every i in 0..j { rows[i].0 < rows[j].0 }
  }

  prove every j in 0..wanted.size {
    every i in 0..j { wanted[i].0 < wanted[j].0 }
  }

  proof same_members_sorted(rows, wanted, (a, b) => a.0 < b.0)
  rows
}

pub fn State.trials_of(self, round_id: Str, listener_id: Str) -> List<(TrialKey, Private<Trial>)> {
  claim identical(result, @trial_rows(round_id, listener_id))

  rows = @trials.all().under((round_id, listener_id)).to_list()
  spec wanted = @trial_rows(round_id, listener_id)
  prove every row in rows {
    row.0.0 == round_id and row.0.1 == listener_id and identical(@trials.row(row.0), some(row.1))
  }

  prove every row in rows {
    any other in @trials.entries() { identical(row, other) }
  }

  prove every row in rows {
    any other in wanted { identical(row, other) }
  }

  prove every row in wanted {
    any other in rows { identical(row, other) }
  }

  // Both lists have the same rows, and are in the order of their keys.
  prove every j in 0..rows.size {
    every i in 0..j { rows[i].0 < rows[j].0 }
  }

  prove every j in 0..wanted.size {
    every i in 0..j { wanted[i].0 < wanted[j].0 }
  }

  proof same_members_sorted(rows, wanted, (a, b) => a.0 < b.0)
  rows
}
