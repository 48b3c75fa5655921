// Decides whether a listener is set aside. It's given only the limits and the scores for the two
// controls, so what a listener thought of the methods can't count against them.
import ./plan { Limits, Score }

// One trial's scores for the hidden original and the degraded copy.
pub data Controls { original: Score, degraded: Score }

// A trial in which both controls were missed counts once in `trials_missed`.
pub data Screening {
  trials_rated: Size,
  trials_missed: Size,
  original_misses: Size,
  degraded_misses: Size,
  set_aside: Bool,
}

fn misses_original(limits: Limits, trial: Controls) -> Bool {
  trial.original < limits.original_at_least
}

fn misses_degraded(limits: Limits, trial: Controls) -> Bool {
  trial.degraded > limits.degraded_at_most
}

pub spec fn fails_screening(limits: Limits, trials: [Controls]) -> Bool {
  missed = trials.count(trial => {
    not (trial.original >= limits.original_at_least and trial.degraded <= limits.degraded_at_most)
  })

  missed >= 2 and missed * 100 > limits.max_missed_percent * trials.size
}

pub fn screen(limits: Limits, trials: [Controls]) -> Screening {
  claim result.set_aside == fails_screening(limits, trials)

  // Whatever the limits, someone who hears the controls perfectly in all trials but one is kept.
  claim if trials.count(trial => trial.original < 100 or trial.degraded > 0) <= 1 {
    not result.set_aside
  }

  // Whatever the limits, someone who never prefers the original to the degraded copy is set aside.
  claim if trials.size >= 2 and trials.all(trial => trial.original <= trial.degraded) {
    result.set_aside
  }

  missed = trials.count(trial => misses_original(limits, trial) or misses_degraded(limits, trial))
  Screening {
    trials_rated: trials.size,
    trials_missed: missed,
    original_misses: trials.count(trial => misses_original(limits, trial)),
    degraded_misses: trials.count(trial => misses_degraded(limits, trial)),
    set_aside: missed >= 2 and missed * 100 > limits.max_missed_percent * trials.size,
  }
}
