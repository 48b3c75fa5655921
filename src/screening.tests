const heard = Controls { original: 100, degraded: 10 }
const missed_both = Controls { original: 40, degraded: 95 }

fn is_set_aside(missed: Size, out_of: Size, limits: Limits = Limits {}) -> Bool {
  screen(limits, List.filled(missed, missed_both) + List.filled(out_of - missed, heard)).set_aside
}

test "a score that's exactly on a limit isn't a miss" {
  trials: List<Controls> = [
    Controls { original: 90, degraded: 50 },
    Controls { original: 89, degraded: 50 },
    Controls { original: 90, degraded: 51 },
    Controls { original: 89, degraded: 51 },
    Controls { original: 0, degraded: 0 },
  ]
  expect screen(Limits {}, trials) == Screening {
    trials_rated: 5,
    trials_missed: 4,
    original_misses: 3,
    degraded_misses: 2,
    set_aside: true,
  }
}

test "one bad trial never sets anyone aside, and nor does rating nothing" {
  strictest = Limits { max_missed_percent: 0 }
  expect not is_set_aside(0, out_of: 0, limits: strictest)
  expect not is_set_aside(1, out_of: 1, limits: strictest)
  expect is_set_aside(2, out_of: 100, limits: strictest)
}

test "the misses have to be more than the allowed share of the trials that were rated" {
  expect not is_set_aside(3, out_of: 20)
  expect is_set_aside(3, out_of: 19)
  expect not is_set_aside(2, out_of: 14)
  expect is_set_aside(2, out_of: 13)
}
