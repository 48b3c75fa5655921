import random

// Listeners with these mean leads, who all rated equally many trials.
fn even_panel(means: [F64]) -> List<Tally> {
  means.map(mean => Tally {
    lead: (1000 * mean).round().to_int() else panic("too large"),
    trials: 1000,
  })
}

fn estimate(means: [F64], ranges: Int = 1) -> Difference {
  Estimator(means.size, ranges).estimate(even_panel(means))
}

// A listener who has the same lead in each of their trials.
fn steady(lead: Int, trials: Int) -> Tally { Tally { lead: lead * trials, trials } }

fn weigh(panel: [Tally]) -> Difference { Estimator(panel.size, 1).estimate(panel) }

// The extra hours of sleep in Student's paper of 1908, whose range is 0.7001 to 2.4599.
test "the range matches the textbook's paired t interval" {
  found = estimate([1.2, 2.4, 1.3, 1.3, 0.0, 1.0, 1.8, 0.8, 4.6, 1.4])
  expect json.encode(found)
    == `{"listeners":10,"mean":1.58,"range":{"low":0.70,"high":2.46},"verdict":"first_better"}`
}

// By hand, the mean is 0 and its standard error is 5, and t for 19 degrees is 2.093024.
test "an outlier moves the mean and widens the range" {
  found = estimate(List.filled(19, 5.0) + [-95.0])
  expect json.encode(found)
    == `{"listeners":20,"mean":0.00,"range":{"low":-10.47,"high":10.47},"verdict":"undecided"}`
}

test "fewer than two listeners decide nothing" {
  expect json.encode(estimate([]))
    == `{"listeners":0,"mean":null,"range":null,"verdict":"undecided"}`
  expect json.encode(estimate([90.0]))
    == `{"listeners":1,"mean":90.00,"range":null,"verdict":"undecided"}`
}

test "a range that touches zero decides nothing" {
  pairs = each(1, 45)
  for lead in [0.0, 0.001, -0.001] {
    found = estimate(List.filled(11, lead), pairs)
    expect found.range is not none and found.verdict == :undecided
  }

  expect estimate([100.0, -100.0], pairs).verdict == :undecided
  (ahead, behind) =
    (estimate(List.filled(11, 0.015), pairs), estimate(List.filled(11, -0.015), pairs))
  expect ahead.range?.low == 0.01 and ahead.verdict == :first_better
  expect behind.range?.high == -0.01 and behind.verdict == :second_better
}

// Six listeners lean the same way by luck 1 time in 32, eight 1 in 128, eleven 1 in 1,024, and
// eighteen 1 in 131,072.
test "differences that all tie get a range only if the panel is too large to agree by luck" {
  (ranges, fewest) = each((1, 6), (6, 8), (45, 11), (4_500, 18))
  for listeners in 2..fewest {
    found = estimate(List.filled(listeners, 10.0), ranges)
    expect found.mean == 10 and found.range is none and found.verdict == :undecided
  }

  expect estimate(List.filled(fewest, 10.0), ranges).range == Range { low: 10, high: 10 }
  expect estimate([10.0, 10.0, 11.0], ranges).range is not none
}

test "a tie is between the listeners' own means, and counts each listener once" {
  five = [steady(5, 100), steady(5, 1), steady(5, 2), steady(5, 3), steady(5, 1)]
  expect weigh(five).range is none
  expect weigh(five + [steady(5, 1)]).range == Range { low: 5, high: 5 }
  expect weigh([Tally { lead: 1, trials: 3 }, Tally { lead: 11, trials: 33 }]).range is none
  expect weigh([steady(10, 1), steady(5, 2)]).range is not none
}

// The effective size is 100 / 40.
test "an effective size of two and a half gives t two degrees of freedom" {
  found = weigh([steady(10, 6), steady(12, 1), steady(14, 1), steady(16, 1), steady(18, 1)])
  expect json.encode(found)
    == `{"listeners":5,"mean":12.00,"range":{"low":0.01,"high":23.99},"verdict":"first_better"}`
}

test "t has one degree of freedom when one listener did nearly all of the rating" {
  expect json.encode(weigh([steady(10, 10), steady(21, 1)]))
    == `{"listeners":2,"mean":11.00,"range":{"low":-79.30,"high":101.30},"verdict":"undecided"}`
}

test "a lead that's enough for one pair may not be when there are three" {
  differences = [2.0, 4.0, 6.0, 8.0, 14.0]
  expect estimate(differences, ranges: 1).verdict == :first_better
  expect estimate(differences, ranges: 3).verdict == :undecided
}

// The mean and its standard error are both 1, and t is from student.tests: 3.960786 and 4.518385.
test "a range is widened by just as much as its number of pairs calls for" {
  expect estimate(List.filled(4, 0.0) + [5.0], ranges: 3).range == Range { low: -2.97, high: 4.97 }
  expect estimate(List.filled(10, 0.0) + [11.0], ranges: 45).range
    == Range { low: -3.52, high: 5.52 }
}

// The count should be about 200, give or take 14.
test "of two methods that are equally good, one is declared better 5% of the time" {
  listeners = each(2, 5, 20)
  estimator = Estimator(20, ranges: 1)
  var rng = random.new(1), declared = 0
  for _ in 0..4_000 {
    found = estimator.estimate(even_panel(List.filled_by(listeners, _ => 10 * rng.normal())))
    if found.verdict != :undecided { declared += 1 }
  }

  expect 155 < declared < 245
}
