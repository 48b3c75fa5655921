import clock { FakeRandom }
import ./sample_plans { plan_sized }

test "a listener gets each clip once, with every version under a code of its own" {
  (methods, clips) = (each(2, 10), each(1, 100))
  trials = deal(plan_sized(methods, clips))
  expect trials.map(trial => Int(trial.clip)).sorted() == List.filled_by(clips, at => Int(at))

  for trial in trials {
    expect trial.versions.has(:original) and trial.versions.has(:degraded)
    for at in 0..methods { expect trial.versions.has(:method(at)) }
  }

  expect Set.of(trials.flat_map(trial => trial.codes)).size == clips * (methods + 2)
}

// Each count should be about 200, give or take 14.
test "every order of the versions is equally likely" {
  var counts = Map<Text, Int>()
  for _ in 0..4_800 { counts.increment("{deal(plan_sized(2, 1))[0].versions}") }
  expect counts.size == 24 and counts.all((_, count) => 130 < count < 270)
}

test "every order of the clips is equally likely" {
  var counts = Map<Text, Int>()
  for _ in 0..1_200 {
    counts.increment("{deal(plan_sized(2, 3)).map(trial => trial.clip)}")
  }

  expect counts.size == 6 and counts.all((_, count) => 130 < count < 270)
}

// Each count should be about 200, give or take 14.
test "with the most methods, every version is as likely in every place" {
  var counts = Map<Text, Int>()
  for _ in 0..24 {
    for trial in deal(plan_sized(10, 100)) {
      for at, version in trial.versions { counts.increment("{version} at {at}") }
    }
  }

  expect counts.size == 144 and counts.all((_, count) => 130 < count < 270)
}

// Otherwise a listener who spotted the original once would know where it is in the next trial.
test "where the original is in one trial says nothing of where it is in the next" {
  var counts = Map<(Int, Int), Int>()
  for _ in 0..3_200 {
    places =
      deal(plan_sized(2, 2)).map(trial => Int(trial.versions.find(:original) else panic("lost")))
    counts.increment((places[0], places[1]))
  }

  expect counts.size == 16 and counts.all((_, count) => 130 < count < 270)
}

// The shuffle's three draws are given, and the draws for the codes are the same each time.
test "any order of the versions can be behind the very same codes" {
  var trials = List<Trial>()
  for number in 0..24 {
    with Random = FakeRandom.new() {
      for draw in [number % 2, number / 2 % 3, number / 6] { Random.below.answer_next(draw) }
      trials.push(deal(plan_sized(2, 1))[0])
    }
  }

  expect trials.all(trial => trial.codes == trials[0].codes)
  expect Set.of(trials.map(trial => "{trial.versions}")).size == 24
}

test "sorting the codes doesn't find a control" {
  control: Version = each(:original, :degraded)
  var counts = Map<Int, Int>()
  for _ in 0..800 {
    trial = deal(plan_sized(2, 1))[0]
    code = trial.codes[trial.versions.find(control) else panic("no control")]
    counts.increment(trial.codes.count(other => other < code))
  }

  expect counts.size == 4 and counts.all((_, count) => 130 < count < 270)
}

test "each score goes back to the version that was behind its code" {
  trial = deal(plan_sized(3, 1))[0]
  expect trial.rating() is none

  var by_code = Map<Text, Score>()
  for at, version in reverse trial.versions {
    by_code[trial.codes[at]] = match version {
      :original => 100
      :degraded => 5
      :method(method) => 60 + method
    }
  }

  expect trial.with_scores(by_code)?.rating()
    == Rating { clip: 0, controls: Controls { original: 100, degraded: 5 }, methods: [60, 61, 62] }
}
