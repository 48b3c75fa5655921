import ./plan { Clip, Score }

const two_clips = Plan {
  title: "Stretch",
  methods: ["a", "b"],
  clips: [Clip { name: "cello", material: "strings" }, Clip { name: "snare", material: "drums" }],
  limits: Limits { original_at_least: 70, degraded_at_most: 30 },
}

fn submission(name: Str, original: Score, first: Score, second: Score) -> Submission {
  controls = Controls { original, degraded: 20 }
  Submission {
    name,
    ratings: List.filled_by(2, clip => Rating { clip, controls, methods: [first, second] }),
  }
}

test "a third listener counts exactly if their controls pass, whatever they think of the methods" (
  original: Score,
  first: Score,
  second: Score,
) {
  others = [submission("ann", 100, 80, 60), submission("bo", 75, 50, 31)]
  report = analyze(two_clips, [others[0], submission("cy", original, first, second), others[1]])
  expect report.listeners.map(it => it.screening.set_aside) == [false, original < 70, false]
  if original < 70 {
    expect report.comparisons == analyze(two_clips, others).comparisons
  } else {
    expect report.comparisons[0].overall.listeners == 3
  }
}

test "a round in which nobody is left decides nothing" {
  report = analyze(two_clips, [submission("ann", 0, 90, 10), submission("bo", 0, 90, 10)])
  expect report.best is none and report.comparisons[0].overall.listeners == 0
  expect analyze(two_clips, []).comparisons == report.comparisons
}
