import ./difference { Range }
import ./plan { Clip, Score }

const two_clips = Plan {
  title: "Stretch",
  methods: ["a", "b"],
  clips: [Clip { name: "cello", material: "strings" }, Clip { name: "snare", material: "drums" }],
  limits: Limits { original_at_least: 70, degraded_at_most: 30 },
}

fn submission(name: Str, original: Score, first: Score, second: Score) -> Submission {
  controls = Controls { original, degraded: 20 }
  Submission {
    name,
    ratings: List.filled_by(2, clip => Rating { clip, controls, methods: [first, second] }),
  }
}

test "a third listener counts exactly if their controls pass, whatever they think of the methods" (
  original: Score,
  first: Score,
  second: Score,
) {
  others = [submission("ann", 100, 80, 60), submission("bo", 75, 50, 31)]
  report = analyze(two_clips, [others[0], submission("cy", original, first, second), others[1]])
  expect report.listeners.map(it => it.screening.set_aside) == [false, original < 70, false]
  if original < 70 {
    expect report.comparisons == analyze(two_clips, others).comparisons
  } else {
    expect report.comparisons[0].overall.listeners == 3
  }
}

test "a round in which nobody is left decides nothing" {
  report = analyze(two_clips, [submission("ann", 0, 90, 10), submission("bo", 0, 90, 10)])
  expect report.best is none and report.comparisons[0].overall.listeners == 0
  expect analyze(two_clips, []).comparisons == report.comparisons
}

test "a careless listener who rates one trial is kept, but weighs as one trial" {
  plan = Plan {
    title: "Stretch",
    methods: ["a", "b"],
    clips: List.filled_by(10, at => Clip { name: "clip {at}", material: "voice" }),
  }

  controls = Controls { original: 100, degraded: 10 }
  nine = List.filled_by(9, at => Submission {
    name: "listener {at}",
    ratings: List.filled_by(10, clip => Rating { clip, controls, methods: [58 + at, 50] }),
  })

  alone = analyze(plan, nine).comparisons[0].overall
  expect alone.mean == 12 and alone.range == Range { low: 9.89, high: 14.11 }

  rating = Rating { clip: 0, controls: Controls { original: 0, degraded: 100 }, methods: [0, 100] }
  report = analyze(plan, nine + [Submission { name: "careless", ratings: [rating] }])
  expect not report.listeners[9].screening.set_aside and report.best == "a"
  expect json.encode(report.comparisons[0].overall)
    == `{"listeners":10,"mean":10.77,"range":{"low":7.21,"high":14.33},"verdict":"first_better"}`
}
