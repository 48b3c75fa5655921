import random
import ./difference { Points, Range }
import ./student
import ./plan { Clip, Name, Score }
import ./screening { Controls }

fn plan_of(methods: List<Name>, materials: List<Text>) -> Plan {
  clips = List.filled_by(materials.size, at => Clip { name: "clip {at}", material: materials[at] })
  Plan { title: "Stretch", methods, clips }
}

fn rating(clip: Size, methods: List<Score>) -> Rating {
  Rating { clip, controls: Controls { original: 100, degraded: 0 }, methods }
}

fn scores_apart(lead: Int) -> List<Score> { [50 - lead / 2 + lead, 50 - lead / 2] }

// Compares two methods. Each listener has the first one's lead on each clip.
fn compare_leads(materials: List<Text>, leads: List<List<Int>>) -> Comparison {
  panel = leads.map(row => List.filled_by(row.size, clip => rating(clip, scores_apart(row[clip]))))
  compare(plan_of(["a", "b"], materials), panel)[0]
}

test "a steady lead shows through listeners who use different parts of the scale" {
  panel: List<List<Rating>> = [[rating(0, [15, 10])], [rating(0, [56, 50])], [rating(0, [97, 90])]]
  overall = compare(plan_of(["a", "b"], ["voice"]), panel)[0].overall
  expect overall.mean == 6 and overall.verdict == :first_better
}

test "each trial counts once in the mean, and each listener once in the count" {
  found = compare_leads(["voice", "voice", "drums"], [[10, 10, 10], [40], []])
  expect found.overall.listeners == 2 and found.overall.mean == 17.5
  expect found.materials.map(on => on.difference.mean) == [20, 10]
  expect found.materials.map(on => Int(on.difference.listeners)) == [2, 1]
}

test "a listener counts though they hear no difference, or disagree with everyone" {
  (clips, odd_lead) = (each(1, 6, 100), each(0, -50, 50))
  leads = [4, 5, 6, 7, 8, 6, 6, odd_lead].map(lead => List.filled(clips, lead))
  found = compare_leads(List.filled(clips, "voice"), leads)
  expect found.overall.listeners == 8 and found.materials[0].difference == found.overall
  expect found.overall.mean == match odd_lead {
    0 => 5.25
    -50 => -1
    else => 11.5
  }
}

test "a material whose winner is the overall loser is named, however it's spelled" {
  found = compare_leads(
    ["voice", "strings", "Drums", "drums"],
    [[30, 40, -10, -12], [32, 38, -11, -9], [29, 41, -12, -12]],
  )
  expect found.overall.verdict == :first_better and found.reverses_on == ["Drums"]
  expect found.materials.map(on => on.material) == ["voice", "strings", "Drums"]
}

test "a material that only leans the other way isn't named" {
  found = compare_leads(["voice", "drums"], [[40, -8], [36, 2], [41, -6]])
  expect found.overall.verdict == :first_better and found.materials[1].difference.mean == -4
  expect found.reverses_on.is_empty()
}

test "materials that cancel out are both named, and one that stands alone isn't" {
  split = compare_leads(["voice", "drums", "organ"], [[20, -21, 3], [22, -20, -4], [21, -22, 0]])
  expect split.overall.verdict == :undecided and split.reverses_on == ["voice", "drums"]

  alone = compare_leads(["voice", "drums"], [[40, -21], [-30, -20], [5, -22]])
  expect alone.overall.verdict == :undecided and alone.reverses_on.is_empty()
}

// The listeners, the mean, the range and the verdict.
fn summary(difference: Difference) -> Text {
  mean = difference.mean else return "nobody"
  range = difference.range.map(it => "{it.low} to {it.high}") else "no range"
  "{difference.listeners}: {mean}, {range}, {difference.verdict.name}"
}

fn Comparison.summaries(self) -> List<Text> { @materials.map(on => summary(on.difference)) }

test "a material's range is widened for the number of materials, and the overall one isn't" {
  found = compare_leads(
    ["voice", "drums", "bass"],
    [[60, -20, -2], [62, -22, -4], [64, -24, -6], [66, -26, -6]],
  )
  expect summary(found.overall) == "4: 11.83, 10.81 to 12.85, first_better"
  expect found.summaries() == [
    "4: 63.00, 56.73 to 69.27, first_better",
    "4: -23.00, -29.27 to -16.73, second_better",
    "4: -4.50, -9.15 to 0.15, undecided",
  ]
  expect found.reverses_on == ["drums"]
}

test "a listener's weight on a material is their number of trials of it" {
  found = compare_leads(
    ["voice", "voice", "drums", "drums"],
    [[20, 30, -10, -14], [24, 28, -12, -10], [30, 26, -16, -12], [22, 20, -9], [40]],
  )
  expect summary(found.overall) == "5: 9.81, 2.38 to 17.25, first_better"
  expect found.summaries()
    == ["5: 26.67, 19.13 to 34.21, first_better", "4: -11.86, -15.62 to -8.09, second_better"]
  expect best(plan_of(["a", "b"], ["voice"]), [found]) == "a" and found.reverses_on == ["drums"]
}

test "a material that nobody rated takes a share of the risk, and a second spelling doesn't" {
  leads: List<List<Int>> = [[60], [62], [64], [66]]
  expect compare_leads(["voice", "drums", "bass", "Drums"], leads).summaries()
    == ["4: 63.00, 56.73 to 69.27, first_better", "nobody", "nobody"]
}

test "a tie on a material has to pass the sign test at the material's risk" {
  six = compare_leads(["voice", "drums"], List.filled(6, [5, 5]))
  expect summary(six.overall) == "6: 5.00, 5.00 to 5.00, first_better"
  expect best(plan_of(["a", "b"], ["voice", "drums"]), [six]) == "a"
  expect six.summaries() == List.filled(2, "6: 5.00, no range, undecided")

  seven = compare_leads(["voice", "drums"], List.filled(7, [5, 5]))
  expect seven.summaries() == List.filled(2, "7: 5.00, 5.00 to 5.00, first_better")
}

test "a method is best only if it beats every other" {
  plan = plan_of(["a", "b", "c"], ["voice"])
  clear: List<List<Rating>> = [
    [rating(0, [20, 80, 25])],
    [rating(0, [30, 91, 22])],
    [rating(0, [25, 85, 24])],
  ]
  expect best(plan, compare(plan, clear)) == "b"

  close: List<List<Rating>> = [
    [rating(0, [20, 80, 85])],
    [rating(0, [30, 91, 82])],
    [rating(0, [25, 85, 84])],
  ]
  expect best(plan, compare(plan, close)) is none
  expect best(plan, compare(plan, [])) is none
}

test "two listeners who happen to give the same lead don't make a method best" {
  plan = plan_of(["a", "b"], ["voice"])
  found = compare(plan, [[rating(0, [61, 60])], [rating(0, [41, 40])]])
  expect found[0].overall.mean == 1 and found[0].overall.verdict == :undecided
  expect best(plan, found) is none
}

// People score in whole numbers, and often in fives or tens, so their differences can tie. A risk
// of 5% is 50 of these rounds, give or take 7.
test "of methods that are equally good, one is declared better in at most about 5% of rounds" {
  set_time_limit(2m)
  (methods, listeners, step) = (each(2, 4, 10), each(2, 3, 4, 6, 12), each(1, 5, 10))
  plan = plan_of(List.filled_by(methods, at => "method {at}"), ["voice"])
  var rng = random.new(1), declared = 0
  for _ in 0..1_000 {
    var panel = List<List<Rating>>()
    for _ in 0..listeners {
      panel.push([rating(0, List.filled_by(methods, _ => middling_score(edit rng, step)))])
    }

    if compare(plan, panel).any(pair => pair.overall.verdict != :undecided) { declared += 1 }
  }

  expect declared < 80
}

// About 50, give or take 10, to the nearest `step`.
fn middling_score(edit rng: random.Rng, step: Int) -> Score {
  (((50 + 10 * rng.normal()) / F64(step)).round() * F64(step)).to_int_clamped(0, 100)
}

// Compares two equally good methods in 4,000 rounds, and returns the percentage that are `counted`.
// Each listener rates their own number of clips. They have their own taste in each material, which
// is what makes an uneven panel hard, and it varies a little from trial to trial.
fn percent_of_rounds(materials: List<Text>, trials: [Int], counted: fn(Comparison) -> Bool) -> F64 {
  plan = plan_of(["a", "b"], materials)
  clips = List.filled_by(materials.size, clip => clip)
  var rng = random.new(1), count = 0
  for _ in 0..4_000 {
    var panel = List<List<Rating>>()
    for rated in trials {
      taste = Map.of(materials, material => (material, middling_score(edit rng, 1)))
      panel.push(rng.sample(clips, rated)
        .map(clip => rating(clip, [taste[materials[clip]], 47 + rng.below(7)])))
    }

    if counted(compare(plan, panel)[0]) { count += 1 }
  }

  F64(count) / 40
}

// Each percentage is good to about 0.4 either way. The last three panels are small and uneven.
test "listeners who stop early seldom give equally good methods an overall winner" {
  set_time_limit(2m)
  (trials, limit): (List<Int>, F64) = each(
    (List.filled(10, 10) + [1, 1], 6.0),
    (List.filled_by(10, at => at + 1), 6.0),
    ([10] + List.filled(11, 1), 6.0),
    ([10, 1], 6.0),
    ([6, 1, 1, 1, 1], 8.5),
    ([10, 10, 3], 8.5),
    ([10, 10, 10, 1, 1, 1], 8.5),
  )
  percent =
    percent_of_rounds(List.filled(10, "voice"), trials, pair => pair.overall.verdict != :undecided)
  expect percent < limit
}

test "equally good methods seldom have a winner on any material, however many there are" {
  set_time_limit(2m)
  (materials, clips) = each((8, 8), (20, 20), (4, 20))
  (trials, limit): (List<Int>, F64) = each(
    (List.filled(12, clips), 6.0),
    (List.filled_by(12, at => (clips * (at + 1)).ceil_div(12)), 6.0),
    ([clips, clips, clips, clips / 3], 8.5),
  )
  percent = percent_of_rounds(
    List.filled_by(clips, at => "material {at % materials}"),
    trials,
    pair => pair.materials.any(on => on.difference.verdict != :undecided),
  )
  expect percent < limit
}

// A difference's listeners, mean and range.
type Figures = (Int, Points?, Range?)

fn figures(difference: Difference) -> Figures {
  (difference.listeners, difference.mean, difference.range)
}

fn plain_mean(leads: [List<Int>]) -> F64 {
  trials = leads.flat_map(own => own)
  F64(trials.sum()) / F64(trials.size)
}

// This follows NOTES.md, a trial at a time, and shares only the value of t with the program.
fn plain_figures(
  panel: [List<Rating>],
  pair: Pair,
  risk: F64,
  is_wanted: fn(Int) -> Bool,
) -> Figures {
  leads = panel
    .map(
      own => own.filter(it => is_wanted(it.clip)).map(it => it.methods[pair.0] - it.methods[pair.1])
    )
    .filter(own => not own.is_empty())
  n = leads.size
  if n == 0 { return (0, none, none) }

  mean = plain_mean(leads)
  is_tie = leads.all(own => plain_mean([own]) == plain_mean(leads[..1]))
  if is_tie and 2 * F64(0.5).powi(n) > risk {
    return (n, Points.from_float(mean, :half_even), none)
  }

  var squares = 0.0
  for at in 0..n {
    squares += (plain_mean(leads[..at] + leads[at + 1..]) - mean).powi(2)
  }

  size = F64(leads.sum(own => own.size).pow(2)) / F64(leads.sum(own => own.size.pow(2)))
  degrees = max((size.round().to_int() else panic("no size")) - 1, 1)
  margin = student.critical_value(degrees, risk) * (squares * F64(n - 1) / F64(n)).sqrt()
  low = Points.from_float(mean - margin, :floor) else panic("too low")
  high = Points.from_float(mean + margin, :ceiling) else panic("too high")
  (n, Points.from_float(mean, :half_even), Range { low, high })
}

test "every pair and material matches a plain calculation" (seed: u32) {
  var rng = random.new(seed), panel = List<List<Rating>>()
  plan = plan_of(["a", "b", "c", "d"], List.filled_by(5, _ => "material {rng.below(3)}"))
  for _ in 0..rng.below(7) {
    clips = rng.sample([0, 1, 2, 3, 4], rng.below(6))
    panel.push(
      clips.map(clip => rating(clip, List.filled_by(4, at => Score(20 * at + rng.below(41)))))
    )
  }

  found = compare(plan, panel)
  expect found.map(pair => pair.first + pair.second) == ["ab", "ac", "ad", "bc", "bd", "cd"]
  for at, pair in [(0, 1), (0, 2), (0, 3), (1, 2), (1, 3), (2, 3)] {
    expect figures(found[at].overall) == plain_figures(panel, pair, 0.05 / 6, _ => true)
    risk = 0.05 / F64(6 * Set.of(plan.clips.map(clip => clip.material)).size)
    for on in found[at].materials {
      expect figures(on.difference)
        == plain_figures(panel, pair, risk, clip => plan.clips[clip].material == on.material)
    }
  }
}
