// How far apart two methods are, how sure that is, and whether one may be called better.
import json { Json }
import math
import server/store
import ./student

pub const confidence_percent = 95

pub type Points = Decimal(2)
pub data Range { low: Points, high: Points } where low <= high
pub type Verdict = first_better | second_better | undecided

// The first method's score minus the second's. A mean takes one listener, and a range takes at
// least two.
pub type Difference {
  pub readonly listeners: Size,
  pub readonly mean: Points?,
  pub readonly range: Range?,
  pub readonly verdict: Verdict,
}
  claim (@verdict == :first_better) == (@range is some(range) and range.low > 0)
  claim (@verdict == :second_better) == (@range is some(range) and range.high < 0)
  claim if @range is some(range) and range.low <= 0 <= range.high { @verdict == :undecided }

pub Difference is store.Row
pub Difference is Json { writes_null = true }
pub Difference is Equal

pub type Estimator {
  critical_values: List<F64>,  // One for each number of listeners, from two up.
  fewest_unanimous: Int,       // The smallest panel that's believed if its differences all tie.
}

// The more pairs there are, the likelier that one stands out by chance. So the risk is shared out
// between them (Bonferroni's correction), and all of their ranges hold together at the stated
// confidence.
pub fn Estimator.new(most_listeners: Size, pairs: Int) -> Estimator {
  require pairs >= 1

  risk = F64(100 - confidence_percent) / 100 / F64(pairs)
  var critical_values = List<F64>()
  for degrees in 1..most_listeners { critical_values.push(student.critical_value(degrees, risk)) }
  Estimator { critical_values, fewest_unanimous: fewest_unanimous(risk) }
}

// The fewest listeners whose chance of all leaning the same way by luck is within the risk (the
// sign test).
fn fewest_unanimous(risk: F64) -> Int {
  var listeners = 1, chance = 1.0
  while chance > risk {
    listeners += 1
    chance /= 2
  }

  listeners
}

// Scores are coarse, so a few listeners often have the very same difference by chance. Student's t
// would take that for certainty, and give a range with no width.
fn Estimator.has_range(self, differences: [F64]) -> Bool {
  // Listeners who differ at all get a range, and a small panel that ties never does.
  claim if differences.size >= 2 and any lead in differences { lead != differences[0] } { result }
  claim if differences.all(it => it == differences[0]) {
    result == (differences.size >= max(2, @fewest_unanimous))
  }

  if differences.size < 2 { return false }
  differences.size >= @fewest_unanimous or differences.any(it => it != differences[0])
}

spec fn mean_of(values: [F64]) -> F64 { math.sum(values) / F64(values.size) }

spec fn standard_error(values: [F64], mean: F64) -> F64 {
  squares = math.sum(values.map(it => (it - mean) * (it - mean)))
  (squares / (F64(values.size) - 1) / F64(values.size)).sqrt()
}

spec fn Estimator.gives_range(self, differences: [F64], mean: F64, range: Range) -> Bool {
  t = @critical_values.get(differences.size - 2) else return false
  margin = t * standard_error(differences, mean)
  Points.from_float(mean - margin, :floor) == range.low
    and Points.from_float(mean + margin, :ceiling) == range.high
}

// Whether `found` is the paired t estimate from all of these differences.
pub spec fn Estimator.gives(self, differences: [F64], found: Difference) -> Bool {
  opaque
  if found.listeners != differences.size { return false }
  if differences.size == 0 { return found.mean is none and found.range is none }
  mean = mean_of(differences)
  found.mean == Points.from_float(mean, :half_even)
    and if found.range is some(range) {
      @has_range(differences) and @gives_range(differences, mean, range)
    } else {
      not @has_range(differences)
    }
}

// Takes one difference for each listener, since a listener's trials aren't independent of each
// other.
pub fn Estimator.estimate(self, differences: [F64]) -> Difference {
  claim result.listeners == differences.size
  claim (result.range is not none) == @has_range(differences)
  claim @gives(differences, result)

  listeners = differences.size
  if listeners == 0 {
    return Difference { listeners, mean: none, range: none, verdict: :undecided }
  }

  mean = math.sum(differences) / F64(listeners)
  prove identical(mean, mean_of(differences))
  range: Range? = if @has_range(differences) { @range_around(mean, differences) } else { none }
  Difference { listeners, mean: to_points(mean, :half_even), range, verdict: verdict_for(range) }
}

fn Estimator.range_around(self, mean: F64, differences: [F64]) -> Range {
  claim @gives_range(differences, mean, result)

  count = F64(differences.size)
  variance = math.sum(differences.map(it => (it - mean) * (it - mean))) / (count - 1)
  margin = @critical_values[differences.size - 2] * (variance / count).sqrt()
  prove identical((variance / count).sqrt(), standard_error(differences, mean))

  // Rounding outward can't take zero out of a range.
  Range { low: to_points(mean - margin, :floor), high: to_points(mean + margin, :ceiling) }
}

// This goes by the range as it's published, so that the two can't seem to disagree.
fn verdict_for(range: Range?) -> Verdict {
  Range { low, high } = range else return :undecided
  if low > 0 { return :first_better }
  if high < 0 { return :second_better }
  :undecided
}

fn to_points(value: F64, rounding: Round) -> Points {
  claim Points.from_float(value, rounding) == result

  Points.from_float(value, rounding) else panic("scores are at most 100 apart")
}
