// How far apart two methods are, how sure that is, and whether one may be called better.
import json { Json }
import math
import server/store
import ./student

pub const confidence_percent = 95

pub type Points = Decimal(2)
pub data Range { low: Points, high: Points } where low <= high
pub type Verdict = first_better | second_better | undecided

// The first method's score minus the second's. A mean takes one listener, and a range takes at
// least two.
pub type Difference {
  pub readonly listeners: Size,
  pub readonly mean: Points?,
  pub readonly range: Range?,
  pub readonly verdict: Verdict,
}
  claim (@verdict == :first_better) == (@range is some(range) and range.low > 0)
  claim (@verdict == :second_better) == (@range is some(range) and range.high < 0)
  claim if @range is some(range) and range.low <= 0 <= range.high { @verdict == :undecided }

pub Difference is store.Row
pub Difference is Json { writes_null = true }
pub Difference is Equal

// One listener's leads for the first method over the second, added up over their trials.
pub data Tally { lead: Int, trials: Int } where trials >= 1

pub type Estimator {
  critical_values: List<F64>,  // One for each number of degrees of freedom, from one up.
  fewest_unanimous: Int,       // The smallest panel that's believed if its differences all tie.
}

// The more ranges there are, the likelier that one stands out by chance. So the risk is shared out
// between them (Bonferroni's correction), and they all hold together at the stated confidence.
pub fn Estimator.new(most_listeners: Size, ranges: Int) -> Estimator {
  require ranges >= 1

  risk = F64(100 - confidence_percent) / 100 / F64(ranges)
  var critical_values = List<F64>()
  for degrees in 1..most_listeners { critical_values.push(student.critical_value(degrees, risk)) }
  Estimator { critical_values, fewest_unanimous: fewest_unanimous(risk) }
}

// The fewest listeners whose chance of all leaning the same way by luck is within the risk (the
// sign test).
fn fewest_unanimous(risk: F64) -> Int {
  var listeners = 1, chance = 1.0
  while chance > risk {
    listeners += 1
    chance /= 2
  }

  listeners
}

// Whether every listener has the same mean lead, however many trials it's from.
spec fn all_tie(panel: [Tally]) -> Bool {
  every one in panel { one.lead * panel[0].trials == panel[0].lead * one.trials }
}

// Scores are coarse, so a few listeners often have the very same mean lead by chance. Student's t
// would take that for certainty, and give a range with no width.
fn Estimator.has_range(self, panel: [Tally]) -> Bool {
  // Listeners who differ at all get a range, and a small panel that ties never does.
  claim if panel.size >= 2 and not all_tie(panel) { result }
  claim if all_tie(panel) { result == (panel.size >= max(2, @fewest_unanimous)) }

  if panel.size < 2 { return false }
  panel.size >= @fewest_unanimous
    or panel.any(it => it.lead * panel[0].trials != panel[0].lead * it.trials)
}

// A claim's sums have no limit. The code would panic on one that's too large for an Int.
spec fn as_float(sum: Int) -> F64 {
  if Int.min_value() <= sum <= Int.max_value() { F64(sum) } else { F64.infinity() }
}

// The mean lead over all of these listeners' trials.
spec fn mean_of(panel: [Tally]) -> F64 {
  as_float(panel.sum(it => it.lead)) / as_float(panel.sum(it => it.trials))
}

// For each listener, the square of how far the mean moves without them.
spec fn squared_moves(panel: [Tally]) -> [F64] {
  range_list(0, panel.size).map(at => {
    distance = mean_of(panel.without(at)) - mean_of(panel)
    distance * distance
  })
}

spec fn standard_error(squares: [F64]) -> F64 {
  opaque
  (math.sum(squares) * (F64(squares.size) - 1) / F64(squares.size)).sqrt()
}

// Whether `size` is within a half of the panel's exact effective size. A half goes up.
spec fn is_effective_size(size: Int, panel: [Tally]) -> Bool {
  (trials, squares) = (panel.sum(it => it.trials), panel.sum(it => it.trials * it.trials))
  (2 * size - 1) * squares <= 2 * trials * trials < (2 * size + 1) * squares
}

spec fn Estimator.gives_range(self, panel: [Tally], range: Range) -> Bool {
  (mean, error) = (mean_of(panel), standard_error(squared_moves(panel)))
  any size: Int {
    is_effective_size(size, panel)
      and @critical_values.get(max(size - 1, 1) - 1) is some(t)
      and Points.from_float(mean - t * error, :floor) == range.low
      and Points.from_float(mean + t * error, :ceiling) == range.high
  }
}

// Whether `found` is the estimate from all of these listeners' trials.
pub spec fn Estimator.gives(self, panel: [Tally], found: Difference) -> Bool {
  opaque
  if found.listeners != panel.size { return false }
  if panel.size == 0 { return found.mean is none and found.range is none }
  needs_range = panel.size >= 2 and (panel.size >= @fewest_unanimous or not all_tie(panel))
  found.mean == Points.from_float(mean_of(panel), :half_even)
    and if found.range is some(range) {
      needs_range and @gives_range(panel, range)
    } else {
      not needs_range
    }
}

// Each trial counts as much as any other in the mean. The range comes from how the listeners
// differ, since a listener's trials aren't independent of each other.
pub fn Estimator.estimate(self, panel: [Tally]) -> Difference {
  claim result.listeners == panel.size
  claim (result.range is not none) == @has_range(panel)
  claim @gives(panel, result)

  listeners = panel.size
  if listeners == 0 {
    return Difference { listeners, mean: none, range: none, verdict: :undecided }
  }

  mean = F64(panel.sum(it => it.lead)) / F64(panel.sum(it => it.trials))
  range: Range? = if @has_range(panel) { @range_around(mean, panel) } else { none }
  Difference { listeners, mean: to_points(mean, :half_even), range, verdict: verdict_for(range) }
}

fn Estimator.range_around(self, mean: F64, panel: [Tally]) -> Range {
  proved require identical(mean, mean_of(panel))
  claim @gives_range(panel, result)

  degrees = max(effective_size(panel) - 1, 1)
  margin = @critical_values[degrees - 1] * jackknife_error(leave_each_out(mean, panel))

  // Rounding outward can't take zero out of a range.
  Range { low: to_points(mean - margin, :floor), high: to_points(mean + margin, :ceiling) }
}

// Works out the mean again without each listener in turn, and squares its distance from `mean`.
fn leave_each_out(mean: F64, panel: [Tally]) -> List<F64> {
  proved require identical(mean, mean_of(panel))
  claim identical(result, squared_moves(panel))

  (lead, trials) = (panel.sum(it => it.lead), panel.sum(it => it.trials))
  panel.map(left_out => {
    distance = F64(lead - left_out.lead) / F64(trials - left_out.trials) - mean
    distance * distance
  })
}

fn jackknife_error(squares: [F64]) -> F64 {
  claim identical(result, standard_error(squares))

  count = F64(squares.size)
  (math.sum(squares) * (count - 1) / count).sqrt()
}

// How many listeners the panel is worth, which is fewer than it has if some did most of the rating
// (Kish's formula). It's worked out in whole numbers, so that an exact half always goes up.
fn effective_size(panel: [Tally]) -> Int {
  claim is_effective_size(result, panel)

  (trials, squares) = (panel.sum(it => it.trials), panel.sum(it => it.trials * it.trials))
  (2 * trials * trials + squares) / (2 * squares)
}

// This goes by the range as it's published, so that the two can't seem to disagree.
fn verdict_for(range: Range?) -> Verdict {
  Range { low, high } = range else return :undecided
  if low > 0 { return :first_better }
  if high < 0 { return :second_better }
  :undecided
}

fn to_points(value: F64, rounding: Round) -> Points {
  claim Points.from_float(value, rounding) == result

  Points.from_float(value, rounding) else panic("scores are at most 100 apart")
}
