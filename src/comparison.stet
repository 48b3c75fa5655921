// Compares each pair of methods within each listener, over all the clips and on each material.
import unicode
import ./difference { Difference, Estimator, Verdict }
import ./plan { Plan }
import ./trial { Rating }

pub data OnMaterial { material: Text, difference: Difference }

pub data Comparison {
  first: Text,
  second: Text,
  overall: Difference,
  reverses_on: List<Text>,
  materials: List<OnMaterial>,
}

// `panel` has a list of ratings for each listener who was kept.
pub fn compare(plan: Plan, panel: [List<Rating>]) -> List<Comparison> {
  methods = plan.methods.size
  estimator = Estimator(panel.size, pairs: methods * (methods - 1) / 2)
  on_all = add_up(panel, methods, _ => true)
  on_each = materials_of(plan).map(material => {
    (material.name, add_up(panel, methods, clip => material.has_clip[clip]))
  })

  var comparisons = List<Comparison>()
  for first in 0..methods {
    for second in first + 1..methods {
      overall = estimator.estimate(differences(on_all, first, second))
      materials = on_each.map(((material, totals)) => {
        OnMaterial { material, difference: estimator.estimate(differences(totals, first, second)) }
      })

      comparisons.push(Comparison {
        first: plan.methods[first],
        second: plan.methods[second],
        overall,
        reverses_on: reversals(overall.verdict, materials),
        materials,
      })
    }
  }

  comparisons
}

type Material { name: Text, has_clip: List<Bool> }

// "Drums" and "drums" are one material, which is spelled as it first was.
fn materials_of(plan: Plan) -> List<Material> {
  var by_key = Map<Text, Material>()
  for at, clip in plan.clips {
    edit material = by_key.get_or_insert(unicode.name_key(clip.material), Material {
      name: clip.material,
      has_clip: List.filled(plan.clips.size, false),
    })

    material.has_clip[at] = true
  }

  by_key.values()
}

// One listener's scores for each method, added up over some of their trials.
type Totals { trials: Int, by_method: List<Int> }

// Leaves out the listeners who rated none of the wanted clips.
fn add_up(panel: [List<Rating>], methods: Size, is_wanted: fn(Size) -> Bool) -> List<Totals> {
  panel.filter_map(ratings => {
    var totals = Totals { trials: 0, by_method: List.filled(methods, 0) }
    for rating in ratings {
      if not is_wanted(rating.clip) { continue }
      totals.trials += 1
      for at, score in rating.methods { totals.by_method[at] += score }
    }

    if totals.trials == 0 { none } else { totals }
  })
}

// Each listener's own mean difference, in which their harshness or generosity cancels out.
fn differences(panel: [Totals], first: Int, second: Int) -> List<F64> {
  panel.map(totals => F64(totals.by_method[first] - totals.by_method[second]) / F64(totals.trials))
}

fn are_opposite(one: Verdict, other: Verdict) -> Bool {
  (one, other) is (:first_better, :second_better) | (:second_better, :first_better)
}

// A material reverses the order if its winner is the overall loser. Two materials with opposite
// winners may cancel out and leave no overall loser, and then both are named.
fn is_reversal(verdict: Verdict, overall: Verdict, materials: [OnMaterial]) -> Bool {
  // Noise is never a reversal, and nor is agreeing with the overall order.
  claim if result { verdict != :undecided and verdict != overall }

  // Going against the overall order always is.
  claim if verdict != :undecided and overall != :undecided { result == (verdict != overall) }

  if overall != :undecided { return are_opposite(verdict, overall) }
  materials.any(other => are_opposite(verdict, other.difference.verdict))
}

fn reversals(overall: Verdict, materials: [OnMaterial]) -> List<Text> {
  reversed = materials.filter(on => is_reversal(on.difference.verdict, overall, materials))
  reversed.map(on => on.material)
}

// Returns the method that's declared better than each of the others overall, if there is one.
pub fn best(plan: Plan, comparisons: [Comparison]) -> Text? {
  claim if result is some(method) {
    every pair in comparisons {
      (if pair.first == method { pair.overall.range is some(range) and range.low > 0 })
        and (if pair.second == method { pair.overall.range is some(range) and range.high < 0 })
    }
  }

  plan.methods.first_where(method => comparisons.all(pair => {
    (pair.first != method or pair.overall.verdict == :first_better)
      and (pair.second != method or pair.overall.verdict == :second_better)
  }))
}
