// Compares each pair of methods within each listener, over all the clips and on each material.
import unicode
import ./difference { Difference, Estimator, Tally, Verdict }
import ./plan { Plan }
import ./trial { Rating }

pub data OnMaterial { material: Text, difference: Difference }

pub data Comparison {
  first: Text,
  second: Text,
  overall: Difference,
  reverses_on: List<Text>,
  materials: List<OnMaterial>,
}

// The clips that a difference is taken over, by their positions in the plan.
type Scope = every_clip | only(List<Size>)

fn Scope.has(self, clip: Size) -> Bool {
  // The claims below call this too, so a slip here would otherwise change them with the code.
  claim result
    == if self is :only(clips) {
      any listed in clips { listed == clip }
    } else {
      true
    }

  match self {
    :every_clip => true
    :only(clips) => clips.has(clip)
  }
}

// The ratings of these clips, for each listener who has any. No score has a say in that.
spec fn ratings_in(panel: [List<Rating>], scope: Scope) -> [[Rating]] {
  panel
    .map(ratings => ratings.filter(rating => scope.has(rating.clip)))
    .filter(ratings => ratings.size > 0)
}

spec fn total(ratings: [Rating], method: Int) -> Int {
  claim 0 <= result <= 100 * ratings.size

  ratings.sum(rating => rating.methods.get(method) else 0)
}

// The positions of two methods in the plan.
type Pair = (Size, Size)

// Whether each listener's tally has all of their ratings' leads for the first method.
spec fn are_tallies_of(leads: [Tally], panel: [[Rating]], pair: Pair) -> Bool {
  leads.size == panel.size and every at, one in leads {
    one.trials == panel[at].size and one.lead == total(panel[at], pair.0) - total(panel[at], pair.1)
  }
}

// Whether `found` is the estimate from every one of these ratings.
spec fn is_estimate(
  found: Difference,
  panel: [[Rating]],
  pair: Pair,
  estimator: Estimator,
) -> Bool {
  opaque
  any leads: List<Tally> {
    are_tallies_of(leads, panel, pair) and estimator.gives(leads, found)
  }
}

// Whether the differences, overall and on each material, come from all of the panel's trials.
spec fn Comparison.is_from(
  self,
  panel: [List<Rating>],
  pair: Pair,
  materials: [Material],
  for_overall: Estimator,
  for_material: Estimator,
) -> Bool {
  is_estimate(@overall, ratings_in(panel, :every_clip), pair, for_overall)
    and @materials.size == materials.size
    and every at, material in materials {
      @materials[at].material == material.name
        and is_estimate(
          @materials[at].difference,
          ratings_in(panel, :only(material.clips)),
          pair,
          for_material,
        )
    }
}

// `panel` has a list of ratings for each listener who was kept.
pub fn compare(plan: Plan, panel: [List<Rating>]) -> List<Comparison> {
  // Each pair of methods is compared once, on every rating of every listener.
  spec every_pair = pairs_among(plan.methods.size)
  claim result.size == every_pair.size
  claim every at, pair in every_pair {
    result[at].first == plan.methods[pair.0]
      and result[at].second == plan.methods[pair.1]
      and result[at].is_from(
        panel,
        pair,
        materials_of(plan),
        Estimator(panel.size, every_pair.size),
        Estimator(panel.size, every_pair.size * materials_of(plan).size),
      )
  }

  claim every i in 0..plan.methods.size {
    every j in i + 1..plan.methods.size {
      any pair in result {
        pair.first == plan.methods[i] and pair.second == plan.methods[j]
      }
    }
  }

  // Whatever a listener thought of the methods, they count.
  claim every pair in result {
    pair.overall.listeners == panel.count(ratings => not ratings.is_empty())
  }

  claim every pair in result {
    pair.reverses_on == reversed_on(pair.overall, pair.materials)
  }

  methods = plan.methods.size
  (pairs, materials) = (pairs_among(methods), materials_of(plan))
  for_overall = Estimator(panel.size, ranges: pairs.size)
  for_material = Estimator(panel.size, ranges: pairs.size * materials.size)
  on_all = add_up(panel, methods, :every_clip)
  on_each = materials.map(material => add_up(panel, methods, :only(material.clips)))
  prove on_all.size == panel.count(ratings => not ratings.is_empty())
  prove every at, material in materials {
    are_totals_of(on_each[at], ratings_in(panel, :only(material.clips)))
  }

  var comparisons = List<Comparison>()
  for done, pair in pairs {
    invariant comparisons.size == done
    invariant every at, made in comparisons {
      made.first == plan.methods[pairs[at].0]
        and made.second == plan.methods[pairs[at].1]
        and made.overall.listeners == on_all.size
        and made.is_from(panel, pairs[at], materials, for_overall, for_material)
        and made.reverses_on == reversed_on(made.overall, made.materials)
    }

    overall_leads = tallies(on_all, pair)
    prove are_tallies_of(overall_leads, ratings_in(panel, :every_clip), pair)
    overall = for_overall.estimate(overall_leads)
    prove is_estimate(overall, ratings_in(panel, :every_clip), pair, for_overall)

    var on_materials = List<OnMaterial>()
    for at, material in materials {
      invariant on_materials.size == at
      invariant every i, on in on_materials {
        on.material == materials[i].name
          and is_estimate(
            on.difference,
            ratings_in(panel, :only(materials[i].clips)),
            pair,
            for_material,
          )
      }

      leads = tallies(on_each[at], pair)
      prove are_tallies_of(leads, ratings_in(panel, :only(material.clips)), pair)
      difference = for_material.estimate(leads)
      prove is_estimate(difference, ratings_in(panel, :only(material.clips)), pair, for_material)
      on_materials.push(OnMaterial { material: material.name, difference })
    }

    comparisons.push(Comparison {
      first: plan.methods[pair.0],
      second: plan.methods[pair.1],
      overall,
      reverses_on: reversals(overall, on_materials),
      materials: on_materials,
    })
  }

  comparisons
}

fn pairs_among(methods: Size) -> List<Pair> {
  // It has every pair, and no room for a repeat.
  claim every (first, second) in result { first < second < methods }
  claim every i in 0..methods {
    every j in i + 1..methods { result.has((i, j)) }
  }

  claim result.size * 2 == methods * (methods - 1)

  var pairs = List<Pair>()
  for first in 0..methods {
    invariant pairs.size * 2 == first * (2 * methods - first - 1)

    for second in first + 1..methods { pairs.push((first, second)) }
  }

  pairs
}

type Material { name: Text, clips: List<Size> }

// "Drums" and "drums" are one material, which is spelled as it first was.
fn materials_of(plan: Plan) -> List<Material> {
  // Each clip is in its own material, and in no other.
  claim every at in 0..plan.clips.size {
    any material in result { material.clips.has(at) }
  }

  claim every material in result {
    every at, clip in plan.clips {
      material.clips.has(at) == (unicode.name_key(clip.material) == unicode.name_key(material.name))
    }
  }

  // Their number widens the ranges, so none is made up or listed twice.
  claim every material in result {
    any clip in plan.clips { clip.material == material.name }
  }

  claim every j, material in result {
    every i in 0..j {
      unicode.name_key(result[i].name) != unicode.name_key(material.name)
    }
  }

  var by_key = Map<Text, Material>()
  for at, clip in plan.clips {
    invariant every i in 0..at { by_key.has(unicode.name_key(plan.clips[i].material)) }
    invariant every key, material in by_key {
      unicode.name_key(material.name) == key and every i, other in plan.clips {
        material.clips.has(i) == (i < at and unicode.name_key(other.material) == key)
      }
    }

    invariant every _, material in by_key {
      any other in plan.clips { other.material == material.name }
    }

    key = unicode.name_key(clip.material)
    by_key.get_or_insert(key, Material { name: clip.material, clips: [] }).clips.push(at)
  }

  by_key.values()
}

// One listener's scores for each method, added up over some of their trials.
type Totals { trials: Int, by_method: List<Int> }

spec fn Totals.are_of(self, ratings: [Rating]) -> Bool {
  @trials == ratings.size and every method, sum in @by_method { sum == total(ratings, method) }
}

spec fn are_totals_of(totals: [Totals], panel: [[Rating]]) -> Bool {
  totals.size == panel.size and every at, one in totals { one.are_of(panel[at]) }
}

// Leaves out the listeners who rated none of these clips.
fn add_up(panel: [List<Rating>], methods: Size, scope: Scope) -> List<Totals> {
  claim are_totals_of(result, ratings_in(panel, scope))

  var counted = List<Totals>()
  for done, ratings in panel {
    invariant are_totals_of(counted, ratings_in(panel[..done], scope))

    totals = add_up_one(ratings, methods, scope)
    if totals.trials > 0 { counted.push(totals) }
  }

  counted
}

fn add_up_one(ratings: [Rating], methods: Size, scope: Scope) -> Totals {
  claim result.are_of(ratings.filter(rating => scope.has(rating.clip)))

  var totals = Totals { trials: 0, by_method: List.filled(methods, 0) }
  for done, rating in ratings {
    invariant totals.are_of(ratings[..done].filter(it => scope.has(it.clip)))

    if scope.has(rating.clip) { totals.add(rating) }
  }

  totals
}

fn Totals.add(edit self, rating: Rating) {
  claim @trials == old @trials + 1 and @by_method.size == old @by_method.size
  claim every method, sum in @by_method {
    sum == (old @by_method)[method] + (rating.methods.get(method) else 0)
  }

  @trials += 1
  for at, score in rating.methods { @by_method[at] += score }
}

// Each listener's own leads, in which their harshness or generosity cancels out.
fn tallies(panel: [Totals], pair: Pair) -> List<Tally> {
  (first, second) = pair
  panel.map(totals => Tally {
    lead: totals.by_method[first] - totals.by_method[second],
    trials: totals.trials,
  })
}

fn are_opposite(one: Verdict, other: Verdict) -> Bool {
  (one, other) is (:first_better, :second_better) | (:second_better, :first_better)
}

// A material reverses the order if its winner is the overall loser. Two materials with opposite
// winners may cancel out and leave no overall loser, and then both are named.
fn is_reversal(verdict: Verdict, overall: Verdict, materials: [OnMaterial]) -> Bool {
  // An undecided material is never a reversal, and nor is one that agrees with the overall order.
  claim if result { verdict != :undecided and verdict != overall }

  // Going against the overall order always is.
  claim if verdict != :undecided and overall != :undecided { result == (verdict != overall) }

  if overall != :undecided { return are_opposite(verdict, overall) }
  materials.any(other => are_opposite(verdict, other.difference.verdict))
}

// 1 if the whole range is above zero, -1 if it's below, and otherwise 0.
spec fn side_of_zero(difference: Difference) -> Int {
  range = difference.range else return 0
  if range.low > 0 { 1 } else if range.high < 0 { -1 } else { 0 }
}

spec fn reversed_on(overall: Difference, materials: [OnMaterial]) -> [Text] {
  materials
    .filter(on => {
      side = side_of_zero(on.difference)
      side != 0
        and if side_of_zero(overall) != 0 {
          side_of_zero(overall) == -side
        } else {
          any other in materials { side_of_zero(other.difference) == -side }
        }
    })
    .map(on => on.material)
}

fn reversals(overall: Difference, materials: [OnMaterial]) -> List<Text> {
  claim result == reversed_on(overall, materials)

  reversed = materials.filter(on => is_reversal(on.difference.verdict, overall.verdict, materials))
  reversed.map(on => on.material)
}

pub spec fn Comparison.shows_ahead(self, winner: Str, loser: Str) -> Bool {
  (@first == winner and @second == loser and side_of_zero(@overall) == 1)
    or (@second == winner and @first == loser and side_of_zero(@overall) == -1)
}

// Returns the method that's declared better than each of the others overall, if there is one.
pub fn best(plan: Plan, comparisons: [Comparison]) -> Text? {
  claim if result is some(method) {
    every pair in comparisons {
      (if pair.first == method { pair.overall.range is some(range) and range.low > 0 })
        and (if pair.second == method { pair.overall.range is some(range) and range.high < 0 })
    }
  }

  // It's one of the plan's, and a method that wins all of its comparisons isn't passed over.
  claim if result is some(method) { plan.methods.has(method) }
  claim if result is none {
    every method in plan.methods {
      any pair in comparisons {
        (pair.first == method and side_of_zero(pair.overall) != 1)
          or (pair.second == method and side_of_zero(pair.overall) != -1)
      }
    }
  }

  plan.methods.first_where(method => comparisons.all(pair => {
    (pair.first != method or pair.overall.verdict == :first_better)
      and (pair.second != method or pair.overall.verdict == :second_better)
  }))
}
