// A trial is every version of one clip, in a shuffled order and under random codes.
import server/store
import ./plan { Plan, Score }
import ./screening { Controls }

// A method is known by its position in the plan, as a clip is.
pub type Version = original | degraded | method(Size)

// `codes`, `versions` and `scores` are all in the order that the listener is given.
pub type Trial {
  pub readonly clip: Size,
  pub readonly codes: List<Text>,
  pub readonly versions: List<Version>,
  pub readonly scores: List<Score>? = none,
}
  claim has_each_once(@versions)
  claim @codes.size == @versions.size and are_distinct(@codes)
  claim if @scores is some(scores) { scores.size == @codes.size }

pub Trial is store.Row
pub Trial is Equal

// Two of the places go to the controls, so this leaves no room for anything else.
fn has_each_once(versions: [Version]) -> Bool {
  versions.size >= 2
    and versions.count(version => version == :original) == 1
    and versions.count(version => version == :degraded) == 1
    and every at in 0..versions.size - 2 { versions.count(version => version == :method(at)) == 1 }
}

fn are_distinct(codes: [Text]) -> Bool {
  every i in 0..codes.size {
    every j in 0..i { codes[i] != codes[j] }
  }
}

pub fn Trial.fits(self, plan: Plan) -> Bool {
  @clip < plan.clips.size and @versions.size == plan.methods.size + 2
}

pub fn Trial.is_dealt_like(self, other: Trial) -> Bool {
  @clip == other.clip and @codes == other.codes and @versions == other.versions
}

// Returns none unless the code is one of this trial's.
pub fn Trial.version_behind(self, code: Str) -> Version? {
  @versions[try @codes.find_where(known => known == code)]
}

// Returns none unless there's a score for each of this trial's codes, and for no other.
pub fn Trial.with_scores(self, by_code: Map<Text, Score>) -> Trial? {
  claim (result is not none)
    == (by_code.size == @codes.size and @codes.all(code => by_code.has(code)))
  claim if result is some(rated) {
    rated.is_dealt_like(self)
      and rated.scores is some(scores)
      and every at, code in @codes { by_code.get(code) == scores[at] }
  }

  if by_code.size != @codes.size { return none }
  var scores = List<Score>()
  for code in @codes { scores.push(try by_code.get(code)) }
  Trial { ..self, scores }
}

// A trial's scores with the codes taken off. `methods` is in the plan's order.
pub data Rating { clip: Size, controls: Controls, methods: List<Score> }

spec fn Rating.gives(self, version: Version, score: Int) -> Bool {
  match version {
    :original => @controls.original == score
    :degraded => @controls.degraded == score
    :method(at) => if at < @methods.size { @methods[at] == score } else { true }
  }
}

// Whether this trial has been scored, and `rating` gives each score to the version that got it.
pub spec fn Trial.is_rated_as(self, rating: Rating) -> Bool {
  @scores is some(scores)
    and rating.clip == @clip
    and rating.methods.size == @versions.size - 2
    and every at, version in @versions { rating.gives(version, scores[at]) }
}

// Returns none if the listener hasn't scored this trial.
pub fn Trial.rating(self) -> Rating? {
  claim (result is none) == (@scores is none)
  claim if result is some(rating) { @is_rated_as(rating) }

  scores = try @scores
  var methods = List<Score>()
  for method in 0..@versions.size - 2 {
    invariant methods.size == method
    invariant every at, version in @versions {
      if version is :method(done) and done < method { methods[done] == scores[at] }
    }

    methods.push(scores[@place_of(:method(method))])
  }

  Rating {
    clip: @clip,
    controls: Controls {
      original: scores[@place_of(:original)],
      degraded: scores[@place_of(:degraded)],
    },
    methods,
  }
}

fn Trial.place_of(self, version: Version) -> Size {
  proved require @versions.count(other => other == version) == 1
  claim every at, other in @versions { (other == version) == (at == result) }

  @versions.find(version) else panic("a trial has every version")
}

// Makes one listener's trials: one for each clip, in an order of their own.
pub fn deal(plan: Plan) -> List<Trial> {
  claim result.size == plan.clips.size
  claim every trial in result { trial.fits(plan) and trial.scores is none }
  claim is_permutation(result.map(trial => trial.clip), range_list(0, plan.clips.size))

  var clips = List.filled_by(plan.clips.size, clip => clip), trials = List<Trial>()
  shuffle(edit clips)
  for clip in clips { trials.push(deal_trial(plan, clip)) }
  trials
}

fn deal_trial(plan: Plan, clip: Size) -> Trial {
  claim result.clip == clip and result.versions.size == plan.methods.size + 2
  claim result.scores is none

  // The codes are as they were drawn, and aren't marked or sorted by what's behind them.
  claim any draw_codes(_) returned drawn { result.codes == drawn }

  var versions = versions_in(plan)
  shuffle(edit versions)
  Trial { clip, codes: draw_codes(versions.size), versions }
}

pub fn versions_in(plan: Plan) -> List<Version> {
  var versions: List<Version> = [:original, :degraded]
  for at in 0..plan.methods.size { versions.push(:method(at)) }
  versions
}

// This and `draw_codes` use Random itself, and not a seeded generator, whose later draws could be
// worked out from the codes.
fn shuffle<T>(edit items: [T]) {
  claim is_permutation(items, old items)

  for at in 1..items.size { items.swap(at, Random.below(at + 1)) }
}

// There's no 0, 1, I or O, which people mistake for each other.
const code_alphabet = "23456789ABCDEFGHJKLMNPQRSTUVWXYZ"
const code_size = 8

// This is told only how many codes to draw, so that they can't depend on the versions.
fn draw_codes(count: Size) -> List<Text> {
  claim result.size == count and are_distinct(result)

  var codes = List<Text>()
  while codes.size < count {
    var code = ""
    for _ in 0..code_size { code.push(code_alphabet[Random.below(code_alphabet.size)]) }
    codes.push_unique(code)
  }

  codes
}
