// The two views of a trial. The listener's has the codes alone, and the engineer's says what to
// play under each.
import json { Json }
import ./plan { Plan, Score }
import ./trial { Trial, Version }

// Trials are numbered from 1, in the order that they were dealt.
// `scores` has the listener's own, in the order of `codes`.
pub data BlindTrial { number: Int, clip: Text, codes: List<Text>, scores: List<Score>? }
pub BlindTrial is Json { writes_null = true }

pub fn blind(number: Int, clip_name: Str, trial: Trial) -> BlindTrial {
  claim result.codes == trial.codes and result.scores == trial.scores

  BlindTrial { number, clip: clip_name, codes: trial.codes, scores: trial.scores }
}

pub type Role = original | degraded | method

// The role is apart from the method's name, so that a method may be called "original".
pub data Cue { code: Text, role: Role, method: Text? = none }
pub data CuedTrial is Json { number: Int, clip: Text, cues: List<Cue> }

pub spec fn CuedTrial.shows(self, number: Int, plan: Plan, trial: Trial) -> Bool {
  @number == number
    and plan.clips.get(trial.clip)?.name == @clip
    and @cues.size == trial.codes.size
    and every at, shown in @cues {
      shown.code == trial.codes[at] and match trial.versions[at] {
        :original => shown.role == :original and shown.method is none
        :degraded => shown.role == :degraded and shown.method is none
        :method(method) => shown.role == :method and shown.method == plan.methods.get(method)
      }
    }
}

pub fn cued(number: Int, plan: Plan, trial: Trial) -> CuedTrial {
  // What's played under a code is the version that its score will go to.
  claim result.shows(number, plan, trial)

  CuedTrial {
    number,
    clip: plan.clips[trial.clip].name,
    cues: List.filled_by(trial.codes.size, at => cue(plan, trial.codes[at], trial.versions[at])),
  }
}

fn cue(plan: Plan, code: Str, version: Version) -> Cue {
  (role, method) = label(plan, version)
  Cue { code, role, method }
}

// Returns the version's role, and its method's name if it has one.
pub fn label(plan: Plan, version: Version) -> (Role, Text?) {
  match version {
    :original => (:original, none)
    :degraded => (:degraded, none)
    :method(at) => (:method, plan.methods[at])
  }
}

// A cue sheet looks the same whatever the listener has scored.
pub proof fn scores_are_hidden(
  first: CuedTrial,
  second: CuedTrial,
  number: Int,
  plan: Plan,
  one: Trial,
  other: Trial,
) {
  require one.is_dealt_like(other)
  require first.shows(number, plan, one), second.shows(number, plan, other)

  claim identical(first, second)
}
