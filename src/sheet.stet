// What a listener is shown of their trials.
import json { Json }
import ./trial { Trial }

// Trials are numbered from 1, in the order that they were dealt.
pub data BlindTrial is Json { number: Int, clip: Text, codes: List<Text> }

pub fn blind(number: Int, clip_name: Str, trial: Trial) -> BlindTrial {
  claim result.codes == trial.codes

  BlindTrial { number, clip: clip_name, codes: trial.codes }
}

// A trial looks the same whichever versions are behind its codes.
pub proof fn versions_are_hidden(number: Int, clip_name: Str, one: Trial, other: Trial) {
  require one.codes == other.codes

  claim blind(number, clip_name, one) == blind(number, clip_name, other)
}
