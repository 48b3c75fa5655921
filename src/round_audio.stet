// What becomes of a round's audio as the round changes. Only this module may edit the audio's
// table, and each edit here also has the files that it drops removed from the disk.
import json { Json }
import server/private_rows { Private }
import server/saved_state { Tx }
import ./access { Engineer }
import ./plan { Plan }
import ./recordings { ClipAudio }
import ./sample_files
import ./state { State }

pub fn replace_clip(
  edit state: State,
  edit tx: Tx,
  engineer: Engineer,
  clip: Size,
  take audio: ClipAudio,
) {
  was = engineer.clip_audio(state, clip)
  state.put_audio((engineer.round_id, clip), Private(tx.user_id, audio))
  sample_files.release(state, edit tx, [was])
}

pub fn drop_all(edit state: State, edit tx: Tx, engineer: Engineer) {
  replace_all(edit state, edit tx, engineer, _ => [])
}

// Moves each file to the same names in a draft's new plan, and drops it if either name has gone.
pub fn follow_plan(edit state: State, edit tx: Tx, engineer: Engineer, plan: Plan) {
  if not state.has_audio(engineer.round_id) { return }
  replace_all(edit state, edit tx, engineer, was => {
    recordings.follow_names(was, engineer.round.plan, plan)
  })
}

// `change` is given each clip's audio, and returns what's kept, in the order of the clips.
fn replace_all(
  edit state: State,
  edit tx: Tx,
  engineer: Engineer,
  change: fn([ClipAudio]) -> List<ClipAudio>,
) {
  (id, was) = (engineer.round_id, engineer.audio(state))
  state.drop_audio(id)
  for clip, audio in change(was) {
    if not audio.is_blank() { state.put_audio((id, clip), Private(tx.user_id, audio)) }
  }

  sample_files.release(state, edit tx, was)
}

// It has the form of any other refusal, but isn't an Error, whose message can't hold a clip's name.
pub data Refusal is Json { error: Text, message: Text }

// Returns none if the round has no audio, or all of it, in one format for each clip.
pub fn refusal_to_open(state: State, engineer: Engineer) -> Refusal? {
  if not state.has_audio(engineer.round_id) { return none }
  first_problem(engineer.round.plan, engineer.audio(state))
}

fn first_problem(plan: Plan, audio: [ClipAudio]) -> Refusal? {
  claim (result is none) == every clip in audio { clip.is_complete() and clip.has_one_format() }

  if audio.find_where(clip => not clip.is_complete()) is some(at) {
    message = "a version of {plan.clips[at].name} has no audio"
    return Refusal { error: "audio_missing", message }
  }

  at = try audio.find_where(clip => not clip.has_one_format())
  message = "the versions of {plan.clips[at].name} differ in rate, channels or bits"
  Refusal { error: "audio_mismatch", message }
}
