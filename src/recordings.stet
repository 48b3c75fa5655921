// The audio that an engineer has uploaded for a clip.
import ./plan { Plan }
import ./trial { Version }
import ./wav { Shape }

// `file` names the file of its samples. That has nothing else, so no tag can reach a listener.
pub data Recording { shape: Shape, file: Text }

// `methods` is in the plan's order.
pub data ClipAudio {
  original: Recording? = none,
  degraded: Recording? = none,
  methods: List<Recording?>,
}

pub fn ClipAudio.empty(plan: Plan) -> ClipAudio {
  ClipAudio { methods: plan.methods.map(_ => none) }
}

pub fn ClipAudio.get(self, version: Version) -> Recording? {
  match version {
    :original => @original
    :degraded => @degraded
    :method(at) => @methods[at]
  }
}

pub fn ClipAudio.set(edit self, version: Version, take recording: Recording) {
  match version {
    :original => @original = recording
    :degraded => @degraded = recording
    :method(at) => @methods[at] = recording
  }
}

// Whether this is `before`, or else a blank, with just that one version replaced.
pub spec fn ClipAudio.only_adds(
  self,
  before: ClipAudio?,
  version: Version,
  new: Recording,
) -> Bool {
  identical(@original, if version == :original { some(new) } else { before?.original })
    and identical(@degraded, if version == :degraded { some(new) } else { before?.degraded })
    and (if version is :method(at) { at < @methods.size } else { true })
    and (if before is some(was) { @methods.size == was.methods.size } else { true })
    and every at, method in @methods {
      identical(
        method,
        if version == :method(at) {
          some(new)
        } else if before is some(was) {
          was.methods[at]
        } else {
          none
        },
      )
    }
}

// Returns each version that has been uploaded.
pub fn ClipAudio.recordings(self) -> List<Recording> {
  var found = List<Recording>()
  if @original is some(recording) { found.push(recording) }
  if @degraded is some(recording) { found.push(recording) }
  found + @methods.filter_map(recording => recording)
}

pub fn ClipAudio.is_blank(self) -> Bool {
  @original is none and @degraded is none and @methods.all(method => method is none)
}

pub fn ClipAudio.is_complete(self) -> Bool {
  @original is not none and @degraded is not none and @methods.all(method => method is not none)
}

pub fn ClipAudio.has_one_format(self) -> Bool {
  format = @original?.shape.format
  @degraded?.shape.format == format and @methods.all(method => method?.shape.format == format)
}

// What a listener is sent: a WAV file of this shape, with the samples of `played` and then silence.
// `clip` has all of the clip's versions, whose files have to be whole for any of them to be sent.
pub data Playback { shape: Shape, played: Recording, clip: List<Recording> }

// Whether it has this recording's samples, and room for all of them.
pub spec fn Playback.plays(self, wanted: Recording?) -> Bool {
  identical(wanted, some(@played)) and @shape.frames >= @played.shape.frames
}

// The shape is the longest version's, whichever is played, so that it tells a listener nothing.
pub fn ClipAudio.playback(self, version: Version) -> Playback {
  played = @get(version) else panic("a round opens with all of its audio")
  Playback { shape: @longest(), played, clip: @recordings() }
}

fn ClipAudio.longest(self) -> Shape {
  shapes = @recordings().map(recording => recording.shape)
  shapes.max_by(shape => shape.frames) else panic("a round opens with all of its audio")
}

// `audio` is for the clips of `from`. Returns it for those of `to`, with each recording under the
// same names as before.
pub fn follow_names(audio: [ClipAudio], from: Plan, to: Plan) -> List<ClipAudio> {
  claim result.size == to.clips.size
  claim every clip, key in to.clip_keys() {
    result[clip].methods.size == to.methods.size and match from.clip_keys().find(key) {
      some(was) => result[clip].has_moved(audio[was], from, to)
      none => result[clip].is_blank()
    }
  }

  methods = old_places(from.method_keys(), to.method_keys())
  old_places(from.clip_keys(), to.clip_keys()).map(clip => {
    kept = audio[clip else return ClipAudio.empty(to)]
    ClipAudio { ..kept, methods: methods.map(method => kept.methods[try method]) }
  })
}

spec fn ClipAudio.has_moved(self, was: ClipAudio, from: Plan, to: Plan) -> Bool {
  identical(@original, was.original)
    and identical(@degraded, was.degraded)
    and every at, key in to.method_keys() {
      match from.method_keys().find(key) {
        some(place) => identical(@methods.get(at), was.methods.get(place))
        none => @methods.get(at) is some(none)
      }
    }
}

fn old_places(old_keys: [Text], new_keys: [Text]) -> List<Size?> {
  new_keys.map(key => old_keys.find(key))
}
