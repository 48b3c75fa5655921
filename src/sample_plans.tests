// Plans for the tests.
import json
import ./plan { Clip, Plan }

pub const sample_plan = """
  \{"title": "Stretch", "methods": ["vocoder", "wsola"], "clips": [
    \{"name": "cello", "material": "strings"},
    \{"name": "aria", "material": "voice"},
    \{"name": "snare", "material": "drums"}]}
  """

pub const audio_plan = """
  \{"title": "Stretch", "methods": ["vocoder", "wsola"], "clips": [
    \{"name": "snare", "material": "drums"},
    \{"name": "aria", "material": "voice"}]}
  """

pub const one_clip_plan =
  `{"title": "a", "methods": ["vocoder", "wsola"], "clips": [{"name": "aria", "material": "b"}]}`

pub fn plan_sized(methods: Size, clips: Size) -> Plan {
  Plan {
    title: "Stretch",
    methods: List.filled_by(methods, at => "method {at}"),
    clips: List.filled_by(clips, at => Clip { name: "clip {at}", material: "drums" }),
  }
}

// Returns the plan as JSON.
pub fn plan_with_names(methods: [Text], clips: [Text]) -> Text {
  json.encode(Plan {
    title: "Stretch",
    methods: methods.map(name => name),
    clips: clips.map(name => Clip { name, material: "drums" }),
  })
}
