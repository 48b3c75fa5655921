// What an engineer decides before a round opens.
import json { Json }
import unicode

pub const max_methods = 10
pub const max_clips = 100

pub type Name = Text
  where 1 <= it.char_count() <= 80 and it.size == unicode.trim(it).size,
    "must be 1 to 80 characters, with no space at either end"

// A score runs from 0, for bad, to 100, for the same as the original.
pub type Score = Int where 0 <= it <= 100
pub type Percent = Int where 0 <= it <= 99

// `material` is the kind of sound, such as "drums". Several clips may share one.
pub data Clip { name: Name, material: Name }

// The limits that screen the listeners. The two scores can't overlap, so that someone who gives
// every version the same score always misses a control.
pub data Limits {
  original_at_least: Score = 90,
  degraded_at_most: Score = 50,
  max_missed_percent: Percent = 15,
} where degraded_at_most < original_at_least, "degraded_at_most must be below original_at_least"

pub type Methods = List<Name> where 2 <= it.size <= max_methods, "must have 2 to 10 methods"
pub type Clips = List<Clip> where 1 <= it.size <= max_clips, "must have 1 to 100 clips"

pub data Plan is Json { title: Name, methods: Methods, clips: Clips, limits: Limits = Limits {} }

// Returns the field in which a name is used twice, if there is one. This isn't a `where`, since a
// saved plan has to stay readable when Unicode's rules for comparing names change.
pub fn Plan.field_with_repeat(self) -> Str? {
  if has_repeat(@method_keys()) { return "methods" }
  if has_repeat(@clip_keys()) { return "clips" }
  none
}

fn has_repeat(keys: [Text]) -> Bool { Set.of(keys).size < keys.size }

// Two names are the same if their keys are.
pub fn Plan.method_keys(self) -> List<Text> { @methods.map(name => unicode.name_key(name)) }
pub fn Plan.clip_keys(self) -> List<Text> { @clips.map(clip => unicode.name_key(clip.name)) }

pub fn Plan.find_method(self, name: Str) -> Size? { @method_keys().find(unicode.name_key(name)) }
pub fn Plan.find_clip(self, name: Str) -> Size? { @clip_keys().find(unicode.name_key(name)) }
