// Keeps each recording's samples in a file of its own, in DATA/audio. A file is on the disk before
// any row names it, never changes, and is removed only if its upload was refused or its engineer
// dropped it.
import codec
import cores
import error
import file_trees
import io
import json { Json }
import settings
import server/http
import server/jobs
import server/saved_state { Tx }
import ./recordings { ClipAudio, Recording }
import ./state { database, State }

pub data Folder { path: Path }

fn path_of(name: Str) -> Path { "{settings.Given<Folder>.get().path}/{name}" }

const name_bytes = 16

fn is_sample_name(name: Str) -> Bool { codec.from_hex(name)?.size == name_bytes }

// Until a file has all been written, the library calls it .NAME.RANDOM.saving~.
fn is_unfinished_upload(name: Str) -> Bool {
  ["", own, _, _] = name.split('.').list() else return false
  is_sample_name(own) and file_trees.is_unfinished(name)
}

// Call this once the store is open, and before any upload. A whole file that no row names may be a
// crash's leftover, but it may as well be another store's or someone's own, so it's only logged.
pub fn open_folder() -> Folder {
  path = settings.path("DATA/audio") else "data/audio"
  io.make_folders(path)
  names = io.list_names(path)
  folder = Folder { path }
  folder.remove(names.filter(name => is_unfinished_upload(name)))

  state = database.state()
  unknown = names.filter(name => is_sample_name(name) and not state.uses_file(name))
  for name in unknown { Log.line("audio: not in the store: {name}") }
  if not unknown.is_empty() {
    files = if unknown.size == 1 { "file" } else { "files" }
    Log.line("audio: kept {unknown.size} {files} in {path} that the store doesn't name")
  }

  folder
}

fn Folder.remove(self, names: [Text]) {
  for name in names { io.remove("{@path}/{name}", durable: false) }
  io.sync(@path)
}

// Saves a new file, and passes its name to `keep`, whose change puts that in a row.
pub fn create<T: Owned>(
  source: fn() -> List<u8>? fails error.Error,
  keep: fn(Str) -> T fails error.Error,
) -> T {
  name = codec.hex(Random.bytes(name_bytes))
  write(name, source) catch e {
    abandon(name)
    fail e
  }

  keep(name) catch e {
    // If the change may have been saved, a row may name the file.
    if e.had_no_effect() { abandon(name) }
    fail e
  }
}

fn write(name: Str, source: fn() -> List<u8>? fails error.Error) {
  (path, folder) = (path_of(name), settings.Given<Folder>.get().path)
  io.save_with(path, durable: false, add => while source() is some(piece) { add(piece) })

  // A large file takes long to sync, and the core's other requests go on meanwhile.
  cores.without_blocking(() => {
    io.sync(path)
    io.sync(folder)
  }) catch cores.Interrupted(_) {
    fail error.unavailable("the upload was interrupted")
  }
}

fn abandon(name: Str) {
  as_cleanup(() => io.remove(path_of(name))) catch e {
    Log.line("a refused upload stays on the disk: {e}")
  }
}

// It doesn't say which file, since that could show a listener which version is behind a code.
fn damaged() -> error.Error { error.unavailable("a clip's audio is damaged") }

// Fails with 503 unless each file can be opened and has its length, and logs all that don't.
pub fn require_whole(recordings: [Recording]) {
  if recordings.count(recording => not is_whole(recording)) > 0 { fail damaged() }
}

fn is_whole(recording: Recording) -> Bool {
  found = io.open(path_of(recording.file)).stat() catch e {
    Log.line("audio: {e}")
    return false
  }

  has_length(recording, if found.kind is :file { found.size } else { 0 })
}

fn has_length(recording: Recording, found: Int) -> Bool {
  size = recording.shape.sample_bytes()
  if found != size {
    Log.line("audio: {path_of(recording.file)} has {found} bytes, not {size}")
  }

  found == size
}

// Succeeds only once all of the samples have been added, even if the file is cut meanwhile.
pub fn read(recording: Recording, add: fn([u8]) fails error.Error) {
  var added = 0
  io.open(path_of(recording.file)).read_with(max_bytes: recording.shape.sample_bytes(), piece => {
    add(piece)
    added += piece.size
  })

  if not has_length(recording, added) { fail damaged() }
}

data Dropped { names: List<Text> }
Dropped is Json { is_saved = true }

data Removals {}

Removals is jobs.Queue {
  name = "audio_removals"
  Value = Dropped
}

// Call this after editing a round's audio, with the audio as it was. Any of its files that no row
// names now are removed once the change has been saved.
pub fn release(state: State, edit tx: Tx, was: [ClipAudio]) {
  held = was.flat_map(clip => clip.recordings().map(recording => recording.file))
  names = held.filter(name => not state.uses_file(name))
  if not names.is_empty() { Removals {}.add(edit tx, tx.user_id, Dropped { names }) }
}

pub fn run_removals(edit router: http.Router<Text>) {
  router.background(() => Removals {}.run_calls(database, :one_peer, job => {
    settings.Given<Folder>.get().remove(job.value.names) catch e { fail e.error() }
  }))
}
