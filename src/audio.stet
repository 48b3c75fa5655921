// The engineer's routes for a round's audio.
import error
import json { Json }
import unicode
import server/http { Later, Request, Response, SignedIn }
import server/private_rows
import server/rules
import server/saved_state { Tx }
import server/verbs { Verbs }
import ./access
import ./plan { Plan }
import ./recordings { ClipAudio, Recording }
import ./round_audio
import ./sample_files
import ./sheet { Role }
import ./state { database, Round, State }
import ./trial { Version }
import ./wav { max_file_bytes }

pub fn add_routes(edit router: http.Router<Text>) {
  router.read("GET /rounds/:id/audio", list)
  router.write("DELETE /rounds/:id/audio", delete)
  router.with(http.Options { max_body: max_file_bytes, stream_body: true }, group => {
    group.write_stream("PUT /rounds/:id/audio", receive)
  })
}

data AudioReply { rate: Int, channels: Int, bits: Int, frames: Int }

// `method` is left out if it's none, as a cue's is. `audio` is always sent, and may be null.
data Entry is Json { clip: Text, role: Role, method: Text?, audio: AudioReply?? }

fn entry(plan: Plan, clip: Size, version: Version, audio: ClipAudio) -> Entry {
  (role, method) = sheet.label(plan, version)
  shown = (audio.get(version)?.shape).map(shape => AudioReply {
    rate: shape.format.rate,
    channels: shape.format.channels,
    bits: shape.format.bits,
    frames: shape.frames,
  })

  Entry { clip: plan.clips[clip].name, role, method, audio: some(shown) }
}

data FileList is Json { files: List<Entry> }

fn list(caller: SignedIn<Text>, request: Request, id: Str) -> FileList {
  database.read(request, state => {
    engineer = access.engineer(state, caller.id, id)
    plan = engineer.round.plan
    var files = List<Entry>()
    for clip, audio in engineer.audio(state) {
      for version in trial.versions_in(plan) { files.push(entry(plan, clip, version, audio)) }
    }

    FileList { files }
  })
}

fn unexpected_query() -> error.Error {
  error.bad_request(
    "this route takes no query, and drops all the audio; uploading again replaces one file",
    code: "unexpected_query",
  )
}

fn delete(caller: SignedIn<Text>, request: Request, id: Str) -> Response {
  // With a query, this is the address of one upload, so the caller can't mean to drop them all.
  has_query = request.target().cut('?').1 is some(query) and not query.is_empty()
  database.write(request, caller, (state, tx) => {
    engineer = access.engineer(state, tx.user_id, id)
    engineer.round.status.must_not_be(:open)
    if has_query { fail unexpected_query() }
    round_audio.drop_all(edit state, edit tx, engineer)
    tx.allow_when_full()  // It's how a full disk gets room again.
    http.empty(204)
  })
}

data VersionName { clip: Text, role: Role, method: Text? }
VersionName is http.Query { null_is_none = false }

fn unknown_version() -> error.Error {
  error.bad_request("name a clip, a role and any method from the plan", code: "unknown_version")
}

// Returns the clip's position in the plan, and the version.
fn VersionName.find_in(self, plan: Plan) -> (Size, Version)? {
  clip = try plan.find_clip(@clip)
  match (@role, @method) {
    (:original, none) => (clip, :original)
    (:degraded, none) => (clip, :degraded)
    (:method, some(name)) => (clip, :method(try plan.find_method(name)))
    else => none
  }
}

spec fn VersionName.is_name_of(self, plan: Plan, clip: Size, version: Version) -> Bool {
  plan.clips.get(clip) is some(listed)
    and unicode.name_key(listed.name) == unicode.name_key(@clip)
    and match version {
      :original => @role == :original and @method is none
      :degraded => @role == :degraded and @method is none
      :method(at) => @role == :method
        and @method is some(name)
        and plan.methods.get(at) is some(method)
        and unicode.name_key(method) == unicode.name_key(name)
    }
}

fn receive(
  caller: SignedIn<Text>,
  edit out: http.Stream,
  request: Request,
  id: Str,
  query: Later<VersionName>,
) {
  name: VersionName? = query.read() catch error.Error { status: 400, .. } { none }

  // This only saves reading a file that would be refused. The round may change while it arrives.
  _ = database.read(request, state => place_for(access.engineer(state, caller.id, id).round, name))

  var body = wav.Reader.open(() => out.next_chunk(request))
  shape = body.shape
  saved = sample_files.create(
    () => body.next(() => out.next_chunk(request)),
    file => {
      database.change(rules.caller(caller), (state, tx) => {
        save(edit state, edit tx, id, name, Recording { shape, file })
      })
    },
  )

  out.send(http.json_of(200, saved))
}

fn place_for(round: Round, name: VersionName?) -> (Size, Version) {
  round.status.must_be(:draft)
  name?.find_in(round.plan) else fail unknown_version()
}

fn save(edit state: State, edit tx: Tx, id: Str, name: VersionName?, take new: Recording) -> Entry {
  // It's stored under the clip and the version that were named, and every other one is left alone.
  spec reader = private_rows.read_as(old tx.user_id)
  claim if succeeds {
    name is some(named)
      and state.rounds.row(id)?.read(reader) is some(round)
      and named.find_in(round.plan) is some((clip, version))
      and named.is_name_of(round.plan, clip, version)
      and state.audio.differs_only_at((old state).audio, (id, clip))
      and state.audio.row((id, clip))?.read(reader) is some(saved)
      and saved.only_adds((old state).audio.row((id, clip))?.read(reader), version, old new)
  }

  engineer = access.engineer(state, tx.user_id, id)
  (clip, version) = place_for(engineer.round, name)
  var audio = engineer.clip_audio(state, clip)
  audio.set(version, new)

  // This step makes the proof much quicker.
  prove audio.only_adds(state.audio.row((id, clip))?.read(reader), version, old new)
  round_audio.replace_clip(edit state, edit tx, engineer, clip, audio)
  entry(engineer.round.plan, clip, version, audio)
}
