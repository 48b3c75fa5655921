// The listener's routes. Each handler only passes its inputs to a function that secrecy.stet
// covers, so put any new logic there.
import error
import json { Json }
import server/http { Request, Response, SignedIn }
import server/private_rows
import server/verbs { Verbs }
import ./access
import ./paging { PageWanted, RoundList, RoundSummary }
import ./plan { Score }
import ./recordings { ClipAudio, Playback }
import ./sample_files
import ./sheet { BlindTrial }
import ./state { database, State, Status, TrialKey }
import ./trial { Trial }

pub fn add_routes(edit router: http.Router<Text>) {
  router.read("GET /listening", list)
  router.read("GET /listening/:id", show)
  router.write("PUT /listening/:id/trials/:number", rate)
  router.stream("GET /listening/:id/trials/:number/audio/:code", play)
}

fn list(caller: SignedIn<Text>, request: Request, wanted: PageWanted) -> RoundList {
  database.read(request, state => list_reply(state, caller.id, wanted))
}

pub fn list_reply(state: State, user_id: Str, wanted: PageWanted) -> RoundList {
  rows = state.seats.all_with_key(it => it.listener, user_id)
  page = rows.page(wanted.from, wanted.limit, ((id, _), _) => {
    listener = access.listener(state, user_id, id)
    RoundSummary { id, title: listener.title(), status: listener.status() }
  })

  RoundList { rounds: page.items, next: page.next }
}

pub data SheetReply is Json {
  id: Text,
  title: Text,
  status: Status,
  has_audio: Bool,
  trials: List<BlindTrial>,
}

fn show(caller: SignedIn<Text>, request: Request, id: Str) -> SheetReply {
  database.read(request, state => sheet_reply(state, caller.id, id))
}

pub fn sheet_reply(state: State, user_id: Str, id: Str) -> SheetReply {
  listener = access.listener(state, user_id, id)
  SheetReply {
    id,
    title: listener.title(),
    status: listener.status(),
    has_audio: listener.has_audio(state),
    trials: listener.trials(state),
  }
}

fn play(
  caller: SignedIn<Text>,
  edit out: http.Stream,
  request: Request,
  id: Str,
  number: Int,
  code: Str,
) {
  send_wav(
    database.read(request, state => audio_reply(state, caller.id, id, number, code)),
    edit out,
  )
}

pub fn audio_reply(state: State, user_id: Str, id: Str, number: Int, code: Str) -> Playback {
  access.listener(state, user_id, id).playback(state, number, code)
}

// The library's own ways to send a file would add its length and an ETag, which differ by version.
fn send_wav(playback: Playback, edit out: http.Stream) {
  sample_files.require_whole(playback.clip)
  size = playback.shape.file_size()
  out.send_with(http.bytes(200, "audio/wav", []), to => {
    to.set_length(size)
    to.add(playback.shape.header())
    sample_files.read(playback.played, piece => to.add(piece))
    while to.size_so_far < size {
      to.add(List.filled(min(size - to.size_so_far, 65_536), u8(0)))
    }
  })
}

pub data NewScores is Json { scores: Map<Text, Score> }

fn rate(
  caller: SignedIn<Text>,
  request: Request,
  id: Str,
  number: Int,
  new: NewScores,
) -> Response {
  database.write(
    request,
    caller,
    (state, tx) => save_scores(edit state, tx.user_id, id, number, new),
  )
}

pub fn save_scores(
  edit state: State,
  user_id: Str,
  id: Str,
  number: Int,
  new: NewScores,
) -> Response {
  listener = access.listener(state, user_id, id)
  http.json_of(200, listener.rate(edit state, number, new.scores))
}

// The trial with this key, if its listener is enrolled and its round is open.
spec fn open_trial(state: State, key: TrialKey) -> Trial? {
  _ = try state.seats.row((key.0, key.1))
  stored = try state.rounds.row(key.0)
  reader = private_rows.read_as(stored.owner)
  if stored.read(reader)?.status == :open { state.trials.row(key)?.read(reader) } else { none }
}

// A listener's scores are accepted while the round is open, and go to the trial that they named.
// Nothing calls this. With these claims on `save_scores` itself, the proof in secrecy.stet wouldn't
// look inside it.
pub fn scores_are_saved(edit state: State, user_id: Str, id: Str, number: Int, new: NewScores) {
  spec wanted = (id, user_id, number)
  claim succeeds
    == (open_trial(old state, wanted) is some(dealt)
      and new.scores.size == dealt.codes.size
      and dealt.codes.all(code => new.scores.has(code)))
  claim if succeeds {
    state.trials.differs_only_at((old state).trials, wanted)
      and open_trial(state, wanted) is some(saved)
      and saved.scores is some(given)
      and every at, code in saved.codes { new.scores.get(code) == given[at] }
  }

  _ = save_scores(edit state, user_id, id, number, new)
}

spec fn stored_audio(state: State, id: Str, clip: Int) -> ClipAudio? {
  stored = try state.audio.row((id, clip))
  stored.read(private_rows.read_as(stored.owner))
}

// Only an open round's listener is played anything. It's the version at the code's place in their
// trial, which is where its score goes. Nothing calls this either.
pub fn right_version_is_played(
  state: State,
  user_id: Str,
  id: Str,
  number: Int,
  code: Str,
) -> Playback {
  spec wanted = (id, user_id, number)
  claim succeeds
    == (open_trial(state, wanted) is some(dealt)
      and state.has_audio(id)
      and (code == "reference" or any known in dealt.codes { known == code }))
  claim if succeeds {
    open_trial(state, wanted) is some(dealt)
      and stored_audio(state, id, dealt.clip) is some(audio)
      and if code == "reference" {
        result.plays(audio.original)
      } else {
        every at, known in dealt.codes {
          if known == code { result.plays(audio.get(dealt.versions[at])) }
        }
      }
  }

  audio_reply(state, user_id, id, number, code)
}

// Someone who isn't on a round's panel, as after their removal, can't see, hear or score anything
// in it. Nothing calls this either.
pub fn outsider_gets_nothing(
  edit state: State,
  user_id: Str,
  id: Str,
  number: Int,
  code: Str,
  new: NewScores,
  wanted: PageWanted,
) -> Bool {
  proved require state.seats.row((id, user_id)) is none
  claim if succeeds { result }

  is_refused(() => sheet_reply(state, user_id, id))
    and is_refused(() => audio_reply(state, user_id, id, number, code))
    and is_refused(() => save_scores(edit state, user_id, id, number, new))
    and list_reply(state, user_id, wanted).rounds.all(round => round.id != id)
}

fn is_refused<T>(reply: fn() -> T fails error.Error) -> Bool {
  _ = reply() catch _ { return true }
  false
}
