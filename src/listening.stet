// The listener's routes. Each handler only passes its inputs to a function that secrecy.stet
// covers, so put any new logic there.
import json { Json }
import server/http { Request, Response, SignedIn }
import server/verbs { Verbs }
import ./access
import ./paging { PageWanted, RoundList, RoundSummary }
import ./plan { Score }
import ./recordings { Playback }
import ./sample_files
import ./sheet { BlindTrial }
import ./state { database, State, Status }

pub fn add_routes(edit router: http.Router<Text>) {
  router.read("GET /listening", list)
  router.read("GET /listening/:id", show)
  router.write("PUT /listening/:id/trials/:number", rate)
  router.stream("GET /listening/:id/trials/:number/audio/:code", play)
}

fn list(caller: SignedIn<Text>, request: Request, wanted: PageWanted) -> RoundList {
  database.read(request, state => list_reply(state, caller.id, wanted))
}

pub fn list_reply(state: State, user_id: Str, wanted: PageWanted) -> RoundList {
  rows = state.seats.all_with_key(it => it.listener, user_id)
  page = rows.page(wanted.from, wanted.limit, ((id, _), _) => {
    listener = access.listener(state, user_id, id)
    RoundSummary { id, title: listener.title(), status: listener.status() }
  })

  RoundList { rounds: page.items, next: page.next }
}

pub data SheetReply is Json {
  id: Text,
  title: Text,
  status: Status,
  has_audio: Bool,
  trials: List<BlindTrial>,
}

fn show(caller: SignedIn<Text>, request: Request, id: Str) -> SheetReply {
  database.read(request, state => sheet_reply(state, caller.id, id))
}

pub fn sheet_reply(state: State, user_id: Str, id: Str) -> SheetReply {
  listener = access.listener(state, user_id, id)
  SheetReply {
    id,
    title: listener.title(),
    status: listener.status(),
    has_audio: listener.has_audio(state),
    trials: listener.trials(state),
  }
}

fn play(
  caller: SignedIn<Text>,
  edit out: http.Stream,
  request: Request,
  id: Str,
  number: Int,
  code: Str,
) {
  send_wav(
    database.read(request, state => audio_reply(state, caller.id, id, number, code)),
    edit out,
  )
}

pub fn audio_reply(state: State, user_id: Str, id: Str, number: Int, code: Str) -> Playback {
  access.listener(state, user_id, id).playback(state, number, code)
}

// The library's own ways to send a file would add its length and an ETag, which differ by version.
fn send_wav(playback: Playback, edit out: http.Stream) {
  sample_files.require_whole(playback.clip)
  size = playback.shape.file_size()
  out.send_with(http.bytes(200, "audio/wav", []), to => {
    to.set_length(size)
    to.add(playback.shape.header())
    sample_files.read(playback.played, piece => to.add(piece))
    while to.size_so_far < size {
      to.add(List.filled(min(size - to.size_so_far, 65_536), u8(0)))
    }
  })
}

pub data NewScores is Json { scores: Map<Text, Score> }

fn rate(
  caller: SignedIn<Text>,
  request: Request,
  id: Str,
  number: Int,
  new: NewScores,
) -> Response {
  database.write(
    request,
    caller,
    (state, tx) => save_scores(edit state, tx.user_id, id, number, new),
  )
}

pub fn save_scores(
  edit state: State,
  user_id: Str,
  id: Str,
  number: Int,
  new: NewScores,
) -> Response {
  listener = access.listener(state, user_id, id)
  http.json_of(200, listener.rate(edit state, number, new.scores))
}
