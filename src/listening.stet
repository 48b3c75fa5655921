// The listener's routes. Each handler only passes its inputs to a function that secrecy.stet
// covers, so put any new logic there.
import json { Json }
import server/http { Request, Response, SignedIn }
import server/private_rows
import server/verbs { Verbs }
import ./access
import ./paging { PageWanted, RoundList, RoundSummary }
import ./plan { Score }
import ./sheet { BlindTrial }
import ./state { database, State, Status, TrialKey }
import ./trial { Trial }

pub fn add_routes(edit router: http.Router<Text>) {
  router.read("GET /listening", list)
  router.read("GET /listening/:id", show)
  router.write("PUT /listening/:id/trials/:number", rate)
}

fn list(caller: SignedIn<Text>, request: Request, wanted: PageWanted) -> RoundList {
  database.read(request, state => list_reply(state, caller.id, wanted))
}

pub fn list_reply(state: State, user_id: Str, wanted: PageWanted) -> RoundList {
  rows = state.seats.all_with_key(it => it.listener, user_id)
  page = rows.page(wanted.from, wanted.limit, ((id, _), _) => {
    listener = access.listener(state, user_id, id)
    RoundSummary { id, title: listener.title(), status: listener.status() }
  })

  RoundList { rounds: page.items, next: page.next }
}

pub data SheetReply is Json { id: Text, title: Text, status: Status, trials: List<BlindTrial> }

fn show(caller: SignedIn<Text>, request: Request, id: Str) -> SheetReply {
  database.read(request, state => sheet_reply(state, caller.id, id))
}

pub fn sheet_reply(state: State, user_id: Str, id: Str) -> SheetReply {
  listener = access.listener(state, user_id, id)
  SheetReply {
    id,
    title: listener.title(),
    status: listener.status(),
    trials: listener.trials(state),
  }
}

pub data NewScores is Json { scores: Map<Text, Score> }

fn rate(
  caller: SignedIn<Text>,
  request: Request,
  id: Str,
  number: Int,
  new: NewScores,
) -> Response {
  database.write(
    request,
    caller,
    (state, tx) => save_scores(edit state, tx.user_id, id, number, new),
  )
}

pub fn save_scores(
  edit state: State,
  user_id: Str,
  id: Str,
  number: Int,
  new: NewScores,
) -> Response {
  listener = access.listener(state, user_id, id)
  http.json_of(200, listener.rate(edit state, number, new.scores))
}

// The trial with this key, if its listener is enrolled and its round is open.
spec fn open_trial(state: State, key: TrialKey) -> Trial? {
  _ = try state.seats.row((key.0, key.1))
  stored = try state.rounds.row(key.0)
  reader = private_rows.read_as(stored.owner)
  if stored.read(reader)?.status == :open { state.trials.row(key)?.read(reader) } else { none }
}

// A listener's scores are accepted while the round is open, and go to the trial that they named.
// Nothing calls this. With these claims on `save_scores` itself, the proof in secrecy.stet wouldn't
// look inside it.
pub fn scores_are_saved(edit state: State, user_id: Str, id: Str, number: Int, new: NewScores) {
  spec wanted = (id, user_id, number)
  claim succeeds
    == (open_trial(old state, wanted) is some(dealt)
      and new.scores.size == dealt.codes.size
      and dealt.codes.all(code => new.scores.has(code)))
  claim if succeeds {
    state.trials.differs_only_at((old state).trials, wanted)
      and open_trial(state, wanted) is some(saved)
      and saved.scores is some(given)
      and every at, code in saved.codes { new.scores.get(code) == given[at] }
  }

  _ = save_scores(edit state, user_id, id, number, new)
}
