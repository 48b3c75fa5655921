// The listener's routes.
import json { Json }
import server/http { Request, Response, SignedIn }
import server/verbs { Verbs }
import ./access
import ./paging { PageWanted, RoundList, RoundSummary }
import ./plan { Score }
import ./sheet { BlindTrial }
import ./state { database, Status }

pub fn add_routes(edit router: http.Router<Text>) {
  router.read("GET /listening", list)
  router.read("GET /listening/:id", show)
  router.write("PUT /listening/:id/trials/:number", rate)
}

fn list(caller: SignedIn<Text>, request: Request, wanted: PageWanted) -> RoundList {
  database.read(request, state => {
    rows = state.seats.all_with_key(it => it.listener, caller.id)
    page = rows.page(wanted.from, wanted.limit, ((id, _), _) => {
      listener = access.listener(state, caller.id, id)
      RoundSummary { id, title: listener.title(), status: listener.status() }
    })

    RoundList { rounds: page.items, next: page.next }
  })
}

data SheetReply is Json { id: Text, title: Text, status: Status, trials: List<BlindTrial> }

fn show(caller: SignedIn<Text>, request: Request, id: Str) -> SheetReply {
  database.read(request, state => {
    listener = access.listener(state, caller.id, id)
    SheetReply {
      id,
      title: listener.title(),
      status: listener.status(),
      trials: listener.trials(state),
    }
  })
}

data NewScores is Json { scores: Map<Text, Score> }

fn rate(
  caller: SignedIn<Text>,
  request: Request,
  id: Str,
  number: Int,
  new: NewScores,
) -> Response {
  database.write(request, caller, (state, tx) => {
    listener = access.listener(state, tx.user_id, id)
    http.json_of(200, listener.rate(edit state, number, new.scores))
  })
}
