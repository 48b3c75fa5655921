// The stored data, and the rules that every change to it has to pass.
import error
import server/private_rows { Private, Reader }
import server/saved_state { Tx }
import server/store
import ./plan { Plan }

pub type Status = draft | open | closed
pub data Round { plan: Plan, status: Status = :draft }

// Fails with 409 unless the round has reached this status, and no later one.
pub fn Status.must_be(self, wanted: Status) {
  claim succeeds == (self == wanted)

  if self == wanted { return }
  fail match self {
    :draft => error.conflict("the round hasn't opened", code: "round_is_draft")
    :open => error.conflict("the round is open", code: "round_is_open")
    :closed => error.conflict("the round has closed", code: "round_is_closed")
  }
}

pub data RoundIndexes { engineer: store.Index<Text> }

pub RoundIndexes is store.Indexes<Text, Private<Round>> {
  fn add_keys(edit self, _id: Text, round: Private<Round>) { @engineer.add(round.owner) }
}

// Every row's owner is the engineer who made the round. Only access.stet can look inside one.
pub type State {
  pub rounds: store.Table<Text, Private<Round>, store.InMemory, RoundIndexes> = store.Table(),
}

pub State is store.Tables

pub const database = saved_state.Database<State>.new()

pub State is saved_state.Stored {
  keeps_members = true

  fn rules(before: State, after: State, edit tx: Tx) {
    State { rounds } = after

    only_own_rounds = rounds.all_old_rows(before.rounds, round => round.owner == tx.user_id)
      and rounds.all_new_values(before.rounds, round => round.owner, owner => owner == tx.user_id)
    tx.guard_rule("only its engineer can change a round", only_own_rounds)

    rounds_move_forward = rounds.all_changes(before.rounds, (_, earlier, later) => {
      round_may_become(
        earlier.map(row => contents(row, private_rows.read_as(row.owner))),
        later.map(row => contents(row, private_rows.read_as(row.owner))),
      )
    })

    tx.guard_rule(
      "a round's plan is fixed once it opens, and it never reopens",
      rounds_move_forward,
    )

    within_quota = rounds.all_new_values(
      before.rounds,
      round => round.owner,
      owner => rounds.count_by(it => it.engineer, owner) <= 1_000,
    )
    tx.guard_rule(
      "an engineer has at most 1,000 rounds",
      within_quota,
      message: "You have too many rounds.",
    )
  }
}

fn contents<T: Copy>(row: Private<T>, reader: Reader) -> T {
  row.read(reader) else panic("a row is read as its owner")
}

// None stands for a round that doesn't exist.
fn round_may_become(earlier: Round?, later: Round?) -> Bool {
  from = earlier else return later?.status == :draft
  to = later else return from.status == :draft
  match from.status {
    :draft => to.status == :draft or (to.status == :open and to.plan == from.plan)
    :open => to.status != :draft and to.plan == from.plan
    :closed => to == from
  }
}
