// The stored data, and the rules that every change to it has to pass.
import server/private_rows { Private }
import server/saved_state { Tx }
import server/store
import ./plan { Plan }

pub type Status = draft | open | closed
pub data Round { plan: Plan, status: Status = :draft }

pub data RoundIndexes { engineer: store.Index<Text> }

pub RoundIndexes is store.Indexes<Text, Private<Round>> {
  fn add_keys(edit self, _id: Text, round: Private<Round>) { @engineer.add(round.owner) }
}

// Every row's owner is the engineer who made the round. Only access.stet can look inside one.
pub type State {
  pub rounds: store.Table<Text, Private<Round>, store.InMemory, RoundIndexes> = store.Table(),
}

pub State is store.Tables

pub const database = saved_state.Database<State>.new()

pub State is saved_state.Stored {
  keeps_members = true

  fn rules(before: State, after: State, edit tx: Tx) {
    State { rounds } = after

    only_own_rounds = rounds.all_old_rows(before.rounds, round => round.owner == tx.user_id)
      and rounds.all_new_values(before.rounds, round => round.owner, owner => owner == tx.user_id)
    tx.guard_rule("only its engineer can change a round", only_own_rounds)

    within_quota = rounds.all_new_values(
      before.rounds,
      round => round.owner,
      owner => rounds.count_by(it => it.engineer, owner) <= 1_000,
    )
    tx.guard_rule(
      "an engineer has at most 1,000 rounds",
      within_quota,
      message: "You have too many rounds.",
    )
  }
}
