// Limits how much one engineer can store, since all of them share the server's memory and disk.
part of state

const max_listeners = 200
const max_rounds = 1_000

// That's ten of the largest rounds, or 800 with 12 clips, 4 methods and 20 listeners.
const max_entries = 250_000

const max_audio_bytes = 4 << 30

// The store keeps each idempotency key for a day, with its reply, so these two bound what an
// account's keys take. The largest reply that has to be kept is a trial's, at about 750 bytes.
pub const max_keys = 10_000
pub const max_kept_reply_bytes = 1_000

// An honest request can break these, so each has a message for its 409. A request that breaks
// several is told of the first.
fn quota_rules(before: State, after: State, edit tx: Tx) {
  State { rounds, seats, audio, .. } = after

  listeners_fit =
    seats.all_changes(before.seats, ((id, _), _, _) => { seats.count_under(id) <= max_listeners })

  tx.guard_rule("a round has at most 200 listeners", listeners_fit, message: "The round is full.")

  rounds_fit = rounds.all_new_values(
    before.rounds,
    round => round.owner,
    owner => rounds.count_by(it => it.engineer, owner) <= max_rounds,
  )
  tx.guard_rule(
    "an engineer has at most 1,000 rounds",
    rounds_fit,
    message: "You have too many rounds.",
  )

  entries_fit = rounds.all_changes(before.rounds, (id, _, _) => after.entries_fit(id, before))
    and seats.all_changes(before.seats, ((id, _), _, _) => after.entries_fit(id, before))
  tx.guard_rule(
    "an engineer's rounds have at most 250,000 entries",
    entries_fit,
    message: "Your rounds take up too much room.",
  )

  // Only its engineer can add to a round's audio, so nobody else's total can have grown.
  audio_bytes_fit = audio.sum_by(it => it.bytes, tx.user_id) <= max_audio_bytes
  tx.guard_rule(
    "an engineer has at most 4 GiB of audio",
    audio_bytes_fit,
    message: "Your audio takes up too much room.",
  )
}

// Each clip takes a trial for each listener, and a line of the report for each pair of methods. The
// report counts from the start, so that closing never needs more room.
fn State.entries_in(self, round_id: Str) -> Int {
  round = read_as_owner(@rounds.get(round_id) else return 0)
  methods = round.plan.methods.size
  round.plan.clips.size * (@seats.count_under(round_id) + methods * (methods - 1) / 2)
}

// Only a round that grows is refused, so an engineer who is already over the limit can still finish
// their rounds.
fn State.entries_fit(self, round_id: Str, before: State) -> Bool {
  if @entries_in(round_id) <= before.entries_in(round_id) { return true }
  stored = @rounds.get(round_id) else panic("a round that has grown exists")
  owned = @rounds.all_with_key(it => it.engineer, stored.owner).keys()
  owned.sum(id => @entries_in(id)) <= max_entries
}
