// Limits how much one engineer can store, since all of them share the server's memory and disk.
part of state

// That's ten of the largest rounds, or 800 with 12 clips, 4 methods and 20 listeners.
const max_entries = 250_000

const max_audio_bytes = 4 << 30

// The store keeps each idempotency key for a day, with its reply, so these two bound what an
// account's keys take. The largest reply that has to be kept is a trial's, at about 750 bytes.
pub const max_keys = 10_000
pub const max_kept_reply_bytes = 1_000

// Each clip takes a trial for each listener, and a line of the report for each pair of methods. The
// report counts from the start, so that closing never needs more room.
fn State.entries_in(self, round_id: Str) -> Int {
  stored = @rounds.get(round_id) else return 0
  round = contents(stored, private_rows.read_as(stored.owner))
  methods = round.plan.methods.size
  round.plan.clips.size * (@seats.count_under(round_id) + methods * (methods - 1) / 2)
}

// Only a round that grows is refused, so an engineer who is already over the limit can still finish
// their rounds.
fn State.has_room_for(self, round_id: Str, before: State) -> Bool {
  if @entries_in(round_id) <= before.entries_in(round_id) { return true }
  stored = @rounds.get(round_id) else panic("a round that has grown exists")
  owned = @rounds.all_with_key(it => it.engineer, stored.owner).keys()
  owned.sum(id => @entries_in(id)) <= max_entries
}
