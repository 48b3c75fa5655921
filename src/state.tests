// These tests break each rule in `State.rules` on purpose. The routes never do, so nothing else
// would notice if a rule were weakened or removed.
import ./plan { Clip, Limits, Score }
import ./recordings { Recording }
import ./sample_plans { plan_sized }
import ./wav { Format, Frames, Rate, Shape }

fn broken_rule(before: State, user_id: Str, make_edit: fn(edit State)) -> Text? {
  var after = copy before, tx = saved_state.fake_tx(user_id, Moment.epoch())
  make_edit(edit after)
  saved_state.run_rules(before, after, edit tx)
  tx.broken_rule.map(failure => "{failure}")
}

fn is_allowed(before: State, user_id: Str, make_edit: fn(edit State)) -> Bool {
  broken_rule(before, user_id, make_edit) is none
}

fn small_plan() -> Plan {
  Plan { title: "Stretch", methods: ["a", "b"], clips: [Clip { name: "snare", material: "drums" }] }
}

fn State.put_round(edit self, status: Status, id: Str = "r", owner: Str = "eve") {
  @rounds.put(id, Private(owner, Round { plan: small_plan(), status }))
}

// Eve has one round, whose id is "r".
fn with_round(status: Status) -> State {
  var state = State {}
  state.put_round(status)
  state
}

test "only its engineer can change a round" {
  draft = with_round(:draft)
  expect is_allowed(draft, "eve", state => state.rounds.remove("r"))
  expect not is_allowed(draft, "bo", state => state.rounds.remove("r"))
  expect not is_allowed(draft, "bo", state => state.put_round(:draft, id: "s"))
  expect not is_allowed(draft, "bo", state => state.put_round(:draft, owner: "bo"))
  expect not is_allowed(draft, "eve", state => state.put_round(:draft, owner: "bo"))
}

test "an engineer has at most 1,000 rounds" {
  expect is_allowed(State {}, "eve", state => for i in 0..1_000 { state.put_round(:draft, "{i}") })
  expect not is_allowed(
    State {},
    "eve",
    state => for i in 0..1_001 { state.put_round(:draft, "{i}") },
  )
}

// Saves Eve's round, and if that closes it, its report too.
fn State.move_round(edit self, status: Status, plan: Plan = small_plan()) {
  was_open = @open_plan("r", private_rows.read_as("eve")) is not none
  @rounds.put("r", Private("eve", Round { plan, status }))
  if was_open and status == :closed { @reports.put("r", Private("eve", report.analyze(plan, []))) }
}

fn forward_rule_unless(is_fair: Bool) -> Text? {
  if is_fair {
    none
  } else {
    "a round's plan is fixed once it opens, and it never reopens"
  }
}

test "a round goes from draft to open to closed, and only a draft can be removed" {
  (from, to) = (each(Status.all), each(Status.all))
  is_step = (from, to) is (:draft, :open) | (:open, :closed)
  expect broken_rule(with_round(from), "eve", state => state.move_round(to))
    == forward_rule_unless(from == to or is_step)
  expect broken_rule(State {}, "eve", state => state.move_round(to))
    == forward_rule_unless(to == :draft)
  expect is_allowed(with_round(from), "eve", state => state.rounds.remove("r")) == (from == :draft)
}

test "the limits, methods and clips can change only in a draft" {
  (from, to) = (each(Status.all), each(Status.all))
  plan = each(
    Plan { ..small_plan(), limits: Limits { max_missed_percent: 50 } },
    Plan { ..small_plan(), methods: ["b", "a"] },
    Plan { ..small_plan(), clips: [Clip { name: "snare", material: "voice" }] },
  )
  expect broken_rule(with_round(from), "eve", state => state.move_round(to, plan))
    == forward_rule_unless(from == :draft and to == :draft)
}

test "a round can't close without a report, or with one under other limits" {
  strict = Plan { ..small_plan(), limits: Limits { original_at_least: 100 } }
  var running = State {}
  running.move_round(:open, strict)
  expect is_allowed(running, "eve", state => state.move_round(:closed, strict))

  other: Report? = each(none, some(report.analyze(small_plan(), [])))
  expect broken_rule(running, "eve", state => {
    state.rounds.put("r", Private("eve", Round { plan: strict, status: :closed }))
    if other is some(made) { state.reports.put("r", Private("eve", made)) }
  }) == "a round closes with a report under its own limits"
}

fn State.put_seat(edit self, listener: Str, owner: Str = "eve") {
  @seats.put(("r", listener), Private(owner, Seat { name: listener }))
}

fn State.put_trial(edit self, take trial: Trial, owner: Str = "eve") {
  @trials.put(("r", "ann", 1), Private(owner, trial))
}

fn dealt_from(plan: Plan) -> Trial { trial.deal(plan)[0] }

// Ann is a listener in Eve's round, and has one trial.
fn with_listener(status: Status) -> State {
  var state = with_round(status)
  state.put_seat("ann")
  state.put_trial(dealt_from(small_plan()))
  state
}

test "the engineer enrolls others in an open round" {
  status = each(Status.all)
  expect is_allowed(with_round(status), "eve", state => state.put_seat("ann")) == (status == :open)
  expect not is_allowed(with_round(status), "eve", state => state.put_seat("eve"))
  expect not is_allowed(with_round(status), "bo", state => state.put_seat("ann", owner: "bo"))
  expect not is_allowed(with_listener(status), "eve", state => state.seats.remove(("r", "ann")))
  expect not is_allowed(
    with_listener(status),
    "eve",
    state => state.seats.put(("r", "ann"), Private("eve", Seat { name: "bo" })),
  )
}

test "a trial is dealt from its round's plan, and stays as dealt" {
  status = each(Status.all)
  (empty, dealt) = (with_round(status), with_listener(status))
  fair = dealt_from(small_plan())
  foreign = dealt_from(Plan { ..small_plan(), methods: ["a", "b", "c"] })
  expect is_allowed(empty, "eve", state => state.put_trial(fair)) == (status == :open)
  expect not is_allowed(empty, "eve", state => state.put_trial(foreign))
  expect not is_allowed(empty, "ann", state => state.put_trial(fair))
  expect not is_allowed(dealt, each("eve", "ann"), state => state.put_trial(fair))
  expect not is_allowed(dealt, each("eve", "ann"), state => state.trials.remove(("r", "ann", 1)))
}

fn rated(trial: Trial, score: Score) -> Trial {
  trial.with_scores(Map.of(trial.codes, code => (code, score))) else panic("every code is scored")
}

test "only its listener can score a trial, while the round is open, and nobody can clear it" {
  (status, user_id) = (each(Status.all), each("ann", "bo", "eve"))
  dealt = dealt_from(small_plan())
  var before = with_round(status)
  expect not is_allowed(before, user_id, state => state.put_trial(rated(dealt, 50)))

  before.put_trial(dealt)
  expect is_allowed(before, user_id, state => state.put_trial(rated(dealt, 50)))
    == (user_id == "ann" and status == :open)
  expect not is_allowed(
    before,
    user_id,
    state => state.put_trial(rated(dealt_from(small_plan()), 50)),
  )

  before.put_trial(rated(dealt, 50))
  expect not is_allowed(before, user_id, state => state.put_trial(dealt))
}

fn State.remove_ann(edit self) {
  @seats.remove(("r", "ann"))
  @trials.remove(("r", "ann", 1))
}

test "only the engineer removes a listener, and only from an open round" {
  (status, user_id) = (each(Status.all), each("ann", "bo", "eve"))
  expect is_allowed(with_listener(status), user_id, state => state.remove_ann())
    == (user_id == "eve" and status == :open)
}

test "a listener and their trials are only removed together" {
  broken = "a listener and their trials are only removed together"
  var before = with_listener(:open)
  expect broken_rule(before, "eve", state => state.seats.remove(("r", "ann"))) == broken
  expect broken_rule(before, "eve", state => state.trials.remove(("r", "ann", 1))) == broken

  before.put_seat("bo")
  before.trials.put(("r", "bo", 1), Private("eve", dealt_from(small_plan())))
  expect is_allowed(before, "eve", state => state.remove_ann())
  expect broken_rule(before, "eve", state => {
    state.remove_ann()
    state.trials.remove(("r", "bo", 1))
  }) == broken

  before.trials.put(("r", "ann", 2), Private("eve", dealt_from(small_plan())))
  expect broken_rule(before, "eve", state => state.remove_ann()) == broken
}

test "a trial that has been rated is never removed" {
  var before = with_listener(:open)
  before.put_trial(rated(dealt_from(small_plan()), each(0, 100)))
  expect broken_rule(before, "eve", state => state.remove_ann())
    == "a trial that has been rated is never removed"
}

test "a report is made as its round closes, and never changes" {
  made = Private("eve", report.analyze(small_plan(), []))
  (from, to) = (each(Status.all), each(Status.all))
  expect is_allowed(with_round(from), "eve", state => {
    state.put_round(to)
    state.reports.put("r", made)
  }) == (from == :open and to == :closed)

  var closed = with_round(:closed)
  closed.reports.put("r", made)
  other = Private("eve", Report { ..report.analyze(small_plan(), []), best: "a" })
  expect not is_allowed(closed, "eve", state => state.reports.put("r", other))
  expect not is_allowed(closed, "eve", state => state.reports.remove("r"))
}

test "a round has at most 200 listeners" {
  expect is_allowed(with_round(:open), "eve", state => for i in 0..200 { state.put_seat("{i}") })
  expect not is_allowed(
    with_round(:open),
    "eve",
    state => for i in 0..201 { state.put_seat("{i}") },
  )
}

const no_room = "Your rounds take up too much room."

fn State.put_draft(edit self, id: Str, plan: Plan, owner: Str = "eve") {
  @rounds.put(id, Private(owner, Round { plan }))
}

// Eve has this many of the largest rounds, of 24,500 entries each. Her round "r" is open, and has
// 4,500 and no listeners.
fn with_largest_rounds(count: Size) -> State {
  plan = plan_sized(10, 100)
  var state = State {}
  state.rounds.put("r", Private("eve", Round { plan, status: :open }))
  for id in 0..count {
    state.rounds.put("{id}", Private("eve", Round { plan, status: :closed }))
    for at in 0..200 {
      state.seats.put(("{id}", "{at}"), Private("eve", Seat { name: "{at}" }))
    }
  }

  state
}

test "an engineer has room for ten of the largest rounds" {
  before = with_largest_rounds(9)
  expect is_allowed(before, "eve", state => for at in 0..200 { state.put_seat("{at}") })
}

// There's room for 500 more.
test "listeners, new plans and larger plans all count against their engineer's room" {
  var before = with_largest_rounds(10)
  expect is_allowed(before, "eve", state => for at in 0..5 { state.put_seat("{at}") })
  expect broken_rule(before, "eve", state => for at in 0..6 { state.put_seat("{at}") }) == no_room

  expect is_allowed(before, "eve", state => state.put_draft("s", plan_sized(5, 50)))
  expect broken_rule(before, "eve", state => state.put_draft("s", plan_sized(5, 51))) == no_room
  expect is_allowed(before, "bo", state => state.put_draft("s", plan_sized(10, 100), owner: "bo"))

  before.put_draft("s", plan_sized(5, 50))
  expect broken_rule(before, "eve", state => state.put_draft("s", plan_sized(6, 50))) == no_room
  expect is_allowed(before, "eve", state => state.put_draft("s", plan_sized(2, 100)))
}

test "an engineer who is over the limit can still open, close and remove, and be sent scores" {
  plan = plan_sized(10, 100)
  var before = with_largest_rounds(11)
  before.put_draft("s", plan)
  before.put_seat("ann")
  dealt = dealt_from(plan)
  before.put_trial(dealt)

  opened = Private("eve", Round { plan, status: :open })
  expect is_allowed(before, "eve", state => state.rounds.put("s", opened))
  expect is_allowed(before, "eve", state => state.rounds.remove("s"))
  expect is_allowed(before, "eve", state => state.remove_ann())
  expect is_allowed(before, "ann", state => state.put_trial(rated(dealt, 50)))
  expect is_allowed(before, "eve", state => state.move_round(:closed, plan))
}

// Each frame takes two bytes.
fn recording(frames: Frames = 1, rate: Rate = 48_000) -> Recording {
  shape = Shape { format: Format { rate, channels: 1, bits: 16 }, frames }
  Recording { shape, file: "f" }
}

fn whole_clip(frames: Frames = 1) -> ClipAudio {
  each_version = recording(frames)
  ClipAudio {
    original: each_version,
    degraded: each_version,
    methods: [each_version, each_version],
  }
}

fn State.put_clip(edit self, take audio: ClipAudio, clip: Int = 0, owner: Str = "eve") {
  @audio.put(("r", clip), Private(owner, audio))
}

test "only its engineer changes a round's audio, in a draft, or drops it after the closing" {
  (status, user_id) = (each(Status.all), each("eve", "ann"))
  var before = with_listener(status)
  may_upload = user_id == "eve" and status == :draft
  expect is_allowed(before, user_id, state => state.put_clip(whole_clip())) == may_upload
  expect not is_allowed(before, user_id, state => state.put_clip(whole_clip(), owner: "ann"))
  expect not is_allowed(State {}, user_id, state => state.put_clip(whole_clip()))

  before.put_clip(whole_clip())
  expect is_allowed(before, user_id, state => state.put_clip(whole_clip(2))) == may_upload
  expect is_allowed(before, user_id, state => state.audio.remove(("r", 0)))
    == (user_id == "eve" and status != :open)
}

test "audio is kept only for the versions in its round's plan" {
  broken = "audio is kept only for the versions in its round's plan"
  var draft = with_round(:draft)
  expect broken_rule(draft, "eve", state => state.put_clip(whole_clip(), each(-1, 1))) == broken
  for audio in [ClipAudio.empty(small_plan()), ClipAudio { ..whole_clip(), methods: [none] }] {
    expect broken_rule(draft, "eve", state => state.put_clip(audio)) == broken
  }

  draft.put_clip(whole_clip())
  expect broken_rule(draft, "eve", state => state.put_draft("r", plan_sized(3, 1))) == broken
  expect broken_rule(draft, "eve", state => state.rounds.remove("r")) == broken
  expect is_allowed(draft, "eve", state => {
    state.drop_audio("r")
    state.rounds.remove("r")
  })
}

test "a round opens with all of its audio or none, in one format for each clip" {
  plan = plan_sized(2, 2)
  var draft = State {}
  draft.put_draft("r", plan)
  expect is_allowed(draft, "eve", state => state.move_round(:open, plan))

  broken = "a round opens with all of its audio or none, in one format for each clip"
  draft.put_clip(whole_clip())
  expect broken_rule(draft, "eve", state => state.move_round(:open, plan)) == broken

  odd: Recording? = each(none, some(recording(rate: 44_100)))
  draft.put_clip(
    each(
      ClipAudio { ..whole_clip(), original: odd },
      ClipAudio { ..whole_clip(), degraded: odd },
      ClipAudio { ..whole_clip(), methods: [recording(), odd] },
    ),
    clip: 1,
  )
  expect broken_rule(draft, "eve", state => state.move_round(:open, plan)) == broken

  draft.put_clip(ClipAudio { ..whole_clip(), degraded: recording(frames: 2) }, clip: 1)
  expect is_allowed(draft, "eve", state => state.move_round(:open, plan))
}

test "an engineer has at most 4 GiB of audio, in all of their rounds" {
  var before = with_round(:draft)
  before.put_draft("s", plan_sized(2, 31))
  before.put_draft("t", small_plan(), owner: "bo")
  for clip in 0..31 {
    before.audio.put(("s", clip), Private("eve", whole_clip(1 << 24)))
  }

  full = whole_clip(1 << 24)
  over = ClipAudio { ..full, degraded: recording((1 << 24) + 1) }
  expect is_allowed(before, "eve", state => state.put_clip(full))
  expect broken_rule(before, "eve", state => state.put_clip(over))
    == "Your audio takes up too much room."

  before.put_clip(full)
  replaced = ClipAudio { ..full, degraded: recording(1 << 24, rate: 44_100) }
  expect is_allowed(before, "eve", state => state.put_clip(replaced))
  expect is_allowed(before, "bo", state => state.audio.put(("t", 0), Private("bo", full)))
}
