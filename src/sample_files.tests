// The audio's files outlast a start on the wrong store, and a damaged one is never played.
import sim
import tasks
import server/scenarios {
  becomes_true, checkpoint, kill, main_host, remove_file, start, TestClient, wait, write_file,
}
import ./sample_plans { audio_plan, one_clip_plan }
import ./scenes {
  audio_files, cue_sheet, draft_round, draft_with_files, enroll, Files, files_under, hear,
  new_listener, open_draft, put_scores, rate, refusal_of, sign_up, trial_of, upload, version_name,
  version_names, with_server,
}
import ./sounds { wav_file }

with scenarios

// Stops the server, and returns its store's files.
fn stop() -> Files {
  scenarios.send_sigterm()
  expect becomes_true(1m, () => not scenarios.program_is_running())
  files_under("data/state.")
}

// Starts the server on this store in place of its own, with the audio as it is.
fn start_on(store: Files) {
  if scenarios.program_is_running() { kill() }
  for path, _ in files_under("data/state.") { remove_file(path) }
  for path, contents in store { write_file(path, contents) }
  start([])
}

// 8,000 frames, which no other version has.
fn samples_of(id: Str, clip: Str, version: Str) -> List<u8> {
  copy "{id} {clip} {version}".pad_end(16_000, '~').bytes
}

fn marked_file(id: Str, clip: Str, version: Str) -> List<u8> {
  wav_file(samples_of(id, clip, version))
}

// Returns what Ann gets for the clip's reference and for each of its codes, with their versions.
fn replies_for(
  engineer: TestClient,
  ann: TestClient,
  id: Str,
  clip: Str,
) -> List<(Text, scenarios.Reply)> {
  trial = trial_of(engineer, id, "ann", clip)
  var replies = trial.cues.map(cue => (version_name(cue), hear(ann, id, trial.number, cue.code)))
  replies.push(("original", hear(ann, id, trial.number, "reference")))
  replies
}

fn expect_to_play(engineer: TestClient, ann: TestClient, id: Str, clip: Str) {
  for (version, reply) in replies_for(engineer, ann, id, clip) {
    expect reply.status() == 200 and reply.bytes().size == 16_044
    expect reply.bytes() == wav_file(samples_of(id, clip, version))
  }
}

test "starts without the store keep the audio, and say how many files they kept" {
  with_server(() => {
    eve = sign_up("eve")
    id = open_draft(eve, draft_with_files(eve, marked_file))
    ann = new_listener(eve, id, "ann")
    (audio, store) = (audio_files(), stop())
    var other = Files()
    for _ in 0..2 {
      since = checkpoint()
      start_on(other)
      other = stop()
      expect audio_files().size == 8 and audio_files() == audio
      expect since.was_logged("kept 8 files")
      for path, _ in audio { expect since.was_logged(path.trim_prefix("data/audio/")) }
    }

    since = checkpoint()
    start_on(store)
    expect not since.was_logged("audio: ")
    for clip in ["snare", "aria"] { expect_to_play(eve, ann, id, clip) }
  })
}

test "a start on an older store keeps the newer audio, and someone else's file" {
  own = "data/audio/d41d8cd98f00b204e9800998ecf8427e"
  with_server(() => {
    eve = sign_up("eve")
    first = open_draft(eve, draft_with_files(eve, marked_file))
    ann = new_listener(eve, first, "ann")
    older = stop()
    write_file(own, "by hand")
    lasting = audio_files()
    start([])
    second = open_draft(eve, draft_with_files(eve, marked_file))
    expect enroll(eve, second, "ann").status() == 201
    newer = stop()

    since = checkpoint()
    start_on(older)
    _ = stop()
    start_on(newer)
    for id in [first, second] {
      for clip in ["snare", "aria"] { expect_to_play(eve, ann, id, clip) }
    }

    expect audio_files().size == 17 and scenarios.read_file(own) == "by hand"
    expect since.was_logged("kept 9 files") and since.was_logged("kept 1 file ")

    expect eve.post("/rounds/{second}/close", "").status() == 200
    expect eve.delete("/rounds/{second}/audio").status() == 204
    expect becomes_true(1m, () => audio_files() == lasting)
  })
}

fn path_with(samples: [u8]) -> Text {
  found = audio_files().entry_list().first_where(file => file.value == samples)
  found?.key else panic("no file has those samples")
}

// Any 5xx also has the number of its request, which this leaves out.
fn headers_of(reply: scenarios.Reply) -> Text {
  reply.header_text.replace(reply.header("x-request-id"), "")
}

// The clip's reference and codes all have to get the same 503.
fn expect_refusal(engineer: TestClient, ann: TestClient, id: Str, clip: Str) {
  replies = replies_for(engineer, ann, id, clip)
  first = replies[0].1
  for (_, reply) in replies {
    expect reply.status() == 503
    expect reply.body == first.body and headers_of(reply) == headers_of(first)
  }
}

test "none of a clip plays while one of its files is missing or has the wrong length" {
  damage: List<(Text, Size?)> = [
    ("wsola", 4_000),
    ("wsola", 15_998),
    ("wsola", 0),
    ("wsola", 16_002),
    ("original", none),
  ]
  (version, size) = each(damage)
  with_server(() => {
    eve = sign_up("eve")
    id = open_draft(eve, draft_with_files(eve, marked_file))
    ann = new_listener(eve, id, "ann")
    whole = samples_of(id, "snare", version)
    (path, since) = (path_with(whole), checkpoint())
    match size {
      some(bytes) => write_file(path, (whole + [1, 2]).first_items(bytes))
      none => remove_file(path)
    }

    expect_refusal(eve, ann, id, "snare")
    expect since.was_logged(path)
    expect_to_play(eve, ann, id, "aria")
    for trial in cue_sheet(eve, id, "ann") {
      expect rate(ann, id, trial, (_, _) => 50).status() == 200
    }

    write_file(path, whole)
    expect_to_play(eve, ann, id, "snare")
  })
}

test "any other refusal comes before a damaged clip's, and its scores and deletion still work" {
  with_server(() => {
    (eve, bob) = (sign_up("eve"), sign_up("bob"))
    id = open_draft(eve, draft_with_files(eve, marked_file))
    ann = new_listener(eve, id, "ann")
    snare = trial_of(eve, id, "ann", "snare")
    scores = Map.of_pairs(List.filled_by(4, at => (snare.cues[at].code, 10 * (at + 1))))
    expect put_scores(ann, id, snare.number, scores).status() == 200
    remove_file(path_with(samples_of(id, "snare", "original")))

    expect hear(ann, id, snare.number, "reference").status() == 503
    expect hear(ann, id, snare.number, "ABCD2345").status() == 404
    expect hear(bob, id, snare.number, "reference").status() == 404

    expect eve.post("/rounds/{id}/close", "").status() == 200
    for number in [snare.number, 3] {
      expect refusal_of(hear(ann, id, number, "reference")) == (409, "round_is_closed")
    }

    expect refusal_of(put_scores(ann, id, 1, Map())) == (409, "round_is_closed")
    expect put_scores(ann, id, 3, Map()).status() == 404
    sheet = ann.get("/listening/{id}")
    expect sheet.json_at("trials.{snare.number - 1}.scores") == "[10,20,30,40]"

    expect audio_files().size == 7
    expect eve.delete("/rounds/{id}/audio").status() == 204
    expect becomes_true(1m, () => audio_files().is_empty())
  })
}

test "a version that was uploaded short isn't damaged" {
  with_server(() => {
    eve = sign_up("eve")
    id = draft_with_files(eve, marked_file)
    short = copy samples_of(id, "snare", "wsola")[..4_000]
    expect upload(eve, id, "snare", "wsola", wav_file(short)).status() == 200
    ann = new_listener(eve, open_draft(eve, id), "ann")
    for (version, reply) in replies_for(eve, ann, id, "snare") {
      expect reply.status() == 200 and reply.bytes().size == 16_044
      if version == "wsola" {
        expect reply.bytes() == wav_file(short + List.filled(12_000, u8(0)))
      }
    }
  })
}

type Choice = Int where 0 <= it < 4

// `restart` chooses among no store and those that earlier restarts left.
type Step = upload(Choice) | drop_audio | add_own_file(Choice) | restart(Choice)
type Steps = List<Step> where it.size <= 12

// The last two are named as Stet's library names any program's unfinished files.
const own_names: List<Text> = [
  "mix.wav",
  "d41d8cd98f00b204e9800998ecf8427e",
  ".mix.wav.0123456789abcdef.saving~",
  ".partial-tree-of-site",
]

test "whichever stores the server is started on, a file stays until its engineer drops it" (
  steps: Steps,
) {
  set_time_limit(2m)
  with_server(() => {
    var eve = sign_up("eve"), id = draft_round(eve, audio_plan)
    var stores = List.filled(1, Files()), kept = Map<(Text, Text), List<u8>>()
    for at, step in steps {
      contents = copy "file {at}".pad_end(8).bytes
      match step {
        :upload(version) => {
          expect upload(eve, id, "aria", version_names[version], wav_file(contents)).status() == 200
          kept[(id, version_names[version])] = contents
        }
        :drop_audio => {
          expect eve.delete("/rounds/{id}/audio").status() == 204
          kept.retain((key, _) => key.0 != id)
        }
        :add_own_file(name) => {
          write_file("data/audio/{own_names[name]}", contents)
          kept[("by hand", own_names[name])] = contents
        }
        :restart(back) => {
          stores.push(stop())
          start_on(stores[(stores.size - 1 - back).floor_mod(stores.size)])
          eve = sign_up("eve{at}")
          id = draft_round(eve, audio_plan)
        }
      }
    }

    start([])
    wait(1m)
    on_disk = audio_files().values()
    for _, contents in kept { expect on_disk.has(contents) }
  })
}

// Some of these are sent all at once, and some in several pieces.
const sample_sizes: List<Size> = [2, 16_000, 16_002, 140_000]

type Harm = resized(Choice) | one_byte_short | emptied | removed | unreadable
type Versions = List<(Choice, Harm?)> where it.size == 4

test "whatever happens to a clip's files, it all plays whole or is all refused alike" (
  versions: Versions,
) {
  set_time_limit(2m)
  uploads = List.filled_by(4, at => List.filled(sample_sizes[versions[at].0], u8(at + 1)))
  longest = uploads.map(samples => samples.size).max() else panic("there are four")
  with_server(() => {
    eve = sign_up("eve")
    id = draft_round(eve, one_clip_plan)
    for at, samples in uploads {
      _ = upload(eve, id, "aria", version_names[at], wav_file(samples))
    }

    ann = new_listener(eve, open_draft(eve, id), "ann")

    var damaged = List<Text>()
    for at, (size, harm) in versions {
      if harm is none or harm == some(:resized(size)) { continue }
      damaged.push(path_with(uploads[at]))
      do_harm(damaged[damaged.size - 1], uploads[at], harm else continue)
    }

    since = checkpoint()
    if damaged.is_empty() {
      for (version, reply) in replies_for(eve, ann, id, "aria") {
        var samples = copy uploads[version_names.find(version) else panic("no such version")]
        samples.grow_to(longest, 0)
        expect reply.bytes() == wav_file(samples)
      }
    } else {
      expect_refusal(eve, ann, id, "aria")
      for path in damaged { expect since.was_logged(path) }
    }
  })
}

fn do_harm(path: Str, whole: [u8], harm: Harm) {
  match harm {
    :resized(size) => write_file(path, List.filled(sample_sizes[size], whole[0]))
    :one_byte_short => write_file(path, whole[1..])
    :emptied => write_file(path, "")
    :removed => remove_file(path)
    :unreadable => main_host().edit_disk(disk => disk.denied.push(path))
  }
}

// With `only: []` there are no faults, and just the order of the tasks changes.
test "a download that races with its file being cut is whole, if it completes" {
  samples = List.filled(400_000, u8(1))
  with_server(() => {
    eve = sign_up("eve")
    id = draft_round(eve, one_clip_plan)
    for version in version_names {
      _ = upload(
        eve,
        id,
        "aria",
        version,
        wav_file(if version == "original" { samples } else { [0, 0] }),
      )
    }

    (path, ann) = (path_with(samples), new_listener(eve, open_draft(eve, id), "ann"))
    replies = simulate(only: [], () => tasks.map_index(2, at => {
      if at == 0 { return some(hear(ann, id, 1, "reference")) }
      wait(Duration.from_ms(Sim.below(80)))
      main_host().edit_disk(disk => disk.files[path].truncate(300_000))
      none
    }))

    reply = replies[0] else panic("the first task is the download")
    if reply.end is not :truncated | :status(503) { expect reply.bytes() == wav_file(samples) }
  })
}
