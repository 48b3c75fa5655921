# Blind Listening Panel

This is an HTTP service for a team that wants to know which of its audio processing methods, such as
ways to stretch time, sounds best. An engineer sets up a round with some clips and methods. Each
listener then scores every version of each clip from 0 to 100, under codes that don't say which is
which. Two of the versions are controls: the untouched original, and a deliberately degraded copy.

When the round closes, the service sets aside the listeners who keep missing those controls, and
compares the methods within each listener who is left. Its report gives each difference with a range
for its uncertainty, and names any material, such as drums, on which the order reverses.

The engineer uploads each version once, and the service plays it under each listener's codes. They
also get a cue sheet for each listener, which says what's behind each code, and have to keep it from
the listeners. A round can run without audio, if the engineer plays the versions from those sheets.

## Running it

    stet build && tmp/main

It listens on 127.0.0.1:8080 and saves its data in data/. `HOST`, `PORT` and `DATA` change those,
and `HOSTS` lists the names that it answers to. Anyone who can reach it can sign up, and each
account can take up to about 250 MB of its memory and 4 GiB of its disk for good. So keep it where
only people whom you trust can reach it.

## A first round

With the server running, paste these three steps into bash in another terminal. They need jq, and
curl 7.82 or later.

First eve, the engineer, plans a round that compares two methods on two clips. She uploads the four
versions of each clip, and opens the round. Here one second of silence stands in for every file.

```bash
cd "$(mktemp -d)"
{ printf 'RIFF\xa4\x3e\0\0WAVEfmt \x10\0\0\0\1\0\1\0\x40\x1f\0\0\x80\x3e\0\0\2\0\x10\0'
  printf 'data\x80\x3e\0\0'; head -c 16000 /dev/zero; } > silence.wav

url=http://127.0.0.1:8080
api() { curl -fsS "$url$2" -H "Authorization: Bearer $1" "${@:3}"; }
sign_in() {
  form="name=$1&password=a+long+password"
  { curl -fs $url/join -d "$form" || curl -fsS $url/login -d "$form"; } | jq -r .token
}

eve=$(sign_in eve)
id=$(api $eve /rounds --json '{"title": "Half speed", "methods": ["vocoder", "wsola"],
  "clips": [{"name": "snare", "material": "drums"}, {"name": "aria", "material": "voice"}],
  "limits": {"original_at_least": 90, "degraded_at_most": 50, "max_missed_percent": 15}}' |
  jq -r .id)
for clip in snare aria; do
  for role in original degraded 'method&method=vocoder' 'method&method=wsola'; do
    api $eve "/rounds/$id/audio?clip=$clip&role=$role" -T silence.wav > /dev/null
  done
done
api $eve /rounds/$id/open -X POST > /dev/null
```

Then she enrolls three listeners. Each gets a trial for each clip, downloads its reference and its
four codes, and gives each code a score. Real listeners score by ear. These ones peek at eve's cue
sheet, and pretend that the vocoder is better on the aria and worse on the snare.

```bash
taste=0
for name in ann bob cat; do
  token=$(sign_in $name) taste=$((taste + 1))
  seat=$(api $eve /rounds/$id/listeners --json "{\"name\": \"$name\"}" | jq -r .id)
  for number in 1 2; do
    trial=/listening/$id/trials/$number
    for code in reference $(api $token /listening/$id | jq -r ".trials[$number - 1].codes[]"); do
      api $token $trial/audio/$code -o $name-$number-$code.wav
    done
    scores=$(api $eve /rounds/$id/listeners/$seat/cues | jq ".trials[$number - 1]
      | {original: 100, degraded: 20, wsola: 60, vocoder: ({aria: 90, snare: 50}[.clip] + $taste)}
        as \$ear | {scores: (.cues | map({(.code): \$ear[.method // .role]}) | add)}")
    api $token $trial -X PUT --json "$scores" > /dev/null
  done
done
```

Last, she closes the round, and picks the main findings out of its report.

```bash
api $eve /rounds/$id/close -X POST > /dev/null
api $eve /rounds/$id/report | jq -c '{best}, (.comparisons[] | {first, second, reverses_on},
  .overall, (.materials[] | {material} + (.difference | {mean, verdict})))'
```

```json
{"best":"vocoder"}
{"first":"vocoder","second":"wsola","reverses_on":["drums"]}
{"listeners":3,"mean":12,"range":{"low":9.51,"high":14.49},"verdict":"first_better"}
{"material":"drums","mean":-8,"verdict":"second_better"}
{"material":"voice","mean":32,"verdict":"first_better"}
```

The vocoder wins. On average it scored 12 points above wsola, and with more listeners like these its
lead would probably be between 9.51 and 14.49. That whole range is above zero, so the vocoder is
declared better. On drums the order reverses, and wsola is better by 8 points.

## Reading a report

A listener misses a trial by scoring the original below `original_at_least`, or the degraded copy
above `degraded_at_most`. They're set aside if they miss at least two, and more than
`max_missed_percent` of those that they rated. A trial in which they miss both controls is one miss.
The report's `listeners` has each one's counts. Someone who rated one trial or none is always kept,
but weighs only as much as they rated. **So a round with one clip screens nobody.**

`comparisons` has an entry for each pair of methods. Each has the difference between them `overall`,
and again on each of the `materials`.

- A difference's `listeners` counts the kept listeners who rated any of those clips.
- `mean` is the first method's score minus the second's, averaged over all of their trials of those
  clips. Each trial counts the same, so someone who rated ten has ten times the say of someone who
  rated one.
- `range` comes from how far the mean moves when each listener is left out in turn. If they all
  rated equally many trials, it's the usual paired t interval. If one or two did most of the rating,
  the panel is treated as hardly larger than that, and the range can be much wider. NOTES.md has the
  formula.
- The more ranges there are, the likelier that one excludes zero by luck, so they're widened to
  share a 5% risk. The overall ranges share it between the pairs of methods. The materials' ranges
  share another 5% between every pair on every material in the plan, rated or not. So a plan with
  many materials has wide ranges on each, and a small reversal may go unnamed.
- `range` is null with fewer than two listeners. It's also null if every listener has the very same
  mean lead and there are few enough for that to be luck. Overall, that's under 6 with two methods,
  rising to under 11 with ten. On a material it rises further, to under 18 with ten methods and 100
  materials.
- `verdict` is `first_better` or `second_better` if the range excludes zero, and else `undecided`.
- `reverses_on` names each material whose winner is the overall loser. If the overall verdict is
  undecided, it names the materials that have opposite winners.
- `best`, at the top of the report, is the method that beats every other overall, or null.

The ranges speak for these clips, as they'd be heard by more listeners. They say nothing about other
music, even of the same material.

**The 5% holds only if listeners' tastes follow a bell curve.** If they split into two camps, a
panel of under five names a false winner far more often. A larger panel can too, if a few listeners
strongly dislike a method. Both were simulated, in 600 rounds of two equally good methods with every
clip rated. When half of all listeners preferred each method by 20 points, give or take up to 10 on
each of two clips, three listeners named a winner 23% of the time. When nine in ten preferred one by
5 points and the rest preferred the other by 45, give or take up to 5 on each of four clips, eight
listeners did so 43% of the time, and twenty did 12%.

## Routes

| Who | Route | What it does |
|-|-|-|
| Anyone | `POST /join`, `POST /login` | Takes `name` and `password`, and returns a `token`, which `POST /logout` ends |
| Any member | `POST /rounds` | Makes a draft, whose engineer they are. The example's limits are the defaults |
| Engineer | `GET /rounds`, `GET /rounds/:id` | Lists their rounds, or shows one |
| | `PUT /rounds/:id`, `DELETE /rounds/:id` | Replaces a draft's plan, or deletes a draft |
| | `PUT /rounds/:id/audio?clip=&role=&method=` | Stores or replaces one version of a draft's clip |
| | `GET /rounds/:id/audio` | Lists every version, with its rate, channels, bits and frames, or null |
| | `DELETE /rounds/:id/audio` | Drops all the audio of a draft or a closed round |
| | `POST /rounds/:id/open` | Fixes the plan, its limits and its audio |
| | `POST /rounds/:id/listeners` | Enrolls a member in an open round, and deals their trials |
| | `GET /rounds/:id/listeners` | Says how many trials each has rated |
| | `DELETE /rounds/:id/listeners/:listener` | Takes a listener who has rated nothing off an open round's panel |
| | `GET /rounds/:id/listeners/:listener/cues` | Says which version is behind each of their codes |
| | `POST /rounds/:id/close`, `GET /rounds/:id/report` | Ends the round, and shows its report |
| Listener | `GET /listening`, `GET /listening/:id` | Lists their rounds, or shows their trials in one, and `has_audio` |
| | `GET /listening/:id/trials/:number/audio/:code` | Plays the version behind a code, or the original for `reference` |
| | `PUT /listening/:id/trials/:number` | Gives or replaces a trial's scores, one for each code |

NOTES.md gives the limits on a plan's size, and the other rules that this page leaves out.

The two lists of rounds take `?limit=` and `?from=`, which is the `next` of the page before.

A member is enrolled by the name that they log in with. That may be an email address, but **nobody
checks whose address it is,** so ask them whether the account is theirs before you enroll it.

## Retrying a write

A write that's sent again within a day, with the same `Idempotency-Key` header, gets its first reply
and isn't done again. Uploads, signing up and logging in ignore the header.

**An account can use 10,000 keys in any 24 hours.** After that, a write with a new key gets 429
`too_many`, though retries and writes without a key still work. A refused write uses no key. The
largest round takes its engineer 203, and each listener 100.

## Removing a listener

`:listener` is their `id` in the list of listeners. A removal replies 204. The member then can't
see, hear or score anything in the round, though a download that has begun may finish. They aren't
in its list or its report, and their place and entries are free. If they're enrolled again, they get
a fresh deal with new codes.

A refusal changes nothing, and is the first of these that applies:

| When | Reply |
|-|-|
| The caller isn't the round's engineer | 404 |
| The round is a draft, or has closed | 409 `round_is_draft` or `round_is_closed` |
| The id isn't on the round's panel | 404 |
| The listener has rated any of their trials in it | 409 `listener_has_rated` |

**Remove a wrong member before they rate anything.** After that they stay, and can hear the audio
until the round closes, because only the controls may keep someone's ratings out of the report.

## Audio

An upload is a WAV file of up to 50,000,000 bytes: 16-bit, 24-bit or 32-bit floating-point, mono or
stereo, at 8,000 to 192,000 Hz. `role` is `original`, `degraded` or `method`, and `method` goes only
with the last. When a draft's plan is replaced, each file follows its clip's and method's names, and
is dropped if either name goes.

An engineer may store 4 GiB. Unfinished uploads don't count toward that, so an account can hold more
of the disk for as long as it keeps them going.

No route deletes just one file, but uploading it again replaces it. `DELETE /rounds/:id/audio` drops
them all, so with any query parameter it gets 400 `unexpected_query`, unless a 404 or a 409 applies.

A round with any audio opens only once it has all of it, and each clip's versions agree in rate,
channels and bits. Their lengths may differ. A listener gets a plain 44-byte header, the samples as
they were uploaded, and then silence up to the length of the clip's longest version. Tags are never
stored or sent.

While any of a clip's files is missing, can't be opened or has the wrong length, its reference and
all of its codes get the same 503, and the log names the file. Its trials can still be scored. Once
you've copied the file back, the clip plays again, with no restart.

- **Damage that keeps a file's length isn't found,** and is played as it is. If the disk fails, or a
  file is cut, partway through a download, just that download fails.
- **The service doesn't match loudness.** A louder version tends to score better, so match them
  before you upload.
- **It can't stop someone who compares samples by program from finding the original,** which has
  the same samples as the reference. The silence at the end can also show them a version's length.

## Restoring, and reclaiming room

The store is data/state.\*, and the audio is in data/audio/. The store's own backups leave the audio
out, so copy that folder just after each one.

To restore, stop the server, and replace all of data/state.\* with the backup's. Copy the backup's
audio into data/audio/, leaving what's there, and start the server. A start on the wrong store, or
on none, does the audio no harm, so you can stop and put the right one back. But whatever an
engineer drops or replaces meanwhile is gone. With `DATA_THERE=1`, the server refuses to start
without a store.

A start removes only the unfinished files of uploads that a crash cut off. It keeps any file named
by 32 hex digits that the store doesn't name, and logs each of those, and then how many there are.
They may be a crash's leftovers, another store's audio, or your own. To reclaim their room, start
the server on the store that you mean to keep, with its log in a new file:

```sh
tmp/main 2> start.log
```

Then list them, take out any that are yours or that another store still needs, and remove the rest.
The server can keep running.

```sh
sed -n 's|.*audio: not in the store: ||p' start.log > unused.log
(cd data/audio && xargs rm -f) < unused.log
```

## What's proved

`stet prove` proves these for every input, starting with the brief's three promises.

1. **Listeners are excluded only by their control ratings, under limits fixed before the round
   opened.** No route changes a plan once its round has opened, or removes a rated trial. A report
   is made from that plan and from every rated trial. It sets a listener aside exactly when their
   control scores fail the limits, and counts every rating of everyone else.
2. **Every trial contains each version exactly once, under different codes, and a listener's replies
   don't reveal which is which.** Apart from the samples, what their four routes reply is the same
   whichever versions are behind the codes. That includes refusals, and the audio's format and
   length.
3. **No method is declared better when the range for the difference includes zero.** A verdict names
   a winner exactly when the published range excludes zero, and `best` and `reverses_on` follow from
   those ranges as described above.

These are proved too:
- Every pair of methods is compared, overall and on each material. Each mean and range follows the
  formula in NOTES.md, in floating point, given the values of t and how many listeners a tie needs.
- Only its listener can score a trial, and only while the round is open. A score for each code is
  then accepted, and goes to the version that the cue sheet names and that's looked up to be played.
- The engineer's list of listeners, cue sheets and answer to a removal don't depend on what scores
  were given. The report can't be read before the closing, and never changes afterward.
- Only the engineer can enroll or remove a listener, and only in an open round. They can remove
  anyone who has rated nothing, and that changes nothing else. Someone who isn't on the panel is
  refused the round's trials and audio.
- Only the engineer can change a round's audio, and never while it's open. An upload is recorded
  under the clip and version that it names, and changes no other.

The proofs take the store library on trust, and say nothing of a request that panics or of how long
one takes. They're about the saved data and the functions that the routes call, and not about the
HTTP around those or the files in data/audio/.

## What's only tested

`stet test --scripts` tests these, on a simulated server or the built one.

- **Routes.** Each passes on the real caller and request, and adds nothing to the reply, even in a
  header. Nobody reaches another team's round, and no other route gives away a score, a version, a
  method's name or the limits. Refusals have the right status and code.
- **Dealing.** The shuffles are even and independent, the codes don't follow the versions, and a
  listener's whole deal is saved.
- **Statistics.** The values of t, the sharing of the 5% risk, the rule for ties and the report's
  counts of misses agree with published figures, worked examples or a plain model. With bell-curve
  tastes, equally good methods get a winner in about 5% of simulated rounds at most, or about 8% in
  small, uneven panels.
- **Audio.** The right WAV files are accepted, and a round opens only with all of its audio or none.
  A code plays the whole of its own file with no tags, even after the plan has been replaced, and a
  damaged clip's codes are all refused alike. Dropped files leave the disk, and a start on the wrong
  store loses none.
- **Crashes and races.** Accepted scores, uploads and removals survive a crash, and a round is never
  left half closed. A plan or an upload that races with the opening counts exactly if it was
  accepted, as do scores or a removal that race with the closing. A repeat under an idempotency key
  gets its first reply, even after a restart.
- **Limits.** Those on listeners, rounds, entries and audio are checked on every write. The built
  server runs the largest round, and handles the largest file in 128 MB of memory. One account's
  plans, trials, reports and keys can't fill a server that has 384 MB.
- **Old data.** A store from an earlier build still opens, and its reports keep their figures.

Two things are tried outside those tests. slow/audio_quota.stet fills an engineer's 4 GiB. The most
audio files that an account can have, about 416,000, were measured by hand, and took 245 MB of
memory with their plans, their reports and 10,000 keys.
