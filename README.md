# Blind Listening Panel

An HTTP service that runs blind ratings of audio processing methods. Each listener scores coded
versions of each clip from 0 to 100, among them the untouched original and a degraded copy. At
closing it sets aside those who keep missing these two controls, compares the methods within each
remaining listener, and names any material on which the order reverses.

It holds clip names and no audio. The engineer gets a cue sheet for each listener, which says what
to play under each code, and has to keep it from the listeners.

## Running it

    stet build && tmp/main

It listens on 127.0.0.1:8080 and saves its data in data/. `HOST`, `PORT` and `DATA` change those,
and `HOSTS` lists the names that it answers to. Anyone who can reach it can sign up.

This runs a round with one listener:

```sh
api() { curl -sw '\n' "127.0.0.1:8080$2" -H "Authorization: Bearer $1" "${@:3}"; }
join() { curl -s 127.0.0.1:8080/join -d "name=$1&password=a+long+password" | jq -r .token; }
eve=$(join eve) ann=$(join ann)

id=$(api $eve /rounds --json '{"title": "Half speed", "methods": ["vocoder", "wsola"],
  "clips": [{"name": "snare", "material": "drums"}, {"name": "aria", "material": "voice"}],
  "limits": {"original_at_least": 90, "degraded_at_most": 50, "max_missed_percent": 15}}' | jq -r .id)
api $eve /rounds/$id/open -X POST
seat=$(api $eve /rounds/$id/listeners --json '{"name": "ann"}' | jq -r .id)
api $eve /rounds/$id/listeners/$seat/cues

scores=$(api $ann /listening/$id | jq '.trials[0].codes as [$a, $b, $c, $d]
  | {scores: {($a): 100, ($b): 20, ($c): 65, ($d): 80}}')
api $ann /listening/$id/trials/1 -X PUT --json "$scores"

api $eve /rounds/$id/close -X POST
api $eve /rounds/$id/report
```

| Who | Route | What it does |
|-|-|-|
| Anyone | `POST /join`, `POST /login` | Takes `name` and `password`, and returns a `token`, which `POST /logout` ends |
| Any member | `POST /rounds` | Makes a draft, whose engineer they are. The limits above are the defaults |
| Engineer | `GET /rounds`, `GET /rounds/:id` | Lists their rounds, or shows one |
| | `PUT /rounds/:id`, `DELETE /rounds/:id` | Replaces a draft's plan, or deletes a draft |
| | `POST /rounds/:id/open` | Fixes the plan, and its limits, for good |
| | `POST /rounds/:id/listeners` | Enrolls a member in an open round, and deals their trials |
| | `GET /rounds/:id/listeners` | Says how many trials each has rated |
| | `GET /rounds/:id/listeners/:listener/cues` | Says which version is behind each of their codes |
| | `POST /rounds/:id/close`, `GET /rounds/:id/report` | Ends the round, and shows its report |
| Listener | `GET /listening`, `GET /listening/:id` | Lists their rounds, or shows their trials in one |
| | `PUT /listening/:id/trials/:number` | Gives or replaces a trial's scores, one for each code |

The two lists of rounds take `?limit=` and `?from=`, which is the `next` of the page before.

## Reading a report

A listener misses a trial by scoring the original below `original_at_least`, or the degraded copy
above `degraded_at_most`. They're set aside if they miss at least two, and more than
`max_missed_percent` of those that they rated. `listeners` has each one's counts.

`comparisons` has an entry like this for each pair of methods:

```json
{"first": "vocoder", "second": "wsola",
 "overall": {"listeners": 3, "mean": 14.33, "range": {"low": 11.84, "high": 16.82},
             "verdict": "first_better"},
 "reverses_on": ["drums"],
 "materials": [{"material": "drums", "difference": {"listeners": 3, "mean": -19.00, "…": "…"}}]}
```

- `mean` is the first method's score minus the second's, averaged within each listener and then
  over the listeners. `range` is a paired t interval, and is null with fewer than two listeners.
  The ranges are widened so that all the pairs' overall ranges hold together with 95% confidence.
- `verdict` is `first_better` or `second_better` if the range excludes zero, and else `undecided`.
- `reverses_on` names each material whose winner is the overall loser. If the overall verdict is
  undecided, it names the materials that have opposite winners.
- `best`, at the top of the report, is the method that beats every other overall, or null.

## What's proved, and what's tested

Proved, taking the store library on trust:
- A listener is set aside exactly when their control scores fail the limits, and the comparisons are
  made from the ratings of all the others. Each score goes back to the version behind its code.
  Gathering the plan and each listener's trials from the store is only tested.
- No route changes a plan once its round has opened, reopens a round, removes a listener or a
  trial, or changes a report. Only its listener can score a trial, and only while the round is open.
  These are also checked on every write.
- Every trial has each of the plan's versions exactly once, under different codes, and a deal has
  each clip once.
- The listener's view of a trial is the same whichever versions are behind its codes, and the cue
  sheet's is the same whatever was scored. That the routes send nothing more is only tested.
- A verdict names a winner exactly when the published range excludes zero, and a method is `best`
  only if its range against each other method that it was compared with is in its favor.

Only tested:
- The means and the ranges, against published values, a plain calculation and simulated panels.
- That every pair is compared, and which materials are named.
- That the shuffles are even, and that the codes don't follow the versions.
- That nobody reaches another team's round, and that nobody else sees a score before the closing.
- That accepted scores survive crashes, and are counted even when they race with the closing.
- The largest round, of 200 listeners, 100 clips and 10 methods, on the built server.
