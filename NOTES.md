# Notes

## Open questions about the spec
None.

## Rules that must always hold
1. A listener is set aside only by their ratings of the two controls, and never for a single miss.
   Every rating of every other listener counts, and each trial counts as much as any other in a
   mean.
2. The limits, methods and clips don't change once the round has opened, and the report is made
   under them.
3. Every trial has the original, the degraded copy and each method exactly once.
4. Apart from the samples themselves, nothing that a listener is sent depends on which version is
   behind a code. That includes lengths, headers and refusals.
5. No method is declared better when the range for the difference includes zero.
6. Only a listener can give or change their scores, and only while the round is open. None is lost.
7. The engineer sees no score or result until the round has closed, and the report is then final.
8. If listeners' tastes follow a bell curve, equally good methods get an overall winner in about 5%
   of rounds at most, even when listeners stop early (up to about 8% in small, uneven panels). The
   same goes for a winner on any of the materials.
9. What's played under a code is the version that its score goes to, and a download that completes
   has the whole of it. It can't change while the round is open.
10. Only those who are on a round's panel can see its trials, hear its audio or score it. A removal
    ends that at once, though a download that has already begun may finish. It leaves every other
    listener's trials, codes and scores as they were.
11. Accepted audio stays until its engineer drops it, whatever store the server is started on. A
    start never deletes a file that the service didn't make.
12. Whatever idempotency keys one account sends, it takes about 250 MB of memory at most, and
    another team can still finish its round.

## Other rules
These are the ones that neither SPEC.md nor README.md gives.

### Rounds
- A round has 2 to 10 methods, 1 to 100 clips and at most 200 listeners. An engineer has at most
  1,000 rounds, with 250,000 entries between them, which is ten of the largest. A round has an entry
  for each clip and listener, and one for each clip and pair of methods. A plan or a listener that
  would go over gets 409, but opening, scoring and closing never do. If it would break two limits,
  the refusal names the one on listeners or rounds.
- A name has 1 to 80 characters, with no space at either end. Case doesn't tell two methods, clips
  or materials apart.
- Scores are whole numbers. `degraded_at_most` has to be below `original_at_least`, and
  `max_missed_percent` below 100, so the limits can't turn screening off.
- A round that has opened can't be deleted, and closes only when its engineer closes it.
- Someone else's round gets 404, and a request that the round's status rules out gets 409.

### Listeners
- A member is enrolled without being asked. The engineer knows the codes, so can't be a listener in
  their own round.
- A listener sees the round's title and the clips' names, but not its methods, limits or report.
  They get the clips in an order of their own, and may rate them in any order.
- An account can't be removed, since that would be a second way to exclude someone's ratings.

### The formula for a range
A round gets the formula that's in force when it closes, whenever it opened.
- A difference, overall or on a material, comes from the n kept listeners who rated any of its
  clips. Its mean is the mean lead over all of their trials of those clips.
- For its standard error, the mean is worked out again without each listener in turn. The squares of
  those means' distances from the unrounded mean are added up and multiplied by (n − 1) / n, and the
  standard error is the square root.
- Its range is the mean plus and minus t standard errors, with the ends rounded outward to
  hundredths before the verdict is taken. Student's t is two-sided, at a risk of 5% divided by the
  number of pairs, or for a material by pairs × materials.
- The degrees of freedom are the panel's effective size less one, and never fewer than one. That
  size is the square of the total number of trials over the sum of the squares of each listener's
  number, rounded to the nearest whole number, a half going up.
- If the listeners' own mean leads all tie, there's a range only if n listeners pass a sign test at
  that range's risk. So leads of 30, 30 and 30 decide nothing, though 30, 30 and 31 do.

### Audio
- A WAV file is refused if it's shorter than its header says, if the header's numbers disagree, or
  unless it has one format chunk and, after that, one data chunk. The last pad byte may be left out
  if the header doesn't count it. Anything after the end that the header gives is ignored.
- An upload goes by the round's status and names as they are when its last byte arrives. One that's
  refused or broken off changes nothing.
- Only the samples count toward an engineer's 4 GiB, and a replacement needs room only for what it
  adds.
- When a round can't open, missing audio in any clip is reported before a mismatch.
- A version is always sent whole, even if a range is asked for.
- A listener who asks for audio gets `round_is_closed` or `no_audio` before their trial and code are
  looked at, and a damaged clip's 503 only after that. `has_audio` stays true after the closing,
  until the audio is deleted.
