# Notes

## Open questions about the spec
None.

## Rules that must always hold
1. A listener is set aside only by their ratings of the two controls, and never for a single miss.
   Every rating of every other listener counts, and each trial counts as much as any other in a
   mean.
2. The limits, methods and clips don't change once the round has opened, and the report is made
   under them.
3. Every trial has the original, the degraded copy and each method exactly once.
4. Apart from the samples themselves, nothing that a listener is sent depends on which version is
   behind a code. That includes lengths, headers and refusals.
5. No method is declared better when the range for the difference includes zero.
6. Only a listener can give or change their scores, and only while the round is open. None is lost.
7. The engineer sees no score or result until the round has closed, and the report is then final.
8. If listeners' tastes follow a bell curve, equally good methods get an overall winner in about 5%
   of rounds at most, even when listeners stop early (up to about 8% in small, uneven panels). The
   same goes for a winner on any of the materials.
9. What's played under a code is the version that its score goes to, and it can't change while the
   round is open.
10. Only a round's own listeners can hear its audio.
11. Once a removal has been accepted, that member can't see, hear or score anything in the round,
    unless they're enrolled again. A download that has already begun may finish.
12. A removal leaves every other listener's trials, codes and scores as they were.
13. Accepted audio stays until its engineer drops it, whatever store the server is started on. A
    start never deletes a file that the service didn't make.
14. A download that completes has the whole of its version.
15. Whatever idempotency keys one account sends, it takes about 250 MB of memory at most, and another
    team can still finish its round.

## Other rules
- Anyone who can reach the service may sign up and run a round. It's for a team's own network.
- A round has 2 to 10 methods, 1 to 100 clips and at most 200 listeners. An engineer has at most
  1,000 rounds.
- An engineer's rounds have at most 250,000 entries between them, which is ten of the largest. A
  round has one for each clip and listener, and one for each clip and pair of methods. A plan or a
  listener that would go over gets 409, but opening, scoring and closing never do.
- A name has 1 to 80 characters, with no space at either end. Case doesn't tell two methods, clips
  or materials apart.
- Scores are whole numbers. `degraded_at_most` has to be below `original_at_least`, and
  `max_missed_percent` below 100, so the limits can't turn screening off.
- A trial in which both controls were missed is one miss. A listener who rated nothing isn't set
  aside, and adds nothing.
- "Repeatedly" means at least two missed trials, and more than a share of the trials that the
  listener rated. The engineer sets that share, and the scores that count as a miss.
- There's no least panel size beyond the rule for ties, no least number of clips, and no least
  number of trials. So a round with one clip screens nobody, and someone who rates one trial is
  kept.
- A difference, overall or on a material, comes from the n kept listeners who rated any of its
  clips. Its mean is the mean lead over all of their trials of those clips.
- For its standard error, the mean is worked out again without each listener in turn. The squares of
  those means' distances from the unrounded mean are added up and multiplied by (n − 1) / n, and the
  standard error is the square root.
- Its range is the mean plus and minus t standard errors. Student's t has the panel's effective size
  less one as its degrees of freedom, and never fewer than one. That size is the square of the total
  number of trials over the sum of the squares of each listener's number, rounded to the nearest
  whole number, a half going up.
- An overall range takes a risk of 5% divided by the pairs of methods. A material's range takes 5%
  divided by (pairs × materials), counting each material that the report lists, rated or not.
- If the listeners' own mean leads all tie, there's a range only if n listeners pass a sign test at
  that range's risk. So leads of 30, 30 and 30 decide nothing, though 30, 30 and 31 do.
- The order "reverses" only when the ranges support both orders. A material whose mean merely has
  the other sign is shown with its range, but isn't named as a reversal.
- A report keeps the figures that it was saved with. A round gets the formula that's in force when
  it closes, whenever it opened.
- Listeners get the clips in an order of their own, and may rate them in any order.
- A listener sees the round's title and the clips' names, but not its methods, limits or report.
- A range's ends are rounded outward to hundredths before the verdict is taken.
- A member is enrolled without being asked. The engineer can remove a listener from an open round
  until they've rated a trial in it. After that it gets 409 `listener_has_rated`, since it would be
  a second way to exclude someone's ratings. For the same reason, an account can't be removed.
- A removal looks at the caller, then the round's status, then the listener's id, and then whether
  they've rated anything.
- A removal frees the listener's place and entries, and leaves no trace of them in the round or its
  report. If they're enrolled again, they get a fresh deal.
- A round that has opened can't be deleted, and closes only when its engineer closes it.
- Someone else's round gets 404, and a request that the round's status rules out gets 409.
- The engineer knows the codes, so can't be a listener in their own round.
- An engineer may store 4 GiB of audio. Only the samples are stored and counted, and a replacement
  needs room only for what it adds. A refused or broken-off upload changes nothing.
- A WAV file is refused if it's shorter than its header says, if the header's numbers disagree, or
  unless it has one format chunk and, after that, one data chunk. The last pad byte may be left out
  if the header doesn't count it. Anything after the end that the header gives is ignored.
- Audio is uploaded only to a draft, and follows its clip's and method's names when the plan is
  replaced. It can be deleted from a draft or a closed round.
- An upload goes by the round's status and names as they are when its last byte arrives. It ignores
  an `idempotency-key`, so a repeat stores the file again.
- A round opens with all of its audio or none, and each clip's versions agree in rate, channels and
  bits. Missing audio in any clip is reported before a mismatch.
- Every version of a clip is sent with the same header, and padded with silence to the same length.
  It's always sent whole, even if a range is asked for.
- A listener who asks for audio gets `round_is_closed` or `no_audio` before their trial and code are
  looked at, and a damaged clip's 503 only after that. `has_audio` stays true after the closing,
  until the audio is deleted.
