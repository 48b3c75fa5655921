# Notes

## Open questions about the spec
- **Who may sign up, and who may run a round?** Anyone, today. So a few accounts can fill the
  server's memory, after which no round can close until it's given more. A stranger can bury a
  listener's real round under others of the same title, and an engineer can listen in their own
  round from a second account. Invitations, or a list of engineers, would keep strangers out.
- **How does a listener hear a coded version?** The spec registers clip names, so the service holds
  no audio. The engineer gets each listener's cue sheet, which says what to play under each code.
  The engineer therefore knows the codes, and can't be a listener in their own round.
- **What is "repeatedly"?** At least two missed trials, and more than a share of the trials that the
  listener rated. The engineer sets that share, and the scores that count as a miss. So a round with
  one clip screens nobody. Should a round need more clips?
- **What about a listener who doesn't finish?** Only control ratings may exclude anyone, so the
  trials that they did rate count, with a whole listener's weight. Someone who rates one trial and
  misses both controls is kept, and can turn nine others' lead of 12 ± 2 into 1 ± 25. The
  alternative is a least number of trials, fixed with the limits, which would bend the spec's rule.
- **Which uncertainty range?** Student's t at 95%, over each listener's own mean difference, and
  widened for the number of pairs of methods. It isn't widened again for the number of materials.
  So two equally good methods get a false reversal in under 2% of rounds with 5 materials, but about
  15% with 20 and 80% with 100. Widening would stop that, and would miss more real reversals.
- **Should a verdict need a larger panel?** Two listeners are enough today, unless their differences
  tie, which t would take for certainty. A tie counts only if the panel passes a sign test. So leads
  of 30, 30 and 30 decide nothing, though 30, 30 and 31 do. A least size for every panel, such as 6,
  would be more even, and would give small panels no verdicts at all.
- **When does the order "reverse"?** Only when the ranges support both orders. A material whose mean
  merely has the other sign is shown with its range, but isn't named as a reversal.

## Rules that must always hold
1. A listener is set aside only by their ratings of the two controls, and never for a single miss.
   Every rating of every other listener counts.
2. The limits, methods and clips don't change once the round has opened, and the report is made
   under them.
3. Every trial has the original, the degraded copy and each method exactly once.
4. Nothing that a listener is sent, even a refusal, tells them which version is behind a code.
5. No method is declared better when the range for the difference includes zero.
6. Only a listener can give or change their scores, and only while the round is open. None is lost.
7. The engineer sees no score or result until the round has closed, and the report is then final.

## Other rules
- A round has 2 to 10 methods, 1 to 100 clips and at most 200 listeners. An engineer has at most
  1,000 rounds.
- An engineer's rounds have at most 250,000 entries between them, which is ten of the largest. A
  round has one for each clip and listener, and one for each clip and pair of methods. A plan or a
  listener that would go over gets 409, but opening, scoring and closing never do.
- A name has 1 to 80 characters, with no space at either end. Case doesn't tell two methods, clips
  or materials apart.
- Scores are whole numbers. `degraded_at_most` has to be below `original_at_least`, and
  `max_missed_percent` below 100, so the limits can't turn screening off.
- A trial in which both controls were missed is one miss. A listener who rated nothing isn't set
  aside, and adds nothing.
- Each listener has the same weight, however many trials they rated.
- Listeners get the clips in an order of their own, and may rate them in any order.
- A listener sees the round's title and the clips' names, but not its methods, limits or report.
- A range's ends are rounded outward to hundredths before the verdict is taken.
- A member is enrolled without being asked. Neither a listener nor an account can be removed, since
  that would be a second way to exclude someone's ratings.
- A round that has opened can't be deleted, and closes only when its engineer closes it.
- Someone else's round gets 404, and a request that the round's status rules out gets 409.
