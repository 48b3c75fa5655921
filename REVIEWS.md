# Reviews

## 2027-01-08, of commit 94fd4cc

### What was tried
All on the built server. Nothing went wrong but what's listed below.
- 120 random rounds and the largest one, with removals, listeners who stop early, ties and scores
  right on the limits. The screening, all 6,536 differences, the reversals and `best` agreed with a
  separate calculation.
- Odd names of members, clips and methods, malformed scores and limits, paging, repeated requests,
  and a listener calling the engineer's routes.
- WAV files that are extensible, nested, doubled, cut short, of millions of chunks, or at the size
  limit. 96 uploads at once, 200 downloads at once, and 800 uploads that hang up near the last byte.
- 150 races between scoring, removing and closing, with kills between some, and a second server on
  the same data.
- Starting with the store or an audio file missing or cut short, with an older store, and with the
  audio behind a link.

### Bugs, worst first

**1. One start without the store deletes all of the uploaded audio.**
- Input: upload eight files to each of two rounds, open one and enroll ann. Stop the server, and
  move data/state.* aside. That's how a restore looks when the audio is copied back first, as it's
  backed up separately. Start the server and stop it. Put the store back, and start it again.
- Right answer: the 16 files are still there, and ann can hear them. They were accepted and nobody
  dropped them, and rule 9 says that an open round's audio can't change.
- What it did: the first start emptied data/audio/. The log warned that there was no store, but said
  nothing of the audio. With the store back, `has_audio` is true, ann gets 503 for the reference,
  and uploading again gets 409 `round_is_open`. A start on an older copy of the store likewise
  deleted the eight newer files, with no warning at all.

**2. A member whose name is an email address can't be enrolled.**
- Input: `POST /join` with the name `ann@example.com`, which gets 200 and a token. An open round's
  engineer then sends `POST /rounds/:id/listeners` with `{"name": "ann@example.com"}`.
- Right answer: 201, and her trials. README.md says that anyone can sign up and that this route
  enrolls a member, and nothing rules out such a name.
- What it did: 400 `unknown_member`, "nobody has signed up with that name". Yet she can log in, and
  signing up again gets 409. It's the same for `dj@home`, while `@cat` and `a.b` work.

**3. A stored file that has been cut short is played with silence in place of the rest.**
- Input: upload 8,000 frames of 16-bit mono for each version, and open the round. Stop the server,
  and cut the file in data/audio/ that has snare's wsola from 16,000 bytes to 4,000, as a broken-off
  copy of that folder would. Start it, and play that version's code as a listener.
- Right answer: a failure or a broken-off download, as a missing file gets 503. README.md promises
  "the samples as they were uploaded". A listener can't tell the damage from a poor method, so will
  mark the method down for it.
- What it did: 200, with a well-formed file of the full 16,044 bytes, whose last 12,000 are zeros.
  A file that's cut to nothing plays as all silence. The scores were accepted, the engineer's list
  still said 8,000 frames, and nothing was logged.

### For the owner to decide
- **Rule 8's 5% doesn't hold for a small panel whose tastes are split.** Say that half of all
  listeners prefer each method by 20 points, give or take up to 10 on each trial, so that neither is
  better. With two clips, all rated, a `best` was named in 17% of 600 rounds with two listeners, 23%
  with three, 14% with four, 7% with five and 5.5% with eight. The program follows your formula, and
  you chose to have no least panel size, so either that choice or rule 8 has to give.
- **A wrong member can make themselves impossible to remove,** by sending any scores for one trial.
  Removing them then gets 409 `listener_has_rated`, and they can still download the audio. The
  ticket makes no such exception. This is the open question in NOTES.md.
- **A round with one clip screens nobody.** Three listeners who each gave the original 0 and the
  degraded copy 100 were all kept, and made vocoder `best`. NOTES.md allows it.
- **The samples can give a version away.** The original's download is the reference's, byte for
  byte, so a checksum passes that control without listening. README.md says so. The silence at the
  end also shows each version's own length, which may mark out a method from trial to trial.

## 2027-01-09, of commit 6736f92

The code hasn't changed since the review above, so its bugs and questions still stand.

### What was tried
All on the built server, but for the last line. Nothing went wrong but what's listed below.
- Upgrading data from three older builds (77d806a, ef1351a and 8861d2d), stopped or killed, with a
  draft, an open round and a closed one. Then going back to each build, and forward again.
- Disk errors in an upload's sync, rename and saving, and partway through a download. SIGTERM during
  uploads, closing and deleting the audio during a download, and odd spellings of `DATA`.
- One account with 1,000 rounds of 100 clips, with reports in which every material reverses, with
  1,300 stalled downloads, with unfinished uploads, and with thousands of idempotency keys.
- Repeated and reused idempotency keys around enrolling, removing and scoring. Audio by HEAD, by
  range, with compression offered, and after logging out. Control characters and URL punctuation in
  an upload's names. README.md's example, run as it's printed.
- Rule 8 in a separate model of the formula, on 348 kinds of uneven panel or coarse scoring with
  bell-curve tastes. The worst had a false winner 7.5% of the time, which the rule allows.

### Bug

**One account can take gigabytes of memory, or stop other teams from closing their rounds.**
- Input: start with `STET_MEMORY=384M`. Eve opens a round. Mal makes a draft of the largest plan (10
  methods, 100 clips, and names of 80 characters, 78 of them emoji). He sends that same plan to
  `PUT /rounds/:id` 5,000 times, each with a new `Idempotency-Key` header, which takes under half a
  minute. He then makes, opens and closes rounds of that plan until he's refused.
- Right answer: only mal is refused, and eve can still enroll and close. That's what happens without
  the 5,000 requests. README.md says that an account can take about 250 MB, and that its plans,
  trials and reports can't fill a server of 384 MB.
- What it did: mal got 507 on his 52nd round, within all of his limits. Eve then got 507 `memory`
  for enrolling, for closing and for making a round, and signing up got 503. It was the same after a
  restart. Scores and logins still worked. With no `STET_MEMORY`, 20,000 of those requests and just
  the one draft took the server from 22 MB to 1.7 GB, which also outlasted a restart.

### For the owner to decide
- **Rule 8's 5% fails for large panels too, if a few listeners strongly dislike a method.** Say that
  nine listeners in ten prefer vocoder by 5 points, and the tenth hears a flaw in it and prefers
  wsola by 45, give or take up to 5 on each trial. Neither is better on average. With four clips,
  all rated, a `best` was named in 43% of 600 rounds with eight listeners, 27% with twelve and 12%
  with twenty. The program follows your formula. README.md warns only of panels of under five, and a
  least panel size of five or eight wouldn't settle the last review's question.
- **Unfinished uploads don't count toward the 4 GiB.** One account sent all but the end of 120 files
  of 49 MB, and held 5.5 GiB of the disk by sending a byte on each every 30 seconds. None had been
  cut off after 150 seconds. The room came back when it hung up.
- **`DELETE /rounds/:id/audio?clip=snare&role=original` drops all of the round's audio,** with 204.
  README.md says that the route drops everything, but that's the very address that one file is
  uploaded to, so an engineer could well send it to take back that file.
- **A start deletes anyone's file in data/audio/ whose name is 32 hex digits,** such as one that's
  named by its MD5, and logs nothing. This matters only if the folder is shared or was there before.
  Consider it along with bug 1 of the last review.
