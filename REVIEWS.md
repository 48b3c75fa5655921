# Reviews

## 2027-01-08, of commit 94fd4cc

### What was tried
All on the built server. Nothing went wrong but what's listed below.
- 120 random rounds and the largest one, with removals, listeners who stop early, ties and scores
  right on the limits. The screening, all 6,536 differences, the reversals and `best` agreed with a
  separate calculation.
- Odd names of members, clips and methods, malformed scores and limits, paging, repeated requests,
  and a listener calling the engineer's routes.
- WAV files that are extensible, nested, doubled, cut short, of millions of chunks, or at the size
  limit. 96 uploads at once, 200 downloads at once, and 800 uploads that hang up near the last byte.
- 150 races between scoring, removing and closing, with kills between some, and a second server on
  the same data.
- Starting with the store or an audio file missing or cut short, with an older store, and with the
  audio behind a link.

### Bugs, worst first

**1. One start without the store deletes all of the uploaded audio.**
- Input: upload eight files to each of two rounds, open one and enroll ann. Stop the server, and
  move data/state.* aside. That's how a restore looks when the audio is copied back first, as it's
  backed up separately. Start the server and stop it. Put the store back, and start it again.
- Right answer: the 16 files are still there, and ann can hear them. They were accepted and nobody
  dropped them, and rule 9 says that an open round's audio can't change.
- What it did: the first start emptied data/audio/. The log warned that there was no store, but said
  nothing of the audio. With the store back, `has_audio` is true, ann gets 503 for the reference,
  and uploading again gets 409 `round_is_open`. A start on an older copy of the store likewise
  deleted the eight newer files, with no warning at all.

**2. A member whose name is an email address can't be enrolled.**
- Input: `POST /join` with the name `ann@example.com`, which gets 200 and a token. An open round's
  engineer then sends `POST /rounds/:id/listeners` with `{"name": "ann@example.com"}`.
- Right answer: 201, and her trials. README.md says that anyone can sign up and that this route
  enrolls a member, and nothing rules out such a name.
- What it did: 400 `unknown_member`, "nobody has signed up with that name". Yet she can log in, and
  signing up again gets 409. It's the same for `dj@home`, while `@cat` and `a.b` work.

**3. A stored file that has been cut short is played with silence in place of the rest.**
- Input: upload 8,000 frames of 16-bit mono for each version, and open the round. Stop the server,
  and cut the file in data/audio/ that has snare's wsola from 16,000 bytes to 4,000, as a broken-off
  copy of that folder would. Start it, and play that version's code as a listener.
- Right answer: a failure or a broken-off download, as a missing file gets 503. README.md promises
  "the samples as they were uploaded". A listener can't tell the damage from a poor method, so will
  mark the method down for it.
- What it did: 200, with a well-formed file of the full 16,044 bytes, whose last 12,000 are zeros.
  A file that's cut to nothing plays as all silence. The scores were accepted, the engineer's list
  still said 8,000 frames, and nothing was logged.

### For the owner to decide
- **Rule 8's 5% doesn't hold for a small panel whose tastes are split.** Say that half of all
  listeners prefer each method by 20 points, give or take up to 10 on each trial, so that neither is
  better. With two clips, all rated, a `best` was named in 17% of 600 rounds with two listeners, 23%
  with three, 14% with four, 7% with five and 5.5% with eight. The program follows your formula, and
  you chose to have no least panel size, so either that choice or rule 8 has to give.
- **A wrong member can make themselves impossible to remove,** by sending any scores for one trial.
  Removing them then gets 409 `listener_has_rated`, and they can still download the audio. The
  ticket makes no such exception. This is the open question in NOTES.md.
- **A round with one clip screens nobody.** Three listeners who each gave the original 0 and the
  degraded copy 100 were all kept, and made vocoder `best`. NOTES.md allows it.
- **The samples can give a version away.** The original's download is the reference's, byte for
  byte, so a checksum passes that control without listening. README.md says so. The silence at the
  end also shows each version's own length, which may mark out a method from trial to trial.
