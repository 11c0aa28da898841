# Reviews

## 2027-01-08, of 9a1b2be (after withdrawals)

**No bug found.**

### What was tried
- 12,000 random logs, against a new minute-by-minute model written for this review. They had
  withdrawals, corrections, ties, pacing, gaps, mutes, travel and clock changes, some at midnight.
  Every line's time, order and outcome agreed. The model leaves out what beat each message.
- 1,700 logs with times in seconds, run again with an extra call in every minute. No outcome
  changed, so `next_check` wasn't late in any of them.
- Saves written by three older builds, and then withdrawn from. Saves with microseconds, an expiry
  past the year 9999, the largest value, odd text and a million waiting messages all loaded again.
- Malformed withdrawals, times and zones, a byte order mark, CR LF, bad UTF-8, a line cut short,
  control characters, the largest numbers, and the command's output piped back into it.
- The 24 given cases, both demos, and 100,000 corrections in one event, which took a second.

### For the owner to decide
Each of these follows from README.md, NOTES.md or the ticket, but could hurt a user. All were seen.
Worst first, with the policy's defaults unless they're given:

1. **A retried correction buzzes the phone again.** With a limit of 3, a/1 is sent at 09:00. At
   09:10 an event withdraws a/1 and offers its correction, and that event arrives twice. Both are
   sent, so a message worth 100 at 09:11 expires, beaten by the daily limit. A withdrawal that's
   repeated by itself drops a waiting correction. The ticket says that a repeat does nothing. Should
   a withdrawal be able to say which version it means?
2. **With a gap of 1440, the spring clock change can stop the digests.** In Europe/Berlin, with a
   digest at 19:00, offer messages worth 95 and 10 each morning from 2027-03-26. On the 28th the gap
   ends at 20:00, just too late for the digest, so the better message goes alone. That repeats each
   day that there's one to send, and the others expire, "beaten by the gap before the digest".
   README.md doesn't warn that one missed digest can cost all the later ones.
3. **A correction can expire behind its own mistake** (the open question in NOTES.md). With a limit
   of 1, a/1 is sent at 09:00 and corrected at 09:10. The mistake is taken off the phone, and the
   correction expires at 19:00. With a gap of 60, so does one that expires at 10:00.
4. **A withdrawal that overtakes its message is lost.** Withdraw a/1 at 09:00 and offer it at 09:01,
   and it's sent. The ticket asks for that, but README.md doesn't say to keep them in order.
5. **A team can escape its share by withdrawing what's already been read.** With equal shares and a
   limit of 1, a offers 95 and b offers 94 each day, and a withdraws yesterday's. Team a wins all
   four days, and b never gets the edge.
6. **A first-rate message can expire for a digest that never comes.** With a limit of 1 and a digest
   at 19:00, one worth 100 is offered at 09:00 and expires at 18:00. Nothing is sent all day. With
   slots to spare and a gap of 60, the same befalls one that lasts from 18:00:01 to 18:50.
7. **Some digests are easily lost.** One at 21:59, with quiet hours from 22:00, is lost if the call
   is a minute late, despite rule 9. With a gap of 120, a message at 23:50 costs the 00:30 digest.
8. **One call with a wrong clock does lasting harm.** After a call that's 200 hours ahead, nothing
   ordinary goes out for the rest of the real day, and a message that's offered again is sent twice.
   After a send that's 100 days ahead and a call a week later, day 50 is still silent.
9. **Preferences that give only a new zone clear the mutes and the quiet hours.** In the command, a
   team that had been muted then reaches the person at 03:00.
10. **A flood for one person is slow if its messages expire at different times.** One event with
    10,000 of them takes 14 seconds, and with 20,000 it takes 50.

The time zone rules are built into the program (2026f). If a country changes its clocks, quiet hours
there will be wrong until it's rebuilt with newer rules. README.md now says that they're built in.

## 2027-01-08, of 33e02d5 (a second look, at what the review above left out)

**No bug found.**

### What was tried
- What beat each message. 300,000 calls of the library for 6,000 people agreed with a new model on
  every outcome and reason. They had changes of policy, late calls, withdrawals, travel, and clock
  changes of 30, 60 and 120 minutes, and half came after a save and a load. The model was written
  after reading the code, so it may share its reading of the rules. At 1.4 million moments before a
  `next_check`, the model found nothing due.
- Rule 12, and that withdrawals changed nothing else: 300 random logs each against the builds from
  before pacing (bcc5104) and before withdrawals (b384bf9). The output was the same.
- README.md's library example, policies, preferences and decisions through JSON and back, and a save
  that's cut short at each byte, doubled or another kind of document. Each bad save was refused.
- Links, folders, pipes, a full disk, and a log with each event twice. Repeated and misspelled keys,
  other ways to write a time, and the years 1 and 9999.
- 200,000 people with a time zone each (3 seconds and 1 GB), ten years for one person, 10,000 teams
  and 100,000 mutes. The slowest was a year of 20 messages a day that never expire, at 17 seconds.

### For the owner to decide
These are new, and the ten above still stand. None breaks a written rule, but each could hurt a
user. All were seen. Worst first, with the policy's defaults unless they're given:

1. **Shares can shut a small team out.** With a limit of 3 and shares of a 3, b 1 and c 1, each day
   c offers two messages worth 100 at 09:00, and then a offers 90 and b offers 95 at 10:00. All have
   their own topics, and expire at 23:00. In 28 days c sends 56, a sends 28 and b sends none, and b
   is told that a was underserved. With no shares, b sends all 28. Team a is always more
   notifications short than b, even though b has had none. Should "furthest behind" go by the part
   of its share that a team is missing?
2. **In the command, one person's slip stops everyone's safety notices.** If bob's `muted_teams` is
   `["x", "x"]`, it exits with 1. A later safety notice for ann isn't sent, and her waiting message
   gets no last line. A safety notice is also lost with a bad candidate in its own event. Should a
   repeated mute be accepted?
3. **A message can expire naming a reason that ended days ago.** With a limit of 1, a/1 is sent on
   the 8th at 09:00, and a/2, worth 10, is offered at 20:00. It expires on the 12th, "beaten by the
   daily limit of 1", after three days with a free slot. Its team isn't told that it was below the
   bar. Add a safety notice on the 9th, and it does name the bar.
4. **Without quiet hours or a gap, two days' slots can go in about an hour.** With a limit of 3,
   offer three messages worth 20 at noon, and three worth 95 at 23:59, all on different topics. The
   phone buzzes at 22:58, 23:18 and 23:39, and three times at midnight.
5. **A withdrawal can lose to an event with the same time.** a/1, worth 95, waits for quiet hours to
   end at 07:00. One event at 07:00 has a safety notice, and the next, also at 07:00, withdraws a/1.
   It's sent. In the other order it's dropped. NOTES.md only says to put candidates in one event.
6. **A service that uses the library can lose a mute to a misspelling.** `json.decode<Preferences>`
   reads `muted_team` and `quietHours` as no mutes and no quiet hours. The command refuses unknown
   keys, since it uses `json.decode_strict`, but README.md doesn't tell a service to.
