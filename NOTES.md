# Notes

## Rules that must always hold
1. I never get more ordinary notifications in a day than my daily limit. A digest counts as one.
2. Nothing but a safety notice reaches me in my quiet hours.
3. A safety notice reaches me at once, and costs neither me a slot nor any team its share.
4. I never get a message that I've muted, that has expired or that was withdrawn while it waited,
   even inside a digest.
5. No team's message vanishes. Each is marked sent, delayed, folded or dropped, and if it wasn't
   sent, the team is told what beat it.
6. A team's share only settles close calls. It never gets me a much worse message.
7. An underserved team that has had nothing never loses a close call to a worse message.
8. Another team's ids never make my message a duplicate, and my own repeat of an id is still caught.
9. A withdrawal takes back only the message with that team and that id, and never changes who is
   underserved.
10. A digest only interrupts me if something that was offered in time for it was still waiting. If
    something was, a service that calls a little late still delivers it.
11. Two ordinary notifications never reach me closer together than my gap.
12. Unless settings change, a message sent earlier that day never holds up my digest.

## Other rules
These are the ones that neither SPEC.md nor README.md gives.

### Messages and slots
- Ids, teams and topics are compared exactly, so muting `Ads` doesn't mute `ads`. The slash in
  `TEAM/ID` is only for reading: team `a/b` with id `c` and team `a` with id `b/c` are two messages.
- A safety notice is never a duplicate, and can't be withdrawn.
- Quiet hours include their start but not their end. A message is expired from the very moment of
  its `expires`.
- Nothing limits how many messages wait.
- A tie in score goes to the message that expires sooner, and then to the one that arrived first.
- A team with no share can win on its score, but never gets the edge.
- If a message is withdrawn after it went out on its own, the bar and pacing still count its slot as
  used, and it's still part of the total that's shared, even if an older release saved it.

### The digest
- A digest has no bar, and goes out even with one message. Since its slot is held, someone with a
  limit of 1 gets just the digest, unless there was nothing to put in it.
- A line in a digest counts as a repeat of its topic, but uses none of its team's share.
- A digest's time is one whole minute. If it's set for quiet hours, it moves to their end. If the
  clocks skip it, it moves to when they change, or just before if that ends the day. If they repeat
  it, only the first counts, and any call after that is late.
- A late call looks just once for a message that was in time, as one that was saved without the time
  of its offer is taken to be. If it finds one, the digest may include later arrivals, and goes out
  even if that message wins a slot of its own. If it finds none, or the digest's hour is over, the
  slot is free for any message, and the bar counts it as free.
- That hour is on the person's clock, unless the gap after a notification covers any of the digest's
  minute. Then it's real time from the end of the last such gap, even if that notification has been
  withdrawn or forgotten. The slot is held through the hour, even if quiet hours or midnight will
  stop the digest.

### Gaps and clocks
- A gap is real time from the exact moment of sending, by the settings at each decision. Exactly the
  gap is enough: what's waiting is judged afresh at the very moment that it ends.
- After a change of time zone, a notification counts toward today if it came on today's date in
  either the zone that the person was in or the one they're in now. So it can count on two days.
- If the clock goes back, a remembered notification blocks only the moments less than the gap from
  it, on either side. A forgotten one stays forgotten, and no longer counts as a duplicate or toward
  a share. But its gap is kept, and what that holds up names the clock that went back.

### What the teams are told
- A message names the most telling thing that has beaten it: a rival, then the bar or a repeated
  topic, then a lack of slots or a gap, then quiet hours. Among equals, it names the latest.
- A message that's below the bar names it from the first moment that a slot stays open, even if no
  event comes, with the numbers of the last call that left one open. If it was below the bar only in
  a decision that gave the last open slot to another, it names what's in its way once that slot has
  gone: the daily limit, the digest's slot or the gap. That's so whether it was new or waiting.
- Inside a gap, no bar is looked at. Of the notifications that are too close, a message names the
  one with the latest time, and of those the last to go out.
- A withdrawn message can still be named: by what it beat before, and by what its gap holds up.
- A waiting message that's withdrawn is dropped as `withdrawn`, even if it's also muted or expired.

### The command
- A message's delay is printed only once.
- A decision's lines begin with the dropped messages that were already waiting, in the order that
  they arrived, whatever the cause. Then come the safety notices, the sent, the folded and the
  delayed, and last those that were dropped as they arrived.
