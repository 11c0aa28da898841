# Notes

## Open questions about the spec
- **Should a message name the bar if it was below it only in a decision that gave the last open slot
  to another?** It names what's in its way once that slot has gone: the daily limit, the digest's
  slot or the gap. The owner's own case has that for a message that has just arrived, and one that
  was waiting is treated alike. It names the bar as soon as a slot stays open.

## Rules that must always hold
1. I never get more ordinary notifications in a day than my daily limit. A digest counts as one.
2. Nothing but a safety notice reaches me in my quiet hours.
3. A safety notice reaches me at once, and costs neither me a slot nor any team its share.
4. I never get a message that I've muted or that has expired, even inside a digest.
5. No team's message vanishes. Each is marked sent, delayed, folded or dropped, and if it wasn't
   sent, the team is told what beat it.
6. A team's share only settles close calls. It never gets me a much worse message.
7. Another team's ids never make my message a duplicate, and my own repeat of an id is still caught.
8. A digest only interrupts me if something that was offered in time for it was still waiting.
9. A service that calls a little late still delivers the digest that was waiting.
10. Two ordinary notifications never reach me closer together than my gap.
11. Unless settings change, a message sent earlier that day never holds up my digest.
12. Pacing and the gap change no answer unless `paced` or `gap_minutes` is set.
13. A message that's withdrawn while it waits never reaches me, even in a digest.
14. A withdrawal takes back only the message with that team and that id.
15. An underserved team that has had nothing never loses a close call to a worse message.
16. Withdrawing what has gone out never changes who is underserved.

## Other rules
- A safety notice has no team, topic or expiry, so it can't be muted or withdrawn, and can't expire.
- A digest takes a slot. So someone with a limit of 1 and a digest gets just the digest, unless
  there was nothing to put in it.
- The day is the person's calendar day, in their time zone, and not any 24 hours.
- Shares are kept for each person, over the last seven days.
- An underserved team may win from just below the bar, once its rival has reached it, but never from
  below `lowest_bar`.
- Nothing limits how many messages wait.
- Quiet hours include their start but not their end. A message is expired from the very moment of
  its `expires`.
- Ids, teams and topics are compared exactly, so muting `Ads` doesn't mute `ads`.
- A tie in score goes to the message that expires sooner, and then to the one that arrived first.
- A message is a duplicate only if one with the same team and the same id is waiting, or went out in
  the last seven days, and hasn't been withdrawn. The earlier one stands. A safety notice is never a
  duplicate.
- The slash in `TEAM/ID` is only for reading. Team `a/b` with id `c` isn't a duplicate of team `a`
  with id `b/c`, and each gets its own `delayed` line.
- A team with no share can win on its score, but never gets the edge.
- A line in a digest counts as a repeat of its topic, but uses none of its team's share.
- A digest has no bar, and goes out even with one message. What doesn't fit in it keeps waiting.
- A digest that's set for quiet hours comes when they end. One that's set for a time that the clocks
  skip comes when they change, or just before if that ends the day. If they repeat its time, only
  the first counts, and any call after that is late.
- A digest's time is one whole minute, after any such move. A later decision holds the slot and
  sends the digest only if, once withdrawn, muted and expired messages are dropped, a message that
  was offered by the end of that minute is waiting. Otherwise the slot is free for any message, and
  the bar counts it as free. A message that was saved without the time of its offer counts as in
  time.
- A late decision looks just once for a message that was in time. If that message then wins a slot
  of its own, the digest still goes out, even if it holds only later arrivals.
- A late digest may include later arrivals. Unless a gap puts it off, it can be up to an hour late
  on the person's clock. It never goes past midnight or into quiet hours. After its hour, its slot
  is free for any message.
- A paced bar counts the day's slots as the free ones plus the messages that have gone on their own
  today. So a digest's slot isn't among them, whether it's held or used.
- A person's gap is the longer of the policy's and their own, as they're set at each decision. It's
  real time from the exact moment of sending, and exactly the gap is enough. Safety notices neither
  wait for a gap nor start one.
- When a gap ends, what's waiting is judged at that very moment, and the winner is chosen afresh.
- With a gap, and while a slot is held for today's digest, a message goes on its own only if the
  start of the digest's minute is at least the gap ahead.
- Only today's digest has right of way. So with a gap of 120, a message at 23:50 moves a digest
  that's set for 00:30 to 01:50.
- A digest is put off if the gap after a notification covers any of its minute, even if that
  notification has been withdrawn or forgotten. Its hour for being late is then real time from the
  end of the last such gap. Its slot is held through that hour, even if quiet hours or midnight will
  stop it, so long as a message that was in time is waiting.
- A gap is named only when a slot is otherwise free and it isn't quiet hours, and then no bar is
  looked at. The gap before the digest is named first, or else the latest notification that blocks
  the message. That's the one with the latest time, and of those the last to go out.
- A message names the most telling thing that has beaten it: a rival, then the bar or a repeated
  topic, then a lack of slots or a gap, then quiet hours. Among equals, it names the latest.
- A waiting message that's below the bar names it from the first moment that a slot stays open, even
  if no event comes, since `next_check` asks for a call then. The numbers that it gives are those of
  the last call that had an open slot.
- Withdrawals come before a decision's candidates. A withdrawn message's id is free again, and it
  doesn't discount its topic.
- A message that's withdrawn after it went out keeps its slot and its gap, and the bar and pacing
  count that slot as used. If it went on its own, it still counts toward its team's share and the
  total that's shared, even if an older release saved it as withdrawn.
- A waiting message that's withdrawn is dropped as `withdrawn`, even if it's also muted or expired,
  and still names what beat it. One that has gone out gets no line, and the rest of its digest
  stands.
- A digest keeps its slot and its gap, and is still that day's digest, even if all of it is
  withdrawn.
- A withdrawn message can still be named: by what it beat before, and by what its gap holds up.
- A correction is a new message, so it's only in time for a late digest if its own offer was.
- A withdrawal that matches nothing does nothing, and isn't remembered. So repeating one is
  harmless, unless a correction has taken the id since, which it then takes back.
- After a change of time zone, a notification counts toward today if it came on today's date in
  either the zone that the person was in or the one they're in now. So it can count on two days.
- With a wrong clock, the daily limit comes first. If the clock goes back to a day that's been
  forgotten, ordinary messages wait until it has passed that day again. What's been forgotten stays
  so, and no longer counts as a duplicate or toward a share.
- If the clock has gone back, a remembered notification blocks only the moments less than the gap
  from it, on either side. The gap after a forgotten one is kept too, and what it holds up names the
  clock that went back.
- In the command, a person has the default preferences until an event gives theirs, which replace
  all earlier ones. Each event is decided by itself, so candidates that should compete at the same
  moment go in one event. A message's delay is printed only once.
- A decision's lines begin with the dropped messages that were already waiting, in the order that
  they arrived, whatever the cause. Then come the safety notices, the sent, the folded and the
  delayed, and last those that were dropped as they arrived.
