# Notes

## Open questions about the spec
- **Can a safety notice be muted, or expire?** The spec says that they always go out, and also that
  a muted or expired message never does. Here a safety notice has no team, topic or expiry, so both
  hold. It ignores quiet hours, and isn't counted against the daily limit.
- **Is a digest an interruption?** The spec doesn't say. Here it is: it takes one of the day's
  slots, and keeps out of quiet hours. So someone with a limit of 1 and a digest gets just the
  digest, unless there was nothing to put in it.
- **Whose day is it?** Here it's the calendar day in the person's time zone, and not any 24 hours.
- **Are shares kept for each person, or across everyone?** Here it's for each person, over the last
  seven days, since one day has too few slots to divide among many teams.

## Rules that must always hold
1. I never get more ordinary notifications in a day than my daily limit. A digest counts as one.
2. Nothing but a safety notice reaches me in my quiet hours.
3. A safety notice reaches me at once, and costs neither me a slot nor any team its share.
4. I never get a message that I've muted or that has expired, even inside a digest.
5. No team's message vanishes. Each is marked sent, delayed, folded or dropped, and if it wasn't
   sent, the team is told what beat it.
6. A team's share only settles close calls. It never gets me a much worse message.
