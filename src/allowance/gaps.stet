// Keeps ordinary notifications apart in real time, whatever the person's clock shows.

import ./decisions { Obstacle }
import ./history { History, Interruption }
import ./person { GapMinutes, Preferences }
import ./policies { Policy }
import ./promises

// A stretch in which nothing ordinary may go out, and what a message that it holds up is told.
pub data Gap { ends: Moment, obstacle: Obstacle }
  where obstacle is :gap_after_message(_) | :gap_after_digest | :clock_went_back

pub fn minutes(policy: Policy, preferences: Preferences) -> GapMinutes {
  max(policy.gap_minutes, preferences.gap_minutes)
}

// Returns the gap that `now` is in. If the clock has gone back, it may be ahead of a notification.
pub fn around(past: History, gap_minutes: GapMinutes, now: Moment) -> Gap? {
  claim result?.obstacle
    == promises.blocker(past.interruptions, past.latest_forgotten, gap_minutes, now)

  length = gap_minutes * 1m
  var latest: read Interruption? = none
  for index, each in past.interruptions {
    invariant latest == promises.latest_too_close(past.interruptions[..index], gap_minutes, now)

    if (now - each.at).abs() < length and each.at >= (latest?.at else each.at) { latest = each }
  }

  blocker = latest else return after_forgotten(past, length, now)
  obstacle: Obstacle = match blocker.content {
    :single(message) => :gap_after_message(message.key())
    :withdrawn(key) => :gap_after_message(key)
    :digest(_) => :gap_after_digest
  }

  Gap { ends: blocker.at + length, obstacle }
}

// A clock that was far ahead for one call can make the history forget last night's notification.
fn after_forgotten(past: History, length: Duration, now: Moment) -> Gap? {
  at = try past.latest_forgotten
  if length == 0s or now - at >= length { return none }
  Gap { ends: at + length, obstacle: :clock_went_back }
}

// If the gap after a notification covers any of the minute from `start`, returns when it ends.
pub fn end_over_minute(past: History, gap_minutes: GapMinutes, start: Moment) -> Moment? {
  require gap_minutes > 0
  claim result
    == promises.end_of_gap_over(start, past.interruptions, past.latest_forgotten, gap_minutes)

  end = start + 1m
  var latest: Moment? = none
  if past.latest_forgotten is some(at) and at < end { latest = at }
  for index, each in past.interruptions {
    invariant latest
      == promises.latest_before(end, past.interruptions[..index], past.latest_forgotten)

    if each.at < end { latest = max(each.at, latest else each.at) }
  }

  length = gap_minutes * 1m
  if latest is some(at) and start - at < length { at + length } else { none }
}
