// When today's digest goes out, and for how long it's still to come.

import ./decisions { Waiting }
import ./gaps
import ./history { History }
import ./local_time { Minute }
import ./person { Preferences }
import ./policies { Policy }
import ./promises
import ./withdrawals { Withdrawals }

// A digest can go out up to this long after its time, or after a gap that puts it off, so that a
// service that's a little late doesn't miss it. After that, its slot is free for any message.
const window_minutes = 60

// Where a decision stands in relation to the minute that's set for today's digest.
pub type DigestTiming =
  | on_time  // That minute isn't over.
  | late     // It's over, and a message that was offered by its end is still waiting.
  | missed   // It's over, and no such message is. The slot is free for any message.

// Today's digest, as one decision finds it. The defaults are for a day that has yet to begin.
pub data Digest {
  minute: Minute,
  timing: DigestTiming = :on_time,
  has_gone_out: Bool = false,
  is_near: Bool = false,       // There's a gap, and its minute begins less than that from now.
  put_off_to: Moment? = none,  // The end of the gap that its minute is in.
}

// Returns none if the person gets no digest.
pub fn Digest.of_today(
  policy: Policy,
  preferences: Preferences,
  now: Moment,
  past: History,
  waiting: [Waiting],
  withdrawals: Withdrawals,
) -> Digest? {
  spec standing = promises.still_standing(waiting, withdrawals.listed)

  claim (result?.timing else :on_time) == promises.digest_timing(standing, preferences, now)
  claim if result?.timing != :missed and promises.digest_end(preferences, now) is some(deadline) {
    now < deadline or any each in standing {
      promises.is_wanted(each.message, preferences, now)
        and promises.was_offered_before(each, deadline)
    }
  }

  date = preferences.zone.date(now)
  minute = try preferences.digest_minute(date)
  start = preferences.zone.first_reaches(date, minute)
  var digest = Digest {
    minute,
    timing: time_digest(start, waiting, withdrawals, preferences, now),
    has_gone_out: past.has_digest_on(date, preferences.zone),
  }

  gap_minutes = gaps.minutes(policy, preferences)
  if gap_minutes > 0 {
    digest.is_near = start - now < gap_minutes * 1m
    digest.put_off_to = gaps.end_over_minute(past, gap_minutes, start)
  }

  digest
}

// What arrives in this call needn't be looked at, since it's only in time if the call is. A message
// from an older save counts as in time.
fn time_digest(
  start: Moment,
  waiting: [Waiting],
  withdrawals: Withdrawals,
  preferences: Preferences,
  now: Moment,
) -> DigestTiming {
  spec is_owed = any each in promises.still_standing(waiting, withdrawals.listed) {
    promises.is_wanted(each.message, preferences, now)
      and promises.was_offered_before(each, start + 1m)
  }

  claim (result == :on_time) == (now < start + 1m)
  claim result == :on_time or (result == :late) == is_owed

  end = start + 1m
  if now < end { return :on_time }
  for each in waiting {
    if withdrawals.has(each.message) { continue }
    if preferences.mutes(each.message) or each.message.has_expired(now) { continue }
    offered_at = each.offered_at else return :late
    if offered_at < end { return :late }
  }

  :missed
}

// When the clocks repeat an hour, a late call can show an earlier minute than the digest's.
pub fn Digest.has_time_come(self, minute: Minute) -> Bool { minute >= @minute or @timing == :late }

// A digest is set by the person's clock, so its hour for being late goes by `minute`. But a gap is
// real time, and may end after the clocks have changed, so the hour after one goes by `now`.
pub fn Digest.is_still_to_come(self, minute: Minute, now: Moment) -> Bool {
  if @has_gone_out or @timing == :missed { return false }
  if @put_off_to is some(end) { return now - end < window_minutes * 1m }
  minute < @minute + window_minutes
}
