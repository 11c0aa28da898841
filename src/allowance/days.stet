// How much room a person's day has for ordinary notifications.

import ./decisions { Obstacle, UsedUp }
import ./history { History }
import ./local_time { Minute }
import ./person { DailyLimit, Preferences }
import ./policies { Policy }

pub type Day { policy: read Policy, preferences: read Preferences, pub readonly used: Size }

pub fn Day.at(now: Moment, policy: Policy, preferences: Preferences, past: History) -> Day {
  from policy, preferences

  today = past.on_same_day(preferences.zone, now)
  Day { policy, preferences, used: today.size }
}

fn Day.limit(self) -> DailyLimit {
  min(@policy.daily_limit, @preferences.daily_limit else @policy.daily_limit)
}

// Returns what stops every message from being sent on its own at this minute, if anything does.
pub fn Day.closed_by(self, minute: Minute) -> Obstacle? {
  if @preferences.is_quiet(minute) { return :quiet_hours }
  if @used >= @limit() { return :daily_limit(UsedUp { limit: @limit() }) }
  none
}

pub fn Day.use_slot(edit self) { @used += 1 }
