// How much room a person's day has for ordinary notifications.

import ./candidates { Value }
import ./decisions { Obstacle, UsedUp }
import ./history { Interruption }
import ./local_time { Minute }
import ./person { DailyLimit, Preferences }
import ./policies { Policy, WakingMinutes }

pub type Day { policy: read Policy, preferences: read Preferences, pub readonly used: Size }

pub fn Day.new(policy: Policy, preferences: Preferences, today: [Interruption]) -> Day {
  from policy, preferences

  Day { policy, preferences, used: today.size }
}

fn Day.limit(self) -> DailyLimit {
  min(@policy.daily_limit, @preferences.daily_limit else @policy.daily_limit)
}

// Whether a message can be sent on its own, and what it has to score.
pub type Gate = open(bar: Value) | closed(Obstacle)

pub fn Day.gate(self, minute: Minute) -> Gate {
  if @preferences.is_quiet(minute) { return :closed(:quiet_hours) }
  free_slots = @limit() - @used
  if free_slots <= 0 { return :closed(:daily_limit(UsedUp { limit: @limit() })) }
  waking = WakingMinutes {
    left: @preferences.waking_minutes_from(minute + 1),
    total: @preferences.waking_minutes_from(0),
  }

  :open(@policy.bar(waking, free_slots))
}

pub fn Day.use_slot(edit self) { @used += 1 }
