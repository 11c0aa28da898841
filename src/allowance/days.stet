// How much room a person's day has for ordinary notifications.

import time { Date }
import ./candidates { Value }
import ./decisions { Obstacle, UsedUp }
import ./history { Interruption }
import ./local_time { Minute }
import ./person { DailyLimit, Preferences }
import ./policies { Policy, WakingMinutes }
import ./promises { Room }

// A digest can go out up to this long after its time, so that a service that's a little late
// doesn't miss it. After that, its slot is free for any message.
const digest_window_minutes = 60

pub type Day {
  policy: read Policy,
  pub readonly preferences: read Preferences,
  pub readonly used: Size,
  digest_minute: Minute?,
  has_had_digest: Bool,
  is_count_lost: Bool,
}

pub spec fn Day.room(self, minute: Int) -> Room {
  Room {
    policy: @policy,
    preferences: @preferences,
    minute,
    used: @used,
    digest_minute: @digest_minute.map(start => Int(start)),
    has_had_digest: @has_had_digest,
    has_gone_back: @is_count_lost,
  }
}

pub fn Day.new(
  policy: Policy,
  preferences: Preferences,
  date: Date,
  today: [Interruption],
  is_count_lost: Bool,
) -> Day {
  from policy, preferences

  digest_minute = preferences.digest_minute(date)
  has_had_digest = today.any(each => each.content is :digest(_))
  Day { policy, preferences, used: today.size, digest_minute, has_had_digest, is_count_lost }
}

// A day with the same settings, on which nothing has been sent and the clocks don't change.
pub fn Day.fresh(self) -> Day {
  digest_minute = @preferences.usual_digest_minute()
  Day { ..self, used: 0, digest_minute, has_had_digest: false, is_count_lost: false }
}

pub fn Day.limit(self) -> DailyLimit {
  min(@policy.daily_limit, @preferences.daily_limit else @policy.daily_limit)
}

// Whether a message can be sent on its own, and what it has to score.
pub type Gate = open(bar: Value) | closed(Obstacle)

pub fn Day.gate(self, minute: Minute) -> Gate {
  claim (result is :open(_)) == @room(minute).is_open()
  claim if result is :open(bar) { bar == @room(minute).bar() }
  claim if result is :closed(obstacle) { @room(minute).is_closed_by(obstacle) }

  if @is_count_lost { return :closed(:clock_went_back) }
  if @preferences.is_quiet(minute) { return :closed(:quiet_hours) }
  if @used >= @limit() { return :closed(:daily_limit(UsedUp { limit: @limit() })) }
  free_slots = @free_slots(minute)
  if free_slots == 0 { return :closed(:digest_slot) }
  :open(@policy.bar(@waking_minutes(minute), free_slots))
}

fn Day.free_slots(self, minute: Minute) -> Int {
  held_slots = if @holds_digest_slot(minute) { 1 } else { 0 }
  @limit() - @used - held_slots
}

fn Day.waking_minutes(self, minute: Minute) -> WakingMinutes {
  WakingMinutes {
    left: @preferences.waking_minutes_from(minute + 1),
    total: @preferences.waking_minutes_from(0),
  }
}

// While nothing is sent, the bar never rises as the day goes on.
pub proof fn bar_never_rises(day: Day, earlier: Minute, later: Minute) {
  require earlier <= later
  claim if day.gate(earlier) is :open(first) and day.gate(later) is :open(second) {
    second <= first
  }

  if day.free_slots(earlier) >= 1 {
    policies.bar_falls(
      day.policy,
      day.waking_minutes(earlier),
      day.waking_minutes(later),
      day.free_slots(earlier),
      day.free_slots(later),
    )
  }
}

fn Day.holds_digest_slot(self, minute: Minute) -> Bool {
  start = @digest_minute else return false
  not @has_had_digest and @used < @limit() and minute < start + digest_window_minutes
}

pub fn Day.is_digest_due(self, minute: Minute) -> Bool {
  claim result == @room(minute).is_digest_due()

  start = @digest_minute else return false
  if @is_count_lost or @preferences.is_quiet(minute) { return false }
  minute >= start and @holds_digest_slot(minute)
}

pub fn Day.use_slot(edit self) { @used += 1 }

pub fn Day.use_digest_slot(edit self) {
  @used += 1
  @has_had_digest = true
}
