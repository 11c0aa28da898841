// How much room a person's day has for ordinary notifications.

import ./candidates { Message, Value }
import ./decisions { Obstacle, UsedUp, Waiting }
import ./digests { Digest, DigestTiming }
import ./gaps { Gap }
import ./history { History, Interruption }
import ./local_time { Minute }
import ./person { DailyLimit, Preferences }
import ./policies { Policy, WakingMinutes }
import ./promises { Room }
import ./withdrawals { Withdrawals }

// The day as one decision finds it. Its methods take a minute, which is that of `now`, or a later
// one to see what the day would allow then. The defaults are for a day that has yet to begin.
pub type Day {
  policy: read Policy,
  pub readonly preferences: read Preferences,
  pub readonly now: Moment,
  digest: Digest?,
  pub readonly earlier: List<Interruption> = [],  // What had gone out before this decision.
  pub readonly used: Size = 0,
  singles: Size = 0,  // How many of those slots went to a message on its own, even a withdrawn one.
  pub readonly gap: Gap? = none,  // The one that `now` is in.
  has_gone_back: Bool = false,  // The clock has, to a day that the history has forgotten.
}

pub spec fn Day.room(self, minute: Int) -> Room {
  Room {
    policy: @policy,
    preferences: @preferences,
    now: @now,
    minute,
    used: @used,
    singles: @singles,
    digest_minute: @digest.map(digest => Int(digest.minute)),
    digest_timing: @digest?.timing else :on_time,
    digest_put_off_to: @digest?.put_off_to,
    has_had_digest: @digest?.has_gone_out else @earlier.any(each => each.content is :digest(_)),
    is_digest_near: @digest?.is_near else false,
    has_gone_back: @has_gone_back,
    blocker: @gap?.obstacle,
  }
}

pub fn Day.new(
  policy: Policy,
  preferences: Preferences,
  now: Moment,
  past: History,
  waiting: [Waiting],
  withdrawals: Withdrawals,
) -> Day {
  from policy, preferences
  proved require promises.is_all_recent(past, now)
  spec standing = promises.still_standing(waiting, withdrawals.listed)

  claim result.earlier == promises.earlier_today(past.interruptions, preferences.zone, now)
  claim identical(
    result.room(preferences.zone.minute(now)),
    Room.at(past, standing, policy, preferences, now),
  )

  proof promises.nothing_to_forget(past, now)
  earlier = past.on_same_day(preferences.zone, now)
  Day {
    policy,
    preferences,
    now,
    digest: Digest.of_today(policy, preferences, now, past, waiting, withdrawals),
    used: earlier.size,
    singles: earlier.count(each => each.content is :single(_) | :withdrawn(_)),
    earlier,
    gap: gaps.around(past, gaps.minutes(policy, preferences), now),
    has_gone_back: past.has_gone_back(preferences.zone, now),
  }
}

// A day with the same settings, on which nothing has been sent and the clocks don't change.
pub fn Day.fresh(self) -> Day {
  digest = @preferences.usual_digest_minute().map(minute => Digest { minute })
  Day { policy: @policy, preferences: @preferences, now: @now, digest }
}

pub fn Day.limit(self) -> DailyLimit {
  min(@policy.daily_limit, @preferences.daily_limit else @policy.daily_limit)
}

// Whether a message can be sent on its own, and what it has to score.
pub type Gate = open(bar: Value) | closed(Obstacle)

pub fn Day.gate(self, minute: Minute) -> Gate {
  claim (result is :open(_)) == @room(minute).is_open()
  claim if result is :open(bar) { bar == @room(minute).bar() }
  claim if result is :closed(obstacle) { @room(minute).is_closed_by(obstacle) }

  if @has_gone_back { return :closed(:clock_went_back) }
  if @preferences.is_quiet(minute) { return :closed(:quiet_hours) }
  if @used >= @limit() { return :closed(:daily_limit(UsedUp { limit: @limit() })) }
  free_slots = @free_slots(minute)
  if free_slots == 0 { return :closed(:digest_slot) }
  if @digest is some(digest) and digest.is_near and @holds_digest_slot(minute) {
    return :closed(:gap_before_digest)
  }

  if @gap is some(gap) { return :closed(gap.obstacle) }
  :open(@policy.bar(@waking_minutes(minute), free_slots, @singles))
}

fn Day.free_slots(self, minute: Minute) -> Int {
  held_slots = if @holds_digest_slot(minute) { 1 } else { 0 }
  @limit() - @used - held_slots
}

fn Day.waking_minutes(self, minute: Minute) -> WakingMinutes {
  WakingMinutes {
    left: @preferences.waking_minutes_from(minute + 1),
    total: @preferences.waking_minutes_from(0),
  }
}

fn Day.holds_digest_slot(self, minute: Minute) -> Bool {
  @used < @limit() and @digest is some(digest) and digest.is_still_to_come(minute, @now)
}

pub fn Day.is_digest_due(self, minute: Minute) -> Bool {
  claim result == @room(minute).is_digest_due()

  digest = @digest else return false
  if @has_gone_back or @preferences.is_quiet(minute) or @gap is not none { return false }
  digest.has_time_come(minute) and @holds_digest_slot(minute)
}

pub fn Day.use_slot(edit self, message: Message) {
  @used += 1
  @singles += 1
  @start_gap(:gap_after_message(message.key()))
}

pub fn Day.use_digest_slot(edit self) {
  @used += 1
  if edit @digest is some(digest) { digest.has_gone_out = true }
  @start_gap(:gap_after_digest)
}

fn Day.start_gap(edit self, take obstacle: Obstacle) {
  length = gaps.minutes(@policy, @preferences) * 1m
  if length > 0s { @gap = Gap { ends: @now + length, obstacle } }
}

// While nothing is sent, the bar never rises as the day goes on, whatever becomes of a digest that
// was still to come. `now` and `timing` are those of the later call.
pub proof fn bar_never_rises(
  day: Day,
  earlier: Minute,
  later: Minute,
  now: Moment,
  timing: DigestTiming,
) {
  require earlier <= later, day.now <= now
  require day.digest?.timing != :missed or timing == :missed

  spec later_day = Day { ..day, now, digest: day.digest.map(digest => Digest { ..digest, timing }) }

  claim if day.gate(earlier) is :open(first) and later_day.gate(later) is :open(second) {
    second <= first
  }

  if day.free_slots(earlier) >= 1 {
    policies.bar_falls(
      day.policy,
      day.waking_minutes(earlier),
      day.waking_minutes(later),
      day.free_slots(earlier),
      later_day.free_slots(later),
      day.singles,
    )
  }
}
