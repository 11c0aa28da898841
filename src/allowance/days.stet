// How much room a person's day has for ordinary notifications.

import ./candidates { Message, Value }
import ./decisions { Obstacle, Rival, UsedUp, Waiting }
import ./gaps { Gap }
import ./history { History, Interruption }
import ./local_time { Minute }
import ./person { DailyLimit, Preferences }
import ./policies { Policy, WakingMinutes }
import ./promises { Room }
import ./withdrawals { Withdrawals }

// A digest can go out up to this long after its time, or after a gap that puts it off, so that a
// service that's a little late doesn't miss it. After that, its slot is free for any message.
const digest_window_minutes = 60

// Where a decision stands in relation to the minute that's set for today's digest.
pub type DigestTiming =
  | on_time  // That minute isn't over, or there's no digest.
  | late     // It's over, and a message that was offered by its end is still waiting.
  | missed   // It's over, and no such message is. The slot is free for any message.

pub type Day {
  policy: read Policy,
  pub readonly preferences: read Preferences,
  pub readonly used: Size,
  singles: Size,  // How many of those slots went to a message on its own, even if it was withdrawn.
  digest_minute: Minute?,
  digest_timing: DigestTiming,
  digest_put_off_to: Moment?,  // The end of the gap that the digest's time is in.
  has_had_digest: Bool,
  is_digest_near: Bool,  // There's a gap, and the digest's minute begins less than that from now.
  is_count_lost: Bool,
  now: Moment,
  pub readonly gap: Gap?,  // The one that `now` is in.
}

pub spec fn Day.room(self, minute: Int) -> Room {
  Room {
    policy: @policy,
    preferences: @preferences,
    now: @now,
    minute,
    used: @used,
    singles: @singles,
    digest_minute: @digest_minute.map(start => Int(start)),
    digest_timing: @digest_timing,
    digest_put_off_to: @digest_put_off_to,
    has_had_digest: @has_had_digest,
    is_digest_near: @is_digest_near,
    has_gone_back: @is_count_lost,
    blocker: @gap?.obstacle,
  }
}

pub fn Day.new(
  policy: Policy,
  preferences: Preferences,
  now: Moment,
  past: History,
  today: [Interruption],
  waiting: [Waiting],
  withdrawals: Withdrawals,
  is_count_lost: Bool,
  take gap: Gap?,
) -> Day {
  from policy, preferences
  claim result.digest_put_off_to
    == if promises.digest_start(preferences, now) is some(start) {
      promises.end_of_gap_over(
        start,
        past.interruptions,
        past.latest_forgotten,
        promises.gap_minutes(policy, preferences),
      )
    } else {
      none
    }

  date = preferences.zone.date(now)
  digest_minute = preferences.digest_minute(date)
  digest_timing = time_digest(waiting, withdrawals, preferences, now)
  has_had_digest = today.any(each => each.content is :digest(_))
  gap_minutes = gaps.minutes(policy, preferences)
  var is_digest_near = false, digest_put_off_to: Moment? = none
  if gap_minutes > 0 and digest_minute is some(minute) {
    start = preferences.zone.first_reaches(date, minute)
    is_digest_near = start - now < gap_minutes * 1m
    digest_put_off_to = gaps.end_over_minute(past, gap_minutes, start)
  }

  Day {
    policy,
    preferences,
    used: today.size,
    singles: today.count(each => each.content is :single(_) | :withdrawn(_)),
    digest_minute,
    digest_timing,
    digest_put_off_to,
    has_had_digest,
    is_digest_near,
    is_count_lost,
    now,
    gap,
  }
}

// What arrives in this call needn't be looked at, since it's only in time if the call is. A message
// from an older save counts as in time.
fn time_digest(
  waiting: [Waiting],
  withdrawals: Withdrawals,
  preferences: Preferences,
  now: Moment,
) -> DigestTiming {
  spec standing = promises.still_standing(waiting, withdrawals.listed)

  claim result == promises.digest_timing(standing, preferences, now)
  claim if result != :missed and promises.digest_end(preferences, now) is some(deadline) {
    now < deadline or any each in standing {
      promises.is_wanted(each.message, preferences, now)
        and promises.was_offered_before(each, deadline)
    }
  }

  date = preferences.zone.date(now)
  start = preferences.digest_minute(date) else return :on_time
  end = preferences.zone.first_reaches(date, start) + 1m
  if now < end { return :on_time }
  for each in waiting {
    if withdrawals.has(each.message) { continue }
    if preferences.mutes(each.message) or each.message.has_expired(now) { continue }
    offered_at = each.offered_at else return :late
    if offered_at < end { return :late }
  }

  :missed
}

// A day with the same settings, on which nothing has been sent and the clocks don't change.
pub fn Day.fresh(self) -> Day {
  digest_minute = @preferences.usual_digest_minute()
  Day {
    ..self,
    used: 0,
    singles: 0,
    digest_minute,
    digest_timing: :on_time,
    digest_put_off_to: none,
    has_had_digest: false,
    is_digest_near: false,
    is_count_lost: false,
    gap: none,
  }
}

pub fn Day.limit(self) -> DailyLimit {
  min(@policy.daily_limit, @preferences.daily_limit else @policy.daily_limit)
}

// Whether a message can be sent on its own, and what it has to score.
pub type Gate = open(bar: Value) | closed(Obstacle)

pub fn Day.gate(self, minute: Minute) -> Gate {
  claim (result is :open(_)) == @room(minute).is_open()
  claim if result is :open(bar) { bar == @room(minute).bar() }
  claim if result is :closed(obstacle) { @room(minute).is_closed_by(obstacle) }

  if @is_count_lost { return :closed(:clock_went_back) }
  if @preferences.is_quiet(minute) { return :closed(:quiet_hours) }
  if @used >= @limit() { return :closed(:daily_limit(UsedUp { limit: @limit() })) }
  free_slots = @free_slots(minute)
  if free_slots == 0 { return :closed(:digest_slot) }
  if @is_digest_near and @holds_digest_slot(minute) { return :closed(:gap_before_digest) }
  if @gap is some(gap) { return :closed(gap.obstacle) }
  :open(@policy.bar(@waking_minutes(minute), free_slots, @singles))
}

fn Day.free_slots(self, minute: Minute) -> Int {
  held_slots = if @holds_digest_slot(minute) { 1 } else { 0 }
  @limit() - @used - held_slots
}

fn Day.waking_minutes(self, minute: Minute) -> WakingMinutes {
  WakingMinutes {
    left: @preferences.waking_minutes_from(minute + 1),
    total: @preferences.waking_minutes_from(0),
  }
}

// While nothing is sent, the bar never rises as the day goes on, whatever becomes of a digest that
// was still to come. `now` and `timing` are those of the later call.
pub proof fn bar_never_rises(
  day: Day,
  earlier: Minute,
  later: Minute,
  now: Moment,
  timing: DigestTiming,
) {
  require earlier <= later, day.now <= now
  require day.digest_timing != :missed or timing == :missed

  spec later_day = Day { ..day, now, digest_timing: timing }

  claim if day.gate(earlier) is :open(first) and later_day.gate(later) is :open(second) {
    second <= first
  }

  if day.free_slots(earlier) >= 1 {
    policies.bar_falls(
      day.policy,
      day.waking_minutes(earlier),
      day.waking_minutes(later),
      day.free_slots(earlier),
      later_day.free_slots(later),
      day.singles,
    )
  }
}

fn Day.holds_digest_slot(self, minute: Minute) -> Bool {
  start = @digest_minute else return false
  if @has_had_digest or @digest_timing == :missed or @used >= @limit() { return false }
  if @digest_put_off_to is some(end) { return @now - end < digest_window_minutes * 1m }
  minute < start + digest_window_minutes
}

pub fn Day.is_digest_due(self, minute: Minute) -> Bool {
  claim result == @room(minute).is_digest_due()

  start = @digest_minute else return false
  if @is_count_lost or @preferences.is_quiet(minute) or @gap is not none { return false }

  // When the clocks repeat an hour, a late call can show an earlier minute than the digest's.
  (minute >= start or @digest_timing == :late) and @holds_digest_slot(minute)
}

pub fn Day.use_slot(edit self, message: Message) {
  @used += 1
  @singles += 1
  @start_gap(:gap_after_message(Rival.of(message)))
}

pub fn Day.use_digest_slot(edit self) {
  @used += 1
  @has_had_digest = true
  @start_gap(:gap_after_digest)
}

fn Day.start_gap(edit self, take obstacle: Obstacle) {
  length = gaps.minutes(@policy, @preferences) * 1m
  if length > 0s { @gap = Gap { ends: @now + length, obstacle } }
}
