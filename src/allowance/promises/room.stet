// When a day has room for a message or a digest, and what a message has to score.

part of promises

// All that the day's room depends on, at the time of one call.
pub spec data Room {
  policy: Policy,
  preferences: Preferences,
  now: Moment,
  minute: Int,
  used: Int,
  singles: Int,
  digest_minute: Int?,
  digest_timing: DigestTiming,
  digest_put_off_to: Moment?,  // It's none unless the digest's time is inside a gap.
  has_had_digest: Bool,
  is_digest_near: Bool,
  has_gone_back: Bool,
  blocker: Obstacle?,  // It's none unless the call is inside the gap around a notification.
}

pub spec fn earlier_today(week: [Interruption], zone: TimeZone, now: Moment) -> [Interruption] {
  week.filter(each => is_from_today(each, zone, now))
}

// It's put off to the end of quiet hours, both before and after allowing for a change of the
// clocks.
spec fn digest_minute(preferences: Preferences, date: Date) -> Int? {
  asked_for = try preferences.digest_at
  usual = first_waking(preferences, asked_for.hour * 60 + asked_for.minute)
  some(first_waking(preferences, preferences.zone.nearest_shown(date, usual)))
}

spec fn first_waking(preferences: Preferences, minute: Int) -> Int {
  hours = preferences.quiet_hours else return minute
  if is_quiet_minute(preferences, minute) {
    hours.until.hour * 60 + hours.until.minute
  } else {
    minute
  }
}

// The start and the end of the one minute that's today's digest's time.
pub spec fn digest_start(preferences: Preferences, now: Moment) -> Moment? {
  date = preferences.zone.date(now)
  preferences.zone.first_reaches(date, try digest_minute(preferences, date))
}

pub spec fn digest_end(preferences: Preferences, now: Moment) -> Moment? {
  (try digest_start(preferences, now)) + 1m
}

// A message with no time is from an older save.
pub spec fn was_offered_before(waiting: Waiting, end: Moment) -> Bool {
  not (waiting.offered_at is some(at) and at >= end)
}

pub spec fn digest_timing(
  waiting: [Waiting],
  preferences: Preferences,
  now: Moment,
) -> DigestTiming {
  opaque
  end = digest_end(preferences, now) else return :on_time
  is_owed = any each in waiting {
    is_wanted(each.message, preferences, now) and was_offered_before(each, end)
  }

  if now < end { :on_time } else if is_owed { :late } else { :missed }
}

spec fn digest_put_off_to(
  past: History,
  policy: Policy,
  preferences: Preferences,
  now: Moment,
) -> Moment? {
  end_of_gap_over(
    try digest_start(preferences, now),
    last_week(past, now),
    latest_forgotten(past, now),
    gap_minutes(policy, preferences),
  )
}

pub spec fn Room.at(
  past: History,
  waiting: [Waiting],
  policy: Policy,
  preferences: Preferences,
  now: Moment,
) -> Room {
  today = earlier_today(last_week(past, now), preferences.zone, now)
  Room {
    policy,
    preferences,
    now,
    minute: preferences.zone.minute(now),
    used: today.size,
    singles: today.count(each => each.content is not :digest(_)),
    digest_minute: digest_minute(preferences, preferences.zone.date(now)),
    digest_timing: digest_timing(waiting, preferences, now),
    digest_put_off_to: digest_put_off_to(past, policy, preferences, now),
    has_had_digest: any each in today { each.content is :digest(_) },
    is_digest_near: digest_start(preferences, now) is some(start)
      and would_hold_up(now, start, gap_minutes(policy, preferences)),
    has_gone_back: has_gone_back(past, preferences.zone, now),
    blocker: blocker(
      last_week(past, now),
      latest_forgotten(past, now),
      gap_minutes(policy, preferences),
      now,
    ),
  }
}

// The room that's left once these messages have been sent too.
pub spec fn Room.after(self, sent: [Message]) -> Room {
  starts_gap = sent.size > 0 and gap_minutes(@policy, @preferences) > 0
  Room {
    ..self,
    used: @used + sent.size,
    singles: @singles + sent.size,
    blocker: if starts_gap { some(gap_after(sent[sent.size - 1])) } else { @blocker },
  }
}

pub spec fn Room.limit(self) -> Int {
  if @preferences.daily_limit is some(own) and own < @policy.daily_limit { return own }
  @policy.daily_limit
}

// It's by the clock's face, and is none if no digest is still to come today.
pub spec fn Room.minutes_to_digest(self) -> Int? {
  start = try @digest_minute
  is_too_late = if @digest_put_off_to is some(end) {
    @now - end >= 1h
  } else {
    @minute - start >= 60
  }

  if @has_had_digest or @digest_timing == :missed or is_too_late { none } else { start - @minute }
}

pub spec fn Room.may_interrupt(self) -> Bool {
  @used < @limit()
    and not @has_gone_back
    and not is_quiet_minute(@preferences, @minute)
    and @blocker is none
}

pub spec fn Room.gives_way_to_digest(self) -> Bool {
  @is_digest_near and @minutes_to_digest() is not none
}

// No gap is in a message's way, and it would still leave a slot for a digest.
pub spec fn Room.has_slot_to_spare(self) -> Bool {
  @may_interrupt() and not @gives_way_to_digest() and @used + 1 < @limit()
}

pub spec fn Room.is_digest_due(self) -> Bool {
  @may_interrupt() and @minutes_to_digest() is some(wait) and (wait <= 0 or @digest_timing == :late)
}

pub spec fn Room.free_slots(self) -> Int {
  @limit() - @used - (if @minutes_to_digest() is none { 0 } else { 1 })
}

// Whether a message that reaches the bar can be sent on its own.
pub spec fn Room.is_open(self) -> Bool {
  @may_interrupt() and @free_slots() >= 1 and not @gives_way_to_digest()
}

pub spec fn waking_minutes(preferences: Preferences, start: Int) -> Int {
  range_list(start, 1440).count(minute => not is_quiet_minute(preferences, minute))
}

// It only means something while the room is open.
pub spec fn Room.bar(self) -> Int {
  opaque

  claim @minute < 0 or @singles < 0 or @policy.lowest_bar <= result <= @policy.highest_bar

  whole = waking_minutes(@preferences, 0)
  if whole < 1 or @free_slots() < 1 { return @policy.highest_bar }
  left = waking_minutes(@preferences, @minute + 1)
  spread = @policy.highest_bar - @policy.lowest_bar
  if not @policy.paced {
    return @policy.lowest_bar + spread * left / whole / @free_slots()
  }

  slots = @free_slots() + @singles
  min(@policy.lowest_bar + spread * left * slots / (whole * @free_slots()), @policy.highest_bar)
}
