// When two notifications are too close together.

part of promises

pub spec fn are_apart(one: Moment, other: Moment, minutes: Int) -> Bool {
  (one.micros() - other.micros()).abs() >= minutes * 60_000_000
}

// The gap after a notification at `sent` wouldn't be over by `later`.
pub spec fn would_hold_up(sent: Moment, later: Moment, minutes: Int) -> Bool {
  minutes > 0 and sent.micros() + minutes * 60_000_000 > later.micros()
}

pub spec fn gap_minutes(policy: Policy, preferences: Preferences) -> Int {
  if policy.gap_minutes > preferences.gap_minutes {
    policy.gap_minutes
  } else {
    preferences.gap_minutes
  }
}

pub spec fn gap_after(message: Message) -> Obstacle {
  :gap_after_message(MessageKey { id: message.id, team: message.team })
}

// Of the entries that are too close to `now`, the last of those with the latest time.
pub spec fn latest_too_close(entries: [Interruption], minutes: Int, now: Moment) -> Interruption? {
  claim (result is none) == every each in entries { are_apart(each.at, now, minutes) }

  last = try entries.last()
  rest = latest_too_close(entries[..entries.size - 1], minutes, now)
  if are_apart(last.at, now, minutes) or (rest is some(other) and other.at > last.at) {
    rest
  } else {
    last
  }
}

// The end of the last gap that covers any of the minute from `start`, if one does.
pub spec fn end_of_gap_over(
  start: Moment,
  week: [Interruption],
  forgotten: Moment?,
  minutes: Int,
) -> Moment? {
  opaque
  latest = try latest_before(start + 1m, week, forgotten)
  if would_hold_up(latest, start, minutes) { latest + minutes * 1m } else { none }
}

// The time of the last notification before `end`, whether it's remembered or the latest forgotten.
pub spec fn latest_before(end: Moment, week: [Interruption], forgotten: Moment?) -> Moment? {
  last = week.last() else return if forgotten is some(at) and at < end { forgotten } else { none }
  rest = latest_before(end, week[..week.size - 1], forgotten)
  if last.at >= end or (rest is some(other) and other > last.at) { rest } else { last.at }
}

// What a message is told if an earlier notification blocks it.
pub spec fn blocker(
  week: [Interruption],
  forgotten: Moment?,
  minutes: Int,
  now: Moment,
) -> Obstacle? {
  opaque

  claim if result is none {
    every each in week { are_apart(each.at, now, minutes) }
  }

  claim if result is none and forgotten is some(at) { not would_hold_up(at, now, minutes) }

  entry = latest_too_close(week, minutes, now) else {
    return if would_hold_up(try forgotten, now, minutes) { some(:clock_went_back) } else { none }
  }

  match entry.content {
    :single(message) => gap_after(message)
    :withdrawn(name) => :gap_after_message(name)
    :digest(_) => :gap_after_digest
  }
}
