// Works out when the waiting messages next need a decision, so that the service needn't poll.

import ./candidates { Value }
import ./days { Day }
import ./decisions { Waiting }
import ./local_time { minutes_per_day }
import ./person { Preferences }

// `best_score` is that of the waiting messages after today's discounts. Returns none if nothing is
// waiting.
pub fn next_check(
  waiting: [Waiting],
  best_score: Value?,
  day: Day,
  preferences: Preferences,
  now: Moment,
) -> Moment? {
  first_expiry = try waiting.map(each => each.message.expires).min()
  minute = preferences.zone.minute(now)
  best_value = try waiting.map(each => each.message.value).max()
  next_minute = preferences.end_of_quiet(minute)
    else first_chance(day, minute + 1, try best_score)
    else midnight_if_worthwhile(day, best_value)
    else midnight_to_name_bar(day, waiting)
  var soonest = first_expiry
  if next_minute is some(next) { soonest = min(soonest, preferences.zone.wait_for(next, now)) }
  if day.gap is some(gap) { soonest = min(soonest, gap.ends) }
  soonest
}

// Messages that even a fresh day wouldn't let through aren't worth waking for every midnight.
fn midnight_if_worthwhile(day: Day, best_value: Value) -> Int? {
  if first_chance(day.fresh(), 0, best_value) is none { none } else { minutes_per_day }
}

// A message that has only lacked a slot needs a call once there is one, to be told about the bar.
// Before midnight, only the end of quiet hours or of a gap can open one, and each has a call.
fn midnight_to_name_bar(day: Day, waiting: [Waiting]) -> Int? {
  if day.gap is not none or day.limit() == 0 { return none }
  if waiting.any(each => each.beaten_by.yields_to_bar()) { minutes_per_day } else { none }
}

// Returns the first minute from `start` at which this score would go out, alone or in a digest.
// Inside a gap there's none, and the call at its end looks again. The minute may turn out to be
// in the gap before the digest, which only costs a call.
fn first_chance(day: Day, start: Size, score: Value) -> Int? {
  if day.gap is not none { return none }
  for minute in start..minutes_per_day {
    if day.is_digest_due(minute) { return minute }
    if day.gate(minute) is :open(bar) and score >= bar { return minute }
  }

  none
}
