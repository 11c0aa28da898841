// Works out when the waiting messages next need a decision, so that the service needn't poll.

import ./candidates { Value }
import ./days { Day }
import ./decisions { RunnerUp }
import ./local_time { TimeZone, minutes_per_day }

// `best_score` is that of the waiting messages after today's discounts. Returns none if nothing is
// waiting.
pub fn next_check(
  waiting: [RunnerUp],
  best_score: Value?,
  day: Day,
  zone: TimeZone,
  now: Moment,
) -> Moment? {
  first_expiry = try waiting.map(each => each.message.expires).min()
  if first_chance(day, zone.minute(now) + 1, try best_score) is some(minute) {
    return min(first_expiry, zone.wait_for(minute, now))
  }

  // Messages that even a fresh day wouldn't let through aren't worth waking for every midnight.
  best_value = try waiting.map(each => each.message.value).max()
  if first_chance(day.tomorrow(), 0, best_value) is none { return first_expiry }
  min(first_expiry, zone.wait_for(minutes_per_day, now))
}

// Returns the first minute from `start` at which this score would go out, alone or in a digest.
fn first_chance(day: Day, start: Size, score: Value) -> Int? {
  for minute in start..minutes_per_day {
    if day.is_digest_due(minute) { return minute }
    if day.gate(minute) is :open(bar) and score >= bar { return minute }
  }

  none
}
