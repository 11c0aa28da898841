// Works out when the waiting messages next need a decision, so that the service needn't poll.

import ./candidates { Value }
import ./days { Day }
import ./decisions { Waiting }
import ./local_time { Minute, minutes_per_day }

// `best_score` is that of the waiting messages after today's discounts. Returns none if nothing is
// waiting.
pub fn next_check(waiting: [Waiting], best_score: Value?, day: Day) -> Moment? {
  zone = day.preferences.zone
  var soonest = try waiting.map(each => each.message.expires).min()
  if day.gap is some(gap) { soonest = min(soonest, gap.ends) }
  if next_minute(waiting, try best_score, day, zone.minute(day.now)) is some(next) {
    soonest = min(soonest, zone.wait_for(next, day.now))
  }

  soonest
}

// Returns the first minute after this one that needs a call, up to and including midnight.
fn next_minute(waiting: [Waiting], best_score: Value, day: Day, minute: Minute) -> Int? {
  if day.preferences.end_of_quiet(minute) is some(end) { return end }

  // No slot is open inside a gap, and the call at its end looks ahead again.
  is_in_gap = day.gap is not none
  if not is_in_gap and first_chance(day, minute + 1, best_score) is some(chance) { return chance }
  if midnight_needs_call(waiting, day.fresh(), is_in_gap) { minutes_per_day } else { none }
}

// It does if a message has yet to be told about the bar, which takes a call with an open slot, or
// if one could go out tomorrow. The others aren't worth waking for every night. Before midnight,
// only the end of quiet hours or of a gap can open a slot, and each of those has a call.
fn midnight_needs_call(waiting: [Waiting], tomorrow: Day, is_in_gap: Bool) -> Bool {
  may_open_slot = tomorrow.limit() > 0 and not is_in_gap
  if may_open_slot and waiting.any(each => each.beaten_by.detail().says_less_than(:bar)) {
    return true
  }

  best_value = waiting.map(each => each.message.value).max() else return false
  first_chance(tomorrow, 0, best_value) is not none
}

// Returns the first minute from `start` at which this score would go out, alone or in a digest. It
// may turn out to be in the gap before the digest, which only costs a call.
fn first_chance(day: Day, start: Size, score: Value) -> Int? {
  for minute in start..minutes_per_day {
    if day.is_digest_due(minute) { return minute }
    if day.gate(minute) is :open(bar) and score >= bar { return minute }
  }

  none
}
