// What a person has asked for.

import json { Json }
import time { Date }
import ./candidates { Message }
import ./local_time { ClockTime, Minute, TimeZone, minutes_per_day }
import ./promises

pub type DailyLimit = Int where it >= 0

// The least time between two ordinary notifications.
pub type GapMinutes = Int where 0 <= it <= minutes_per_day

// They include `from` but not `until`, and run past midnight if `until` is the earlier. Equal times
// are refused, since they could mean either always or never.
pub data QuietHours { from: ClockTime, until: ClockTime }
  where from != until, "must end at a different time than they begin"

internal fn QuietHours.covers(self, minute: Minute) -> Bool {
  from = @from.since_midnight()
  until = @until.since_midnight()
  if from < until { from <= minute < until } else { minute >= from or minute < until }
}

// Counts the quiet minutes from `start` up to midnight.
fn QuietHours.minutes_from(self, start: Int) -> Int {
  require 0 <= start <= minutes_per_day

  from = @from.since_midnight()
  until = @until.since_midnight()
  if from < until { return max(until, start) - max(from, start) }
  in_morning = max(until - start, 0)
  in_evening = minutes_per_day - max(from, start)
  in_morning + in_evening
}

pub data Preferences {
  zone: TimeZone = TimeZone.utc(),
  quiet_hours: QuietHours? = none,
  digest_at: ClockTime? = none,     // With none, they get no digest.
  daily_limit: DailyLimit? = none,  // This can lower the policy's limit, but can't raise it.
  gap_minutes: GapMinutes = 0,      // This can lengthen the policy's gap, but can't shorten it.
  muted_teams: Set<Text> = Set(),
  muted_topics: Set<Text> = Set(),
}

pub Preferences is Json

// Preferences as they're written. The mutes are lists here, since a set's reader refuses a repeat.
data WrittenPreferences {
  zone: TimeZone = TimeZone.utc(),
  quiet_hours: QuietHours? = none,
  digest_at: ClockTime? = none,
  daily_limit: DailyLimit? = none,
  gap_minutes: GapMinutes = 0,
  muted_teams: List<Text> = [],
  muted_topics: List<Text> = [],
}

pub Preferences is StandIn {
  fn stand_in(self) -> WrittenPreferences {
    WrittenPreferences {
      zone: @zone,
      quiet_hours: @quiet_hours,
      digest_at: @digest_at,
      daily_limit: @daily_limit,
      gap_minutes: @gap_minutes,
      muted_teams: @muted_teams.keys(),
      muted_topics: @muted_topics.keys(),
    }
  }

  fn from_stand_in(take written: WrittenPreferences) -> Preferences? {
    Preferences {
      zone: written.zone,
      quiet_hours: written.quiet_hours,
      digest_at: written.digest_at,
      daily_limit: written.daily_limit,
      gap_minutes: written.gap_minutes,
      muted_teams: Set.of(written.muted_teams),
      muted_topics: Set.of(written.muted_topics),
    }
  }
}

internal fn Preferences.is_quiet(self, minute: Minute) -> Bool {
  claim result == promises.is_quiet_minute(self, minute)

  @quiet_hours is some(hours) and hours.covers(minute)
}

// If this minute is quiet, returns when the quiet ends, or the day does if that's sooner.
internal fn Preferences.end_of_quiet(self, minute: Minute) -> Int? {
  hours = try @quiet_hours
  if not hours.covers(minute) { return none }
  until = hours.until.since_midnight()
  if until > minute { until } else { minutes_per_day }
}

// Counts the minutes from `start` up to midnight that aren't quiet.
internal fn Preferences.waking_minutes_from(self, start: Int) -> Int {
  require 0 <= start <= minutes_per_day
  claim result == promises.waking_minutes(self, start) by { counts_waking_minutes(self, start) }

  minutes_per_day - start - (@quiet_hours?.minutes_from(start) else 0)
}

proof fn counts_waking_minutes(preferences: Preferences, start: Int) {
  require 0 <= start <= minutes_per_day
  decreases minutes_per_day - start
  claim promises.waking_minutes(preferences, start)
    == minutes_per_day - start - (preferences.quiet_hours?.minutes_from(start) else 0)

  if start < minutes_per_day {
    counts_waking_minutes(preferences, start + 1)
    prove range_list(start, 1440) == [start] + range_list(start + 1, 1440)
  }
}

// A digest that's set for a time in quiet hours comes when they end.
internal fn Preferences.usual_digest_minute(self) -> Minute? {
  @out_of_quiet((try @digest_at).since_midnight())
}

// If the clocks skip its usual time, it comes when they change, which may be in quiet hours again.
internal fn Preferences.digest_minute(self, date: Date) -> Minute? {
  @out_of_quiet(@zone.nearest_shown(date, try @usual_digest_minute()))
}

fn Preferences.out_of_quiet(self, minute: Minute) -> Minute {
  if @quiet_hours is some(hours) and hours.covers(minute) { return hours.until.since_midnight() }
  minute
}

pub fn Preferences.mutes(self, message: Message) -> Bool {
  @muted_teams.has(message.team) or @muted_topics.has(message.topic)
}
