// What a person has asked for.

import json { Json }
import ./candidates { Message }
import ./local_time { ClockTime, Minute, TimeZone }

pub type DailyLimit = Int where it >= 0

// They include `from` but not `until`, and run past midnight if `until` is the earlier. Equal times
// are refused, since they could mean either always or never.
pub data QuietHours { from: ClockTime, until: ClockTime }
  where from != until, "must end at a different time than they begin"

internal fn QuietHours.covers(self, minute: Minute) -> Bool {
  from = @from.since_midnight()
  until = @until.since_midnight()
  if from < until { from <= minute < until } else { minute >= from or minute < until }
}

pub data Preferences {
  zone: TimeZone = TimeZone.utc(),
  quiet_hours: QuietHours? = none,
  daily_limit: DailyLimit? = none,  // This can lower the policy's limit, but can't raise it.
  muted_teams: Set<Text> = Set(),
  muted_topics: Set<Text> = Set(),
}

pub Preferences is Json

internal fn Preferences.is_quiet(self, minute: Minute) -> Bool {
  @quiet_hours is some(hours) and hours.covers(minute)
}

pub fn Preferences.mutes(self, message: Message) -> Bool {
  @muted_teams.has(message.team) or @muted_topics.has(message.topic)
}
