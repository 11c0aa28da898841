// The terms of the claims on `Allowance.decide`. They're written apart from the code that they
// judge, so that one slip can't change both.

import ./candidates { Candidate, Message, SafetyNotice }
import ./decisions { Decision, RunnerUp }
import ./history { History }
import ./local_time { TimeZone }
import ./person { Preferences }

// A digest is one interruption, however much it holds.
pub spec fn interruptions(decision: Decision) -> Int {
  decision.sent.size + min(decision.folded.size, 1)
}

pub spec fn count_today(past: History, zone: TimeZone, now: Moment) -> Int {
  past.interruptions.count(each => zone.date(each.at) == zone.date(now))
}

pub spec fn count_at(past: History, at: Moment) -> Int {
  past.interruptions.count(each => each.at == at)
}

// Going round the clock from the start of quiet hours, `now` comes before their end.
pub spec fn is_quiet(preferences: Preferences, now: Moment) -> Bool {
  hours = preferences.quiet_hours else return false
  start = hours.from.hour * 60 + hours.from.minute
  end = hours.until.hour * 60 + hours.until.minute
  (preferences.zone.minute(now) - start + 1440) % 1440 < (end - start + 1440) % 1440
}

pub spec fn safety_notices(arrivals: [Candidate]) -> [SafetyNotice] {
  arrivals.filter_map(each => if each is :safety(notice) { some(notice) } else { none })
}

pub spec fn is_wanted(message: Message, preferences: Preferences, now: Moment) -> Bool {
  now < message.expires
    and not preferences.muted_teams.has(message.team)
    and not preferences.muted_topics.has(message.topic)
}

pub spec fn times_offered(message: Message, waiting: [RunnerUp], arrivals: [Candidate]) -> Int {
  waiting.count(each => each.message == message)
    + arrivals.count(each => each is :ordinary(offered) and offered == message)
}

pub spec fn times_marked(message: Message, decision: Decision) -> Int {
  decision.sent.count(each => each == message)
    + decision.folded.count(each => each.message == message)
    + decision.delayed.count(each => each.message == message)
    + decision.dropped.count(each => each.message == message)
}
