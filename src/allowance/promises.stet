// The terms of the claims on `Allowance.decide`. They're written apart from the code that they
// judge, so that one slip can't change both.

part promises/gaps, promises/reasons, promises/room, promises/scores, promises/withdrawals

import time { Date }
import ./candidates { Candidate, Message, MessageKey, SafetyNotice, Withdrawal }
import ./decisions { Decision, Dropped, Obstacle, RunnerUp, Waiting }
import ./digests { DigestTiming }
import ./history { Content, History, Interruption }
import ./local_time { TimeZone }
import ./person { Preferences }
import ./policies { Policy, Share }

// A digest is one interruption, however much it holds.
pub spec fn interruptions(decision: Decision) -> Int {
  decision.sent.size + min(decision.folded.size, 1)
}

// It went out on today's date, by the person's clock at the time or by their clock now.
pub spec fn is_from_today(entry: Interruption, zone: TimeZone, now: Moment) -> Bool {
  entry.date == zone.date(now) or zone.date(entry.at) == zone.date(now)
}

pub spec fn count_today(past: History, zone: TimeZone, now: Moment) -> Int {
  past.interruptions.count(each => is_from_today(each, zone, now))
}

pub spec fn count_at(past: History, at: Moment) -> Int {
  past.interruptions.count(each => each.at == at)
}

pub spec fn last_week(past: History, now: Moment) -> [Interruption] {
  past.interruptions.filter(each => each.at > now - 168h)
}

pub spec fn is_all_recent(past: History, now: Moment) -> Bool {
  every each in past.interruptions { each.at > now - 168h }
}

pub spec fn messages_in(entries: [Interruption]) -> [Message] {
  entries.flat_map(entry => match entry.content {
    :single(message) => [message]
    :digest(lines) => lines
    :withdrawn(_) => []
  })
}

// There's an entry for each message that was sent, and then one for the digest if there was one.
pub spec fn are_entries_for(
  entries: [Interruption],
  zone: TimeZone,
  now: Moment,
  sent: [Message],
  folded: [Message],
) -> Bool {
  entries.size == sent.size + min(folded.size, 1) and every index, entry in entries {
    entry.at == now and entry.date == zone.date(now) and match entry.content {
      :single(message) => index < sent.size and message == sent[index]
      :digest(lines) => index == sent.size and lines == folded
      :withdrawn(_) => false
    }
  }
}

pub spec fn messages_of(runners_up: [RunnerUp]) -> [Message] {
  runners_up.map(each => each.message)
}

pub spec fn as_delayed(waiting: [Waiting]) -> [RunnerUp] {
  waiting.map(each => RunnerUp { message: each.message, beaten_by: each.beaten_by })
}

pub proof fn counted_is_listed(message: Message, folded: [RunnerUp], delayed: [RunnerUp]) {
  claim messages_of(folded + delayed).has(message)
    == (folded.count(each => each.message == message)
        + delayed.count(each => each.message == message)
      > 0)
}

// The time of the latest entry that has left the week, whether now or in an earlier call.
pub spec fn latest_forgotten(past: History, now: Moment) -> Moment? {
  claim if is_all_recent(past, now) { result == past.latest_forgotten }

  var latest = past.latest_forgotten
  for each in past.interruptions {
    invariant if is_all_recent(past, now) { latest == past.latest_forgotten }

    if each.at <= now - 168h and each.at >= (latest else each.at) { latest = each.at }
  }

  latest
}

// The latest date that the person's clock showed for any of those entries.
pub spec fn latest_forgotten_date(past: History, now: Moment) -> Date? {
  claim if is_all_recent(past, now) { result == past.latest_forgotten_date }

  var latest = past.latest_forgotten_date
  for each in past.interruptions {
    invariant if is_all_recent(past, now) { latest == past.latest_forgotten_date }

    if each.at <= now - 168h and each.date is some(date) and date >= (latest else date) {
      latest = date
    }
  }

  latest
}

pub proof fn nothing_to_forget(past: History, now: Moment) {
  require is_all_recent(past, now)
  claim last_week(past, now) == past.interruptions
  claim latest_forgotten(past, now) == past.latest_forgotten
  claim latest_forgotten_date(past, now) == past.latest_forgotten_date
}

pub spec fn has_gone_back(past: History, zone: TimeZone, now: Moment) -> Bool {
  (latest_forgotten(past, now) is some(at) and zone.date(now) <= zone.date(at))
    or (latest_forgotten_date(past, now) is some(date) and zone.date(now) <= date)
}

pub spec fn is_quiet(preferences: Preferences, now: Moment) -> Bool {
  is_quiet_minute(preferences, preferences.zone.minute(now))
}

// Going round the clock from the start of quiet hours, this minute comes before their end.
pub spec fn is_quiet_minute(preferences: Preferences, minute: Int) -> Bool {
  hours = preferences.quiet_hours else return false
  start = hours.from.hour * 60 + hours.from.minute
  end = hours.until.hour * 60 + hours.until.minute
  (minute - start + 1440) % 1440 < (end - start + 1440) % 1440
}

pub spec fn safety_notices(arrivals: [Candidate]) -> [SafetyNotice] {
  arrivals.filter_map(each => if each is :safety(notice) { some(notice) } else { none })
}

pub spec fn is_wanted(message: Message, preferences: Preferences, now: Moment) -> Bool {
  now < message.expires
    and not preferences.muted_teams.has(message.team)
    and not preferences.muted_topics.has(message.topic)
}

pub spec fn with_id(messages: [Message], team: Str, id: Str) -> Int {
  messages.count(each => each.team == team and each.id == id)
}

// A mute comes before an expiry, and either comes before being a duplicate. Which messages are
// withdrawn is claimed apart, by `times_withdrawn`.
pub spec fn has_true_cause(dropped: Dropped, preferences: Preferences, now: Moment) -> Bool {
  message = dropped.message
  is_muted =
    preferences.muted_teams.has(message.team) or preferences.muted_topics.has(message.topic)
  match dropped.cause {
    :muted => is_muted
    :expired => not is_muted and now >= message.expires
    :duplicate => not is_muted and now < message.expires
    :withdrawn => dropped.beaten_by is not none
  }
}

pub spec fn named_while_waiting(message: Message, reason: Obstacle, waiting: [Waiting]) -> Bool {
  any each in waiting { each.message == message and each.beaten_by == reason }
}

// One that waited names what it named then, and only one that has just arrived names nothing.
pub spec fn keeps_reason(dropped: Dropped, waiting: [Waiting], arrivals: [Candidate]) -> Bool {
  if dropped.beaten_by is some(reason) {
    named_while_waiting(dropped.message, reason, waiting)
  } else {
    any each in arrivals { each is :ordinary(offered) and offered == dropped.message }
  }
}

pub spec fn is_offer_time(
  message: Message,
  at: Moment?,
  waiting: [Waiting],
  arrivals: [Candidate],
  now: Moment,
) -> Bool {
  opaque
  (any each in waiting { each.message == message and each.offered_at == at })
    or (at == now and any each in arrivals { each is :ordinary(offered) and offered == message })
}

pub spec fn times_offered(message: Message, waiting: [Waiting], arrivals: [Candidate]) -> Int {
  waiting.count(each => each.message == message)
    + arrivals.count(each => each is :ordinary(offered) and offered == message)
}

pub spec fn times_marked(message: Message, decision: Decision) -> Int {
  decision.sent.count(each => each == message)
    + decision.folded.count(each => each.message == message)
    + decision.delayed.count(each => each.message == message)
    + decision.dropped.count(each => each.message == message)
}

// The messages that weren't dropped.
pub spec fn accepted(decision: Decision) -> [Message] {
  decision.sent + messages_of(decision.folded) + messages_of(decision.delayed)
}
