// The ordinary notifications that a person has had lately. Safety notices are never in it.

import json { Json }
import time { Date }
import ./candidates { Message, MessageKey }
import ./local_time { TimeZone }
import ./promises { are_entries_for, count_at, count_today, last_week, messages_in, with_id }
import ./withdrawals { Withdrawals }

pub const memory = 7 * 24h

pub data Interruption {
  at: Moment,
  date: Date? = none,  // On the person's clock at the time. Older saved allowances don't have it.
  content: Content,
}

pub type Content =
  | single(Message)
  | digest(List<Message>)  // It's empty if all of its lines have been withdrawn.
  | withdrawn(MessageKey)  // It went out on its own. Its key is kept for its gap and its share.

pub fn all_messages(interruptions: [Interruption]) -> List<Message> {
  claim result == messages_in(interruptions)

  var messages = List<Message>()
  for interruption in interruptions {
    match interruption.content {
      :single(message) => messages.push(message)
      :digest(folded) => messages.extend(folded)
      :withdrawn(_) => {}
    }
  }

  messages
}

pub type History {
  pub readonly interruptions: List<Interruption>,
  pub readonly latest_forgotten: Moment? = none,
  pub readonly latest_forgotten_date: Date? = none,  // After travel, it may be another entry's.
}

pub History is Json

pub fn History.new() -> History { History { interruptions: [] } }

// The key of each message that has gone out, alone or in a digest, and hasn't been withdrawn.
pub fn History.keys(self) -> Set<MessageKey> {
  claim are_keys_of(result, messages_in(@interruptions))

  var keys = Set<MessageKey>()
  keys.reserve(@interruptions.size)
  for index, each in @interruptions {
    invariant are_keys_of(keys, messages_in(@interruptions[..index]))

    match each.content {
      :single(message) => keys.put(message.key())
      :digest(lines) => for done, line in lines {
        invariant are_keys_of(keys, messages_in(@interruptions[..index]) + lines[..done])

        keys.put(line.key())
      }
      :withdrawn(_) => {}
    }
  }

  keys
}

pub spec fn are_keys_of(keys: Set<MessageKey>, messages: [Message]) -> Bool {
  every team: Text {
    every id: Text {
      keys.has(MessageKey { team, id }) == (with_id(messages, team, id) > 0)
    }
  }
}

pub fn History.record(
  edit self,
  zone: TimeZone,
  now: Moment,
  sent: [Message],
  take folded: List<Message>,
) {
  spec added = sent.size + min((old folded).size, 1)

  claim count_today(self, zone, now) == count_today(old self, zone, now) + added
  claim every at: Moment {
    count_at(self, at) == count_at(old self, at) + (if at == now { added } else { 0 })
  }

  claim (old @interruptions).is_prefix_of(@interruptions)
  claim are_entries_for(@interruptions[old @interruptions.size..], zone, now, sent, old folded)
  claim promises.charged_teams(@interruptions)
    == promises.charged_teams(old @interruptions) + promises.teams_of(sent)

  date = zone.date(now)
  for message in sent {
    @interruptions.push(Interruption { at: now, date, content: :single(message) })
  }

  if not folded.is_empty() {
    @interruptions.push(Interruption { at: now, date, content: :digest(folded) })
  }
}

// The entries themselves stay, since the phone has buzzed. Otherwise a team could get round the
// daily limit, the gap and its share by withdrawing what it sends.
pub fn History.withdraw(edit self, withdrawals: Withdrawals) {
  claim @interruptions == promises.taken_back(old @interruptions, withdrawals.listed)
  claim every at: Moment { count_at(self, at) == count_at(old self, at) }
  claim promises.charged_teams(@interruptions) == promises.charged_teams(old @interruptions)

  for edit each in @interruptions {
    match edit each.content {
      :single(message) => {
        if withdrawals.has(message) { each.content = :withdrawn(message.key()) }
      }
      :digest(lines) => lines.retain(line => not withdrawals.has(line))
      :withdrawn(_) => {}
    }
  }
}

// Only a notification of its own counts toward a team's share, and a line in a digest doesn't.
pub fn History.charged_teams(self) -> List<Text> {
  claim result == promises.charged_teams(@interruptions)

  var teams = List<Text>()
  for each in @interruptions {
    match each.content {
      :single(message) => teams.push(message.team)
      :withdrawn(key) => teams.push(key.team)
      :digest(_) => {}
    }
  }

  teams
}

pub fn History.forget_old(edit self, now: Moment) {
  claim every at: Moment {
    if at > now - memory { count_at(self, at) == count_at(old self, at) }
  }

  claim @interruptions == last_week(old self, now)
  claim @latest_forgotten == promises.latest_forgotten(old self, now)
  claim @latest_forgotten_date == promises.latest_forgotten_date(old self, now)

  cutoff = now - memory
  for each in @interruptions {
    if each.at <= cutoff {
      @latest_forgotten = max(each.at, @latest_forgotten else each.at)
      if each.date is some(date) {
        @latest_forgotten_date = max(date, @latest_forgotten_date else date)
      }
    }
  }

  @interruptions.retain(each => each.at > cutoff)
}

// Whether the clock has gone back to a day that's been forgotten, as when it was set far ahead by
// mistake and then put right. That day's count may be short, so it can't keep to the limit.
pub fn History.has_gone_back(self, zone: TimeZone, now: Moment) -> Bool {
  today = zone.date(now)
  (@latest_forgotten is some(at) and zone.date(at) >= today)
    or (@latest_forgotten_date is some(date) and date >= today)
}

pub fn History.on_same_day(self, zone: TimeZone, now: Moment) -> List<Interruption> {
  claim result.size == count_today(self, zone, now)
  claim result == promises.earlier_today(@interruptions, zone, now)

  today = zone.date(now)
  @interruptions.filter(each => each.is_on(today, zone))
}

pub fn History.has_digest_on(self, date: Date, zone: TimeZone) -> Bool {
  @interruptions.any(each => each.content is :digest(_) and each.is_on(date, zone))
}

// It's on a date if it was so either where the person was or where they are now, so that a change
// of zone can't reset the count. Going west needs the first, and going east the second.
fn Interruption.is_on(self, date: Date, zone: TimeZone) -> Bool {
  @date == date or zone.date(@at) == date
}
