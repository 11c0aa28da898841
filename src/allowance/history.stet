// The ordinary notifications that a person has had lately. Safety notices are never in it.

import ./candidates { Message }
import ./local_time { TimeZone }

pub const memory = 7 * 24h

pub data Interruption { at: Moment, content: Content }
pub type Content = single(Message) | digest(List<Message>)

pub fn all_messages(interruptions: [Interruption]) -> List<Message> {
  var messages = List<Message>()
  for interruption in interruptions {
    match interruption.content {
      :single(message) => messages.push(message)
      :digest(folded) => messages.extend(folded)
    }
  }

  messages
}

pub type History { pub readonly interruptions: List<Interruption> }

pub fn History.new() -> History { History { interruptions: [] } }

pub fn History.record(edit self, now: Moment, sent: [Message], take folded: List<Message>) {
  for message in sent {
    @interruptions.push(Interruption { at: now, content: :single(message) })
  }

  if not folded.is_empty() {
    @interruptions.push(Interruption { at: now, content: :digest(folded) })
  }
}

// Only a notification of its own counts toward a team's share, and a line in a digest doesn't.
pub fn History.charged_messages(self) -> List<Message> {
  @interruptions.filter_map(each => if each.content is :single(message) {
    some(copy message)
  } else {
    none
  })
}

pub fn History.forget_old(edit self, now: Moment) {
  @interruptions.retain(each => each.at > now - memory)
}

// The dates are worked out afresh each time, so that a change of zone doesn't reset the count.
pub fn History.on_same_day(self, zone: TimeZone, now: Moment) -> List<Interruption> {
  today = zone.date(now)
  @interruptions.filter(each => zone.date(each.at) == today)
}
