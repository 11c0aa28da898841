// The ordinary notifications that a person has had lately. Safety notices are never in it.

import ./candidates { Message }
import ./local_time { TimeZone }

pub const memory = 7 * 24h

pub data Interruption { at: Moment, message: Message }

pub type History { pub readonly interruptions: List<Interruption> }

pub fn History.new() -> History { History { interruptions: [] } }

pub fn History.record(edit self, now: Moment, sent: [Message]) {
  for message in sent { @interruptions.push(Interruption { at: now, message }) }
}

pub fn History.forget_old(edit self, now: Moment) {
  @interruptions.retain(each => each.at > now - memory)
}

// The dates are worked out afresh each time, so that a change of zone doesn't reset the count.
pub fn History.on_same_day(self, zone: TimeZone, now: Moment) -> List<Interruption> {
  today = zone.date(now)
  @interruptions.filter(each => zone.date(each.at) == today)
}
