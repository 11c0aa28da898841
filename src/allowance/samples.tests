// Short ways for the tests to write their inputs.

import json
import time
import ./allowance { Allowance }
import ./candidates { Message, Value, Withdrawal }
import ./local_time { ClockTime, TimeZone }
import ./person { QuietHours }

pub fn moment(text: Str) -> Moment { time.parse(text) else panic("that's a time") }

// A time on the day that most tests begin, in UTC.
pub fn at(clock_time: Str) -> Moment { moment("2027-01-08T{clock_time}:00Z") }

pub fn clock(text: Str) -> ClockTime { ClockTime.read(text) else panic("that's a clock time") }

pub fn zone_named(name: Str) -> TimeZone { TimeZone.named(name) else panic("that's a zone") }

pub fn quiet(from: Str, until: Str) -> QuietHours {
  QuietHours { from: clock(from), until: clock(until) }
}

// Unless the test says otherwise, it has a topic to itself, and outlasts the test.
pub fn message(
  id: Str,
  value: Value,
  team: Str = "feed",
  topic: Str? = none,
  expires: Moment = moment("2028-01-01T00:00:00Z"),
) -> Message {
  Message { id, team, topic: topic else id, value, expires }
}

pub fn withdrawal(id: Str, team: Str = "feed") -> Withdrawal { Withdrawal { team, id } }

// The allowance that a service has after it saves this one and restarts.
pub fn reloaded(saved: Allowance) -> Allowance { json.decode_saved<Allowance>(json.encode(saved)) }
