// Times as the person's own clock shows them.

import time
import tzdata
import zone

pub const minutes_per_day = 1440

// Minutes since midnight on the clock's face, whether or not the clocks changed that day.
pub type Minute = Int where 0 <= it < minutes_per_day

pub data ClockTime { hour: time.Hour, minute: time.MinuteOrSecond = 0 }

internal fn ClockTime.since_midnight(self) -> Minute { @hour * 60 + @minute }

pub ClockTime is Shown, FromText {
  misfit = "must be a time such as 07:30"

  fn text(self) -> Text { "{@hour.zero_pad(2)}:{@minute.zero_pad(2)}" }

  fn read(text: Str) -> ClockTime? {
    parsed = try time.TimeOfDay.parse(text)
    if parsed.second != 0 or parsed.ms != 0 { return none }
    ClockTime { hour: parsed.hour, minute: parsed.minute }
  }
}

pub type TimeZone { name: Text, rules: zone.Zone }

pub fn TimeZone.utc() -> TimeZone { TimeZone { name: "UTC", rules: zone.Zone.new_utc() } }

// Finds a zone by its IANA name, such as Europe/Berlin.
pub fn TimeZone.named(name: Str) -> TimeZone? { TimeZone { name, rules: try tzdata.load(name) } }

pub TimeZone is Shown, FromText {
  misfit = "must be a time zone such as Europe/Berlin"

  fn text(self) -> Text { @name }

  fn read(text: Str) -> TimeZone? { TimeZone.named(text) }
}

internal fn TimeZone.date(self, at: Moment) -> time.Date { @rules.to_local(at).date }

internal fn TimeZone.minute(self, at: Moment) -> Minute {
  shown = @rules.to_local(at).time
  shown.hour * 60 + shown.minute
}

// Returns this minute, unless the clocks skip it on this date. Then it's the minute that they jump
// to, or the day's last if they jump into tomorrow.
internal fn TimeZone.nearest_shown(self, date: time.Date, minute: Minute) -> Minute {
  :skipped(before_change, _) = @moments_of(date, minute) else return minute
  change = @rules.next_change(before_change) else panic("a change skipped it")
  @minute(if @date(change) == date { change } else { change - 1m })
}

// Returns when the clock first shows this minute on this date, or jumps over it.
internal fn TimeZone.first_reaches(self, date: time.Date, minute: Minute) -> Moment {
  match @moments_of(date, minute) {
    :unique(at) | :ambiguous(at, _) => at
    :skipped(before_change, _) =>
      @rules.next_change(before_change) else panic("a change skipped it")
  }
}

fn TimeZone.moments_of(self, date: time.Date, minute: Minute) -> zone.LocalResult {
  @rules.to_moment(zone.LocalTime {
    date,
    time: time.TimeOfDay.from_ms_since_midnight(minute * 60_000),
  })
}

// Returns when the clock will reach a later minute of today, or its end. If the clocks change
// before that, it returns the moment of the change, since the minute may be skipped or put off.
internal fn TimeZone.wait_for(self, minute: Int, now: Moment) -> Moment {
  reached = now.round_down(1m) + (minute - @minute(now)) * 1m
  min(reached, @rules.next_change(now) else reached)
}

// Writes a moment as the person's clock shows it, such as 2027-01-08 07:30.
pub fn TimeZone.format(self, at: Moment) -> Text { @rules.format("%F %H:%M", at) }
