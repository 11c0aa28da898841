// Follows a service that's always on time through days on which the clocks change.

import time
import tzdata
import ../allowance { Allowance, Candidate, ClockTime, Policy, Preferences }
import ../samples { message, quiet, zone_named }

table Change       | zone: Str             | date: Str {
  skips_two        | "Europe/Berlin"       | "2027-03-28"
  skips_first_hour | "America/Santiago"    | "2027-09-05"
  skips_last_hour  | "America/Nuuk"        | "2027-03-27"
  skips_half_hour  | "Australia/Lord_Howe" | "2027-10-03"
  skips_two_hours  | "Antarctica/Troll"    | "2027-03-28"
  repeats_two      | "Europe/Berlin"       | "2027-10-31"
  repeats_last     | "America/Santiago"    | "2027-04-03"
}

// The start of each minute of that day.
fn Change.minutes(self) -> List<Moment> {
  rules = tzdata.load(@zone) else panic("that's a zone")
  day = time.Date.parse(@date) else panic("that's a date")
  start = rules.start_of_day(day)
  List.filled_by(26 * 60, n => start + n * 1m).filter(at => rules.to_local(at).date == day)
}

// When that day's digests go out, if there's always something to put in one.
fn Change.digests(self, preferences: Preferences) -> List<Moment> {
  minutes = @minutes()
  policy = Policy { daily_limit: 3, digest_size: 1 }
  var allowance = Allowance.new(), digests = List<Moment>(), now = minutes[0]
  var arrivals = ["a", "b", "c"].map(id => Candidate.ordinary(message(id, 1)))
  while minutes.has(now) {
    decision = allowance.decide(policy, preferences, now, replace(edit arrivals, []))
    if not decision.folded.is_empty() { digests.push(now) }
    now = decision.next_check else panic("a message is still waiting")
  }

  digests
}

fn any_half_hour() -> ClockTime { ClockTime { hour: each(0..24), minute: each(0, 30) } }

test "the digest comes once the clock has reached its time, or else as the day ends" {
  change = each(Change.all)
  asked_for = any_half_hour()
  place = zone_named(change.zone)
  minutes = change.minutes()
  expected = minutes.first_where(at => place.format(at) >= "{change.date} {asked_for}")
    else minutes[minutes.size - 1]
  expect change.digests(Preferences { zone: place, digest_at: asked_for }) == [expected]
}

test "there's one digest that day, even if quiet hours begin or end in the change" {
  change = each(Change.all)
  quiet_hours = each(quiet("22:00", "00:00"), quiet("22:00", "02:00"), quiet("02:30", "09:00"))
  preferences = Preferences {
    zone: zone_named(change.zone),
    quiet_hours,
    digest_at: any_half_hour(),
  }

  expect change.digests(preferences).size == 1
}
