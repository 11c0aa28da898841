// Follows a digest through days on which the clocks change.

import random
import time
import tzdata
import ../../allowance { Allowance, Candidate, ClockTime, Message, Policy, Preferences }
import ../../samples { message, quiet, reloaded, zone_named }

table Change       | zone: Str             | date: Str {
  skips_two        | "Europe/Berlin"       | "2027-03-28"
  skips_first_hour | "America/Santiago"    | "2027-09-05"
  skips_last_hour  | "America/Nuuk"        | "2027-03-27"
  skips_half_hour  | "Australia/Lord_Howe" | "2027-10-03"
  skips_two_hours  | "Antarctica/Troll"    | "2027-03-28"
  repeats_two      | "Europe/Berlin"       | "2027-10-31"
  repeats_last     | "America/Santiago"    | "2027-04-03"
}

// The start of each minute of that day.
fn Change.minutes(self) -> List<Moment> {
  rules = tzdata.load(@zone) else panic("that's a zone")
  day = time.Date.parse(@date) else panic("that's a date")
  start = rules.start_of_day(day)
  List.filled_by(26 * 60, n => start + n * 1m).filter(at => rules.to_local(at).date == day)
}

// When that day's digests go out, if the service is on time and there's something to put in one.
fn Change.digests(self, preferences: Preferences) -> List<Moment> {
  minutes = @minutes()
  policy = Policy { daily_limit: 3, digest_size: 1 }
  var allowance = Allowance.new(), digests = List<Moment>(), now = minutes[0]
  var arrivals = ["a", "b", "c"].map(id => Candidate.ordinary(message(id, 1)))
  while minutes.has(now) {
    decision = allowance.decide(policy, preferences, now, replace(edit arrivals, []))
    if not decision.folded.is_empty() { digests.push(now) }
    now = decision.next_check else panic("a message is still waiting")
  }

  digests
}

// The first minute in which the clock has reached this time, or else the day's last.
fn Change.reaches(self, asked_for: ClockTime) -> Moment {
  place = zone_named(@zone)
  minutes = @minutes()
  minutes.first_where(at => place.format(at) >= "{@date} {asked_for}")
    else minutes[minutes.size - 1]
}

fn any_half_hour() -> ClockTime { ClockTime { hour: each(0..24), minute: each(0, 30) } }

test "the digest comes once the clock has reached its time, or else as the day ends" {
  change = each(Change.all)
  asked_for = any_half_hour()
  preferences = Preferences { zone: zone_named(change.zone), digest_at: asked_for }
  expect change.digests(preferences) == [change.reaches(asked_for)]
}

test "there's one digest that day, even if quiet hours begin or end in the change" {
  change = each(Change.all)
  quiet_hours = each(quiet("22:00", "00:00"), quiet("22:00", "02:00"), quiet("02:30", "09:00"))
  preferences = Preferences {
    zone: zone_named(change.zone),
    quiet_hours,
    digest_at: any_half_hour(),
  }

  expect change.digests(preferences).size == 1
}

// The diary knows nothing of how the library tells who was in time. No message in it is good enough
// to be sent alone.
test "a service that calls at any time sends a digest just if one is owed" {
  set_time_limit(120s)
  change = each(Change.all)
  asked_for = any_half_hour()
  rules = tzdata.load(change.zone) else panic("that's a zone")
  preferences = Preferences { zone: zone_named(change.zone), digest_at: asked_for }
  due = change.reaches(asked_for)
  var rng = random.new(due.seconds())
  for _ in 0..20 {
    var allowance = Allowance.new(), in_time = List<Message>(), has_had_digest = false
    var now = due - rng.below(3) * 1m
    while rules.to_local(now).date <= rules.to_local(due).date and now < due + 3h {
      var arrivals = List<Candidate>()
      if rng.chance(0.5) {
        offered = message("{now}", 1, expires: now + rng.below(90) * 1m)
        arrivals.push(:ordinary(offered))
        if now < due + 1m { in_time.push(offered) }
      }

      past_due =
        rules.to_local(now).time.ms_since_midnight() - rules.to_local(due).time.ms_since_midnight()
      is_owed = now >= due
        and Duration.from_ms(past_due) < 1h
        and not has_had_digest
        and in_time.any(each => now < each.expires)
      decision = allowance.decide(Policy { daily_limit: 3 }, preferences, now, arrivals)
      expect (not decision.folded.is_empty()) == is_owed
      if is_owed { has_had_digest = true }
      allowance = reloaded(allowance)
      now += [1us, 1m - 1us, 1m, 7m, 30m, 50m][rng.below(6)]
    }
  }
}

// The trifle can only go in the digest, and the others would take any slot that they were given.
test "whatever the gap, a day of first-rate messages never holds up its digest" {
  set_time_limit(120s)
  change = each(Change.all)
  asked_for = any_half_hour()
  minutes = change.minutes()
  var rng = random.new(change.reaches(asked_for).seconds())
  for gap_minutes in [1, 45, 60, 150, 1440] {
    policy = Policy { daily_limit: 50, gap_minutes, paced: rng.chance(0.5) }
    preferences = Preferences { zone: zone_named(change.zone), digest_at: asked_for }
    var allowance = Allowance.new(), now = minutes[0]
    var decision = allowance.decide(policy, preferences, now, [:ordinary(message("trifle", 1))])
    while decision.folded.is_empty() and now <= minutes[minutes.size - 1] {
      next_check = decision.next_check else panic("the trifle is still waiting")
      now = min(next_check, now + rng.between(1, 5400) * 1s)
      offered = message("{now}", 100, expires: now + 2h)
      decision = allowance.decide(policy, preferences, now, [:ordinary(offered)])
    }

    expect now == change.reaches(asked_for)
  }
}

// The gap begins before the person asks for a digest, which would otherwise have right of way.
test "a gap only puts a digest off, until midnight or a real hour after the gap ends" {
  set_time_limit(120s)
  change = each(Change.all)
  asked_for = any_half_hour()
  due = change.reaches(asked_for)
  midnight = (change.minutes().last() else panic("a day has minutes")) + 1m
  var rng = random.new(due.seconds())
  for gap_minutes in [1, 45, 60, 150, 1440] {
    policy = Policy { daily_limit: 3, gap_minutes }
    var preferences = Preferences { zone: zone_named(change.zone) }, allowance = Allowance.new()
    var now = due - rng.below(gap_minutes * 60) * 1s
    gap_ends = now + gap_minutes * 1m
    _ = allowance.decide(policy, preferences, now, [:ordinary(message("first", 100))])
    preferences.digest_at = asked_for
    var decision = allowance.decide(policy, preferences, now, [:ordinary(message("trifle", 1))])

    for delay in [0s, 1h - 1us, 1h] {
      if gap_ends + delay >= midnight { break }
      var late = copy allowance
      expect late.decide(policy, preferences, gap_ends + delay).folded.is_empty() == (delay == 1h)
    }

    while decision.folded.is_empty() and now < midnight {
      now = decision.next_check else panic("the trifle is still waiting")
      decision = allowance.decide(policy, preferences, now)
    }

    expect min(now, midnight) == min(gap_ends, midnight)
  }
}
