// Keeps a person's own diary of when their phone buzzed, which knows nothing of how the library
// finds a gap.

import random
import ../../allowance { Allowance, Candidate, ClockTime, GapMinutes, Policy, Preferences }
import ../../samples { message, moment, reloaded, zone_named }

const zones: List<Text> = ["Europe/Berlin", "Pacific/Pago_Pago", "Pacific/Kiritimati"]
const gaps: List<GapMinutes> = [0, 1, 30, 60, 300, 1440]

test "no two notifications in a diary are closer than the gap, whatever the clock does" {
  set_time_limit(120s)
  var rng = random.new(each(0..60)), allowance = Allowance.new(), diary = List<Moment>()
  var policy = Policy { daily_limit: 8, paced: rng.chance(0.5) }, preferences = Preferences {}
  var now = moment("2027-10-30T20:00:00Z")
  for turn in 0..150 {
    now += [0s, 1us, 1m - 1us, 29m, 30m, 1h, 5h, -45m][rng.below(8)]
    match rng.below(30) {
      0 => policy.gap_minutes = gaps[rng.below(gaps.size)]
      1 | 2 => preferences.gap_minutes = gaps[rng.below(gaps.size)]
      3 => preferences.zone = zone_named(zones[rng.below(zones.size)])
      4 => preferences.digest_at = ClockTime { hour: rng.below(24) }
      5 => allowance = reloaded(allowance)
      6 => {
        // A call with a clock that's a month ahead makes the library forget the week.
        ahead = allowance.decide(policy, preferences, now + 30 * 24h)
        expect ahead.sent == [] and ahead.folded == []
      }
      else => {}
    }

    offered = [100, rng.below(100)].map(value => {
      Candidate.ordinary(message("m{turn}-{value}", value, expires: now + 6h))
    })

    decision = allowance.decide(policy, preferences, now, offered)
    for _ in 0..decision.sent.size + min(decision.folded.size, 1) {
      for earlier in diary {
        expect (now - earlier).abs() >= policy.gap_minutes * 1m
        expect (now - earlier).abs() >= preferences.gap_minutes * 1m
      }

      diary.push(now)
    }
  }

  expect diary.size > 1
}
