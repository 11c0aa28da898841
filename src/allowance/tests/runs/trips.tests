// Keeps a traveler's own diary of their notifications, which knows nothing of how the library
// counts a day.

import random
import ../../allowance { Allowance, Policy, Preferences }
import ../../samples { at, clock, message, reloaded, zone_named }

const zones: List<Text> = [
  "Pacific/Pago_Pago",
  "America/Los_Angeles",
  "Europe/London",
  "Europe/Berlin",
  "Asia/Kathmandu",
  "Pacific/Kiritimati",
]

test "no date in a traveler's diary has more than the limit, or two digests" (seed: u32) {
  set_time_limit(120s)
  var rng = random.new(seed), allowance = Allowance.new(), now = at("00:00")
  var preferences = Preferences { digest_at: clock("18:00") }
  var notifications = Map<Text, Int>(), digests = Set<Text>()
  policy = Policy { daily_limit: rng.between(1, 4) }
  for turn in 0..60 {
    now += rng.below(5) * 1h
    if rng.chance(0.3) { preferences.zone = zone_named(zones[rng.below(zones.size)]) }
    if rng.chance(0.1) { allowance = reloaded(allowance) }

    // A call with a clock that's a month ahead makes the library forget the week.
    if rng.chance(0.05) { _ = allowance.decide(policy, preferences, now + 30 * 24h) }

    offered = message("m{turn}", 100, expires: now + 24h)
    decision = allowance.decide(policy, preferences, now, [:ordinary(offered)])
    date = copy preferences.zone.format(now).cut(' ').0
    notifications.get_or_insert(date, 0) += decision.sent.size + min(decision.folded.size, 1)
    expect notifications[date] <= policy.daily_limit
    if not decision.folded.is_empty() {
      expect not digests.has(date)
      digests.add(date)
    }
  }
}
