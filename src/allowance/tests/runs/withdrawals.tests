// Keeps a person's own diary while teams withdraw and correct as much as they like. It knows
// nothing of how the library takes a message back.

import random
import ../../allowance { Allowance, Candidate, Message, Policy, Preferences, Withdrawal }
import ../../samples { at, clock, message, reloaded }

const teams: List<Text> = ["feed", "groups"]

fn random_name(edit rng: random.Rng) -> Withdrawal {
  Withdrawal { team: teams[rng.below(teams.size)], id: "m{rng.below(4)}" }
}

test "withdrawing never gets a team an extra buzz, and takes back just what it names" {
  set_time_limit(120s)
  var rng = random.new(each(0..60)), allowance = Allowance.new(), now = at("00:00")
  policy = Policy { daily_limit: rng.between(1, 5), paced: rng.chance(0.5), digest_size: 2 }
  preferences = Preferences { digest_at: clock("18:00"), gap_minutes: rng.below(3) * 45 }
  var buzzes = List<Moment>(), digest_days = Set<Int>()
  var standing = List<Message>()  // What's been accepted, and not withdrawn since.

  // This is under a week, and nothing expires, so only a withdrawal frees an id.
  for turn in 0..200 {
    now += rng.below(4) * 15m
    if rng.chance(0.1) { allowance = reloaded(allowance) }

    withdrawn = List.filled_by(rng.below(3), _ => random_name(edit rng))
    standing.retain(each => not withdrawn.has(Withdrawal { team: each.team, id: each.id }))

    // Its topic tells it from an earlier message with its id.
    name = random_name(edit rng)
    offered = message(name.id, rng.below(101), name.team, topic: "turn {turn}")
    is_repeat = standing.any(each => each.team == name.team and each.id == name.id)
    if not is_repeat { standing.push(offered) }

    decision = allowance.decide(policy, preferences, now, [Candidate.ordinary(offered)], withdrawn)
    expect decision.sent.all(each => standing.has(each))
    expect (decision.folded + decision.delayed).all(each => standing.has(each.message))
    expect decision.dropped.all(each => not standing.has(each.message))

    day = now.seconds() / 86_400
    for _ in 0..decision.sent.size + min(decision.folded.size, 1) {
      if buzzes.last() is some(last) { expect now - last >= preferences.gap_minutes * 1m }
      buzzes.push(now)
    }

    expect buzzes.count(each => each.seconds() / 86_400 == day) <= policy.daily_limit
    if not decision.folded.is_empty() {
      expect not digest_days.has(day)
      digest_days.add(day)
    }
  }

  expect buzzes.size > 1
}
