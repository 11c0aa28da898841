// The gap between two notifications. What it does to a digest is in digests.tests.

import ../allowance { Obstacle, Policy, Shortfall }
import ../phones { delayed_by, digest_phone, gap_after, sent_ids, spaced_phone }
import ../samples { at, message, moment, quiet }

test "exactly the gap is enough, and the next check is at that very moment" {
  var phone = spaced_phone()
  first = phone.offer(at("13:00") + 1us, [message("b", 2), message("c", 1)])
  expect sent_ids(first) == ["b"] and first.next_check == at("14:00") + 1us
  phone.restart()
  expect phone.offer(at("14:00")).sent == []
  expect sent_ids(phone.offer(at("14:00") + 1us)) == ["c"]
}

test "a change of the gap applies to what's already been sent" {
  var phone = spaced_phone()
  phone.policy.gap_minutes = 90
  expect phone.offer(at("13:00"), [message("b", 1)]).next_check == at("13:30")
  phone.policy.gap_minutes = 0
  expect sent_ids(phone.offer(at("13:01"))) == ["b"]
}

test "a clock that's gone back is blocked only within the gap, on either side" {
  var early = spaced_phone(), near = spaced_phone()
  expect sent_ids(early.offer(at("11:00"), [message("b", 1)])) == ["b"]
  blocked = near.offer(at("11:00") + 1us, [message("b", 1)])
  expect delayed_by(blocked, "b") == gap_after("a") and blocked.next_check == at("13:00")
}

test "of two notifications that block a message, it names the one with the later time" {
  var phone = spaced_phone()
  _ = phone.offer(at("10:30"), [message("b", 1)])
  expect delayed_by(phone.offer(at("11:15"), [message("c", 1)]), "c") == gap_after("a")
}

test "of notifications that went out together, a new gap names the last" {
  var phone = digest_phone(5)
  phone.policy = Policy { daily_limit: 5, highest_bar: 2, lowest_bar: 2 }
  (value, named) = each((2, gap_after("b")), (1, Obstacle.gap_after_digest))
  _ = phone.offer(at("18:00"), [message("a", 3), message("b", value)])
  phone.preferences.gap_minutes = 60
  expect delayed_by(phone.offer(at("18:30"), [message("c", 9)]), "c") == named
}

test "a gap is more telling than quiet hours, and less than the bar" {
  var phone = spaced_phone()
  phone.policy = Policy { daily_limit: 5, highest_bar: 5, lowest_bar: 5 }
  phone.preferences.quiet_hours = quiet("13:10", "13:20")
  _ = phone.offer(at("13:00"), [message("trifle", 1)])
  _ = phone.offer(at("13:05"), [message("b", 9)])
  expect delayed_by(phone.offer(at("13:15"), [message("c", 9)]), "c") == :quiet_hours
  decision = phone.offer(at("13:20"))
  expect delayed_by(decision, "c") == gap_after("b")
  expect delayed_by(decision, "trifle") == :below_bar(Shortfall { score: 1, bar: 5 })
}

test "a clock that jumps far ahead and back doesn't cut short a gap that runs past midnight" {
  var phone = spaced_phone()
  _ = phone.offer(at("23:50"), [message("b", 1)])
  _ = phone.offer(moment("2099-01-01T00:00:00Z"))
  decision = phone.offer(at("00:05") + 24h, [message("c", 1)])
  expect delayed_by(decision, "c") == :clock_went_back and decision.next_check == at("00:50") + 24h
  expect sent_ids(phone.offer(at("00:50") + 24h)) == ["c"]
}
