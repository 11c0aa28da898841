// When a decision asks for the next call.

import ../allowance { Policy, Preferences, Shortfall }
import ../phones { Phone, choosy_phone, delayed_by, digest_phone, eager_phone, sent_ids }
import ../samples { at, clock, message, moment, quiet, zone_named }

test "the next check is when the bar falls to the best waiting message" {
  var phone = choosy_phone(1)
  expect phone.offer(at("07:00") + 17s, [message("a", 49), message("b", 20)]).next_check
    == at("16:00")
  expect phone.offer(at("16:00")).next_check == at("00:00") + 24h
}

test "the next check for a repeat is when the bar falls to its discounted score" {
  var phone = choosy_phone(2)
  offered = [message("a", 99, topic: "likes"), message("b", 82, topic: "likes")]
  expect phone.offer(at("06:00"), offered).next_check == at("16:00")
}

test "the next check can be in the last minute of the day" {
  var phone = digest_phone(1)
  phone.preferences.digest_at = clock("23:59")
  expect phone.offer(at("09:00"), [message("a", 1)]).next_check == at("23:59")
}

test "the next check is at the digest or the first expiry, or never if nothing waits" {
  var phone = digest_phone(1)
  offered = [message("a", 1), message("b", 1, expires: at("12:00"))]
  expect phone.offer(at("09:00"), offered).next_check == at("12:00")
  expect phone.offer(at("12:00")).next_check == at("18:00")
  expect phone.offer(at("18:00")).next_check is none
}

test "a message that could never go out is left until it expires" {
  var phone = choosy_phone(1)
  expires = moment("9999-01-01T00:00:00Z")
  expect phone.offer(at("09:00"), [message("a", 9, expires: expires)]).next_check == expires
}

test "a trifle that came with no slot free gets just one call, to name the bar" {
  var phone = Phone { policy: Policy { daily_limit: 1 } }
  expires = moment("9999-01-01T00:00:00Z")
  _ = phone.offer(at("09:00"), [message("a", 100)])
  expect phone.offer(at("20:00"), [message("b", 9, expires: expires)]).next_check
    == at("00:00") + 24h
  decision = phone.offer(at("00:00") + 24h)
  expect delayed_by(decision, "b") == :below_bar(Shortfall { score: 9, bar: 89 })
  expect decision.next_check == expires
}

test "inside a gap, midnight is only worth a call for a message that could go out tomorrow" {
  (value, expected) = each((100, "00:00"), (9, "00:30"))
  var phone = Phone { policy: Policy { daily_limit: 3, gap_minutes: 60 } }
  _ = phone.offer(at("23:30"), [message("a", 100)])
  expect phone.offer(at("23:40"), [message("b", value)]).next_check == at(expected) + 24h
}

test "with a limit of 0, no midnight is worth a call" {
  var phone = eager_phone(0)
  expires = moment("9999-01-01T00:00:00Z")
  expect phone.offer(at("09:00"), [message("a", 9, expires: expires)]).next_check == expires
}

test "a message that came at night is judged in the morning, so that it names what really beat it" {
  var phone = choosy_phone(1)
  offered = [message("a", 9, expires: at("12:00"))]
  expect phone.offer(at("23:00") - 24h, offered).next_check == at("00:00")
  expect phone.offer(at("00:00")).next_check == at("06:00")
  expect phone.offer(at("06:00")).next_check == at("12:00")
  expect phone.offer(at("12:00")).dropped[0].beaten_by
    == :below_bar(Shortfall { score: 9, bar: 109 })
}

test "quiet hours that end in a skipped hour end when the clocks change" {
  var phone = eager_phone(1)
  phone.preferences = Preferences {
    zone: zone_named("Europe/Berlin"),
    quiet_hours: quiet("22:00", "02:30"),
  }

  change = moment("2027-03-28T03:00:00+02:00")
  expect phone.offer(moment("2027-03-28T01:00:00+01:00"), [message("a", 1)]).next_check == change
  expect sent_ids(phone.offer(change)) == ["a"]
}
