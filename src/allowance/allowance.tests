// The daily limit, quiet hours, safety notices and what's dropped. Each other subject has a file in
// tests/.

import ./phones { delayed_by, digest_phone, eager_phone, sent_ids }
import ./samples { at, message, moment, quiet, zone_named }

test "the best messages get the slots, and the others name the last winner" {
  var phone = eager_phone(2)
  decision = phone.offer(at("09:00"), [message("a", 10), message("b", 30), message("c", 20)])
  expect sent_ids(decision) == ["b", "c"]
  expect delayed_by(decision, "a") == :outscored(Rival { id: "c", team: "feed" })
}

test "a tie goes to the sooner expiry, and then to the first to arrive" {
  var phone = eager_phone(3)
  offered = [message("b", 5), message("a", 5), message("c", 5, expires: at("10:00"))]
  expect sent_ids(phone.offer(at("09:00"), offered)) == ["c", "b", "a"]
}

test "a message over the limit waits for the person's own midnight" {
  var phone = eager_phone(1)
  phone.preferences.zone = zone_named("Asia/Tokyo")
  _ = phone.offer(at("09:00"), [message("a", 10)])
  over = phone.offer(at("14:59"), [message("b", 99)])
  expect delayed_by(over, "b") == :daily_limit(UsedUp { limit: 1 })
  expect sent_ids(phone.offer(at("15:00"))) == ["b"]
}

test "a person can lower their limit, but can't raise it" {
  (own_limit, expected) = each((0, 0), (1, 1), (3, 2))
  var phone = eager_phone(2)
  phone.preferences.daily_limit = own_limit
  offered = [message("a", 1), message("b", 1), message("c", 1)]
  expect phone.offer(at("09:00"), offered).sent.size == expected
}

test "a day of 25 hours has one allowance" {
  var phone = eager_phone(1)
  phone.preferences.zone = zone_named("Europe/Berlin")
  _ = phone.offer(moment("2027-10-31T00:00:00+02:00"), [message("a", 2), message("b", 1)])
  expect phone.offer(moment("2027-10-31T23:59:00+01:00")).sent == []
  expect sent_ids(phone.offer(moment("2027-11-01T00:00:00+01:00"))) == ["b"]
}

test "moving to a zone where it's already tomorrow doesn't refill the allowance" {
  var phone = eager_phone(1)
  _ = phone.offer(at("20:00"), [message("a", 2), message("b", 1)])
  phone.preferences.zone = zone_named("Asia/Tokyo")
  expect phone.offer(at("21:00")).sent == []
}

test "flying west doesn't refill the allowance" {
  var phone = eager_phone(1)
  phone.preferences.zone = zone_named("Europe/Berlin")
  _ = phone.offer(moment("2027-01-08T07:00:00+01:00"), [message("a", 2), message("b", 1)])
  phone.preferences.zone = zone_named("America/Los_Angeles")
  expect phone.offer(moment("2027-01-08T12:00:00-08:00")).sent == []
  expect sent_ids(phone.offer(moment("2027-01-09T00:00:00-08:00"))) == ["b"]
}

test "a clock that slips back past midnight finds that day's count as it was" {
  var phone = eager_phone(2)
  _ = phone.offer(at("23:58"), [message("a", 1)])
  _ = phone.offer(at("00:01") + 24h)
  expect sent_ids(phone.offer(at("23:57"), [message("b", 1), message("c", 1)])) == ["b"]
}

test "a clock that jumps far ahead and back doesn't refill the allowance" {
  var phone = digest_phone(2)
  _ = phone.offer(at("18:00"), [message("a", 1), message("b", 1)])
  _ = phone.offer(moment("2099-01-01T00:00:00Z"))
  expect delayed_by(phone.offer(at("18:05"), [message("c", 1)]), "c") == :clock_went_back
  expect sent_ids(phone.offer(at("09:00") + 24h)) == ["c"]
}

test "a message waits for quiet hours to end" {
  var phone = eager_phone(3)
  phone.preferences.quiet_hours = quiet("22:00", "07:00")
  expect delayed_by(phone.offer(at("07:00") - 1us, [message("a", 999)]), "a") == :quiet_hours
  expect sent_ids(phone.offer(at("07:00"))) == ["a"]
}

test "a safety notice goes out in quiet hours and over the limit, and leaves no trace" {
  var allowance = Allowance.new()
  preferences = Preferences { quiet_hours: quiet("22:00", "07:00") }
  notice = SafetyNotice { id: "new-login" }
  policy = Policy { daily_limit: each(0, 1) }
  decision = allowance.decide(policy, preferences, at(each("03:00", "12:00")), [:safety(notice)])
  expect decision.safety_notices == [notice]
  expect allowance == Allowance.new()
}

test "a safety notice goes out even if its id has been used" {
  var allowance = Allowance.new()
  notice = SafetyNotice { id: "a" }
  arrivals: List<Candidate> = [:ordinary(message("a", 99)), :safety(notice), :safety(notice)]
  decision = allowance.decide(Policy { daily_limit: 1 }, Preferences {}, at("09:00"), arrivals)
  expect decision.safety_notices == [notice, notice]
}

test "a message that's muted while it waits is dropped" {
  var phone = eager_phone(1)
  _ = phone.offer(at("09:00"), [message("a", 2), message("b", 1, team: "ads")])
  phone.preferences.muted_teams.add("ads")
  decision = phone.offer(at("09:00") + 24h)
  expect decision.sent == []
  expect decision.dropped.map(each => each.cause) == [:muted]
}

test "a message is dropped from the moment that it expires" {
  var phone = eager_phone(2)
  late = message("late", 9, expires: at("09:00"))
  decision = phone.offer(at("09:00"), [late, message("just", 1, expires: at("09:00") + 1us)])
  expect sent_ids(decision) == ["just"]
  expect decision.dropped == [Dropped { message: late, cause: :expired, beaten_by: none }]
}

test "a message that expires still names the rival that beat it" {
  var phone = eager_phone(1)
  phone.preferences.quiet_hours = quiet("22:00", "07:00")
  loser = message("b", 1, expires: at("23:00"))
  _ = phone.offer(at("09:00"), [message("a", 2), loser])
  _ = phone.offer(at("12:00"))
  _ = phone.offer(at("22:30"))
  beaten_by = Obstacle.outscored(Rival { id: "a", team: "feed" })
  expect phone.offer(at("23:00")).dropped
    == [Dropped { message: loser, cause: :expired, beaten_by }]
}

test "a message that's offered again isn't sent, folded or kept twice" {
  var phone = digest_phone(2)
  phone.policy.digest_size = 1
  offered = [message("sent", 3), message("folded", 2), message("waiting", 1)]
  expect phone.offer(at("18:00"), offered[..] + offered[..]).dropped.size == 3
  again = phone.offer(at("18:00") + 24h, offered)
  expect again.dropped.map(each => each.cause) == [:duplicate, :duplicate, :duplicate]
  expect sent_ids(again) == ["waiting"]
  expect again.folded == [] and again.delayed == []
}

test "the id of a dropped message can be used again" {
  var phone = eager_phone(1)
  offered = [message("a", 1, expires: at("08:00")), message("a", 1)]
  expect sent_ids(phone.offer(at("09:00"), offered)) == ["a"]
}

test "a decision can be passed on as JSON" {
  var phone = eager_phone(0)
  decision = phone.offer(at("09:00"), [message("a", 1, expires: at("10:00"))])
  expect json.encode(decision)
    == `{"safety_notices":[],"sent":[],"folded":[],"delayed":[{"message":`
      + `{"id":"a","team":"feed","topic":"a","value":1,"expires":"2027-01-08T10:00:00.000Z"},`
      + `"beaten_by":{"kind":"daily_limit","limit":0}}],"dropped":[],`
      + `"next_check":"2027-01-08T10:00:00.000Z"}`
}

test "a rival is written in JSON by its id, and then its team" {
  expect json.encode(Obstacle.outscored(message("a", 1).key()))
    == `{"kind":"outscored","id":"a","team":"feed"}`
}
