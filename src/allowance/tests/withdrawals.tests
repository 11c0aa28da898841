// Taking a message back, and correcting it.

import ../allowance { Dropped, UsedUp }
import ../phones {
  choosy_phone, delayed_by, digest_phone, eager_phone, gap_after, phone_that_owes_groups, sent_ids,
  spaced_phone,
}
import ../samples { at, message, withdrawal }

test "a withdrawn message is dropped in its turn, even if it's muted and expired too" {
  var phone = digest_phone(1)
  offered = ["a", "b", "c"].map(id => message(id, 1, expires: at("18:00")))
  _ = phone.offer(at("09:00"), offered)
  phone.preferences.muted_topics = Set.of(["b", "c"])
  expect phone.offer(at("18:00"), withdrawn: [withdrawal("b")]).dropped == [
    Dropped { message: offered[0], cause: :expired, beaten_by: :digest_slot },
    Dropped { message: offered[1], cause: :withdrawn, beaten_by: :digest_slot },
    Dropped { message: offered[2], cause: :muted, beaten_by: :digest_slot },
  ]
}

test "a withdrawal takes back a waiting message only if both its team and its id match" {
  var phone = digest_phone(1)
  others = [message("b/c", 3, team: "a"), message("c", 2), message("C", 1, team: "a/b")]
  _ = phone.offer(at("09:00"), others + [message("c", 9, team: "a/b")])
  decision = phone.offer(at("18:00"), withdrawn: [withdrawal("c", team: "a/b")])
  expect decision.folded.map(each => each.message) == others
}

test "a correction inherits neither the reason nor the place of the message that it replaces" {
  var phone = eager_phone(1)
  _ = phone.offer(at("09:00"), [message("a", 2), message("b", 1), message("c", 1)])
  decision = phone.offer(at("10:00"), [message("b", 1)], withdrawn: [withdrawal("b")])
  expect delayed_by(decision, "b") == :daily_limit(UsedUp { limit: 1 })
  expect sent_ids(phone.offer(at("00:00") + 24h)) == ["c"]
}

test "a withdrawal that matches nothing leaves no trace" {
  var phone = eager_phone(1)
  _ = phone.offer(at("09:00"), [message("a", 2), message("b", 1)])
  var untouched = copy phone
  unmatched = [withdrawal("c"), withdrawal("a", team: "groups"), withdrawal("b", team: "groups")]
  expect phone.offer(at("10:00"), withdrawn: unmatched) == untouched.offer(at("10:00"))
  expect phone.allowance == untouched.allowance
}

test "a message that's withdrawn after it went out frees its id and its topic, across a restart" {
  var phone = choosy_phone(3)
  sent = message("a", 60, topic: "meetup")
  _ = phone.offer(at("06:00"), [sent])
  expect phone.offer(at("06:05"), withdrawn: [withdrawal("a")]).dropped == []
  phone.restart()
  expect phone.offer(at("06:10"), [sent]).sent == [sent]
}

test "a withdrawn message still uses its team's share, and adds to the others'" {
  var phone = phone_that_owes_groups()
  offered = [message("a", 100), message("b", 95, team: "groups")]
  expect sent_ids(phone.offer(at("09:00"), offered, [withdrawal("yesterday")])) == ["b"]
}

test "a withdrawn message doesn't give back its slot" {
  var phone = eager_phone(1)
  _ = phone.offer(at("09:00"), [message("a", 1)])
  decision = phone.offer(at("09:10"), [message("a", 2)], [withdrawal("a")])
  expect delayed_by(decision, "a") == :daily_limit(UsedUp { limit: 1 })
}

test "a withdrawn message doesn't lower the bar" {
  var phone = choosy_phone(3)
  phone.policy.paced = each(false, true)
  _ = phone.offer(at("06:00"), [message("a", 110)])
  var untouched = copy phone
  expect phone.offer(at("16:00"), [message("b", 1)], [withdrawal("a")])
    == untouched.offer(at("16:00"), [message("b", 1)])
}

test "a correction waits for the gap after the message that it replaces" {
  var phone = spaced_phone()
  decision = phone.offer(at("12:10"), [message("a", 2)], [withdrawal("a")])
  expect delayed_by(decision, "a") == gap_after("a") and decision.next_check == at("13:00")
  phone.restart()
  expect phone.offer(at("13:00") - 1us).sent == []
  expect phone.offer(at("13:00")).sent == [message("a", 2)]
}

test "a digest that's withdrawn in full keeps its slot and its gap, and isn't sent again" {
  var phone = digest_phone(2)
  phone.preferences.gap_minutes = 10
  phone.policy.digest_size = 1
  _ = phone.offer(at("18:00"), [message("a", 2), message("b", 1)])
  corrected = phone.offer(at("18:05"), [message("a", 3)], [withdrawal("a")])
  expect delayed_by(corrected, "a") == :gap_after_digest
  phone.restart()
  decision = phone.offer(at("18:10"))
  expect sent_ids(decision) == ["a"] and decision.folded == []
  expect phone.offer(at("18:30")).sent == []
}
