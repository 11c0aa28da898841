// Going on from a saved allowance, including those that older releases wrote.

import json
import ../allowance { Allowance }
import ../phones { Phone, delayed_by, digest_phone, eager_phone, folded_ids, sent_ids }
import ../samples { at, message, quiet, reloaded, withdrawal }

test "a saved allowance keeps the day's count and the waiting messages" {
  var phone = digest_phone(2)
  phone.policy.digest_size = 1
  _ = phone.offer(at("18:00") + 1us, [message("a", 3), message("b", 2), message("c", 1)])
  restored = reloaded(phone.allowance)
  expect restored == phone.allowance
  phone.allowance = restored
  expect phone.offer(at("20:00")).sent == []
  expect sent_ids(phone.offer(at("09:00") + 24h)) == ["c"]
}

test "an allowance that was saved without dates still keeps the day's count" {
  saved = `{"past":{"interruptions":[{"at":"2027-01-08T09:00:00.000Z","content":{"single":`
    + `{"id":"a","team":"feed","topic":"a","value":1,"expires":"2027-01-09T00:00:00.000Z"}}}]},`
    + `"waiting":[]}`
  var phone = Phone { ..eager_phone(1), allowance: json.decode_saved<Allowance>(saved) }
  expect phone.offer(at("23:59"), [message("b", 1)]).sent == []
  expect sent_ids(phone.offer(at("00:00") + 24h)) == ["b"]
}

test "a message that was saved without the time of its offer is in time for a late digest" {
  saved = `{"past":{"interruptions":[]},"waiting":[{"message":`
    + `{"id":"a","team":"feed","topic":"a","value":1,"expires":"2027-01-09T00:00:00.000Z"},`
    + `"beaten_by":{"kind":"digest_slot"}}]}`
  var phone = Phone { ..digest_phone(1), allowance: json.decode_saved<Allowance>(saved) }
  phone.preferences.quiet_hours = quiet("18:05", "18:15")
  expect phone.offer(at("18:10")).folded == []
  phone.restart()
  expect folded_ids(phone.offer(at("18:15"))) == ["a"]
}

test "a notification in an old save starts a gap" {
  saved = `{"past":{"interruptions":[{"at":"2027-01-08T23:50:00.000Z","content":{"digest":[`
    + `{"id":"a","team":"feed","topic":"a","value":1,"expires":"2027-01-09T00:00:00.000Z"}]}}]},`
    + `"waiting":[]}`
  var phone = Phone { ..eager_phone(1), allowance: json.decode_saved<Allowance>(saved) }
  phone.policy.gap_minutes = 60
  decision = phone.offer(at("00:00") + 24h, [message("b", 1)])
  expect delayed_by(decision, "b") == :gap_after_digest and decision.next_check == at("00:50") + 24h
}

test "a message that an older save remembers as withdrawn counts toward the shares" {
  saved = `{"past":{"interruptions":[{"at":"2027-01-07T09:00:00.000Z","date":"2027-01-07",`
    + `"content":{"withdrawn":{"id":"a","team":"feed"}}}]},"waiting":[]}`
  var phone = Phone { ..eager_phone(1), allowance: json.decode_saved<Allowance>(saved) }
  phone.policy.shares = Map.of_pairs([("feed", 1), ("groups", 1)])
  offered = [message("a", 100), message("b", 95, team: "groups")]
  expect sent_ids(phone.offer(at("09:00"), offered)) == ["b"]
}

test "a message can be withdrawn from an old save, wherever it is" {
  [a, b, c, d] = ["a", "b", "c", "d"].map(id => {
    `{"id":"` + id + `","team":"feed","topic":"t","value":1,"expires":"2027-01-09T00:00:00.000Z"}`
  }) else panic("there are four")

  saved = `{"past":{"interruptions":[{"at":"2027-01-08T08:00:00.000Z","content":{"single":`
    + a
    + `}},{"at":"2027-01-08T09:00:00.000Z","content":{"digest":[`
    + b
    + ","
    + c
    + `]}}]},`
    + `"waiting":[{"message":`
    + d
    + `,"beaten_by":{"kind":"digest_slot"}}]}`
  var phone = Phone { ..eager_phone(4), allowance: json.decode_saved<Allowance>(saved) }
  offered = ["a", "b", "c", "d"].map(id => message(id, 5))
  decision = phone.offer(at("10:00"), offered, ["a", "b", "d"].map(id => withdrawal(id)))
  expect decision.dropped.map(each => "{each.message.id} {each.cause.name}")
    == ["d withdrawn", "c duplicate"]
  expect sent_ids(decision) == ["a", "b"]
  expect decision.delayed.map(each => each.message) == [message("d", 5)]
}
