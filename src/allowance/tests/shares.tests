// How the teams' shares settle close calls.

import ../allowance { Message, Policy, Rival }
import ../phones { Phone, delayed_by, eager_phone, phone_that_owes_groups, sent_ids }
import ../samples { at, message }

test "an underserved team wins a close call" {
  var phone = phone_that_owes_groups()
  decision =
    phone.offer(at("09:00"), [message("a", 100), message("b", each(90, 100), team: "groups")])
  expect sent_ids(decision) == ["b"]
  expect delayed_by(decision, "a") == :underserved_team(Rival { id: "b", team: "groups" })
}

test "an underserved team wins a close call between messages that wait for the bar" {
  var phone = phone_that_owes_groups()
  phone.policy = Policy { ..phone.policy, highest_bar: 90, lowest_bar: 20 }
  early = phone.offer(at("09:00"), [message("a", 60), message("b", 59, team: "groups")])
  expect early.next_check == at("09:56")
  decision = phone.offer(at("09:56"))
  expect sent_ids(decision) == ["b"]
  expect delayed_by(decision, "a") == :underserved_team(Rival { id: "b", team: "groups" })
}

test "a slot counts toward a share before the next one is given away" {
  var phone = eager_phone(2)
  phone.policy.shares = Map.of_pairs([("feed", 1), ("groups", 1)])
  offered = [message("a", 100), message("b", 99), message("c", 95, team: "groups")]
  expect sent_ids(phone.offer(at("09:00"), offered)) == ["a", "c"]
}

test "a share doesn't make up for a clearly worse message" {
  var phone = phone_that_owes_groups()
  offered = [message("a", 100), message("b", 89, team: "groups")]
  expect sent_ids(phone.offer(at("09:00"), offered)) == ["a"]
}

test "a share doesn't lift a message over the lowest bar" {
  var phone = phone_that_owes_groups()
  phone.policy = Policy { ..phone.policy, highest_bar: 100, lowest_bar: 100 }
  offered = [message("a", 100), message("b", 99, team: "groups")]
  expect sent_ids(phone.offer(at("09:00"), offered)) == ["a"]
}

test "a team with no share has no edge, but can win on its score" {
  var phone = phone_that_owes_groups()
  (value, winner) = each((99, "a"), (101, "b"))
  offered = [message("a", 100), message("b", value, team: "unlisted")]
  expect sent_ids(phone.offer(at("09:00"), offered)) == [winner]
}

test "what a team is owed lapses after seven days" {
  var phone = phone_that_owes_groups()
  (clock_time, winner) = each(("08:59", "b"), ("09:00", "a"))
  offered = [message("a", 100), message("b", 95, team: "groups")]
  expect sent_ids(phone.offer(at(clock_time) + 6 * 24h, offered)) == [winner]
}

test "over a week of close calls, each team gets its share" {
  unit = each(1, Int.max_value() / 4)
  var phone = eager_phone(2), teams = List<Text>()
  phone.policy.shares = Map.of_pairs([("feed", unit), ("groups", 2 * unit), ("events", 4 * unit)])
  for day in 0..7 {
    now = at("09:00") + day * 24h
    var offered = List<Message>()
    for (team, value) in [("feed", 100), ("groups", 97), ("events", 94)] {
      for n in 0..2 {
        offered.push(message("{team}-{day}-{n}", value, team, expires: now + 1h))
      }
    }

    for sent in phone.offer(now, offered).sent { teams.push(sent.team) }
  }

  expect ["feed", "groups", "events"].map(team => teams.count(each => each == team)) == [2, 4, 8]
}

test "parts of a share are compared exactly, however large the shares are" {
  huge = Int.max_value() - 1
  (groups_share, winner) = each((huge, "c"), (huge + 1, "d"))
  var phone = eager_phone(6)
  phone.policy.shares = Map.of_pairs([("feed", huge), ("groups", groups_share)])
  others = ["x", "y", "z"].map(id => message(id, 1, team: "unlisted"))
  _ = phone.offer(at("09:00"), others + [message("a", 1), message("b", 1, team: "groups")])
  offered = [message("c", 100), message("d", 95, team: "groups")]
  expect sent_ids(phone.offer(at("10:00"), offered)) == [winner]
}

test "close calls follow the shares, however long the messages wait for the bar" {
  best = each(30..=100)
  var phone = Phone { policy: Policy { daily_limit: 1 } }, teams = List<Text>()
  phone.policy.shares = Map.of_pairs([("feed", 1), ("groups", 2)])
  for day in 0..6 {
    midnight = at("00:00") + day * 24h
    var decision = phone.offer(midnight, [
      message("feed-{day}", best, "feed", expires: midnight + 24h),
      message("groups-{day}", best - 2, "groups", expires: midnight + 24h),
    ])
    if decision.sent.is_empty() and decision.next_check is some(next) {
      decision = phone.offer(next)
    }

    for sent in decision.sent { teams.push(sent.team) }
  }

  expect ["feed", "groups"].map(team => teams.count(each => each == team)) == [2, 4]
}
