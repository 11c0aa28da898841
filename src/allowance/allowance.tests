import ./phones {
  Phone, choosy_phone, delayed_by, digest_phone, eager_phone, folded_ids, gap_after,
  phone_that_owes_groups, sent_ids, spaced_phone,
}
import ./samples { at, clock, message, moment, quiet, reloaded, withdrawal, zone_named }

test "the best messages get the slots, and the others name the last winner" {
  var phone = eager_phone(2)
  decision = phone.offer(at("09:00"), [message("a", 10), message("b", 30), message("c", 20)])
  expect sent_ids(decision) == ["b", "c"]
  expect delayed_by(decision, "a") == :outscored(Rival { id: "c", team: "feed" })
}

test "a tie goes to the sooner expiry, and then to the first to arrive" {
  var phone = eager_phone(3)
  offered = [message("b", 5), message("a", 5), message("c", 5, expires: at("10:00"))]
  expect sent_ids(phone.offer(at("09:00"), offered)) == ["c", "b", "a"]
}

test "a message over the limit waits for the person's own midnight" {
  var phone = eager_phone(1)
  phone.preferences.zone = zone_named("Asia/Tokyo")
  _ = phone.offer(at("09:00"), [message("a", 10)])
  over = phone.offer(at("14:59"), [message("b", 99)])
  expect delayed_by(over, "b") == :daily_limit(UsedUp { limit: 1 })
  expect sent_ids(phone.offer(at("15:00"))) == ["b"]
}

test "a person can lower their limit, but can't raise it" {
  (own_limit, expected) = each((0, 0), (1, 1), (3, 2))
  var phone = eager_phone(2)
  phone.preferences.daily_limit = own_limit
  offered = [message("a", 1), message("b", 1), message("c", 1)]
  expect phone.offer(at("09:00"), offered).sent.size == expected
}

test "a day of 25 hours has one allowance" {
  var phone = eager_phone(1)
  phone.preferences.zone = zone_named("Europe/Berlin")
  _ = phone.offer(moment("2027-10-31T00:00:00+02:00"), [message("a", 2), message("b", 1)])
  expect phone.offer(moment("2027-10-31T23:59:00+01:00")).sent == []
  expect sent_ids(phone.offer(moment("2027-11-01T00:00:00+01:00"))) == ["b"]
}

test "moving to a zone where it's already tomorrow doesn't refill the allowance" {
  var phone = eager_phone(1)
  _ = phone.offer(at("20:00"), [message("a", 2), message("b", 1)])
  phone.preferences.zone = zone_named("Asia/Tokyo")
  expect phone.offer(at("21:00")).sent == []
}

test "flying west doesn't refill the allowance" {
  var phone = eager_phone(1)
  phone.preferences.zone = zone_named("Europe/Berlin")
  _ = phone.offer(moment("2027-01-08T07:00:00+01:00"), [message("a", 2), message("b", 1)])
  phone.preferences.zone = zone_named("America/Los_Angeles")
  expect phone.offer(moment("2027-01-08T12:00:00-08:00")).sent == []
  expect sent_ids(phone.offer(moment("2027-01-09T00:00:00-08:00"))) == ["b"]
}

test "a message waits for quiet hours to end" {
  var phone = eager_phone(3)
  phone.preferences.quiet_hours = quiet("22:00", "07:00")
  expect delayed_by(phone.offer(at("07:00") - 1us, [message("a", 999)]), "a") == :quiet_hours
  expect sent_ids(phone.offer(at("07:00"))) == ["a"]
}

test "a safety notice goes out in quiet hours and over the limit, and leaves no trace" {
  var allowance = Allowance.new()
  preferences = Preferences { quiet_hours: quiet("22:00", "07:00") }
  notice = SafetyNotice { id: "new-login" }
  policy = Policy { daily_limit: each(0, 1) }
  decision = allowance.decide(policy, preferences, at(each("03:00", "12:00")), [:safety(notice)])
  expect decision.safety_notices == [notice]
  expect allowance == Allowance.new()
}

test "a message that's muted while it waits is dropped" {
  var phone = eager_phone(1)
  _ = phone.offer(at("09:00"), [message("a", 2), message("b", 1, team: "ads")])
  phone.preferences.muted_teams.add("ads")
  decision = phone.offer(at("09:00") + 24h)
  expect decision.sent == []
  expect decision.dropped.map(each => each.cause) == [:muted]
}

test "a message is dropped from the moment that it expires" {
  var phone = eager_phone(2)
  late = message("late", 9, expires: at("09:00"))
  decision = phone.offer(at("09:00"), [late, message("just", 1, expires: at("09:00") + 1us)])
  expect sent_ids(decision) == ["just"]
  expect decision.dropped == [Dropped { message: late, cause: :expired, beaten_by: none }]
}

test "a message that expires still names the rival that beat it" {
  var phone = eager_phone(1)
  phone.preferences.quiet_hours = quiet("22:00", "07:00")
  loser = message("b", 1, expires: at("23:00"))
  _ = phone.offer(at("09:00"), [message("a", 2), loser])
  _ = phone.offer(at("12:00"))
  _ = phone.offer(at("22:30"))
  beaten_by = Obstacle.outscored(Rival { id: "a", team: "feed" })
  expect phone.offer(at("23:00")).dropped
    == [Dropped { message: loser, cause: :expired, beaten_by }]
}

test "a middling message goes out once the bar has fallen to it" {
  var phone = choosy_phone(1)
  early = phone.offer(at("06:00"), [message("a", 49)])
  expect delayed_by(early, "a") == :below_bar(Shortfall { score: 49, bar: 109 })
  expect phone.offer(at("15:59")).sent == []
  expect sent_ids(phone.offer(at("16:00"))) == ["a"]
}

test "the last slot is held for a better message that comes later" {
  var phone = choosy_phone(2)
  expect sent_ids(phone.offer(at("06:00"), [message("a", 62), message("b", 61)])) == ["a"]
  expect sent_ids(phone.offer(at("12:00"), [message("better", 95)])) == ["better"]
}

test "a message that missed the bar still says so once the slots have gone" {
  var phone = choosy_phone(1)
  _ = phone.offer(at("06:00"), [message("a", 9)])
  decision = phone.offer(at("12:00"), [message("better", 95)])
  expect delayed_by(decision, "a") == :below_bar(Shortfall { score: 9, bar: 109 })
}

test "the bar ends the day at its lowest, and no lower" {
  var phone = choosy_phone(2)
  expect sent_ids(phone.offer(at("22:39"), [message("a", 10), message("b", 9)])) == ["a"]
}

test "a fresh topic overtakes a repeat that's worth more" {
  var phone = eager_phone(2)
  offered = [message("a", 90, topic: "likes"), message("b", 80, topic: "likes"), message("c", 50)]
  expect sent_ids(phone.offer(at("09:00"), offered)) == ["a", "c"]
}

test "a repeat that falls below the bar names the message that it followed" {
  var phone = choosy_phone(3)
  _ = phone.offer(at("06:00"), [message("a", 90, team: "photos", topic: "likes")])
  decision =
    phone.offer(at("06:05"), [message("b", 80, topic: "likes"), message("c", 50, topic: "likes")])
  expect delayed_by(decision, "b") == :repeated_topic(Rival { id: "a", team: "photos" })
  expect delayed_by(decision, "c") == :below_bar(Shortfall { score: 30, bar: 59 })
}

test "a topic is fresh again the next day" {
  var phone = choosy_phone(2)
  _ = phone.offer(at("20:00"), [message("a", 90, topic: "likes")])
  expect sent_ids(phone.offer(at("06:00") + 24h, [message("b", 60, topic: "likes")])) == ["b"]
}

test "an underserved team wins a close call" {
  var phone = phone_that_owes_groups()
  decision =
    phone.offer(at("09:00"), [message("a", 100), message("b", each(90, 100), team: "groups")])
  expect sent_ids(decision) == ["b"]
  expect delayed_by(decision, "a") == :underserved_team(Rival { id: "b", team: "groups" })
}

test "an underserved team wins a close call between messages that wait for the bar" {
  var phone = phone_that_owes_groups()
  phone.policy = Policy { ..phone.policy, highest_bar: 90, lowest_bar: 20 }
  early = phone.offer(at("09:00"), [message("a", 60), message("b", 59, team: "groups")])
  expect early.next_check == at("09:56")
  decision = phone.offer(at("09:56"))
  expect sent_ids(decision) == ["b"]
  expect delayed_by(decision, "a") == :underserved_team(Rival { id: "b", team: "groups" })
}

test "a slot counts toward a share before the next one is given away" {
  var phone = eager_phone(2)
  phone.policy.shares = Map.of_pairs([("feed", 1), ("groups", 1)])
  offered = [message("a", 100), message("b", 99), message("c", 95, team: "groups")]
  expect sent_ids(phone.offer(at("09:00"), offered)) == ["a", "c"]
}

test "a share doesn't make up for a clearly worse message" {
  var phone = phone_that_owes_groups()
  offered = [message("a", 100), message("b", 89, team: "groups")]
  expect sent_ids(phone.offer(at("09:00"), offered)) == ["a"]
}

test "a share doesn't lift a message over the lowest bar" {
  var phone = phone_that_owes_groups()
  phone.policy = Policy { ..phone.policy, highest_bar: 100, lowest_bar: 100 }
  offered = [message("a", 100), message("b", 99, team: "groups")]
  expect sent_ids(phone.offer(at("09:00"), offered)) == ["a"]
}

test "a team with no share has no edge, but can win on its score" {
  var phone = phone_that_owes_groups()
  (value, winner) = each((99, "a"), (101, "b"))
  offered = [message("a", 100), message("b", value, team: "unlisted")]
  expect sent_ids(phone.offer(at("09:00"), offered)) == [winner]
}

test "what a team is owed lapses after seven days" {
  var phone = phone_that_owes_groups()
  (clock_time, winner) = each(("08:59", "b"), ("09:00", "a"))
  offered = [message("a", 100), message("b", 95, team: "groups")]
  expect sent_ids(phone.offer(at(clock_time) + 6 * 24h, offered)) == [winner]
}

test "over a week of close calls, each team gets its share" {
  unit = each(1, Int.max_value() / 4)
  var phone = eager_phone(2), teams = List<Text>()
  phone.policy.shares = Map.of_pairs([("feed", unit), ("groups", 2 * unit), ("events", 4 * unit)])
  for day in 0..7 {
    now = at("09:00") + day * 24h
    var offered = List<Message>()
    for (team, value) in [("feed", 100), ("groups", 97), ("events", 94)] {
      for n in 0..2 {
        offered.push(message("{team}-{day}-{n}", value, team, expires: now + 1h))
      }
    }

    for sent in phone.offer(now, offered).sent { teams.push(sent.team) }
  }

  expect ["feed", "groups", "events"].map(team => teams.count(each => each == team)) == [2, 4, 8]
}

test "parts of a share are compared exactly, however large the shares are" {
  huge = Int.max_value() - 1
  (groups_share, winner) = each((huge, "c"), (huge + 1, "d"))
  var phone = eager_phone(6)
  phone.policy.shares = Map.of_pairs([("feed", huge), ("groups", groups_share)])
  others = ["x", "y", "z"].map(id => message(id, 1, team: "unlisted"))
  _ = phone.offer(at("09:00"), others + [message("a", 1), message("b", 1, team: "groups")])
  offered = [message("c", 100), message("d", 95, team: "groups")]
  expect sent_ids(phone.offer(at("10:00"), offered)) == [winner]
}

test "close calls follow the shares, however long the messages wait for the bar" {
  best = each(30..=100)
  var phone = Phone { policy: Policy { daily_limit: 1 } }, teams = List<Text>()
  phone.policy.shares = Map.of_pairs([("feed", 1), ("groups", 2)])
  for day in 0..6 {
    midnight = at("00:00") + day * 24h
    var decision = phone.offer(midnight, [
      message("feed-{day}", best, "feed", expires: midnight + 24h),
      message("groups-{day}", best - 2, "groups", expires: midnight + 24h),
    ])
    if decision.sent.is_empty() and decision.next_check is some(next) {
      decision = phone.offer(next)
    }

    for sent in decision.sent { teams.push(sent.team) }
  }

  expect ["feed", "groups"].map(team => teams.count(each => each == team)) == [2, 4]
}

test "the runners-up are folded into a digest, which takes the last slot" {
  var phone = digest_phone(2)
  expect sent_ids(phone.offer(at("09:00"), [message("a", 30), message("b", 10)])) == ["a"]
  expect delayed_by(phone.offer(at("17:59"), [message("c", 20)]), "c") == :digest_slot
  expect phone.offer(at("18:00")).folded == [
    RunnerUp { message: message("c", 20), beaten_by: :digest_slot },
    RunnerUp { message: message("b", 10), beaten_by: :outscored(Rival { id: "a", team: "feed" }) },
  ]
  over = phone.offer(at("18:01"), [message("d", 99)])
  expect delayed_by(over, "d") == :daily_limit(UsedUp { limit: 2 })
}

test "a digest leaves out what was muted or expired while it waited" {
  var phone = digest_phone(1)
  offered = [message("muted", 3), message("expired", 2, expires: at("18:00")), message("fine", 1)]
  _ = phone.offer(at("09:00"), offered)
  phone.preferences.muted_topics.add("muted")
  decision = phone.offer(at("18:00"))
  expect folded_ids(decision) == ["fine"]
  expect decision.dropped.map(each => each.cause) == [:muted, :expired]
}

test "a full digest favors variety, and what's left waits for tomorrow's" {
  var phone = digest_phone(3)
  phone.policy = Policy { daily_limit: 3, highest_bar: 99, lowest_bar: 99, digest_size: 2 }
  offered = [message("a", 90, topic: "likes"), message("b", 80, topic: "likes"), message("c", 50)]
  decision = phone.offer(at("18:00"), offered)
  expect folded_ids(decision) == ["a", "c"]
  expect delayed_by(decision, "b") == :digest_full(Rival { id: "c", team: "feed" })
  expect phone.offer(at("18:01")).folded == []
  expect folded_ids(phone.offer(at("18:00") + 24h)) == ["b"]
}

test "each line of a long digest discounts its topic for the next" {
  var phone = digest_phone(1)
  likes = [90, 89, 88, 87].map(value => message("like-{value}", value, topic: "likes"))
  decision = phone.offer(at("18:00"), likes + [message("other", 25)])
  expect folded_ids(decision) == ["like-90", "like-89", "like-88", "other", "like-87"]
}

test "a digest can be up to an hour late, and then gives up its slot" {
  var late = digest_phone(1), too_late = digest_phone(1)
  _ = late.offer(at("09:00"), [message("a", 1)])
  _ = too_late.offer(at("09:00"), [message("a", 1)])
  expect folded_ids(late.offer(at("18:59"))) == ["a"]
  expect sent_ids(too_late.offer(at("19:00"))) == ["a"]
}

test "a message that missed the digest's minute doesn't set it off, however long it waits" {
  var phone = choosy_phone(1)
  phone.preferences.digest_at = clock("18:00")
  first = phone.offer(at("18:01"), [message("a", 1)])
  expect first.folded == [] and first.next_check == at("00:00") + 24h
  phone.restart()
  expect phone.offer(at("18:02")).folded == []
  expect folded_ids(phone.offer(at("18:30") + 24h)) == ["a"]
}

test "a late digest isn't owed to a message that has expired, or to a new one with its id" {
  var phone = digest_phone(1)
  _ = phone.offer(at("09:00"), [message("a", 1, expires: at("18:10"))])
  decision = phone.offer(at("18:10"), [message("a", 1)])
  expect sent_ids(decision) == ["a"] and decision.folded == []
}

test "a message that's offered again is still in time for a late digest" {
  var phone = digest_phone(1)
  _ = phone.offer(at("09:00"), [message("a", 1)])
  expect folded_ids(phone.offer(at("18:10"), [message("a", 1)])) == ["a"]
}

test "a late digest still goes out if what was in time for it wins a slot in that call" {
  var phone = digest_phone(1)
  _ = phone.offer(at("09:00"), [message("a", 2)])
  phone.policy.daily_limit = 2
  decision = phone.offer(at("18:10"), [message("b", 1)])
  expect sent_ids(decision) == ["a"] and folded_ids(decision) == ["b"]
}

test "an empty digest takes no slot" {
  var phone = digest_phone(1)
  _ = phone.offer(at("18:00"))
  expect sent_ids(phone.offer(at("20:00"), [message("a", 1)])) == ["a"]
}

test "a limit of 0 allows no digest" {
  var phone = digest_phone(0)
  expect phone.offer(at("18:00"), [message("a", 1)]).folded == []
}

test "a digest that's set for quiet hours comes when they end" {
  var phone = digest_phone(1)
  phone.preferences.quiet_hours = quiet("17:00", "07:00")
  expect phone.offer(at("18:00"), [message("a", 1)]).folded == []
  expect folded_ids(phone.offer(at("07:00") + 24h)) == ["a"]
}

test "a late digest doesn't run into quiet hours" {
  var phone = digest_phone(1)
  phone.preferences.quiet_hours = quiet("18:30", "07:00")
  _ = phone.offer(at("09:00"), [message("a", 1)])
  expect phone.offer(at("18:30")).folded == []
}

test "a line in a digest uses none of a team's share" {
  var phone = phone_that_owes_groups()
  phone.preferences.digest_at = clock("18:00")
  expect folded_ids(phone.offer(at("18:00"), [message("line", 1, team: "groups")])) == ["line"]
  offered = [message("a", 100), message("b", 95, team: "groups")]
  expect sent_ids(phone.offer(at("20:00") + 24h, offered)) == ["b"]
}

test "a message that's offered again isn't sent, folded or kept twice" {
  var phone = digest_phone(2)
  phone.policy.digest_size = 1
  offered = [message("sent", 3), message("folded", 2), message("waiting", 1)]
  expect phone.offer(at("18:00"), offered[..] + offered[..]).dropped.size == 3
  again = phone.offer(at("18:00") + 24h, offered)
  expect again.dropped.map(each => each.cause) == [:duplicate, :duplicate, :duplicate]
  expect sent_ids(again) == ["waiting"]
  expect again.folded == [] and again.delayed == []
}

test "the id of a dropped message can be used again" {
  var phone = eager_phone(1)
  offered = [message("a", 1, expires: at("08:00")), message("a", 1)]
  expect sent_ids(phone.offer(at("09:00"), offered)) == ["a"]
}

test "a safety notice goes out even if its id has been used" {
  var allowance = Allowance.new()
  notice = SafetyNotice { id: "a" }
  arrivals: List<Candidate> = [:ordinary(message("a", 99)), :safety(notice), :safety(notice)]
  decision = allowance.decide(Policy { daily_limit: 1 }, Preferences {}, at("09:00"), arrivals)
  expect decision.safety_notices == [notice, notice]
}

test "a clock that slips back past midnight finds that day's count as it was" {
  var phone = eager_phone(2)
  _ = phone.offer(at("23:58"), [message("a", 1)])
  _ = phone.offer(at("00:01") + 24h)
  expect sent_ids(phone.offer(at("23:57"), [message("b", 1), message("c", 1)])) == ["b"]
}

test "a clock that jumps far ahead and back doesn't refill the allowance" {
  var phone = digest_phone(2)
  _ = phone.offer(at("18:00"), [message("a", 1), message("b", 1)])
  _ = phone.offer(moment("2099-01-01T00:00:00Z"))
  expect delayed_by(phone.offer(at("18:05"), [message("c", 1)]), "c") == :clock_went_back
  expect sent_ids(phone.offer(at("09:00") + 24h)) == ["c"]
}

test "the next check is when the bar falls to the best waiting message" {
  var phone = choosy_phone(1)
  expect phone.offer(at("07:00") + 17s, [message("a", 49), message("b", 20)]).next_check
    == at("16:00")
  expect phone.offer(at("16:00")).next_check == at("00:00") + 24h
}

test "the next check for a repeat is when the bar falls to its discounted score" {
  var phone = choosy_phone(2)
  offered = [message("a", 99, topic: "likes"), message("b", 82, topic: "likes")]
  expect phone.offer(at("06:00"), offered).next_check == at("16:00")
}

test "the next check can be in the last minute of the day" {
  var phone = digest_phone(1)
  phone.preferences.digest_at = clock("23:59")
  expect phone.offer(at("09:00"), [message("a", 1)]).next_check == at("23:59")
}

test "the next check is at the digest or the first expiry, or never if nothing waits" {
  var phone = digest_phone(1)
  offered = [message("a", 1), message("b", 1, expires: at("12:00"))]
  expect phone.offer(at("09:00"), offered).next_check == at("12:00")
  expect phone.offer(at("12:00")).next_check == at("18:00")
  expect phone.offer(at("18:00")).next_check is none
}

test "a message that could never go out is left until it expires" {
  var phone = choosy_phone(1)
  expires = moment("9999-01-01T00:00:00Z")
  expect phone.offer(at("09:00"), [message("a", 9, expires: expires)]).next_check == expires
}

test "a trifle that came with no slot free gets just one call, to name the bar" {
  var phone = Phone { policy: Policy { daily_limit: 1 } }
  expires = moment("9999-01-01T00:00:00Z")
  _ = phone.offer(at("09:00"), [message("a", 100)])
  expect phone.offer(at("20:00"), [message("b", 9, expires: expires)]).next_check
    == at("00:00") + 24h
  decision = phone.offer(at("00:00") + 24h)
  expect delayed_by(decision, "b") == :below_bar(Shortfall { score: 9, bar: 89 })
  expect decision.next_check == expires
}

test "with a limit of 0, no midnight is worth a call" {
  var phone = eager_phone(0)
  expires = moment("9999-01-01T00:00:00Z")
  expect phone.offer(at("09:00"), [message("a", 9, expires: expires)]).next_check == expires
}

test "quiet hours that end in a skipped hour end when the clocks change" {
  var phone = eager_phone(1)
  phone.preferences = Preferences {
    zone: zone_named("Europe/Berlin"),
    quiet_hours: quiet("22:00", "02:30"),
  }

  change = moment("2027-03-28T03:00:00+02:00")
  expect phone.offer(moment("2027-03-28T01:00:00+01:00"), [message("a", 1)]).next_check == change
  expect sent_ids(phone.offer(change)) == ["a"]
}

test "a digest that's set for a skipped hour comes when the clocks change" {
  var phone = digest_phone(1)
  phone.preferences = Preferences { zone: zone_named("Europe/Berlin"), digest_at: clock("02:00") }
  change = moment("2027-03-28T03:00:00+02:00")
  expect phone.offer(moment("2027-03-28T01:00:00+01:00"), [message("a", 1)]).next_check == change
  expect folded_ids(phone.offer(change + each(0m, 59m))) == ["a"]
}

test "a digest's time in a repeated hour is the first of the two" {
  var phone = digest_phone(1)
  phone.preferences = Preferences { zone: zone_named("Europe/Berlin"), digest_at: clock("02:59") }
  var missed = copy phone
  _ = phone.offer(moment("2027-10-31T02:00:00+02:00"), [message("a", 1)])
  expect folded_ids(phone.offer(moment("2027-10-31T02:00:00+01:00"))) == ["a"]
  expect sent_ids(missed.offer(moment("2027-10-31T02:59:00+01:00"), [message("a", 1)])) == ["a"]
}

test "a saved allowance keeps the day's count and the waiting messages" {
  var phone = digest_phone(2)
  phone.policy.digest_size = 1
  _ = phone.offer(at("18:00") + 1us, [message("a", 3), message("b", 2), message("c", 1)])
  restored = reloaded(phone.allowance)
  expect restored == phone.allowance
  phone.allowance = restored
  expect phone.offer(at("20:00")).sent == []
  expect sent_ids(phone.offer(at("09:00") + 24h)) == ["c"]
}

test "an allowance that was saved without dates still keeps the day's count" {
  saved = `{"past":{"interruptions":[{"at":"2027-01-08T09:00:00.000Z","content":{"single":`
    + `{"id":"a","team":"feed","topic":"a","value":1,"expires":"2027-01-09T00:00:00.000Z"}}}]},`
    + `"waiting":[]}`
  var phone = Phone { ..eager_phone(1), allowance: json.decode_saved<Allowance>(saved) }
  expect phone.offer(at("23:59"), [message("b", 1)]).sent == []
  expect sent_ids(phone.offer(at("00:00") + 24h)) == ["b"]
}

test "a message that was saved without the time of its offer is in time for a late digest" {
  saved = `{"past":{"interruptions":[]},"waiting":[{"message":`
    + `{"id":"a","team":"feed","topic":"a","value":1,"expires":"2027-01-09T00:00:00.000Z"},`
    + `"beaten_by":{"kind":"digest_slot"}}]}`
  var phone = Phone { ..digest_phone(1), allowance: json.decode_saved<Allowance>(saved) }
  phone.preferences.quiet_hours = quiet("18:05", "18:15")
  expect phone.offer(at("18:10")).folded == []
  phone.restart()
  expect folded_ids(phone.offer(at("18:15"))) == ["a"]
}

test "a message that came at night is judged in the morning, so that it names what really beat it" {
  var phone = choosy_phone(1)
  offered = [message("a", 9, expires: at("12:00"))]
  expect phone.offer(at("23:00") - 24h, offered).next_check == at("00:00")
  expect phone.offer(at("00:00")).next_check == at("06:00")
  expect phone.offer(at("06:00")).next_check == at("12:00")
  expect phone.offer(at("12:00")).dropped[0].beaten_by
    == :below_bar(Shortfall { score: 9, bar: 109 })
}

test "a decision can be passed on as JSON" {
  var phone = eager_phone(0)
  decision = phone.offer(at("09:00"), [message("a", 1, expires: at("10:00"))])
  expect json.encode(decision)
    == `{"safety_notices":[],"sent":[],"folded":[],"delayed":[{"message":`
      + `{"id":"a","team":"feed","topic":"a","value":1,"expires":"2027-01-08T10:00:00.000Z"},`
      + `"beaten_by":{"kind":"daily_limit","limit":0}}],"dropped":[],`
      + `"next_check":"2027-01-08T10:00:00.000Z"}`
}

test "exactly the gap is enough, and the next check is at that very moment" {
  var phone = spaced_phone()
  first = phone.offer(at("13:00") + 1us, [message("b", 2), message("c", 1)])
  expect sent_ids(first) == ["b"] and first.next_check == at("14:00") + 1us
  phone.restart()
  expect phone.offer(at("14:00")).sent == []
  expect sent_ids(phone.offer(at("14:00") + 1us)) == ["c"]
}

test "a change of the gap applies to what's already been sent" {
  var phone = spaced_phone()
  phone.policy.gap_minutes = 90
  expect phone.offer(at("13:00"), [message("b", 1)]).next_check == at("13:30")
  phone.policy.gap_minutes = 0
  expect sent_ids(phone.offer(at("13:01"))) == ["b"]
}

test "a clock that's gone back is blocked only within the gap, on either side" {
  var early = spaced_phone(), near = spaced_phone()
  expect sent_ids(early.offer(at("11:00"), [message("b", 1)])) == ["b"]
  blocked = near.offer(at("11:00") + 1us, [message("b", 1)])
  expect delayed_by(blocked, "b") == gap_after("a") and blocked.next_check == at("13:00")
}

test "of two notifications that block a message, it names the one with the later time" {
  var phone = spaced_phone()
  _ = phone.offer(at("10:30"), [message("b", 1)])
  expect delayed_by(phone.offer(at("11:15"), [message("c", 1)]), "c") == gap_after("a")
}

test "of notifications that went out together, a new gap names the last" {
  var phone = digest_phone(5)
  phone.policy = Policy { daily_limit: 5, highest_bar: 2, lowest_bar: 2 }
  (value, named) = each((2, gap_after("b")), (1, Obstacle.gap_after_digest))
  _ = phone.offer(at("18:00"), [message("a", 3), message("b", value)])
  phone.preferences.gap_minutes = 60
  expect delayed_by(phone.offer(at("18:30"), [message("c", 9)]), "c") == named
}

test "a gap is more telling than quiet hours, and less than the bar" {
  var phone = spaced_phone()
  phone.policy = Policy { daily_limit: 5, highest_bar: 5, lowest_bar: 5 }
  phone.preferences.quiet_hours = quiet("13:10", "13:20")
  _ = phone.offer(at("13:00"), [message("trifle", 1)])
  _ = phone.offer(at("13:05"), [message("b", 9)])
  expect delayed_by(phone.offer(at("13:15"), [message("c", 9)]), "c") == :quiet_hours
  decision = phone.offer(at("13:20"))
  expect delayed_by(decision, "c") == gap_after("b")
  expect delayed_by(decision, "trifle") == :below_bar(Shortfall { score: 1, bar: 5 })
}

test "a notification in an old save starts a gap" {
  saved = `{"past":{"interruptions":[{"at":"2027-01-08T23:50:00.000Z","content":{"digest":[`
    + `{"id":"a","team":"feed","topic":"a","value":1,"expires":"2027-01-09T00:00:00.000Z"}]}}]},`
    + `"waiting":[]}`
  var phone = Phone { ..eager_phone(1), allowance: json.decode_saved<Allowance>(saved) }
  phone.policy.gap_minutes = 60
  decision = phone.offer(at("00:00") + 24h, [message("b", 1)])
  expect delayed_by(decision, "b") == :gap_after_digest and decision.next_check == at("00:50") + 24h
}

test "with a gap, a first-rate message doesn't go ahead of a digest that's due or late" {
  var phone = digest_phone(3)
  phone.preferences.gap_minutes = 1
  _ = phone.offer(at("17:59") + 1us, [message("a", 1)])
  decision = phone.offer(at(each("18:00", "18:59")), [message("b", 99)])
  expect decision.sent == [] and folded_ids(decision) == ["b", "a"]
}

test "the gap before the digest is real time, on a night when the clocks change" {
  var phone = eager_phone(3)
  phone.preferences = Preferences {
    zone: zone_named("Europe/Berlin"),
    digest_at: clock("03:30"),
    gap_minutes: 60,
  }

  (clock_time, sent) = each(
    ("2027-03-28T01:30:00+01:00", 1),
    ("2027-03-28T01:30:01+01:00", 0),
    ("2027-10-31T02:59:00+02:00", 1),
    ("2027-10-31T02:30:01+01:00", 0),
  )
  expect phone.offer(moment(clock_time), [message("a", 1)]).sent.size == sent
}

test "tomorrow's digest has no right of way, and goes when last night's gap ends" {
  var phone = eager_phone(3)
  phone.preferences = Preferences { digest_at: clock("00:30"), gap_minutes: 60 }
  expect sent_ids(phone.offer(at("23:50"), [message("a", 2), message("b", 1)])) == ["a"]
  expect phone.offer(at("00:30") + 24h).next_check == at("00:50") + 24h
  expect folded_ids(phone.offer(at("00:50") + 24h)) == ["b"]
}

test "a gap that covers any of a digest's minute puts it off, and an earlier or later one doesn't" {
  (sent_at, called_at, folded) = each(
    (at("17:00"), at("19:00"), 0),
    (at("17:00") + 1us, at("19:00"), 1),
    (at("18:01") - 1us, at("19:01"), 1),
    (at("18:01"), at("19:01"), 0),
  )
  var phone = Phone { policy: Policy { daily_limit: 3, gap_minutes: 60 } }
  _ = phone.offer(at("09:00"), [message("trifle", 1)])
  _ = phone.offer(sent_at, [message("a", 100)])
  phone.preferences.digest_at = clock("18:00")
  expect phone.offer(called_at).folded.size == folded
}

test "the gap after a withdrawn or forgotten message puts a digest off too" {
  var phone = eager_phone(1)
  phone.preferences = Preferences { digest_at: clock("00:30"), gap_minutes: 120 }
  _ = phone.offer(at("23:50"), [message("a", 1)])
  if each(false, true) {
    _ = phone.offer(at("23:55"), withdrawn: [withdrawal("a")])
  } else {
    _ = phone.offer(moment("2099-01-01T00:00:00Z"))
  }

  _ = phone.offer(at("00:10") + 24h, [message("b", 1)])
  phone.restart()
  expect folded_ids(phone.offer(at("02:49") + 24h)) == ["b"]
}

test "a clock that jumps far ahead and back doesn't cut short a gap that runs past midnight" {
  var phone = spaced_phone()
  _ = phone.offer(at("23:50"), [message("b", 1)])
  _ = phone.offer(moment("2099-01-01T00:00:00Z"))
  decision = phone.offer(at("00:05") + 24h, [message("c", 1)])
  expect delayed_by(decision, "c") == :clock_went_back and decision.next_check == at("00:50") + 24h
  expect sent_ids(phone.offer(at("00:50") + 24h)) == ["c"]
}

test "a withdrawn message is dropped in its turn, even if it's muted and expired too" {
  var phone = digest_phone(1)
  offered = ["a", "b", "c"].map(id => message(id, 1, expires: at("18:00")))
  _ = phone.offer(at("09:00"), offered)
  phone.preferences.muted_topics = Set.of(["b", "c"])
  expect phone.offer(at("18:00"), withdrawn: [withdrawal("b")]).dropped == [
    Dropped { message: offered[0], cause: :expired, beaten_by: :digest_slot },
    Dropped { message: offered[1], cause: :withdrawn, beaten_by: :digest_slot },
    Dropped { message: offered[2], cause: :muted, beaten_by: :digest_slot },
  ]
}

test "a withdrawal takes back a waiting message only if both its team and its id match" {
  var phone = digest_phone(1)
  others = [message("b/c", 3, team: "a"), message("c", 2), message("C", 1, team: "a/b")]
  _ = phone.offer(at("09:00"), others + [message("c", 9, team: "a/b")])
  decision = phone.offer(at("18:00"), withdrawn: [withdrawal("c", team: "a/b")])
  expect decision.folded.map(each => each.message) == others
}

test "a late digest isn't owed to a withdrawn message, or to its correction" {
  var phone = digest_phone(1)
  _ = phone.offer(at("09:00"), [message("a", 1)])
  decision = phone.offer(at("18:10"), [message("a", 1)], withdrawn: [withdrawal("a")])
  expect sent_ids(decision) == ["a"] and decision.folded == []
}

test "a correction inherits neither the reason nor the place of the message that it replaces" {
  var phone = eager_phone(1)
  _ = phone.offer(at("09:00"), [message("a", 2), message("b", 1), message("c", 1)])
  decision = phone.offer(at("10:00"), [message("b", 1)], withdrawn: [withdrawal("b")])
  expect delayed_by(decision, "b") == :daily_limit(UsedUp { limit: 1 })
  expect sent_ids(phone.offer(at("00:00") + 24h)) == ["c"]
}

test "a withdrawal that matches nothing leaves no trace" {
  var phone = eager_phone(1)
  _ = phone.offer(at("09:00"), [message("a", 2), message("b", 1)])
  var untouched = copy phone
  unmatched = [withdrawal("c"), withdrawal("a", team: "groups"), withdrawal("b", team: "groups")]
  expect phone.offer(at("10:00"), withdrawn: unmatched) == untouched.offer(at("10:00"))
  expect phone.allowance == untouched.allowance
}

test "a message that's withdrawn after it went out frees its id and its topic, across a restart" {
  var phone = choosy_phone(3)
  sent = message("a", 60, topic: "meetup")
  _ = phone.offer(at("06:00"), [sent])
  expect phone.offer(at("06:05"), withdrawn: [withdrawal("a")]).dropped == []
  phone.restart()
  expect phone.offer(at("06:10"), [sent]).sent == [sent]
}

test "a withdrawn message still uses its team's share, and adds to the others'" {
  var phone = phone_that_owes_groups()
  offered = [message("a", 100), message("b", 95, team: "groups")]
  expect sent_ids(phone.offer(at("09:00"), offered, [withdrawal("yesterday")])) == ["b"]
}

test "a message that an older save remembers as withdrawn counts toward the shares" {
  saved = `{"past":{"interruptions":[{"at":"2027-01-07T09:00:00.000Z","date":"2027-01-07",`
    + `"content":{"withdrawn":{"id":"a","team":"feed"}}}]},"waiting":[]}`
  var phone = Phone { ..eager_phone(1), allowance: json.decode_saved<Allowance>(saved) }
  phone.policy.shares = Map.of_pairs([("feed", 1), ("groups", 1)])
  offered = [message("a", 100), message("b", 95, team: "groups")]
  expect sent_ids(phone.offer(at("09:00"), offered)) == ["b"]
}

test "a withdrawn message doesn't give back its slot" {
  var phone = eager_phone(1)
  _ = phone.offer(at("09:00"), [message("a", 1)])
  decision = phone.offer(at("09:10"), [message("a", 2)], [withdrawal("a")])
  expect delayed_by(decision, "a") == :daily_limit(UsedUp { limit: 1 })
}

test "a withdrawn message doesn't lower the bar" {
  var phone = choosy_phone(3)
  phone.policy.paced = each(false, true)
  _ = phone.offer(at("06:00"), [message("a", 110)])
  var untouched = copy phone
  expect phone.offer(at("16:00"), [message("b", 1)], [withdrawal("a")])
    == untouched.offer(at("16:00"), [message("b", 1)])
}

test "a correction waits for the gap after the message that it replaces" {
  var phone = spaced_phone()
  decision = phone.offer(at("12:10"), [message("a", 2)], [withdrawal("a")])
  expect delayed_by(decision, "a") == gap_after("a") and decision.next_check == at("13:00")
  phone.restart()
  expect phone.offer(at("13:00") - 1us).sent == []
  expect phone.offer(at("13:00")).sent == [message("a", 2)]
}

test "a digest that's withdrawn in full keeps its slot and its gap, and isn't sent again" {
  var phone = digest_phone(2)
  phone.preferences.gap_minutes = 10
  phone.policy.digest_size = 1
  _ = phone.offer(at("18:00"), [message("a", 2), message("b", 1)])
  corrected = phone.offer(at("18:05"), [message("a", 3)], [withdrawal("a")])
  expect delayed_by(corrected, "a") == :gap_after_digest
  phone.restart()
  decision = phone.offer(at("18:10"))
  expect sent_ids(decision) == ["a"] and decision.folded == []
  expect phone.offer(at("18:30")).sent == []
}

test "a message can be withdrawn from an old save, wherever it is" {
  [a, b, c, d] = ["a", "b", "c", "d"].map(id => {
    `{"id":"` + id + `","team":"feed","topic":"t","value":1,"expires":"2027-01-09T00:00:00.000Z"}`
  }) else panic("there are four")

  saved = `{"past":{"interruptions":[{"at":"2027-01-08T08:00:00.000Z","content":{"single":`
    + a
    + `}},{"at":"2027-01-08T09:00:00.000Z","content":{"digest":[`
    + b
    + ","
    + c
    + `]}}]},`
    + `"waiting":[{"message":`
    + d
    + `,"beaten_by":{"kind":"digest_slot"}}]}`
  var phone = Phone { ..eager_phone(4), allowance: json.decode_saved<Allowance>(saved) }
  offered = ["a", "b", "c", "d"].map(id => message(id, 5))
  decision = phone.offer(at("10:00"), offered, ["a", "b", "d"].map(id => withdrawal(id)))
  expect decision.dropped.map(each => "{each.message.id} {each.cause.name}")
    == ["d withdrawn", "c duplicate"]
  expect sent_ids(decision) == ["a", "b"]
  expect decision.delayed.map(each => each.message) == [message("d", 5)]
}
