// What goes in a digest, and when it goes: on time, late, or moved by quiet hours, the clocks or
// a gap.

import ../allowance { Policy, Preferences, Rival, RunnerUp, UsedUp }
import ../phones {
  Phone, choosy_phone, delayed_by, digest_phone, eager_phone, folded_ids, phone_that_owes_groups,
  sent_ids,
}
import ../samples { at, clock, message, moment, quiet, withdrawal, zone_named }

test "the runners-up are folded into a digest, which takes the last slot" {
  var phone = digest_phone(2)
  expect sent_ids(phone.offer(at("09:00"), [message("a", 30), message("b", 10)])) == ["a"]
  expect delayed_by(phone.offer(at("17:59"), [message("c", 20)]), "c") == :digest_slot
  expect phone.offer(at("18:00")).folded == [
    RunnerUp { message: message("c", 20), beaten_by: :digest_slot },
    RunnerUp { message: message("b", 10), beaten_by: :outscored(Rival { id: "a", team: "feed" }) },
  ]
  over = phone.offer(at("18:01"), [message("d", 99)])
  expect delayed_by(over, "d") == :daily_limit(UsedUp { limit: 2 })
}

test "a digest leaves out what was muted or expired while it waited" {
  var phone = digest_phone(1)
  offered = [message("muted", 3), message("expired", 2, expires: at("18:00")), message("fine", 1)]
  _ = phone.offer(at("09:00"), offered)
  phone.preferences.muted_topics.add("muted")
  decision = phone.offer(at("18:00"))
  expect folded_ids(decision) == ["fine"]
  expect decision.dropped.map(each => each.cause) == [:muted, :expired]
}

test "a full digest favors variety, and what's left waits for tomorrow's" {
  var phone = digest_phone(3)
  phone.policy = Policy { daily_limit: 3, highest_bar: 99, lowest_bar: 99, digest_size: 2 }
  offered = [message("a", 90, topic: "likes"), message("b", 80, topic: "likes"), message("c", 50)]
  decision = phone.offer(at("18:00"), offered)
  expect folded_ids(decision) == ["a", "c"]
  expect delayed_by(decision, "b") == :digest_full(Rival { id: "c", team: "feed" })
  expect phone.offer(at("18:01")).folded == []
  expect folded_ids(phone.offer(at("18:00") + 24h)) == ["b"]
}

test "each line of a long digest discounts its topic for the next" {
  var phone = digest_phone(1)
  likes = [90, 89, 88, 87].map(value => message("like-{value}", value, topic: "likes"))
  decision = phone.offer(at("18:00"), likes + [message("other", 25)])
  expect folded_ids(decision) == ["like-90", "like-89", "like-88", "other", "like-87"]
}

test "a line in a digest uses none of a team's share" {
  var phone = phone_that_owes_groups()
  phone.preferences.digest_at = clock("18:00")
  expect folded_ids(phone.offer(at("18:00"), [message("line", 1, team: "groups")])) == ["line"]
  offered = [message("a", 100), message("b", 95, team: "groups")]
  expect sent_ids(phone.offer(at("20:00") + 24h, offered)) == ["b"]
}

test "an empty digest takes no slot" {
  var phone = digest_phone(1)
  _ = phone.offer(at("18:00"))
  expect sent_ids(phone.offer(at("20:00"), [message("a", 1)])) == ["a"]
}

test "a limit of 0 allows no digest" {
  var phone = digest_phone(0)
  expect phone.offer(at("18:00"), [message("a", 1)]).folded == []
}

test "a digest can be up to an hour late, and then gives up its slot" {
  var late = digest_phone(1), too_late = digest_phone(1)
  _ = late.offer(at("09:00"), [message("a", 1)])
  _ = too_late.offer(at("09:00"), [message("a", 1)])
  expect folded_ids(late.offer(at("18:59"))) == ["a"]
  expect sent_ids(too_late.offer(at("19:00"))) == ["a"]
}

test "a message that missed the digest's minute doesn't set it off, however long it waits" {
  var phone = choosy_phone(1)
  phone.preferences.digest_at = clock("18:00")
  first = phone.offer(at("18:01"), [message("a", 1)])
  expect first.folded == [] and first.next_check == at("00:00") + 24h
  phone.restart()
  expect phone.offer(at("18:02")).folded == []
  expect folded_ids(phone.offer(at("18:30") + 24h)) == ["a"]
}

test "a late digest isn't owed to a message that has expired, or to a new one with its id" {
  var phone = digest_phone(1)
  _ = phone.offer(at("09:00"), [message("a", 1, expires: at("18:10"))])
  decision = phone.offer(at("18:10"), [message("a", 1)])
  expect sent_ids(decision) == ["a"] and decision.folded == []
}

test "a late digest isn't owed to a withdrawn message, or to its correction" {
  var phone = digest_phone(1)
  _ = phone.offer(at("09:00"), [message("a", 1)])
  decision = phone.offer(at("18:10"), [message("a", 1)], withdrawn: [withdrawal("a")])
  expect sent_ids(decision) == ["a"] and decision.folded == []
}

test "a message that's offered again is still in time for a late digest" {
  var phone = digest_phone(1)
  _ = phone.offer(at("09:00"), [message("a", 1)])
  expect folded_ids(phone.offer(at("18:10"), [message("a", 1)])) == ["a"]
}

test "a late digest still goes out if what was in time for it wins a slot in that call" {
  var phone = digest_phone(1)
  _ = phone.offer(at("09:00"), [message("a", 2)])
  phone.policy.daily_limit = 2
  decision = phone.offer(at("18:10"), [message("b", 1)])
  expect sent_ids(decision) == ["a"] and folded_ids(decision) == ["b"]
}

test "a digest that's set for quiet hours comes when they end" {
  var phone = digest_phone(1)
  phone.preferences.quiet_hours = quiet("17:00", "07:00")
  expect phone.offer(at("18:00"), [message("a", 1)]).folded == []
  expect folded_ids(phone.offer(at("07:00") + 24h)) == ["a"]
}

test "a late digest doesn't run into quiet hours" {
  var phone = digest_phone(1)
  phone.preferences.quiet_hours = quiet("18:30", "07:00")
  _ = phone.offer(at("09:00"), [message("a", 1)])
  expect phone.offer(at("18:30")).folded == []
}

test "a digest that's set for a skipped hour comes when the clocks change" {
  var phone = digest_phone(1)
  phone.preferences = Preferences { zone: zone_named("Europe/Berlin"), digest_at: clock("02:00") }
  change = moment("2027-03-28T03:00:00+02:00")
  expect phone.offer(moment("2027-03-28T01:00:00+01:00"), [message("a", 1)]).next_check == change
  expect folded_ids(phone.offer(change + each(0m, 59m))) == ["a"]
}

test "a digest's time in a repeated hour is the first of the two" {
  var phone = digest_phone(1)
  phone.preferences = Preferences { zone: zone_named("Europe/Berlin"), digest_at: clock("02:59") }
  var missed = copy phone
  _ = phone.offer(moment("2027-10-31T02:00:00+02:00"), [message("a", 1)])
  expect folded_ids(phone.offer(moment("2027-10-31T02:00:00+01:00"))) == ["a"]
  expect sent_ids(missed.offer(moment("2027-10-31T02:59:00+01:00"), [message("a", 1)])) == ["a"]
}

test "with a gap, a first-rate message doesn't go ahead of a digest that's due or late" {
  var phone = digest_phone(3)
  phone.preferences.gap_minutes = 1
  _ = phone.offer(at("17:59") + 1us, [message("a", 1)])
  decision = phone.offer(at(each("18:00", "18:59")), [message("b", 99)])
  expect decision.sent == [] and folded_ids(decision) == ["b", "a"]
}

test "the gap before the digest is real time, on a night when the clocks change" {
  var phone = eager_phone(3)
  phone.preferences = Preferences {
    zone: zone_named("Europe/Berlin"),
    digest_at: clock("03:30"),
    gap_minutes: 60,
  }

  (clock_time, sent) = each(
    ("2027-03-28T01:30:00+01:00", 1),
    ("2027-03-28T01:30:01+01:00", 0),
    ("2027-10-31T02:59:00+02:00", 1),
    ("2027-10-31T02:30:01+01:00", 0),
  )
  expect phone.offer(moment(clock_time), [message("a", 1)]).sent.size == sent
}

test "tomorrow's digest has no right of way, and goes when last night's gap ends" {
  var phone = eager_phone(3)
  phone.preferences = Preferences { digest_at: clock("00:30"), gap_minutes: 60 }
  expect sent_ids(phone.offer(at("23:50"), [message("a", 2), message("b", 1)])) == ["a"]
  expect phone.offer(at("00:30") + 24h).next_check == at("00:50") + 24h
  expect folded_ids(phone.offer(at("00:50") + 24h)) == ["b"]
}

test "a gap that covers any of a digest's minute puts it off, and an earlier or later one doesn't" {
  (sent_at, called_at, folded) = each(
    (at("17:00"), at("19:00"), 0),
    (at("17:00") + 1us, at("19:00"), 1),
    (at("18:01") - 1us, at("19:01"), 1),
    (at("18:01"), at("19:01"), 0),
  )
  var phone = Phone { policy: Policy { daily_limit: 3, gap_minutes: 60 } }
  _ = phone.offer(at("09:00"), [message("trifle", 1)])
  _ = phone.offer(sent_at, [message("a", 100)])
  phone.preferences.digest_at = clock("18:00")
  expect phone.offer(called_at).folded.size == folded
}

test "the gap after a withdrawn or forgotten message puts a digest off too" {
  var phone = eager_phone(1)
  phone.preferences = Preferences { digest_at: clock("00:30"), gap_minutes: 120 }
  _ = phone.offer(at("23:50"), [message("a", 1)])
  if each(false, true) {
    _ = phone.offer(at("23:55"), withdrawn: [withdrawal("a")])
  } else {
    _ = phone.offer(moment("2099-01-01T00:00:00Z"))
  }

  _ = phone.offer(at("00:10") + 24h, [message("b", 1)])
  phone.restart()
  expect folded_ids(phone.offer(at("02:49") + 24h)) == ["b"]
}
