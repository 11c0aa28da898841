// Runs the real main on short logs, and checks all that it prints.

import server/scenarios { run_command }
import ../main
import ./inputs { event, flat_bar, offer, safety_notice, withdrawal }

const digest_at_seven = `{"digest_at":"19:00"}`
const quiet_at_night = `{"quiet_hours":{"from":"22:00","until":"07:00"}}`

fn early_digest_with_quiet(until: Str) -> Text {
  `{"digest_at":"00:30","quiet_hours":{"from":"01:00","until":"` + until + `"}}`
}

fn expect_lines(policy: Str, events: [Text], expected: [Str]) {
  scenarios.run(main.main, autostart: false, files: [("policy", policy)], () => {
    printed = run_command("policy", input: events.join("\n"))
    expect printed.exit_code == 0 and printed.stderr == ""
    expect printed.stdout == expected.join("\n") + "\n"
  })
}

test "a team's message is sent while another team's with the same id waits" with scenarios {
  events = [
    event("01-08T09:00", [offer("growth", "1", 5)]),
    event("01-08T09:30", [offer("friends", "1", 95)]),
  ]
  expect_lines(`{"daily_limit":3}`, events, [
    "2027-01-08 09:00 ann delayed growth/1: beaten by a bar of 34, with a score of 5",
    "2027-01-08 09:30 ann sent    friends/1",
    "2027-01-08 23:00 ann dropped growth/1: expired, beaten by a bar of 41, with a score of 5",
  ])
}

test "each team's message is delayed once, and only its own repeat is a duplicate" with scenarios {
  events = [
    event("01-08T09:00", [offer("friends", "7", 95)]),
    event("01-08T10:00", [offer("groups", "7", 80, expires: "01-08T12:00")]),
    event("01-08T10:30", [offer("events", "7", 80, expires: "01-08T13:00")]),
    event("01-08T11:00", [offer("friends", "7", 99), offer("groups", "7", 99)]),
  ]
  expect_lines(`{"daily_limit":1}`, events, [
    "2027-01-08 09:00 ann sent    friends/7",
    "2027-01-08 10:00 ann delayed groups/7: beaten by the daily limit of 1",
    "2027-01-08 10:30 ann delayed events/7: beaten by the daily limit of 1",
    "2027-01-08 11:00 ann dropped friends/7: duplicate",
    "2027-01-08 11:00 ann dropped groups/7: duplicate",
    "2027-01-08 12:00 ann dropped groups/7: expired, beaten by the daily limit of 1",
    "2027-01-08 13:00 ann dropped events/7: expired, beaten by the daily limit of 1",
  ])
}

test "two messages whose names read the same are still two" with scenarios {
  events = [
    event("01-08T09:00", [offer("a/b", "c", 50, expires: "01-08T11:00")]),
    event("01-08T10:00", [offer("a", "b/c", 50, expires: "01-08T12:00")]),
  ]
  expect_lines(`{"daily_limit":0}`, events, [
    "2027-01-08 09:00 ann delayed a/b/c: beaten by the daily limit of 0",
    "2027-01-08 10:00 ann delayed a/b/c: beaten by the daily limit of 0",
    "2027-01-08 11:00 ann dropped a/b/c: expired, beaten by the daily limit of 0",
    "2027-01-08 12:00 ann dropped a/b/c: expired, beaten by the daily limit of 0",
  ])
}

test "a rival with the same id is named by its team, on a topic and in a digest" with scenarios {
  events = [
    event(
      "01-08T09:00",
      [offer("friends", "1", 90, topic: "photos")],
      preferences: digest_at_seven,
    ),
    event("01-08T10:00", [offer("groups", "1", 60, expires: "01-08T20:00", topic: "photos")]),
    event("01-08T11:00", [offer("events", "1", 40)]),
  ]
  expect_lines(flat_bar(daily_limit: 3, digest_size: 1), events, [
    "2027-01-08 09:00 ann sent    friends/1",
    "2027-01-08 10:00 ann delayed groups/1: beaten by friends/1 on the same topic",
    "2027-01-08 11:00 ann delayed events/1: beaten by a bar of 50, with a score of 40",
    "2027-01-08 19:00 ann folded  events/1: beaten by a bar of 50, with a score of 40",
    "2027-01-08 20:00 ann dropped groups/1: expired, beaten by events/1 for the last place in the "
      + "digest",
  ])
}

test "a rival with the same id is named by its team in a close call" with scenarios {
  policy = flat_bar(daily_limit: 2, shares: `{"friends":1,"groups":1}`)
  noon = "01-08T12:00"
  events = [
    event("01-08T09:00", [offer("friends", "1", 90, topic: "photos")]),
    event("01-08T10:00", [offer("friends", "2", 80, noon), offer("groups", "2", 78, noon)]),
  ]
  beaten = "beaten by groups/2 in a close call, as groups was underserved"
  expect_lines(policy, events, [
    "2027-01-08 09:00 ann sent    friends/1",
    "2027-01-08 10:00 ann sent    groups/2",
    "2027-01-08 10:00 ann delayed friends/2: {beaten}",
    "2027-01-08 12:00 ann dropped friends/2: expired, {beaten}",
  ])
}

test "a trifle that comes after an empty digest waits, and leaves the slot free" with scenarios {
  events = [
    event("01-08T08:00", [], preferences: digest_at_seven),
    event("01-08T19:20", [offer("growth", "tip", 3)]),
    event("01-08T19:21", [offer("friends", "tag", 95)]),
  ]
  expect_lines(`{"daily_limit":1}`, events, [
    "2027-01-08 19:20 ann delayed growth/tip: beaten by a bar of 33, with a score of 3",
    "2027-01-08 19:21 ann sent    friends/tag",
    "2027-01-08 23:00 ann dropped growth/tip: expired, beaten by a bar of 33, with a score of 3",
  ])
}

test "a digest's time is one whole minute" with scenarios {
  tip = offer("growth", "tip", 3, expires: "01-10T00:00")
  events = [
    event("01-08T08:00", [], "ann", digest_at_seven),
    event("01-08T08:00", [], "bob", digest_at_seven),
    event("01-08T19:00:59", [tip], "ann"),
    event("01-08T19:01", [tip], "bob"),
  ]
  expect_lines(`{"daily_limit":3}`, events, [
    "2027-01-08 19:00 ann folded  growth/tip: beaten by a bar of 27, with a score of 3",
    "2027-01-08 19:01 bob delayed growth/tip: beaten by a bar of 24, with a score of 3",
    "2027-01-09 19:00 bob folded  growth/tip: beaten by a bar of 27, with a score of 3",
  ])
}

test "a late digest takes later arrivals, unless all that was in time is muted" with scenarios {
  muting = `{"digest_at":"19:00","muted_teams":["growth"]}`
  events = [
    event("01-08T10:00", [offer("growth", "old", 10)], "ann"),
    event("01-08T10:00", [offer("growth", "old", 10)], "bob"),
    event("01-08T19:20", [offer("groups", "new", 15)], "ann", digest_at_seven),
    event("01-08T19:20", [offer("groups", "new", 15)], "bob", muting),
  ]
  expect_lines(`{"daily_limit":3}`, events, [
    "2027-01-08 10:00 ann delayed growth/old: beaten by a bar of 33, with a score of 10",
    "2027-01-08 10:00 bob delayed growth/old: beaten by a bar of 33, with a score of 10",
    "2027-01-08 19:20 ann folded  groups/new: beaten by a bar of 26, with a score of 15",
    "2027-01-08 19:20 ann folded  growth/old: beaten by a bar of 26, with a score of 10",
    "2027-01-08 19:20 bob dropped growth/old: muted, beaten by a bar of 33, with a score of 10",
    "2027-01-08 19:20 bob delayed groups/new: beaten by a bar of 24, with a score of 15",
    "2027-01-08 23:00 bob dropped groups/new: expired, beaten by a bar of 24, with a score of 15",
  ])
}

test "what was waiting is dropped first, and what has just arrived is dropped last" with scenarios {
  events = [
    event("01-08T09:00", [offer("growth", "a", 5, expires: "01-08T10:00")]),
    event("01-08T10:00", [
      offer("events", "late", 90, expires: "01-08T10:00"),
      offer("growth", "a", 5, expires: "01-08T11:00"),
      safety_notice("login"),
    ]),
  ]
  expect_lines(`{"daily_limit":3}`, events, [
    "2027-01-08 09:00 ann delayed growth/a: beaten by a bar of 34, with a score of 5",
    "2027-01-08 10:00 ann dropped growth/a: expired, beaten by a bar of 34, with a score of 5",
    "2027-01-08 10:00 ann sent    login: a safety notice",
    "2027-01-08 10:00 ann delayed growth/a: beaten by a bar of 33, with a score of 5",
    "2027-01-08 10:00 ann dropped events/late: expired",
    "2027-01-08 11:00 ann dropped growth/a: expired, beaten by a bar of 33, with a score of 5",
  ])
}

test "a paced day still has a slot for a good message in the evening" with scenarios {
  night = [offer("friends", "tag", 70), offer("groups", "poll", 60), offer("growth", "tip", 50)]
  events = [
    event("01-08T03:00", night, preferences: quiet_at_night),
    event("01-08T19:00", [offer("friends", "engaged", 95, topic: "engaged")]),
  ]
  expect_lines(`{"daily_limit":3,"paced":true}`, events, [
    "2027-01-08 03:00 ann delayed friends/tag: beaten by quiet hours",
    "2027-01-08 03:00 ann delayed groups/poll: beaten by quiet hours",
    "2027-01-08 03:00 ann delayed growth/tip: beaten by quiet hours",
    "2027-01-08 11:04 ann sent    friends/tag",
    "2027-01-08 16:08 ann sent    groups/poll",
    "2027-01-08 19:00 ann sent    friends/engaged",
    "2027-01-08 23:00 ann dropped growth/tip: expired, beaten by a bar of 90, with a score of 50",
  ])
}

test "a digest's slot is only one of a paced day's slots once it's been freed" with scenarios {
  chosen = `{"digest_at":"19:00","daily_limit":4}`
  events = [
    event("01-08T12:00", [offer("growth", "a", 10, topic: "a")], "ann", chosen),
    event("01-08T13:00", [offer("friends", "b", 90), offer("growth", "c", 9, topic: "c")], "ann"),
    event("01-08T13:00", [offer("friends", "b", 90)], "bob", chosen),
    event("01-08T20:00", [offer("growth", "d", 5)], "ann"),
    event("01-08T20:00", [offer("growth", "d", 5)], "bob"),
  ]
  expect_lines(`{"daily_limit":5,"paced":true}`, events, [
    "2027-01-08 12:00 ann delayed growth/a: beaten by a bar of 54, with a score of 10",
    "2027-01-08 13:00 ann sent    friends/b",
    "2027-01-08 13:00 ann delayed growth/c: beaten by a bar of 68, with a score of 9",
    "2027-01-08 13:00 bob sent    friends/b",
    "2027-01-08 19:00 ann folded  growth/a: beaten by a bar of 41, with a score of 10",
    "2027-01-08 19:00 ann folded  growth/c: beaten by a bar of 41, with a score of 9",
    "2027-01-08 20:00 ann delayed growth/d: beaten by a bar of 37, with a score of 5",
    "2027-01-08 20:00 bob delayed growth/d: beaten by a bar of 35, with a score of 5",
    "2027-01-08 23:00 ann dropped growth/d: expired, beaten by a bar of 37, with a score of 5",
    "2027-01-08 23:00 bob dropped growth/d: expired, beaten by a bar of 35, with a score of 5",
  ])
}

test "what's waiting is judged afresh as each gap ends, and a safety notice has none"
    with scenarios {
  events = [
    event("01-08T09:00:30", [offer("friends", "a", 90), offer("groups", "b", 80)]),
    event("01-08T09:20", [safety_notice("login")]),
    event("01-08T09:30", [
      offer("events", "c", 85),
      offer("events", "d", 99, "01-08T10:00:30", "d"),
    ]),
    event("01-08T11:30", [offer("growth", "e", 30, expires: "01-08T13:00")]),
  ]
  expect_lines(flat_bar(daily_limit: 5, gap_minutes: 60), events, [
    "2027-01-08 09:00 ann sent    friends/a",
    "2027-01-08 09:00 ann delayed groups/b: beaten by friends/a",
    "2027-01-08 09:20 ann sent    login: a safety notice",
    "2027-01-08 09:30 ann delayed events/c: beaten by the gap after friends/a",
    "2027-01-08 09:30 ann delayed events/d: beaten by the gap after friends/a",
    "2027-01-08 10:00 ann dropped events/d: expired, beaten by the gap after friends/a",
    "2027-01-08 10:00 ann sent    events/c",
    "2027-01-08 11:00 ann sent    groups/b",
    "2027-01-08 11:30 ann delayed growth/e: beaten by the gap after groups/b",
    "2027-01-08 13:00 ann dropped growth/e: expired, beaten by a bar of 50, with a score of 30",
  ])
}

test "the longer gap holds across midnight, travel and a change of the clocks" with scenarios {
  first = offer("friends", "a", 90, expires: "01-09T12:00")
  second = offer("groups", "b", 90, expires: "01-09T12:00")
  pair = [offer("friends", "a", 90, "03-29T00:00"), offer("groups", "b", 80, "03-29T00:00")]
  events = [
    event("01-08T23:50", [first], "ann", `{"gap_minutes":10}`),
    event("01-08T23:50", [first], "bob", `{"gap_minutes":120}`),
    event("01-08T23:55", [second], "ann"),
    event("01-08T23:56", [second], "bob", `{"gap_minutes":120,"zone":"Asia/Tokyo"}`),
    event("03-28T00:30", pair, "cy", `{"zone":"Europe/Berlin"}`),
  ]
  expect_lines(flat_bar(daily_limit: 3, gap_minutes: 60), events, [
    "2027-01-08 23:50 ann sent    friends/a",
    "2027-01-08 23:50 bob sent    friends/a",
    "2027-01-08 23:55 ann delayed groups/b: beaten by the gap after friends/a",
    "2027-01-09 08:56 bob delayed groups/b: beaten by the gap after friends/a",
    "2027-01-09 00:50 ann sent    groups/b",
    "2027-01-09 10:50 bob sent    groups/b",
    "2027-03-28 01:30 cy sent    friends/a",
    "2027-03-28 01:30 cy delayed groups/b: beaten by friends/a",
    "2027-03-28 03:30 cy sent    groups/b",
  ])
}

test "pacing and a gap work together, and a gap is only named if nothing else is in the way"
    with scenarios {
  policy = `{"daily_limit":3,"paced":true,"gap_minutes":60,"shares":{"friends":1,"groups":1}}`
  first = offer("friends", "a", 95)
  events = [
    event("01-08T09:00", [first], "ann"),
    event("01-08T09:05", [first], "bob", `{"daily_limit":1}`),
    event("01-08T09:10", [offer("friends", "b", 92, "01-08T10:30", "b")], "ann"),
    event("01-08T09:15", [offer("groups", "b", 95, "01-08T09:45")], "bob"),
    event("01-08T09:20", [offer("groups", "c", 86, "01-08T10:30")], "ann"),
    event("01-08T21:50", [first], "cy", quiet_at_night),
    event("01-08T22:10", [offer("groups", "b", 95, "01-09T12:00")], "cy"),
  ]
  expect_lines(policy, events, [
    "2027-01-08 09:00 ann sent    friends/a",
    "2027-01-08 09:05 bob sent    friends/a",
    "2027-01-08 09:10 ann delayed friends/b: beaten by the gap after friends/a",
    "2027-01-08 09:15 bob delayed groups/b: beaten by the daily limit of 1",
    "2027-01-08 09:20 ann delayed groups/c: beaten by the gap after friends/a",
    "2027-01-08 09:45 bob dropped groups/b: expired, beaten by the daily limit of 1",
    "2027-01-08 10:00 ann sent    groups/c",
    "2027-01-08 10:30 ann dropped friends/b: expired, beaten by groups/c in a close call, as groups "
      + "was underserved",
    "2027-01-08 21:50 cy sent    friends/a",
    "2027-01-08 22:10 cy delayed groups/b: beaten by quiet hours",
    "2027-01-09 07:00 cy sent    groups/b",
  ])
}

test "a message can go exactly the gap before the digest, or once its slot is freed"
    with scenarios {
  first = offer("friends", "a", 90)
  second = offer("groups", "b", 90)
  events = [
    event("01-08T18:00", [first], "ann", digest_at_seven),
    event("01-08T18:00:01", [first], "bob", digest_at_seven),
    event("01-08T18:30", [second], "ann"),
    event("01-08T19:01", [first], "cy", digest_at_seven),
    event("01-08T19:30", [second], "bob"),
  ]
  expect_lines(flat_bar(daily_limit: 4, gap_minutes: 60), events, [
    "2027-01-08 18:00 ann sent    friends/a",
    "2027-01-08 18:00 bob delayed friends/a: beaten by the gap before the digest",
    "2027-01-08 18:30 ann delayed groups/b: beaten by the gap before the digest",
    "2027-01-08 19:00 ann folded  groups/b: beaten by the gap before the digest",
    "2027-01-08 19:00 bob folded  friends/a: beaten by the gap before the digest",
    "2027-01-08 19:01 cy sent    friends/a",
    "2027-01-08 19:30 bob delayed groups/b: beaten by the gap after the digest",
    "2027-01-08 20:00 bob sent    groups/b",
  ])
}

test "a digest that's due inside a gap goes when that ends" with scenarios {
  first = offer("friends", "a", 90)
  second = offer("groups", "b", 70)
  events = [
    event("01-08T18:40", [first], "ann", digest_at_seven),
    event("01-08T18:40", [first], "bob", digest_at_seven),
    event("01-08T18:50", [second], "ann", `{"digest_at":"19:00","gap_minutes":60}`),
    event("01-08T18:50", [second], "bob", `{"digest_at":"19:00","gap_minutes":90}`),
  ]
  expect_lines(flat_bar(daily_limit: 4), events, [
    "2027-01-08 18:40 ann sent    friends/a",
    "2027-01-08 18:40 bob sent    friends/a",
    "2027-01-08 18:50 ann delayed groups/b: beaten by the gap before the digest",
    "2027-01-08 18:50 bob delayed groups/b: beaten by the gap before the digest",
    "2027-01-08 19:40 ann folded  groups/b: beaten by the gap before the digest",
    "2027-01-08 20:10 bob folded  groups/b: beaten by the gap before the digest",
  ])
}

test "a message that's withdrawn in quiet hours is dropped, and another team's with its id is sent"
    with scenarios {
  events = [
    event(
      "01-08T06:00",
      [offer("friends", "1", 90, topic: "comments"), offer("groups", "1", 80, topic: "votes")],
      preferences: quiet_at_night,
    ),
    event("01-08T06:30", [], withdrawn: [withdrawal("friends", "1")]),
  ]
  expect_lines(flat_bar(daily_limit: 10), events, [
    "2027-01-08 06:00 ann delayed friends/1: beaten by quiet hours",
    "2027-01-08 06:00 ann delayed groups/1: beaten by quiet hours",
    "2027-01-08 06:30 ann dropped friends/1: withdrawn, beaten by quiet hours",
    "2027-01-08 07:00 ann sent    groups/1",
  ])
}

test "a correction of a waiting message gets a delayed line of its own" with scenarios {
  events = [
    event("01-08T09:00", [offer("events", "1", 30, topic: "meetup")]),
    event(
      "01-08T10:00",
      [offer("events", "1", 40, expires: "01-08T12:00", topic: "meetup")],
      withdrawn: [withdrawal("events", "1")],
    ),
  ]
  expect_lines(flat_bar(daily_limit: 10), events, [
    "2027-01-08 09:00 ann delayed events/1: beaten by a bar of 50, with a score of 30",
    "2027-01-08 10:00 ann dropped events/1: withdrawn, beaten by a bar of 50, with a score of 30",
    "2027-01-08 10:00 ann delayed events/1: beaten by a bar of 50, with a score of 40",
    "2027-01-08 12:00 ann dropped events/1: expired, beaten by a bar of 50, with a score of 40",
  ])
}

test "a correction of a sent message is neither a duplicate nor a repeat" with scenarios {
  events = [
    event("01-08T09:00", [offer("events", "1", 70, topic: "meetup")]),
    event("01-08T09:10", [offer("events", "1", 70, topic: "meetup")]),
    event("01-08T09:20", [offer("events", "1", 70, topic: "meetup")], withdrawn: [
      withdrawal("events", "1"),
    ]),
    event("01-08T09:30", [offer("events", "1", 70, topic: "meetup")]),
  ]
  expect_lines(flat_bar(daily_limit: 10), events, [
    "2027-01-08 09:00 ann sent    events/1",
    "2027-01-08 09:10 ann dropped events/1: duplicate",
    "2027-01-08 09:20 ann sent    events/1",
    "2027-01-08 09:30 ann dropped events/1: duplicate",
  ])
}

test "what a withdrawn message had discounted is judged afresh at once" with scenarios {
  events = [
    event("01-08T09:00", [offer("friends", "1", 80, topic: "photos")]),
    event("01-08T09:30", [offer("groups", "2", 70, topic: "photos")]),
    event("01-08T10:00", [], withdrawn: [withdrawal("friends", "1")]),
  ]
  expect_lines(flat_bar(daily_limit: 10), events, [
    "2027-01-08 09:00 ann sent    friends/1",
    "2027-01-08 09:30 ann delayed groups/2: beaten by friends/1 on the same topic",
    "2027-01-08 10:00 ann sent    groups/2",
  ])
}

test "a withdrawn message still uses its team's share" with scenarios {
  events = [
    event("01-08T09:00", [offer("friends", "1", 80, topic: "photos")]),
    event(
      "01-09T09:00",
      [
        offer("friends", "2", 80, expires: "01-09T10:00", topic: "comments"),
        offer("groups", "1", 75, expires: "01-09T10:00", topic: "votes"),
      ],
      withdrawn: [withdrawal("friends", "1")],
    ),
  ]
  policy = flat_bar(daily_limit: 1, shares: `{"friends":1,"groups":1}`)
  expect_lines(policy, events, [
    "2027-01-08 09:00 ann sent    friends/1",
    "2027-01-09 09:00 ann sent    groups/1",
    "2027-01-09 09:00 ann delayed friends/2: beaten by groups/1 in a close call, as groups was "
      + "underserved",
    "2027-01-09 10:00 ann dropped friends/2: expired, beaten by groups/1 in a close call, as "
      + "groups was underserved",
  ])
}

test "a message can be withdrawn just before its digest or after it, and the rest stands"
    with scenarios {
  events = [
    event(
      "01-08T18:00",
      [
        offer("friends", "1", 40, topic: "photos"),
        offer("friends", "2", 30, topic: "comments"),
        offer("friends", "3", 20, topic: "birthdays"),
      ],
      preferences: digest_at_seven,
    ),
    event("01-08T19:00", [], withdrawn: [withdrawal("friends", "1")]),
    event(
      "01-09T09:00",
      [
        offer("friends", "2", 60, expires: "01-09T10:00", topic: "comments"),
        offer("friends", "3", 60, expires: "01-09T10:00", topic: "birthdays"),
      ],
      withdrawn: [withdrawal("friends", "2")],
    ),
  ]
  expect_lines(flat_bar(daily_limit: 10), events, [
    "2027-01-08 18:00 ann delayed friends/1: beaten by a bar of 50, with a score of 40",
    "2027-01-08 18:00 ann delayed friends/2: beaten by a bar of 50, with a score of 30",
    "2027-01-08 18:00 ann delayed friends/3: beaten by a bar of 50, with a score of 20",
    "2027-01-08 19:00 ann dropped friends/1: withdrawn, beaten by a bar of 50, with a score of 40",
    "2027-01-08 19:00 ann folded  friends/2: beaten by a bar of 50, with a score of 30",
    "2027-01-08 19:00 ann folded  friends/3: beaten by a bar of 50, with a score of 20",
    "2027-01-09 09:00 ann sent    friends/2",
    "2027-01-09 09:00 ann dropped friends/3: duplicate",
  ])
}

test "a withdrawal that matches nothing or is repeated does nothing" with scenarios {
  events = [
    event("01-08T09:00", [offer("friends", "1", 30, expires: "01-08T12:00", topic: "photos")]),
    event("01-08T10:00", [], withdrawn: [withdrawal("groups", "1"), withdrawal("friends", "2")]),
    event("01-08T10:00", [], "bob", withdrawn: [withdrawal("friends", "1")]),
    event("01-08T11:00", [offer("friends", "2", 60, topic: "comments")]),
    event(
      "01-08T12:00",
      [safety_notice("1")],
      preferences: `{"muted_teams":["friends"]}`,
      withdrawn: [withdrawal("friends", "1"), withdrawal("friends", "1")],
    ),
  ]
  expect_lines(flat_bar(daily_limit: 10), events, [
    "2027-01-08 09:00 ann delayed friends/1: beaten by a bar of 50, with a score of 30",
    "2027-01-08 11:00 ann sent    friends/2",
    "2027-01-08 12:00 ann dropped friends/1: withdrawn, beaten by a bar of 50, with a score of 30",
    "2027-01-08 12:00 ann sent    1: a safety notice",
  ])
}

test "a correction waits for the gap and for a slot, since the mistake has buzzed" with scenarios {
  same = offer("events", "1", 70)
  taken_back = [withdrawal("events", "1")]
  events = [
    event("01-08T09:00", [same]),
    event("01-08T09:10", [same], withdrawn: taken_back),
    event("01-08T09:20", [same], withdrawn: taken_back),
    event("01-08T12:00", [same], withdrawn: taken_back),
  ]
  expect_lines(flat_bar(daily_limit: 2, gap_minutes: 60), events, [
    "2027-01-08 09:00 ann sent    events/1",
    "2027-01-08 09:10 ann delayed events/1: beaten by the gap after events/1",
    "2027-01-08 09:20 ann dropped events/1: withdrawn, beaten by the gap after events/1",
    "2027-01-08 09:20 ann delayed events/1: beaten by the gap after events/1",
    "2027-01-08 10:00 ann sent    events/1",
    "2027-01-08 12:00 ann delayed events/1: beaten by the daily limit of 2",
    "2027-01-08 23:00 ann dropped events/1: expired, beaten by the daily limit of 2",
  ])
}

test "a small team gets its turn, though a large one is more notifications short" with scenarios {
  var events = List<Text>()
  for n in 1..=5 {
    day = (7 + n).zero_pad(2)
    expires = "01-{day}T23:00"
    first = [offer("c", "{n}x", 100, expires), offer("c", "{n}y", 100, expires)]
    rivals = [offer("a", "{n}", 90, expires), offer("b", "{n}", 95, expires)]
    events.push(event("01-{day}T09:00", first))
    events.push(event("01-{day}T10:00", rivals))
  }

  expect_lines(flat_bar(daily_limit: 3, shares: `{"a":3,"b":1,"c":1}`), events, [
    "2027-01-08 09:00 ann sent    c/1x",
    "2027-01-08 09:00 ann sent    c/1y",
    "2027-01-08 10:00 ann sent    b/1",
    "2027-01-08 10:00 ann delayed a/1: beaten by b/1",
    "2027-01-08 23:00 ann dropped a/1: expired, beaten by b/1",
    "2027-01-09 09:00 ann sent    c/2x",
    "2027-01-09 09:00 ann sent    c/2y",
    "2027-01-09 10:00 ann sent    a/2",
    "2027-01-09 10:00 ann delayed b/2: beaten by a/2 in a close call, as a was underserved",
    "2027-01-09 23:00 ann dropped b/2: expired, beaten by a/2 in a close call, as a was underserved",
    "2027-01-10 09:00 ann sent    c/3x",
    "2027-01-10 09:00 ann sent    c/3y",
    "2027-01-10 10:00 ann sent    a/3",
    "2027-01-10 10:00 ann delayed b/3: beaten by a/3 in a close call, as a was underserved",
    "2027-01-10 23:00 ann dropped b/3: expired, beaten by a/3 in a close call, as a was underserved",
    "2027-01-11 09:00 ann sent    c/4x",
    "2027-01-11 09:00 ann sent    c/4y",
    "2027-01-11 10:00 ann sent    a/4",
    "2027-01-11 10:00 ann delayed b/4: beaten by a/4 in a close call, as a was underserved",
    "2027-01-11 23:00 ann dropped b/4: expired, beaten by a/4 in a close call, as a was underserved",
    "2027-01-12 09:00 ann sent    c/5x",
    "2027-01-12 09:00 ann sent    c/5y",
    "2027-01-12 10:00 ann sent    b/5",
    "2027-01-12 10:00 ann delayed a/5: beaten by b/5",
    "2027-01-12 23:00 ann dropped a/5: expired, beaten by b/5",
  ])
}

test "a team that has had nothing is furthest behind, but only wins a call that's close"
    with scenarios {
  expires = "01-08T11:00"
  first = [
    offer("c", "1", 99, expires),
    offer("c", "2", 98, expires),
    offer("c", "3", 97, expires),
    offer("a", "1", 60, expires),
  ]
  close = [offer("a", "2", 95, expires), offer("b", "1", 90, expires)]
  not_close = [
    offer("a", "2", 90, expires),
    offer("b", "1", 85, expires),
    offer("d", "1", 95, expires),
  ]
  events = [
    event("01-08T09:00", first, "ann"),
    event("01-08T09:00", first, "bob"),
    event("01-08T10:00", close, "ann"),
    event("01-08T10:00", not_close, "bob"),
  ]
  expect_lines(flat_bar(daily_limit: 5, shares: `{"a":3,"b":1,"c":1}`), events, [
    "2027-01-08 09:00 ann sent    c/1",
    "2027-01-08 09:00 ann sent    c/2",
    "2027-01-08 09:00 ann sent    c/3",
    "2027-01-08 09:00 ann sent    a/1",
    "2027-01-08 09:00 bob sent    c/1",
    "2027-01-08 09:00 bob sent    c/2",
    "2027-01-08 09:00 bob sent    c/3",
    "2027-01-08 09:00 bob sent    a/1",
    "2027-01-08 10:00 ann sent    b/1",
    "2027-01-08 10:00 ann delayed a/2: beaten by b/1 in a close call, as b was underserved",
    "2027-01-08 10:00 bob sent    a/2",
    "2027-01-08 10:00 bob delayed b/1: beaten by a/2",
    "2027-01-08 10:00 bob delayed d/1: beaten by a/2 in a close call, as a was underserved",
    "2027-01-08 11:00 ann dropped a/2: expired, beaten by b/1 in a close call, as b was underserved",
    "2027-01-08 11:00 bob dropped b/1: expired, beaten by a/2",
    "2027-01-08 11:00 bob dropped d/1: expired, beaten by a/2 in a close call, as a was underserved",
  ])
}

test "a name that's muted twice is just muted, and stops nobody's safety notice" with scenarios {
  expires = "01-08T18:00"
  offered = [
    offer("x", "1", 90, expires),
    offer("a", "1", 90, expires, topic: "ads"),
    offer("a", "2", 90, expires),
  ]
  mutes = `{"muted_teams":["x","x"],"muted_topics":["ads","tips","ads"]}`
  events = [
    event("01-08T08:00", [offer("a", "1", 10, expires)], "ann"),
    event("01-08T09:00", offered, "bob", mutes),
    event("01-08T10:00", [safety_notice("login")], "ann"),
  ]
  expect_lines(flat_bar(daily_limit: 3), events, [
    "2027-01-08 08:00 ann delayed a/1: beaten by a bar of 50, with a score of 10",
    "2027-01-08 09:00 bob sent    a/2",
    "2027-01-08 09:00 bob dropped x/1: muted",
    "2027-01-08 09:00 bob dropped a/1: muted",
    "2027-01-08 10:00 ann sent    login: a safety notice",
    "2027-01-08 18:00 ann dropped a/1: expired, beaten by a bar of 50, with a score of 10",
  ])
}

test "teams take turns, though one withdraws each message the next day" with scenarios {
  var events = List<Text>()
  for n in 1..=4 {
    day = (7 + n).zero_pad(2)
    expires = "01-{day}T19:00"
    rivals = [offer("a", "{n}", 95, expires), offer("b", "{n}", 94, expires)]
    withdrawn: List<Text> = if n > 1 { [withdrawal("a", "{n - 1}")] } else { [] }
    events.push(event("01-{day}T09:00", rivals, withdrawn: withdrawn))
  }

  expect_lines(flat_bar(daily_limit: 1, shares: `{"a":1,"b":1}`), events, [
    "2027-01-08 09:00 ann sent    a/1",
    "2027-01-08 09:00 ann delayed b/1: beaten by a/1",
    "2027-01-08 19:00 ann dropped b/1: expired, beaten by a/1",
    "2027-01-09 09:00 ann sent    b/2",
    "2027-01-09 09:00 ann delayed a/2: beaten by b/2 in a close call, as b was underserved",
    "2027-01-09 19:00 ann dropped a/2: expired, beaten by b/2 in a close call, as b was underserved",
    "2027-01-10 09:00 ann sent    a/3",
    "2027-01-10 09:00 ann delayed b/3: beaten by a/3",
    "2027-01-10 19:00 ann dropped b/3: expired, beaten by a/3",
    "2027-01-11 09:00 ann sent    b/4",
    "2027-01-11 09:00 ann delayed a/4: beaten by b/4 in a close call, as b was underserved",
    "2027-01-11 19:00 ann dropped a/4: expired, beaten by b/4 in a close call, as b was underserved",
  ])
}

test "a correction counts toward a share, and so does the mistake if it went out" with scenarios {
  expires = "01-08T13:00"
  right = offer("a", "1", 70, expires)
  other = offer("b", "1", 60, expires)
  rivals = [offer("a", "2", 95, expires), offer("b", "2", 94, expires)]
  events = [
    event("01-08T09:00", [right, other], "ann"),
    event("01-08T09:00", [offer("a", "1", 30, expires), other], "bob", `{"daily_limit":3}`),
    event("01-08T10:00", [right], "ann", withdrawn: [withdrawal("a", "1")]),
    event("01-08T10:00", [right], "bob", withdrawn: [withdrawal("a", "1")]),
    event("01-08T11:00", rivals, "ann"),
    event("01-08T11:00", rivals, "bob"),
  ]
  expect_lines(flat_bar(daily_limit: 4, shares: `{"a":1,"b":1}`), events, [
    "2027-01-08 09:00 ann sent    a/1",
    "2027-01-08 09:00 ann sent    b/1",
    "2027-01-08 09:00 bob sent    b/1",
    "2027-01-08 09:00 bob delayed a/1: beaten by a bar of 50, with a score of 30",
    "2027-01-08 10:00 ann sent    a/1",
    "2027-01-08 10:00 bob dropped a/1: withdrawn, beaten by a bar of 50, with a score of 30",
    "2027-01-08 10:00 bob sent    a/1",
    "2027-01-08 11:00 ann sent    b/2",
    "2027-01-08 11:00 ann delayed a/2: beaten by b/2 in a close call, as b was underserved",
    "2027-01-08 11:00 bob sent    a/2",
    "2027-01-08 11:00 bob delayed b/2: beaten by a/2",
    "2027-01-08 13:00 ann dropped a/2: expired, beaten by b/2 in a close call, as b was underserved",
    "2027-01-08 13:00 bob dropped b/2: expired, beaten by a/2",
  ])
}

test "with a gap of a day, the spring clock change only makes the digests later" with scenarios {
  in_berlin = `{"zone":"Europe/Berlin","digest_at":"19:00"}`
  var events = List<Text>()
  for n in 1..=3 {
    expires = "03-{26 + n}T21:00"
    offered = [offer("a", "{n}", 95, expires), offer("b", "{n}", 10, expires)]
    events.push(event("03-{26 + n}T08:00", offered, "ann", if n == 1 { in_berlin } else { none }))
  }

  expect_lines(flat_bar(daily_limit: 3, gap_minutes: 1440), events, [
    "2027-03-27 09:00 ann delayed a/1: beaten by the gap before the digest",
    "2027-03-27 09:00 ann delayed b/1: beaten by the gap before the digest",
    "2027-03-27 19:00 ann folded  a/1: beaten by the gap before the digest",
    "2027-03-27 19:00 ann folded  b/1: beaten by the gap before the digest",
    "2027-03-28 10:00 ann delayed a/2: beaten by the gap before the digest",
    "2027-03-28 10:00 ann delayed b/2: beaten by the gap before the digest",
    "2027-03-28 20:00 ann folded  a/2: beaten by the gap before the digest",
    "2027-03-28 20:00 ann folded  b/2: beaten by the gap before the digest",
    "2027-03-29 10:00 ann delayed a/3: beaten by the gap before the digest",
    "2027-03-29 10:00 ann delayed b/3: beaten by the gap before the digest",
    "2027-03-29 20:00 ann folded  a/3: beaten by the gap before the digest",
    "2027-03-29 20:00 ann folded  b/3: beaten by the gap before the digest",
  ])
}

test "a digest that a gap puts off has an hour from its end, for what was offered in time"
    with scenarios {
  first = offer("a", "1", 90, "01-09T12:00")
  trifle = offer("a", "2", 10, "01-09T12:00")
  shorter_lived = offer("a", "2", 10, "01-09T11:00")
  events = [
    event("01-08T23:50", [first, trifle], "ann", `{"digest_at":"00:30"}`),
    event("01-08T23:50", [first, shorter_lived], "bob", early_digest_with_quiet("02:50")),
    event("01-08T23:50", [first, trifle], "cy", early_digest_with_quiet("02:49")),
    event("01-08T23:50", [first], "dee", `{"digest_at":"00:30"}`),
    event("01-09T00:31", [trifle], "dee"),
  ]
  expect_lines(flat_bar(daily_limit: 3, gap_minutes: 120), events, [
    "2027-01-08 23:50 ann sent    a/1",
    "2027-01-08 23:50 ann delayed a/2: beaten by the gap after a/1",
    "2027-01-08 23:50 bob sent    a/1",
    "2027-01-08 23:50 bob delayed a/2: beaten by the gap after a/1",
    "2027-01-08 23:50 cy sent    a/1",
    "2027-01-08 23:50 cy delayed a/2: beaten by the gap after a/1",
    "2027-01-08 23:50 dee sent    a/1",
    "2027-01-09 00:31 dee delayed a/2: beaten by the gap after a/1",
    "2027-01-09 01:50 ann folded  a/2: beaten by the gap before the digest",
    "2027-01-09 02:49 cy folded  a/2: beaten by the gap before the digest",
    "2027-01-09 11:00 bob dropped a/2: expired, beaten by a bar of 50, with a score of 10",
    "2027-01-09 12:00 dee dropped a/2: expired, beaten by a bar of 50, with a score of 10",
  ])
}

test "a message names the bar once a slot has been free, though no event comes" with scenarios {
  first = [offer("a", "1", 95, "01-08T18:00")]
  events = [
    event("01-08T09:00", first, "ann"),
    event("01-08T09:00", first, "bob"),
    event("01-08T09:00", first, "cy", quiet_at_night),
    event("01-08T09:00", first, "dee", quiet_at_night),
    event("01-08T20:00", [offer("a", "2", 10, "01-12T12:00")], "ann"),
    event("01-08T20:00", [offer("a", "2", 10, "01-09T00:00")], "bob"),
    event("01-08T20:00", [offer("a", "2", 10, "01-09T07:00")], "cy"),
    event("01-08T20:00", [offer("a", "2", 10, "01-09T07:01")], "dee"),
  ]
  expect_lines(flat_bar(daily_limit: 1), events, [
    "2027-01-08 09:00 ann sent    a/1",
    "2027-01-08 09:00 bob sent    a/1",
    "2027-01-08 09:00 cy sent    a/1",
    "2027-01-08 09:00 dee sent    a/1",
    "2027-01-08 20:00 ann delayed a/2: beaten by the daily limit of 1",
    "2027-01-08 20:00 bob delayed a/2: beaten by the daily limit of 1",
    "2027-01-08 20:00 cy delayed a/2: beaten by the daily limit of 1",
    "2027-01-08 20:00 dee delayed a/2: beaten by the daily limit of 1",
    "2027-01-09 00:00 bob dropped a/2: expired, beaten by the daily limit of 1",
    "2027-01-09 07:00 cy dropped a/2: expired, beaten by the daily limit of 1",
    "2027-01-09 07:01 dee dropped a/2: expired, beaten by a bar of 50, with a score of 10",
    "2027-01-12 12:00 ann dropped a/2: expired, beaten by a bar of 50, with a score of 10",
  ])
}

test "preferences that give only a zone clear the mutes and the quiet hours" with scenarios {
  events = [
    event(
      "01-08T01:00",
      [offer("growth", "1", 90), offer("friends", "1", 90)],
      preferences: `{"quiet_hours":{"from":"22:00","until":"07:00"},"muted_teams":["growth"]}`,
    ),
    event("01-08T02:00", [offer("growth", "2", 80)], preferences: `{"zone":"Europe/Berlin"}`),
  ]
  expect_lines(flat_bar(daily_limit: 3), events, [
    "2027-01-08 01:00 ann delayed friends/1: beaten by quiet hours",
    "2027-01-08 01:00 ann dropped growth/1: muted",
    "2027-01-08 03:00 ann sent    friends/1",
    "2027-01-08 03:00 ann sent    growth/2",
  ])
}

test "events with the same time are decided one by one, in order" with scenarios {
  events = [
    event("01-08T06:00", [offer("a", "1", 95)], preferences: quiet_at_night),
    event("01-08T06:00", [offer("a", "1", 95)], "bob", preferences: quiet_at_night),
    event("01-08T07:00", [safety_notice("login")]),
    event("01-08T07:00", withdrawn: [withdrawal("a", "1")]),
    event("01-08T07:00", [], "bob", withdrawn: [withdrawal("a", "1")]),
    event("01-08T07:00", [safety_notice("login")], "bob"),
  ]
  expect_lines(flat_bar(daily_limit: 3), events, [
    "2027-01-08 06:00 ann delayed a/1: beaten by quiet hours",
    "2027-01-08 06:00 bob delayed a/1: beaten by quiet hours",
    "2027-01-08 07:00 ann sent    login: a safety notice",
    "2027-01-08 07:00 ann sent    a/1",
    "2027-01-08 07:00 bob dropped a/1: withdrawn, beaten by quiet hours",
    "2027-01-08 07:00 bob sent    login: a safety notice",
  ])
}

test "another team waits for a withdrawn message's gap, and doesn't get its slot" with scenarios {
  events = [
    event("01-08T09:00", [offer("a", "1", 90)]),
    event("01-08T09:10", [offer("b", "1", 80)], withdrawn: [withdrawal("a", "1")]),
    event("01-08T12:00", [offer("c", "1", 99)], withdrawn: [withdrawal("b", "1")]),
  ]
  expect_lines(flat_bar(daily_limit: 2, gap_minutes: 60), events, [
    "2027-01-08 09:00 ann sent    a/1",
    "2027-01-08 09:10 ann delayed b/1: beaten by the gap after a/1",
    "2027-01-08 10:00 ann sent    b/1",
    "2027-01-08 12:00 ann delayed c/1: beaten by the daily limit of 2",
    "2027-01-08 23:00 ann dropped c/1: expired, beaten by the daily limit of 2",
  ])
}

test "a person's own limit is named, and a tie goes by expiry and then by arrival" with scenarios {
  events = [
    event(
      "01-08T06:00",
      [offer("a", "1", 90), offer("b", "1", 10, expires: "01-08T12:00")],
      "bob",
      preferences: `{"quiet_hours":{"from":"22:00","until":"07:00"},"daily_limit":1}`,
    ),
    event("01-08T09:00", [
      offer("b", "1", 80),
      offer("a", "1", 80),
      offer("c", "1", 80, expires: "01-08T22:00"),
    ]),
  ]
  expect_lines(flat_bar(daily_limit: 2), events, [
    "2027-01-08 06:00 bob delayed a/1: beaten by quiet hours",
    "2027-01-08 06:00 bob delayed b/1: beaten by quiet hours",
    "2027-01-08 07:00 bob sent    a/1",
    "2027-01-08 09:00 ann sent    c/1",
    "2027-01-08 09:00 ann sent    b/1",
    "2027-01-08 09:00 ann delayed a/1: beaten by b/1",
    "2027-01-08 12:00 bob dropped b/1: expired, beaten by the daily limit of 1",
    "2027-01-08 23:00 ann dropped a/1: expired, beaten by b/1",
  ])
}

test "a digest moves to the end of quiet hours, or of an hour that the clocks skip" with scenarios {
  events = [
    event(
      "01-08T12:00",
      [offer("a", "1", 10, expires: "01-09T12:00")],
      preferences: `{"quiet_hours":{"from":"22:00","until":"07:00"},"digest_at":"23:00"}`,
    ),
    event(
      "03-28T00:00",
      [offer("a", "1", 10, expires: "03-28T12:00")],
      "bob",
      preferences: `{"zone":"Europe/Berlin","digest_at":"02:30"}`,
    ),
  ]
  expect_lines(flat_bar(daily_limit: 3), events, [
    "2027-01-08 12:00 ann delayed a/1: beaten by a bar of 50, with a score of 10",
    "2027-01-09 07:00 ann folded  a/1: beaten by a bar of 50, with a score of 10",
    "2027-03-28 01:00 bob delayed a/1: beaten by a bar of 50, with a score of 10",
    "2027-03-28 03:00 bob folded  a/1: beaten by a bar of 50, with a score of 10",
  ])
}

test "flying west doesn't refill the allowance" with scenarios {
  events = [
    event("01-08T06:00", [offer("a", "1", 90)], preferences: `{"zone":"Europe/Berlin"}`),
    event(
      "01-08T20:00",
      [offer("a", "2", 90, expires: "01-09T20:00")],
      preferences: `{"zone":"America/Los_Angeles"}`,
    ),
  ]
  expect_lines(flat_bar(daily_limit: 1), events, [
    "2027-01-08 07:00 ann sent    a/1",
    "2027-01-08 12:00 ann delayed a/2: beaten by the daily limit of 1",
    "2027-01-09 00:00 ann sent    a/2",
  ])
}
