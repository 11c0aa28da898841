// Runs the real main on random logs, and checks every line against the library's own decisions.

import allowance {
  Allowance, Candidate, ClockTime, Message, Obstacle, Policy, Preferences, Withdrawal,
}
import json
import random
import server/scenarios { run_command }
import ../main
import ../replay { Event }

// A plain version of the command, which shares only the library with it.
data Service { policy: Policy, readers: List<Reader>, lines: List<Text> = [] }

data Reader {
  name: Text,
  preferences: Preferences = Preferences {},
  allowance: Allowance = Allowance.new(),
  next_check: Moment? = none,
}

// In alphabetical order, which settles a tie between their checks.
const names: List<Text> = ["ann", "bob", "cyd"]

fn expected_lines(policy: Policy, events: [Event]) -> List<Text> {
  var service = Service { policy, readers: names.map(name => Reader { name }) }
  for event in events {
    service.run_checks(before: event.at)
    index = names.find(event.person) else panic("that's a reader")
    if event.preferences is some(chosen) { service.readers[index].preferences = chosen }
    service.decide(index, event.at, event.candidates, event.withdrawn)
  }

  service.run_checks(before: none)
  service.lines
}

fn Service.run_checks(edit self, before: Moment?) {
  while @readers.filter_map(reader => reader.next_check).min() is some(at) {
    if before is some(end) and at >= end { return }
    @decide(@readers.find_where(reader => reader.next_check == at) else panic("it's due"), at, [])
  }
}

fn Service.decide(
  edit self,
  index: Int,
  at: Moment,
  arrivals: [Candidate],
  withdrawn: [Withdrawal] = [],
) {
  edit reader = @readers[index]
  announced = reader.allowance.waiting
    .map(each => each.message)
    .filter(each => not withdrawn.has(Withdrawal { team: each.team, id: each.id }))
  decision = reader.allowance.decide(@policy, reader.preferences, at, arrivals, withdrawn)
  reader.next_check = decision.next_check

  start = "{reader.preferences.zone.format(at)} {reader.name}"
  for each in decision.dropped {
    reason = each.beaten_by else continue
    @lines.push(
      "{start} dropped {named(each.message)}: {each.cause.name}, beaten by {words(reason)}"
    )
  }

  for each in decision.safety_notices { @lines.push("{start} sent    {each.id}: a safety notice") }
  for each in decision.sent { @lines.push("{start} sent    {named(each)}") }
  for each in decision.folded {
    @lines.push("{start} folded  {named(each.message)}: beaten by {words(each.beaten_by)}")
  }

  for each in decision.delayed {
    if announced.has(each.message) { continue }
    @lines.push("{start} delayed {named(each.message)}: beaten by {words(each.beaten_by)}")
  }

  for each in decision.dropped {
    if each.beaten_by is none {
      @lines.push("{start} dropped {named(each.message)}: {each.cause.name}")
    }
  }
}

fn named(message: Message) -> Text { message.team + "/" + message.id }

fn words(obstacle: Obstacle) -> Text {
  match obstacle {
    :outscored(by) => "{by.team}/{by.id}"
    :underserved_team(by) => "{by.team}/{by.id} in a close call, as {by.team} was underserved"
    :below_bar(by) => "a bar of {by.bar}, with a score of {by.score}"
    :repeated_topic(by) => "{by.team}/{by.id} on the same topic"
    :digest_slot => "the digest, which had the last slot"
    :digest_full(by) => "{by.team}/{by.id} for the last place in the digest"
    :daily_limit(by) => "the daily limit of {by.limit}"
    :gap_before_digest => "the gap before the digest"
    :gap_after_message(by) => "the gap after {by.team}/{by.id}"
    :gap_after_digest => "the gap after the digest"
    :quiet_hours => "quiet hours"
    :clock_went_back => panic("a log's clock never goes back")
  }
}

// Follows each message down the lines, as its team would, and knows nothing of their order.
fn expect_true_stories(lines: [Text]) {
  var waiting = Set<Text>()
  for line in lines {
    if line.ends_with("a safety notice") { continue }
    [_, _, person, fate, subject, ..] = line.words().list() else panic("that's a line")
    name = "{person} {subject.trim_suffix(":")}"
    match fate {
      "delayed" => {
        expect not waiting.has(name)
        waiting.add(name)
      }
      "dropped" => {
        if not line.contains("beaten by") { continue }  // It never waited.
        expect waiting.has(name)
        _ = waiting.swap_remove(name)
      }
      else => _ = waiting.swap_remove(name)
    }
  }

  expect waiting.is_empty()
}

fn pick(edit rng: random.Rng, choices: [Str]) -> Text { choices[rng.below(choices.size)] }

fn random_preferences(edit rng: random.Rng) -> Preferences {
  var chosen = Preferences {
    zone: allowance.TimeZone.named(pick(edit rng, ["UTC", "Europe/Berlin", "Asia/Kathmandu"]))
      else panic("that's a zone"),
  }

  night = allowance.QuietHours { from: ClockTime { hour: 22 }, until: ClockTime { hour: 7 } }
  if rng.chance(0.5) { chosen.quiet_hours = night }
  if rng.chance(0.5) { chosen.digest_at = ClockTime { hour: 18 } }
  if rng.chance(0.3) { chosen.daily_limit = rng.below(3) }
  if rng.chance(0.2) { chosen.muted_teams.add("feed") }
  if rng.chance(0.2) { chosen.muted_topics.add("likes") }
  if rng.chance(0.3) { chosen.gap_minutes = rng.below(10) * 30 }
  chosen
}

// There are few ids, so that one is often offered again just as its last message is dropped.
fn random_candidate(edit rng: random.Rng, now: Moment) -> Candidate {
  id = "m{rng.below(30)}"
  if rng.chance(0.1) { return :safety(allowance.SafetyNotice { id }) }
  :ordinary(Message {
    id,
    team: pick(edit rng, ["feed", "groups"]),
    topic: pick(edit rng, ["likes", "friends", "birthdays"]),
    value: rng.below(101),
    expires: now + rng.below(12) * 2h,
  })
}

// Some name the event's own candidates, which makes those corrections.
fn random_withdrawals(edit rng: random.Rng, candidates: [Candidate]) -> List<Withdrawal> {
  var withdrawn = List<Withdrawal>()
  for each in candidates + List.filled_by(8, _ => random_candidate(edit rng, Moment.epoch())) {
    if each is :ordinary(message) and rng.chance(0.5) {
      withdrawn.push(Withdrawal { team: message.team, id: message.id })
    }
  }

  withdrawn
}

// Events fall on the hour, so that they often meet each other, an expiry or a digest.
fn random_log(edit rng: random.Rng) -> List<Event> {
  var events = List<Event>(), at = Moment.from_seconds(1_806_105_600)  // 2027-03-27, 00:00 UTC.
  for _ in 0..80 {
    at += rng.below(2) * 2h
    var event = Event { at, person: names[rng.below(names.size)] }
    if rng.chance(0.2) { event.preferences = random_preferences(edit rng) }
    for _ in 0..rng.below(6) { event.candidates.push(random_candidate(edit rng, at)) }
    if rng.chance(0.3) {
      event.withdrawn = random_withdrawals(edit rng, event.candidates)
    }

    events.push(event)
  }

  events
}

test "the command reports each decision in full, and settles every candidate" (seed: u32)
    with scenarios {
  set_time_limit(120s)
  var rng = random.new(seed)
  events = random_log(edit rng)
  shares: Map<Text, allowance.Share> = Map.of_pairs([("feed", 1), ("groups", 2)])
  policy = Policy { daily_limit: 3, shares, close_call_percent: 30, digest_size: 2 }
  input = events.map(event => json.encode(event)).join("\n")
  scenarios.run(main.main, autostart: false, files: [("policy", json.encode(policy))], () => {
    printed = run_command("policy", input: input)
    expect printed.exit_code == 0 and printed.stderr == ""
    lines = printed.stdout.lines().map(line => copy line)
    expect_true_stories(lines)
    expect lines == expected_lines(policy, events)
    expect lines.count(line => not line.contains(" delayed "))
      == events.sum(event => event.candidates.size)
  })
}
