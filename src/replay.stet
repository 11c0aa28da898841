// Plays the part of the notification service: it keeps an allowance for each person, passes events
// to it, and calls it back when it asks.

import allowance {
  Allowance, Candidate, Decision, MessageKey, Policy, Preferences, RunnerUp, Withdrawal,
}
import json { Json }

pub data Event {
  at: Moment,
  person: Text,
  preferences: Preferences? = none,  // These replace all of the person's earlier ones.
  candidates: List<Candidate> = [],
  withdrawn: List<Withdrawal> = [],
}

pub Event is Json

pub data OutOfOrder {}

// One decision, with what it takes to report it.
pub data Entry {
  at: Moment,
  person: Str,
  zone: read allowance.TimeZone,
  decision: read Decision,
  newly_delayed: List<RunnerUp>,  // The other delayed messages were already waiting.
}

type Person {
  preferences: Preferences = Preferences {},
  allowance: Allowance = Allowance.new(),
  next_check: Moment? = none,
}

type Check { at: Moment, person: Text }

fn is_sooner(a: Check, b: Check) -> Bool { (a.at, a.person[..]) < (b.at, b.person[..]) }

pub type Replay {
  policy: Policy,
  people: Map<Text, Person> = Map(),
  checks: Heap<Check> = Heap(),  // One that's no longer its person's `next_check` is skipped.
  latest_event: Moment? = none,
}

pub fn Replay.new(take policy: Policy) -> Replay { Replay { policy } }

// An event goes before a check that's due at the same moment, so that a mute is never too late.
pub fn Replay.play<E>(edit self, event: Event, report: fn(Entry) fails E) {
  if @latest_event is some(latest) and event.at < latest { fail OutOfOrder {} }
  @latest_event = event.at
  while @checks.peek() is some(check) and check.at < event.at { @run_next_check(report) }

  edit person = @people.get_or_insert_by(event.person, () => Person {})
  if event.preferences is some(preferences) { person.preferences = preferences }
  @decide(event.person, event.at, event.candidates, event.withdrawn, report)
}

// Lets time run on until every message has gone out or been dropped.
pub fn Replay.finish<E>(edit self, report: fn(Entry) fails E) {
  while not @checks.is_empty() { @run_next_check(report) }
}

fn Replay.run_next_check<E>(edit self, report: fn(Entry) fails E) {
  check = @checks.pop(is_sooner) else return
  if @people[check.person].next_check == check.at {
    @decide(check.person, check.at, [], [], report)
  }
}

fn Replay.decide<E>(
  edit self,
  name: Str,
  at: Moment,
  arrivals: [Candidate],
  withdrawn: [Withdrawal],
  report: fn(Entry) fails E,
) {
  edit person = @people[name]
  decision = person.allowance.decide(@policy, person.preferences, at, arrivals, withdrawn)
  person.next_check = decision.next_check
  if decision.next_check is some(next) { @checks.push(Check { at: next, person: name }, is_sooner) }
  newly_delayed = delayed_arrivals(arrivals, decision)
  report(Entry { at, person: name, zone: person.preferences.zone, decision, newly_delayed })
}

// A message that's already waiting can be offered again, but each such offer is dropped as it
// arrives. So a delayed message is an arrival just if one of its offers wasn't dropped.
fn delayed_arrivals(arrivals: [Candidate], decision: Decision) -> List<RunnerUp> {
  if arrivals.is_empty() { return [] }
  var offered = Map<MessageKey, Int>(), turned_away = Map<MessageKey, Int>()
  for arrival in arrivals {
    if arrival is :ordinary(message) { offered.increment(message.key()) }
  }

  for each in decision.dropped {
    if not each.had_waited() { turned_away.increment(each.message.key()) }
  }

  decision.delayed.filter(each => {
    key = each.message.key()
    (offered.get(key) else 0) > (turned_away.get(key) else 0)
  })
}
