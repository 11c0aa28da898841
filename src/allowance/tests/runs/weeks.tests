// Runs the library through generated weeks of offers, mutes, travel and changes of mind.

import random
import tzdata
import ../../allowance {
  Allowance, Candidate, Decision, GapMinutes, Message, Percent, Policy, Preferences, RunnerUp,
  SafetyNotice, Withdrawal,
}
import ../../model { Fates, Model }
import ../../samples { clock, message, moment, quiet, reloaded, zone_named }

// With so few of each, steps often name the same one.
type Team = feed | groups | events | unlisted
type Topic = likes | friends | birthdays

// The values are close enough together to make close calls common.
data Offer {
  team: Team,
  topic: Topic,
  value: u8,
  hours_to_live: u8,
  reuses_id: Bool,       // It has the id of the last offer, which may have been any team's.
  follows_notice: Bool,  // A safety notice with the same id arrives just ahead of it.
}

table Place  | zone: Str {
  berlin     | "Europe/Berlin"
  kathmandu  | "Asia/Kathmandu"
  azores     | "Atlantic/Azores"  // Its clocks change at midnight.
  kiritimati | "Pacific/Kiritimati"
  pago_pago  | "Pacific/Pago_Pago"
}

table Sleep   | from: Str | until: Str {
  night       | "22:00"   | "07:00"
  night_shift | "08:00"   | "18:30"
  short       | "00:00"   | "02:30"
}

table DigestTime | text: Str {
  early          | "02:15"
  evening        | "18:00"
  last_thing     | "23:30"
}

type Few = Int where 0 <= it <= 6

// A policy whose numbers are small enough for a run to reach its limits.
data Tuning {
  daily_limit: Few,
  shares: [Few?; 3],
  bars: (Percent, Percent),
  repeat_discount_percent: Percent,
  close_call_percent: Percent,
  digest_size: Few,
}

fn Tuning.policy(self) -> Policy {
  var shares = Map<Text, allowance.Share>()
  for index, share in @shares {
    if share is some(weight) { shares[Team.all[index].name] = weight }
  }

  Policy {
    daily_limit: @daily_limit,
    shares,
    highest_bar: max(@bars.0, @bars.1),
    lowest_bar: min(@bars.0, @bars.1),
    repeat_discount_percent: @repeat_discount_percent,
    close_call_percent: @close_call_percent,
    digest_size: @digest_size + 1,
  }
}

type Step =
  | offer(Offer, Offer, Offer)
  | wait(quarter_hours: u8)
  | outage(hours: u8)  // The service misses its checks.
  | set_back(quarter_hours: u8)
  | glitch(days: u8)  // The clock is this far ahead for one call.
  | mute(Team?, Topic?)
  | travel(Place)
  | sleep(Sleep?)
  | digest(DigestTime?)
  | limit(u8)
  | retune(Tuning)
  | pace(Bool)
  | policy_gap(GapMinutes)
  | own_gap(GapMinutes)
  | withdraw(back: Few, team: Team?, correction: Offer?)  // It may name another team than its own.
  | notice
  | restart  // The service goes on from what it saved.

type Run {
  model: Model,
  allowance: Allowance = Allowance.new(),
  next_check: Moment? = none,
  ids: Int = 0,
  offered: List<Message> = [],
}

// Every run starts shortly before Europe changes its clocks.
fn Run.new(starts_in_autumn: Bool) -> Run {
  shares: Map<Text, allowance.Share> = Map.of_pairs([("feed", 3), ("groups", 2), ("events", 1)])
  Run {
    model: Model {
      policy: Policy { daily_limit: 4, shares, close_call_percent: 25, digest_size: 2 },
      preferences: Preferences {
        zone: zone_named(Place.berlin.zone),
        quiet_hours: quiet("22:00", "07:00"),
        digest_at: clock("18:00"),
      },
      now: moment(if starts_in_autumn { "2027-10-30T08:00:20Z" } else { "2027-03-27T08:00:00Z" }),
    },
  }
}

fn Run.decide(edit self, arrivals: [Candidate] = [], withdrawn: [Withdrawal] = []) {
  decision = @allowance.decide(@model.policy, @model.preferences, @model.now, arrivals, withdrawn)
  expected = @model.decide(arrivals, withdrawn)
  expect fates(decision) == expected
  @next_check = decision.next_check
  expect (@next_check is none) == decision.delayed.is_empty()
  if @next_check is some(next) { @expect_nothing_before(next, decision.delayed) }
}

fn fates(decision: Decision) -> Fates {
  Fates {
    safety_notices: decision.safety_notices,
    sent: decision.sent,
    folded: decision.folded,
    delayed: decision.delayed,
    dropped: decision.dropped,
  }
}

fn Run.expect_nothing_before(self, next_check: Moment, told: [RunnerUp]) {
  expect next_check > @model.now
  if @model.gap_ends() is some(end) { expect next_check <= end }
  for now in [@model.now + (next_check - @model.now) / 2, next_check - 1us] {
    var early = Model { ..@model, now }
    outcome = early.decide([])
    expect outcome == Fates { delayed: outcome.delayed }
    expect outcome.delayed.map(each => each.message) == @model.waiting
    expect kinds_of_reason(outcome.delayed) == kinds_of_reason(told)
  }
}

// An extra call may name a later bar, or another way to have no slot, but never a new kind.
type KindOfReason = rival | bar | no_slot

fn kinds_of_reason(delayed: [RunnerUp]) -> List<KindOfReason> {
  delayed.map(each => match each.beaten_by {
    :outscored(_) | :underserved_team(_) | :digest_full(_) => KindOfReason.rival
    :below_bar(_) | :repeated_topic(_) => KindOfReason.bar
    else => KindOfReason.no_slot
  })
}

fn Run.message(edit self, offer: Offer) -> Message {
  if not offer.reuses_id { @ids += 1 }
  Message {
    id: "m{@ids}",
    team: offer.team.name,
    topic: offer.topic.name,
    value: (Int(offer.value) * 7 + 60) % 101,
    expires: @model.now + (Int(offer.hours_to_live) * 5 % 73) * 1h,
  }
}

fn Run.offer(edit self, offers: [Offer]) {
  var arrivals = List<Candidate>()
  for offer in offers {
    message = @message(offer)
    if offer.follows_notice { arrivals.push(:safety(SafetyNotice { id: message.id })) }
    arrivals.push(:ordinary(message))
    @offered.push(message)
  }

  @decide(arrivals)
}

// Withdraws a recent offer and a recent delivery. A correction takes the id of the first of them.
fn Run.withdraw(edit self, back: Few, team: Team?, correction: Offer?) {
  var named = List<Message>()
  if @offered.get(@offered.size - 1 - back) is some(message) { named.push(message) }
  if @model.deliveries.get(@model.deliveries.size - 1 - back) is some(past) {
    named.push(past.message)
  }

  withdrawn = named.map(each => Withdrawal { team: team?.name else each.team, id: each.id })
  var arrivals = List<Candidate>()
  if correction is some(offer) and named.first() is some(mistake) {
    arrivals.push(:ordinary(Message { ..@message(offer), team: mistake.team, id: mistake.id }))
  }

  @decide(arrivals, withdrawn)
}

fn Run.restart(edit self) {
  restored = reloaded(@allowance)
  expect restored == @allowance
  @allowance = restored
}

fn Run.wait(edit self, duration: Duration) {
  end = @model.now + duration
  while @next_check is some(next) and next < end {
    @model.now = next
    @decide()
  }

  @model.now = end
}

fn Run.take_step(edit self, step: Step) {
  match step {
    :offer(a, b, c) => return @offer([a, b, c])
    :notice => return @decide([:safety(SafetyNotice { id: "m{@ids}" })])
    :withdraw(back, team, correction) => return @withdraw(back, team, correction)
    :restart => @restart()
    :wait(quarter_hours) => @wait(Int(quarter_hours) * 15m)
    :outage(hours) => @model.now += Int(hours) * 1h
    :set_back(quarter_hours) => @model.now -= Int(quarter_hours) * 15m
    :glitch(days) => {
      @model.now += Int(days) * 24h
      @decide()
      @model.now -= Int(days) * 24h
    }
    :mute(team, topic) => {
      @model.preferences.muted_teams = Set()
      @model.preferences.muted_topics = Set()
      if team is some(muted) { @model.preferences.muted_teams.add(muted.name) }
      if topic is some(muted) { @model.preferences.muted_topics.add(muted.name) }
    }
    :travel(place) => @model.preferences.zone = zone_named(place.zone)
    :sleep(hours) => @model.preferences.quiet_hours =
      hours.map(some_hours => quiet(some_hours.from, some_hours.until))
    :digest(choice) => @model.preferences.digest_at = choice.map(chosen => clock(chosen.text))
    :limit(limit) => @model.preferences.daily_limit = 5 - Int(limit) % 6
    :retune(tuning) => @model.policy = Policy {
      ..tuning.policy(),
      paced: @model.policy.paced,
      gap_minutes: @model.policy.gap_minutes,
    }
    :policy_gap(minutes) => @model.policy.gap_minutes = minutes
    :own_gap(minutes) => @model.preferences.gap_minutes = minutes
    :pace(paced) => @model.policy.paced = paced
  }

  @decide()
}

// Each step comes after an offer, so that there's always something at stake.
test "the library agrees with the plain model, and never checks too late" (
  starts_in_autumn: Bool,
  tuning: Tuning?,
  turns: List<(Offer, Step)>,
) {
  set_time_limit(120s)
  var run = Run.new(starts_in_autumn)
  if tuning is some(first) { run.take_step(:retune(first)) }
  for (offer, step) in turns {
    run.offer([offer])
    run.take_step(step)
  }
}

fn seeded_run(seed: Int) -> (Run, random.Rng) {
  (Run.new(starts_in_autumn: seed % 2 == 0), random.new(seed))
}

fn pick<T: Copy + Owned>(edit rng: random.Rng, choices: [T]) -> T {
  choices[rng.below(choices.size)]
}

fn random_offer(edit rng: random.Rng) -> Offer {
  Offer {
    team: pick(edit rng, Team.all),
    topic: pick(edit rng, Topic.all),
    value: u8(rng.below(256)),
    hours_to_live: u8(rng.below(4)),
    reuses_id: rng.below(4) == 0,
    follows_notice: rng.below(8) == 0,
  }
}

// The ends of the range come up often, since a rule is likeliest to slip there.
fn random_percent(edit rng: random.Rng) -> Percent { rng.between(-15, 115).clamp(0, 100) }

fn random_tuning(edit rng: random.Rng) -> Tuning {
  shares: List<Few?> = [none, 0, 1, 2, 5]
  Tuning {
    daily_limit: rng.below(7),
    shares: [pick(edit rng, shares), pick(edit rng, shares), pick(edit rng, shares)],
    bars: (random_percent(edit rng), random_percent(edit rng)),
    repeat_discount_percent: random_percent(edit rng),
    close_call_percent: random_percent(edit rng),
    digest_size: rng.below(4),
  }
}

fn random_step(edit rng: random.Rng) -> Step {
  match rng.below(42) {
    0 => :outage(u8(rng.below(256)))
    1 => :mute(pick(edit rng, Team.all), none)
    2 => :mute(none, pick(edit rng, Topic.all))
    3 => :travel(pick(edit rng, Place.all))
    4 => :sleep(pick(edit rng, Sleep.all))
    5 => :digest(pick(edit rng, DigestTime.all))
    6 => :limit(u8(rng.below(6)))
    7..=19 => :wait(u8(rng.below(48)))
    20 => :notice
    21 => :restart
    else => :offer(random_offer(edit rng), random_offer(edit rng), random_offer(edit rng))
  }
}

// Generated lists are short, and seldom build up a week of shares.
test "the library agrees with the plain model over busy months" {
  set_time_limit(120s)
  var (run, rng) = seeded_run(each(0..10))
  for _ in 0..600 { run.take_step(random_step(edit rng)) }
}

test "the library agrees with the plain model while the policy keeps changing" {
  set_time_limit(120s)
  var (run, rng) = seeded_run(each(100..110))
  for _ in 0..20 {
    run.take_step(:retune(random_tuning(edit rng)))
    for _ in 0..20 { run.take_step(random_step(edit rng)) }
  }
}

test "the library agrees with the plain model under a clock that jumps both ways" {
  set_time_limit(120s)
  var (run, rng) = seeded_run(each(200..210))
  for _ in 0..400 {
    run.take_step(match rng.below(30) {
      0 | 1 => :set_back(u8(rng.below(128)))
      2 => :glitch(u8(rng.between(4, 9)))  // It's on either side of the week that's remembered.
      else => random_step(edit rng)
    })
  }
}

test "the library agrees with the plain model over paced days" {
  set_time_limit(120s)
  var (run, rng) = seeded_run(each(500..510))
  run.take_step(:pace(true))
  for _ in 0..8 {
    for _ in 0..25 { run.take_step(random_step(edit rng)) }
    run.take_step(:retune(random_tuning(edit rng)))
  }
}

fn random_gap(edit rng: random.Rng) -> GapMinutes {
  choices: List<GapMinutes> = [0, 1, 15, 45, 60, 90, 240, 1440]
  pick(edit rng, choices)
}

test "the library agrees with the plain model while gaps come and go" {
  set_time_limit(120s)
  var (run, rng) = seeded_run(each(600..620))
  run.take_step(:own_gap(60))
  for _ in 0..200 {
    run.take_step(match rng.below(40) {
      0 => :policy_gap(random_gap(edit rng))
      1 | 2 => :own_gap(random_gap(edit rng))
      3 => :pace(rng.chance(0.5))
      4 => :retune(random_tuning(edit rng))
      5 => :set_back(u8(rng.below(16)))
      6 => :glitch(u8(rng.between(6, 9)))
      7..=15 => :wait(u8(rng.below(8)))
      else => random_step(edit rng)
    })
  }
}

fn random_withdrawal(edit rng: random.Rng) -> Step {
  team: Team? = if rng.chance(0.2) { pick(edit rng, Team.all) } else { none }
  :withdraw(rng.below(4), team, if rng.chance(0.5) { random_offer(edit rng) } else { none })
}

test "the library agrees with the plain model while teams withdraw and correct messages" {
  set_time_limit(120s)
  var (run, rng) = seeded_run(each(700..720))
  for _ in 0..200 {
    run.take_step(match rng.below(40) {
      0 => :own_gap(random_gap(edit rng))
      1 => :pace(rng.chance(0.5))
      2 => :retune(random_tuning(edit rng))
      3 => :set_back(u8(rng.below(16)))
      4..=15 => random_withdrawal(edit rng)
      else => random_step(edit rng)
    })
  }
}

// The model is asked at only two moments of each wait, which could miss a digest's hour.
test "a service that calls every minute gets nothing before the next check" {
  set_time_limit(120s)
  var (run, rng) = seeded_run(each(300..340))
  if each(false, true) {
    run.take_step(:pace(rng.chance(0.5)))
    run.take_step(:own_gap(random_gap(edit rng)))
  }

  run.take_step(:retune(random_tuning(edit rng)))
  for _ in 0..10 { run.take_step(random_step(edit rng)) }
  run.offer([Offer { ..random_offer(edit rng), hours_to_live: 10 }])
  next_check = run.next_check else return
  told = run.allowance.waiting.map(each => each.runner_up())
  var now = run.model.now + 1m
  while now < next_check {
    decision = run.allowance.decide(run.model.policy, run.model.preferences, now)
    expect fates(decision) == Fates { delayed: decision.delayed }
    expect kinds_of_reason(decision.delayed) == kinds_of_reason(told)
    now += 1m
  }
}

// In the other runs, something that could go out tomorrow is nearly always waiting.
test "a trifle that waits alone learns of the bar as soon as any call would tell it" {
  set_time_limit(120s)
  var (run, rng) = seeded_run(each(800..900))
  run.model.policy.daily_limit = rng.below(3)
  run.take_step(:sleep(if rng.chance(0.5) { none } else { pick(edit rng, Sleep.all) }))
  run.take_step(:digest(if rng.chance(0.8) { none } else { pick(edit rng, DigestTime.all) }))
  run.take_step(:own_gap(if rng.chance(0.5) { 0 } else { random_gap(edit rng) }))
  for turn in 0..10 {
    now = run.model.now
    run.decide([:ordinary(message("good-{turn}", 100, expires: now + 1m))])
    if rng.chance(0.1) { run.take_step(:glitch(9)) }
    if rng.chance(0.1) { run.take_step(:travel(pick(edit rng, Place.all))) }
    run.decide([:ordinary(message("trifle-{turn}", 1, expires: now + rng.below(72) * 1h))])
    run.wait(rng.below(48) * 1h)
  }
}

// The other runs seldom call within the hour after a digest's time.
test "the library agrees with the plain model around the digest's time" {
  set_time_limit(120s)
  var (run, rng) = seeded_run(each(400..440))
  has_gaps = each(false, true)
  has_withdrawals = each(false, true)
  run.take_step(:retune(random_tuning(edit rng)))
  run.take_step(:sleep(if rng.chance(0.5) { none } else { pick(edit rng, Sleep.all) }))
  run.take_step(:digest(pick(edit rng, DigestTime.all)))
  start = run.model.now
  for day in 0..4 {
    run.model.now = start + day * 24h
    clock = tzdata.load(Place.berlin.zone) else panic("that's a zone")
    run.model.now = (run.model.digest_ends(clock) else panic("there's a digest")) - 2m
    for _ in 0..8 {
      if has_gaps { run.take_step(:own_gap(random_gap(edit rng))) }
      run.model.now += pick(edit rng, [1us, 1m, 10m, 25m])
      run.take_step(match rng.below(8) {
        0 => :mute(pick(edit rng, Team.all), none)
        1 => :limit(u8(rng.below(6)))
        2 | 3 => :restart
        4 | 5 if has_withdrawals => random_withdrawal(edit rng)
        else => :offer(random_offer(edit rng), random_offer(edit rng), random_offer(edit rng))
      })
    }
  }
}

data Call {
  place: Place,
  quiet_hours: allowance.QuietHours?,
  digest_at: allowance.ClockTime?,
  now: Moment,
  arrivals: List<Candidate>,
  withdrawn: List<Withdrawal>,
}

test "any settings and any clock get a decision on every candidate" (
  policy: Policy,
  calls: List<Call>,
) {
  var person = Allowance.new()
  for call in calls {
    Call { place, quiet_hours, digest_at, now, arrivals, withdrawn } = call
    preferences = Preferences { zone: zone_named(place.zone), quiet_hours, digest_at }
    considered = person.waiting.size + arrivals.size
    decision = person.decide(policy, preferences, now, arrivals, withdrawn)
    delivered = decision.safety_notices.size + decision.sent.size + decision.folded.size
    expect delivered + decision.delayed.size + decision.dropped.size == considered
    if decision.next_check is some(next) { expect next > now }
    expect reloaded(person) == person
  }
}
