// A slow, plain version of the rules, which calls none of the library's functions. It keeps all
// that it has sent, and works every count, score and share out again from that.

import time { Date, TimeOfDay }
import tzdata
import zone
import ./candidates { Candidate, Message, MessageKey, SafetyNotice, Withdrawal }
import ./decisions { DropCause, Dropped, Obstacle, RunnerUp, Shortfall, UsedUp }
import ./person { Preferences }
import ./policies { Policy }

pub data Fates {
  safety_notices: List<SafetyNotice> = [],
  sent: List<Message> = [],
  folded: List<RunnerUp> = [],
  delayed: List<RunnerUp> = [],
  dropped: List<Dropped> = [],
}

// A moment, and the date that the person's clock showed at it.
pub data Stamp { at: Moment, date: Date }

pub data Delivery {
  stamp: Stamp,
  message: Message,
  is_folded: Bool,
  has_lapsed: Bool = false,    // It's been a week old, even if the clock has gone back since.
  is_withdrawn: Bool = false,  // It still has its slot and its gap, and uses a share.
}

pub data Model {
  policy: Policy,
  preferences: Preferences,
  now: Moment,
  deliveries: List<Delivery> = [],
  digests: List<Stamp> = [],
  waiting: List<Message> = [],
  offered_at: Map<Message, Moment> = Map(),
  is_digest_missed: Bool = false,  // In this call, its minute is over and nothing is owed to it.
  setbacks: Map<Message, List<Obstacle>> = Map(),  // All that has beaten each one, in order.
}

pub fn Model.decide(edit self, arrivals: [Candidate], withdrawn: [Withdrawal] = []) -> Fates {
  clock = tzdata.load("{@preferences.zone}") else panic("that's a zone")
  for edit past in @deliveries {
    if @now - past.stamp.at >= 168h { past.has_lapsed = true }
    if is_named(past.message, withdrawn) { past.is_withdrawn = true }
  }

  var fates = Fates {}
  for message in replace(edit @waiting, []) {
    if is_named(message, withdrawn) {
      fates.dropped.push(Dropped { message, cause: :withdrawn, beaten_by: @reason(message) })
    } else {
      @admit(message, @reason(message), edit fates)
    }
  }

  for arrival in arrivals {
    match arrival {
      :safety(notice) => fates.safety_notices.push(notice)
      :ordinary(message) => @admit(message, none, edit fates)
    }
  }

  @is_digest_missed = @digest_ends(clock) is some(end)
    and @now >= end
    and @waiting.all(message => @offered_at[message] >= end)

  while @find_winner(clock) is some(winner) {
    for index in 0..@waiting.size {
      if @defeat(clock, index, winner) is some(obstacle) { @set_back(index, obstacle) }
    }

    fates.sent.push(@deliver(clock, winner, is_folded: false))
  }

  for index in 0..@waiting.size { @set_back(index, @obstacle(clock, index)) }

  if @is_digest_due(clock) and not @waiting.is_empty() {
    @digests.push(@stamp(clock))
    while fates.folded.size < @policy.digest_size and not @waiting.is_empty() {
      message = @deliver(clock, @ranking(clock)[0], is_folded: true)
      fates.folded.push(RunnerUp { message, beaten_by: @reason(message) })
    }

    last = rival(fates.folded[fates.folded.size - 1].message)
    for index in 0..@waiting.size { @set_back(index, :digest_full(last)) }
  }

  delayed = @waiting.map(message => RunnerUp { message, beaten_by: @reason(message) })
  Fates { ..fates, delayed }
}

fn is_named(message: Message, withdrawn: [Withdrawal]) -> Bool {
  withdrawn.has(Withdrawal { team: message.team, id: message.id })
}

fn Model.admit(edit self, message: Message, beaten_by: Obstacle?, edit fates: Fates) {
  if @drop_cause(message) is some(cause) {
    fates.dropped.push(Dropped { message, cause, beaten_by })
  } else {
    if beaten_by is none {
      @setbacks[message] = []
      @offered_at[message] = @now
    }

    @waiting.push(message)
  }
}

fn Model.stamp(self, clock: zone.Zone) -> Stamp {
  Stamp { at: @now, date: clock.to_local(@now).date }
}

fn Model.deliver(edit self, clock: zone.Zone, index: Int, is_folded: Bool) -> Message {
  message = @waiting.remove(index)
  @deliveries.push(Delivery { stamp: @stamp(clock), message, is_folded })
  message
}

fn Model.this_week(self) -> List<Delivery> { @deliveries.filter(past => not past.has_lapsed) }

fn Model.has_gone_back(self, clock: zone.Zone) -> Bool {
  today = clock.to_local(@now).date
  @deliveries.any(past => past.has_lapsed and past.stamp.dates(clock).any(date => date >= today))
}

fn Model.drop_cause(self, message: Message) -> DropCause? {
  if @preferences.muted_teams.has(message.team) { return :muted }
  if @preferences.muted_topics.has(message.topic) { return :muted }
  if @now >= message.expires { return :expired }
  earlier = @waiting + @this_week().filter(past => not past.is_withdrawn).map(past => past.message)
  if earlier.any(other => other.team == message.team and other.id == message.id) {
    return :duplicate
  }

  none
}

// Its date where the person was, and where they are now.
fn Stamp.dates(self, clock: zone.Zone) -> [Date; 2] { [@date, clock.to_local(@at).date] }

fn Model.is_today(self, clock: zone.Zone, stamp: Stamp) -> Bool {
  stamp.dates(clock).has(clock.to_local(@now).date)
}

fn Model.minute(self, clock: zone.Zone) -> Int {
  clock.to_local(@now).time.ms_since_midnight() / 60_000
}

fn Model.is_quiet(self, minute: Int) -> Bool {
  hours = @preferences.quiet_hours else return false
  start = hours.from.hour * 60 + hours.from.minute
  end = hours.until.hour * 60 + hours.until.minute
  (minute - start).floor_mod(1440) < (end - start).floor_mod(1440)
}

fn Model.limit(self) -> Int {
  if @preferences.daily_limit is some(own) and own < @policy.daily_limit { return own }
  @policy.daily_limit
}

fn Model.unused_slots(self, clock: zone.Zone) -> Int {
  if @has_gone_back(clock) { return 0 }
  @limit() - @singles(clock) - @digests.count(stamp => @is_today(clock, stamp))
}

fn Model.singles(self, clock: zone.Zone) -> Int {
  @deliveries.count(past => not past.is_folded and @is_today(clock, past.stamp))
}

fn Model.is_skipped(self, clock: zone.Zone, minute: Int) -> Bool {
  wall = zone.LocalTime {
    date: clock.to_local(@now).date,
    time: TimeOfDay.from_ms_since_midnight(minute * 60_000),
  }

  clock.to_moment(wall) is :skipped(_, _)
}

fn Model.digest_minute(self, clock: zone.Zone) -> Int? {
  asked_for = try @preferences.digest_at
  var start: Int = asked_for.hour * 60 + asked_for.minute
  while @is_quiet(start) { start = (start + 1) % 1440 }
  while @is_skipped(clock, start) and start < 1439 { start += 1 }
  while @is_skipped(clock, start) { start -= 1 }
  while @is_quiet(start) { start = (start + 1) % 1440 }
  start
}

// The end of today's first minute in which the clock has reached the digest's time.
pub fn Model.digest_ends(self, clock: zone.Zone) -> Moment? {
  today = clock.to_local(@now).date
  wanted = (today, TimeOfDay.from_ms_since_midnight((try @digest_minute(clock)) * 60_000))
  var at = clock.start_of_day(today)
  loop {
    shown = clock.to_local(at)
    at += 1m
    if (shown.date, shown.time) >= wanted { return at }
  }
}

// It's none if no digest is still to come today.
fn Model.minutes_to_digest(self, clock: zone.Zone) -> Int? {
  wait = (try @digest_minute(clock)) - @minute(clock)
  if @is_digest_missed or @digests.any(stamp => @is_today(clock, stamp)) { return none }
  gap_ends = @ends_of_gaps_over_digest(clock)
  is_in_time = if gap_ends.is_empty() { wait > -60 } else { gap_ends.any(end => @now < end + 1h) }
  if is_in_time { wait } else { none }
}

fn Model.ends_of_gaps_over_digest(self, clock: zone.Zone) -> List<Moment> {
  if @gap() == 0s { return [] }
  end = @digest_ends(clock) else panic("there's a digest")
  covering = @deliveries.filter(past => end - 1m - @gap() < past.stamp.at < end)
  covering.map(past => past.stamp.at + @gap())
}

fn Model.is_digest_due(self, clock: zone.Zone) -> Bool {
  wait = @minutes_to_digest(clock) else return false
  has_come = wait <= 0 or @now >= (@digest_ends(clock) else panic("there's a digest"))
  has_come and @unused_slots(clock) > 0 and not @is_quiet(@minute(clock)) and @blocker() is none
}

fn Model.gap(self) -> Duration { max(@policy.gap_minutes, @preferences.gap_minutes) * 1m }

// The latest message that went out less than the gap from now, alone or in a digest.
fn Model.blocker(self) -> Delivery? {
  near = @deliveries.filter(past => @now - @gap() < past.stamp.at < @now + @gap())
  near.sorted_by(past => past.stamp.at).last()
}

// The end of the gap around a remembered notification, at which the library has to ask for a call.
pub fn Model.gap_ends(self) -> Moment? {
  past = try @blocker()
  if past.has_lapsed { none } else { past.stamp.at + @gap() }
}

fn Model.gap_in_the_way(self, clock: zone.Zone) -> Obstacle? {
  if @gap() > 0s and @minutes_to_digest(clock) is not none {
    start = (@digest_ends(clock) else panic("there's a digest")) - 1m
    if @now > start - @gap() { return :gap_before_digest }
  }

  past = try @blocker()
  if past.has_lapsed { return :clock_went_back }
  if past.is_folded { :gap_after_digest } else { :gap_after_message(rival(past.message)) }
}

fn Model.bar(self, clock: zone.Zone) -> Int? {
  this_minute = @minute(clock)
  free = @unused_slots(clock) - (if @minutes_to_digest(clock) is none { 0 } else { 1 })
  if free <= 0 or @is_quiet(this_minute) { return none }
  var waking = 0, left = 0
  for minute in 0..1440 {
    if @is_quiet(minute) { continue }
    waking += 1
    if minute > this_minute { left += 1 }
  }

  slots = if @policy.paced { free + @singles(clock) } else { 1 }
  rise = (@policy.highest_bar - @policy.lowest_bar) * left * slots / (waking * free)
  min(@policy.lowest_bar + rise, @policy.highest_bar)
}

fn Model.score(self, clock: zone.Zone, index: Int) -> Int {
  var score: Int = @waiting[index].value
  for past in @deliveries {
    if past.is_withdrawn { continue }
    if past.message.topic == @waiting[index].topic and @is_today(clock, past.stamp) {
      score = score * (100 - @policy.repeat_discount_percent) / 100
    }
  }

  score
}

// How much of its share a team has had, or 1 if it isn't underserved. The tests' numbers are small,
// so equal parts round alike, and unequal ones stay apart.
fn Model.part_had(self, team: Str) -> F64 {
  var due = 0, got = 0
  for past in @this_week() {
    if past.is_folded { continue }
    due += @policy.shares.get(team) else 0
    if past.message.team == team { got += @policy.shares.values().sum(share => Int(share)) }
  }

  if got < due { F64(got) / F64(due) } else { 1.0 }
}

// The positions of the waiting messages, best first.
fn Model.ranking(self, clock: zone.Zone) -> List<Int> {
  positions = List.filled_by(@waiting.size, index => Int(index))
  positions.sorted_by(index => @waiting[index].expires).sorted_by(index => -@score(clock, index))
}

fn Model.find_winner(self, clock: zone.Zone) -> Int? {
  ranking = @ranking(clock)
  var winner: Int = try ranking.first()
  best = @score(clock, winner)
  bar = try @bar(clock)
  if best < bar or @gap_in_the_way(clock) is not none { return none }
  for index in ranking {
    score = @score(clock, index)
    if score < @policy.lowest_bar { break }
    if (best - score) * 100 > best * @policy.close_call_percent { break }
    if @part_had(@waiting[index].team) < @part_had(@waiting[winner].team) { winner = index }
  }

  winner
}

fn rival(message: Message) -> MessageKey { MessageKey { id: message.id, team: message.team } }

fn Model.set_back(edit self, index: Int, obstacle: Obstacle) {
  @setbacks[@waiting[index]].push(obstacle)
}

fn is_gap(obstacle: Obstacle) -> Bool {
  obstacle is :gap_before_digest | :gap_after_message(_) | :gap_after_digest
}

// The latest of the most telling things that have beaten a message.
fn Model.reason(self, message: Message) -> Obstacle {
  all = @setbacks[message]
  all.last_where(each => each is :outscored(_) | :underserved_team(_) | :digest_full(_))
    else all.last_where(each => each is :below_bar(_) | :repeated_topic(_))
    else all.last_where(each => each is :digest_slot | :daily_limit(_) or is_gap(each))
    else all[all.size - 1]
}

// It's none if this message didn't lose the slot to the winner.
fn Model.defeat(self, clock: zone.Zone, index: Int, winner: Int) -> Obstacle? {
  score = @score(clock, index)
  if index == winner or score < try @bar(clock) { return none }
  named = rival(@waiting[winner])
  if score < @score(clock, winner) { return :outscored(named) }
  is_as_far_behind = @part_had(@waiting[index].team) == @part_had(named.team)
  if is_as_far_behind { :outscored(named) } else { :underserved_team(named) }
}

// Why a message gets no slot, once no more are being given away.
fn Model.obstacle(self, clock: zone.Zone, index: Int) -> Obstacle {
  if @has_gone_back(clock) { return :clock_went_back }
  if @is_quiet(@minute(clock)) { return :quiet_hours }
  if @unused_slots(clock) <= 0 { return :daily_limit(UsedUp { limit: @limit() }) }
  bar = @bar(clock) else return :digest_slot
  if @gap_in_the_way(clock) is some(gap) { return gap }
  message = @waiting[index]
  if message.value < bar {
    return :below_bar(Shortfall { score: @score(clock, index), bar })
  }

  earlier = @deliveries.last_where(past => {
    not past.is_withdrawn and past.message.topic == message.topic and @is_today(clock, past.stamp)
  })

  :repeated_topic(rival((earlier else panic("only a repeat scores less than its value")).message))
}
