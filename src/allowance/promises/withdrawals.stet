// What a withdrawal takes back, and what it leaves.

part of promises

pub spec fn is_withdrawn(message: Message, withdrawn: [Withdrawal]) -> Bool {
  opaque
  any each in withdrawn { each.team == message.team and each.id == message.id }
}

pub spec fn still_standing(waiting: [Waiting], withdrawn: [Withdrawal]) -> [Waiting] {
  waiting.filter(each => not is_withdrawn(each.message, withdrawn))
}

pub spec fn times_waiting(message: Message, waiting: [Waiting]) -> Int {
  waiting.count(each => each.message == message)
}

pub spec fn times_accepted(message: Message, decision: Decision) -> Int {
  decision.sent.count(each => each == message)
    + decision.folded.count(each => each.message == message)
    + decision.delayed.count(each => each.message == message)
}

pub spec fn times_withdrawn(message: Message, dropped: [Dropped]) -> Int {
  dropped.count(each => each.message == message and each.cause == :withdrawn)
}

// Every entry keeps its place, its time and its date, and loses only the withdrawn messages.
pub spec fn taken_back(entries: [Interruption], withdrawn: [Withdrawal]) -> [Interruption] {
  entries.map(entry => what_is_left(entry, withdrawn))
}

pub spec fn what_is_left(entry: Interruption, withdrawn: [Withdrawal]) -> Interruption {
  content: Content = match entry.content {
    :single(message) if is_withdrawn(message, withdrawn) =>
      :withdrawn(MessageKey { id: message.id, team: message.team })
    :digest(lines) => :digest(lines.filter(line => not is_withdrawn(line, withdrawn)))
    else => entry.content
  }

  Interruption { ..entry, content }
}

// Forgetting what's old and taking back what's withdrawn leave the day's room as it was.
pub proof fn room_stays(
  before: History,
  after: History,
  withdrawn: [Withdrawal],
  waiting: [Waiting],
  policy: Policy,
  preferences: Preferences,
  now: Moment,
) {
  require after.interruptions == taken_back(last_week(before, now), withdrawn)
  require after.latest_forgotten == latest_forgotten(before, now)
  require after.latest_forgotten_date == latest_forgotten_date(before, now)
  claim identical(
    Room.at(after, waiting, policy, preferences, now),
    Room.at(before, waiting, policy, preferences, now),
  )

  spec week = last_week(before, now)
  spec minutes = gap_minutes(policy, preferences)
  nothing_to_forget(after, now)
  slots_stay_used(week, withdrawn, preferences.zone, now)
  gap_stays(week, withdrawn, after.latest_forgotten, minutes, now)
  digest_stays_put_off(
    week,
    withdrawn,
    after.latest_forgotten,
    minutes,
    digest_start(preferences, now),
  )
}

// The same slots are used, by messages and by a digest.
pub proof fn slots_stay_used(
  entries: [Interruption],
  withdrawn: [Withdrawal],
  zone: TimeZone,
  now: Moment,
) {
  spec before = earlier_today(entries, zone, now)
  spec after = earlier_today(taken_back(entries, withdrawn), zone, now)

  claim after.size == before.size
  claim after.count(each => each.content is not :digest(_))
    == before.count(each => each.content is not :digest(_))
  claim (any each in after { each.content is :digest(_) })
    == any each in before { each.content is :digest(_) }
}

pub proof fn gap_stays(
  entries: [Interruption],
  withdrawn: [Withdrawal],
  forgotten: Moment?,
  minutes: Int,
  now: Moment,
) {
  claim blocker(taken_back(entries, withdrawn), forgotten, minutes, now)
    == blocker(entries, forgotten, minutes, now)

  same_entry_is_too_close(entries, withdrawn, minutes, now)
}

proof fn same_entry_is_too_close(
  entries: [Interruption],
  withdrawn: [Withdrawal],
  minutes: Int,
  now: Moment,
) {
  claim latest_too_close(taken_back(entries, withdrawn), minutes, now)
    == latest_too_close(entries, minutes, now).map(entry => what_is_left(entry, withdrawn))

  if entries.size > 0 {
    spec rest = entries[..entries.size - 1]
    same_entry_is_too_close(rest, withdrawn, minutes, now)
    prove taken_back(entries, withdrawn)[..entries.size - 1] == taken_back(rest, withdrawn)
  }
}

pub proof fn digest_stays_put_off(
  entries: [Interruption],
  withdrawn: [Withdrawal],
  forgotten: Moment?,
  minutes: Int,
  start: Moment?,
) {
  claim if start is some(at) {
    end_of_gap_over(at, taken_back(entries, withdrawn), forgotten, minutes)
      == end_of_gap_over(at, entries, forgotten, minutes)
  }

  if start is some(at) { same_time_is_latest(entries, withdrawn, forgotten, at + 1m) }
}

proof fn same_time_is_latest(
  entries: [Interruption],
  withdrawn: [Withdrawal],
  forgotten: Moment?,
  end: Moment,
) {
  claim latest_before(end, taken_back(entries, withdrawn), forgotten)
    == latest_before(end, entries, forgotten)

  if entries.size > 0 {
    spec rest = entries[..entries.size - 1]
    same_time_is_latest(rest, withdrawn, forgotten, end)
    prove taken_back(entries, withdrawn)[..entries.size - 1] == taken_back(rest, withdrawn)
  }
}
