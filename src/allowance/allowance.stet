// Shares one person's few daily notifications among competing teams.
//
// Keep an Allowance for each person, and call `decide` when candidates arrive for them or are
// withdrawn, when their preferences or the policy change, and at the last decision's `next_check`.

pub module

import json { Json }
import ./candidates
import ./contests { Contest }
import ./days { Day }
import ./decisions
import ./history { History }
import ./local_time
import ./person
import ./policies
import ./promises {
  Room, accepted, count_at, count_today, deserves_edge, has_true_cause, interruptions,
  is_clearly_better, is_wanted, is_withdrawn, keeps_reason, may_go_ahead, messages_in, messages_of,
  score, teams_of, times_marked, times_offered, with_id,
}
import ./screening
import ./shares { Ledger }
import ./wakeups
import ./withdrawals { Withdrawals }

pub type DigestSize = policies.DigestSize

// What the service supplies.
pub type Candidate = candidates.Candidate
pub type Message = candidates.Message
pub type MessageKey = candidates.MessageKey
pub type SafetyNotice = candidates.SafetyNotice
pub type Withdrawal = candidates.Withdrawal
pub type Value = candidates.Value
pub type Policy = policies.Policy
pub type Share = policies.Share
pub type Percent = policies.Percent
pub type Preferences = person.Preferences
pub type DailyLimit = person.DailyLimit
pub type GapMinutes = person.GapMinutes
pub type QuietHours = person.QuietHours
pub type ClockTime = local_time.ClockTime
pub type TimeZone = local_time.TimeZone

// What it gets back.
pub type Decision = decisions.Decision
pub type RunnerUp = decisions.RunnerUp
pub type Waiting = decisions.Waiting
pub type Dropped = decisions.Dropped
pub type DropCause = decisions.DropCause
pub type Obstacle = decisions.Obstacle
pub type Rival = MessageKey  // What a service may call the key in an Obstacle.
pub type Shortfall = decisions.Shortfall
pub type UsedUp = decisions.UsedUp

// What one person has been sent lately, and what's waiting for them.
pub type Allowance { past: History, pub readonly waiting: List<Waiting> }

// A service has to save it, or a restart would refill the day's allowance.
pub Allowance is Json { is_saved = true }

pub fn Allowance.new() -> Allowance { Allowance { past: History.new(), waiting: [] } }

// Decides what to do at `now` with the new arrivals and with all that's waiting. Whatever the
// decision says to send is counted as sent. Withdrawals come first, so an arrival can take the id
// of a message that's withdrawn in the same call.
pub fn Allowance.decide(
  edit self,
  policy: Policy,
  preferences: Preferences,
  now: Moment,
  arrivals: [Candidate] = [],
  withdrawn: [Withdrawal] = [],
) -> Decision {
  // Nothing ordinary goes out that would take the day's count over either limit.
  claim if interruptions(result) > 0 {
    count_today(@past, preferences.zone, now) <= policy.daily_limit
  }

  claim if interruptions(result) > 0 and preferences.daily_limit is some(own) {
    count_today(@past, preferences.zone, now) <= own
  }

  // That count misses nothing from the last week, and only ordinary notifications add to it.
  claim every at: Moment {
    if at > now - 168h {
      count_at(@past, at)
        == count_at(old @past, at) + (if at == now { interruptions(result) } else { 0 })
    }
  }

  // The history is the last week's, less just the messages that are withdrawn, and then exactly the
  // messages that have just gone out.
  spec week = promises.taken_back(promises.last_week(old @past, now), withdrawn)

  claim week.is_prefix_of(@past.interruptions)
  claim promises.are_entries_for(
    @past.interruptions[week.size..],
    preferences.zone,
    now,
    result.sent,
    messages_of(result.folded),
  )

  // Nothing ordinary goes out on or before the day of the latest entry that's been forgotten.
  claim @past.latest_forgotten == promises.latest_forgotten(old @past, now)
  claim @past.latest_forgotten_date == promises.latest_forgotten_date(old @past, now)
  claim if promises.has_gone_back(old @past, preferences.zone, now) { interruptions(result) == 0 }

  // Nothing ordinary goes out less than either gap from another, in this call or in the last week.
  claim if policy.gap_minutes > 0 or preferences.gap_minutes > 0 { interruptions(result) <= 1 }
  claim if interruptions(result) > 0 {
    every each in promises.last_week(old @past, now) {
      promises.are_apart(each.at, now, policy.gap_minutes)
        and promises.are_apart(each.at, now, preferences.gap_minutes)
    }
  }

  // Nor does it go out until either gap after the latest forgotten entry is over.
  claim if interruptions(result) > 0 and @past.latest_forgotten is some(at) {
    not promises.would_hold_up(at, now, policy.gap_minutes)
      and not promises.would_hold_up(at, now, preferences.gap_minutes)
  }

  claim if promises.is_quiet(preferences, now) { interruptions(result) == 0 }
  claim result.safety_notices == promises.safety_notices(arrivals)

  // Nothing muted or expired goes out, alone or in the digest.
  claim every message in result.sent { is_wanted(message, preferences, now) }
  claim every each in result.folded { is_wanted(each.message, preferences, now) }

  // No message is lost, marked twice or made up.
  claim every message: Message {
    times_marked(message, result) == times_offered(message, old @waiting, arrivals)
  }

  claim promises.as_delayed(@waiting) == result.delayed
  claim every each in result.dropped {
    each.cause is :duplicate | :withdrawn or not is_wanted(each.message, preferences, now)
  }

  // What's dropped as withdrawn is exactly what was waiting with a withdrawal's team and id.
  claim every message: Message {
    promises.times_withdrawn(message, result.dropped)
      == if is_withdrawn(message, withdrawn) {
        promises.times_waiting(message, old @waiting)
      } else {
        0
      }
  }

  // It doesn't go out or wait on, and only a new offer in this call can take its place.
  claim every message: Message {
    if is_withdrawn(message, withdrawn) {
      promises.times_accepted(message, result) <= times_offered(message, [], arrivals)
    }
  }

  // A dropped message is given its true cause, and still names what had kept it waiting.
  claim every each in result.dropped { has_true_cause(each, preferences, now) }
  claim every each in result.dropped { keeps_reason(each, old @waiting, arrivals) }

  // It's only a duplicate if its own team has one with its id that went out in the last week, or is
  // accepted now.
  claim every each in result.dropped {
    each.cause != :duplicate
      or with_id(messages_in(week), each.message.team, each.message.id) > 0
      or with_id(accepted(result), each.message.team, each.message.id) > 0
  }

  // No team's repeat of its own id is accepted.
  claim every team: Text {
    every id: Text {
      with_id(accepted(result), team, id) + min(with_id(messages_in(week), team, id), 1) <= 1
    }
  }

  // The room is worked out from the history as it was, so a withdrawal gives back no slot or gap.
  spec standing = promises.still_standing(old @waiting, withdrawn)
  spec room = Room.at(old @past, standing, policy, preferences, now)

  // Each message that's sent has a free slot, and never the one that's held for the digest.
  claim every turn in 0..result.sent.size { room.after(result.sent[..turn]).is_open() }

  // While a digest is still to come, the gap after a message is over by the digest's time.
  claim if not result.sent.is_empty()
      and room.minutes_to_digest() is not none
      and promises.digest_start(preferences, now) is some(start) {
    not promises.would_hold_up(now, start, policy.gap_minutes)
      and not promises.would_hold_up(now, start, preferences.gap_minutes)
  }

  // Shares go by the history as it was too, and only what's sent adds to them. So a withdrawal
  // never changes who is underserved, in this call or a later one.
  spec charged = promises.charged_teams(promises.last_week(old @past, now))

  claim promises.charged_teams(@past.interruptions) == charged + teams_of(result.sent)

  // Some score reaches the bar for each slot, and the winner's is at least the lowest bar.
  spec had = messages_in(promises.earlier_today(week, preferences.zone, now))
  spec waited = messages_of(result.folded + result.delayed)

  claim every turn, winner in result.sent {
    score(winner, had + result.sent[..turn], policy) >= policy.lowest_bar
      and any best in result.sent[turn..] + waited {
        score(best, had + result.sent[..turn], policy) >= room.after(result.sent[..turn]).bar()
      }
  }

  // The winner only goes ahead of a better score in a close call that a share settles.
  claim every turn, winner in result.sent {
    every other in result.sent[turn..] + waited {
      may_go_ahead(
        winner,
        other,
        had + result.sent[..turn],
        charged + teams_of(result.sent[..turn]),
        policy,
      )
    }
  }

  // A team that's further behind its share than the winner's isn't passed over in a close call.
  claim every turn, winner in result.sent {
    every other in result.sent[turn..] + waited {
      not deserves_edge(
        other,
        winner,
        had + result.sent[..turn],
        charged + teams_of(result.sent[..turn]),
        policy,
      )
        or any better in result.sent[turn..] + waited {
          is_clearly_better(better, other, had + result.sent[..turn], policy)
        }
    }
  }

  // However that's measured, an underserved team that has had nothing never loses to a worse score.
  claim every turn, winner in result.sent {
    every other in result.sent[turn..] + waited {
      not promises.is_shut_out(other.team, charged + teams_of(result.sent[..turn]), policy.shares)
        or score(winner, had + result.sent[..turn], policy)
          >= score(other, had + result.sent[..turn], policy)
    }
  }

  // While a slot is free, nothing that reaches the bar is held back.
  claim if room.after(result.sent).is_open() {
    every each in result.folded + result.delayed {
      score(each.message, had + result.sent, policy) < room.after(result.sent).bar()
    }
  }

  // However scores and bars are worked out, nobody is interrupted for a trifle, and a first-rate
  // message on a fresh topic only waits for a gap while there's a slot to spare beyond the
  // digest's.
  claim every message in result.sent { message.value >= policy.lowest_bar }
  claim if room.after(result.sent).has_slot_to_spare() {
    every each in result.folded + result.delayed {
      each.message.value < policy.highest_bar
        or (had + result.sent).count(other => other.topic == each.message.topic) > 0
    }
  }

  // A digest goes out just when it's due, and leaves a message waiting only if it's full.
  claim result.folded.size <= policy.digest_size
  claim if room.after(result.sent).is_digest_due() {
    result.delayed.is_empty() or result.folded.size == policy.digest_size
  } else {
    result.folded.is_empty()
  }

  // Once its minute is over, a digest only interrupts if something wanted was waiting in time.
  claim if not result.folded.is_empty() and promises.digest_end(preferences, now) is some(end) {
    now < end or any each in standing {
      is_wanted(each.message, preferences, now) and promises.was_offered_before(each, end)
    }
  }

  // A waiting message keeps the time at which it was offered.
  claim every each in @waiting {
    promises.is_offer_time(each.message, each.offered_at, standing, arrivals, now)
  }

  // What's named as beating a message is true of this call, or is what it named while it waited.
  claim every each in result.folded + result.delayed {
    promises.named_while_waiting(each.message, each.beaten_by, standing)
      or promises.got_no_slot(each.message, each.beaten_by, room, had, charged, result.sent)
      or promises.missed_digest(each.beaten_by, result.folded, policy)
  }

  // 1. Bring the history up to date.
  withdrawals = Withdrawals.new(withdrawn)
  @past.forget_old(now)
  @past.withdraw(withdrawals)

  // 2. Find which messages may compete, and how much room the day has for them.
  screened = screening.screen(@waiting, withdrawals, arrivals, @past, preferences, now)
  var day = Day.new(policy, preferences, now, @past, @waiting, withdrawals)
  minute = preferences.zone.minute(now)
  ledger = Ledger.new(policy.shares, @past.charged_teams())
  var contest = Contest.new(policy, ledger, screened.entrants, history.all_messages(day.earlier))

  // Proof: the contest starts from the history and the room that the claims speak of.
  prove @past.interruptions == week
  prove contest.had == had and contest.ledger.charged == charged
  proof promises.room_stays(old @past, @past, withdrawn, standing, policy, preferences, now)
  prove identical(day.room(minute), room)
  prove every message: Message {
    contest.copies_of(message) == 0 or is_wanted(message, preferences, now)
  }

  spec before_slots = contest

  // 3. Give the slots away, and then fill the digest if it's due.
  sent = contest.award_slots(edit day, minute)
  spec after_slots = contest
  folded: List<RunnerUp> = if day.is_digest_due(minute) { contest.fold_digest() } else { [] }
  if not folded.is_empty() { day.use_digest_slot() }

  // 4. Record what goes out, and keep the rest.
  @past.record(preferences.zone, now, sent, folded.map(each => each.message))
  @waiting = contest.still_waiting()
  delayed = @waiting.map(each => each.runner_up())

  // 5. Work out when to call again.
  next_check = wakeups.next_check(@waiting, contest.best_score(), day)

  // Proof: the folded and the delayed are just the messages that won no slot, with true reasons.
  prove every message in sent { is_wanted(message, preferences, now) }
  prove if room.after(sent).has_slot_to_spare() { room.after(sent).is_open() }
  prove every each in @waiting { before_slots.has_offer(each.message, each.offered_at) }
  prove every each in delayed { contest.tells(each.message, each.beaten_by) }
  prove every each in folded { after_slots.copies_of(each.message) > 0 }
  prove every each in delayed { after_slots.copies_of(each.message) > 0 }
  prove every other in messages_of(folded + delayed) { after_slots.copies_of(other) > 0 }
  prove every other: Message {
    after_slots.copies_of(other) == 0 or messages_of(folded + delayed).has(other)
  } by {
    promises.counted_is_listed(other, folded, delayed)
  }

  proof contests.competitors_are_listed(after_slots, sent, messages_of(folded + delayed))
  prove every each in folded { after_slots.tells(each.message, each.beaten_by) }
  prove every message: Message {
    every reason: Obstacle {
      if before_slots.tells(message, reason) {
        promises.named_while_waiting(message, reason, standing)
      }
    }
  }

  prove every message: Message {
    every reason: Obstacle {
      if after_slots.tells(message, reason) {
        before_slots.tells(message, reason)
          or promises.got_no_slot(message, reason, room, had, charged, sent)
      }
    }
  }

  proof screening.ids_carry_over(screened, sent, folded, delayed)

  Decision {
    safety_notices: screened.safety_notices,
    sent,
    folded,
    delayed,
    dropped: screened.dropped,
    next_check,
  }
}
