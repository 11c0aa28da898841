// Shares one person's few daily notifications among competing teams.
//
// Keep an Allowance for each person, and call `decide` when candidates arrive for them, when their
// preferences or the policy change, and at the last decision's `next_check`.

pub module

import json { Json }
import ./candidates
import ./contests { Contest }
import ./days { Day }
import ./decisions
import ./history { History }
import ./local_time
import ./person
import ./policies
import ./screening
import ./shares { Ledger }
import ./wakeups

pub type DigestSize = policies.DigestSize

// What the service supplies.
pub type Candidate = candidates.Candidate
pub type Message = candidates.Message
pub type SafetyNotice = candidates.SafetyNotice
pub type Value = candidates.Value
pub type Policy = policies.Policy
pub type Share = policies.Share
pub type Percent = policies.Percent
pub type Preferences = person.Preferences
pub type DailyLimit = person.DailyLimit
pub type QuietHours = person.QuietHours
pub type ClockTime = local_time.ClockTime
pub type TimeZone = local_time.TimeZone

// What it gets back.
pub type Decision = decisions.Decision
pub type RunnerUp = decisions.RunnerUp
pub type Dropped = decisions.Dropped
pub type DropCause = decisions.DropCause
pub type Obstacle = decisions.Obstacle
pub type Rival = decisions.Rival
pub type Shortfall = decisions.Shortfall
pub type UsedUp = decisions.UsedUp

// What one person has been sent lately, and what's waiting for them.
pub type Allowance { past: History, pub readonly waiting: List<RunnerUp> }

// A service has to save it, or a restart would refill the day's allowance.
pub Allowance is Json { is_saved = true }

pub fn Allowance.new() -> Allowance { Allowance { past: History.new(), waiting: [] } }

// Decides what to do at `now` with the new arrivals and with all that's waiting. Whatever the
// decision says to send is counted as sent.
pub fn Allowance.decide(
  edit self,
  policy: Policy,
  preferences: Preferences,
  now: Moment,
  arrivals: [Candidate] = [],
) -> Decision {
  @past.forget_old(now)
  delivered = history.all_messages(@past.interruptions)
  screened = screening.screen(@waiting, arrivals, delivered, preferences, now)
  minute = preferences.zone.minute(now)
  today = @past.on_same_day(preferences.zone, now)
  var day = Day.new(policy, preferences, today, @past.may_have_forgotten(preferences.zone, now))
  ledger = Ledger.new(policy.shares, @past.charged_messages())
  var contest = Contest.new(policy, ledger, screened.entrants, history.all_messages(today))

  var sent = List<Message>()
  while day.gate(minute) is :open(bar) {
    sent.push(contest.award_slot(bar) else break)
    day.use_slot()
  }

  contest.close_slots(day.gate(minute))
  folded: List<RunnerUp> = if day.is_digest_due(minute) { contest.fold_digest() } else { [] }
  if not folded.is_empty() { day.use_digest_slot() }
  @past.record(now, sent, folded.map(each => each.message))
  @waiting = contest.runners_up()
  Decision {
    safety_notices: screened.safety_notices,
    sent,
    folded,
    delayed: @waiting,
    dropped: screened.dropped,
    next_check: wakeups.next_check(@waiting, contest.best_score(), day, preferences, now),
  }
}
