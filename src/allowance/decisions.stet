// What the service is told to do with each candidate, and why.

import json { Json }
import ./candidates { Message, MessageKey, SafetyNotice, Value }
import ./person { DailyLimit }

// Each candidate that was offered or was waiting is in just one of these lists.
pub data Decision {
  safety_notices: List<SafetyNotice>,  // Send each of these now.
  sent: List<Message>,  // Send each of these now, as a notification of its own.
  folded: List<RunnerUp>,  // If there are any, send them now as one digest, in this order.
  delayed: List<RunnerUp>,  // The allowance keeps these, so don't offer them again.
  dropped: List<Dropped>,

  // When to call again if nothing else happens first. It's none if no message is delayed.
  next_check: Moment?,
}

pub data RunnerUp { message: Message, beaten_by: Obstacle }

// A delayed message, as the allowance keeps it.
pub data Waiting {
  message: Message,
  beaten_by: Obstacle,
  offered_at: Moment? = none,  // Older saved allowances don't have it.
}

internal fn Waiting.runner_up(self) -> RunnerUp {
  RunnerUp { message: @message, beaten_by: @beaten_by }
}

// What kept a message from being sent on its own.
pub type Obstacle =
  | outscored(MessageKey)         // This message scored at least as much, and took the slot.
  | underserved_team(MessageKey)  // It lost a close call to a team that was further behind.
  | below_bar(Shortfall)          // The slot is being held for something better.
  | repeated_topic(MessageKey)    // Only the discount for following this one put it below the bar.
  | digest_slot                   // The last slot is being held for the digest.
  | digest_full(MessageKey)       // This message took the last place in the digest.
  | daily_limit(UsedUp)
  | gap_before_digest              // It would hold up today's digest.
  | gap_after_message(MessageKey)  // It's too close to this message, which went out on its own.
  | gap_after_digest
  | quiet_hours
  | clock_went_back  // The clock has gone back to a day or a gap that was already forgotten.

pub data Shortfall { score: Value, bar: Value }
pub data UsedUp { limit: DailyLimit }

pub data Dropped {
  message: Message,
  cause: DropCause,
  beaten_by: Obstacle?,  // What had kept it waiting. It's none if it was dropped as it arrived.
}

// Whether it was waiting before this call, and so wasn't dropped as it arrived.
pub fn Dropped.had_waited(self) -> Bool { @beaten_by is not none }

pub type DropCause =
  | muted
  | expired
  // A message with its team and id is waiting, or went out in the last seven days. That one stands.
  | duplicate
  | withdrawn  // Its team took it back while it waited. It may be muted or expired too.

pub Decision is Json
pub Obstacle is Json { tag = :member("kind") }

// How much an obstacle tells a team, from the least to the most.
internal type Detail = wrong_time | no_slot | bar | rival

internal fn Detail.says_less_than(self, other: Detail) -> Bool { Int(self) < Int(other) }

internal fn Obstacle.detail(self) -> Detail {
  match self {
    :quiet_hours | :clock_went_back => :wrong_time
    :digest_slot | :daily_limit(_) => :no_slot
    :gap_before_digest | :gap_after_message(_) | :gap_after_digest => :no_slot
    :below_bar(_) | :repeated_topic(_) => :bar
    :outscored(_) | :underserved_team(_) | :digest_full(_) => :rival
  }
}
