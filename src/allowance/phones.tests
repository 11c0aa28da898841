// One person's allowance with its settings, as the tests of single rules drive it.

import ./allowance {
  Allowance, Candidate, DailyLimit, Decision, Message, Obstacle, Policy, Preferences, Rival,
  Withdrawal,
}
import ./samples { at, clock, message, quiet, reloaded }

pub data Phone {
  policy: Policy,
  preferences: Preferences = Preferences {},
  allowance: Allowance = Allowance.new(),
}

pub fn Phone.offer(
  edit self,
  now: Moment,
  messages: [Message] = [],
  withdrawn: [Withdrawal] = [],
) -> Decision {
  arrivals = messages.map(each => Candidate.ordinary(each))
  @allowance.decide(@policy, @preferences, now, arrivals, withdrawn)
}

pub fn Phone.restart(edit self) { @allowance = reloaded(@allowance) }

// Any message is good enough for this phone, while it has a slot.
pub fn eager_phone(daily_limit: DailyLimit) -> Phone {
  Phone { policy: Policy { daily_limit, highest_bar: 0, lowest_bar: 0 } }
}

// It's awake for 1,000 minutes, so the bar for its last slot falls by a point every 10 minutes.
pub fn choosy_phone(daily_limit: DailyLimit) -> Phone {
  Phone {
    policy: Policy { daily_limit, highest_bar: 110, lowest_bar: 10 },
    preferences: Preferences { quiet_hours: quiet("22:40", "06:00") },
  }
}

pub fn digest_phone(daily_limit: DailyLimit) -> Phone {
  Phone { ..eager_phone(daily_limit), preferences: Preferences { digest_at: clock("18:00") } }
}

// The feed has had a notification on this phone, and groups hasn't.
pub fn phone_that_owes_groups() -> Phone {
  var phone = eager_phone(1)
  phone.policy.shares = Map.of_pairs([("feed", 1), ("groups", 1)])
  _ = phone.offer(at("09:00") - 24h, [message("yesterday", 50)])
  phone
}

// It has a gap of an hour, and has had message a at noon.
pub fn spaced_phone() -> Phone {
  var phone = eager_phone(5)
  phone.preferences.gap_minutes = 60
  _ = phone.offer(at("12:00"), [message("a", 1)])
  phone
}

pub fn sent_ids(decision: Decision) -> List<Text> { decision.sent.map(each => each.id) }

pub fn folded_ids(decision: Decision) -> List<Text> { decision.folded.map(each => each.message.id) }

pub fn delayed_by(decision: Decision, id: Str) -> Obstacle? {
  decision.delayed.first_where(each => each.message.id == id)?.beaten_by
}

pub fn gap_after(id: Str) -> Obstacle { :gap_after_message(Rival { id, team: "feed" }) }
