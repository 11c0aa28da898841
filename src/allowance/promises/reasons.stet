// What has to be true for a message to be told that something beat it.

part of promises

pub spec fn names(rival: MessageKey, message: Message) -> Bool {
  rival.id == message.id and rival.team == message.team
}

// The reason names the winner of a slot, and is right about which of the two scored more.
pub spec fn lost_to(
  winner: Message,
  loser: Message,
  reason: Obstacle,
  had: [Message],
  charged: [Text],
  policy: Policy,
) -> Bool {
  lead = score(winner, had, policy) - score(loser, had, policy)
  match reason {
    :outscored(rival) => names(rival, winner) and lead >= 0
    :underserved_team(rival) => names(rival, winner)
      and lead <= 0
      and is_further_behind(winner.team, loser.team, charged, policy.shares)
    else => false
  }
}

pub spec fn lost_a_turn(
  loser: Message,
  reason: Obstacle,
  had: [Message],
  charged: [Text],
  sent: [Message],
  policy: Policy,
) -> Bool {
  any turn, winner in sent {
    lost_to(winner, loser, reason, had + sent[..turn], charged + teams_of(sent[..turn]), policy)
  }
}

// Nothing but a gap can stop a message that reaches the bar.
spec fn Room.is_otherwise_open(self) -> Bool {
  @free_slots() >= 1 and not @has_gone_back and not is_quiet_minute(@preferences, @minute)
}

pub spec fn Room.is_closed_by(self, reason: Obstacle) -> Bool {
  match reason {
    :clock_went_back => @has_gone_back or @blocker == reason
    :quiet_hours => is_quiet_minute(@preferences, @minute)
    :daily_limit(used_up) => used_up.limit == @limit() and @used >= @limit()
    :digest_slot => @used == @limit() - 1 and @minutes_to_digest() is not none
    :gap_before_digest => @is_otherwise_open() and @gives_way_to_digest()
    :gap_after_message(_) | :gap_after_digest =>
      @is_otherwise_open() and not @gives_way_to_digest() and @blocker == reason
    else => false
  }
}

pub spec fn missed_bar(
  message: Message,
  reason: Obstacle,
  bar: Int,
  had: [Message],
  policy: Policy,
) -> Bool {
  scored = score(message, had, policy)
  scored < bar and match reason {
    :below_bar(shortfall) => shortfall.bar == bar and shortfall.score == scored
    :repeated_topic(rival) => message.value >= bar
      and any earlier in had { names(rival, earlier) and earlier.topic == message.topic }
    else => false
  }
}

// `room`, `had` and `charged` are as they were before the call sent anything.
pub spec fn got_no_slot(
  message: Message,
  reason: Obstacle,
  room: Room,
  had: [Message],
  charged: [Text],
  sent: [Message],
) -> Bool {
  opaque
  left = room.after(sent)
  lost_a_turn(message, reason, had, charged, sent, room.policy)
    or left.is_closed_by(reason)
    or (left.is_open() and missed_bar(message, reason, left.bar(), had + sent, room.policy))
}

pub spec fn missed_digest(reason: Obstacle, folded: [RunnerUp], policy: Policy) -> Bool {
  reason is :digest_full(rival)
    and folded.size == policy.digest_size
    and names(rival, folded[folded.size - 1].message)
}
