// What a message scores, and when a share lets it go ahead of a better one.

part of promises

pub spec fn discounted(value: Int, percent: Int, repeats: Int) -> Int {
  claim if value >= 0 and 0 <= percent <= 100 { 0 <= result <= value }

  if repeats <= 0 {
    value
  } else {
    discounted(value, percent, repeats - 1) * (100 - percent) / 100
  }
}

// `had` is all that the person has had today, whether alone or in a digest.
pub spec fn score(message: Message, had: [Message], policy: Policy) -> Int {
  claim result == message.value or had.count(each => each.topic == message.topic) > 0

  repeats = had.count(each => each.topic == message.topic)
  discounted(message.value, policy.repeat_discount_percent, repeats)
}

// The messages that count toward shares, which are those that went out on their own.
pub spec fn singles_in(entries: [Interruption]) -> [Message] {
  messages_in(entries.filter(entry => entry.content is :single(_)))
}

// How far a team is behind its share of `charged`, multiplied by the total of the shares.
pub spec fn owed(team: Str, charged: [Message], shares: Map<Text, Share>) -> Int {
  opaque
  due = (shares.get(team) else 0) * charged.size
  got = charged.count(each => each.team == team) * shares.entry_list().sum(each => each.value)
  max(due - got, 0)
}

pub spec fn is_further_behind(
  winner: Message,
  other: Message,
  charged: [Message],
  policy: Policy,
) -> Bool {
  owed(winner.team, charged, policy.shares) > owed(other.team, charged, policy.shares)
}

// The winner scores at least as much as the other, or else it's a close call and the winner's team
// is further behind its share.
pub spec fn may_go_ahead(
  winner: Message,
  other: Message,
  had: [Message],
  charged: [Message],
  policy: Policy,
) -> Bool {
  opaque
  gap = score(other, had, policy) - score(winner, had, policy)
  gap * 100 <= score(other, had, policy) * policy.close_call_percent
    and (gap <= 0 or is_further_behind(winner, other, charged, policy))
}

// It's good enough to be sent on its own, and its team is further behind than the winner's.
pub spec fn deserves_edge(
  message: Message,
  winner: Message,
  had: [Message],
  charged: [Message],
  policy: Policy,
) -> Bool {
  opaque
  score(message, had, policy) >= policy.lowest_bar
    and is_further_behind(message, winner, charged, policy)
}

// It's so far ahead of the other that they aren't a close call.
pub spec fn is_clearly_better(
  message: Message,
  other: Message,
  had: [Message],
  policy: Policy,
) -> Bool {
  opaque
  gap = score(message, had, policy) - score(other, had, policy)
  gap * 100 > score(message, had, policy) * policy.close_call_percent
}
