// What a message scores, and when a share lets it go ahead of a better one.

part of promises

pub spec fn discounted(value: Int, percent: Int, repeats: Int) -> Int {
  claim if value >= 0 and 0 <= percent <= 100 { 0 <= result <= value }

  if repeats <= 0 {
    value
  } else {
    discounted(value, percent, repeats - 1) * (100 - percent) / 100
  }
}

// `had` is all that the person has had today, whether alone or in a digest.
pub spec fn score(message: Message, had: [Message], policy: Policy) -> Int {
  claim result == message.value or had.count(each => each.topic == message.topic) > 0

  repeats = had.count(each => each.topic == message.topic)
  discounted(message.value, policy.repeat_discount_percent, repeats)
}

// The messages that count toward shares, which are those that went out on their own.
pub spec fn singles_in(entries: [Interruption]) -> [Message] {
  messages_in(entries.filter(entry => entry.content is :single(_)))
}

// How far a team is behind its share of `charged`, multiplied by the total of the shares.
pub spec fn owed(team: Str, charged: [Message], shares: Map<Text, Share>) -> Int {
  opaque
  due = (shares.get(team) else 0) * charged.size
  got = charged.count(each => each.team == team) * shares.entry_list().sum(each => each.value)
  max(due - got, 0)
}

pub spec fn times_charged(team: Str, charged: [Message]) -> Int {
  charged.count(each => each.team == team)
}

pub spec fn is_underserved(team: Str, charged: [Message], shares: Map<Text, Share>) -> Bool {
  owed(team, charged, shares) > 0
}

pub spec fn is_shut_out(message: Message, charged: [Message], policy: Policy) -> Bool {
  is_underserved(message.team, charged, policy.shares) and times_charged(message.team, charged) == 0
}

// Its team is underserved, and has had a smaller part of its share than the other's has.
pub spec fn is_further_behind(
  winner: Message,
  other: Message,
  charged: [Message],
  policy: Policy,
) -> Bool {
  shares = policy.shares
  is_underserved(winner.team, charged, shares)
    and (not is_underserved(other.team, charged, shares)
      or times_charged(winner.team, charged) * (shares.get(other.team) else 0)
        < times_charged(other.team, charged) * (shares.get(winner.team) else 0))
}

// The winner scores at least as much as the other, or else it's a close call and the winner's team
// is further behind its share.
pub spec fn may_go_ahead(
  winner: Message,
  other: Message,
  had: [Message],
  charged: [Message],
  policy: Policy,
) -> Bool {
  opaque
  gap = score(other, had, policy) - score(winner, had, policy)
  gap * 100 <= score(other, had, policy) * policy.close_call_percent
    and (gap <= 0 or is_further_behind(winner, other, charged, policy))
}

// It's good enough to be sent on its own, and its team is further behind than the winner's.
pub spec fn deserves_edge(
  message: Message,
  winner: Message,
  had: [Message],
  charged: [Message],
  policy: Policy,
) -> Bool {
  opaque
  score(message, had, policy) >= policy.lowest_bar
    and is_further_behind(message, winner, charged, policy)
}

// It's so far ahead of the other that they aren't a close call.
pub spec fn is_clearly_better(
  message: Message,
  other: Message,
  had: [Message],
  policy: Policy,
) -> Bool {
  opaque
  gap = score(message, had, policy) - score(other, had, policy)
  gap * 100 > score(message, had, policy) * policy.close_call_percent
}
