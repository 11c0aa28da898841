// What a message scores, and when a share lets it go ahead of a better one.

part of promises

pub spec fn discounted(value: Int, percent: Int, repeats: Int) -> Int {
  claim if value >= 0 and 0 <= percent <= 100 { 0 <= result <= value }

  if repeats <= 0 {
    value
  } else {
    discounted(value, percent, repeats - 1) * (100 - percent) / 100
  }
}

// `had` is all that the person has had today, whether alone or in a digest.
pub spec fn score(message: Message, had: [Message], policy: Policy) -> Int {
  claim result == message.value or had.count(each => each.topic == message.topic) > 0

  repeats = had.count(each => each.topic == message.topic)
  discounted(message.value, policy.repeat_discount_percent, repeats)
}

pub spec fn teams_of(messages: [Message]) -> [Text] { messages.map(each => each.team) }

// The team of each message that counts toward a share, which is each that went out on its own.
pub spec fn charged_teams(entries: [Interruption]) -> [Text] {
  opaque
  entries.flat_map(entry => match entry.content {
    :single(message) => [message.team]
    :withdrawn(name) => [name.team]
    :digest(_) => []
  })
}

pub spec fn times_charged(team: Str, charged: [Text]) -> Int { charged.count(each => each == team) }

// It has had less than its share of `charged`. Both sides are multiplied by the total of the
// shares.
pub spec fn is_underserved(team: Str, charged: [Text], shares: Map<Text, Share>) -> Bool {
  opaque

  claim if result { (shares.get(team) else 0) > 0 }

  due = (shares.get(team) else 0) * charged.size
  times_charged(team, charged) * shares.entry_list().sum(each => each.value) < due
}

pub spec fn is_shut_out(team: Str, charged: [Text], shares: Map<Text, Share>) -> Bool {
  is_underserved(team, charged, shares) and times_charged(team, charged) == 0
}

// It's underserved, and has had a smaller part of its share than the other team has.
pub spec fn is_further_behind(
  team: Str,
  other: Str,
  charged: [Text],
  shares: Map<Text, Share>,
) -> Bool {
  opaque

  claim if result { team != other and not is_shut_out(other, charged, shares) }

  is_underserved(team, charged, shares)
    and (not is_underserved(other, charged, shares)
      or times_charged(team, charged) * (shares.get(other) else 0)
        < times_charged(other, charged) * (shares.get(team) else 0))
}

// Being further behind puts the teams in an order, which may have ties.
pub proof fn teams_are_in_order(a: Str, b: Str, c: Str, charged: [Text], shares: Map<Text, Share>) {
  claim if is_further_behind(a, b, charged, shares) {
    not is_further_behind(b, a, charged, shares)
      and (is_further_behind(a, c, charged, shares) or is_further_behind(c, b, charged, shares))
  }
}

// The winner scores at least as much as the other, or else it's a close call and the winner's team
// is further behind its share.
pub spec fn may_go_ahead(
  winner: Message,
  other: Message,
  had: [Message],
  charged: [Text],
  policy: Policy,
) -> Bool {
  opaque

  claim if result and is_shut_out(other.team, charged, policy.shares) {
    score(winner, had, policy) >= score(other, had, policy)
  }

  gap = score(other, had, policy) - score(winner, had, policy)
  gap * 100 <= score(other, had, policy) * policy.close_call_percent
    and (gap <= 0 or is_further_behind(winner.team, other.team, charged, policy.shares))
}

// It's good enough to be sent on its own, and its team is further behind than the winner's.
pub spec fn deserves_edge(
  message: Message,
  winner: Message,
  had: [Message],
  charged: [Text],
  policy: Policy,
) -> Bool {
  opaque
  score(message, had, policy) >= policy.lowest_bar
    and is_further_behind(message.team, winner.team, charged, policy.shares)
}

// It's so far ahead of the other that they aren't a close call.
pub spec fn is_clearly_better(
  message: Message,
  other: Message,
  had: [Message],
  policy: Policy,
) -> Bool {
  opaque
  gap = score(message, had, policy) - score(other, had, policy)
  gap * 100 > score(message, had, policy) * policy.close_call_percent
}
