// What a message scores, and how far below another it can be and still win.

part of promises

pub spec fn discounted(value: Int, percent: Int, repeats: Int) -> Int {
  if repeats <= 0 {
    value
  } else {
    discounted(value, percent, repeats - 1) * (100 - percent) / 100
  }
}

// `had` is all that the person has had today, whether alone or in a digest.
pub spec fn score(message: Message, had: [Message], policy: Policy) -> Int {
  repeats = had.count(each => each.topic == message.topic)
  discounted(message.value, policy.repeat_discount_percent, repeats)
}

// The winner's score is at least the other's, or falls short of it by no more than a close call.
pub spec fn holds_its_own(winner: Message, other: Message, had: [Message], policy: Policy) -> Bool {
  opaque
  gap = score(other, had, policy) - score(winner, had, policy)
  gap * 100 <= score(other, had, policy) * policy.close_call_percent
}
