// What a withdrawal takes back, and what it leaves.

part of promises

pub spec fn is_withdrawn(message: Message, withdrawn: [Withdrawal]) -> Bool {
  any each in withdrawn { each.team == message.team and each.id == message.id }
}

pub spec fn still_standing(waiting: [Waiting], withdrawn: [Withdrawal]) -> [Waiting] {
  waiting.filter(each => not is_withdrawn(each.message, withdrawn))
}

pub spec fn times_waiting(message: Message, waiting: [Waiting]) -> Int {
  waiting.count(each => each.message == message)
}

pub spec fn times_withdrawn(message: Message, dropped: [Dropped]) -> Int {
  dropped.count(each => each.message == message and each.cause == :withdrawn)
}
