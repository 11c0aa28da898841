// What a withdrawal takes back, and what it leaves.

part of promises

pub spec fn is_withdrawn(message: Message, withdrawn: [Withdrawal]) -> Bool {
  any each in withdrawn { each.team == message.team and each.id == message.id }
}

pub spec fn still_standing(waiting: [Waiting], withdrawn: [Withdrawal]) -> [Waiting] {
  waiting.filter(each => not is_withdrawn(each.message, withdrawn))
}

pub spec fn times_waiting(message: Message, waiting: [Waiting]) -> Int {
  waiting.count(each => each.message == message)
}

pub spec fn times_withdrawn(message: Message, dropped: [Dropped]) -> Int {
  dropped.count(each => each.message == message and each.cause == :withdrawn)
}

// Every entry keeps its place, its time and its date, and loses only the withdrawn messages.
pub spec fn taken_back(entries: [Interruption], withdrawn: [Withdrawal]) -> [Interruption] {
  entries.map(entry => Interruption { ..entry, content: what_is_left(entry.content, withdrawn) })
}

spec fn what_is_left(content: Content, withdrawn: [Withdrawal]) -> Content {
  match content {
    :single(message) if is_withdrawn(message, withdrawn) =>
      :withdrawn(Rival { id: message.id, team: message.team })
    :digest(lines) => :digest(lines.filter(line => not is_withdrawn(line, withdrawn)))
    else => content
  }
}
