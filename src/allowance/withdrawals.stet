// Tells which messages one call takes back, however many it names.

import ./candidates { Message, MessageKey, Withdrawal }
import ./promises { is_withdrawn }

pub type Withdrawals { keys: Set<MessageKey>, pub readonly listed: ProofOnly<List<Withdrawal>> }
  claim every team: Text {
    every id: Text {
      @keys.has(MessageKey { team, id })
        == any each in @listed { each.team == team and each.id == id }
    }
  }

pub fn Withdrawals.new(listed: [Withdrawal]) -> Withdrawals {
  claim result.listed == listed

  keys = Set.of(listed.map(each => each.key()))
  Withdrawals { keys, listed: proof_only(listed) }
}

pub fn Withdrawals.has(self, message: Message) -> Bool {
  claim result == is_withdrawn(message, @listed)

  prove @keys.has(message.key()) == is_withdrawn(message, @listed)

  // Most calls withdraw nothing, and needn't make a key for each message.
  not @keys.is_empty() and @keys.has(message.key())
}
