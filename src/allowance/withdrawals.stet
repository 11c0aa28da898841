// Tells which messages one call takes back, however many it names.

import ./candidates { Message, MessageKey, Withdrawal }
import ./promises { is_withdrawn }

pub type Withdrawals { keys: Set<MessageKey>, pub readonly listed: ProofOnly<List<Withdrawal>> }
  claim every team: Text {
    every id: Text {
      @keys.has(MessageKey { team, id })
        == any each in @listed { each.team == team and each.id == id }
    }
  }

pub fn Withdrawals.new(listed: [Withdrawal]) -> Withdrawals {
  claim result.listed == listed

  keys = Set.of(listed.map(each => MessageKey { team: each.team, id: each.id }))
  Withdrawals { keys, listed: proof_only(listed) }
}

pub fn Withdrawals.has(self, message: Message) -> Bool {
  claim result == is_withdrawn(message, @listed)

  @keys.has(message.key())
}
