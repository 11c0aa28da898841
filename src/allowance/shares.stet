// Compares what each team has sent a person with its share.

import ./candidates { Message }
import ./policies { Share }
import ./promises

pub type Ledger {
  pub readonly shares: read Map<Text, Share>,
  total_shares: i128,
  sent_by_team: Map<Text, Int> = Map(),
  total_sent: Int = 0,
  pub readonly charged: ProofOnly<List<Message>> = proof_only([]),
}
  claim @total_shares == @shares.entry_list().sum(each => each.value)
  claim @total_sent == @charged.size
  claim every team: Text {
    (@sent_by_team.get(team) else 0) == @charged.count(each => each.team == team)
  }

pub fn Ledger.new(shares: Map<Text, Share>, sent: [Message]) -> Ledger {
  from shares
  claim identical(result.shares, shares) and result.charged == sent

  var ledger = Ledger { shares, total_shares: shares.values().sum(share => i128(share)) }
  for message in sent { ledger.charge(message) }
  ledger
}

pub fn Ledger.charge(edit self, message: Message) {
  claim identical(@shares, old @shares) and @charged == old @charged + [message]

  @sent_by_team.increment(message.team)
  @total_sent += 1
  @charged = proof_only(@charged + [message])
}

// Returns how many notifications a team is short of its share, or 0 if it isn't underserved. To
// keep it exact, it's multiplied by the total of the shares.
pub fn Ledger.owed(self, team: Str) -> i128 {
  claim result == promises.owed(team, @charged, @shares)

  share = @shares.get(team) else return 0
  sent = @sent_by_team.get(team) else 0
  max(i128(share) * @total_sent - @total_shares * sent, 0)
}
