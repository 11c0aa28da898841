// Compares what each team has sent a person with its share.

import ./candidates { Message }
import ./policies { Share }

pub type Ledger {
  shares: read Map<Text, Share>,
  total_shares: i128,
  sent_by_team: Map<Text, Int> = Map(),
  total_sent: Int = 0,
}

pub fn Ledger.new(shares: Map<Text, Share>, sent: [Message]) -> Ledger {
  from shares

  var ledger = Ledger { shares, total_shares: shares.values().sum(share => i128(share)) }
  for message in sent { ledger.charge(message.team) }
  ledger
}

pub fn Ledger.charge(edit self, team: Str) {
  @sent_by_team.increment(team)
  @total_sent += 1
}

// Returns how many notifications a team is short of its share, or 0 if it isn't underserved. To
// keep it exact, it's multiplied by the total of the shares.
pub fn Ledger.owed(self, team: Str) -> i128 {
  share = @shares.get(team) else return 0
  sent = @sent_by_team.get(team) else 0
  max(i128(share) * @total_sent - @total_shares * sent, 0)
}
