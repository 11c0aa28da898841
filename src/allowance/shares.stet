// Compares what each team has sent a person with its share.

import ./policies { Share }
import ./promises

pub type Ledger {
  pub readonly shares: read Map<Text, Share>,
  total_shares: i128,
  sent_by_team: Map<Text, Int> = Map(),
  total_sent: Int = 0,
  pub readonly charged: ProofOnly<List<Text>> = proof_only([]),
}
  claim @total_shares == @shares.entry_list().sum(each => each.value)
  claim @total_sent == @charged.size
  claim every team: Text {
    (@sent_by_team.get(team) else 0) == @charged.count(each => each == team)
  }

// `charged` has the team of each notification that counts.
pub fn Ledger.new(shares: Map<Text, Share>, charged: [Text]) -> Ledger {
  from shares
  claim identical(result.shares, shares) and result.charged == charged

  var ledger = Ledger { shares, total_shares: shares.values().sum(share => i128(share)) }
  for team in charged { ledger.charge(team) }
  ledger
}

pub fn Ledger.charge(edit self, team: Text) {
  claim identical(@shares, old @shares) and @charged == old @charged + [team]

  @sent_by_team.increment(team)
  @total_sent += 1
  @charged = proof_only(@charged + [team])
}

// Whether `team` is underserved, and has had a smaller part of its share than `other` has.
pub fn Ledger.is_further_behind(self, team: Str, other: Str) -> Bool {
  claim result == promises.is_further_behind(team, other, @charged, @shares)

  ours = @if_underserved(team) else return false
  theirs = @if_underserved(other) else return true

  // The fractions are multiplied out, to keep them exact.
  i128(ours.sent) * theirs.share < i128(theirs.sent) * ours.share
}

data Account { sent: Int, share: Share }

fn Ledger.if_underserved(self, team: Str) -> Account? {
  share = try @shares.get(team)
  sent = @sent_by_team.get(team) else 0
  if @total_shares * sent < i128(share) * @total_sent { Account { sent, share } } else { none }
}
