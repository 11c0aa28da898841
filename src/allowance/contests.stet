// Chooses among the messages that may be sent, and tells each of the others what beat it.

import ./candidates { Message, MessageKey, Value }
import ./days { Day, Gate }
import ./decisions { Obstacle, RunnerUp, Shortfall, Waiting }
import ./entrants { Entrant }
import ./local_time { Minute }
import ./policies { Policy }
import ./promises {
  Room, deserves_edge, got_no_slot, is_clearly_better, is_further_behind, lost_a_turn, lost_to,
  may_go_ahead, missed_bar, missed_digest, teams_of,
}
import ./shares { Ledger }

type Contender {
  entrant: Entrant,
  score: Value,  // Its value, less the discounts for its topic.
}

fn Contender.message(self) -> read Message { @entrant.message() }

fn Contender.waiting(self) -> read Waiting {
  :beaten(waiting) = @entrant else panic("the slots have been closed")
  waiting
}

pub type Contest {
  pub readonly policy: read Policy,
  pub readonly ledger: Ledger,
  contenders: List<Contender>,                   // In the order that they arrived.
  delivered_by_topic: Map<Text, List<Message>>,  // What the person has had today.
  pub readonly had: ProofOnly<List<Message>>,    // The same, in order.
}
  claim every each in @contenders { each.score == promises.score(each.message(), @had, @policy) }
  claim identical(@ledger.shares, @policy.shares)
  claim every topic: Text {
    (@delivered_by_topic.get(topic) else []) == @had.filter(each => each.topic == topic)
  }

pub spec fn Contest.copies_of(self, message: Message) -> Int {
  @contenders.count(each => each.message() == message)
}

pub spec fn Contest.tells(self, message: Message, reason: Obstacle) -> Bool {
  any each in @contenders {
    each.message() == message and each.entrant.beaten_by() == reason
  }
}

pub spec fn Contest.has_offer(self, message: Message, at: Moment?) -> Bool {
  any each in @contenders {
    each.message() == message and each.entrant.offered_at() == at
  }
}

pub fn Contest.new(
  policy: Policy,
  take ledger: Ledger,
  entrants: [Entrant],
  delivered_today: [Message],
) -> Contest {
  from policy, ledger
  proved require identical(ledger.shares, policy.shares)
  claim result.ledger.charged == (old ledger).charged
  claim identical(result.policy, policy) and result.had == delivered_today
  claim every message: Message {
    result.copies_of(message) == entrants.count(each => each.message() == message)
  }

  claim every each in result.contenders { entrants.has(each.entrant) }

  delivered_by_topic = delivered_today.group_by(message => copy message.topic)
  contenders = entrants.map(each => {
    repeats = delivered_by_topic.get(each.message().topic)?.size else 0
    Contender { entrant: each, score: policy.discounted(each.message().value, repeats) }
  })

  Contest { policy, ledger, contenders, delivered_by_topic, had: proof_only(delivered_today) }
}

// The least comes first: the highest score, and then the soonest to expire.
fn Contender.rank(self) -> (Int, Moment) { (-@score, @message().expires) }

pub fn Contest.best_score(self) -> Value? { @contenders.max_by(each => each.score)?.score }

// Gives slots away for as long as the day has one and a score reaches its bar.
pub fn Contest.award_slots(edit self, edit day: Day, minute: Minute) -> List<Message> {
  proved require identical(@policy, day.room(minute).policy)
  claim day.used == old day.used + result.size
  spec room = (old day).room(minute)

  claim identical(day.room(minute), room.after(result))
  claim every turn in 0..result.size { room.after(result[..turn]).is_open() }
  claim result.is_empty() or room.is_open()
  claim result.size <= 1 or promises.gap_minutes(room.policy, room.preferences) == 0
  claim every each in @contenders {
    (old self).has_offer(each.message(), each.entrant.offered_at())
  }

  claim identical(@policy, old @policy)
  claim result.is_empty() or (day.used <= day.limit() and not day.preferences.is_quiet(minute))
  claim every message: Message {
    @copies_of(message) + result.count(each => each == message) == (old self).copies_of(message)
  }

  claim every message in result { (old self).copies_of(message) > 0 }

  spec had = old @had
  spec charged = old @ledger.charged

  claim @had == had + result
  claim @winners_earned_slots(result, had, room)
  claim @no_edge_was_missed(result, had, charged)
  claim @only_close_calls_overtook(result, had, charged)

  // It only stops when no slot is open or nothing reaches the bar.
  claim if room.after(result).is_open() {
    every other: Message {
      @copies_of(other) == 0 or promises.score(other, @had, @policy) < room.after(result).bar()
    }
  }

  // Each message that's left keeps the reason that it had, or gets a true one.
  claim every each in @contenders {
    each.entrant.beaten_by() is some(reason)
      and ((old self).tells(each.message(), reason)
        or got_no_slot(each.message(), reason, room, had, charged, result))
  }

  var sent = List<Message>()
  while day.gate(minute) is :open(bar) {
    invariant identical(@policy, old @policy) and @had == had + sent
    invariant @ledger.charged == charged + teams_of(sent)
    invariant identical(day.room(minute), room.after(sent))
    invariant @winners_earned_slots(sent, had, room)
    invariant @no_edge_was_missed(sent, had, charged)
    invariant @only_close_calls_overtook(sent, had, charged)
    invariant every each in @contenders {
      if each.entrant.beaten_by() is some(reason) {
        (old self).tells(each.message(), reason)
          or lost_a_turn(each.message(), reason, had, charged, sent, @policy)
      }
    }

    awarded = @award_slot(bar) else break
    day.use_slot(awarded)
    sent.push(awarded)
  }

  @close_slots(day.gate(minute))
  sent
}

// It competed for the slot that `sent[turn]` won. Here and below, `sent` has the winners so far,
// and `had`, `charged` and `room` are as they were before the first of them.
pub spec fn Contest.competed(self, message: Message, sent: [Message], turn: Int) -> Bool {
  require 0 <= turn < sent.size

  @copies_of(message) > 0 or sent[turn..].has(message)
}

// `waited` lists the messages that are left in the contest.
pub proof fn competitors_are_listed(contest: Contest, sent: [Message], waited: [Message]) {
  require every message in waited { contest.copies_of(message) > 0 }
  require every message: Message { contest.copies_of(message) == 0 or waited.has(message) }
  claim every turn in 0..sent.size {
    every each in sent[turn..] + waited { contest.competed(each, sent, turn) }
  }

  claim every turn in 0..sent.size {
    every message: Message {
      if contest.competed(message, sent, turn) {
        any each in sent[turn..] + waited { each == message }
      }
    }
  }
}

// Some score reached the bar for each slot, and the winner's was at least the lowest bar.
pub spec fn Contest.winners_earned_slots(
  self,
  sent: [Message],
  had: [Message],
  room: Room,
) -> Bool {
  every turn, winner in sent {
    promises.score(winner, had + sent[..turn], @policy) >= @policy.lowest_bar
      and any best: Message {
        @competed(best, sent, turn)
          and promises.score(best, had + sent[..turn], @policy) >= room.after(sent[..turn]).bar()
      }
  }
}

// A team that was further behind than a winner's only lost if its message wasn't a close call.
pub spec fn Contest.no_edge_was_missed(
  self,
  sent: [Message],
  had: [Message],
  charged: [Text],
) -> Bool {
  every turn, winner in sent {
    every other: Message {
      if @competed(other, sent, turn)
          and deserves_edge(
            other,
            winner,
            had + sent[..turn],
            charged + teams_of(sent[..turn]),
            @policy,
          ) {
        any better: Message {
          @competed(better, sent, turn)
            and is_clearly_better(better, other, had + sent[..turn], @policy)
        }
      }
    }
  }
}

// A winner only went ahead of a better score in a close call that a share settled.
pub spec fn Contest.only_close_calls_overtook(
  self,
  sent: [Message],
  had: [Message],
  charged: [Text],
) -> Bool {
  every turn, winner in sent {
    every other: Message {
      if @competed(other, sent, turn) {
        may_go_ahead(winner, other, had + sent[..turn], charged + teams_of(sent[..turn]), @policy)
      }
    }
  }
}

// Gives one slot away, and returns the message that won it, or none if no score reaches the bar.
fn Contest.award_slot(edit self, bar: Value) -> Message? {
  proved require bar >= @policy.lowest_bar
  claim every message: Message {
    @copies_of(message) + (if result == message { 1 } else { 0 }) == (old self).copies_of(message)
  }

  claim every each in @contenders {
    (old self).has_offer(each.message(), each.entrant.offered_at())
  }

  claim identical(@policy, old @policy)
  claim if result is some(winner) {
    @had == old @had + [winner]
      and @ledger.charged == old @ledger.charged + [winner.team]
      and promises.score(winner, old @had, @policy) >= @policy.lowest_bar
      and every other: Message {
        (old self).copies_of(other) == 0
          or may_go_ahead(winner, other, old @had, old @ledger.charged, @policy)
      }
  } else {
    identical(self, old self) and every each in @contenders { each.score < bar }
  }

  claim if result is some(winner) {
    any best in old @contenders {
      (old self).copies_of(best.message()) > 0
        and promises.score(best.message(), old @had, @policy) >= bar
        and every other: Message {
          (old self).copies_of(other) == 0
            or not deserves_edge(other, winner, old @had, old @ledger.charged, @policy)
            or is_clearly_better(best.message(), other, old @had, @policy)
        }
    }
  }

  claim if result is some(winner) {
    every each in @contenders {
      if each.entrant.beaten_by() is some(reason) {
        (old self).tells(each.message(), reason)
          or lost_to(winner, each.message(), reason, old @had, old @ledger.charged, @policy)
      }
    }
  }

  winner = @contenders.remove(try @find_winner(bar))
  for edit loser in @contenders {
    // One that's below the bar wouldn't have had the slot on its own.
    if loser.score >= bar { loser.entrant.lose_to(defeat(loser, winner, @ledger)) }
  }

  @ledger.charge(winner.message().team)
  @discount_topic_of(winner.message())
  winner.message()
}

// Once the best score reaches the bar, the team that's furthest behind wins, of those that are
// close to it. They needn't reach the bar themselves, since a falling bar comes to the best first.
fn Contest.find_winner(self, bar: Value) -> Int? {
  proved require bar >= @policy.lowest_bar
  claim (result is none) == every each in @contenders { each.score < bar }
  claim if result is some(index) {
    0 <= index < @contenders.size and @contenders[index].score >= @policy.lowest_bar
  }

  // A share never wins a slot for a much worse message.
  claim if result is some(index) {
    every other in @contenders {
      (other.score - @contenders[index].score) * 100 <= other.score * @policy.close_call_percent
    }
  }

  // Only a team that's further behind goes ahead of a better score.
  claim if result is some(index) {
    every other in @contenders {
      other.score <= @contenders[index].score
        or is_further_behind(
          @contenders[index].message().team,
          other.message().team,
          @ledger.charged,
          @policy.shares,
        )
    }
  }

  // No team that's further behind is passed over in a close call.
  claim if result is some(index) {
    any best in @contenders {
      best.score >= bar and every other in @contenders {
        not deserves_edge(
          other.message(),
          @contenders[index].message(),
          @had,
          @ledger.charged,
          @policy,
        ) or is_clearly_better(best.message(), other.message(), @had, @policy)
      }
    }
  }

  best_score = try @best_score()
  if best_score < bar { return none }

  var finalists = List<Int>()
  for index, each in @contenders {
    invariant if finalists.is_empty() {
      every seen in @contenders[..index] { seen.score < best_score }
    }

    invariant every seen in 0..index {
      finalists.has(seen)
        or @contenders[seen].score < @policy.lowest_bar
        or @contenders[seen].score * 100 < best_score * (100 - @policy.close_call_percent)
    }

    if each.score >= @policy.lowest_bar and @policy.is_close_call(each.score, best_score) {
      finalists.push(index)
    }
  }

  var winner = try finalists.first()
  for turn, index in finalists {
    invariant finalists.has(winner)
    invariant every seen in finalists[..turn] {
      @contenders[winner].stays_ahead_of(@contenders[seen], @ledger)
    }

    if @contenders[index].goes_before(@contenders[winner], @ledger) {
      prove every seen in finalists[..turn] {
        @contenders[index].stays_ahead_of(@contenders[seen], @ledger)
      } by {
        lead_passes_on(@contenders[index], @contenders[winner], @contenders[seen], @ledger)
      }

      winner = index
    }
  }

  winner
}

// The team that's further behind goes first, and if neither is, the better rank does.
fn Contender.goes_before(self, other: Contender, ledger: Ledger) -> Bool {
  claim if result { @stays_ahead_of(other, ledger) } else { other.stays_ahead_of(self, ledger) }

  if @rank() < other.rank() {
    not ledger.is_further_behind(other.message().team, @message().team)
  } else {
    ledger.is_further_behind(@message().team, other.message().team)
  }
}

// What the claims need of `goes_before`, which leaves out how a tie in score is broken.
spec fn Contender.stays_ahead_of(self, other: Contender, ledger: Ledger) -> Bool {
  not is_further_behind(other.message().team, @message().team, ledger.charged, ledger.shares)
    and (@score >= other.score
      or is_further_behind(@message().team, other.message().team, ledger.charged, ledger.shares))
}

proof fn lead_passes_on(a: Contender, b: Contender, c: Contender, ledger: Ledger) {
  claim if a.stays_ahead_of(b, ledger) and b.stays_ahead_of(c, ledger) {
    a.stays_ahead_of(c, ledger)
  }

  spec (x, y, z) = (a.message().team, b.message().team, c.message().team)
  promises.teams_are_in_order(x, y, z, ledger.charged, ledger.shares)
  promises.teams_are_in_order(y, z, x, ledger.charged, ledger.shares)
  promises.teams_are_in_order(z, x, y, ledger.charged, ledger.shares)
}

fn defeat(loser: Contender, winner: Contender, ledger: Ledger) -> Obstacle {
  spec is_behind =
    is_further_behind(winner.message().team, loser.message().team, ledger.charged, ledger.shares)

  claim match result {
    :underserved_team(rival) =>
      promises.names(rival, winner.message()) and loser.score >= winner.score and is_behind
    :outscored(rival) =>
      promises.names(rival, winner.message()) and (loser.score < winner.score or not is_behind)
    else => false
  }

  is_settled_by_shares = loser.score >= winner.score
    and ledger.is_further_behind(winner.message().team, loser.message().team)
  rival = winner.message().key()
  if is_settled_by_shares { :underserved_team(rival) } else { :outscored(rival) }
}

fn Contest.discount_topic_of(edit self, delivered: Message) {
  claim every message: Message { @copies_of(message) == (old self).copies_of(message) }
  claim identical(@policy, old @policy) and @had == old @had + [delivered]
  claim identical(@ledger, old @ledger)
  claim @contenders.size == old @contenders.size
  claim every index, each in @contenders { each.entrant == (old @contenders)[index].entrant }

  @had = proof_only(@had + [delivered])
  @delivered_by_topic.get_or_insert(delivered.topic, []).push(delivered)
  for edit each in @contenders {
    if each.message().topic == delivered.topic { each.score = @policy.discounted(each.score, 1) }
  }
}

// Tells each contender what has stopped it, once `gate` lets no more through.
fn Contest.close_slots(edit self, gate: Gate) {
  claim every message: Message { @copies_of(message) == (old self).copies_of(message) }
  claim identical(@policy, old @policy) and @had == old @had
  claim every each in @contenders {
    (old self).has_offer(each.message(), each.entrant.offered_at())
  }

  claim every each in @contenders {
    each.entrant.beaten_by() is some(reason)
      and ((old self).tells(each.message(), reason) or match gate {
        :closed(obstacle) => reason == obstacle
        :open(bar) => each.score >= bar or missed_bar(each.message(), reason, bar, @had, @policy)
      })
  }

  for index in 0..@contenders.size {
    latest = @obstacle_for(@contenders[index], gate)
    @contenders[index].entrant.lose_to(latest)
  }
}

fn Contest.obstacle_for(self, contender: Contender, gate: Gate) -> Obstacle {
  match gate {
    :closed(obstacle) => obstacle
    :open(bar) => {
      if contender.message().value >= bar
          and @latest_on(contender.message().topic) is some(earlier) {
        return :repeated_topic(earlier)
      }

      :below_bar(Shortfall { score: contender.score, bar })
    }
  }
}

fn Contest.latest_on(self, topic: Str) -> MessageKey? {
  delivered = try @delivered_by_topic.get(topic)
  delivered.last()?.key()
}

// Takes out the best runners-up. Topics are discounted here too, so that one can't crowd out the
// rest.
pub fn Contest.fold_digest(edit self) -> List<RunnerUp> {
  claim every message: Message {
    @copies_of(message) + result.count(each => each.message == message)
      == (old self).copies_of(message)
  }

  claim every each in @contenders {
    (old self).has_offer(each.message(), each.entrant.offered_at())
  }

  claim identical(@policy, old @policy)
  claim result.size <= @policy.digest_size
  claim result.size == @policy.digest_size or @contenders.is_empty()

  claim every each in result { (old self).tells(each.message, each.beaten_by) }
  claim every each in @contenders {
    each.entrant.beaten_by() is some(reason) and missed_digest(reason, result, @policy)
  }

  var folded = List<RunnerUp>()
  while folded.size < @policy.digest_size {
    invariant every each in folded { (old self).tells(each.message, each.beaten_by) }
    invariant every each in @contenders {
      if each.entrant.beaten_by() is some(reason) { (old self).tells(each.message(), reason) }
    }

    best = @contenders.remove(@contenders.find_min_by(each => each.rank()) else break)
    @discount_topic_of(best.message())
    folded.push(best.waiting().runner_up())
  }

  if folded.last() is some(last) {
    for edit left_out in @contenders { left_out.entrant.lose_to(:digest_full(last.message.key())) }
  }

  folded
}

pub fn Contest.still_waiting(self) -> List<Waiting> {
  claim result.size == @contenders.size
  claim every each in result { @tells(each.message, each.beaten_by) }
  claim every each in result { @has_offer(each.message, each.offered_at) }
  claim every message: Message {
    result.count(each => each.message == message) == @copies_of(message)
  }

  @contenders.map(each => each.waiting())
}
