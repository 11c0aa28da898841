// Chooses among the messages that may be sent, and tells each of the others what beat it.

import ./candidates { Message, Value }
import ./days { Gate }
import ./decisions { Obstacle, Rival, RunnerUp, Shortfall, more_telling }

// `beaten_by` is none for a message that has only just arrived.
pub data Entrant { message: Message, beaten_by: Obstacle? }

type Contender { message: Message, beaten_by: Obstacle?, score: Value }

// The contenders stay in the order that they arrived.
pub type Contest { contenders: List<Contender> }

pub fn Contest.new(entrants: [Entrant]) -> Contest {
  contenders = entrants.map(each => Contender {
    message: each.message,
    beaten_by: each.beaten_by,
    score: each.message.value,
  })

  Contest { contenders }
}

// The least comes first: the highest score, and then the soonest to expire.
fn Contender.rank(self) -> (Int, Moment) { (-@score, @message.expires) }

// Gives one slot away, and returns the message that won it, or none if no score reaches the bar.
pub fn Contest.award_slot(edit self, bar: Value) -> Message? {
  best = try @contenders.find_min_by(each => each.rank())
  if @contenders[best].score < bar { return none }
  winner = @contenders.remove(best)
  rival = Rival { id: winner.message.id, team: winner.message.team }
  for edit loser in @contenders {
    // One that's below the bar wouldn't have had the slot anyway.
    if loser.score >= bar { loser.beaten_by = :outscored(rival) }
  }

  winner.message
}

// Returns the messages that won nothing, once `gate` lets no more through.
pub fn Contest.runners_up(self, gate: Gate) -> List<RunnerUp> {
  @contenders.map(each => RunnerUp {
    message: each.message,
    beaten_by: more_telling(each.beaten_by, each.obstacle(gate)),
  })
}

fn Contender.obstacle(self, gate: Gate) -> Obstacle {
  match gate {
    :closed(obstacle) => obstacle
    :open(bar) => :below_bar(Shortfall { score: @score, bar })
  }
}
