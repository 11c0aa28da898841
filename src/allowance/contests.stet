// Chooses among the messages that may be sent, and tells each of the others what beat it.

import ./candidates { Message, Value }
import ./decisions { Obstacle, Rival, RunnerUp, more_telling }

// `beaten_by` is none for a message that has only just arrived.
pub data Entrant { message: Message, beaten_by: Obstacle? }

type Contender { message: Message, beaten_by: Obstacle?, score: Value }

// The contenders stay in the order that they arrived.
pub type Contest { contenders: List<Contender> }

pub fn Contest.new(entrants: [Entrant]) -> Contest {
  contenders = entrants.map(each => Contender {
    message: each.message,
    beaten_by: each.beaten_by,
    score: each.message.value,
  })

  Contest { contenders }
}

// The least comes first: the highest score, and then the soonest to expire.
fn Contender.rank(self) -> (Int, Moment) { (-@score, @message.expires) }

// Gives one slot away, and returns the message that won it.
pub fn Contest.award_slot(edit self) -> Message? {
  best = try @contenders.find_min_by(each => each.rank())
  winner = @contenders.remove(best)
  rival = Rival { id: winner.message.id, team: winner.message.team }
  for edit loser in @contenders { loser.beaten_by = :outscored(rival) }
  winner.message
}

// Returns the messages that won nothing.
pub fn Contest.runners_up(self, closed_by: Obstacle?) -> List<RunnerUp> {
  @contenders.map(each => {
    latest = closed_by else panic("a message is only left over if the day is closed")
    RunnerUp { message: each.message, beaten_by: more_telling(each.beaten_by, latest) }
  })
}
