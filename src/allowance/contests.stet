// Chooses among the messages that may be sent, and tells each of the others what beat it.

import ./candidates { Message, Value }
import ./days { Gate }
import ./decisions { Obstacle, Rival, RunnerUp, Shortfall, more_telling }
import ./policies { Policy }

// `beaten_by` is none for a message that has only just arrived.
pub data Entrant { message: Message, beaten_by: Obstacle? }

type Contender {
  message: Message,
  beaten_by: Obstacle?,
  score: Value,  // Its value, less the discounts for its topic.
}

pub type Contest {
  policy: read Policy,
  contenders: List<Contender>,                   // In the order that they arrived.
  delivered_by_topic: Map<Text, List<Message>>,  // What the person has had today.
}

pub fn Contest.new(policy: Policy, entrants: [Entrant], delivered_today: [Message]) -> Contest {
  from policy

  delivered_by_topic = delivered_today.group_by(message => copy message.topic)
  contenders = entrants.map(each => {
    repeats = delivered_by_topic.get(each.message.topic)?.size else 0
    score = policy.discounted(each.message.value, repeats)
    Contender { message: each.message, beaten_by: each.beaten_by, score }
  })

  Contest { policy, contenders, delivered_by_topic }
}

// The least comes first: the highest score, and then the soonest to expire.
fn Contender.rank(self) -> (Int, Moment) { (-@score, @message.expires) }

// Gives one slot away, and returns the message that won it, or none if no score reaches the bar.
pub fn Contest.award_slot(edit self, bar: Value) -> Message? {
  best = try @contenders.find_min_by(each => each.rank())
  if @contenders[best].score < bar { return none }
  winner = @contenders.remove(best)
  rival = Rival.of(winner.message)
  for edit loser in @contenders {
    // One that's below the bar wouldn't have had the slot anyway.
    if loser.score >= bar { loser.beaten_by = :outscored(rival) }
  }

  @discount_topic_of(winner.message)
  winner.message
}

fn Contest.discount_topic_of(edit self, delivered: Message) {
  @delivered_by_topic.get_or_insert(delivered.topic, []).push(delivered)
  for edit each in @contenders {
    if each.message.topic == delivered.topic { each.score = @policy.discounted(each.score, 1) }
  }
}

// Returns the messages that won nothing, once `gate` lets no more through.
pub fn Contest.runners_up(self, gate: Gate) -> List<RunnerUp> {
  @contenders.map(each => RunnerUp {
    message: each.message,
    beaten_by: more_telling(each.beaten_by, @obstacle_for(each, gate)),
  })
}

fn Contest.obstacle_for(self, contender: Contender, gate: Gate) -> Obstacle {
  match gate {
    :closed(obstacle) => obstacle
    :open(bar) => {
      if contender.message.value >= bar and @latest_on(contender.message.topic) is some(earlier) {
        return :repeated_topic(earlier)
      }

      :below_bar(Shortfall { score: contender.score, bar })
    }
  }
}

fn Contest.latest_on(self, topic: Str) -> Rival? {
  delivered = try @delivered_by_topic.get(topic)
  Rival.of(try delivered.last())
}
