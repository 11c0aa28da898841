// A message that competes in one decision.

import ./candidates { Message }
import ./decisions { Obstacle, Waiting }

pub type Entrant =
  | arrived(message: Message, at: Moment)  // It came in this call, and nothing has beaten it yet.
  | beaten(Waiting)

pub fn Entrant.message(self) -> read Message {
  match self {
    :arrived(message, _) => message
    :beaten(waiting) => waiting.message
  }
}

pub fn Entrant.beaten_by(self) -> Obstacle? {
  if self is :beaten(waiting) { waiting.beaten_by } else { none }
}

pub spec fn Entrant.offered_at(self) -> Moment? {
  match self {
    :arrived(_, at) => at
    :beaten(waiting) => waiting.offered_at
  }
}

// A message that lost to a rival at noon was beaten by that rival, and not by the night that
// followed. So a later obstacle replaces an earlier one only if it says as much.
pub fn Entrant.lose_to(edit self, take obstacle: Obstacle) {
  match edit self {
    :arrived(message, at) =>
      self = :beaten(Waiting { message, beaten_by: obstacle, offered_at: at })
    :beaten(waiting) => {
      if obstacle.detail().says_less_than(waiting.beaten_by.detail()) { return }
      waiting.beaten_by = obstacle
    }
  }
}
