// What the teams would like to send.

import json { Json }

// How much a message is worth to its reader, on a scale that all teams share.
pub type Value = Int where it >= 0

pub data Message {
  id: Text,
  team: Text,
  topic: Text,
  value: Value,
  expires: Moment,  // The first moment at which it may no longer be sent.
}

// What tells one message from another. Each team numbers its own, so an id alone doesn't.
pub data MessageKey { id: Text, team: Text }

pub fn Message.key(self) -> MessageKey { MessageKey { id: @id, team: @team } }

// A team's request to take back its message with this id. It isn't just another name for a key,
// since its JSON has the team first, while decisions and saves have the id first.
pub data Withdrawal { team: Text, id: Text }

internal fn Withdrawal.key(self) -> MessageKey { MessageKey { id: @id, team: @team } }

// An account safety notice. It has no team, topic or expiry, so it can't be muted or withdrawn,
// can't expire and can't be charged to a team.
pub data SafetyNotice { id: Text }

pub type Candidate = ordinary(Message) | safety(SafetyNotice)

pub Candidate is Json { tag = :member("kind") }

pub fn Message.has_expired(self, now: Moment) -> Bool { @expires <= now }
