// Sorts out which candidates have to compete for a slot.

import ./candidates { Candidate, Message, SafetyNotice }
import ./contests { Entrant }
import ./decisions { DropCause, Dropped, RunnerUp }
import ./person { Preferences }
import ./promises { is_wanted, times_offered }

pub data Screened {
  safety_notices: List<SafetyNotice> = [],
  entrants: List<Entrant> = [],
  dropped: List<Dropped> = [],
  taken_ids: Set<Text>,  // Those of the entrants, and of what has been delivered.
}

// The waiting messages are screened again each time, since they may have been muted meanwhile.
pub fn screen(
  waiting: [RunnerUp],
  arrivals: [Candidate],
  delivered: [Message],
  preferences: Preferences,
  now: Moment,
) -> Screened {
  claim result.safety_notices == promises.safety_notices(arrivals)
  claim every each in result.entrants { is_wanted(each.message, preferences, now) }
  claim every each in result.dropped {
    each.cause == :duplicate or not is_wanted(each.message, preferences, now)
  }

  claim every message: Message {
    result.entrants.count(each => each.message == message)
        + result.dropped.count(each => each.message == message)
      == times_offered(message, waiting, arrivals)
  }

  var screened = Screened { taken_ids: Set.of(delivered.map(message => message.id)) }
  for each in waiting {
    entrant = Entrant { message: each.message, beaten_by: each.beaten_by }
    screened.add(entrant, preferences, now)
  }

  for arrival in arrivals {
    match arrival {
      :safety(notice) => screened.safety_notices.push(notice)
      :ordinary(message) => screened.add(Entrant { message, beaten_by: none }, preferences, now)
    }
  }

  screened
}

fn Screened.drop_cause(
  self,
  message: Message,
  preferences: Preferences,
  now: Moment,
) -> DropCause? {
  if preferences.mutes(message) { return :muted }
  if message.has_expired(now) { return :expired }
  if @taken_ids.has(message.id) { return :duplicate }
  none
}

fn Screened.add(edit self, take entrant: Entrant, preferences: Preferences, now: Moment) {
  if @drop_cause(entrant.message, preferences, now) is some(cause) {
    @dropped.push(Dropped { message: entrant.message, cause, beaten_by: entrant.beaten_by })
  } else {
    @taken_ids.add(entrant.message.id)
    @entrants.push(entrant)
  }
}
