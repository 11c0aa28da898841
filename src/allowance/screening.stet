// Sorts out which candidates have to compete for a slot.

import ./candidates { Candidate, Message, SafetyNotice }
import ./contests { Entrant }
import ./decisions { DropCause, Dropped, RunnerUp }
import ./person { Preferences }

pub data Screened {
  safety_notices: List<SafetyNotice> = [],
  entrants: List<Entrant> = [],
  dropped: List<Dropped> = [],
}

// The waiting messages are screened again each time, since they may have been muted meanwhile.
pub fn screen(
  waiting: [RunnerUp],
  arrivals: [Candidate],
  preferences: Preferences,
  now: Moment,
) -> Screened {
  var screened = Screened {}
  for each in waiting {
    entrant = Entrant { message: each.message, beaten_by: each.beaten_by }
    screened.add(entrant, drop_cause(each.message, preferences, now))
  }

  for arrival in arrivals {
    match arrival {
      :safety(notice) => screened.safety_notices.push(notice)
      :ordinary(message) => {
        cause = drop_cause(message, preferences, now)
        screened.add(Entrant { message, beaten_by: none }, cause)
      }
    }
  }

  screened
}

fn drop_cause(message: Message, preferences: Preferences, now: Moment) -> DropCause? {
  if preferences.mutes(message) { return :muted }
  if message.has_expired(now) { return :expired }
  none
}

fn Screened.add(edit self, take entrant: Entrant, dropped_for: DropCause?) {
  if dropped_for is some(cause) {
    @dropped.push(Dropped { message: entrant.message, cause, beaten_by: entrant.beaten_by })
  } else {
    @entrants.push(entrant)
  }
}
