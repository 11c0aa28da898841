// Sorts out which candidates have to compete for a slot.

import ./candidates { Candidate, Message, SafetyNotice }
import ./contests { Entrant }
import ./decisions { DropCause, Dropped, RunnerUp }
import ./person { Preferences }
import ./promises { has_true_cause, is_wanted, keeps_reason, messages_of, times_offered, with_id }

pub data Screened {
  safety_notices: List<SafetyNotice> = [],
  entrants: List<Entrant> = [],
  dropped: List<Dropped> = [],
  taken_ids: Set<Text>,  // Those of the entrants, and of what has been delivered.
}

pub spec fn Screened.entered(self) -> [Message] { @entrants.map(each => each.message) }

spec fn Screened.tracks_ids(self, delivered: [Message]) -> Bool {
  every team: Text {
    every id: Text {
      @taken_ids.has(id) == (with_id(delivered, team, id) + with_id(@entered(), team, id) > 0)
        and with_id(@entered(), team, id) + min(with_id(delivered, team, id), 1) <= 1
    }
  }
}

// The waiting messages are screened again each time, since they may have been muted meanwhile.
pub fn screen(
  waiting: [RunnerUp],
  arrivals: [Candidate],
  delivered: [Message],
  preferences: Preferences,
  now: Moment,
) -> Screened {
  claim result.safety_notices == promises.safety_notices(arrivals)
  claim every each in result.entrants { is_wanted(each.message, preferences, now) }
  claim every each in result.entrants {
    if each.beaten_by is some(reason) {
      any earlier in waiting {
        earlier.message == each.message and earlier.beaten_by == reason
      }
    }
  }

  claim every each in result.dropped { has_true_cause(each, preferences, now) }
  claim every each in result.dropped { keeps_reason(each, waiting, arrivals) }
  claim every each in result.dropped {
    each.cause != :duplicate
      or with_id(delivered, each.message.team, each.message.id) > 0
      or with_id(result.entered(), each.message.team, each.message.id) > 0
  }

  claim every team: Text {
    every id: Text {
      with_id(result.entered(), team, id) + min(with_id(delivered, team, id), 1) <= 1
    }
  }

  claim every message: Message {
    result.entrants.count(each => each.message == message)
        + result.dropped.count(each => each.message == message)
      == times_offered(message, waiting, arrivals)
  }

  var screened = Screened { taken_ids: Set.of(delivered.map(message => message.id)) }
  for each in waiting {
    invariant screened.tracks_ids(delivered)
    invariant every dropped in screened.dropped {
      dropped.cause != :duplicate or screened.taken_ids.has(dropped.message.id)
    }

    entrant = Entrant { message: each.message, beaten_by: each.beaten_by }
    screened.add(entrant, preferences, now)
  }

  for arrival in arrivals {
    invariant screened.tracks_ids(delivered)
    invariant every dropped in screened.dropped {
      dropped.cause != :duplicate or screened.taken_ids.has(dropped.message.id)
    }

    match arrival {
      :safety(notice) => screened.safety_notices.push(notice)
      :ordinary(message) => screened.add(Entrant { message, beaten_by: none }, preferences, now)
    }
  }

  screened
}

fn Screened.drop_cause(
  self,
  message: Message,
  preferences: Preferences,
  now: Moment,
) -> DropCause? {
  if preferences.mutes(message) { return :muted }
  if message.has_expired(now) { return :expired }
  if @taken_ids.has(message.id) { return :duplicate }
  none
}

fn Screened.add(edit self, take entrant: Entrant, preferences: Preferences, now: Moment) {
  if @drop_cause(entrant.message, preferences, now) is some(cause) {
    @dropped.push(Dropped { message: entrant.message, cause, beaten_by: entrant.beaten_by })
  } else {
    @taken_ids.add(entrant.message.id)
    @entrants.push(entrant)
  }
}

// However the entrants are shared out, each team's id comes up as often as it did.
pub proof fn ids_carry_over(
  screened: Screened,
  sent: [Message],
  folded: [RunnerUp],
  delayed: [RunnerUp],
) {
  require every message: Message {
    sent.count(each => each == message)
        + folded.count(each => each.message == message)
        + delayed.count(each => each.message == message)
      == screened.entrants.count(each => each.message == message)
  }

  spec accepted = sent + messages_of(folded) + messages_of(delayed)
  claim every team: Text {
    every id: Text {
      with_id(accepted, team, id) == with_id(screened.entered(), team, id)
    }
  } by {
    permutation_filter(accepted, screened.entered(), each => each.team == team and each.id == id)
    permutation_size(
      accepted.filter(each => each.team == team and each.id == id),
      screened.entered().filter(each => each.team == team and each.id == id),
    )
  }

  prove every message: Message {
    messages_of(folded).count_of(message) == folded.count(each => each.message == message)
      and messages_of(delayed).count_of(message) == delayed.count(each => each.message == message)
      and screened.entered().count_of(message)
        == screened.entrants.count(each => each.message == message)
      and sent.count_of(message) == sent.count(each => each == message)
  }

  prove is_permutation(accepted, screened.entered())
}
