// Sorts out which candidates have to compete for a slot.

import ./candidates { Candidate, Message, MessageKey, SafetyNotice }
import ./decisions { DropCause, Dropped, RunnerUp, Waiting }
import ./entrants { Entrant }
import ./history { History }
import ./person { Preferences }
import ./promises { has_true_cause, is_wanted, keeps_reason, messages_of, times_offered, with_id }
import ./withdrawals { Withdrawals }

pub data Screened {
  safety_notices: List<SafetyNotice> = [],
  entrants: List<Entrant> = [],
  dropped: List<Dropped> = [],
}

pub spec fn Screened.entered(self) -> [Message] { @entrants.map(each => each.message()) }

spec fn Screened.times_listed(self, message: Message) -> Int {
  @entrants.count(each => each.message() == message)
    + @dropped.count(each => each.message == message)
}

spec fn Screened.is_tracked_by(self, taken: Set<MessageKey>, delivered: [Message]) -> Bool {
  every team: Text {
    every id: Text {
      taken.has(MessageKey { team, id })
          == (with_id(delivered, team, id) + with_id(@entered(), team, id) > 0)
        and with_id(@entered(), team, id) + min(with_id(delivered, team, id), 1) <= 1
    }
  }
}

// The waiting messages are screened again each time, since they may have been muted meanwhile.
pub fn screen(
  waiting: [Waiting],
  withdrawals: Withdrawals,
  arrivals: [Candidate],
  past: History,
  preferences: Preferences,
  now: Moment,
) -> Screened {
  spec standing = promises.still_standing(waiting, withdrawals.listed)
  spec delivered = promises.messages_in(past.interruptions)

  claim result.safety_notices == promises.safety_notices(arrivals)
  claim every each in result.entrants { is_wanted(each.message(), preferences, now) }
  claim every each in result.entrants {
    if each.beaten_by() is some(reason) {
      any earlier in standing {
        earlier.message == each.message() and earlier.beaten_by == reason
      }
    }
  }

  claim every each in result.entrants {
    promises.is_offer_time(each.message(), each.offered_at(), standing, arrivals, now)
  }

  claim every message: Message {
    promises.times_withdrawn(message, result.dropped)
      == if promises.is_withdrawn(message, withdrawals.listed) {
        promises.times_waiting(message, waiting)
      } else {
        0
      }
  }

  claim every message: Message {
    if promises.is_withdrawn(message, withdrawals.listed) {
      result.entrants.count(each => each.message() == message)
        <= times_offered(message, [], arrivals)
    }
  }

  claim every each in result.dropped { has_true_cause(each, preferences, now) }
  claim every each in result.dropped { keeps_reason(each, waiting, arrivals) }
  claim every each in result.dropped {
    each.cause != :duplicate
      or with_id(delivered, each.message.team, each.message.id) > 0
      or with_id(result.entered(), each.message.team, each.message.id) > 0
  }

  claim every team: Text {
    every id: Text {
      with_id(result.entered(), team, id) + min(with_id(delivered, team, id), 1) <= 1
    }
  }

  claim every message: Message {
    result.entrants.count(each => each.message() == message)
        + result.dropped.count(each => each.message == message)
      == times_offered(message, waiting, arrivals)
  }

  var screened = Screened {}
  var taken = past.keys()  // And then each entrant's.
  for index, each in waiting {
    invariant every message: Message {
      screened.times_listed(message) == promises.times_waiting(message, waiting[..index])
    }

    invariant screened.is_tracked_by(taken, delivered)
    invariant every dropped in screened.dropped {
      dropped.cause != :duplicate or taken.has(dropped.message.key())
    }

    cause: DropCause? = if withdrawals.has(each.message) {
      :withdrawn
    } else {
      admit(each.message, edit taken, preferences, now)
    }

    screened.add(:beaten(each), cause)
  }

  for index, arrival in arrivals {
    invariant every message: Message {
      screened.times_listed(message) == times_offered(message, waiting, arrivals[..index])
    }

    invariant screened.is_tracked_by(taken, delivered)
    invariant every dropped in screened.dropped {
      dropped.cause != :duplicate or taken.has(dropped.message.key())
    }

    match arrival {
      :safety(notice) => screened.safety_notices.push(notice)
      :ordinary(message) => {
        cause = admit(message, edit taken, preferences, now)
        screened.add(:arrived(message, now), cause)
      }
    }
  }

  screened
}

// Returns why the message has to be dropped, or else takes its key.
fn admit(
  message: Message,
  edit taken: Set<MessageKey>,
  preferences: Preferences,
  now: Moment,
) -> DropCause? {
  if preferences.mutes(message) { return :muted }
  if message.has_expired(now) { return :expired }
  is_new = taken.put(message.key())
  if is_new { none } else { :duplicate }
}

fn Screened.add(edit self, take entrant: Entrant, drop_cause: DropCause?) {
  if drop_cause is some(cause) {
    @dropped.push(Dropped { message: entrant.message(), cause, beaten_by: entrant.beaten_by() })
  } else {
    @entrants.push(entrant)
  }
}

// However the entrants are shared out, each team's id comes up as often as it did.
pub proof fn ids_carry_over(
  screened: Screened,
  sent: [Message],
  folded: [RunnerUp],
  delayed: [RunnerUp],
) {
  require every message: Message {
    sent.count(each => each == message)
        + folded.count(each => each.message == message)
        + delayed.count(each => each.message == message)
      == screened.entrants.count(each => each.message() == message)
  }

  spec accepted = sent + messages_of(folded) + messages_of(delayed)
  claim every team: Text {
    every id: Text {
      with_id(accepted, team, id) == with_id(screened.entered(), team, id)
    }
  } by {
    permutation_filter(accepted, screened.entered(), each => each.team == team and each.id == id)
    permutation_size(
      accepted.filter(each => each.team == team and each.id == id),
      screened.entered().filter(each => each.team == team and each.id == id),
    )
  }

  prove every message: Message {
    messages_of(folded).count_of(message) == folded.count(each => each.message == message)
      and messages_of(delayed).count_of(message) == delayed.count(each => each.message == message)
      and screened.entered().count_of(message)
        == screened.entrants.count(each => each.message() == message)
      and sent.count_of(message) == sent.count(each => each == message)
  }

  prove is_permutation(accepted, screened.entered())
}
