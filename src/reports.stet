// Puts decisions into words.

import allowance { Dropped, MessageKey, Obstacle }
import printf
import ./replay { Entry }

// Writes a line for each candidate, at the person's own time. One that's still waiting is left out.
pub fn as_text(entry: Entry) -> Text {
  decision = entry.decision
  var lines = List<Text>()

  // These come first, since a new message can take the name of one that was waiting.
  for each in decision.dropped {
    if each.had_waited() { lines.push(describe_drop(each)) }
  }

  for notice in decision.safety_notices { lines.push("sent    {notice.id}: a safety notice") }
  for message in decision.sent { lines.push("sent    {name(message.key())}") }
  for each in decision.folded {
    lines.push("folded  {name(each.message.key())}: {explain(each.beaten_by)}")
  }

  for each in entry.newly_delayed {
    lines.push("delayed {name(each.message.key())}: {explain(each.beaten_by)}")
  }

  for each in decision.dropped {
    if not each.had_waited() { lines.push(describe_drop(each)) }
  }

  prefix = "{entry.zone.format(entry.at)} {entry.person} "
  lines.map(line => printf.replace_control_chars(prefix + line) + "\n").join("")
}

// A name is only for reading. A team or an id can have a slash too, so two messages can share one.
fn name(key: MessageKey) -> Text { "{key.team}/{key.id}" }

fn explain(obstacle: Obstacle) -> Text {
  winner: Text = match obstacle {
    :outscored(rival) => name(rival)
    :underserved_team(rival) => "{name(rival)} in a close call, as {rival.team} was underserved"
    :below_bar(shortfall) => "a bar of {shortfall.bar}, with a score of {shortfall.score}"
    :repeated_topic(rival) => "{name(rival)} on the same topic"
    :digest_slot => "the digest, which had the last slot"
    :digest_full(rival) => "{name(rival)} for the last place in the digest"
    :daily_limit(used_up) => "the daily limit of {used_up.limit}"
    :gap_before_digest => "the gap before the digest"
    :gap_after_message(rival) => "the gap after {name(rival)}"
    :gap_after_digest => "the gap after the digest"
    :quiet_hours => "quiet hours"
    :clock_went_back => "a clock that went back"
  }

  "beaten by {winner}"
}

fn describe_drop(dropped: Dropped) -> Text {
  line = "dropped {name(dropped.message.key())}: {dropped.cause.name}"
  if dropped.beaten_by is some(obstacle) { "{line}, {explain(obstacle)}" } else { line }
}
