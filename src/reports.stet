// Puts decisions into words.

import allowance { Dropped, Obstacle }
import printf
import ./replay { Entry }

// Writes a line for each candidate, at the person's own time. One that's still waiting is left out.
pub fn as_text(entry: Entry) -> Text {
  decision = entry.decision
  var lines = List<Text>()
  for notice in decision.safety_notices { lines.push("sent    {notice.id}: a safety notice") }
  for message in decision.sent { lines.push("sent    {message.id}") }
  for each in decision.folded {
    lines.push("folded  {each.message.id}: {explain(each.beaten_by)}")
  }

  for each in decision.delayed {
    if entry.already_waiting.has(each.message.id) { continue }
    lines.push("delayed {each.message.id}: {explain(each.beaten_by)}")
  }

  for each in decision.dropped {
    lines.push("dropped {each.message.id}: {explain_drop(each)}")
  }

  prefix = "{entry.zone.format(entry.at)} {entry.person} "
  lines.map(line => printf.replace_control_chars(prefix + line) + "\n").join("")
}

fn explain(obstacle: Obstacle) -> Text {
  winner: Text = match obstacle {
    :outscored(rival) => "{rival.id} from {rival.team}"
    :underserved_team(rival) => "{rival.id} in a close call, as {rival.team} was underserved"
    :below_bar(shortfall) => "a bar of {shortfall.bar}, with a score of {shortfall.score}"
    :repeated_topic(rival) => "{rival.id} on the same topic"
    :digest_slot => "the digest, which had the last slot"
    :digest_full(rival) => "{rival.id} for the last place in the digest"
    :daily_limit(used_up) => "the daily limit of {used_up.limit}"
    :quiet_hours => "quiet hours"
    :clock_went_back => "a clock that went back"
  }

  "beaten by {winner}"
}

fn explain_drop(dropped: Dropped) -> Text {
  obstacle = dropped.beaten_by else return dropped.cause.name
  "{dropped.cause.name}, {explain(obstacle)}"
}
