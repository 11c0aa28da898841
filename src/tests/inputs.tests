// Short ways for the tests to write the command's input. They name each field of the JSON, so that
// a change to the program's types can't change it too.

import json

// Any score of 50 is good enough under this policy, at any time of day.
pub fn flat_bar(
  daily_limit: Int,
  gap_minutes: Int? = none,
  shares: Str? = none,
  digest_size: Int? = none,
) -> Text {
  var policy = json.object().int("daily_limit", daily_limit)
  if gap_minutes is some(minutes) { policy = policy.int("gap_minutes", minutes) }
  if shares is some(weights) { policy = policy.raw("shares", weights) }
  if digest_size is some(size) { policy = policy.int("digest_size", size) }
  policy.int("highest_bar", 50).int("lowest_bar", 50).finish()
}

// One line of a log. It leaves out the fields that the test does.
pub fn event(
  at: Str,
  candidates: [Text] = [],
  person: Str = "ann",
  preferences: Str? = none,
  withdrawn: [Text] = [],
) -> Text {
  var line = json.object().text("at", timestamp(at)).text("person", person)
  if preferences is some(chosen) { line = line.raw("preferences", chosen) }
  if not withdrawn.is_empty() { line = line.raw_list("withdrawn", withdrawn) }
  if not candidates.is_empty() { line = line.raw_list("candidates", candidates) }
  line.finish()
}

// Unless the test says otherwise, it has a topic to itself.
pub fn offer(
  team: Str,
  id: Str,
  value: Int,
  expires: Str = "01-08T23:00",
  topic: Str? = none,
) -> Text {
  json.object()
    .text("kind", "ordinary")
    .text("id", id)
    .text("team", team)
    .text("topic", topic else "{team}{id}")
    .int("value", value)
    .text("expires", timestamp(expires))
    .finish()
}

pub fn safety_notice(id: Str) -> Text {
  json.object().text("kind", "safety").text("id", id).finish()
}

pub fn withdrawal(team: Str, id: Str) -> Text {
  json.object().text("team", team).text("id", id).finish()
}

// The tests' times are in 2027 and UTC, as in 01-08T09:00 or 01-08T09:00:30.
fn timestamp(time: Str) -> Text {
  if time.count(":") == 1 { "2027-{time}:00Z" } else { "2027-{time}Z" }
}
