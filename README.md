# A daily allowance of interruptions

A library that shares each person's few daily notifications among competing teams. It holds room
for better messages later, folds the runners-up into a digest, and tells each message what beat it.
The library is in src/allowance, and a small command replays a log of events through it.

## Try it

    stet build
    tmp/main demo/policy.json demo/day.jsonl

That prints what became of each candidate, at the person's own time:

    2027-01-08 03:10 ann sent    new-login: a safety notice
    2027-01-08 03:10 ann delayed photo-tag: beaten by quiet hours
    2027-01-08 07:00 ann sent    photo-tag
    2027-01-08 08:30 ann delayed photo-like: beaten by photo-tag on the same topic
    2027-01-08 08:30 ann delayed people-you-know: beaten by a bar of 51, with a score of 15
    2027-01-08 09:00 ann delayed birthday: beaten by a bar of 50, with a score of 45
    2027-01-08 09:00 ann delayed concert: beaten by a bar of 50, with a score of 30
    2027-01-08 10:51 ann sent    birthday
    2027-01-08 11:00 ann dropped photo-like: expired, beaten by a bar of 71, with a score of 33
    2027-01-08 14:00 ann sent    club-vote
    2027-01-08 14:00 ann delayed comment: beaten by club-vote in a close call, as groups was underserved
    2027-01-08 14:00 ann delayed meetup: beaten by the digest, which had the last slot
    2027-01-08 16:00 ann dropped people-you-know: muted, beaten by a bar of 71, with a score of 15
    2027-01-08 19:00 ann folded  comment: beaten by club-vote in a close call, as groups was underserved
    2027-01-08 19:00 ann folded  meetup: beaten by the digest, which had the last slot
    2027-01-08 19:00 ann folded  concert: beaten by a bar of 71, with a score of 30

The events are JSON, one to a line and in order of time, from a file or from standard input. Each
has `at` and `person`, and may have `preferences` and `candidates`. After the last one, time runs on
until nothing is waiting. The command exits with 1 at a bad policy or event, and with 2 if a file
can't be read.

## Use the library

Keep an `Allowance` for each person. Call `decide` when candidates arrive, when the preferences or
the policy change, and at the last decision's `next_check`. It reads no clock and sends nothing.

```stet
import allowance { Allowance, Message, Policy, Preferences }

fn main() {
  policy = Policy { daily_limit: 3, shares: Map.of_pairs([("friends", 2), ("groups", 1)]) }
  now = Clock.now()
  tag = Message { id: "tag-1", team: "friends", topic: "photos", value: 95, expires: now + 6h }

  var ann = Allowance.new()
  decision = ann.decide(policy, Preferences {}, now, [:ordinary(tag)])
  for notice in decision.safety_notices { Console.print("send {notice.id}") }
  for message in decision.sent { Console.print("send {message.id}") }
  if not decision.folded.is_empty() { Console.print("send a digest of {decision.folded.size}") }
  if decision.next_check is some(next) { Console.print("call again at {next}") }
}
```

A decision also lists what's `delayed` and `dropped`, with `beaten_by`. An `Allowance` can be saved
as JSON. Make one person's calls one at a time, and save before you send, so that a crash can't
refill their day.

| Candidate | Its fields |
|-|-|
| `"kind": "ordinary"` | `id`, `team`, `topic`, `value` (a whole number from 0) and `expires` |
| `"kind": "safety"` | `id` alone, so it can't be muted or expire |

| Preference | Default | Example |
|-|-|-|
| `zone` | UTC | `"Europe/Berlin"` |
| `quiet_hours` | none | `{"from": "22:00", "until": "07:00"}` |
| `digest_at` | no digest | `"19:00"` |
| `daily_limit` | the policy's, which it can only lower | `2` |
| `muted_teams`, `muted_topics` | none | `["growth"]` |

| Policy | Default | Meaning |
|-|-|-|
| `daily_limit` | required | Ordinary notifications in a person's calendar day. A digest is one. |
| `shares` | none | Each team's weight. |
| `highest_bar`, `lowest_bar` | 90, 20 | The range of the bar. These suit values from 0 to 100. |
| `repeat_discount_percent` | 40 | What a score loses for each message on its topic that day. |
| `close_call_percent` | 10 | How far below the best score an underserved team can win. |
| `digest_size` | 5 | The most messages in a digest. |

## How it decides

1. Safety notices go out. Muted, expired and duplicate messages are dropped.
2. A message's score is its value, less the discounts for its topic.
3. A slot is given away if a score reaches the bar, which is
   `lowest + (highest - lowest) × the part of the waking day that's left ÷ free slots`.
4. Of the messages that reach the bar and are close to the best, the one whose team is furthest
   behind its share of this person's last seven days wins. If no team is behind, the best does.
5. One slot is held for the digest, which takes the best of those still waiting at its time.

## What's proved, and what's tested

These are proved of every call of `decide` that returns:
- No ordinary notification goes out that would take the day's count over the policy's limit or the
  person's own. The count misses nothing from the last seven days, and a digest adds one to it.
- No ordinary notification or digest goes out in quiet hours.
- Every safety notice goes out in the call that it arrives in, and adds nothing to the record from
  which the limit and the shares are counted.
- Nothing muted or expired is sent or folded.
- Every message that was offered or waiting is marked just once, and the delayed ones are kept. One
  is only dropped if it's muted or expired, or as a duplicate. Finding duplicates is only tested.

These are proved of its parts:
- The bar stays in its range, and is never higher at a later time on the same day's clock, if
  nothing has been sent and no setting has changed.
- A slot finds a winner exactly when some score reaches the bar. The winner's does, and is within a
  close call of the best.

The proofs take the person's local date and time as given. Working those out is only tested, as are
clocks that go back, the exact bar, discounts, which team is underserved, when a digest goes and
what it picks, what's named as beating a message, `next_check`, saving, the command, and that
nothing panics. The tests include months of random events, compared with a plain model.

A call takes time in proportion to the messages that are waiting, times those that go out. The
command replays 100,000 candidates for 5,000 people in about two seconds.
