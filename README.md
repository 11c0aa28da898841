# A daily allowance of interruptions

Every team at a social network wants to buzz the same phone. This library lets a notification
service share each person's few daily notifications among those teams. It holds room for better
messages later, folds the runners-up into a digest, and tells each message what beat it. The library
is in src/allowance, and a small command replays a log of events through it.

## Try it

The command takes a policy and a log of events. Here Ann may have one notification a day, and two
teams each offer her a message. Run this from the project's top folder:

```sh
stet build
echo '{"daily_limit": 1}' > tmp/policy.json
tmp/main tmp/policy.json <<'END'
{"at": "2027-01-08T09:00:00Z", "person": "ann", "candidates": [{"kind": "ordinary", "id": "tip", "team": "growth", "topic": "tips", "value": 30, "expires": "2027-01-08T23:00:00Z"}]}
{"at": "2027-01-08T12:00:00Z", "person": "ann", "candidates": [{"kind": "ordinary", "id": "tag", "team": "friends", "topic": "photos", "value": 95, "expires": "2027-01-08T23:00:00Z"}]}
{"at": "2027-01-08T15:00:00Z", "person": "ann", "candidates": [{"kind": "safety", "id": "new-login"}]}
END
```

It prints what became of each candidate, at the person's own time:

```text
2027-01-08 09:00 ann delayed growth/tip: beaten by a bar of 63, with a score of 30
2027-01-08 12:00 ann sent    friends/tag
2027-01-08 15:00 ann sent    new-login: a safety notice
2027-01-08 23:00 ann dropped growth/tip: expired, beaten by a bar of 63, with a score of 30
```

The tip isn't good enough for Ann's only notification so early in the day, which leaves room for the
photo tag. The safety notice goes out whatever her limit is. An ordinary message is named as
`TEAM/ID`, and a safety notice by its id alone.

For a fuller day, with quiet hours, shares and a digest, run
`tmp/main demo/policy.json demo/day.jsonl`.

## The fields

The policy is a JSON file. The events are JSON too, one to a line and in order of time, from a file
or from standard input. Each has `at` and `person`, and may have `preferences`, `candidates` and
`withdrawn`. After the last one, time runs on until nothing is waiting. The command exits with 1 at
a bad policy or event, and with 2 if a file can't be read.

- **An event's preferences replace all of that person's earlier ones.** So giving only a zone clears
  the mutes and the quiet hours. A person has the defaults until an event gives theirs.
- **Events with the same time are decided one by one, in order.** So candidates that should compete
  go in one event, and a withdrawal can be too late for what the event before it sent.

| Candidate | Its fields |
|-|-|
| `"kind": "ordinary"` | `id` (its team's own), `team`, `topic`, `value` (a whole number from 0) and `expires` |
| `"kind": "safety"` | `id` alone, so it can't be muted or expire |

| Preference | Default | Example |
|-|-|-|
| `zone` | UTC | `"Europe/Berlin"` |
| `quiet_hours` | none | `{"from": "22:00", "until": "07:00"}` |
| `digest_at` | no digest | `"19:00"` |
| `daily_limit` | the policy's, which it can only lower | `2` |
| `gap_minutes` | the policy's, which it can only lengthen | `120` |
| `muted_teams`, `muted_topics` | none | `["growth"]`, in which a name may be repeated |

| Policy | Default | Meaning |
|-|-|-|
| `daily_limit` | required | Ordinary notifications in a person's calendar day. A digest is one. |
| `shares` | none | Each team's weight. |
| `highest_bar`, `lowest_bar` | 90, 20 | The range of the bar. These suit values from 0 to 100. |
| `repeat_discount_percent` | 40 | What a score loses for each message on its topic that day. |
| `close_call_percent` | 10 | How far below the best score an underserved team can win. |
| `digest_size` | 5 | The most messages in a digest. |
| `paced` | false | Whether the bar spreads the slots over the waking day. |
| `gap_minutes` | 0 | The least time between ordinary notifications, from 0 to 1440. |

## How it decides

A person's day has a *slot* for each notification that their limit allows. The *bar* is the score
that a message needs to get one, and it falls as the day runs out. Each decision takes these steps:

1. Safety notices go out. Withdrawn, muted, expired and duplicate messages are dropped.
2. A message's score is its value, less the discounts for its topic.
3. A slot is given away if no gap is in the way and a score reaches the bar, which is
   `lowest + (highest - lowest) × the part of the waking day that's left ÷ free slots`. With
   `paced`, the second term is also multiplied by the day's slots, which are the free ones plus the
   messages that have gone on their own today, and the bar is never above `highest_bar`.
4. Of the messages that are close to the best and score at least `lowest_bar`, the one whose team is
   furthest behind wins. A team is underserved if it has had less than its share of this person's
   last seven days, and the furthest behind is the underserved one that has had the smallest part of
   its share. Between equal parts, or if no team is underserved, the best score wins.
5. One slot is held for the digest, which takes the best of those still waiting at its time. A call
   up to an hour after that, or after a gap that puts it off, still sends it if a message that was
   offered by the end of the digest's minute is waiting. If none is, the slot is free.
6. The rest are delayed, and compete again in each later decision until they go out or are dropped.

## Use the library

Keep an `Allowance` for each person. Call `decide` when candidates arrive or are withdrawn, when the
preferences or the policy change, and at the last decision's `next_check`. It reads no clock and
sends nothing.

```stet
import allowance { Allowance, Message, Policy, Preferences }

fn main() {
  policy = Policy { daily_limit: 3, shares: Map.of_pairs([("friends", 2), ("groups", 1)]) }
  now = Clock.now()
  tag = Message { id: "tag-1", team: "friends", topic: "photos", value: 95, expires: now + 6h }

  var ann = Allowance.new()
  decision = ann.decide(policy, Preferences {}, now, [:ordinary(tag)])
  for notice in decision.safety_notices { Console.print("send {notice.id}") }
  for message in decision.sent { Console.print("send {message.id}") }
  if not decision.folded.is_empty() { Console.print("send a digest of {decision.folded.size}") }
  if decision.next_check is some(next) { Console.print("call again at {next}") }
}
```

A decision also lists what's `delayed` and `dropped`, each with `beaten_by`. A service has two more
things to take care of:

- **Decode preferences strictly,** with `json.decode_strict<Preferences>`, as the command does.
  `json.decode` skips a key that it doesn't know, so a misspelled `muted_team` loses the mute.
- **Save before you send,** so that a crash can't refill a person's day, and make one person's calls
  one at a time. An `Allowance` can be saved as JSON, and older saves still load.

Going back to an older release is harder. One from before `gap_minutes` can't load a save in which a
waiting message names a gap. One from before withdrawals can't load a save that remembers a message
as withdrawn after it went out on its own.

## Pace the day, and keep a gap

Two settings stop slots from going too early, or in bursts. They're off by default, and work alone
or together:

    {"daily_limit": 3, "paced": true, "gap_minutes": 60}

- With `paced`, the bar starts near the top, and is at the top whenever sending is ahead of the
  clock. That keeps slots for good messages later in the day.
- With `gap_minutes`, no message or digest goes out less than that long after another. A person can
  set their own, and the longer one counts. Safety notices neither wait for a gap nor start one.
- Today's digest has right of way. With a gap of 60 and a digest at 19:00, a message can go at
  18:00:00, but at 18:00:01 it waits for the digest.

A message that a gap holds up is told that it was beaten by the gap after a message, as in `beaten
by the gap after friends/1`, by the gap after the digest, or by the gap before the digest.

**Both have a cost: a good message can expire while it waits,** even with slots to spare. A gap
holds up a message of any value, and a gap of 1440 leaves no time for a message ahead of a digest.

A digest's time can fall inside a gap, after a change of settings or a notification the day before.
It then goes when the gap ends, or up to an hour after that in real time, and its slot is held until
then. With a gap of 120, a message at 23:50 moves a 00:30 digest to 01:50.

- **A gap can still cost a digest:** if it runs to midnight, if quiet hours cover all of the hour
  after it or what's left of the day, or if all that was offered by the end of the digest's own
  minute expires, or is muted or withdrawn, in the meantime.
- **With a gap of 1440, a late digest stays late,** since each day's waits for the gap after the
  last. In Berlin, a 19:00 digest comes at 20:00 from the spring clock change on, until a day goes
  by with nothing sent or the clocks go back.

## Take a message back, or correct it

An event's `withdrawn` lists messages of that person's, each by its `team` and its `id`. A withdrawn
message's id is free again, and it doesn't discount its topic. Withdrawals come first, so a
correction can have the same id and come in the same event. Here a meetup moves twice, first while
its message waits, and then after it has gone out:

    {"at": "2027-01-08T09:00:00Z", "person": "ann", "candidates": [{"kind": "ordinary", "id": "1", "team": "events", "topic": "meetup", "value": 25, "expires": "2027-01-08T18:00:00Z"}]}
    {"at": "2027-01-08T09:30:00Z", "person": "ann", "withdrawn": [{"team": "events", "id": "1"}], "candidates": [{"kind": "ordinary", "id": "1", "team": "events", "topic": "meetup", "value": 70, "expires": "2027-01-08T19:00:00Z"}]}
    {"at": "2027-01-08T11:00:00Z", "person": "ann", "withdrawn": [{"team": "events", "id": "1"}], "candidates": [{"kind": "ordinary", "id": "1", "team": "events", "topic": "meetup", "value": 70, "expires": "2027-01-08T20:00:00Z"}]}

`tmp/main demo/policy.json demo/correction.jsonl` prints:

    2027-01-08 09:00 ann delayed events/1: beaten by a bar of 30, with a score of 25
    2027-01-08 09:30 ann dropped events/1: withdrawn, beaten by a bar of 30, with a score of 25
    2027-01-08 09:30 ann sent    events/1
    2027-01-08 11:00 ann sent    events/1

- A waiting message is dropped as `withdrawn`. One that has gone out, alone or in a digest, gets no
  line, and it's the service's job to take it off the phone.
- **What has gone out keeps its slot and its gap,** since the phone has buzzed. So a correction
  needs a slot of its own, and may have to wait, or expire while it does.
- A message that went out on its own still counts toward its team's share, and a correction that
  goes out on its own counts as well.
- A withdrawal that matches nothing does nothing, and isn't remembered. **So one that comes before
  its message doesn't stop it.**
- A withdrawal that's repeated after a correction has taken the id takes back the correction, so
  don't retry an event that has already been decided.

A service corrects a message by passing a `Withdrawal` along with the new one:

    withdrawn = [Withdrawal { team: "friends", id: "tag-1" }]
    ann.decide(policy, Preferences {}, later, [:ordinary(corrected)], withdrawn)

## If the clock is wrong

With a wrong clock, the daily limit comes first, and that has a cost. An allowance forgets what's a
week old, and sends nothing ordinary on or before a day that it has forgotten. So if something is
sent while the clock is 100 days ahead, and the clock runs a week further before it's put right, the
person gets only safety notices for those 100 days. Even one call that's over a week ahead can
silence the rest of the real day, and lets a message that's offered again go out twice. A clock
that's ahead also drops waiting messages as expired too soon.

## What's proved, and what's tested

The compiler proves the library's main rules, so they hold for every input, and not just for those
that a test tries. It's proved that a decision never takes a person over their daily limit, never
sends anything ordinary in their quiet hours, never sends a muted or expired message, and always
sends a safety notice. It's also proved that no message is lost: each is marked sent, delayed,
folded or dropped.

Each proof is about one call of `decide` that returns, and takes the person's local date and time as
given. Working out that time, saving and loading, asking for the next call in time, never crashing
and the command itself are only tested. `stet prove --thorough` checks the proofs, and
`stet test --thorough --scripts` runs the tests.

### Proved

These hold under any policy and preferences. The *record* is the allowance's memory of what went out
in the last seven days.

**What reaches the person**
- No ordinary notification goes out that would take the day's count over the policy's limit or the
  person's own. A digest counts as one. What went out on today's date still counts after a change
  of time zone.
- No ordinary notification or digest goes out in quiet hours.
- No ordinary notification or digest goes out closer to another than the policy's gap or the
  person's own. Of those that the record has forgotten, this covers only the latest.
- With a gap, and while a slot is held for today's digest, a message only goes out on its own if
  the digest's time is at least the gap away.
- Every safety notice goes out in the call that it arrives in.
- Nothing muted or expired is sent or folded, and nothing worth less than `lowest_bar` is sent on
  its own.
- The record gains exactly what's sent and folded, and keeps it for seven days, apart from what a
  withdrawal changes (below). So a safety notice uses no slot and no share.
- If the clock goes back, nothing ordinary goes out on or before the date of the latest notification
  that the record has forgotten.

**What's sent, and what waits**
- A message is only sent when a slot is free and the best score reaches the bar. The score and the
  bar are exactly those in "How it decides", rounded down.
- While a slot is still free, nothing whose score reaches the bar is delayed or folded, unless quiet
  hours, a gap or a clock that went back is in the way.
- A message is only sent ahead of one with a better score if it's a close call and its team is
  further behind its share.
- Of the messages that are close to the best and score at least `lowest_bar`, the slot goes to the
  team that's furthest behind its share. How ties are broken is only tested.
- An underserved team that has had nothing never loses a slot to a message with a worse score.
- A digest goes out if, and only if, it's due and something is waiting. It's due once a day, from
  its time until an hour later or midnight, as the rules above allow. If its time is inside the gap
  after a notification, that hour runs from the end of the gap, and its slot is held until then.
- Once its minute is over, a digest is only due, and only keeps its slot, if a message that was
  offered by the end of that minute is still waiting. A withdrawn, muted or expired one doesn't
  count.
- A waiting message keeps the time of its offer. That offering it again doesn't move that time is
  only tested.
- A digest keeps to `digest_size`, and leaves a message waiting only if it's full. Which messages it
  picks, and their order, are only tested.
- The bar stays between `lowest_bar` and `highest_bar`. It doesn't rise later on the same day's
  clock, unless something is sent, a setting changes or a missed digest gets its slot back.
- A paced bar is at the top whenever sending is ahead of the clock.

**What a withdrawal does**
- A waiting message with its team and id is dropped as withdrawn, and no other message is. It's
  neither sent, folded nor kept.
- A correction with the same id starts afresh. It inherits neither what beat the old message nor the
  time of its offer.
- A message with that team and id that has gone out no longer makes a duplicate or discounts its
  topic. No other message leaves the record with it.
- It never changes who is underserved. What went out on its own still counts toward the shares.
- What has gone out still counts toward the daily limit, and keeps its gap. A withdrawal doesn't
  allow the day a second digest.

**What the teams are told**
- Every message that was offered or waiting is marked just once, and the delayed ones are kept.
- A message is only dropped as muted or expired if it is.
- It's only dropped as a duplicate if another with its team and id is in the record, or is sent,
  folded or delayed in this call. No duplicate is sent, folded or delayed. That the earlier of two
  is the one to stand is only tested.
- A delayed or folded message either keeps the reason that it had, which may be out of date, or gets
  one that's true of this call. A rival for a slot really won it in the way that's said, a bar,
  score or limit is the real one, and so on. For a full digest, it's only proved that the message
  that's named was the digest's last.
- A gap only becomes the reason when a slot is free and it isn't quiet hours. The gap before the
  digest is named first, or else that of the latest notification that's too close. Otherwise, which
  of several true reasons is named is only tested.
- A dropped message keeps the reason that it had while it waited. It has none only if it has just
  been offered.

### Only tested

- Working out local time, including when a digest's minute begins and ends, and where it moves to
  when the clocks skip it. The time zone rules are built in, so rebuild when they change.
- That over a whole day, no earlier message holds up the digest.
- Saving an allowance and loading it again, including an older one. The limit, the gap and
  withdrawals depend on that to survive a restart.
- That nothing panics.
- That `next_check` is never too late, and comes when a gap ends. A delayed message depends on that
  to get its next call, and to name the bar once a slot is open.
- The command: reading the policy and events, and printing the lines. On random logs, its lines are
  compared with the library's decisions, and checked to show rightly which messages are waiting.

The tests compare whole decisions, apart from `next_check`, with a plain model over months of random
events. Those include changing policies and gaps, safety notices, withdrawals and corrections,
clocks that go back and restarts from a saved allowance.

## Speed

A call takes time in proportion to the messages that are waiting, times those that go out. The
command replays 100,000 candidates for 5,000 people in two or three seconds, or about five with
pacing and a gap. But if 10,000 arrive one by one for the same person, and each waits for a day, it
takes about a minute.
