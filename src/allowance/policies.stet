// The notification service's settings, which are the same for everyone.

import json { Json }
import ./candidates { Value }
import ./person { DailyLimit, GapMinutes }
import ./promises

pub type Percent = Int where 0 <= it <= 100

// A weight: a team with 2 is due twice as many notifications as a team with 1.
pub type Share = Int where it >= 0

pub type DigestSize = Int where it >= 1

// The defaults suit values from 0 to 100.
pub data Policy {
  daily_limit: DailyLimit,
  shares: Map<Text, Share> = Map(),  // A team that isn't listed competes on its scores alone.
  highest_bar: Value = 90,           // A score this high takes any free slot at once.
  lowest_bar: Value = 20,            // A score below this never gets a notification of its own.
  // What a score loses each time its topic comes up in a day.
  repeat_discount_percent: Percent = 40,
  close_call_percent: Percent = 10,  // How far below the best score an underserved team can win.
  digest_size: DigestSize = 5,       // The most messages that one digest holds.
  paced: Bool = false,               // Whether the bar spreads the slots over the waking day.
  gap_minutes: GapMinutes = 0,
} where lowest_bar <= highest_bar, "lowest_bar can't be above highest_bar"

pub Policy is Json

// The minutes of a day that aren't quiet, and how many of them are still to come.
pub data WakingMinutes { left: Int, total: Int } where 0 <= left <= total and total >= 1

// Returns the score that a message needs for a slot. The more of the day that each free slot has to
// cover, the likelier it is that something better will want it, and so the higher the bar.
// `singles` is how many messages have gone on their own today.
internal fn Policy.bar(self, waking: WakingMinutes, free_slots: Int, singles: Size) -> Value {
  require free_slots >= 1
  claim @lowest_bar <= result <= @highest_bar

  // With pacing, it's at the top while the part of the slots that's gone is ahead of the clock.
  claim if @paced
      and singles * waking.total >= (waking.total - waking.left) * (free_slots + singles) {
    result == @highest_bar
  }

  spread = @highest_bar - @lowest_bar
  if @paced {
    return @lowest_bar + paced_part(spread, waking, free_slots, singles)
  }

  for_last_slot = spread.mul_div(waking.left, waking.total, :floor) else never
  @lowest_bar + for_last_slot / free_slots
}

// Scales the spread by the part of the day that's left, over the part of its slots that's free.
fn paced_part(spread: Value, waking: WakingMinutes, free_slots: Int, singles: Size) -> Value {
  require free_slots >= 1
  claim result == min(
    spread * waking.left * (free_slots + singles) / (waking.total * free_slots),
    spread,
  ) by {
    rounds_once(spread * waking.left, singles, free_slots, waking.total)
  }

  // The day's slots are taken in two parts, since a huge limit would overflow the whole product.
  by_time = i128(spread) * waking.left
  by_slots = by_time + by_time * singles / free_slots
  Int(min(by_slots / waking.total, i128(spread)))
}

proof fn rounds_once(amount: Int, singles: Int, free: Int, total: Int) {
  require amount >= 0, singles >= 0, free >= 1, total >= 1
  claim (amount + amount * singles / free) / total == amount * (free + singles) / (total * free)

  prove amount + amount * singles / free == amount * (free + singles) / free
}

proof fn paced_part_falls(
  more: Int,
  less: Int,
  singles: Int,
  fewer_slots: Int,
  more_slots: Int,
  total: Int,
) {
  require 0 <= less <= more, singles >= 0, 1 <= fewer_slots <= more_slots, total >= 1
  claim less * (more_slots + singles) / (total * more_slots)
    <= more * (fewer_slots + singles) / (total * fewer_slots)

  rounds_once(more, singles, fewer_slots, total)
  rounds_once(less, singles, more_slots, total)
  prove less * singles <= more * singles
  prove less * singles / more_slots <= less * singles / fewer_slots
  prove less * singles / fewer_slots <= more * singles / fewer_slots
}

internal proof fn bar_falls(
  policy: Policy,
  earlier: WakingMinutes,
  later: WakingMinutes,
  fewer_slots: Int,
  more_slots: Int,
  singles: Size,
) {
  require later.total == earlier.total, later.left <= earlier.left, 1 <= fewer_slots <= more_slots
  claim policy.bar(later, more_slots, singles) <= policy.bar(earlier, fewer_slots, singles)

  spec spread = policy.highest_bar - policy.lowest_bar
  if policy.paced {
    prove spread * later.left <= spread * earlier.left
    paced_part_falls(
      spread * earlier.left,
      spread * later.left,
      singles,
      fewer_slots,
      more_slots,
      later.total,
    )
  } else {
    prove spread * later.left / later.total <= spread * earlier.left / later.total
    prove spread * later.left / later.total / more_slots
      <= spread * earlier.left / later.total / fewer_slots
  }
}

// Returns what's left of a score after this many messages on its topic, rounding down each time.
internal fn Policy.discounted(self, score: Value, repeats: Size) -> Value {
  claim result == promises.discounted(score, @repeat_discount_percent, repeats)

  var left: Value = score
  for done in 0..repeats {
    invariant left == promises.discounted(score, @repeat_discount_percent, done)

    left = left.mul_div(100 - @repeat_discount_percent, 100, :floor) else never
  }

  left
}

internal fn Policy.is_close_call(self, score: Value, best_score: Value) -> Bool {
  claim if score >= best_score { result }

  i128(score) * 100 >= i128(best_score) * (100 - @close_call_percent)
}
