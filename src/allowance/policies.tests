test "the bar falls with the time that each free slot has to cover" {
  policy = Policy { daily_limit: 3, highest_bar: 100, lowest_bar: 20 }
  expect policy.bar(WakingMinutes { left: 900, total: 900 }, 1) == 100
  expect policy.bar(WakingMinutes { left: 450, total: 900 }, 1) == 60
  expect policy.bar(WakingMinutes { left: 450, total: 900 }, 2) == 40
  expect policy.bar(WakingMinutes { left: 0, total: 900 }, 1) == 20
}

test "the bar doesn't overflow on the widest scale" {
  policy = Policy { daily_limit: 1, highest_bar: Int.max_value(), lowest_bar: 0 }
  expect policy.bar(WakingMinutes { left: 1440, total: 1440 }, 1) == Int.max_value()
}

test "each repeat takes the discount off what's left" {
  policy = Policy { daily_limit: 3, repeat_discount_percent: 40 }
  (repeats, expected) = each((0, 100), (1, 60), (2, 36), (3, 21))
  expect policy.discounted(100, repeats) == expected
}
