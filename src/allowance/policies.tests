test "the bar falls with the time that each free slot has to cover" {
  policy = Policy { daily_limit: 3, highest_bar: 100, lowest_bar: 20 }
  expect policy.bar(WakingMinutes { left: 900, total: 900 }, 1, 0) == 100
  expect policy.bar(WakingMinutes { left: 450, total: 900 }, 1, 0) == 60
  expect policy.bar(WakingMinutes { left: 450, total: 900 }, 2, 0) == 40
  expect policy.bar(WakingMinutes { left: 0, total: 900 }, 1, 0) == 20
}

test "the bar doesn't overflow on the widest scale" {
  policy = Policy { daily_limit: 1, highest_bar: Int.max_value(), lowest_bar: 0 }
  expect policy.bar(WakingMinutes { left: 1440, total: 1440 }, 1, 0) == Int.max_value()
}

test "a paced bar is at the top until the clock has caught up with what's been sent" {
  policy = Policy { daily_limit: 3, highest_bar: 100, lowest_bar: 20, paced: true }
  expect policy.bar(WakingMinutes { left: 900, total: 900 }, 3, 0) == 100
  expect policy.bar(WakingMinutes { left: 450, total: 900 }, 3, 0) == 60
  expect policy.bar(WakingMinutes { left: each(900, 600), total: 900 }, 2, 1) == 100
  expect policy.bar(WakingMinutes { left: 599, total: 900 }, 2, 1) == 99
  expect policy.bar(WakingMinutes { left: 0, total: 900 }, 1, 2) == 20
}

test "a paced bar is rounded down just once" {
  policy = Policy { daily_limit: 3, highest_bar: 10, lowest_bar: 0, paced: true }
  expect policy.bar(WakingMinutes { left: 170, total: 900 }, 1, 2) == 5
}

test "a paced bar doesn't overflow on the widest scale, with the highest limit" {
  most = Int.max_value()
  policy = Policy { daily_limit: most, highest_bar: most, lowest_bar: 0, paced: true }
  expect policy.bar(WakingMinutes { left: 720, total: 1440 }, most, 0) == most / 2
  expect policy.bar(WakingMinutes { left: 720, total: 1440 }, most - 1000, 1000) == most / 2 + 500
  expect policy.bar(WakingMinutes { left: 1440, total: 1440 }, 1, 1 << 48) == most
}

test "each repeat takes the discount off what's left" {
  policy = Policy { daily_limit: 3, repeat_discount_percent: 40 }
  (repeats, expected) = each((0, 100), (1, 60), (2, 36), (3, 21))
  expect policy.discounted(100, repeats) == expected
}
