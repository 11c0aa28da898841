// The bar, and the discount for a repeated topic.

import ../allowance { Rival, Shortfall }
import ../phones { choosy_phone, delayed_by, eager_phone, sent_ids }
import ../samples { at, message }

test "a middling message goes out once the bar has fallen to it" {
  var phone = choosy_phone(1)
  early = phone.offer(at("06:00"), [message("a", 49)])
  expect delayed_by(early, "a") == :below_bar(Shortfall { score: 49, bar: 109 })
  expect phone.offer(at("15:59")).sent == []
  expect sent_ids(phone.offer(at("16:00"))) == ["a"]
}

test "the last slot is held for a better message that comes later" {
  var phone = choosy_phone(2)
  expect sent_ids(phone.offer(at("06:00"), [message("a", 62), message("b", 61)])) == ["a"]
  expect sent_ids(phone.offer(at("12:00"), [message("better", 95)])) == ["better"]
}

test "a message that missed the bar still says so once the slots have gone" {
  var phone = choosy_phone(1)
  _ = phone.offer(at("06:00"), [message("a", 9)])
  decision = phone.offer(at("12:00"), [message("better", 95)])
  expect delayed_by(decision, "a") == :below_bar(Shortfall { score: 9, bar: 109 })
}

test "the bar ends the day at its lowest, and no lower" {
  var phone = choosy_phone(2)
  expect sent_ids(phone.offer(at("22:39"), [message("a", 10), message("b", 9)])) == ["a"]
}

test "a fresh topic overtakes a repeat that's worth more" {
  var phone = eager_phone(2)
  offered = [message("a", 90, topic: "likes"), message("b", 80, topic: "likes"), message("c", 50)]
  expect sent_ids(phone.offer(at("09:00"), offered)) == ["a", "c"]
}

test "a repeat that falls below the bar names the message that it followed" {
  var phone = choosy_phone(3)
  _ = phone.offer(at("06:00"), [message("a", 90, team: "photos", topic: "likes")])
  decision =
    phone.offer(at("06:05"), [message("b", 80, topic: "likes"), message("c", 50, topic: "likes")])
  expect delayed_by(decision, "b") == :repeated_topic(Rival { id: "a", team: "photos" })
  expect delayed_by(decision, "c") == :below_bar(Shortfall { score: 30, bar: 59 })
}

test "a topic is fresh again the next day" {
  var phone = choosy_phone(2)
  _ = phone.offer(at("20:00"), [message("a", 90, topic: "likes")])
  expect sent_ids(phone.offer(at("06:00") + 24h, [message("b", 60, topic: "likes")])) == ["b"]
}
