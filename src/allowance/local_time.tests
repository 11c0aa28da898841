expect ClockTime.read("07:30") == ClockTime { hour: 7, minute: 30 }

test "a clock time reads back" (clock_time: ClockTime) {
  expect ClockTime.read("{clock_time}") == clock_time
}

test "a clock time has just an hour and a minute" {
  expect ClockTime.read(each("", "07", "24:00", "07:60", "07:30:15", "-1:00", "noon")) is none
}

test "a zone gives the date and minute on the person's clock" {
  kathmandu = TimeZone.named("Asia/Kathmandu") else panic("that's a zone")
  at = time.parse("2027-01-08T18:20:59Z") else panic("that's a time")
  expect "{kathmandu.date(at)}" == "2027-01-09"
  expect kathmandu.minute(at) == 5
  expect TimeZone.named("Mars/Olympus") is none
}

test "a wait is a whole minute even where the calendar has run out" {
  kiritimati = TimeZone.named("Pacific/Kiritimati") else panic("that's a zone")
  now = time.parse("9999-12-31T20:00:00Z") else panic("that's a time")
  expect kiritimati.wait_for(minutes_per_day, now) == now + 1m
}
