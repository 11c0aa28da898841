expect ClockTime.read("07:30") == ClockTime { hour: 7, minute: 30 }

test "a clock time reads back" (clock_time: ClockTime) {
  expect ClockTime.read("{clock_time}") == clock_time
}

test "a clock time has just an hour and a minute" {
  expect ClockTime.read(each("", "07", "24:00", "07:60", "07:30:15", "-1:00", "noon")) is none
}

test "a zone gives the date and minute on the person's clock" {
  kathmandu = TimeZone.named("Asia/Kathmandu") else panic("that's a zone")
  at = time.parse("2027-01-08T18:20:59Z") else panic("that's a time")
  expect "{kathmandu.date(at)}" == "2027-01-09"
  expect kathmandu.minute(at) == 5
  expect TimeZone.named("Mars/Olympus") is none
}

test "the date and the minute turn over together, at the very moment of midnight" {
  (name, text, day_before, day) = each(
    ("UTC", "2028-03-01T00:00:00Z", "2028-02-29", "2028-03-01"),
    ("Asia/Kathmandu", "2027-01-01T00:00:00+05:45", "2026-12-31", "2027-01-01"),
    ("Pacific/Pago_Pago", "2027-01-09T00:00:00-11:00", "2027-01-08", "2027-01-09"),
    ("Europe/Berlin", "2027-03-29T00:00:00+02:00", "2027-03-28", "2027-03-29"),
  )
  place = TimeZone.named(name) else panic("that's a zone")
  midnight = time.parse(text) else panic("that's a time")
  expect "{place.date(midnight - 1us)}" == day_before and place.minute(midnight - 1us) == 1439
  expect "{place.date(midnight)}" == day and place.minute(midnight) == 0
}

test "a wait is a whole minute even where the calendar has run out" {
  kiritimati = TimeZone.named("Pacific/Kiritimati") else panic("that's a zone")
  now = time.parse("9999-12-31T20:00:00Z") else panic("that's a time")
  expect kiritimati.wait_for(minutes_per_day, now) == now + 1m
}
