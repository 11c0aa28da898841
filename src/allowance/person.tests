import ./samples { clock, message, quiet }

fn covers(hours: QuietHours, clock_time: Str) -> Bool {
  hours.covers(clock(clock_time).since_midnight())
}

test "quiet hours can run past midnight" {
  night = quiet("22:00", "07:30")
  expect covers(night, each("22:00", "23:59", "00:00", "07:29"))
  expect not covers(night, each("07:30", "12:00", "21:59"))
}

test "quiet hours can be in the daytime" {
  daytime = quiet("08:00", "16:00")
  expect covers(daytime, each("08:00", "15:59"))
  expect not covers(daytime, each("00:00", "07:59", "16:00", "23:59"))
}

test "a message is muted by its team or by its topic" {
  preferences = json.decode<Preferences>(`{"muted_teams":["ads"],"muted_topics":["likes"]}`)
  expect preferences.mutes(message("a", 1, team: "ads"))
  expect preferences.mutes(message("a", 1, topic: "likes"))
  expect not preferences.mutes(message("a", 1, team: "likes", topic: "ads"))
}

test "preferences keep their defaults and every setting through JSON" {
  unset = json.decode<Preferences>(each(`{}`, `{"muted_teams":null}`))
  expect json.encode(unset) == json.encode(Preferences {})
  text = `{"zone":"Europe/Berlin","quiet_hours":{"from":"22:00","until":"07:00"},`
    + `"digest_at":"19:00","daily_limit":2,"gap_minutes":60,`
    + `"muted_teams":["ads"],"muted_topics":["likes","tips"]}`
  expect json.encode(json.decode_strict<Preferences>(text)) == text
}

test "preferences with no clear meaning are refused" {
  text = each(
    `{"zone":"Berlin"}`,
    `{"quiet_hours":{"from":"08:00","until":"08:00"}}`,
    `{"daily_limit":-1}`,
    `{"gap_minutes":-1}`,
    `{"gap_minutes":1441}`,
    `{"gap_minutes":1.5}`,
    `{"gap_minutes":"60"}`,
    `{"muted_teams":["ads"],"muted_teams":["tips"]}`,
    `{"muted_topics":["ads",null]}`,
  )
  expect json.decode<Preferences>(text) fails json.Error { .. }
}

test "the waking minutes are those that aren't quiet" (quiet_hours: QuietHours?, start: Minute) {
  preferences = Preferences { quiet_hours }
  var counted = 0
  for minute in start..1440 {
    if not preferences.is_quiet(minute) { counted += 1 }
  }

  expect preferences.waking_minutes_from(start) == counted
}

// With so few, a list often repeats one.
type Name = ads | likes | tips

test "any lists of names can be read as mutes, and mute just those names" (
  teams: List<Name>,
  topics: List<Name>,
) {
  text = `{"muted_teams":`
    + json.encode(teams.map(each => copy each.name))
    + `,"muted_topics":`
    + json.encode(topics.map(each => copy each.name))
    + "}"
  for preferences in [json.decode<Preferences>(text), json.decode_strict<Preferences>(text)] {
    for name in Name.all {
      expect preferences.mutes(message("a", 1, team: name.name)) == teams.has(name)
      expect preferences.mutes(message("a", 1, topic: name.name)) == topics.has(name)
    }
  }
}
