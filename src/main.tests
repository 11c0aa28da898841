// These tests run the real main on a simulated machine.
import server/scenarios { CommandResult, run_command, write_file }
import ./tests/inputs { event, offer }

const next_month = "02-01T00:00"

fn with_tool(scene: fn()) {
  policy = `{"daily_limit":1,"highest_bar":0,"lowest_bar":0}`
  scenarios.run(main, autostart: false, files: [("policy", policy)], scene)
}

test "each person has their own allowance, and what's delayed is followed to its end"
    with scenarios {
  events = [
    event("01-08T09:00", [offer("feed", "a", 50, next_month)], "ann"),
    event("01-08T10:00", [offer("feed", "b", 50, next_month)], "ann"),
    "",
    event("01-08T10:00", [offer("feed", "a", 50, next_month)], "bob"),
    event("01-08T11:00", [offer("feed", "c", 50, next_month)], "ann"),
  ]
  with_tool(() => {
    expect run_command("policy", input: events.join("\n")).stdout.lines() == [
      "2027-01-08 09:00 ann sent    feed/a",
      "2027-01-08 10:00 ann delayed feed/b: beaten by the daily limit of 1",
      "2027-01-08 10:00 bob sent    feed/a",
      "2027-01-08 11:00 ann delayed feed/c: beaten by the daily limit of 1",
      "2027-01-09 00:00 ann sent    feed/b",
      "2027-01-10 00:00 ann sent    feed/c",
    ]
  })
}

test "a mute at the very moment of the digest is in time" with scenarios {
  events = [
    event("01-08T08:00", preferences: `{"digest_at":"18:00"}`),
    event("01-08T09:00", [offer("feed", "a", 50, topic: "likes")]),
    event("01-08T18:00", preferences: `{"digest_at":"18:00","muted_topics":["likes"]}`),
  ]
  with_tool(() => {
    expect run_command("policy -", input: events.join("\n")).stdout.lines() == [
      "2027-01-08 09:00 ann delayed feed/a: beaten by the digest, which had the last slot",
      "2027-01-08 18:00 ann dropped feed/a: muted, beaten by the digest, which had the last slot",
    ]
  })
}

test "a message is reported as delayed when it takes the id of one that has just expired"
    with scenarios {
  events = [
    event("01-08T09:00", [offer("feed", "a", 50)]),
    event("01-08T10:00", [offer("feed", "b", 50, expires: "01-08T11:00")]),
    event("01-08T11:00", [offer("feed", "b", 50, next_month)]),
  ]
  with_tool(() => {
    expect run_command("policy", input: events.join("\n")).stdout.lines() == [
      "2027-01-08 09:00 ann sent    feed/a",
      "2027-01-08 10:00 ann delayed feed/b: beaten by the daily limit of 1",
      "2027-01-08 11:00 ann dropped feed/b: expired, beaten by the daily limit of 1",
      "2027-01-08 11:00 ann delayed feed/b: beaten by the daily limit of 1",
      "2027-01-09 00:00 ann sent    feed/b",
    ]
  })
}

test "null preferences and empty lists change nothing" with scenarios {
  events = [
    event("01-08T08:00", preferences: `{"muted_teams":["feed"]}`),
    `{"at":"2027-01-08T09:00:00Z","person":"ann","preferences":null,"candidates":[]}`,
    event("01-08T10:00", [offer("feed", "a", 50)]),
  ]
  with_tool(() => {
    expect run_command("policy", input: events.join("\n"))
      == CommandResult { exit_code: 0, stdout: "2027-01-08 10:00 ann dropped feed/a: muted\n" }
  })
}

test "an id can't forge a line of the report" with scenarios {
  input = event("01-08T09:00", [offer("feed", "a\nb", 50)])
  with_tool(() => {
    expect run_command("policy", input: input).stdout.lines().size == 1
  })
}

test "an event that's out of order stops the replay" with scenarios {
  events = [
    event("01-08T09:00", [offer("feed", "a", 50)], "ann"),
    event("01-08T08:59", [offer("feed", "b", 50)], "bob"),
  ]
  with_tool(() => {
    expect run_command("policy", input: events.join("\n")) == CommandResult {
      exit_code: 1,
      stdout: "2027-01-08 09:00 ann sent    feed/a\n",
      stderr: "allowance: line 2: it's earlier than the event before\n",
    }
  })
}

test "a misspelled preference is refused, and not ignored" with scenarios {
  (given, named) =
    each((`{"muted":["ads"]}`, "the name at column 60"), (`{"muted_team":["ads"]}`, "muted_team"))
  input = event("01-08T09:00", [offer("ads", "1", 90)], preferences: given)
  with_tool(() => {
    expect run_command("policy", input: input) == CommandResult {
      exit_code: 1,
      stderr: "allowance: line 1: \"preferences\": {named} isn't allowed here. "
        + "Did you mean muted_teams?\n",
    }
  })
}

test "a policy that's wrong or missing is refused" with scenarios {
  with_tool(() => {
    write_file("upside-down", `{"daily_limit":1,"highest_bar":1,"lowest_bar":2}`)
    expect run_command("upside-down") == CommandResult {
      exit_code: 1,
      stderr: "allowance: policy: lowest_bar can't be above highest_bar\n",
    }

    expect run_command("x")
      == CommandResult { exit_code: 2, stderr: "allowance: \"x\": no such file or folder\n" }
  })
}

test "a gap of more than a day is refused" with scenarios {
  with_tool(() => {
    write_file("long", `{"daily_limit":3,"gap_minutes":1441}`)
    expect run_command("long") == CommandResult {
      exit_code: 1,
      stderr: "allowance: policy: \"gap_minutes\": must be 0 to 1440\n",
    }
  })
}

test "a withdrawal without a team or an id is refused" with scenarios {
  (given, missing) = each((`{"id":"1"}`, "team"), (`{"team":"1"}`, "id"), (`{}`, "team"))
  with_tool(() => {
    input = event("01-08T09:00", withdrawn: [given])
    expect run_command("policy", input: input) == CommandResult {
      exit_code: 1,
      stderr: "allowance: line 1: \"withdrawn[0].{missing}\": is needed\n",
    }
  })
}
