// allowance POLICY [EVENTS]
//
// Replays a log of events through the library, and prints what became of each candidate.
import allowance { Policy }
import cli
import io
import json
import system
import ./replay { Event, OutOfOrder, Replay }
import ./reports

// Shares each person's daily notifications among the candidates in a log of events.
data Options {
  policy: cli.File,         // a JSON file with the daily limit and the teams' shares
  events: cli.FileOrDash?,  // a JSON event on each line, in order of time (default: standard input)
}

Options is cli.Cli { policy as "POLICY", events as "EVENTS" }

type BadInput { message: Text }

fn run(options: Options) {
  policy_json = io.read(options.policy.path())
  policy = json.decode_strict<Policy>(policy_json) catch e {
    fail BadInput { message: "policy: {e}" }
  }

  io.with_stdout(add => {
    replay_events(
      policy,
      io.reader_or_stdin(options.events?.path()),
      entry => add(reports.as_text(entry)),
    )
  })
}

// A bad line stops the replay. If it were skipped, a mute in it would be lost.
fn replay_events(policy: Policy, take input: io.Reader, report: fn(replay.Entry) fails io.Error) {
  var service = Replay.new(policy), line_number = 0
  input.each_line(line => {
    line_number += 1
    if not line.trim().is_empty() { service.play(json.decode_strict<Event>(line), report) }
  }) catch e {
    match e {
      json.Error(reason) => fail BadInput {
        message: "line {line_number}: {describe_in_line(reason)}",
      }
      OutOfOrder(_) => fail BadInput {
        message: "line {line_number}: it's earlier than the event before",
      }
      io.Error(reason) => fail reason
    }
  }

  service.finish(report)
}

// The decoder sees one line at a time, so it would call each of them line 1.
fn describe_in_line(problem: json.Error) -> Text { "{problem}".replace("line 1: ", "") }

fn main() -> u8 {
  options = cli.read<Options>("allowance") catch e { return cli.report(e) }
  run(options) catch e {
    return match e {
      BadInput(bad) => io.report(1, "allowance: {system.unquoted_line(bad.message)}")
      io.Error(reason) => io.report(2, "allowance: {reason}")
    }
  }

  0
}
