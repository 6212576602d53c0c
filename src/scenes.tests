// Helpers for the tests that run the real main on a simulated machine, in the folder "top".
import server/scenarios { CommandResult, checkpoint, move_clock, run_command }
import ./times

pub fn set_clock(time: Str) {
  target = times.parse(time) else panic("that's not a time")
  move_clock(Duration.from_ms(target * 1000 - checkpoint().at))
}

// Runs a command that has to succeed, and returns what it printed.
pub fn intake(command: Str) -> Text {
  ended = run_command("top {command}")
  expect ended == CommandResult { stdout: ended.stdout }
  ended.stdout
}

// Runs a command that has to be refused, and returns the reason.
pub fn refusal(command: Str) -> Text {
  ended = run_command("top {command}")
  expect ended == CommandResult { exit_code: 1, stderr: ended.stderr }
  ended.stderr.trim_prefix("intake: ").trim()
}

// Starts a ledger on 2026-03-01, with counters that run from 1 to 99. It's then two days later.
pub fn set_up(exchanges: [Str], zone: Str = "UTC") {
  set_clock("2026-03-03T12:00:00Z")
  _ = intake("init --first-day 2026-03-01 --zone {zone}")
  for exchange in exchanges { _ = intake("enroll {exchange} --last 99") }
}
