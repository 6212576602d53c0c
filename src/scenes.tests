// Helpers for the tests that run the real main on a simulated machine, in the folder "top".
import server/scenarios {
  CommandResult, checkpoint, main_host, move_clock, run_command, write_file,
}
import ./times

pub fn set_clock(time: Str) {
  target = times.parse(time) else panic("that's not a time")
  move_clock(Duration.from_ms(target * 1000 - checkpoint().at))
}

// Runs a command that has to succeed, and returns what it printed.
pub fn intake(command: Str) -> Text {
  ended = run_command("top {command}")
  expect ended == CommandResult { stdout: ended.stdout }
  ended.stdout
}

// Runs a command that has to be refused, and returns the reason.
pub fn refusal(command: Str) -> Text {
  ended = run_command("top {command}")
  expect ended == CommandResult { exit_code: 1, stderr: ended.stderr }
  ended.stderr.trim_prefix("intake: ").trim()
}

// Starts a ledger on 2026-03-01, with counters that run from 1 to 99. It's then two days later.
pub fn set_up(exchanges: [Str], zone: Str = "UTC") {
  set_clock("2026-03-03T12:00:00Z")
  _ = intake("init --first-day 2026-03-01 --zone {zone}")
  for exchange in exchanges { _ = intake("enroll {exchange} --last 99") }
}

// Returns a usage file. Its times are in hours from the start of 2026-03-01 in UTC.
pub fn usage_text(exchange: Str, number: Int, from: Int, to: Int, records: Size = 1) -> Text {
  start = times.parse("2026-03-01T00:00:00Z") else panic("that's a time")
  period = "from={times.format(start + from * 3600)} to={times.format(start + to * 3600)}"
  "USAGE exchange={exchange} number={number} {period} records={records}\n"
    + "call\n".repeat(records)
}

pub fn deliver(name: Str, contents: Str) { write_file("top/inbox/{name}", contents) }

// Lists the files below one of the folders, sorted.
pub fn files_in(folder: Str) -> List<Text> {
  prefix = "top/{folder}/"
  paths = main_host().edit_disk((edit disk) => disk.files.keys())
  paths.filter(path => path.starts_with(prefix)).map(path => copy path.trim_prefix(prefix)).sorted()
}
