// Helpers for the tests that run the real main on a simulated machine, in the folder "top".
import sim
import server/scenarios {
  CommandResult, checkpoint, main_host, move_clock, read_file, run_command, write_file,
}
import ./main
import ./times

// The machine starts with no files, and nothing runs until the scene gives a command.
pub fn with_tool(scene: fn()) { scenarios.run(main.main, autostart: false, scene) }

// Starts a ledger on 2026-03-01. It's then April, so the clock holds no day of March up.
pub fn with_ledger(enrollment: Str, scene: fn()) {
  with_tool(() => {
    set_clock("2026-04-10T00:00:00Z")
    _ = intake("init --first-day 2026-03-01 --zone UTC")
    _ = intake(enrollment)
    scene()
  })
}

pub fn with_a(scene: fn()) { with_ledger("enroll A --last 9999", scene) }

// Starts a ledger on 2026-03-01, with counters that run from 1 to 99. It's then two days later.
pub fn set_up(exchanges: [Str], zone: Str = "UTC") {
  set_clock("2026-03-03T12:00:00Z")
  _ = intake("init --first-day 2026-03-01 --zone {zone}")
  for exchange in exchanges { _ = intake("enroll {exchange} --last 99") }
}

pub fn set_clock(time: Str) {
  target = times.parse(time) else panic("that's not a time")
  move_clock(Duration.from_ms(target * 1000 - checkpoint().at))
}

// Runs a command that has to succeed, and returns what it printed.
pub fn intake(command: Str) -> Text {
  ended = run_command("top {command}")
  expect ended == CommandResult { stdout: ended.stdout }
  ended.stdout
}

// Runs a command that has to exit with 1, and returns its message. It may have recorded something.
pub fn failure_of(command: Str) -> Text {
  ended = run_command("top {command}")
  expect ended == CommandResult { exit_code: 1, stderr: ended.stderr }
  ended.stderr.trim_prefix("intake: ").trim()
}

// A refusal is a failure that leaves the ledger as it was.
pub fn refusal_of(command: Str) -> Text {
  before = read_file("top/ledger")
  reason = failure_of(command)
  expect read_file("top/ledger") == before
  reason
}

// Writes out a time in March 2026, such as "02T06:00" or "02T06:00:01".
pub fn march(time: Str) -> Text {
  if time.count(":") == 1 { "2026-03-{time}:00Z" } else { "2026-03-{time}Z" }
}

// Writes out the time that's this many hours into March 2026.
pub fn at_hour(hour: Int) -> Text {
  start = times.parse(march("01T00:00")) else panic("that's a time")
  times.format(start + hour * 3600)
}

fn in_full(time: Str) -> Text {
  if time.ends_with("Z") { time } else { march(time) }
}

// Returns a usage file. Each time is written in full, or as `march` takes it. Each record is
// `calls`, or else a line that only files for this period have.
pub fn usage_file(
  number: Int,
  from: Str,
  to: Str,
  records: Size = 1,
  calls: Str? = none,
  exchange: Str = "A",
) -> Text {
  (start, end) = (in_full(from), in_full(to))
  "USAGE exchange={exchange} number={number} from={start} to={end} records={records}\n"
    + "{calls else "a call from {start} to {end}"}\n".repeat(records)
}

pub fn crlf(contents: Str) -> Text { contents.replace("\n", "\r\n") }

pub fn deliver(name: Str, contents: [u8]) { write_file("top/inbox/{name}", contents) }

// Delivers a file named f, and returns what `once` says became of it, such as "is a resend" or
// "held, because N isn't enrolled".
pub fn send(contents: Str) -> Text {
  deliver("f", contents)
  line = copy intake("once").lines()[0]
  line.cut_text(") ").1 else line.cut_text(": ").1 else panic("a file was taken")
}

// Sends a file that has to be held.
pub fn hold(contents: Str) { expect send(contents).starts_with("held, because ") }

// Lists the files below one of the folders, sorted.
pub fn files_in(folder: Str) -> List<Text> {
  prefix = "top/{folder}/"
  paths = main_host().edit_disk((edit disk) => disk.files.keys())
  paths.filter(path => path.starts_with(prefix)).map(path => copy path.trim_prefix(prefix)).sorted()
}

// Returns the one line that a command prints, which has to end the history too.
pub fn recorded(command: Str) -> Text {
  printed = intake(command)
  expect printed.lines().size == 1 and intake("history").ends_with("Z {printed}")
  printed.trim()
}

pub fn closed_days() -> Size { files_in("closed").size }

// Returns each exchange's name, files, records and run on a day in March, which has to be closed.
pub fn closed_rows(day: Str) -> List<Text> {
  report = intake("day 2026-03-{day}")
  expect report.contains("is closed")
  report.lines()[2..].map(row => row.words().list().join(" "))
}

// Returns the rows of the list of holes, without its header.
pub fn holes() -> List<Text> { intake("holes").lines()[1..].map(row => copy row) }

// Returns those two counts from the exchange's row in `status`, as in "1 0".
pub fn wraps_and_resets(exchange: Str) -> Text {
  status = intake("status")
  [row] = status.lines().filter(line => line.starts_with("{exchange} ")) else panic("it has a row")
  row.words().list()[2..4].join(" ")
}

// Where a file that `send` delivered is held.
pub fn held_path(serial: Int) -> Text { "top/held/{serial.zero_pad(8)}-f" }

pub fn listed() -> List<Text> {
  rows = intake("held").lines().map(row => copy row)
  expect rows[0] == "serial,exchange,number,from,to,records,reason"
  copy rows[1..]
}

pub fn listed_serials() -> Text { listed().map(row => copy row.cut(',').0).join(" ") }

// Makes a decision and runs `once`. Returns what the decision printed.
pub fn decide(command: Str) -> Text {
  printed = recorded("{command} --by Ann --reason checked")
  _ = intake("once")
  expect files_in("work").is_empty()
  printed
}

// Returns why a decision is refused, which has to leave every file as it was.
pub fn refusal_of_decision(command: Str) -> Text {
  before = files_in("held")
  reason = refusal_of("{command} --by Ann --reason checked")
  expect files_in("held") == before and files_in("work").is_empty()
  reason
}

pub const not_listed = "that isn't the serial of a file that awaits a decision"
pub const still_held = "that file would still be held, because"
pub const altered = "that file has changed since it was held, or a writer has it open"

// Calls `run`, and pauses the program for `interrupt` before one of its file operations. The test
// is repeated for each of them, and there have to be fewer than `limit`. Returns both results, of
// which the second is none if the run ended first. A command that needs the program's turn at the
// ledger has to wait out the pause.
pub fn interrupt_each_operation<A: Owned, B: Owned>(
  limit: Int,
  pause: Duration,
  run: concurrent fn() -> A,
  interrupt: concurrent fn() -> B,
) -> (A, B?) {
  operation = each(1..=limit)
  (ended, interruption) = sim.pause_at_file_operation(operation, pause, run, _ => interrupt())
  if operation == limit { expect interruption is none }  // So none was left out.
  (ended, interruption)
}
