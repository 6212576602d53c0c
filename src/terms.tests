// These tests put an exchange's terms right, by running the real main on a simulated machine.
import server/scenarios
import ./main
import ./scenes { deliver, files_in, intake, set_clock }

// Starts a ledger on 2026-03-01. It's then April, so the clock holds no day of March up.
fn with_ledger(enrollment: Str, scene: fn()) {
  scenarios.run(main.main, autostart: false, () => {
    set_clock("2026-04-10T00:00:00Z")
    _ = intake("init --first-day 2026-03-01 --zone UTC")
    _ = intake(enrollment)
    scene()
  })
}

// Writes out a time in March 2026, such as "02T06:00" or "02T06:00:01".
fn march(time: Str) -> Text {
  if time.count(":") == 1 { "2026-03-{time}:00Z" } else { "2026-03-{time}Z" }
}

// Runs `once` on one file, and returns what it says became of it.
fn take_file() -> Text {
  line = copy intake("once").lines()[0]
  line.cut_text(") ").1 else line.cut_text(": ").1 else panic("a file was taken")
}

fn send_period(exchange: Str, number: Int, from: Str, to: Str) -> Text {
  header = "USAGE exchange={exchange} number={number} from={from} to={to} records=1"
  deliver("file", "{header}\na call to {exchange} from {from} to {to}\n")
  take_file()
}

fn send(exchange: Str, number: Int, from: Str, to: Str) -> Text {
  send_period(exchange, number, march(from), march(to))
}

fn closed_days() -> Size { files_in("closed").size }

const over_26_hours = "held, because its period is longer than A's limit of 26h"

test "a file that wrongly states a month closes no day, and shuts no file out" with scenarios {
  with_ledger("enroll A --last 9999", () => {
    _ = send("A", 1, "01T00:00", "01T12:00")
    expect send_period("A", 2, march("01T12:00"), "2026-04-01T12:15:00Z") == over_26_hours
    expect closed_days() == 0
    expect send("A", 3, "01T12:15", "01T12:30") == "is billed in 2026-03-01"
  })
}
