// Times in whole seconds, and the periods that files cover.
import time

// Seconds since the start of 1970. It stops a year short of what a date can hold, so that every
// time has a next day in every zone, and one second short of midnight, so that a run can go past
// any midnight that's in range.
pub type Second = Int where 0 <= it <= 253_370_764_799

// `from` is the first second that's covered, and `to` is the first that isn't.
pub data Period { from: Second, to: Second } where from < to

// A length of time, in seconds.
pub type Length = Int where it > 0

pub fn Period.length(self) -> Int { @to - @from }
pub fn Period.text(self) -> Text { "{format(@from)} to {format(@to)}" }

pub fn now() -> Second {
  Second.of(Clock.now().seconds()) else panic("the clock is set between 1970 and 9998")
}

// Reads an RFC 3339 time, with any offset, that falls on a whole second.
pub fn parse(text: Str) -> Second? { of(try time.parse(text)) }

pub fn of(moment: Moment) -> Second? {
  if moment.micros() % 1_000_000 != 0 { return none }
  Second.of(moment.seconds())
}

// Writes a time in UTC, as in 2026-03-01T23:45:00Z.
pub fn format(second: Second) -> Text {
  time.format(Moment.from_seconds(second)).replace(".000", "")
}

// Writes a length as it would be typed, as in 26h or 1h30m.
pub fn format_length(length: Length) -> Text {
  time.format_duration(Duration.from_seconds(length)).replace("m0s", "m").replace("h0m", "h")
}

expect [93_600, 4200, 3601, 600, 10].map(length => format_length(length)).join(" ")
  == "26h 1h10m 1h1s 10m 10s"

expect parse("1970-01-01T01:01:00+01:00") == 60
expect format(60) == "1970-01-01T00:01:00Z"
expect parse("2026-03-01T00:00:00.5Z") is none
expect parse("2026-03-01T00:00:00") is none
expect parse("1969-12-31T23:59:59Z") is none
expect parse("9999-12-31T00:00:00Z") is none

test "a time reads back as it was written" (second: Second) {
  expect parse(format(second)) == second
}
