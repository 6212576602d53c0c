import ./runs { Counter }
import ./samples { contents_of, date, sample_file }

// Times here are in hours from the start of the first day, which is 1970-01-02.
fn at(hour: Int) -> Second { (24 + hour) * 3600 }

fn ledger_with(names: [Str]) -> Ledger {
  var ledger = Ledger.new(opening("UTC", date("1970-01-02")))
  for name in names { ledger.enroll_from(name, 0) }
  ledger
}

// Its limit is high, so that one file can cover several days.
fn Ledger.enroll_from(edit self, exchange: Str, hour: Int) {
  @admit(:enrolled(Enrollment {
    exchange,
    counter: Counter { first: 1, last: 9 },
    since: at(hour),
  }))

  @admit(:limited(Limit { exchange, seconds: 100 * 3600 }))
}

// Judges a file, records it, and says what became of it.
fn Ledger.send(
  edit self,
  exchange: Str,
  number: Int,
  from: Int,
  to: Int,
  records: u8 = 1,
  now: Int = 100,
) -> Text {
  found = contents_of(exchange, sample_file(number, at(from), at(to), records))
  (verdict, outcome) = (@judge(found.usage, at(now)), @outcome_of(found, at(now)))
  @admit(:arrived(Arrival { serial: @arrival_count + 1, name: "file", outcome }))
  match verdict {
    :accept(accepted) => if accepted.is_late { "adjusts {accepted.day}" } else { "{accepted.day}" }
    :resend => "resent"
    :hold(reason) => reason
  }
}

test "a file is billed in the day that its period starts in" {
  var ledger = ledger_with(["A"])
  expect ledger.send("A", 1, 23, 25) == "1970-01-02"
  expect ledger.send("A", 2, 25, 26) == "1970-01-03"
  expect ledger.send("A", 9, -1, 1) == "adjusts 1970-01-01"
}

test "a resend is recognized, even with a new number" {
  var ledger = ledger_with(["A"])
  expect ledger.send("A", 1, 0, 1) == "1970-01-02"
  expect ledger.send("A", each(1, 2, 77), 0, 1) == "resent"
}

test "a number is accepted again for a new period, even with the same records" {
  var ledger = ledger_with(["A", "B"])
  expect ledger.send("A", 1, 0, 1) == "1970-01-02"
  expect ledger.send("A", 1, 1, 2) == "1970-01-02"
  expect ledger.send("B", 1, 0, 1) == "1970-01-02"
}

test "a file that doesn't fit is held, and takes no place in the sequence" {
  var ledger = ledger_with(["A"])
  expect ledger.send("A", 1, 0, 2) == "1970-01-02"
  expect ledger.send("A", 1, 0, 2, records: 5) == "file 1 covers the same period with other records"
  expect ledger.send("A", 2, 1, 3)
    == "it overlaps file 1, which covers 1970-01-02T00:00:00Z to 1970-01-02T02:00:00Z"
  expect ledger.send("A", 10, 2, 3) == "A's numbers don't include 10"
  expect ledger.send("A", 0, 2, 3) == "A's numbers don't include 0"
  expect ledger.send("A", 9, -1, 0) == "A wasn't in service then"
  expect ledger.send("A", 2, 2, 102) == "its period ends in the future"
  expect ledger.send("Z", 2, 2, 3) == "Z isn't enrolled"
  expect ledger.send("A", 2, 2, 101) == "1970-01-02"
}

test "a file may start up to 24 hours before its exchange enters service" {
  var ledger = ledger_with([])
  ledger.enroll_from("A", 30)
  early = Usage { exchange: "A", file: sample_file(1, at(6) - 1, at(31)) }
  expect ledger.judge(early, at(100)) is :hold(_)
  expect ledger.send("A", 1, 6, 31) == "1970-01-02"
}

test "an event that would bill a file twice is refused" {
  var ledger = ledger_with(["A"])
  _ = ledger.send("A", 1, 0, 1)
  arrival = ledger.last_arrival else panic("a file has arrived")
  expect ledger.apply(:arrived(arrival)) fails :out_of_turn
  expect ledger.apply(:arrived(Arrival { ..arrival, serial: 2 })) fails :covered_already
}

test "an exchange is enrolled once, and not for a day that's closed" {
  var ledger = ledger_with(["A"])
  expect ledger.enroll_from("A", 5) fails :enrolled_twice
  expect ledger.enroll_from("B", -1) fails :day_closed
}

test "no event counts for an exchange that isn't enrolled" {
  var ledger = ledger_with(["A"])
  (exchange, day) = ("Z", ledger.open_day)
  found = Usage { exchange, file: sample_file(1, at(0), at(1)) }
  outcome = Outcome.accepted(Accepted { usage: found, day, is_late: false })
  event = each(
    Event.retired(Retirement { exchange, until: at(1) }),
    Event.renumbered(Renumbering { exchange, counter: Counter { first: 0, last: 9 } }),
    Event.redated(Redating { exchange, since: at(1) }),
    Event.limited(Limit { exchange, seconds: 1 }),
    Event.slack_set(SlackSetting { exchange, seconds: 1 }),
    Event.waived(Waiver { exchange, day, by: "Ann", reason: "lost" }),
    Event.arrived(Arrival { serial: 1, name: "file", outcome }),
  )
  expect ledger.apply(event) fails :not_enrolled
}

expect opening("Mars", date("2026-03-01")) fails :unknown_zone
expect opening("UTC", date("1900-03-01")) fails :out_of_range

// Closes every day that's ready at that hour, and lists each one's totals.
fn Ledger.close_at(edit self, hour: Int) -> Text {
  var lines = List<Text>()
  while @closing(at(hour)) is some(closing) {
    totals = closing.totals.map(total => "{total.exchange}={total.records}").join(" ")
    lines.push("{closing.day.date} {totals}")
    @admit(:closed(closing))
  }

  lines.join(", ")
}

fn Ledger.waive_at(edit self, hour: Int, exchange: Str, day: Str) {
  waiver = Waiver { exchange, day: date(day), by: "Ann", reason: "lost" }
  @check_waiver(waiver, at(hour))
  @admit(:waived(waiver))
}

test "a day closes once every exchange's run is past midnight" {
  var ledger = ledger_with(["A", "B"])
  _ = ledger.send("A", 1, 0, 25, records: 5)
  _ = ledger.send("B", 9, 0, 24, records: 7)
  expect ledger.close_at(100) == ""
  _ = ledger.send("B", 1, 24, 25, records: 11)
  expect ledger.close_at(23) == ""
  expect ledger.close_at(24) == "1970-01-02 A=5 B=7"
}

test "a gap keeps its day open, and the days after it, until it's filled" {
  var ledger = ledger_with(["A"])
  for (number, from, to) in [(1, 0, 5), (3, 6, 30), (4, 30, 50)] {
    _ = ledger.send("A", number, from, to)
  }

  expect ledger.close_at(100) == ""
  day = ledger.day(ledger.open_day)
  expect ledger.apply(:closed(Closing { day, totals: ledger.totals(day) })) fails :incomplete
  _ = ledger.send("A", 2, 5, 6)
  expect ledger.close_at(100) == "1970-01-02 A=3, 1970-01-03 A=1"
}

test "a number that's skipped at midnight keeps the day open" {
  var ledger = ledger_with(["A"])
  _ = ledger.send("A", 2, 0, 24)
  _ = ledger.send("A", 4, 24, 25)
  expect ledger.close_at(100) == ""
}

test "a waiver covers one exchange on one day" {
  var ledger = ledger_with(["A", "B"])
  ledger.waive_at(100, "A", "1970-01-02")
  expect ledger.close_at(100) == ""
  _ = ledger.send("B", 1, 0, 90)
  expect ledger.close_at(100) == "1970-01-02 A=0 B=1"
  expect ledger.closings[0].totals.map(total => total.waiver is not none) == [true, false]
}

test "a waiver has to be for a broken run, on a day that's over but still open" {
  var ledger = ledger_with(["A", "B"])
  _ = ledger.send("B", 1, 0, 25)
  expect ledger.waive_at(23, "A", "1970-01-02") fails :day_not_over
  expect ledger.waive_at(24, "A", "1970-01-01") fails :day_closed
  expect ledger.waive_at(24, "A", "9999-12-31") fails :out_of_range
  expect ledger.waive_at(24, "B", "1970-01-02") fails :nothing_to_waive
  expect ledger.waive_at(24, "Z", "1970-01-02") fails :not_enrolled
  ledger.waive_at(24, "A", "1970-01-02")
  expect ledger.waive_at(24, "A", "1970-01-02") fails :waived_twice
}

test "a file for a closed day is an adjustment, once, and leaves the totals alone" {
  var ledger = ledger_with(["A"])
  _ = ledger.send("A", 1, 0, 20)
  ledger.waive_at(24, "A", "1970-01-02")
  expect ledger.close_at(24) == "1970-01-02 A=1"
  expect ledger.send("A", 2, 20, 30, records: 8) == "adjusts 1970-01-02"
  expect ledger.send("A", 2, 20, 30, records: 8) == "resent"
  expect ledger.send("A", 3, 30, 50, records: 2) == "1970-01-03"
  expect ledger.close_at(50) == "1970-01-03 A=2"
  expect ledger.closings[0].totals[0].records == 1 and ledger.adjustments.size == 1
}

test "an exchange owes nothing before it's in service" {
  var ledger = ledger_with([])
  expect ledger.close_at(100) == ""
  ledger.enroll_from("A", 48)
  _ = ledger.send("A", 1, 47, 49)
  expect ledger.close_at(100) == "1970-01-02 , 1970-01-03 A=1"
}

fn Ledger.retire_at(edit self, exchange: Str, until: Second) {
  @admit(:retired(Retirement { exchange, until }))
}

test "a retirement can't be moved so that a closed day is owed more" {
  var ledger = ledger_with(["A"])
  hour = each(12, 24)  // At midnight it would be owed the number that follows.
  _ = ledger.send("A", 1, 0, hour)
  ledger.retire_at("A", at(hour))
  expect ledger.close_at(24) == "1970-01-02 A=1"
  expect ledger.retire_at("A", each(at(hour) + 1, at(90))) fails :breaks_closed
}

test "a retirement can be moved if the closed days are covered all the same" {
  var ledger = ledger_with(["A"])
  ledger.retire_at("A", each(at(12), at(24) + 1))
  _ = ledger.send("A", 1, 0, 25)
  expect ledger.close_at(24) == "1970-01-02 A=1"
  ledger.retire_at("A", at(90))
  expect ledger.send("A", 2, 25, 26) == "1970-01-03"
}

test "a retirement can be moved back and forth over a day that closed on a waiver" {
  var ledger = ledger_with(["A"])
  ledger.waive_at(24, "A", "1970-01-02")
  expect ledger.close_at(24) == "1970-01-02 A=0"
  ledger.retire_at("A", at(0))
  expect ledger.retire_at("A", at(90)) succeeds
}

test "a waiver that its day didn't need doesn't excuse a later break" {
  var ledger = ledger_with(["A"])
  _ = ledger.send("A", 1, 0, 12)
  ledger.waive_at(24, "A", "1970-01-02")
  ledger.retire_at("A", at(12))
  expect ledger.close_at(24) == "1970-01-02 A=1"
  expect ledger.retire_at("A", at(90)) fails :breaks_closed
}

fn Ledger.renumber_as(edit self, exchange: Str, first: Int, last: Int) {
  @admit(:renumbered(Renumbering { exchange, counter: Counter { first, last } }))
}

test "a new range can't turn a closed day's wrap into a skipped number" {
  var ledger = ledger_with(["A"])
  _ = ledger.send("A", 9, 0, 12)
  _ = ledger.send("A", 1, 12, 25)
  expect ledger.close_at(24) == "1970-01-02 A=2"
  expect ledger.renumber_as("A", 0, 9) fails :breaks_closed
  expect ledger.renumber_as("A", 1, 99) succeeds
}

test "a closed day keeps its files and gains none, though the zone's rules move its midnight" {
  var ledger = ledger_with(["A"])
  ledger.waive_at(24, "A", "1970-01-02")
  midnight = each(23, 25)  // This is where an earlier version's rules had it.
  day = Day { date: ledger.open_day, from: at(0), to: at(midnight) }
  ledger.apply(:closed(Closing { day, totals: ledger.totals(day) }))
  expect ledger.send("A", 1, midnight - 1, midnight) == "adjusts 1970-01-02"
  expect ledger.send("A", 2, midnight, midnight + 1) == "1970-01-03"
}

test "the first day keeps its start, though the zone's rules move that midnight" {
  midnight = each(-1, 1)
  var ledger =
    Ledger.new(Opening { zone: "UTC", first_day: date("1970-01-02"), from: at(midnight) })
  ledger.enroll_from("A", midnight)
  (from, fate) = each((midnight - 1, "adjusts 1970-01-01"), (midnight, "1970-01-02"))
  expect ledger.send("A", 1, from, 5) == fate
}

test "a file isn't recorded for another day, or on the wrong side of a closing" {
  var ledger = ledger_with(["A"])
  found = Usage { exchange: "A", file: sample_file(1, at(0), at(25)) }
  (day, is_late) = each(("1970-01-01", false), ("1970-01-03", false), ("1970-01-02", true))
  outcome = Outcome.accepted(Accepted { usage: found, day: date(day), is_late })
  expect ledger.admit(:arrived(Arrival { serial: 1, name: "file", outcome })) fails :out_of_turn
}

test "a file isn't recorded as accepted if it starts after its exchange retired" {
  var ledger = ledger_with(["A"])
  outcome = ledger.outcome_of(contents_of("A", sample_file(1, at(5), at(6))), at(100))
  ledger.retire_at("A", at(5))
  expect ledger.admit(:arrived(Arrival { serial: 1, name: "file", outcome })) fails :out_of_turn
}

test "a day isn't closed with other bounds or totals" {
  var ledger = ledger_with(["A"])
  _ = ledger.send("A", 1, 0, 50)
  Closing { day, totals } = ledger.closing(at(24)) else panic("the day is ready")
  wrong = each(
    Closing { day, totals: [] },
    Closing { day: Day { ..day, date: date("1970-01-03") }, totals },
    Closing { day: Day { ..day, from: day.from - 1 }, totals },
    Closing { day: Day { ..day, to: day.to + 1 }, totals },
  )
  expect ledger.admit(:closed(wrong)) fails :out_of_turn
}

test "a date that the zone left out closes with no files" {
  var ledger = Ledger.new(opening("Pacific/Apia", date("2011-12-29")))
  start = ledger.open_from / 3600 - 24
  ledger.enroll_from("A", start)
  expect ledger.send("A", 1, start, start + 24, now: start + 50) == "2011-12-29"
  expect ledger.send("A", 2, start + 24, start + 49, now: start + 50) == "2011-12-31"
  expect ledger.close_at(start + 50) == "2011-12-29 A=1, 2011-12-30 A=0, 2011-12-31 A=1"
}

test "a file isn't recorded as held without being listed" {
  var ledger = ledger_with(["A"])
  unlisted = Event.arrived(Arrival { serial: 1, name: "file", outcome: :unlisted("it's odd") })
  expect ledger.admit(unlisted) fails :out_of_turn
}

test "a day isn't recorded as closed while a listed file starts in it" {
  var ledger = ledger_with(["A"])
  _ = ledger.send("A", 1, 0, 50)
  closing = ledger.closing(at(24)) else panic("the day is ready")
  _ = ledger.send("Z", 1, each(0, 23), 30)
  expect ledger.apply(:closed(closing)) fails :kept_open
}

test "no file breaks a closed day's run, even at the far end of the longest stretch" {
  var ledger = ledger_with(["A"])
  ledger.admit(:slack_set(SlackSetting { exchange: "A", seconds: 60 }))
  midnight = at(24)
  files = [
    (1, at(0), midnight),
    (2, midnight + 60, at(30)),
    (7, midnight + each(0, 59), midnight + 60),
  ]
  for (number, from, to) in files {
    outcome = ledger.outcome_of(contents_of("A", sample_file(number, from, to)), at(30))
    expect outcome is :accepted(_)
    ledger.admit(:arrived(Arrival { serial: ledger.arrival_count + 1, name: "file", outcome }))
    _ = ledger.close_at(30)
  }

  expect ledger.exchanges["A"].is_unbroken(ledger.closings[0].day)
}
