// These tests put an exchange's terms right, by running the real main on a simulated machine.
import server/scenarios { read_file, remove_file, run_command }
import ./scenes {
  closed_days, closed_rows, files_in, holes, intake, march, recorded, refusal_of, send, usage_file,
  with_a, with_ledger,
}

// Moves the only held file back to the inbox.
fn send_held_again() -> Text {
  [name] = files_in("held") else panic("one file is held")
  contents = read_file("top/held/{name}") else panic("it was just listed")
  remove_file("top/held/{name}")
  send(contents)
}

// Until then, a held file keeps its day open.
fn dismiss(serial: Int) { _ = recorded("dismiss {serial} --by Ann --reason wrong") }

const over_26_hours = "held, because its period is longer than A's limit of 26h"

test "a file that wrongly states a month closes no day, and shuts no file out" with scenarios {
  with_a(() => {
    _ = send(usage_file(1, "01T00:00", "01T12:00"))
    expect send(usage_file(2, "01T12:00", "2026-04-01T12:15:00Z")) == over_26_hours
    dismiss(2)
    expect intake("once") == "" and closed_days() == 0
    expect send(usage_file(3, "01T12:15", "01T12:30")) == "is billed in 2026-03-01"
  })
}

test "a file may be as long as the limit, and stays accepted if that's lowered" with scenarios {
  with_a(() => {
    expect send(usage_file(1, "01T00:00", "02T02:00:01")) == over_26_hours and closed_days() == 0
    dismiss(1)
    expect send(usage_file(1, "01T00:00", "02T02:00")) == "is billed in 2026-03-01"
      and closed_days() == 1
    expect recorded("limit A 1h") == "A's longest period is 1h"
    expect send(usage_file(1, "01T00:00", "02T02:00")) == "is a resend"
      and files_in("resent").size == 1
    expect send(usage_file(2, "02T02:00", "02T03:00:01"))
      == "held, because its period is longer than A's limit of 1h"
    expect send(usage_file(2, "02T02:00", "02T03:00")) == "is billed in 2026-03-02"
  })
}

test "a file that was too long is billed once the limit is raised" with scenarios {
  with_a(() => {
    expect send(usage_file(1, "01T00:00", "05T00:00")) == over_26_hours
    _ = recorded("limit A 96h")
    expect send_held_again() == "is billed in 2026-03-01" and closed_days() == 3
  })
}

test "a limit is whole seconds above zero, for an exchange that's been enrolled" with scenarios {
  with_a(() => {
    for wrong in ["0s", "-1h", "1.5s", "1000001us", "90", "long"] {
      expect run_command("top limit A {wrong}").exit_code == 2
    }

    expect refusal_of("limit Z 1h") == "that exchange isn't enrolled"
    expect recorded("limit A 1.5h") == "A's longest period is 1h30m"
    expect recorded("limit A 1000ms") == "A's longest period is 1s"
    expect recorded("limit A 2000000h") == "A's longest period is 2000000h"
  })
}

const breaks_closed =
  "that would break the exchange's run on a day that has closed without a waiver"

test "a counter can change after a day has closed on its old wrap" with scenarios {
  with_a(() => {
    _ = send(usage_file(9999, "01T00:00", "01T12:00"))
    _ = send(usage_file(1, "01T12:00", "02T06:00"))
    expect send(usage_file(0, "02T06:00", "02T12:00"))
      == "held, because A's numbers don't include 0"
    expect send(usage_file(1, "02T12:00", "03T06:00")) == "is billed in 2026-03-02"
      and closed_days() == 1

    renumber = "renumber A --first 0 --last 9999"
    expect refusal_of(renumber) == breaks_closed
    expect refusal_of("{renumber} --since {march("01T12:00")}") == breaks_closed
    expect recorded("{renumber} --since {march("02T06:00")}")
      == "A has numbers 0-9999 from 2026-03-02T06:00:00Z"
    expect send_held_again() == "is billed in 2026-03-02"
    expect closed_rows("02") == ["A 2 2 unbroken"]
  })
}

test "a file has the range of the time that it starts at, however late it arrives" with scenarios {
  with_a(() => {
    _ = recorded("renumber A --first 0 --last 99 --since {march("01T12:00")}")
    expect send(usage_file(500, "01T12:00", "01T13:00"))
      == "held, because A's numbers don't include 500"
    expect send(usage_file(0, "01T11:59:59", "01T13:00"))
      == "held, because A's numbers don't include 0"
    expect send(usage_file(500, "01T11:59:59", "01T13:00")) == "is billed in 2026-03-01"
    expect refusal_of("renumber A --first 0 --last 99 --since {march("01T11:59:59")}")
      == "that exchange has sent a number outside that range"
    expect refusal_of("renumber A --first 0 --last 99 --since {march("02T00:00:00.5")}")
      .contains("whole second")
  })
}

const out_of_service = "held, because A wasn't in service then"
const before_open_day = "that's before the first open day"

test "a retired exchange returns, after days have closed without it" with scenarios {
  with_a(() => {
    _ = intake("enroll B --last 9999")
    _ = send(usage_file(1, "01T00:00", "02T00:00"))
    _ = recorded("retire A {march("02T00:00")}")
    for day in 1..=4 {
      _ = send(usage_file(day, "0{day}T00:00", "0{day + 1}T00:00", exchange: "B"))
    }

    totals = ["01", "02", "03"].map(day => closed_rows(day))

    expect refusal_of("enroll A --last 99 --since {march("03T00:00")}") == before_open_day
    expect recorded("enroll A --last 99")
      == "A enrolled from 2026-03-04T00:00:00Z, with numbers 1-99"
    expect refusal_of("enroll A --last 99") == "that exchange is enrolled already"
    _ = send(usage_file(5, "05T00:00", "06T00:00", exchange: "B"))
    expect send(usage_file(2, "02T00:00", "03T00:00")) == out_of_service
    expect send(usage_file(1, "01T00:00", "02T00:00")) == "is a resend"
    expect send(usage_file(41, "04T06:00", "05T06:00")) == "is billed in 2026-03-04"
    expect holes().has("A,start,2026-03-04T00:00:00Z,2026-03-04T06:00:00Z,,41,")
    expect closed_days() == 3

    _ = send(usage_file(40, "04T00:00", "04T06:00"))
    expect closed_rows("04") == ["A 2 2 unbroken", "B 1 1 unbroken"]
    expect ["01", "02", "03"].map(day => closed_rows(day)) == totals
  })
}

test "an earlier term keeps its holes, and nothing is owed between terms" with scenarios {
  with_a(() => {
    _ = send(usage_file(1, "01T00:00", "01T04:00"))
    _ = send(usage_file(3, "01T06:00", "01T08:00"))
    _ = recorded("retire A {march("01T08:00")}")
    _ = recorded("enroll A --last 9999 --since {march("01T16:00")}")
    expect send(usage_file(70, "01T16:00", "02T04:00")) == "is billed in 2026-03-01"
      and closed_days() == 0
    expect holes() == [
      "A,gap,2026-03-01T04:00:00Z,2026-03-01T06:00:00Z,1,3,2",
      "A,awaited,2026-03-02T04:00:00Z,,70,,",
    ]
    _ = send(usage_file(2, "01T04:00", "01T06:00"))
    expect closed_rows("01") == ["A 4 4 unbroken"]
  })
}

test "a term can begin as the last one ends, with any number in its own range" with scenarios {
  with_a(() => {
    _ = recorded("limit A 20h")
    _ = recorded("retire A {march("01T08:00")}")
    expect refusal_of("enroll A --last 99 --since {march("01T07:59:59")}")
      == "that's before the exchange retired"
    expect recorded("enroll A --last 99").starts_with("A enrolled from 2026-03-01T08:00:00Z")
    expect send(usage_file(501, "01T08:00", "02T04:00"))
      == "held, because A's numbers don't include 501"
    expect send(usage_file(7, "01T08:00", "02T05:00")).ends_with("limit of 20h")
    dismiss(2)
    _ = send(usage_file(each(1, 7), "01T08:00", "02T04:00"))
    _ = send(usage_file(500, "01T00:00", "01T08:00"))
    expect closed_rows("01") == ["A 2 2 unbroken"]

    // No wrap or reset.
    expect intake("status").lines()[3].words().list()[..4] == ["A", "2", "0", "0"]
  })
}

test "each term's holes are listed apart, and one waiver covers them all" with scenarios {
  with_a(() => {
    _ = send(usage_file(2, "01T02:00", "01T04:00"))
    _ = recorded("retire A {march("01T08:00")}")
    _ = recorded("enroll A --last 9999 --since {march("01T16:00")}")
    expect refusal_of("retire A {march("01T15:59:59")}").contains("last entered service")
    _ = send(usage_file(71, "01T18:00", "01T20:00"))
    expect holes() == [
      "A,start,2026-03-01T00:00:00Z,2026-03-01T02:00:00Z,,2,",
      "A,awaited,2026-03-01T04:00:00Z,,2,,",
      "A,start,2026-03-01T16:00:00Z,2026-03-01T18:00:00Z,,71,",
      "A,awaited,2026-03-01T20:00:00Z,,71,,",
    ]

    _ = recorded("waive A 2026-03-01 --by Ann --reason lost")
    _ = intake("once")
    expect closed_rows("01") == ["A 2 2 waived by Ann: lost"]
  })
}

test "a wrong start can be corrected until a day closes on it" with scenarios {
  with_ledger("enroll A --last 9999 --since 2026-04-01T00:00:00Z", () => {
    expect refusal_of("redate A 2026-02-28T00:00:00Z") == before_open_day
    expect recorded("redate A {march("01T00:00")}")
      == "A's latest term starts at 2026-03-01T00:00:00Z"
    expect send(usage_file(1, "01T06:00", "01T12:00")) == "is billed in 2026-03-01"
    expect send(usage_file(2, "01T12:00", "02T06:00")) == "is billed in 2026-03-01"
    expect closed_days() == 0 and holes()[0].starts_with("A,start,")

    expect refusal_of("redate A {march("01T12:00")}")
      == "that would leave an accepted file out of service"
    _ = recorded("redate A {march("01T06:00")}")
    _ = intake("once")
    expect closed_rows("01") == ["A 2 2 unbroken"]
    for time in ["01T05:00", "02T01:00"] {
      expect refusal_of("redate A {march(time)}") == "that term started before the first open day"
    }
  })
}

test "a start can be moved as far as the retirement on either side of it" with scenarios {
  with_a(() => {
    _ = recorded("retire A {march("01T08:00")}")
    _ = recorded("enroll A --last 99 --since {march("01T16:00")}")
    _ = recorded("retire A {march("01T20:00")}")
    for time in ["01T07:59:59", "01T20:00:01"] {
      expect refusal_of("redate A {march(time)}")
        == "that's before the previous term's retirement, or after this term's"
    }

    expect refusal_of("redate Z {march("01T12:00")}") == "that exchange isn't enrolled"
    _ = recorded("redate A {march("01T20:00")}")
    expect send(usage_file(1, "01T08:00", "01T20:00")) == out_of_service
    _ = recorded("redate A {march("01T08:00")}")
    expect send_held_again() == "is billed in 2026-03-01"
  })
}

test "a file that reaches into two terms is the later one's first, until that's redated"
    with scenarios {
  with_a(() => {
    _ = recorded("retire A {march("01T08:00")}")
    _ = recorded("enroll A --last 9999")
    _ = send(usage_file(1, "01T00:00", "01T10:00"))
    _ = send(usage_file(70, "01T10:00", "02T04:00"))
    expect holes()[0].starts_with("A,skip,") and closed_days() == 0
    _ = recorded("redate A {march("01T10:00")}")
    expect send(usage_file(1, "01T00:00", "01T10:00")) == "is a resend"
    expect closed_rows("01") == ["A 2 2 unbroken"]
  })
}
