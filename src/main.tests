// These tests run the real main on a simulated machine.
import file_details
import server/scenarios {
  check_concurrent, main_host, read_file, read_file_bytes, remove_file, run_command, write_file,
}
import ./scenes {
  at_hour, deliver, failure_of, files_in, intake, refusal_of, send, set_clock, set_up, usage_file,
  with_a, with_tool, wraps_and_resets,
}

test "an exchange is enrolled from the first open day, or from a later time" with scenarios {
  with_tool(() => {
    set_up(["A"], zone: "Asia/Tokyo")
    _ = intake("enroll B --first 0 --last 9999 --since 2026-03-02T09:30:00+09:00")
    expect intake("history") == """
      2026-03-03T12:00:00Z A enrolled from 2026-02-28T15:00:00Z, with numbers 1-99
      2026-03-03T12:00:00Z B enrolled from 2026-03-02T00:30:00Z, with numbers 0-9999

      """
  })
}

test "mistakes in setting up are refused" with scenarios {
  with_tool(() => {
    expect refusal_of("history") == "that folder has no ledger, so run init first"
    expect refusal_of("init --first-day 2026-03-01 --zone Mars").contains("time zone")
    set_up(["A"])
    expect refusal_of("init --first-day 2026-04-01 --zone UTC").contains("exists")
    expect refusal_of("enroll A --last 9") == "that exchange is enrolled already"
    expect refusal_of("enroll B --last 9 --since 2026-02-01T00:00:00Z")
      == "that's before the first open day"
    expect refusal_of("enroll B --last 9 --since 2026-03-01T00:00:00.5Z").contains("whole second")
    for wrong in ["enroll B --last 1", "enroll ../B --last 9", "enroll B", "nonsense"] {
      expect run_command("top {wrong}").exit_code == 2
    }

    expect intake("history").lines().size == 1
  })
}

test "an exchange's name may have 64 letters, and its numbers 18 digits" with scenarios {
  with_a(() => {
    (name, last) = ("x".repeat(64), 999_999_999_999_999_999)
    for command in ["enroll {name} --last {last}", "once"] { _ = intake(command) }
    for (number, from, to) in [(last, "01T00:00", "01T06:00"), (1, "01T06:00", "01T12:00")] {
      expect send(usage_file(number, from, to, exchange: name)) == "is billed in 2026-03-01"
    }

    expect wraps_and_resets(name) == "1 0"
    for wrong in ["{name}x --last 9999", "B --last 1000000000000000000"] {
      expect run_command("top enroll {wrong}").exit_code == 2
    }
  })
}

test "a file is handed on whole, a resend is set aside, and a bad file is held" with scenarios {
  with_tool(() => {
    set_up(["A"])
    first = usage_file(7, "01T00:00", "01T01:00", calls: "call")
    deliver("a", first)
    deliver("again", first)
    deliver("b ad", "hello\n")
    deliver("c", usage_file(7, "02T00:00", "02T01:00", calls: "call"))
    expect intake("once") == """
      #1 a: A file 7 (2026-03-01T00:00:00Z to 2026-03-01T01:00:00Z) is billed in 2026-03-01
      #2 again: A file 7 (2026-03-01T00:00:00Z to 2026-03-01T01:00:00Z) is a resend
      #3 b_ad: held, because its first line isn't a usage header
      #4 c: A file 7 (2026-03-02T00:00:00Z to 2026-03-02T01:00:00Z) is billed in 2026-03-02

      """
    expect read_file("top/out/2026-03-01/A_20260301T000000Z_7.usage") == first
    expect files_in("out").size == 2
    expect files_in("resent") == ["00000002-again"] and files_in("held") == ["00000003-b_ad"]
    expect files_in("inbox").is_empty() and files_in("work").is_empty()
  })
}

test "a resend is recognized in a later run, after billing has taken the original" with scenarios {
  with_tool(() => {
    set_up(["A"])
    deliver("a", usage_file(7, "01T00:00", "01T01:00"))
    _ = intake("once")
    remove_file("top/out/2026-03-01/A_20260301T000000Z_7.usage")
    deliver("a", usage_file(7, "01T00:00", "01T01:00"))
    expect intake("once").contains("is a resend") and files_in("out").is_empty()
  })
}

test "temporary names and subfolders are left in the inbox" with scenarios {
  with_tool(() => {
    set_up(["A"])
    names = [".a", "a.filepart", "a.part", "a.tmp", "a~", "folder/a"]
    for name in names { deliver(name, usage_file(7, "01T00:00", "01T01:00")) }
    expect intake("once") == "" and files_in("inbox").size == names.size
  })
}

test "a file that can't be read is held, and can be delivered again" with scenarios {
  with_tool(() => {
    set_up(["A"])
    deliver("a", usage_file(7, "01T00:00", "01T01:00"))
    main_host().run_function(() => file_details.chmod("top/inbox/a", 0))
    expect intake("once") == "#1 a: held, because we aren't allowed to read it\n"
    deliver("a", usage_file(7, "01T00:00", "01T01:00"))
    expect intake("once").contains("is billed in")
  })
}

test "a file that's cut short is held, and the whole one is then taken" with scenarios {
  with_tool(() => {
    set_up(["A"])
    whole = usage_file(7, "01T00:00", "01T01:00", records: 2, calls: "call")
    (unsent, reason) = each((1, "its last line is cut short"), (5, "it states 2 records but has 1"))
    deliver("a", whole[..whole.size - unsent])
    expect intake("once") == "#1 a: held, because {reason}\n" and files_in("out").is_empty()
    deliver("a", whole)
    expect intake("once").contains("is billed in")
  })
}

test "a Latin-1 byte in a header only matters in a required value" with scenarios {
  with_tool(() => {
    set_up(["A"])
    header = "USAGE number=1 from=2026-03-01T00:00:00Z to=2026-03-02T01:00:00Z records=1 exchange=A"
    latin = concat([header, " site=Z", [0xfc], "rich\ncall\n"])
    deliver("a", latin)
    expect intake("once").ends_with("2026-03-01 closed with 1 file and 1 record\n")
    expect read_file_bytes("top/out/2026-03-01/A_20260301T000000Z_1.usage") == latin

    deliver("b", "{header} site=Zürich\ncall\n")
    expect intake("once").ends_with("is a resend\n")
    deliver("c", concat([header, [0xfc], "\ncall\n"]))
    expect intake("once") == "#3 c: held, because its header has no valid exchange\n"
  })
}

test "the run stops, and replaces nothing, if the folders don't match the ledger" with scenarios {
  with_tool(() => {
    set_up(["A"])
    write_file("top/work/00000009-a", "")
    expect failure_of("once").starts_with("work/00000009-a doesn't match the ledger")
    remove_file("top/work/00000009-a")

    write_file("top/held/00000001-a", "earlier")
    deliver("a", "later")
    expect failure_of("once").contains("exists")
    expect read_file("top/held/00000001-a") == "earlier"
    expect read_file("top/held/.00000001-a") == "later"
  })
}

test "a day closes on a waiver, and a late file then adjusts it" with scenarios {
  with_tool(() => {
    set_up(["A", "B"])
    deliver("a", usage_file(1, "01T00:00", "02T01:00", records: 3))
    deliver("b", usage_file(1, "01T00:00", "01T12:00", records: 20, exchange: "B"))
    _ = intake("once")
    expect files_in("closed").is_empty()
    expect intake("day 2026-03-01") == """
      2026-03-01 is open, with 2 files and 23 records so far
      exchange  files  records  run
      A             1        3  unbroken
      B             1       20  incomplete

      """

    expect intake("waive B 2026-03-01 --by Ann --reason flood")
      == "B waived for 2026-03-01 by Ann: flood\n"
    expect intake("once") == "2026-03-01 closed with 2 files and 23 records\n"
    deliver("late", usage_file(2, "01T12:00", "02T00:00", records: 100, exchange: "B"))
    expect intake("once").ends_with("adjusts 2026-03-01\n")
    expect files_in("adjustments") == ["2026-03-01/B_20260301T120000Z_2.usage"]
    expect files_in("out").size == 2
    expect intake("day 2026-03-01") == """
      2026-03-01 is closed, with 2 files and 23 records
      exchange  files  records  run
      A             1        3  unbroken
      B             1       20  waived by Ann: flood
      Adjustments, of 1 file and 100 records
      B file 2 (2026-03-01T12:00:00Z to 2026-03-02T00:00:00Z) has 100 records

      """
    expect read_file("top/closed/2026-03-01.json")
      == [
        `{"day":"2026-03-01","from":"2026-03-01T00:00:00Z","to":"2026-03-02T00:00:00Z",`,
        `"files":2,"records":23,"exchanges":[`,
        `{"exchange":"A","files":1,"records":3,"is_unbroken":true},`,
        `{"exchange":"B","files":1,"records":20,"is_unbroken":false,`,
        `"waiver":{"exchange":"B","day":"2026-03-01","by":"Ann","reason":"flood"}}]}`,
        "\n",
      ].join("")
  })
}

test "a day ends at the zone's midnight, and its totals are handed on once" with scenarios {
  with_tool(() => {
    set_up(["A"], zone: "America/New_York")
    deliver("a", usage_file(99, "01T05:00", "02T01:00"))
    deliver("b", usage_file(1, "02T01:00", "02T05:00"))
    expect not intake("once").contains("closed")
    deliver("c", usage_file(2, "02T05:00", "02T06:00"))
    expect intake("once").ends_with("2026-03-01 closed with 2 files and 2 records\n")
    expect files_in("out/2026-03-01").size == 2 and files_in("out/2026-03-02").size == 1

    remove_file("top/closed/2026-03-01.json")
    expect intake("once") == "" and files_in("closed").is_empty()
  })
}

test "any date has a report, or a reason why not" with scenarios {
  with_tool(() => {
    set_up(["A"])
    expect intake("day 0001-01-01") == "0001-01-01 is before the first billing day\n"
    expect intake("day 9998-12-30").starts_with("9998-12-30 is open")
    for day in ["9998-12-31", "9999-01-01", "9999-12-31"] {
      expect refusal_of("day {day}") == "that day is too far in the past or the future"
    }
  })
}

test "the list has each kind of hole, and none for a wrap or a reset" with scenarios {
  with_tool(() => {
    set_up(["A", "B"])
    files = [(96, 1, 2), (2, 6, 7), (3, 8, 9), (5, 9, 10), (1, 10, 11), (2, 11, 12), (1, 13, 14)]
    for (number, from, to) in files {
      deliver("a{from}", usage_file(number, at_hour(from), at_hour(to)))
    }

    _ = intake("once")
    expect intake("holes") == """
      exchange,kind,from,to,previous,next,missing
      A,start,2026-03-01T00:00:00Z,2026-03-01T01:00:00Z,,96,
      A,gap,2026-03-01T02:00:00Z,2026-03-01T06:00:00Z,96,2,97-99 1
      A,silence,2026-03-01T07:00:00Z,2026-03-01T08:00:00Z,2,3,
      A,skip,2026-03-01T09:00:00Z,2026-03-01T09:00:00Z,3,5,4
      A,restart,2026-03-01T12:00:00Z,2026-03-01T13:00:00Z,2,1,
      A,awaited,2026-03-01T14:00:00Z,,1,,
      B,awaited,2026-03-01T00:00:00Z,,,,

      """
    expect read_file("top/holes.csv") == intake("holes")
  })
}

fn holes_stat() -> io.Stat {
  main_host().run_function(() => io.stat("top/holes.csv")) else panic("a run has written it")
}

test "holes.csv is only written if it's missing or wrong" with scenarios {
  with_a(() => {
    file = usage_file(1, "01T00:00", "01T06:00")
    expect send(file) == "is billed in 2026-03-01"
    before = holes_stat()
    expect send(file) == "is a resend" and holes_stat() == before

    if each(true, false) {
      remove_file("top/holes.csv")
    } else {
      write_file("top/holes.csv", "junk")
    }

    expect intake("once") == "" and read_file("top/holes.csv") == intake("holes")
  })
}

fn hole_kinds() -> List<Text> {
  intake("holes").lines()[1..].map(row => copy (row.split(',').get(1) else panic("it has a kind")))
}

test "a hole is listed until every day that it breaks is waived" with scenarios {
  with_tool(() => {
    set_up(["A"])
    deliver("a", usage_file(1, "01T00:00", "01T20:00"))
    deliver("b", usage_file(3, "02T06:00", "03T02:00"))
    _ = intake("once")
    expect hole_kinds() == ["gap"]
    _ = intake("waive A 2026-03-01 --by Ann --reason lost")
    expect hole_kinds() == ["gap"]
    _ = intake("waive A 2026-03-02 --by Ann --reason lost")
    expect hole_kinds().is_empty()
    set_clock("2026-03-04T00:00:01Z")
    expect hole_kinds() == ["awaited"]
  })
}

test "there are no holes before the first day" with scenarios {
  with_tool(() => {
    set_up(["A"])
    set_clock("2026-02-01T00:00:00Z")
    expect hole_kinds().is_empty()
  })
}

test "the status counts gaps, resends, wraps and resets apart" with scenarios {
  with_tool(() => {
    set_up(["A", "B"])
    _ = intake("limit A 50h")
    files = [(99, -1, 1), (1, 1, 2), (1, 1, 2), (1, 2, 3), (1, 3, 4), (3, 5, 50), (4, 6, 7)]
    for at, (number, from, to) in files {
      deliver("a{at}", usage_file(number, at_hour(from), at_hour(to)))
    }

    _ = intake("once")
    expect intake("status") == """
      The first open day is 2026-03-01
      7 files received: 4 billed, 1 in adjustments, 1 resent, 1 held, 0 dismissed
      exchange  files  wraps  resets  holes  latest  up to
      A             5      1       2      1       3  2026-03-03T02:00:00Z
      B             0      0       0      1

      """
  })
}

test "a retired exchange holds no day up, once it has covered its time in service" with scenarios {
  with_tool(() => {
    set_up(["A", "B"])
    _ = intake("limit A 50h")
    deliver("a", usage_file(1, "01T00:00", "03T02:00"))
    deliver("b", usage_file(2, "01T05:00", "02T00:00", exchange: "B"))
    _ = intake("once")
    expect refusal_of("retire B 2026-03-01T00:00:00Z").contains("before its latest file ends")
    expect intake("retire B 2026-03-02T00:00:00Z") == "B retires at 2026-03-02T00:00:00Z\n"
    expect intake("once") == "" and hole_kinds() == ["start"]

    deliver("b", usage_file(1, "01T00:00", "01T05:00", exchange: "B"))
    deliver("c", usage_file(3, "02T00:00", "02T01:00", exchange: "B"))
    expect intake("once").contains("held, because B wasn't in service then")
    _ = intake("dismiss 4 --by Ann --reason retired")
    _ = intake("once")
    expect files_in("closed") == ["2026-03-01.json", "2026-03-02.json"]
  })
}

test "a retired exchange can't be put back in service on days that have closed" with scenarios {
  with_tool(() => {
    set_up(["A"])
    deliver("a", usage_file(1, "01T00:00", "01T12:00"))
    _ = intake("retire A 2026-03-01T12:00:00Z")
    _ = intake("once")
    expect files_in("closed") == ["2026-03-01.json", "2026-03-02.json"]
    expect refusal_of("retire A 2026-04-01T00:00:00Z")
      == "that would break the exchange's run on a day that has closed without a waiver"
    deliver("e", usage_file(5, "03T00:00", "03T02:00"))
    expect intake("once") == "#2 e: held, because A wasn't in service then\n"
  })
}

test "a first file that reaches back to 1970 is held, and closes no day" with scenarios {
  with_tool(() => {
    set_up(["A"])
    deliver("a", usage_file(1, "1970-01-01T00:00:00Z", "03T02:00"))
    expect intake("once")
      == "#1 a: held, because its period starts over 24 hours before A entered service\n"
    expect files_in("adjustments").is_empty() and files_in("closed").is_empty()
    expect hole_kinds() == ["awaited"]
  })
}

test "a counter's range can be corrected" with scenarios {
  with_tool(() => {
    set_up(["A"])
    deliver("a", usage_file(99, "01T00:00", "01T01:00"))
    deliver("b", usage_file(0, "01T01:00", "02T01:00"))
    expect intake("once").contains("A's numbers don't include 0")
    expect refusal_of("renumber A --first 0 --last 98").contains("outside that range")
    expect intake("renumber A --first 0 --last 99") == "A has numbers 0-99\n"
    deliver("b", usage_file(0, "01T01:00", "02T01:00"))
    expect intake("once").contains("2026-03-01 closed")
  })
}

table Concurrent | arguments: Str {
  enroll_b       | "top enroll B --last 9"
  enroll_c       | "top enroll C --last 9"
  waive          | "top waive A 2026-03-01 --by Ann --reason flood"
  slack          | "top slack A 5s"
  history        | "top history"
}

test "two commands at once act as if one ran after the other" (
  first: Concurrent,
  second: Concurrent,
) with scenarios {
  set_time_limit(120s)
  with_tool(() => {
    set_up(["A"])
    check_concurrent(first.arguments, second.arguments, reads: ["top history"])
  })
}
