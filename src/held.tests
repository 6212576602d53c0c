// These tests list held files and decide on them, by running the real main on a simulated machine.
import io
import server/scenarios { main_host, read_file, remove_file, write_file }
import ./scenes {
  altered, closed_rows, decide, deliver, files_in, held_path, hold, intake, listed, listed_serials,
  march, not_listed, recorded, refusal_of_decision, send, still_held, usage_file, with_a,
}

// Returns the serials that keep a day in March open, which it has to be.
fn kept_open(day: Str) -> Text {
  report = intake("day 2026-03-{day}")
  expect report.contains("is open") and not files_in("closed").has("2026-03-{day}.json")
  report.cut_text("Kept open for a decision on ").1?.cut('\n').0 else ""
}

fn counts() -> Text { copy intake("status").lines()[1] }

test "the list has what each held file states, and why it was held" with scenarios {
  with_a(() => {
    expect listed().is_empty()
    _ = send(usage_file(1, "01T00:00", "01T12:00"))
    _ = send(usage_file(2, "01T11:00", "01T13:00", records: 3))
    _ = send(usage_file(2, "01T12:00", "01T13:00").trim_end())
    _ = send(usage_file(7, "01T00:00", "01T01:00", exchange: "N"))
    remove_file(held_path(2))
    expect listed() == [
      `2,A,2,2026-03-01T11:00:00Z,2026-03-01T13:00:00Z,3,"it overlaps file 1, which covers `
        + `2026-03-01T00:00:00Z to 2026-03-01T12:00:00Z"`,
      "3,,,,,,its last line is cut short",
      "4,N,7,2026-03-01T00:00:00Z,2026-03-01T01:00:00Z,1,N isn't enrolled",
    ]
  })
}

test "a header may have 1,024 bytes, and a longer one leaves its file with no period"
    with scenarios {
  with_a(() => {
    expect send(with_header_size(usage_file(1, "01T00:00", "01T06:00"), 1024))
      == "is billed in 2026-03-01"
    hold(with_header_size(usage_file(2, "01T06:00", "01T12:00"), 1025))
    expect listed() == ["2,,,,,,its first line isn't a usage header"]
    expect refusal_of_decision("release 2")
      == "that file wasn't read as whole and well-formed, so it can only be dismissed"
  })
}

// Adds a field that brings the header to this many bytes, before its LF.
fn with_header_size(contents: Str, bytes: Size) -> Text {
  (header, some(records)) = contents.cut('\n') else panic("it has a header")
  "{header} note=".pad_end(bytes, 'x') + "\n{records}"
}

test "the list keeps the first reason, though a release is refused for another" with scenarios {
  with_a(() => {
    expect send(usage_file(500, "01T00:00", "01T06:00", exchange: "N"))
      == "held, because N isn't enrolled"
    for command in ["enroll N --last 99", "once"] { _ = intake(command) }
    expect refusal_of_decision("release 1") == "{still_held} N's numbers don't include 500"
    expect intake("once") == ""
    expect listed() == ["1,N,500,2026-03-01T00:00:00Z,2026-03-01T06:00:00Z,1,N isn't enrolled"]
  })
}

test "a file leaves the list, but not held/, once it would be judged a resend" with scenarios {
  with_a(() => {
    _ = send(usage_file(10_000, "01T00:00", "01T12:00", calls: "the same"))
    _ = send(usage_file(10_000, "01T00:00", "01T12:00", calls: "others"))
    expect send(usage_file(1, "01T00:00", "01T12:00", calls: "the same"))
      == "is billed in 2026-03-01"
    expect listed_serials() == "2" and files_in("held").size == 2
    expect refusal_of_decision("dismiss 1") == not_listed
  })
}

test "a dismissed file is moved once, and a later copy is judged afresh" with scenarios {
  with_a(() => {
    stray = usage_file(1, "01T00:00", "01T12:00", exchange: "N")
    for _ in 0..3 { _ = send(stray) }
    expect decide("dismiss 1") == "#1 is dismissed, by Ann: checked"
    expect read_file("top/dismissed/00000001-f") == stray and files_in("held").size == 2
    expect listed_serials() == "2 3"
    expect counts() == "3 files received: 0 billed, 0 in adjustments, 0 resent, 2 held, 1 dismissed"
    for serial in [1, 0, -1, 4] { expect refusal_of_decision("dismiss {serial}") == not_listed }

    write_file(held_path(1), stray)
    _ = intake("enroll N --last 99")
    expect send(stray) == "is billed in 2026-03-01"
    expect files_in("dismissed") == ["00000001-f"] and files_in("held").size == 3
  })
}

test "a file can be dismissed though it goes, before the decision or after" with scenarios {
  with_a(() => {
    _ = send("junk")
    goes_first = each(true, false)
    if goes_first { remove_file(held_path(1)) }
    _ = recorded("dismiss 1 --by Ann --reason junk")
    if not goes_first { remove_file(held_path(1)) }
    expect intake("once") == "" and listed().is_empty()
    expect files_in("dismissed").is_empty() and files_in("work").is_empty()
  })
}

test "a listed file keeps open just the day that it starts in, whoever's it is" with scenarios {
  with_a(() => {
    for from in ["02T00:00", "02T23:59:59", "03T00:00"] {
      _ = send(usage_file(1, from, "03T01:00", exchange: "N"))
    }

    _ = send(usage_file(1, "2026-02-28T00:00:00Z", "02T01:00"))
    _ = send(usage_file(1, "01T00:00", "02T01:00"))
    _ = send(usage_file(2, "02T01:00", "03T01:00"))
    expect closed_rows("01") == ["A 1 1 unbroken"] and listed_serials() == "1 2 3 4"
    expect kept_open("02") == "#1, #2" and kept_open("03") == "#3"
    _ = decide("dismiss 1")
    expect kept_open("02") == "#2"
    _ = decide("dismiss 2")
    expect closed_rows("02") == ["A 1 1 unbroken"]
  })
}

// File 2 is missing, from 06:00 to 12:00.
fn send_around_a_hole() {
  expect send(usage_file(1, "01T00:00", "01T06:00", calls: "the first"))
    == "is billed in 2026-03-01"
  expect send(usage_file(3, "01T12:00", "02T06:00")) == "is billed in 2026-03-01"
}

test "dismissing a file excuses no hole" with scenarios {
  with_a(() => {
    send_around_a_hole()
    _ = send(usage_file(10_000, "01T06:00", "01T12:00"))
    _ = decide("dismiss 3")
    expect kept_open("01") == "" and intake("holes").contains("A,gap,")
  })
}

test "a waived day waits for a listed file, unless that has no period" with scenarios {
  with_a(() => {
    send_around_a_hole()
    _ = send(usage_file(2, "01T06:00", "01T12:00").trim_end())
    expect listed() == ["3,,,,,,its last line is cut short"]
    hold(usage_file(10_000, "01T06:00", "01T12:00"))
    for verb in ["release", "correct"] {
      expect refusal_of_decision("{verb} 3").ends_with("so it can only be dismissed")
    }

    expect refusal_of_decision("release 4") == "{still_held} A's numbers don't include 10000"
    expect refusal_of_decision("dismiss 1") == not_listed
    _ = decide("waive A 2026-03-01")
    expect kept_open("01") == "#4"

    _ = decide("dismiss 4")
    expect files_in("dismissed") == ["00000004-f"]
    expect closed_rows("01") == ["A 2 2 waived by Ann: checked"] and listed_serials() == "3"

    remove_file(held_path(3))
    expect intake("once") == "" and listed_serials() == "3"
    _ = decide("dismiss 3")
    expect listed().is_empty()
  })
}

test "a file is released once its exchange is enrolled, and its day then closes" with scenarios {
  with_a(() => {
    stray = usage_file(1, "01T00:00", "02T01:00", exchange: "N")
    hold(stray)
    expect send(usage_file(1, "01T00:00", "02T01:00")) == "is billed in 2026-03-01"
    expect kept_open("01") == "#1"
      and refusal_of_decision("release 1") == "{still_held} N isn't enrolled"

    _ = intake("enroll N --last 99")
    expect decide("release 1")
      == "#1 is released, and N file 1 (2026-03-01T00:00:00Z to "
        + "2026-03-02T01:00:00Z) is billed in 2026-03-01, by Ann: checked"
    expect read_file("top/out/2026-03-01/N_20260301T000000Z_1.usage") == stray
    expect closed_rows("01") == ["A 1 1 unbroken", "N 1 1 unbroken"] and files_in("held").is_empty()
    expect counts() == "2 files received: 2 billed, 0 in adjustments, 0 resent, 0 held, 0 dismissed"
    for again in ["release 1", "dismiss 1"] { expect refusal_of_decision(again) == not_listed }
  })
}

// Has a file held as #1 for its length, raises the limit, and returns the file.
fn hold_long_file() -> Text {
  long = usage_file(1, "01T00:00", "05T00:00")
  hold(long)
  _ = intake("limit A 96h")
  long
}

test "a file that has changed or gone isn't released, but can be delivered again" with scenarios {
  with_a(() => {
    long = hold_long_file()
    for changed in [long.replace("call", "ball"), long.replace("=1 ", "=01 "), long.trim_end()] {
      write_file(held_path(1), changed)
      expect refusal_of_decision("release 1") == altered
    }

    remove_file(held_path(1))
    expect refusal_of_decision("release 1") == "that file has gone from held/"
    expect send(long) == "is billed in 2026-03-01"
    expect listed().is_empty() and files_in("closed").size == 3
  })
}

test "a file isn't released while a writer has it open" with scenarios {
  with_a(() => {
    _ = hold_long_file()
    writer = main_host().run_function(() => io.open_to_write("top/held/00000001-f"))
    expect refusal_of_decision("release 1") == altered
    _ = take writer
  })
}

type Meddling = edit_it | remove_it | deliver_it

test "billing gets the file that was released, whatever is then done in held/" with scenarios {
  with_a(() => {
    long = hold_long_file()
    _ = recorded("release 1 --by Ann --reason checked")
    meddling = each(Meddling.all)
    if meddling is :edit_it { write_file(held_path(1), "junk") } else { remove_file(held_path(1)) }
    if meddling is :deliver_it { deliver("f", long) }
    _ = intake("once")
    expect read_file("top/out/2026-03-01/A_20260301T000000Z_1.usage") == long
    expect files_in("held").is_empty() and files_in("out").size == 1

    // Nor is it handed on again if it's put back.
    remove_file("top/out/2026-03-01/A_20260301T000000Z_1.usage")
    write_file(held_path(1), long)
    expect intake("once") == "" and files_in("out").is_empty()
  })
}

test "a release forgives a clock step, and the file is then known by both periods" with scenarios {
  with_a(() => {
    stepped = usage_file(2, "01T23:59:59", "02T12:00")
    _ = send(usage_file(1, "01T00:00", "02T00:00"))
    for _ in 0..2 { hold(stepped) }
    _ = decide("release 2")
    expect read_file("top/out/2026-03-02/A_20260302T000000Z_2.usage") == stepped
    expect listed().is_empty() and refusal_of_decision("release 3") == not_listed
    expect files_in("held") == ["00000003-f"] and closed_rows("01") == ["A 1 1 unbroken"]

    expect send(stepped) == "is a resend"
    expect send(stepped.replace("from=2026-03-01T23:59:59Z", "from=2026-03-02T00:00:00Z"))
      == "is a resend"
    expect counts() == "5 files received: 2 billed, 0 in adjustments, 2 resent, 1 held, 0 dismissed"
  })
}

test "a release forgives a minute at each end, but not more, nor the same records" with scenarios {
  with_a(() => {
    send_around_a_hole()
    hold(usage_file(2, "01T05:58:59", "01T12:00"))
    hold(usage_file(2, "01T05:59", "01T12:01", calls: "the first"))
    hold(usage_file(2, "01T05:59", "01T12:01"))
    expect refusal_of_decision("release 3")
      .starts_with("{still_held} it overlaps file 1, which covers")
    expect refusal_of_decision("release 4")
      == "{still_held} it overlaps file 1, and has the same records"
    expect refusal_of_decision("correct 5")
      == "no accepted file has that file's exchange and period"

    _ = decide("release 5")
    expect not intake("holes").contains("A,gap") and kept_open("01") == "#3, #4"
    _ = decide("dismiss 3")
    _ = decide("dismiss 4")
    expect closed_rows("01") == ["A 3 3 unbroken"]
  })
}

test "a file isn't released if too much is covered, or what's left isn't one stretch"
    with scenarios {
  with_a(() => {
    _ = send(usage_file(1, "01T06:00:10", "01T06:00:20"))
    _ = send(usage_file(3, "01T12:00", "01T18:00"))
    (from, to) =
      each(("01T07:00", "01T12:01:01"), ("01T06:00", "01T07:00"), ("01T12:00", "01T12:00:30"))
    hold(usage_file(2, from, to))
    expect refusal_of_decision("release 3").starts_with(still_held)
  })
}

test "a released file has the limit and the range of its stretch, and may be empty" with scenarios {
  with_a(() => {
    _ = send(usage_file(1, "01T00:00", "01T06:00", records: 0))
    _ = send(usage_file(0, "01T05:59", "01T12:00", records: 0))
    _ = intake("renumber A --first 0 --last 99 --since {march("01T06:00")}")
    _ = intake("limit A 5h59m59s")
    expect refusal_of_decision("release 2").ends_with("limit of 5h59m59s")
    _ = intake("limit A 6h")
    _ = decide("release 2")
    expect files_in("out").has("2026-03-01/A_20260301T060000Z_0.usage")
  })
}

test "a file that's released for a closed day adjusts it" with scenarios {
  with_a(() => {
    send_around_a_hole()
    _ = decide("waive A 2026-03-01")
    (report, totals) = (intake("day 2026-03-01"), read_file("top/closed/2026-03-01.json"))
    expect report.starts_with("2026-03-01 is closed, with 2 files")
    hold(usage_file(2, "01T05:59:58", "01T12:00"))
    _ = send(usage_file(4, "02T06:00", "03T06:00"))
    expect closed_rows("02") == ["A 1 1 unbroken"]

    _ = decide("release 3")
    expect files_in("adjustments") == ["2026-03-01/A_20260301T060000Z_2.usage"]
    expect intake("day 2026-03-01").starts_with("{report}Adjustments, of 1 file and 1 record\n")
    expect read_file("top/closed/2026-03-01.json") == totals
  })
}

fn adjustment(name: Str) -> Text? { read_file("top/adjustments/{name}") }

fn notice(replaces: Str, before: Int, after: Int) -> Text {
  `{"replaces":"`
    + "{replaces}"
    + `","records_before":`
    + "{before}"
    + `,"records_after":`
    + "{after}\}\n"
}

test "an empty file is corrected by the real one, and that by another" with scenarios {
  with_a(() => {
    (empty, real) = (
      usage_file(1, "01T00:00", "01T12:00", records: 0),
      usage_file(1, "01T00:00", "01T12:00", records: 3),
    )
    expect send(empty) == "is billed in 2026-03-01"
    hold(real)
    expect send(usage_file(2, "01T12:00", "02T06:00")) == "is billed in 2026-03-01"
    reason = "file 1 covers the same period with other records"
    expect kept_open("01") == "#2"
    expect listed() == ["2,A,1,2026-03-01T00:00:00Z,2026-03-01T12:00:00Z,3,{reason}"]
    expect refusal_of_decision("release 2") == "{still_held} {reason}"

    described = "A file 1 (2026-03-01T00:00:00Z to 2026-03-01T12:00:00Z)"
    expect decide("correct 2") == "#2 corrects {described}, and adjusts 2026-03-01, by Ann: checked"
    stem = "A_20260301T000000Z_1"
    expect adjustment("2026-03-01/{stem}_c2.usage") == real
    expect adjustment("2026-03-01/{stem}_c2.json") == notice("{stem}.usage", 0, 3)
    totals = read_file("top/closed/2026-03-01.json") else panic("the day has closed")
    expect totals.contains(`"files":2,"records":1,`)
    expect intake("day 2026-03-01").contains("Adjustments, of 1 file and 3 records\n")
    for again in ["correct 2", "dismiss 2"] { expect refusal_of_decision(again) == not_listed }

    expect send(empty) == "is a resend" and send(real) == "is a resend"
    hold(usage_file(7, "01T00:00", "01T12:00", records: 2))
    _ = decide("correct 6")
    expect adjustment("2026-03-01/{stem}_c6.usage")
      == usage_file(7, "01T00:00", "01T12:00", records: 2)
    expect adjustment("2026-03-01/{stem}_c6.json") == notice("{stem}_c2.usage", 3, 2)
    expect read_file("top/closed/2026-03-01.json") == totals
    expect intake("day 2026-03-01") == """
      2026-03-01 is closed, with 2 files and 1 record
      exchange  files  records  run
      A             2        1  unbroken
      Adjustments, of 2 files and 2 records
      {described} is corrected by #2, from 0 to 3 records
      {described} is corrected by #6, from 3 to 2 records

      """
    expect counts() == "6 files received: 2 billed, 2 in adjustments, 2 resent, 0 held, 0 dismissed"
  })
}

test "a wrong correction is put right by the earlier records in another order" with scenarios {
  with_a(() => {
    header = "USAGE exchange=A number=1 from={march("01T00:00")} to={march("01T12:00")} records=2"
    _ = send("{header}\nfirst\nsecond\n")
    _ = send(usage_file(1, "01T00:00", "01T12:00", calls: "wrong"))
    _ = decide("correct 2")
    expect send("{header} note=again\nfirst\nsecond\n") == "is a resend"
    hold("{header}\nsecond\nfirst\n")
    _ = decide("correct 4")
    expect adjustment("2026-03-01/A_20260301T000000Z_1_c4.json")
      == notice("A_20260301T000000Z_1_c2.usage", 1, 2)
  })
}

test "a released file is corrected by either period, whatever the number or limit" with scenarios {
  with_a(() => {
    _ = send(usage_file(1, "01T00:00", "02T00:00"))
    _ = send(usage_file(2, "01T23:59:59", "02T12:00", records: 5))
    _ = decide("release 2")
    _ = intake("limit A 1h")
    (from, other) = each(("01T23:59:59", "02T00:00"), ("02T00:00", "01T23:59:59"))
    _ = send(usage_file(10_000, from, "02T12:00", records: 2, calls: "mended"))
    _ = send(usage_file(2, other, "02T12:00", records: 2, calls: "mended"))
    expect listed().all(row => row.ends_with("file 2 covers the same period with other records"))
    _ = decide("correct 3")
    expect adjustment("2026-03-02/A_20260302T000000Z_2_c3.json")
      == notice("A_20260302T000000Z_2.usage", 5, 2)
    expect listed().is_empty() and kept_open("02") == ""
    expect intake("day 2026-03-02").contains("Adjustments, of 1 file and -3 records\n")

    // Nor can the correction's records come in again, a clock step later.
    _ = intake("limit A 26h")
    _ = send(usage_file(3, "02T11:59:59", "02T18:00", records: 2, calls: "mended"))
    expect refusal_of_decision("release 5")
      == "{still_held} it overlaps file 2, and has the same records"
  })
}

test "a file that has changed or gone isn't taken as a correction" with scenarios {
  with_a(() => {
    _ = send(usage_file(1, "01T00:00", "01T12:00"))
    _ = send(usage_file(1, "01T00:00", "01T12:00", calls: "mended"))
    write_file(held_path(2), usage_file(1, "01T00:00", "01T12:00", calls: "bended"))
    expect refusal_of_decision("correct 2") == altered
    remove_file(held_path(2))
    expect refusal_of_decision("correct 2") == "that file has gone from held/"
  })
}

test "a file isn't corrected to the records that another has now" with scenarios {
  with_a(() => {
    _ = send(usage_file(1, "01T00:00", "01T06:00", calls: "a"))
    _ = send(usage_file(2, "01T06:00", "01T12:00", calls: "b"))
    hold(usage_file(2, "01T06:00", "01T12:00", calls: "a"))
    expect refusal_of_decision("correct 3")
      == "{still_held} billing already has its records as file 1, "
        + "which covers 2026-03-01T00:00:00Z to 2026-03-01T06:00:00Z"
    expect listed_serials() == "3"

    hold(usage_file(1, "01T00:00", "01T06:00", calls: "c"))
    _ = decide("correct 4")
    expect decide("correct 3").starts_with("#3 corrects A file 2")
  })
}

test "a refused correction names the earliest file with its records, and only of its own exchange"
    with scenarios {
  with_a(() => {
    for command in ["enroll B --last 9999", "once"] { _ = intake(command) }
    for file in [
      usage_file(3, "02T00:00", "02T06:00", calls: "a"),
      usage_file(1, "01T00:00", "01T12:00", calls: "a"),
      usage_file(2, "01T12:00", "02T00:00", calls: "b"),
      usage_file(1, "01T00:00", "01T06:00", calls: "c", exchange: "B"),
    ] {
      expect send(file).starts_with("is billed in")
    }

    hold(usage_file(2, "01T12:00", "02T00:00", calls: "a"))
    expect refusal_of_decision("correct 5")
      == "{still_held} billing already has its records as file 1, "
        + "which covers 2026-03-01T00:00:00Z to 2026-03-01T12:00:00Z"
    hold(usage_file(2, "01T12:00", "02T00:00", calls: "c"))
    expect decide("correct 6").starts_with("#6 corrects A file 2") and listed_serials() == "5"
  })
}

test "a file from before the first billing day is corrected in that day's adjustments"
    with scenarios {
  with_a(() => {
    from = "2026-02-28T23:00:00Z"
    mended = usage_file(9999, from, "01T01:00", records: 3, calls: "mended")
    expect send(usage_file(9999, from, "01T01:00")) == "adjusts 2026-02-28"
    hold(mended)
    _ = decide("correct 2")
    stem = "A_20260228T230000Z_9999"
    expect files_in("adjustments/2026-02-28")
      == ["{stem}.usage", "{stem}_c2.json", "{stem}_c2.usage"]
    expect adjustment("2026-02-28/{stem}_c2.usage") == mended
    expect adjustment("2026-02-28/{stem}_c2.json") == notice("{stem}.usage", 1, 3)

    described = "A file 9999 (2026-02-28T23:00:00Z to 2026-03-01T01:00:00Z)"
    expect intake("day 2026-02-28") == """
      2026-02-28 is before the first billing day
      Adjustments, of 2 files and 3 records
      {described} has 1 record
      {described} is corrected by #2, from 1 to 3 records

      """
    expect counts() == "2 files received: 0 billed, 2 in adjustments, 0 resent, 0 held, 0 dismissed"
  })
}

test "a file can be corrected to no records, though another has none" with scenarios {
  with_a(() => {
    _ = send(usage_file(1, "01T00:00", "01T06:00", records: 0))
    _ = send(usage_file(2, "01T06:00", "01T12:00"))
    _ = send(usage_file(2, "01T06:00", "01T12:00", records: 0))
    expect decide("correct 3").starts_with("#3 corrects A file 2")
  })
}
