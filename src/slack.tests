// These tests give an exchange some slack, by running the real main on a simulated machine.
import server/scenarios { read_file, run_command }
import ./scenes {
  closed_days, closed_rows, files_in, holes, intake, march, recorded, refusal_of, send, usage_file,
  with_a, wraps_and_resets,
}

test "the slack is whole seconds up to a minute, for an exchange that's enrolled" with scenarios {
  with_a(() => {
    for wrong in ["61s", "1500ms", "-1s", "1000001us", "2m", "5", "some", ""] {
      expect run_command("top slack A {wrong}").exit_code == 2
    }

    expect refusal_of("slack Z 5s") == "that exchange isn't enrolled"
    expect not intake("history").contains("slack")
    for (typed, shown) in [("0s", "0s"), ("60s", "60s"), ("1m", "60s"), ("2000ms", "2s")] {
      expect recorded("slack A {typed}") == "A's slack is {shown}"
    }
  })
}

fn command(arguments: Str) {
  _ = recorded(arguments)
  _ = intake("once")
}

// Some later day is always waiting for a file.
fn holes_but_awaited() -> List<Text> { holes().filter(row => not row.contains(",awaited,")) }

const at_noon = "2026-03-01T12:00:00Z,2026-03-01T12:00:02Z"

test "a day closes unbroken once the slack is as long as its silence" with scenarios {
  with_a(() => {
    _ = send(usage_file(1, "01T00:00", "01T12:00"))
    _ = send(usage_file(2, "01T12:00:02", "02T06:00"))
    expect closed_days() == 0 and holes_but_awaited() == ["A,silence,{at_noon},1,2,"]
    command("slack A 1s")
    expect closed_days() == 0 and holes_but_awaited() == ["A,silence,{at_noon},1,2,"]

    command("slack A 2s")
    expect holes_but_awaited().is_empty() and read_file("top/holes.csv") == intake("holes")
    expect closed_rows("01") == ["A 2 2 unbroken"]
    expect read_file("top/out/2026-03-01/A_20260301T120002Z_2.usage")
      == usage_file(2, "01T12:00:02", "02T06:00")
    expect ["1s", "2s"].all(seconds => intake("history").contains("A's slack is {seconds}\n"))
  })
}

test "each stretch is measured alone" with scenarios {
  with_a(() => {
    command("slack A 60s")
    _ = send(usage_file(1, "01T00:00", "01T06:00"))
    _ = send(usage_file(2, "01T06:01", "01T12:00"))
    _ = send(usage_file(3, "01T12:01", "01T18:00"))
    _ = send(usage_file(4, "01T18:01:01", "02T06:00"))
    expect closed_days() == 0
    expect holes_but_awaited() == ["A,silence,2026-03-01T18:00:00Z,2026-03-01T18:01:01Z,3,4,"]
  })
}

test "a stretch across midnight is forgiven on both days, once the later file has come"
    with scenarios {
  with_a(() => {
    command("slack A 5s")
    _ = send(usage_file(9999, "01T00:00", "01T23:59:59"))
    expect closed_days() == 0 and holes() == ["A,awaited,2026-03-01T23:59:59Z,,9999,,"]
    _ = send(usage_file(1, "02T00:00:02", "03T01:00"))
    for day in ["01", "02"] { expect closed_rows(day) == ["A 1 1 unbroken"] }
    expect files_in("out/2026-03-02") == ["A_20260302T000002Z_1.usage"]
    expect wraps_and_resets("A") == "1 0"
  })
}

test "the time before a term's first file and after its latest is still owed" with scenarios {
  with_a(() => {
    command("slack A 5s")
    _ = send(usage_file(1, "01T00:00:02", "01T12:00"))
    command("retire A {march("01T12:00:02")}")
    expect closed_days() == 0
    expect holes() == [
      "A,start,2026-03-01T00:00:00Z,2026-03-01T00:00:02Z,,1,",
      "A,awaited,2026-03-01T12:00:00Z,,1,,",
    ]
  })
}

test "the slack carries over to a later term, but doesn't reach from one to the next"
    with scenarios {
  with_a(() => {
    (retirement, hole) = each(
      ("01T12:00", "A,start,{at_noon},,2,"),
      ("01T12:00:02", "A,awaited,{march("01T12:00")},,1,,"),
    )
    command("slack A 5s")
    command("retire A {march(retirement)}")
    command("enroll A --last 9999")
    _ = send(usage_file(1, "01T00:00", "01T12:00"))
    _ = send(usage_file(2, "01T12:00:02", "01T18:00"))
    _ = send(usage_file(3, "01T18:00:05", "02T06:00"))
    expect closed_days() == 0 and holes() == [hole, "A,awaited,2026-03-02T06:00:00Z,,3,,"]
  })
}

test "the slack is one exchange's own, needs no waiver, and can be lowered" with scenarios {
  with_a(() => {
    command("enroll B --last 9999")
    command("slack A 5s")
    for exchange in ["A", "B"] {
      _ = send(usage_file(1, "01T00:00", "01T12:00", exchange: exchange))
      _ = send(usage_file(2, "01T12:00:02", "02T06:00", exchange: exchange))
    }

    expect closed_days() == 0 and holes_but_awaited() == ["B,silence,{at_noon},1,2,"]
    expect refusal_of("waive A 2026-03-01 --by Ann --reason late")
      == "that exchange's run is unbroken on that day"
    command("slack A 0s")
    expect holes_but_awaited() == ["A,silence,{at_noon},1,2,", "B,silence,{at_noon},1,2,"]
  })
}

test "a file that overlaps another is held, whatever the slack" with scenarios {
  with_a(() => {
    command("slack A 5s")
    _ = send(usage_file(1, "01T00:00", "01T12:00"))
    _ = send(usage_file(2, "01T11:59:59", "02T06:00"))
    expect files_in("out").size == 1 and files_in("held") == ["00000002-f"]
    expect intake("held").lines()[1].starts_with("2,A,2,")
  })
}

test "the slack excuses no missing number, and no restart" with scenarios {
  with_a(() => {
    (previous, next, kind, missing) =
      each((1, 3, "gap", "2"), (9998, 1, "gap", "9999"), (41, 1, "restart", ""))
    command("slack A 60s")
    _ = send(usage_file(previous, "01T00:00", "01T12:00"))
    _ = send(usage_file(next, "01T12:00:02", "02T06:00"))
    expect closed_days() == 0 and wraps_and_resets("A") == "0 0"
    expect holes_but_awaited() == ["A,{kind},{at_noon},{previous},{next},{missing}"]
  })
}

test "a closed day keeps its slack when that's lowered, and the next day doesn't" with scenarios {
  with_a(() => {
    command("slack A 5s")
    _ = send(usage_file(9999, "01T00:00", "01T23:59:59"))
    _ = send(usage_file(1, "02T00:00:02", "02T12:00"))
    command("slack A 2s")
    _ = send(usage_file(2, "02T12:00", "03T06:00"))
    expect closed_days() == 1 and closed_rows("01") == ["A 1 1 unbroken"]
    expect holes_but_awaited() == ["A,silence,2026-03-01T23:59:59Z,2026-03-02T00:00:02Z,9999,1,"]
    expect wraps_and_resets("A") == "0 0"
    expect refusal_of("renumber A --first 0 --last 9999").starts_with("that would break")
  })
}

test "a day that closed on a waiver stays so when the slack is raised" with scenarios {
  with_a(() => {
    _ = send(usage_file(1, "01T00:00", "01T12:00"))
    _ = send(usage_file(2, "01T12:00:02", "02T06:00"))
    command("waive A 2026-03-01 --by Ann --reason late")
    command("slack A 5s")
    expect closed_rows("01") == ["A 2 2 waived by Ann: late"]
  })
}

test "a file that turns up in a closed day's forgiven stretch doesn't break its run"
    with scenarios {
  with_a(() => {
    (from, to, folder, holes_left) = each(
      ("01T23:59:59", "02T00:00:02", "adjustments/2026-03-01", 0),
      ("01T23:59:30", "02T00:00", "adjustments/2026-03-01", 1),
      ("02T00:00:01", "02T00:00:02", "out/2026-03-02", 1),
    )
    command("slack A 3s")
    _ = send(usage_file(9999, "01T00:00", "01T23:59:59"))
    _ = send(usage_file(1, "02T00:00:02", "02T12:00"))
    report = intake("day 2026-03-01")
    _ = send(usage_file(7, from, to))
    if from == "01T23:59:30" { command("release 3 --by Ann --reason stepped") }
    expect files_in(folder).any(name => name.ends_with("_7.usage"))
    expect intake("day 2026-03-01").cut_text("Adjustments").0 == report
    expect refusal_of("renumber A --first 0 --last 9999").starts_with("that would break")

    // The next day is open, so there its number counts. If it fills the stretch, 1 is a reset.
    _ = send(usage_file(2, "02T12:00", "03T06:00"))
    expect holes_but_awaited().size == holes_left and closed_days() == 2 - holes_left
  })
}
