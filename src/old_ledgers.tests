// These tests carry on from what earlier versions recorded, by running the real main on a simulated
// machine.
import server/scenarios { main_host, read_file, remove_file, write_file }
import ./events { Arrival, Held }
import ./folders { Folders }
import ./journal { Journal }
import ./samples { lenient_ledger }
import ./scenes {
  closed_rows, crlf, decide, deliver, held_path, hold, intake, listed, listed_serials, not_listed,
  refusal_of_decision, send, set_clock, usage_file, with_a, with_tool,
}
import ./usage

test "a day's report names the runs that an earlier version broke after it closed" with scenarios {
  with_tool(() => {
    write_file("top/ledger", lenient_ledger)
    expect intake("day 2027-01-05") == """
      2027-01-05 is closed, with 2 files and 2 records
      exchange  files  records  run
      A             1        1  unbroken
      B             1        1  unbroken
      A's run has since been broken by retire or renumber
      B's run has since been broken by retire or renumber

      """
  })
}

test "a long file that an earlier version accepted stays so, but a new one is held" with scenarios {
  with_tool(() => {
    write_file("top/ledger", lenient_ledger)
    set_clock("2027-01-09T00:00:00Z")
    deliver(
      "a",
      "USAGE exchange=B number=2 from=2027-01-07T01:00:00Z to=2027-01-08T03:00:01Z records=0\n",
    )
    expect intake("once") == "#4 a: held, because its period is longer than B's limit of 26h\n"
    expect intake("status").contains("2 billed, 1 in adjustments, 0 resent, 1 held")
  })
}

// The version before the list wrote this. It has A's file 1, from 00:00 to 12:00 on the 1st, and
// then held a file for the same period.
const unlisted_ledger: [u8] = embed "golden/unlisted.ledger"

test "a file that an earlier version held isn't listed" with scenarios {
  with_a(() => {
    write_file("top/ledger", unlisted_ledger)
    remove_file("top/ledger.end")  // That version kept none.
    expect listed().is_empty() and intake("history").contains("#2 f: held, because file 1 covers")
    expect refusal_of_decision("dismiss 2") == not_listed
    _ = send("junk")
    _ = send(usage_file(2, "01T12:00", "02T06:00"))
    expect listed_serials() == "3" and closed_rows("01") == ["A 2 2 unbroken"]
  })
}

// The version that compared records by their bytes wrote this. It billed file 1 with CRLF, and
// file 2. It corrected file 2 to file 1's very records, with U+2028 in the reason, and held file 3
// as #4.
const bytewise_ledger: [u8] = embed "golden/bytewise.ledger"

test "all that an earlier version recorded stands, and exact copies are still resends"
    with scenarios {
  with_a(() => {
    first = crlf(usage_file(1, "01T00:00", "01T06:00", calls: "a"))
    third = crlf(usage_file(3, "01T11:59:58", "01T18:00", calls: "c"))
    write_file("top/ledger", bytewise_ledger)
    remove_file("top/ledger.end")
    write_file(held_path(4), third)
    expect intake("history").contains("and adjusts 2026-03-01, by Ann: one\u{2028}two\n")
    expect send(first) == "is a resend"
    _ = decide("release 4")
    expect read_file("top/out/2026-03-01/A_20260301T120000Z_3.usage") == third
    expect send(third) == "is a resend"
    hold(first.replace("a\r", "a\r\r"))
  })
}

// Holds a file as #3, and records it as that version would have.
fn hold_bytewise(text: Text) {
  write_file(held_path(3), text)
  main_host().run_function(() => {
    var reader = usage.Reader.new()
    reader.add(text)
    var contents = reader.contents()
    contents.usage.file.lf_digest = none
    arrival = Arrival {
      serial: 3,
      name: "f",
      outcome: :listed(Held { reason: "it overlaps", contents }),
    }

    var log = Journal.open(Folders { top: "top" })
    _ = log.record((_, _) => :arrived(arrival))
  })
}

test "a CRLF file that an earlier version held can't bill another's records again" with scenarios {
  with_a(() => {
    _ = send(usage_file(1, "01T00:00", "01T06:00", calls: "a"))
    _ = send(usage_file(3, "01T12:00", "01T18:00"))
    (verb, from, to) =
      each(("release", "01T05:59:59", "01T12:00"), ("correct", "01T12:00", "01T18:00"))
    calls = each("a", "b")
    hold_bytewise(crlf(usage_file(2, from, to, calls: calls)))
    if calls == "a" {
      expect refusal_of_decision("{verb} 3").contains("file 1")
    } else {
      _ = decide("{verb} 3")
    }
  })
}
