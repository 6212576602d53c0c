// These tests send the same records with LF and with CRLF, to the real main on a simulated machine.
import server/scenarios { read_file, write_file }
import ./scenes {
  altered, closed_rows, crlf, decide, held_path, hold, march, refusal_of_decision, send, usage_file,
  with_a,
}

test "a copy with other line ends is a resend, but a held file can't have them changed"
    with scenarios {
  with_a(() => {
    first = "USAGE exchange=A number=1 from={march("01T00:00")} to={march("01T12:00")} records=2"
      + "\nab\nc\n"
    expect send(first) == "is billed in 2026-03-01"
    expect send(crlf(first)) == "is a resend"
    expect send(first.replace("c\n", "c\r\n")) == "is a resend"

    second = usage_file(2, "01T12:00", "02T06:00")
    expect send(crlf(second)) == "is billed in 2026-03-01"
    expect read_file("top/out/2026-03-01/A_20260301T120000Z_2.usage") == crlf(second)
    expect closed_rows("01") == ["A 2 3 unbroken"] and send(second) == "is a resend"

    other = first.replace("ab", "a\rb")
    hold(other)
    write_file(held_path(6), each(crlf(other), other.replace("c\n", "c\r\n")))
    expect refusal_of_decision("correct 6") == altered
  })
}

table Letter | text: Str {
  a          | "a"
  space      | " "
  cr         | "\r"
}

type Call = List<Letter> where it.size <= 2
type Calls = List<Call> where 1 <= it.size <= 2

// Returns a file with these records. One that ends in CR can only be written with CRLF after it.
fn spelled(number: Int, from: Str, to: Str, calls: Calls, has_crlf: [Bool; 2]) -> Text {
  var text = usage_file(number, from, to, records: 0).replace("records=0", "records={calls.size}")
  for at, call in calls {
    text.add(call.map(letter => letter.text).join(""))
    text.add(if has_crlf[at] or call.last() == :cr { "\r\n" } else { "\n" })
  }

  text
}

test "wherever records are compared, only their line ends make no difference" (
  billed: Calls,
  others: Calls?,
  billed_ends: [Bool; 2],
  later_ends: [Bool; 2],
  is_correction: Bool,
) with scenarios {
  set_time_limit(120s)
  with_a(() => {
    _ = send(if is_correction { usage_file(1, "01T00:00", "01T06:00") } else { "junk" })
    _ = send(spelled(1, "01T00:00", "01T06:00", billed, billed_ends))
    if is_correction { _ = decide("correct 2") }
    _ = send(usage_file(3, "01T12:00", "01T18:00"))

    later = others else billed
    _ = send(spelled(3, "01T12:00", "01T18:00", later, later_ends))
    _ = send(spelled(2, "01T05:59:59", "01T12:00", later, later_ends))
    fate = send(spelled(1, "01T00:00", "01T06:00", later, later_ends))
    held = "held, because file 1 covers the same period with other records"
    expect fate == if later == billed { "is a resend" } else { held }
    for decision in ["correct 4", "release 5"] {
      if later == billed {
        expect refusal_of_decision(decision).contains("file 1")
      } else {
        _ = decide(decision)
      }
    }
  })
}
