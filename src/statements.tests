// These tests give a name and a reason for a waiver or a decision, by running the real main on a
// simulated machine.
import shlex
import server/scenarios { read_file, run_command }
import ./scenes { recorded, refusal_of, send, set_up, with_a, with_tool }

test "a waiver needs a name, a reason and a day that's over" with scenarios {
  with_tool(() => {
    set_up(["A"])
    expect refusal_of("waive A 2026-03-03 --by Ann --reason flood") == "that day isn't over yet"
    for wrong in [
      "--by Ann",
      "--reason flood",
      "--by= --reason flood",
      "--by Ann --reason a\u{1b}b",
    ] {
      expect run_command("top waive A 2026-03-01 {wrong}").exit_code == 2
    }
  })
}

test "a decision needs a serial, a name and a reason" with scenarios {
  with_a(() => {
    _ = send("junk")
    for wrong in ["1 --by Ann", "1 --reason junk", "1 --by= --reason junk", "f --by A --reason b"] {
      for verb in ["dismiss", "release", "correct"] {
        expect run_command("top {verb} {wrong}").exit_code == 2
      }
    }
  })
}

test "a name or a reason can't have a line end or a control beyond ASCII's first 32"
    with scenarios {
  with_a(() => {
    _ = send("junk")
    (command, before) = (each("dismiss 1", "waive A 2026-03-01"), read_file("top/ledger"))
    for char in "\u{7f}\u{85}\u{9b}\u{2028}\u{2029}".chars {
      for options in ["--by 'a{char}b' --reason c", "--by c --reason 'a{char}b'"] {
        expect run_command("top {command} {options}").exit_code == 2
      }
    }

    expect read_file("top/ledger") == before
    expect recorded("{command} --by Zoë --reason 'Zürich was down'")
      .ends_with("Zoë: Zürich was down")
  })
}

test "every waiver and decision rejects just the controls and line ends, as it does a newline"
    with scenarios {
  set_time_limit(120s)
  with_a(() => {
    // The ledger refuses all of these, so one that gets past the command line exits with 1.
    command = each("waive B 2026-03-01", "dismiss 1", "release 1", "correct 1")
    start = "top {command} {each("--reason c --by", "--by c --reason")}"
    for (first, last) in [(1, 0x17f), (0x2000, 0x202f)] {
      for code in first..=last {
        char = Char.of(u32(code)) else panic("that's a character")
        ended = run_command("{start} {shlex.join(["a{char}b"])}")
        if code is 0..=0x1f | 0x7f..=0x9f | 0x2028 | 0x2029 {
          expect ended.exit_code == 2 and ended.stderr.contains("must be one line")
          expect char == '\n' or not ended.stderr.contains("{char}")
        } else {
          expect ended.exit_code == 1
        }
      }
    }
  })
}
