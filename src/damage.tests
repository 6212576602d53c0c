// These tests damage the end of the ledger, and run the real main on a simulated machine.
import server/scenarios { main_host, read_file, remove_file, run_command, write_file }
import ./scenes { deliver, files_in, intake, usage_text, with_ledger }

fn with_a(scene: fn()) { with_ledger("enroll A --last 9999", scene) }

fn ledger_text() -> Text { read_file("top/ledger") else panic("there's a ledger") }

fn cut(whole: Str, bytes: Size) -> Text { whole[..whole.size - bytes] }

// Zeroes some bytes, which start that far back from the end.
fn zeroed(whole: Str, back: Size, bytes: Size) -> Text {
  cut(whole, back) + "\0".repeat(bytes) + whole.last_bytes(back - bytes)
}

fn last_line_size(whole: Str) -> Size { (whole.lines().last() else panic("it has one")).size + 1 }

fn all_files() -> Map<Text, List<u8>> { main_host().edit_disk((edit disk) => copy disk.files) }

// The command has to name the ledger, exit with 1 and change nothing.
fn expect_stop(command: Str) {
  before = all_files()
  ended = run_command("top {command}")
  expect ended.exit_code == 1 and ended.stderr.contains("the ledger")
  expect all_files() == before
}

test "a resend isn't billed while the ledger's end is damaged, or afterwards" with scenarios {
  with_a(() => {
    deliver("a", usage_text("A", 1, 0, 1))
    _ = intake("once")
    remove_file("top/out/2026-03-01/A_20260301T000000Z_1.usage")
    whole = ledger_text()
    write_file(
      "top/ledger",
      each(
        cut(whole, 1),
        cut(whole, 100),
        cut(whole, last_line_size(whole)),
        zeroed(whole, 50, 1),
        zeroed(whole, 100, 100),
      ),
    )

    deliver("again", usage_text("A", 1, 0, 1))
    for command in ["once", "status", "slack A 1s"] { expect_stop(command) }
    write_file("top/ledger", whole)
    _ = intake("once")
    expect files_in("resent") == ["00000002-again"] and files_in("out").is_empty()
  })
}

test "a day isn't closed again if its closing is damaged" with scenarios {
  with_a(() => {
    deliver("a", usage_text("A", 1, 0, 1))
    for command in ["once", "waive A 2026-03-01 --by Ann --reason lost", "once"] {
      _ = intake(command)
    }

    remove_file("top/closed/2026-03-01.json")
    whole = ledger_text()
    write_file("top/ledger", cut(whole, 1))
    deliver("b", usage_text("A", 2, 1, 2))
    expect_stop("once")

    write_file("top/ledger", whole)
    _ = intake("once")
    expect files_in("adjustments") == ["2026-03-01/A_20260301T010000Z_2.usage"]
    expect files_in("closed").is_empty()
  })
}
