// These tests damage the end of the ledger, and run the real main on a simulated machine.
import io
import server/scenarios {
  main_host, read_file, remove_file, run_command, start_command, wait, write_file,
}
import ./scenes { deliver, failure_of, files_in, intake, send, usage_file, with_a }

fn ledger_text() -> Text { read_file("top/ledger") else panic("there's a ledger") }

fn cut(whole: Str, bytes: Size) -> Text { whole[..whole.size - bytes] }

// Zeroes some bytes, which start that far back from the end.
fn zeroed(whole: Str, back: Size, bytes: Size) -> Text {
  cut(whole, back) + "\0".repeat(bytes) + whole.last_bytes(back - bytes)
}

fn last_line_size(whole: Str) -> Size { (whole.lines().last() else panic("it has one")).size + 1 }

fn all_files() -> Map<Text, List<u8>> {
  var files = main_host().edit_disk((edit disk) => copy disk.files)
  files.retain((path, _) => path.starts_with("top/"))  // The fake also lists a removed file.
  files
}

// The command has to name the ledger, exit with 1 and change nothing.
fn expect_stop(command: Str) {
  before = all_files()
  ended = run_command("top {command}")
  expect ended.exit_code == 1 and ended.stderr.contains("the ledger")
  expect all_files() == before
}

test "a resend isn't billed while the ledger's end is damaged, or afterwards" with scenarios {
  with_a(() => {
    deliver("a", usage_file(1, "01T00:00", "01T01:00"))
    _ = intake("once")
    remove_file("top/out/2026-03-01/A_20260301T000000Z_1.usage")
    whole = ledger_text()
    write_file(
      "top/ledger",
      each(
        cut(whole, 1),
        cut(whole, 100),
        cut(whole, last_line_size(whole)),
        zeroed(whole, 50, 1),
        zeroed(whole, 100, 100),
      ),
    )

    deliver("again", usage_file(1, "01T00:00", "01T01:00"))
    for command in ["once", "status", "slack A 1s"] { expect_stop(command) }
    write_file("top/ledger", whole)
    _ = intake("once")
    expect files_in("resent") == ["00000002-again"] and files_in("out").is_empty()
  })
}

test "a day isn't closed again if its closing is damaged" with scenarios {
  with_a(() => {
    deliver("a", usage_file(1, "01T00:00", "01T01:00"))
    for command in ["once", "waive A 2026-03-01 --by Ann --reason lost", "once"] {
      _ = intake(command)
    }

    remove_file("top/closed/2026-03-01.json")
    whole = ledger_text()
    write_file("top/ledger", cut(whole, 1))
    deliver("b", usage_file(2, "01T01:00", "01T02:00"))
    expect_stop("once")

    write_file("top/ledger", whole)
    _ = intake("once")
    expect files_in("adjustments") == ["2026-03-01/A_20260301T010000Z_2.usage"]
    expect files_in("closed").is_empty()
  })
}

test "history shows what's left, and a damaged ledger.end stops all until it's removed"
    with scenarios {
  with_a(() => {
    first = usage_file(1, "01T00:00", "01T06:00")
    for file in [first, usage_file(2, "01T06:00", "01T12:00")] {
      expect send(file) == "is billed in 2026-03-01"
    }

    (whole, history) = (ledger_text(), intake("history"))
    write_file("top/ledger", cut(whole, 1))
    ended = run_command("top history")
    expect history.lines().size == 3
    expect ended.exit_code == 1 and ended.stdout.lines() == history.lines()[..2]

    write_file("top/ledger", whole)
    write_file("top/ledger.end", "")
    deliver("again", first)
    before = all_files()
    for command in ["status", "once"] {
      expect failure_of(command).starts_with("ledger.end is damaged") and all_files() == before
    }

    remove_file("top/ledger.end")
    expect intake("once").ends_with("is a resend\n") and files_in("resent") == ["00000003-again"]
    expect read_file("top/ledger.end") is not none
  })
}

type Extent = Int where 1 <= it <= 3000
type Damage = cut_bytes(Extent) | cut_line | zero_end(Extent) | zero_byte(back: Extent) | remove

// Returns what the ledger had in it.
fn damage_ledger(damage: Damage) -> Text {
  whole = ledger_text()
  match damage {
    :cut_bytes(bytes) => write_file("top/ledger", cut(whole, min(bytes, whole.size)))
    :cut_line => write_file("top/ledger", cut(whole, last_line_size(whole)))
    :zero_end(bytes) =>
      write_file("top/ledger", zeroed(whole, min(bytes, whole.size), min(bytes, whole.size)))
    :zero_byte(back) => write_file("top/ledger", zeroed(whole, min(back, whole.size), 1))
    :remove => remove_file("top/ledger")
  }

  whole
}

// In this order, each of these records something.
const recording: List<Text> = [
  "once",
  "limit A 30h",
  "slack A 1s",
  "correct 2 --by Ann --reason checked",
  "release 3 --by Ann --reason checked",
  "dismiss 4 --by Ann --reason checked",
  "enroll B --last 9",
  "renumber B --first 0 --last 9",
  "redate B 2026-03-01T01:00:00Z",
  "retire B 2026-03-05T00:00:00Z",
  "waive B 2026-03-01 --by Ann --reason lost",
  "once",
]

const reporting: List<Text> = ["status", "holes", "held", "day 2026-03-01", "history"]

test "whatever was recorded last, and whatever is lost, every command stops until it's back" (
  last: u8,
  damage: Damage,
) with scenarios {
  set_time_limit(120s)
  with_a(() => {
    files = [
      usage_file(1, "01T00:00", "01T01:00"),
      usage_file(1, "01T00:00", "01T01:00", records: 2),
      usage_file(2, "01T01:00", "02T06:00"),
      "junk",
    ]
    for at, file in files { deliver("f{at}", file) }
    for command in recording[..Int(last) % recording.size + 1] { _ = intake(command) }
    history = intake("history")
    whole = damage_ledger(damage)
    deliver("again", files[0])
    for command in recording + reporting + ["watch"] { expect_stop(command) }
    expect run_command("top init --first-day 2026-03-01 --zone UTC").exit_code == 1

    write_file("top/ledger", whole)
    expect intake("history") == history and intake("once").contains("is a resend")
  })
}

test "a watcher that's already running stops too, and takes nothing" (
  is_own_entry: Bool,
  damage: Damage,
) with scenarios {
  set_time_limit(120s)
  with_a(() => {
    deliver("a", usage_file(1, "01T00:00", "01T01:00"))
    watcher = start_command("top watch --settle 0s")
    wait(2s)
    if not is_own_entry { _ = intake("slack A 1s") }
    _ = damage_ledger(damage)
    deliver("b", usage_file(2, "01T01:00", "01T02:00"))
    before = all_files()
    wait(10s)
    expect watcher.exit_code() == 1 and watcher.stderr().contains("the ledger")
    expect all_files() == before
  })
}

test "whatever fails, an entry is missed as soon as anything has come of it" with scenarios {
  set_time_limit(120s)
  with_a(() => {
    deliver("a", usage_file(1, "01T00:00", "01T01:00"))
    is_upgraded = each(false, true)
    if is_upgraded { remove_file("top/ledger.end") }
    command = each("once --settle 0s", "slack A 1s")
    ended = simulate(() => run_command("top {command}"))
    has_had_effect =
      ended.stdout != "" or not files_in("out").is_empty() or intake("history").lines().size == 2
    if has_had_effect {
      // The simulation may yet cut the power, and what that undid would pass for a change.
      main_host().run_function(() => io.sync_tree("top"))
      whole = damage_ledger(:cut_line)
      expect_stop("once")
      write_file("top/ledger", whole)
    }

    _ = intake("once")
    expect files_in("out") == ["2026-03-01/A_20260301T000000Z_1.usage"]
  })
}
