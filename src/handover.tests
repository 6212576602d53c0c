// These tests kill the real main, cut its power and fail its disk, at each of its file operations.
import io
import tasks
import server/scenarios {
  check_all_or_nothing, main_host, power_loss, read_file, remove_file, run_command, start_command,
  wait,
}
import ./main
import ./scenes { deliver, files_in, intake, set_up, usage_text }

fn with_tool(scene: fn()) { scenarios.run(main.main, autostart: false, scene) }

// Billing takes all that's been handed on so far, and keeps each file's path and contents. It
// leaves hidden files alone.
fn collect(edit taken: List<(Text, Text)>) {
  for folder in ["out", "adjustments", "closed"] {
    for name in files_in(folder) {
      if "/{name}".contains("/.") { continue }
      taken.push(("{folder}/{name}", read_file("top/{folder}/{name}") else panic("it was listed")))
      main_host().run_function(() => io.Folder.open_to_edit("top").remove("{folder}/{name}"))
    }
  }
}

// The first run meets the faults. Billing takes what it handed on, and a second run finishes the
// work. Then the power fails, and every file is resent.
fn handed_on_despite_faults(files: [(Str, Text)]) -> List<(Text, Text)> {
  var taken = List<(Text, Text)>()
  for (name, contents) in files { deliver(name, contents) }
  main_host().run_function(() => io.sync_tree("top"))
  simulate(() => { _ = run_command("top once --settle 0s") })
  collect(edit taken)
  _ = intake("once --settle 0s")
  expect files_in("inbox").is_empty() and files_in("work").is_empty()
  power_loss()
  for (name, contents) in files { deliver(name, contents) }
  _ = intake("once --settle 0s")
  collect(edit taken)
  taken.sorted()
}

test "whatever fails, a file and its day's totals are handed on exactly once" with scenarios {
  set_time_limit(120s)
  with_tool(() => {
    set_up(["A"])
    file = usage_text("A", 1, 0, 25)
    taken = handed_on_despite_faults([("a", file)])
    expect taken.map(((path, _)) => path)
      == ["closed/2026-03-01.json", "out/2026-03-01/A_20260301T000000Z_1.usage"]
    expect taken[0].1.contains(`"files":1,"records":1`) and taken[1].1 == file
  })
}

test "whatever fails, a late file adjusts once, and a bad file is kept" with scenarios {
  set_time_limit(120s)
  with_tool(() => {
    set_up(["A"])
    _ = intake("waive A 2026-03-01 --by Ann --reason flood")
    _ = intake("once")
    remove_file("top/closed/2026-03-01.json")
    file = usage_text("A", 1, 0, 5)
    expect handed_on_despite_faults([("a", file), ("b", "junk")])
      == [("adjustments/2026-03-01/A_20260301T000000Z_1.usage", file)]
    expect files_in("held").size >= 2
    expect intake("day 2026-03-01").starts_with("2026-03-01 is closed, with 0 files")
  })
}

test "whatever fails, an operator's decision is recorded whole or not at all" with scenarios {
  with_tool(() => {
    set_up(["A"])
    check_all_or_nothing(
      "top waive A 2026-03-01 --by Ann --reason flood",
      reads: ["top day 2026-03-01"],
      ignored_files: ["top/ledger"],
    )
  })
}

test "operators, readers and deliveries can all act beside the watcher at once" with scenarios {
  with_tool(() => {
    set_up(["A", "B", "C"])
    watcher = start_command("top watch --settle 0s")
    simulate(only: [], () => {
      _ = tasks.map_index(5, actor => match actor {
        0 => { _ = intake("waive B 2026-03-01 --by Ann --reason flood") }
        1 => { _ = intake("waive C 2026-03-01 --by Bob --reason fire") }
        2 => { _ = intake("status") }
        else => deliver("a{actor}", usage_text("A", 1, 0, 25))
      })

      wait(10s)
    })

    // The simulation can hold the watcher up for seconds, so it gets one more round undisturbed.
    wait(6s)
    expect watcher.exit_code() is none
    expect intake("status").contains("2 files received: 1 billed, 0 in adjustments, 1 resent")
    expect files_in("closed") == ["2026-03-01.json"] and files_in("out").size == 1
  })
}
