// These tests kill the real main, cut its power and fail its disk, at each of its file operations.
import file_details
import io
import tasks
import server/scenarios {
  check_all_or_nothing, check_concurrent, checkpoint, main_host, power_loss, read_file, remove_file,
  run_command, start_command, wait, write_file,
}
import ./scenes {
  deliver, files_in, intake, interrupt_each_operation, set_up, usage_file, with_tool,
}

// Billing takes all that's been handed on so far, and keeps each file's path and contents. It
// leaves hidden files alone.
fn collect(edit taken: List<(Text, Text)>) {
  for folder in ["out", "adjustments", "closed"] {
    for name in files_in(folder) {
      if "/{name}".contains("/.") { continue }
      taken.push(("{folder}/{name}", read_file("top/{folder}/{name}") else panic("it was listed")))
      main_host().run_function(() => io.Folder.open_to_edit("top").remove("{folder}/{name}"))
    }
  }
}

// The first run meets the faults. Billing takes what it handed on, and a second run finishes the
// work. Then the power fails, and every file is resent.
fn handed_on_despite_faults(files: [(Str, Text)]) -> List<(Text, Text)> {
  var taken = List<(Text, Text)>()
  for (name, contents) in files { deliver(name, contents) }
  main_host().run_function(() => io.sync_tree("top"))
  simulate(() => { _ = run_command("top once --settle 0s") })
  collect(edit taken)
  _ = intake("once --settle 0s")
  expect files_in("inbox").is_empty() and files_in("work").is_empty()
  power_loss()
  for (name, contents) in files { deliver(name, contents) }
  _ = intake("once --settle 0s")
  collect(edit taken)
  taken.sorted()
}

// Returns the contents of the files in held/ or resent/. Each has to have its line in the history,
// and each such line its file.
fn set_aside_in(folder: Str, wording: Str) -> List<Text> {
  recorded = intake("history").lines().filter(line => line.contains(wording)).map(line => {
    words = line.words().list()
    "{words[1].trim_prefix("#").pad_start(8, '0')}-{words[2].trim_suffix(":")}"
  })

  expect files_in(folder) == recorded
  recorded.map(name => read_file("top/{folder}/{name}") else panic("it was listed"))
}

fn held() -> List<Text> { set_aside_in("held", "held, because") }
fn resent() -> List<Text> { set_aside_in("resent", "is a resend") }

test "whatever fails, a file and its day's totals are handed on exactly once" with scenarios {
  set_time_limit(120s)
  with_tool(() => {
    set_up(["A"])
    file = usage_file(1, "01T00:00", "02T01:00")
    taken = handed_on_despite_faults([("a", file)])
    expect taken.map(((path, _)) => path)
      == ["closed/2026-03-01.json", "out/2026-03-01/A_20260301T000000Z_1.usage"]
    expect taken[0].1.contains(`"files":1,"records":1`) and taken[1].1 == file
    expect resent() == [file] and held().is_empty()
  })
}

test "whatever fails, a late file adjusts once, and a bad file is kept" with scenarios {
  set_time_limit(120s)
  with_tool(() => {
    set_up(["A"])
    _ = intake("waive A 2026-03-01 --by Ann --reason flood")
    _ = intake("once")
    remove_file("top/closed/2026-03-01.json")
    file = usage_file(1, "01T00:00", "01T05:00")
    expect handed_on_despite_faults([("a", file), ("b", "junk")])
      == [("adjustments/2026-03-01/A_20260301T000000Z_1.usage", file)]
    expect resent() == [file] and held() == ["junk", "junk"]
    expect intake("day 2026-03-01").starts_with("2026-03-01 is closed, with 0 files")
  })
}

test "whatever fails, a resend is set aside once, and never handed on" with scenarios {
  set_time_limit(120s)
  with_tool(() => {
    set_up(["A"])
    (original, resend) =
      (usage_file(1, "01T00:00", "01T05:00"), usage_file(2, "01T00:00", "01T05:00"))
    deliver("a", original)
    _ = intake("once --settle 0s")
    expect handed_on_despite_faults([("again", resend)])
      == [("out/2026-03-01/A_20260301T000000Z_1.usage", original)]
    expect resent() == [resend, resend] and held().is_empty()
  })
}

test "a file that's left in both the inbox and work/ counts once, but a new one is kept"
    with scenarios {
  with_tool(() => {
    set_up(["A"])
    write_file("top/work/00000001-a_b", "junk")
    is_new = each(false, true)
    if is_new {
      deliver("a b", "junk")
    } else {
      main_host()
        .run_function(() => file_details.make_hard_link("top/work/00000001-a_b", "top/inbox/a b"))
    }

    _ = intake("once")
    expect files_in("inbox").is_empty() and held().size == if is_new { 2 } else { 1 }
  })
}

// A sender needn't sync what it delivers, so our sync may be the first.
fn deliver_unsynced(name: Str, contents: Str) {
  main_host().run_function(() => io.create_new("top/inbox/{name}", replacing: none).add(contents))
}

test "a file that the disk failed to save isn't handed on until it's really there" with scenarios {
  with_tool(() => {
    set_up(["A"])
    file = usage_file(1, "01T00:00", "01T05:00")
    deliver_unsynced("a", file)
    changes_before = each(0..60)
    main_host().edit_disk((edit disk) => disk.failing_changes = [changes_before])
    ended = run_command("top once --settle 0s")
    if changes_before == 59 { expect ended.exit_code == 0 }  // So no change was left out.
    main_host().edit_disk((edit disk) => disk.failing_changes = [])
    _ = intake("once --settle 0s")
    power_loss()
    expect read_file("top/out/2026-03-01/A_20260301T000000Z_1.usage") == file
  })
}

// A fault may destroy such a delivery before it's recorded, but then its resend has to be billed.
test "whatever fails, billing gets the very bytes that were sent, even unsynced" with scenarios {
  set_time_limit(120s)
  with_tool(() => {
    set_up(["A"])
    file = usage_file(1, "01T00:00", "01T05:00")
    deliver_unsynced("a", file)
    simulate(() => { _ = run_command("top once --settle 0s") })
    _ = intake("once --settle 0s")
    power_loss()
    deliver("again", file)
    _ = intake("once --settle 0s")
    var taken = List<(Text, Text)>()
    collect(edit taken)
    expect taken == [("out/2026-03-01/A_20260301T000000Z_1.usage", file)]
    expect files_in("inbox").is_empty() and files_in("work").is_empty()
  })
}

test "a file that an earlier run took keeps its permissions, even if it's read-only"
    with scenarios {
  with_tool(() => {
    set_up(["A"])
    write_file("top/work/00000001-a", usage_file(1, "01T00:00", "01T05:00"))
    write_file("top/work/spare", "what a killed run left")
    main_host().run_function(() => file_details.chmod("top/work/00000001-a", 0o440))
    expect intake("once").contains("is billed in") and files_in("work").is_empty()
    billed = main_host().run_function(() => {
      file_details.metadata("top/out/2026-03-01/A_20260301T000000Z_1.usage", follow: false)
    })

    expect billed?.mode == 0o440
  })
}

test "whatever fails, an operator's decision is recorded whole or not at all" with scenarios {
  with_tool(() => {
    set_up(["A"])
    check_all_or_nothing(
      "top waive A 2026-03-01 --by Ann --reason flood",
      reads: ["top day 2026-03-01"],
      ignored_files: ["top/ledger"],
    )
  })
}

test "operators, readers and deliveries can all act beside the watcher at once" with scenarios {
  with_tool(() => {
    set_up(["A", "B", "C"])
    watcher = start_command("top watch --settle 0s")
    simulate(only: [], () => {
      _ = tasks.map_index(5, actor => match actor {
        0 => { _ = intake("waive B 2026-03-01 --by Ann --reason flood") }
        1 => { _ = intake("waive C 2026-03-01 --by Bob --reason fire") }
        2 => { _ = intake("status") }
        else => deliver("a{actor}", usage_file(1, "01T00:00", "02T01:00"))
      })

      wait(10s)
    })

    // The simulation can hold the watcher up for seconds, so it gets one more round undisturbed.
    wait(6s)
    expect watcher.exit_code() is none
    expect intake("status").contains("2 files received: 1 billed, 0 in adjustments, 1 resent")
    expect files_in("closed") == ["2026-03-01.json"] and files_in("out").size == 1
  })
}

test "terms can be put right beside the watcher, by several operators at once" with scenarios {
  with_tool(() => {
    set_up(["A", "B"])
    _ = intake("retire A 2026-03-01T00:00:00Z")
    watcher = start_command("top watch --settle 0s")
    simulate(only: [], () => {
      _ = tasks.map_index(6, actor => match actor {
        0 => {
          _ = intake("enroll A --last 99 --since 2026-03-01T05:00:00Z")
        }
        1 => { _ = intake("limit A 30h") }
        2 => { _ = intake("redate B 2026-03-01T02:00:00Z") }
        3 => {
          _ = intake("renumber B --first 0 --last 99 --since 2026-03-01T12:00:00Z")
        }
        else => deliver("b{actor}", usage_file(99, "01T02:00", "01T12:00", exchange: "B"))
      })
    })

    // Without any one of those commands, these wouldn't close the day.
    deliver("a", usage_file(7, "01T05:00", "02T11:00"))
    deliver("b", usage_file(0, "01T12:00", "02T01:00", exchange: "B"))
    wait(16s)
    expect watcher.exit_code() is none
    expect intake("status").contains("4 files received: 3 billed, 0 in adjustments, 1 resent")
    expect files_in("closed") == ["2026-03-01.json"] and files_in("out").size == 3
  })
}

// Takes what's in the inbox, with an interruption. Returns none if the run ended before that.
fn interrupted_run<T: Owned>(pause: Duration = 1m, interrupt: concurrent fn() -> T) -> T? {
  interrupt_each_operation(250, pause, () => intake("once --settle 1s"), interrupt).1
}

// Returns the path of the only delivery, wherever it has got to.
fn whereabouts() -> Text {
  [path] = ["inbox", "work", "out", "held", "dismissed"].flat_map(folder => {
    files_in(folder).map(name => "{folder}/{name}")
  }) else panic("the file is in one place")

  path
}

// This writer can't be seen to have the file open, as on a network disk.
test "a file that changes before it's been read to its end isn't handed on" with scenarios {
  set_time_limit(120s)
  with_tool(() => {
    set_up(["A"])

    // It's read in several pieces, and any mix of this and the first change has the right count.
    original = usage_file(1, "01T00:00", "01T05:00", calls: "x".repeat(150_000))
    changed = each(original.replace("xx", "yy"), original + "call\n", copy original[..100_000])
    deliver("a", original)
    started = checkpoint().at
    (place, changed_at) = interrupted_run(() => {
      path = whereabouts()
      write_file("top/{path}", changed)
      (path, checkpoint().at)
    }) else return

    if changed_at - started < 1000 { return }  // It then had time to settle again.
    if whereabouts().starts_with("out/") {
      deliver("again", original)
      expect not place.starts_with("inbox/") and intake("once").contains("is a resend")
    } else {
      expect files_in("inbox") == ["a"] or held() == [changed]
    }
  })
}

test "a file that a writer opens just as it's taken isn't handed on" with scenarios {
  with_tool(() => {
    set_up(["A"])
    deliver("a", usage_file(1, "01T00:00", "01T05:00"))
    writers = interrupted_run(() => files_in("inbox").map(name => {
      main_host().run_function(() => io.open_to_write("top/inbox/{name}"))
    })) else return

    if not writers.is_empty() { expect whereabouts() is "inbox/a" | "held/00000001-a" }
  })
}

test "a file that an earlier run took is billed as it was judged, if it then changes"
    with scenarios {
  with_tool(() => {
    set_up(["A"])
    original = usage_file(1, "01T00:00", "01T05:00")
    rewritten = original.replace("call", "text")
    write_file("top/work/00000001-a", original)
    was_copying = interrupted_run(() => {
      if read_file("top/work/spare") is none { return false }
      write_file("top/work/00000001-a", rewritten)
      true
    })

    if was_copying != true { return }
    place = whereabouts()
    expect read_file("top/{place}") == if place.starts_with("out/") { original } else { rewritten }
  })
}

test "a run that's told to stop at any step leaves the rest for the next" with scenarios {
  set_time_limit(120s)
  with_tool(() => {
    set_up(["A"])
    (taken, waiting) =
      (usage_file(1, "01T00:00", "01T05:00"), usage_file(2, "01T05:00", "02T01:00"))
    write_file("top/work/00000001-a", taken)
    deliver("b", waiting)
    once = start_command("top once --settle 0s")
    (exit_code, interruption) =
      interrupt_each_operation(500, 1s, () => once.wait_for_exit(10s), () => once.signal(:term))
    expect exit_code == if interruption is none { 0 } else { 143 }
    expect once.stderr() == ""
    _ = intake("once --settle 0s")
    var billed = List<(Text, Text)>()
    collect(edit billed)
    expect billed.size == 3 and billed[0].1 == taken and billed[1].1 == waiting
    expect billed[2].1.contains(`"files":2,"records":2`) and files_in("work").is_empty()
  })
}

// The decision meets the faults, or else the run that carries it out does. Billing takes what's
// been handed on, the work is finished, and then the power fails. Returns all that billing got.
fn decided_despite_faults(decision: Str) -> List<(Text, Text)> {
  var taken = List<(Text, Text)>()
  command = "top {decision} --by Ann --reason checked"
  main_host().run_function(() => io.sync_tree("top"))
  if each(true, false) {
    ended = simulate(() => run_command(command))
    _ = intake("once --settle 0s")
    expect files_in("work").is_empty()
    is_recorded = intake("history").contains("by Ann: checked")
    expect is_recorded or (ended.exit_code != 0 and files_in("held").size == 1)
    expect run_command(command).exit_code == if is_recorded { 1 } else { 0 }
  } else {
    expect run_command(command).exit_code == 0
    simulate(() => { _ = run_command("top once --settle 0s") })
  }

  for _ in 0..2 {
    collect(edit taken)
    _ = intake("once --settle 0s")
    power_loss()
  }

  collect(edit taken)
  expect intake("history").count("by Ann: checked") == 1
  for folder in ["held", "work", "out", "adjustments"] { expect files_in(folder).is_empty() }
  taken
}

test "whatever fails, a dismissed file ends up in dismissed/ alone" with scenarios {
  set_time_limit(120s)
  with_tool(() => {
    set_up(["A"])
    deliver("a", "junk")

    // This comes last, so that held/ isn't synced just for being the latest arrival's folder.
    deliver("b", usage_file(1, "01T00:00", "01T05:00"))
    _ = intake("once --settle 0s")
    expect decided_despite_faults("dismiss 1")
      == [("out/2026-03-01/A_20260301T000000Z_1.usage", usage_file(1, "01T00:00", "01T05:00"))]
    expect files_in("dismissed") == ["00000001-a"]
    expect read_file("top/dismissed/00000001-a") == "junk"
  })
}

const released_path = "out/2026-03-01/A_20260301T000000Z_1.usage"

// Returns a file that's too long for A's limit at first. It would close the first day.
fn long_file() -> Text { usage_file(1, "01T00:00", "02T06:00") }

fn hold_long_file() {
  set_up(["A"])
  deliver("a", long_file())
  _ = intake("once --settle 0s")
  _ = intake("limit A 30h")
}

test "whatever fails, a released file is handed on exactly once" with scenarios {
  set_time_limit(120s)
  with_tool(() => {
    hold_long_file()
    taken = decided_despite_faults("release 1").sorted()
    expect taken.map(((path, _)) => path) == ["closed/2026-03-01.json", released_path]
    expect taken[1].1 == long_file()
  })
}

test "a file can be released as soon as it's listed, wherever the run has got to" with scenarios {
  set_time_limit(120s)
  with_tool(() => {
    set_up(["A"])
    deliver("a", long_file())
    _ = interrupted_run(1s, () => {
      if not intake("held").contains("limit") { return }
      _ = intake("limit A 30h")
      _ = intake("release 1 --by Ann --reason checked")
    })

    if not intake("history").contains("is released") { return }
    _ = intake("once")
    expect read_file("top/{released_path}") == long_file()
    expect files_in("held").is_empty() and files_in("work").is_empty()
  })
}

test "a day's totals come after its released file, whenever that's released" with scenarios {
  set_time_limit(120s)
  with_tool(() => {
    hold_long_file()
    _ = interrupted_run(1s, () => intake("release 1 --by Ann --reason checked")) else return
    if not files_in("closed").is_empty() { expect read_file("top/{released_path}") == long_file() }
  })
}

const correction_stem = "adjustments/2026-03-01/A_20260301T000000Z_1_c2"

// Billing has taken the first version, and the second is held as #2.
fn hold_second_version() {
  set_up(["A"])
  for records in [1, 2] {
    deliver("a{records}", usage_file(1, "01T00:00", "01T05:00", records))
  }

  _ = intake("once --settle 0s")
  remove_file("top/out/2026-03-01/A_20260301T000000Z_1.usage")
}

test "whatever fails, a correction and its notice are handed on exactly once" with scenarios {
  set_time_limit(120s)
  with_tool(() => {
    hold_second_version()
    notice = `{"replaces":"A_20260301T000000Z_1.usage","records_before":1,"records_after":2}`
    expect decided_despite_faults("correct 2") == [
      ("{correction_stem}.json", "{notice}\n"),
      ("{correction_stem}.usage", usage_file(1, "01T00:00", "01T05:00", records: 2)),
    ]
  })
}

test "a correction is never there without its notice" with scenarios {
  with_tool(() => {
    hold_second_version()
    _ = intake("correct 2 --by Ann --reason checked")
    _ = interrupted_run(() => {
      if read_file("top/{correction_stem}.usage") is none { return }
      expect read_file("top/{correction_stem}.json") is not none
    })
  })
}

test "two decisions on one file at once act as if one ran after the other" with scenarios {
  set_time_limit(120s)
  with_tool(() => {
    hold_long_file()
    (first, second) = each(("release", "dismiss"), ("dismiss", "release"), ("release", "release"))
    check_concurrent(
      "top {first} 1 --by Ann --reason checked",
      "top {second} 1 --by Bob --reason checked",
      reads: ["top history"],
    )
  })
}

test "beside the watcher, each file gets just one of several operators' decisions" with scenarios {
  set_time_limit(120s)
  with_tool(() => {
    hold_long_file()
    for records in [1, 2, 3] {
      deliver("b{records}", usage_file(2, "02T06:00", "02T11:00", records))
    }

    watcher = start_command("top watch --settle 0s")
    wait(1s)
    commands = ["release 1", "dismiss 1", "correct 3", "dismiss 3", "correct 4"]
    codes = simulate(only: [], () => {
      ended = tasks.map(commands, command => run_command("top {command} --by Ann --reason checked"))
      wait(6s)
      ended.map(each => each.exit_code)
    })

    wait(6s)
    expect codes[0] + codes[1] == 1 and codes[2] + codes[3] == 1 and codes[4] == 0
    (released, corrected) = (Int(codes[1]), 1 + Int(codes[3]))
    expect files_in("out").size == 1 + released and files_in("closed").size == released
    expect files_in("adjustments").size == 2 * corrected
    expect files_in("dismissed").size == 3 - released - corrected
    expect files_in("held").is_empty() and files_in("work").is_empty()
    expect watcher.exit_code() is none
  })
}

test "a decision that was prepared but never recorded is cleared away, or overridden"
    with scenarios {
  with_tool(() => {
    hold_long_file()
    for name in ["decided-1", "decided-1.usage"] { write_file("top/work/{name}", "unfinished") }
    decision = each("", "dismiss", "release")
    if decision != "" { _ = intake("{decision} 1 --by Ann --reason checked") }
    _ = intake("once")
    expect read_file("top/{whereabouts()}") == long_file() and files_in("work").is_empty()
    expect files_in("held").is_empty() == (decision != "")
  })
}
