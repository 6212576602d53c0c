// These tests run the real main as a daemon, on a simulated machine.
import io
import server/scenarios { HostProcess, main_host, read_file, remove_file, start_command, wait }
import ./scenes {
  at_hour, deliver, files_in, intake, interrupt_each_operation, refusal_of, set_clock, set_up,
  usage_file, with_a, with_tool,
}

// Runs the scene beside a watcher, with exchange A enrolled.
fn with_watcher(scene: fn(HostProcess)) {
  with_tool(() => {
    set_up(["A"])
    watcher = start_command("top watch --settle 10s")
    wait(1s)
    scene(watcher)
    watcher.signal(:term)
    expect watcher.wait_for_exit(1s) == 143 and watcher.stderr() == ""
  })
}

test "a file is taken once it has stayed the same for the settle time" with scenarios {
  with_watcher(_ => {
    whole = usage_file(1, "01T00:00", "01T01:00", records: 4, calls: "call")
    for unsent in [20, 15, 7, 0] {
      deliver("a", whole[..whole.size - unsent])
      wait(9s)
      expect files_in("inbox") == ["a"]
    }

    wait(3s)
    expect read_file("top/out/2026-03-01/A_20260301T000000Z_1.usage") == whole
  })
}

test "a hole is listed, and the day closes when it's filled" with scenarios {
  with_watcher(watcher => {
    deliver("a", usage_file(1, "01T00:00", "01T10:00"))
    deliver("c", usage_file(3, "01T20:00", "02T06:00"))
    wait(12s)
    expect read_file("top/holes.csv") is some(holes) and holes.contains(",1,3,2\n")
    deliver("b", usage_file(2, "01T10:00", "01T20:00"))
    wait(12s)
    expect read_file("top/holes.csv") is some(holes) and not holes.contains(",1,3,2\n")
    expect watcher.stdout().ends_with("2026-03-01 closed with 3 files and 3 records\n")
  })
}

test "an operator's decisions reach a watcher that's running" with scenarios {
  with_watcher(_ => {
    _ = intake("enroll B --last 99")
    _ = intake("limit B 30h")
    deliver("b", usage_file(1, "01T00:00", "02T06:00", exchange: "B"))
    wait(12s)
    _ = intake("waive A 2026-03-01 --by Ann --reason flood")
    wait(6s)
    expect files_in("closed") == ["2026-03-01.json"] and files_in("out").size == 1
  })
}

test "a new slack reaches a watcher that's running" with scenarios {
  with_watcher(_ => {
    deliver("a", usage_file(1, "01T00:00", "01T12:00"))
    deliver("b", usage_file(2, "01T12:00:02", "02T06:00"))
    wait(12s)
    expect read_file("top/holes.csv") is some(holes) and holes.contains("silence")
    _ = intake("slack A 2s")
    wait(6s)
    expect read_file("top/holes.csv") is some(holes) and not holes.contains("silence")
    expect files_in("closed") == ["2026-03-01.json"]
  })
}

test "a day waits for our own midnight, though the exchange's clock is ahead" with scenarios {
  with_watcher(_ => {
    set_clock("2026-03-02T23:00:00Z")
    _ = intake("limit A 50h")
    deliver("a", usage_file(1, "01T00:00", "03T00:00:01"))
    wait(12s)
    expect files_in("closed") == ["2026-03-01.json"]
    set_clock("2026-03-03T00:00:00Z")
    wait(6s)
    expect files_in("closed").size == 2
  })
}

fn limit_watches(limit: Int?) {
  main_host().edit_disk((edit disk) => disk.max_watches = limit)
}

test "files are still taken if the system has no inotify watch to spare" with scenarios {
  with_tool(() => {
    set_up(["A"])
    limit_watches(0)
    deliver("a", usage_file(1, "01T00:00", "02T01:00"))
    watcher = start_command("top watch")
    wait(12s)
    expect files_in("closed") == ["2026-03-01.json"] and watcher.exit_code() is none
  })
}

test "one watch is enough to notice a file at once, whatever folders the inbox has" with scenarios {
  with_tool(() => {
    set_up(["A"])
    limit_watches(1)
    deliver("folder/inside/a", "")
    _ = start_command("top watch --settle 0s")
    wait(1s)
    deliver("a", usage_file(1, "01T00:00", "01T01:00"))
    wait(1s)
    expect files_in("out").size == 1
  })
}

type Upset = no_watches | one_watch | any_watches | add_folder | replace_inbox

fn Upset.happen(self, round: Int) {
  match self {
    :no_watches => limit_watches(0)
    :one_watch => limit_watches(1)
    :any_watches => limit_watches(none)
    :add_folder => deliver("folder{round}/inside/a", "")
    :replace_inbox => main_host().run_function(() => {
      io.make_folders("top/old{round}")
      expect io.swap("top/old{round}", "top/inbox")
      io.remove_tree("top/old{round}")
    })
  }
}

test "whatever becomes of inotify, each file is taken within a round of settling" (
  first: Upset,
  later: [Upset; 3],
) with scenarios {
  set_time_limit(120s)
  with_tool(() => {
    set_up(["A"])
    first.happen(0)
    watcher = start_command("top watch --settle 1s")
    wait(1s)
    for hour, upset in later {
      upset.happen(hour + 1)
      deliver("a", usage_file(hour + 1, at_hour(hour), at_hour(hour + 1)))
      wait(8s)
      expect files_in("out").size == hour + 1
    }

    watcher.signal(:term)
    expect watcher.wait_for_exit(1s) == 143
  })
}

test "a second watcher refuses to start" with scenarios {
  with_watcher(_ => {
    expect refusal_of("watch") == "another watcher is running in that folder"
    expect refusal_of("once") == "another watcher is running in that folder"
  })
}

test "SIGHUP and SIGINT end the watcher quietly, and leave nothing for the next run"
    with scenarios {
  with_a(() => {
    watcher = start_command("top watch --settle 0s")
    deliver("a", usage_file(1, "01T00:00", "01T06:00"))
    wait(2s)
    expect watcher.stdout().ends_with("is billed in 2026-03-01\n")

    is_hangup = each(true, false)
    watcher.signal(if is_hangup { :hup } else { :int })
    expect watcher.wait_for_exit(1s) == if is_hangup { 129 } else { 130 }
    expect watcher.stderr() == "" and intake("once") == ""
  })
}

test "a backlog is taken before a waived day closes" with scenarios {
  with_tool(() => {
    set_up(["A"])
    _ = intake("waive A 2026-03-01 --by Ann --reason flood")
    deliver("a", usage_file(1, "01T00:00", "01T10:00"))
    watcher = start_command("top watch")
    wait(12s)
    expect watcher.stdout().ends_with("2026-03-01 closed with 1 file and 1 record\n")
  })
}

const waive = "waive A 2026-03-01 --by Ann --reason flood"

test "a waived day waits for a file that's settling as the waiver is given" with scenarios {
  with_watcher(watcher => {
    deliver("a", usage_file(1, "01T00:00", "01T10:00"))
    wait(each(0s, 50ms, 1s, 9s))
    _ = intake(waive)
    wait(12s)
    expect watcher.stdout().ends_with("2026-03-01 closed with 1 file and 1 record\n")
  })
}

test "it waits though the file and the waiver both come in the middle of a round" with scenarios {
  with_tool(() => {
    set_up(["A"])
    deliver("a", usage_file(1, "01T00:00", "01T05:00"))
    watcher = start_command("top watch --settle 2s")
    wait(1s)
    (_, interruption) = interrupt_each_operation(
      300,
      1s,
      () => wait(2s),
      () => {
        deliver("b", usage_file(2, "01T05:00", "01T10:00"))
        _ = intake(waive)
      },
    )

    if interruption is none { return }
    wait(10s)
    expect watcher.stdout().ends_with("2026-03-01 closed with 2 files and 2 records\n")
  })
}

test "a day that was waived earlier waits too, when another exchange completes it" with scenarios {
  with_watcher(watcher => {
    _ = intake("enroll B --last 99")
    _ = intake(waive)
    wait(20s)
    deliver("b", usage_file(1, "01T00:00", "02T01:00", exchange: "B"))
    wait(5s)
    deliver("a", usage_file(1, "01T00:00", "01T10:00"))
    wait(12s)
    expect watcher.stdout().ends_with("2026-03-01 closed with 2 files and 2 records\n")
  })
}

test "a second waiver waits for the files that have come since the first" with scenarios {
  with_watcher(watcher => {
    deliver("a", usage_file(1, "01T00:00", "01T10:00"))
    _ = intake(waive)
    wait(5s)
    deliver("b", usage_file(1, "01T00:00", "01T10:00", exchange: "B"))
    _ = intake("enroll B --last 99")
    _ = intake("waive B 2026-03-01 --by Bob --reason fire")
    wait(12s)
    expect watcher.stdout().ends_with("2026-03-01 closed with 2 files and 2 records\n")
  })
}

test "a day that becomes ready a second time waits afresh" with scenarios {
  with_watcher(watcher => {
    deliver("a", usage_file(1, "01T00:00", "01T05:00"))
    _ = intake(waive)
    wait(2s)
    _ = intake("enroll B --last 99")
    deliver("b", usage_file(1, "01T00:00", "02T01:00", exchange: "B"))
    wait(5s)
    deliver("c", usage_file(2, "01T05:00", "01T10:00"))
    wait(12s)
    expect watcher.stdout().ends_with("2026-03-01 closed with 3 files and 3 records\n")
  })
}

test "a day that needs no waiver doesn't wait for the inbox" with scenarios {
  with_watcher(_ => {
    deliver("a", usage_file(1, "01T00:00", "02T01:00"))
    wait(8s)
    deliver("b", usage_file(2, "02T01:00", "02T02:00"))
    wait(4s)
    expect files_in("closed") == ["2026-03-01.json"] and files_in("inbox") == ["b"]
  })
}

test "an inbox that's never empty doesn't keep a waived day open" with scenarios {
  with_watcher(_ => {
    for number in 1..=4 {
      deliver("a{number}", usage_file(number, at_hour(30 + number), at_hour(31 + number)))
      if number == 1 { _ = intake(waive) }
      wait(4s)
    }

    expect files_in("closed") == ["2026-03-01.json"] and files_in("inbox") == ["a3", "a4"]
  })
}

test "a waived day waits for a slow delivery, and says so, until it's done or gone" with scenarios {
  with_watcher(watcher => {
    whole = usage_file(1, "01T00:00", "01T10:00")
    for size in 1..=5 {
      deliver("a", whole[..size])
      if size == 1 { _ = intake(waive) }
      wait(8s)
    }

    expect watcher.stdout() == "2026-03-01 is waiting for 1 file in the inbox to settle\n"
    is_done = each(true, false)
    if is_done { deliver("a", whole) } else { remove_file("top/inbox/a") }
    wait(12s)
    expect watcher.stdout()
      .contains(if is_done { "closed with 1 file" } else { "closed with 0 files" })
  })
}

fn rename_in_inbox(from: Str, to: Str) {
  main_host().run_function(() => io.rename("top/inbox/{from}", "top/inbox/{to}"))
}

test "a waived day goes on waiting for a file that its sender renames" with scenarios {
  with_watcher(watcher => {
    deliver("a.uploading", usage_file(1, "01T00:00", "01T10:00"))
    _ = intake(waive)
    wait(5s)
    rename_in_inbox("a.uploading", "a")
    wait(12s)
    expect watcher.stdout().ends_with("2026-03-01 closed with 1 file and 1 record\n")
  })
}

type SenderStep = rename | rewrite | replace

fn SenderStep.take_on(self, name: Str, contents: Str) {
  match self {
    :rename => rename_in_inbox(name, "renamed")
    :rewrite => deliver(name, contents)
    :replace => main_host().run_function(() => io.save("top/inbox/{name}", contents))
  }
}

test "whatever a sender does to a file, and whenever, its waived day waits for it" with scenarios {
  set_time_limit(120s)
  with_tool(() => {
    set_up(["A"])
    _ = start_command("top watch --settle 2s")
    wait(1s)
    file = usage_file(1, "01T00:00", "01T10:00")
    deliver("a", file)
    _ = intake(waive)
    step = each(SenderStep.all)
    _ = interrupt_each_operation(
      400,
      1s,
      () => wait(3s),
      () => {
        if files_in("inbox") == ["a"] { step.take_on("a", file) }
      },
    )

    wait(5s)

    // A file that changes just as it's taken is held.
    is_held = step is not :rename and intake("history").contains("changed after it had settled")
    expect files_in("out").size == if is_held { 0 } else { 1 }
    expect files_in("closed") == ["2026-03-01.json"] and files_in("adjustments").is_empty()
  })
}

test "a single run gives such a file one settle time, and then leaves the day open" with scenarios {
  with_tool(() => {
    set_up(["A"])
    deliver("a", usage_file(1, "01T00:00", "01T05:00"))
    once = start_command("top once")
    wait(5s)
    deliver("b", usage_file(2, "01T05:00", "01T10:00"))
    _ = intake(waive)
    wait(8s)
    settles = each(true, false)
    deliver(if settles { "c" } else { "b" }, "USAGE")
    expect once.wait_for_exit(8s) == 0
    expect files_in("out").size == if settles { 2 } else { 1 }
    expect files_in("closed").is_empty() != settles
  })
}
