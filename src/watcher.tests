// These tests run the real main as a daemon, on a simulated machine.
import server/scenarios { HostProcess, read_file, start_command, wait }
import ./main
import ./scenes { deliver, files_in, intake, refusal, set_clock, set_up, usage_text }

// Runs the scene beside a watcher, with exchange A enrolled.
fn with_watcher(scene: fn(HostProcess)) {
  scenarios.run(main.main, autostart: false, () => {
    set_up(["A"])
    watcher = start_command("top watch --settle 10s")
    wait(1s)
    scene(watcher)
    watcher.signal(:term)
    expect watcher.wait_for_exit(1s) == 143 and watcher.stderr() == ""
  })
}

test "a file is taken once it has stayed the same for the settle time" with scenarios {
  with_watcher(_ => {
    whole = usage_text("A", 1, 0, 1, records: 4)
    for unsent in [20, 15, 7, 0] {
      deliver("a", whole[..whole.size - unsent])
      wait(9s)
      expect files_in("inbox") == ["a"]
    }

    wait(3s)
    expect read_file("top/out/2026-03-01/A_20260301T000000Z_1.usage") == whole
  })
}

test "a hole is listed, and the day closes when it's filled" with scenarios {
  with_watcher(watcher => {
    deliver("a", usage_text("A", 1, 0, 10))
    deliver("c", usage_text("A", 3, 20, 30))
    wait(12s)
    expect read_file("top/holes.csv") is some(holes) and holes.contains(",1,3,2\n")
    deliver("b", usage_text("A", 2, 10, 20))
    wait(12s)
    expect read_file("top/holes.csv") is some(holes) and not holes.contains(",1,3,2\n")
    expect watcher.stdout().ends_with("2026-03-01 closed with 3 files and 3 records\n")
  })
}

test "an operator's decisions reach a watcher that's running" with scenarios {
  with_watcher(_ => {
    _ = intake("enroll B --last 99")
    deliver("b", usage_text("B", 1, 0, 30))
    wait(12s)
    _ = intake("waive A 2026-03-01 --by Ann --reason flood")
    wait(6s)
    expect files_in("closed") == ["2026-03-01.json"] and files_in("out").size == 1
  })
}

test "a day waits for our own midnight, though the exchange's clock is ahead" with scenarios {
  with_watcher(_ => {
    set_clock("2026-03-02T23:00:00Z")
    deliver("a", usage_text("A", 1, 0, 49).replace("T01:00:00Z", "T00:00:01Z"))
    wait(12s)
    expect files_in("closed") == ["2026-03-01.json"]
    set_clock("2026-03-03T00:00:00Z")
    wait(6s)
    expect files_in("closed").size == 2
  })
}

test "a second watcher refuses to start" with scenarios {
  with_watcher(_ => {
    expect refusal("watch") == "another watcher is running in that folder"
    expect refusal("once") == "another watcher is running in that folder"
  })
}

test "a backlog is taken before a waived day closes" with scenarios {
  scenarios.run(main.main, autostart: false, () => {
    set_up(["A"])
    _ = intake("waive A 2026-03-01 --by Ann --reason flood")
    deliver("a", usage_text("A", 1, 0, 10))
    watcher = start_command("top watch")
    wait(12s)
    expect watcher.stdout().ends_with("2026-03-01 closed with 1 file and 1 record\n")
  })
}
