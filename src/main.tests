// These tests run the real main on a simulated machine.
import server/scenarios { check_concurrent, run_command }
import ./scenes { intake, refusal, set_up }

fn with_tool(scene: fn()) { scenarios.run(main, autostart: false, scene) }

test "an exchange is enrolled from the first open day, or from a later time" with scenarios {
  with_tool(() => {
    set_up(["A"], zone: "Asia/Tokyo")
    _ = intake("enroll B --first 0 --last 9999 --since 2026-03-02T09:30:00+09:00")
    expect intake("history") == """
      2026-03-03T12:00:00Z A enrolled from 2026-02-28T15:00:00Z, with numbers 1-99
      2026-03-03T12:00:00Z B enrolled from 2026-03-02T00:30:00Z, with numbers 0-9999

      """
  })
}

test "mistakes in setting up are refused" with scenarios {
  with_tool(() => {
    expect refusal("history") == "that folder has no ledger, so run init first"
    expect refusal("init --first-day 2026-03-01 --zone Mars").contains("time zone")
    set_up(["A"])
    expect refusal("init --first-day 2026-04-01 --zone UTC").contains("exists")
    expect refusal("enroll A --last 9") == "that exchange is enrolled already"
    expect refusal("enroll B --last 9 --since 2026-02-01T00:00:00Z")
      == "that's before the first open day"
    expect refusal("enroll B --last 9 --since 2026-03-01T00:00:00.5Z").contains("whole second")
    for wrong in ["enroll B --last 1", "enroll ../B --last 9", "enroll B", "nonsense"] {
      expect run_command("top {wrong}").exit_code == 2
    }

    expect intake("history").lines().size == 1
  })
}

table Concurrent | arguments: Str {
  enroll_b       | "top enroll B --last 9"
  enroll_c       | "top enroll C --last 9"
  history        | "top history"
}

test "two commands at once act as if one ran after the other" (
  first: Concurrent,
  second: Concurrent,
) with scenarios {
  with_tool(() => {
    set_up(["A"])
    check_concurrent(first.arguments, second.arguments, reads: ["top history"])
  })
}
