// These tests give an exchange some slack, by running the real main on a simulated machine.
import server/scenarios { run_command }
import ./scenes { intake, recorded, refused, with_ledger }

fn with_a(scene: fn()) { with_ledger("enroll A --last 9999", scene) }

test "the slack is whole seconds up to a minute, for an exchange that's enrolled" with scenarios {
  with_a(() => {
    for wrong in ["61s", "1500ms", "-1s", "1000001us", "2m", "5", "some", ""] {
      expect run_command("top slack A {wrong}").exit_code == 2
    }

    expect refused("slack Z 5s") == "that exchange isn't enrolled"
    expect not intake("history").contains("slack")
    for (typed, shown) in [("0s", "0s"), ("60s", "60s"), ("1m", "60s"), ("2000ms", "2s")] {
      expect recorded("slack A {typed}") == "A's slack is {shown}"
    }
  })
}
