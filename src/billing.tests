// In these tests, billing renames or marks what it has been given.
import io
import server/scenarios { main_host, read_file, remove_file, run_command, write_file }
import ./scenes { at_hour, deliver, files_in, intake, usage_file, with_a }

// Returns the paths of all the files in billing's folders, hidden or not.
fn billing_paths() -> List<Text> {
  ["adjustments", "closed", "out"].flat_map(
    folder => files_in(folder).map(name => "{folder}/{name}")
  )
}

fn dotted(path: Str) -> Text {
  (folder, some(name)) = path.cut_last('/') else panic("it's in a folder")
  "{folder}/.{name}"
}

fn hide(path: Str) {
  main_host().run_function(() => io.Folder.open_to_edit("top").rename_new(path, dotted(path)))
}

fn mark(path: Str) { write_file("top/{dotted(path)}", "") }

// Returns the paths of the day's totals and its one file.
fn close_first_day() -> List<Text> {
  paths = Kind.file_and_totals.prepare()
  _ = intake("once")
  paths
}

test "a file and totals that billing has hidden keep their dots" with scenarios {
  with_a(() => {
    paths = close_first_day()
    for path in paths { hide(path) }
    expect intake("once") == "" and billing_paths() == paths.map(path => dotted(path))
  })
}

test "billing's empty marks stop nothing, and are never handed on" with scenarios {
  with_a(() => {
    paths = close_first_day()
    for path in paths { mark(path) }
    expect intake("once") == ""
    for path in paths { remove_file("top/{path}") }
    expect intake("once") == "" and billing_paths() == paths.map(path => dotted(path))
  })
}

type Habit = hides | marks | marks_and_removes

// Billing claims all that has appeared, and adds each file's path to `got`. One of its own marks
// only tells it that it has had a file if its habit is to leave that there.
fn Habit.claim_all(self, edit got: List<Text>) {
  for path in billing_paths() {
    if path.contains("/.") or (self is :marks and got.has(path)) { continue }
    expect read_file("top/{path}") != ""
    got.push(path)
    if self is :hides { hide(path) } else { mark(path) }
    if self is :marks_and_removes { remove_file("top/{path}") }
  }

  main_host().run_function(() => io.sync_tree("top"))
}

type Kind = file_and_totals | late_file | released_file | correction

// Leaves something of this kind for the next run to hand on, and returns the paths that it gets.
fn Kind.prepare(self) -> List<Text> {
  match self {
    :file_and_totals => {
      deliver("a", usage_file(1, "01T00:00", "02T01:00"))
      ["closed/2026-03-01.json", "out/2026-03-01/A_20260301T000000Z_1.usage"]
    }
    :late_file => {
      deliver("a", usage_file(1, at_hour(-1), "01T01:00"))
      ["adjustments/2026-02-28/A_20260228T230000Z_1.usage"]
    }
    :released_file => {
      deliver("a", usage_file(1, "01T00:00", "01T01:00", exchange: "B"))
      for command in ["once", "enroll B --last 9", "release 1 --by Ann --reason new"] {
        _ = intake(command)
      }

      ["out/2026-03-01/B_20260301T000000Z_1.usage"]
    }
    :correction => {
      for records in [1, 2] {
        deliver("a{records}", usage_file(1, "01T00:00", "01T01:00", records))
      }

      for command in ["once", "correct 2 --by Ann --reason mended"] { _ = intake(command) }
      remove_file("top/out/2026-03-01/A_20260301T000000Z_1.usage")
      ["json", "usage"].map(ending => "adjustments/2026-03-01/A_20260301T000000Z_1_c2.{ending}")
    }
  }
}

test "wherever a run is killed, whatever billing claims is left alone and comes once"
    with scenarios {
  set_time_limit(120s)
  with_a(() => {
    (paths, habit) = (each(Kind.all).prepare(), each(Habit.all))
    var got = List<Text>()
    simulate(only: [:crash], () => { _ = run_command("top once --settle 0s") })
    for _ in 0..2 {
      habit.claim_all(edit got)
      _ = intake("once --settle 0s")
    }

    left: List<Text> = if habit is :marks { paths } else { [] }
    expect got.sorted() == paths
    expect billing_paths() == (left + paths.map(path => dotted(path))).sorted()
  })
}
