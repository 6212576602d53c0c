// In these tests, billing renames or marks what it has been given.
import io
import server/scenarios { main_host, read_file, remove_file, write_file }
import ./scenes { deliver, files_in, intake, usage_text, with_ledger }

fn with_a(scene: fn()) { with_ledger("enroll A --last 9999", scene) }

// Returns the paths of all the files in billing's folders, hidden or not.
fn billing_paths() -> List<Text> {
  ["adjustments", "closed", "out"].flat_map(
    folder => files_in(folder).map(name => "{folder}/{name}")
  )
}

fn dotted(path: Str) -> Text {
  (folder, some(name)) = path.cut_last('/') else panic("it's in a folder")
  "{folder}/.{name}"
}

fn hide(path: Str) {
  main_host().run_function(() => io.Folder.open_to_edit("top").rename_new(path, dotted(path)))
}

fn mark(path: Str) { write_file("top/{dotted(path)}", "") }

// Returns the paths of the day's totals and its one file.
fn close_first_day() -> List<Text> {
  deliver("a", usage_text("A", 1, 0, 25))
  _ = intake("once")
  ["closed/2026-03-01.json", "out/2026-03-01/A_20260301T000000Z_1.usage"]
}

test "a file and totals that billing has hidden keep their dots" with scenarios {
  with_a(() => {
    paths = close_first_day()
    for path in paths { hide(path) }
    expect intake("once") == "" and billing_paths() == paths.map(path => dotted(path))
  })
}

test "billing's empty marks stop nothing, and are never handed on" with scenarios {
  with_a(() => {
    paths = close_first_day()
    for path in paths { mark(path) }
    expect intake("once") == ""
    for path in paths { remove_file("top/{path}") }
    expect intake("once") == "" and billing_paths() == paths.map(path => dotted(path))
  })
}
