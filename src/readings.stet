// Syncs and reads a file in work/, and checks that it's whole and that nobody is changing it.
import io
import ./events { Held, Outcome }
import ./ledger { Ledger }
import ./times { Second }
import ./usage { Contents }

pub type Reading = whole(Contents) | unusable(reason: Text)

const changed = Reading.unusable("it changed after it had settled")

pub fn Reading.outcome(self, known: Ledger, now: Second) -> Outcome {
  match self {
    :whole(contents) => known.outcome_of(contents, now)
    :unusable(reason) => :listed(Held { reason })
  }
}

// A fault of the file's own makes it unusable. A fault of the disk's stops the run instead, so that
// the next run reads the file again. `settled` is how it looked in the inbox, if this run took it.
pub fn examine(path: Path, settled: io.Stat?) -> Reading {
  found = io.stat_no_follow(path) else return :unusable("it isn't a regular file")
  if found.kind != :file { return :unusable("it isn't a regular file") }
  expected = settled else found
  reading = Reading.whole(sync_and_read(path)) catch e {
    match e {
      usage.Defect(defect) => :unusable(defect.text())
      io.Error { reason: :denied, .. } => :unusable("we aren't allowed to read it")
      io.Error(error) => if has_changed(path, expected) { changed } else { fail error }
    }
  }

  // These come last, so that they cover the move from the inbox as well as the reading.
  if io.is_open_for_writing(path) == true { return :unusable("a writer has it open") }
  if has_changed(path, expected) { changed } else { reading }
}

// An earlier run took this file, and may have failed to sync it. Its bytes would then read back
// although no later sync will ever save them, so it's replaced by a copy, which is made at `spare`.
pub fn examine_again(path: Path, spare: Path) -> Reading {
  io.remove(spare)
  reading = examine(path, none)
  if reading is :unusable(_) { return reading }

  write_copy(path, spare)
  if examine(spare, none) != reading {
    io.remove(spare)
    return changed
  }

  io.rename(spare, path)
  reading
}

// `io.copy_file` might only share the original's blocks.
pub fn write_copy(original: Path, spare: Path) {
  written = io.create_new(spare, replacing: original)
  io.open(original).read_with(piece => written.add(piece))
}

// The inode isn't compared, since a move changes it on some file systems.
fn has_changed(path: Path, earlier: io.Stat) -> Bool {
  now = io.stat_no_follow(path) else return true
  now.size != earlier.size or now.modified != earlier.modified
}

fn sync_and_read(path: Path) -> Contents {
  file = io.open(path)
  file.sync()
  var reader = usage.Reader.new()
  file.read_with(piece => reader.add(piece))
  reader.contents()
}
