// The command's half of a decision on a held file. It leaves in work/ what handover.stet needs to
// carry the decision out.
//
// People handle what's in held/, and a recorded decision can't be taken back. So a file that's to
// be handed on is copied out of their way, and it's the copy that's checked.
import io
import ./events { Ruling }
import ./folders { Folders }
import ./ledger { Ledger, Undecided }
import ./readings { examine, write_copy }
import ./usage { Usage }

pub table Refusal | message: Str {
  gone            | "that file has gone from held/"
  altered         | "that file has changed since it was held, or a writer has it open"
}

// Leaves the decision's mark, and the copy for a release or a correction. Those are refused if the
// file has gone or been altered, or if its records turn out to be another file's. A command calls
// this in its turn at the ledger, just before it records the decision.
pub fn prepare(layout: Folders, known: Ledger, held: Undecided, ruling: Ruling) {
  duplicate = layout.decided_copy(held.serial)
  io.remove(duplicate)
  if ruling is not :dismissed {
    known.check_records(copy_held(layout, held, duplicate), ruling) catch e {
      io.remove(duplicate)
      fail e
    }
  }

  _ = io.open_to_write(layout.decision_mark(held.serial))
}

// Returns what the copy has. A file is listed as soon as it's recorded, so it may still be on its
// way to held/.
fn copy_held(layout: Folders, held: Undecided, duplicate: Path) -> Usage {
  contents = held.contents else panic("only a whole file is handed on")
  target = layout.held_destination(held.serial, held.name)
  for place in [layout.work_file(held.serial, held.name), target.hidden(), target.path()] {
    found = io.stat_no_follow(place) else continue
    if found.kind != :file or io.is_open_for_writing(place) == true { fail Refusal.altered }
    write_copy(place, duplicate) catch io.Error { reason: :missing, .. } {
      io.remove(duplicate)
      continue
    }

    :whole(copied) = examine(duplicate, none) else fail Refusal.altered
    if not usage.same_bytes(copied, contents) { fail Refusal.altered }
    return copied.usage
  }

  fail Refusal.gone
}
