import file_details
import system { FakeDisk }
import ./events { Enrollment, Retirement }
import ./runs { Counter }
import ./samples { date, lenient_ledger }

with Fs, Disk, FileInfo, FileControl = FakeDisk.new()

fn here() -> Folders { Folders { top: "." } }

fn Journal.enroll(edit self, exchange: Str) {
  counter = Counter { first: 1, last: 9 }
  _ = @record((known, _) => :enrolled(Enrollment { exchange, counter, since: known.open_from }))
}

fn journal_with(exchanges: [Str]) -> Journal {
  create(here(), ledger.opening("UTC", date("2026-03-01")))
  var journal = Journal.open(here())
  for exchange in exchanges { journal.enroll(exchange) }
  journal
}

fn saved_exchanges() -> Text { Journal.open(here()).ledger.exchanges.keys().join(" ") }

test "each run sees what the others have recorded" {
  var first = journal_with(["A"])
  var second = Journal.open(here())
  second.enroll("B")
  first.enroll("C")
  expect second.enroll("C") fails ledger.Refusal.enrolled_twice
  expect saved_exchanges() == "A B C"
}

test "a torn end is ignored, and the next entry replaces it" {
  _ = journal_with(["A"])
  torn_end = each("1234", "\0\0\0\0", "12\0\0\0\0\}\n")
  Fs.files["ledger"].extend(torn_end)
  expect saved_exchanges() == "A"
  var journal = Journal.open(here())
  journal.enroll("B")
  expect saved_exchanges() == "A B"
}

test "a line that's been edited or removed is reported, even the last" {
  _ = journal_with(["A", "B"])
  text = io.read_text("ledger")
  (damaged, line) = each(
    (text.replace("UTC", "GMT"), 1),
    (text.replace(`"A"`, `"Z"`), 2),
    (text.replace(`"A"`, "\0\0\0"), 2),
    (text.replace("{text.lines()[1]}\n", ""), 2),
    (text.replace(`"B"`, `"Z"`), 3),
    ("", 1),
  )
  io.save("ledger", damaged)
  expect Journal.open(here()) fails Fault.damaged(found) and found == line
}

test "a run goes on if the ledger is replaced by a copy, but not by an older one" {
  var journal = journal_with(["A"])
  older = io.read("ledger")
  io.save("ledger", older)
  journal.enroll("B")
  io.save("ledger", older)
  expect journal.enroll("C") fails Fault.shortened
}

test "an entry whose sync failed isn't built on until it's really on the disk" {
  var journal = journal_with(["A"])
  Disk.failing_syncs = 1
  Disk.truncate_and_reopen.answer_next(:failed(:other))
  expect journal.enroll("B") fails io.Error { .. }
  journal = Journal.open(here())
  journal.catch_up()
  expect journal.ledger.exchanges.has("B")
  Disk.restart(each(0..10))
  expect saved_exchanges() == "A B"
}

test "a ledger that's missing isn't taken for an empty one" {
  var journal = journal_with(["A"])
  io.remove("ledger")
  expect journal.enroll("B") fails Fault.shortened
  expect Journal.open(here()) fails Fault.shortened

  io.remove("ledger.end")
  expect journal.enroll("B") fails Fault.no_ledger
  expect Journal.open(here()) fails Fault.no_ledger
}

test "a ledger is taken as it stands if its note is missing or behind, and is then guarded again" {
  var journal = journal_with(["A"])
  older = io.read("ledger.end")
  for exchange in ["B", "C"] { journal.enroll(exchange) }
  if each(true, false) { io.remove("ledger.end") } else { io.save("ledger.end", older) }
  Fs.files["ledger"].extend("1234")
  journal = Journal.open(here())
  journal.catch_up()
  expect saved_exchanges() == "A B C"
  _ = Fs.files["ledger"].pop()
  expect Journal.open(here()) fails Fault.shortened
}

test "a damaged note isn't taken for a missing one, or for a damaged ledger" {
  _ = journal_with(["A"])
  note = io.read_text("ledger.end")
  io.save("ledger.end", each("", "\0\0\0", note[..20], note.replace(`"lines":2`, `"lines":3`)))
  expect Journal.open(here()) fails Fault.damaged_note
}

test "a note that's cut short as it's written over needs nobody's help" {
  var journal = journal_with(["A"])
  older = io.read("ledger.end")
  journal.enroll("B")
  written = each(0, sector_bytes) + each(0..70)
  io.save("ledger.end", concat([io.read("ledger.end")[..written], older[written..]]))
  expect saved_exchanges() == "A B"
}

test "the note gets the ledger's permissions" {
  var journal = journal_with([])
  file_details.chmod("ledger", 0o660)
  journal.enroll("A")
  expect file_details.metadata("ledger.end", follow: false)?.mode == 0o660
}

test "a reader that can't write isn't shown an entry until that's been noted" {
  var journal = journal_with(["A"])
  older = io.read("ledger.end")
  journal.enroll("B")
  io.save("ledger.end", older)
  file_details.chmod("ledger", 0o444)
  expect saved_exchanges() == "A"
  file_details.chmod("ledger", 0o644)
  expect saved_exchanges() == "A B"
}

test "a ledger is still read and added to, though it has events that would now be refused" {
  io.save("ledger", lenient_ledger)
  var journal = Journal.open(here())
  until = journal.ledger.open_from + 86_400
  _ = journal.record((_, _) => :retired(Retirement { exchange: each("A", "B"), until }))
  expect saved_exchanges() == "A B"
}
