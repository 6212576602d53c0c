// The note in ledger.end. The ledger's file alone can't tell a last line that's been lost from one
// that was never finished. So its end is noted, once each entry is on the disk and before anything
// comes of it. The note is a Position, in a line like the ledger's first.
part of journal

// The note is written in place, since replacing it for each entry is slow. It's there twice, in a
// sector each, so that a write that's cut short leaves one that's whole.
const sector_bytes = 512

fn note_end(layout: Folders, end: Position) {
  note = Position {}.line_for(json.encode(end)).pad_end(sector_bytes).repeat(2)
  if not io.exists(layout.ledger_end()) { return create_note(layout, note) }
  file = io.open_to_write(layout.ledger_end(), create: false)
  file.lock()
  file.write_at(0, note)
  file.sync()
}

// It gets the ledger's permissions, since whoever may write one has to write the other.
fn create_note(layout: Folders, note: Str) {
  draft = layout.new_ledger_end()
  io.remove(draft, durable: false)
  io.create_new(draft, replacing: layout.ledger()).add(note)
  io.rename(draft, layout.ledger_end())
}

// There's none if the ledger is new, or only an earlier version has written to it.
fn noted_end(layout: Folders) -> Position? {
  file = io.open(layout.ledger_end()) catch io.Error { reason: :missing, .. } { return none }
  file.lock(shared: true)
  ends = file.read_all().chunks(sector_bytes).filter_map(sector => end_in(sector))
  ends.max_by(end => end.bytes) else fail Fault.damaged_note
}

fn end_in(sector: [u8]) -> Position? {
  var start = Position {}
  json.decode_saved<Position>(start.pass(sector.cut('\n').0)) catch _ { none }
}

type Presence = present | never_made | lost

// A note without its ledger shows that there was one. The note is looked for first, since it's made
// second.
fn ledger_presence(layout: Folders) -> Presence {
  has_note = io.exists(layout.ledger_end())
  if io.exists(layout.ledger()) { :present } else if has_note { :lost } else { :never_made }
}
