// The ledger's file, which only grows. Its first line is the Opening, and each of the others is an
// Entry. A line is a checksum and then JSON. Each checksum carries on from the one before it, so a
// line that's removed or moved is noticed too.
part journal/end_note

import crc
import io
import json { Json }
import ./events { Entry, Event, Opening }
import ./folders { Folders }
import ./ledger { Ledger }
import ./times { Second }

pub type Fault = no_ledger | damaged(line: Size) | shortened | damaged_note

pub fn Fault.text(self) -> Text {
  match self {
    :no_ledger => "that folder has no ledger, so run init first"
    :damaged(line) => "line {line} of the ledger is damaged, or is from a newer version"
    :shortened => "the ledger has lost some of what it had recorded, so put the whole of it back"
    :damaged_note => "ledger.end is damaged, so there's no telling whether the ledger is whole"
  }
}

// How far the file has been read: to the end of its last whole line.
data Position { bytes: Size = 0, lines: Size = 0, checksum: u32 = 0 }
Position is Json { is_saved = true }

// Returns the line that goes here.
fn Position.line_for(self, text: Str) -> Text { "{crc.crc32(@checksum, text).hex(8)} {text}\n" }

// Moves past a line, which has no line end, and returns its JSON.
fn Position.pass(edit self, line: [u8]) -> [u8] {
  (stated, some(text)) = line.cut(' ') else fail Fault.damaged(@lines + 1)
  checksum = crc.crc32(@checksum, text)
  if stated != checksum.hex(8).bytes { fail Fault.damaged(@lines + 1) }
  self = Position { bytes: @bytes + line.size + 1, lines: @lines + 1, checksum }
  text
}

// After any failure the ledger may be ahead of the file, so drop the Journal.
pub type Journal {
  layout: Folders,
  pub readonly ledger: Ledger,
  position: Position,
  bookmark: io.Bookmark? = none,
}

// Fails with :exists if there's a ledger already. Nor does it replace one that's been lost.
pub fn create(layout: Folders, opening: Opening) {
  if ledger_presence(layout) is :lost { fail Fault.shortened }
  io.save_new(layout.ledger(), Position {}.line_for(json.encode(opening)))
}

fn check_present(layout: Folders) {
  match ledger_presence(layout) {
    :present => {}
    :never_made => fail Fault.no_ledger
    :lost => fail Fault.shortened
  }
}

// This may write, as `read_and_recover` does.
pub fn Journal.open(layout: Folders) -> Journal {
  Journal.read_and_recover(layout, _ => {})
}

// Reads the ledger, and shows each entry to `visit` on the way. If a run stopped between writing an
// entry and noting it, this finishes that, so even a report may write. It adds no entry.
pub fn Journal.read_and_recover<E>(layout: Folders, visit: fn(Entry) fails E) -> Journal {
  check_present(layout)
  end = noted_end(layout)  // This comes first, since other runs may be adding entries.
  file = io.open(layout.ledger())

  // The lock is only held to find the end, so that a slow reader can't hold up the watcher.
  file.lock(shared: true)
  size = file.size()
  is_unsynced = io.exists(layout.sync_mark())
  file.unlock()

  var journal = Journal.at_opening(layout, file)
  if end is some(noted) {
    journal.replay_to_known_end(noted, file, size, visit)
    if size > noted.bytes or is_unsynced {
      for entry in journal.note_the_rest() { visit(entry) }
    }
  } else {
    journal.replay_whole_lines(file, size, visit)
  }

  journal
}

// Syncs and notes the entries that are past the noted end, and returns them, since they can then be
// shown. A reader that isn't allowed to write goes without them.
fn Journal.note_the_rest(edit self) -> List<Entry> {
  var log = wait_for_turn(@layout, none) catch io.Error { reason: :denied | :read_only, .. } {
    return []
  }

  var entries = List<Entry>()
  @replay_new_entries(log, entry => entries.push(entry))
  @sync(edit log)
  entries
}

fn Journal.at_opening(layout: Folders, file: io.File) -> Journal {
  line = file.reader().read_until('\n') else fail Fault.damaged(1)
  var position = Position {}
  text = position.pass(line)
  opening = json.decode_saved<Opening>(text) catch _ { fail Fault.damaged(1) }
  Journal { layout, ledger: Ledger.new(opening), position }
}

// Replays what other runs have added. One's entry may have come and been lost, so the note counts
// even if the file is the same.
fn Journal.replay_new_entries<E>(edit self, log: io.Appender, visit: fn(Entry) fails E) {
  if noted_end(@layout) is some(end) and end.bytes > @position.bytes {
    @replay_to_known_end(end, log.file, log.size, visit)
  }

  @replay_whole_lines(log.file, log.size, visit)
}

// Fails unless a file that's been replaced or edited still has all that we've read. Going on from
// an older copy could bill files twice.
fn Journal.check_replacement(self, file: io.File, size: Size) {
  var fresh = Journal.at_opening(@layout, file)
  fresh.replay_to_known_end(@position, file, size, _ => {})
}

// Replays up to `end`, and fails unless the file still has all that it had up to there.
fn Journal.replay_to_known_end<E>(
  edit self,
  end: Position,
  file: io.File,
  size: Size,
  visit: fn(Entry) fails E,
) {
  @replay_whole_lines(file, min(size, end.bytes), visit)
  if @position != end { fail Fault.shortened }
}

// Replays up to `size`, but stops before a torn end. That's a last line that was never finished, or
// one in which a power cut has left zeros. Any other bad line may have been acted on, so it's never
// skipped.
fn Journal.replay_whole_lines<E>(edit self, file: io.File, size: Size, visit: fn(Entry) fails E) {
  if size < @position.bytes { fail Fault.shortened }
  var line = List<u8>()
  file.read_with(at: @position.bytes, max_bytes: size - @position.bytes, piece => {
    var rest = piece
    while rest.find('\n') is some(end) {
      line.extend(rest[..end])
      rest = rest[end + 1..]
      if line.has(0) and @position.bytes + line.size + 1 == size { return }
      visit(@replay_line(line))
      line.clear()
    }

    line.extend(rest)
  })
}

fn Journal.replay_line(edit self, line: [u8]) -> Entry {
  text = @position.pass(line)
  entry = json.decode_saved<Entry>(text) catch _ { fail Fault.damaged(@position.lines) }
  @ledger.apply(entry.event) catch _ { fail Fault.damaged(@position.lines) }
  entry
}

// Catches up with other runs, and then records the event that `decide` returns, if any. No other
// run can record anything in between. The whole ledger is on the disk when this returns, and so is
// the note of its end.
pub fn Journal.record<E>(edit self, decide: fn(Ledger, Second) -> Event? fails E) -> Event? {
  claim before io.Appender.add(_, _) { Ledger.admit returned _ }

  var log = @begin_turn()
  at = times.now()
  decided = decide(@ledger, at)
  if decided is some(event) {
    @ledger.admit(event)
    line = @position.line_for(json.encode(Entry { at, event }))
    log.add(line)
    _ = @position.pass(line.trim_suffix("\n"))
    @sync(edit log)
  }

  @bookmark = log.into_bookmark()
  decided
}

// Catches up with other runs, and records nothing. It fails if the ledger has been damaged.
pub fn Journal.catch_up(edit self) {
  @during_turn(_ => {})
}

// Catches up, and keeps every other run from recording anything until `work` has returned.
pub fn Journal.during_turn<T: Owned, E>(edit self, work: fn(Ledger) -> T fails E) -> T {
  claim io.Appender.add never called

  log = @begin_turn()
  answer = work(@ledger)
  @bookmark = log.into_bookmark()
  answer
}

// Waits for our turn, replays what's new, and cuts off any torn end.
fn Journal.begin_turn(edit self) -> io.Appender {
  bookmark = @bookmark.take()
  had_bookmark = bookmark is not none
  var log = wait_for_turn(@layout, bookmark)
  if log.change is :other and had_bookmark { @check_replacement(log.file, log.size) }
  @replay_new_entries(log, _ => {})
  if log.change is not :same {
    if log.size > @position.bytes { log.cut_to(@position.bytes) }

    // The run that wrote the last entry may have been killed before it synced.
    @sync(edit log)
  }

  log
}

// After a failed sync, bytes may read back although no later sync will ever save them. The Appender
// cuts them off, but that can fail too, or be killed. So a mark stands for as long as a sync
// hasn't succeeded, and a run that finds it makes a new copy of the ledger before it goes on.
// The mark needn't survive a power cut, because those bytes don't either.
fn Journal.sync(self, edit log: io.Appender) {
  io.save(@layout.sync_mark(), "", durable: false)
  log.sync()
  note_end(@layout, @position)
  io.remove(@layout.sync_mark(), durable: false)
}

// Returns the locked file, which is a new copy if a sync has left its mark.
fn wait_for_turn(layout: Folders, take bookmark: io.Bookmark?) -> io.Appender {
  check_present(layout)
  var log = io.open_appender(layout.ledger(), bookmark)
  while io.exists(layout.sync_mark()) {
    io.save_with(layout.ledger(), add => log.file.read_with(piece => add(piece)))
    io.remove(layout.sync_mark(), durable: false)
    _ = log.into_bookmark()  // This ends the turn at the old copy.
    log = io.open_appender(layout.ledger())
  }

  log
}
