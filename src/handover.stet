// Moves each file from the inbox to where it belongs, exactly once. There are four steps, and each
// is on the disk before the next begins:
//
// 1. The file is renamed into work/, under the next serial, and is synced and read there.
// 2. The ledger records what's to become of that serial.
// 3. The file is renamed into its folder, under a hidden name.
// 4. It's renamed to its real name, which is what hands it on.
//
// The last two can't be one step. A power cut can undo half of a move between folders, and bring a
// file back to work/ after billing has taken it.
//
// After a crash, the file's place and the ledger together show which step is next. Nothing depends
// on what billing has left in out/, so it may take files as soon as they appear. A closed day's
// totals are handed on in the same way, and so is a held file once it's had a decision.
import io
import ./events { Arrival, Closing, Decision }
import ./folders { Destination, Folders }
import ./journal { Journal }
import ./readings { Reading, examine, examine_again }
import ./reports
import ./times

pub type Fault = already_running | stray(name: Text)

pub fn Fault.text(self) -> Text {
  match self {
    :already_running => "another watcher is running in that folder"
    :stray(name) => "work/{name} doesn't match the ledger, which may be an old copy"
  }
}

pub type Handover { layout: Folders, log: Journal, lock: io.Lock }

// Takes charge of the folder, and finishes what the last run left.
pub fn Handover.start(layout: Folders) -> Handover {
  log = Journal.open(layout)
  layout.create()

  // The system releases the lock however this process ends, so it's never left stale.
  lock = io.lock("{layout.work()}/", 0s) catch io.Error { reason: :busy, .. } {
    fail Fault.already_running
  }

  var handover = Handover { layout, log, lock }
  handover.recover()
  handover
}

fn Handover.recover(edit self) {
  decisions = @unfinished_decisions()

  // A run that was killed may have made its last rename without syncing it. The folder that a file
  // went to is synced before the one that it left.
  for decision in decisions { sync_if_there(@layout.decided_destination(decision).folder) }
  if not decisions.is_empty() { sync_if_there(@layout.held()) }
  if @log.ledger.last_arrival is some(arrival) {
    sync_if_there(@layout.destination(arrival).folder)
  }

  for folder in [@layout.closed(), @layout.work(), @layout.inbox()] { io.sync(folder) }

  // Only the latest arrival and closing can be unfinished, since any failure ends the run. Totals
  // that were written but never recorded are left to be written over.
  if @log.ledger.last_arrival is some(arrival) { @deliver(arrival) }
  for decision in decisions { @carry_out(decision) }
  if @log.ledger.closings.last() is some(closing) { @publish(closing) }

  for work_name in io.list_names(@layout.work()) {
    (serial, name) = folders.split_serial(work_name) else continue
    if serial != @log.ledger.arrival_count + 1 { fail Fault.stray(work_name) }
    @finish_taking(serial, name)
    @account_for(serial, name, examine_again(@layout.work_file(serial, name), @layout.spare()))
  }
}

fn sync_if_there(folder: Path) {
  io.sync(folder) catch io.Error { reason: :missing, .. } {}
}

// A power cut in step 1 can leave the file in the inbox too, where it would pass for a second one.
fn Handover.finish_taking(self, serial: Int, name: Str) {
  taken = io.stat_no_follow(@layout.work_file(serial, name)) else return
  for entry in io.list(@layout.inbox()) {
    if entry.stat.is_same_file(taken) and folders.plain_name(entry.name) == name {
      io.remove("{@layout.inbox()}/{entry.name}")
    }
  }
}

// Takes a settled file from the inbox, and returns false if someone has just removed or renamed it.
pub fn Handover.receive(edit self, delivered_name: Str, settled: io.Stat) -> Bool {
  @log.catch_up()  // If the ledger has been damaged, the file stays where it is.
  serial = @log.ledger.arrival_count + 1
  name = folders.plain_name(delivered_name)
  source: Path = "{@layout.inbox()}/{delivered_name}"

  // The contents aren't synced yet. If that failed in the inbox, the next run couldn't tell.
  io.rename_new(source, @layout.work_file(serial, name), durable: false) catch e {
    if e.reason is :missing and io.exists(@layout.work()) { return false }
    fail e
  }

  for folder in [@layout.work(), @layout.inbox()] { io.sync(folder) }
  @account_for(serial, name, examine(@layout.work_file(serial, name), settled))
  true
}

fn Handover.account_for(edit self, serial: Int, name: Str, reading: Reading) {
  recorded = @log.record((known, now) => :arrived(Arrival {
    serial,
    name,
    outcome: reading.outcome(known, now),
  }))

  some(:arrived(arrival)) = recorded else panic("an arrival was recorded")
  @deliver(arrival)
}

fn Handover.deliver(self, arrival: Arrival) {
  if hand_on(@layout.work_file(arrival.serial, arrival.name), @layout.destination(arrival)) {
    Console.print(reports.describe(:arrived(arrival)))
  }
}

// Moves the file of every decision that's been recorded so far.
pub fn Handover.carry_out_decisions(edit self) {
  for decision in @unfinished_decisions() { @carry_out(decision) }
}

// Catches up with the ledger, and returns the decisions that still have a mark, in order. A command
// only prepares one in its own turn at the ledger. So in ours, what has no entry was left by a
// command that never finished, and is cleared away.
fn Handover.unfinished_decisions(edit self) -> List<Decision> {
  layout = @layout
  @log.during_turn(known => {
    marked = Set.of(io.list_names(layout.work()).filter_map(name => folders.decided_serial(name)))
    for serial in marked {
      if not known.undecided.has(serial) { continue }
      io.remove(layout.decided_copy(serial), durable: false)
      io.remove(layout.decision_mark(serial), durable: false)
    }

    known.decisions.filter(decision => marked.has(decision.serial))
  })
}

// Takes whichever steps are left. Without the mark, a file that someone has put back in held/ would
// be moved a second time.
fn Handover.carry_out(self, decision: Decision) {
  target = @layout.decided_destination(decision)
  original = @layout.held_destination(decision.serial, decision.name).path()
  duplicate = @layout.decided_copy(decision.serial)
  if decision.ruling is not :dismissed { io.remove(original) }
  _ = match decision.ruling {
    :dismissed => hand_on(original, target)
    :released(_) => hand_on(duplicate, target)
    :corrected(correction) => hand_on(duplicate, target, reports.notice_json(correction))
  }

  io.remove(@layout.decision_mark(decision.serial))
}

// Closes the earliest open day if it's ready and `may_close` agrees, and returns whether it did.
pub fn Handover.close_day<E>(edit self, may_close: fn(Closing) -> Bool fails E) -> Bool {
  layout = @layout
  recorded = @log.record((known, now) => {
    closing = try known.closing(now)
    if not may_close(closing) { return none }
    io.save(layout.draft(closing.day.date), reports.totals_json(closing))
    :closed(closing)
  })

  some(:closed(closing)) = recorded else return false

  // One of the day's files may have been released just now, and the totals have to come last.
  @carry_out_decisions()
  @publish(closing)
  true
}

fn Handover.publish(self, closing: Closing) {
  date = closing.day.date
  if hand_on(@layout.draft(date), @layout.totals_destination(date)) {
    Console.print(reports.describe(:closed(closing)))
  }
}

// Brings holes.csv up to date. It's left alone if nothing has changed, so that others can watch it.
pub fn Handover.list_holes(self) {
  wanted = reports.holes_csv(@log.ledger, times.now())
  listed = io.read(@layout.holes()) catch io.Error { reason: :missing, .. } { [] }
  if listed != wanted.bytes { io.save(@layout.holes(), wanted) }
}

// Takes whichever of steps 3 and 4 are left, and returns false if neither was. A correction's
// notice is only written before step 3 and only shown after it, so it appears just once.
fn hand_on(source: Path, target: Destination, notice: Str? = none) -> Bool {
  if io.exists(source) {
    io.make_folders(target.folder)
    if notice is some(text) { io.save(folders.notice_destination(target).hidden(), text) }
    move_once(source, target.hidden())
  }

  if notice is not none { _ = unhide(folders.notice_destination(target)) }
  unhide(target)
}

// Takes step 4, and returns false if it's been taken already.
fn unhide(target: Destination) -> Bool {
  if not io.exists(target.hidden()) { return false }
  move_once(target.hidden(), target.path())
  true
}

// Never replaces a file. If a power cut has left this one under both names, the old name goes.
fn move_once(source: Path, target: Path) {
  io.rename_new(source, target) catch e {
    if e.reason is not :exists or not io.is_same_file(source, target) { fail e }
    io.remove(source)
  }
}
