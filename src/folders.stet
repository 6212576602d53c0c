// Where everything is kept, below the folder that the operator names.
import io
import time { Date }
import ./events { Accepted, Arrival, Decision }
import ./times
import ./usage { Usage }

pub data Folders { top: Path }

pub fn Folders.ledger(self) -> Path { "{@top}/ledger" }
pub fn Folders.ledger_end(self) -> Path { "{@top}/ledger.end" }
pub fn Folders.new_ledger_end(self) -> Path { "{@top}/ledger.end.new" }
pub fn Folders.sync_mark(self) -> Path { "{@top}/ledger.syncing" }
pub fn Folders.holes(self) -> Path { "{@top}/holes.csv" }
pub fn Folders.inbox(self) -> Path { "{@top}/inbox" }
pub fn Folders.work(self) -> Path { "{@top}/work" }
pub fn Folders.held(self) -> Path { "{@top}/held" }
pub fn Folders.closed(self) -> Path { "{@top}/closed" }
fn Folders.out(self, day: Date) -> Path { "{@top}/out/{day}" }
fn Folders.adjustments(self, day: Date) -> Path { "{@top}/adjustments/{day}" }

// Where a day's totals wait until the ledger has closed it.
pub fn Folders.draft(self, day: Date) -> Path { "{@work()}/totals-{day}.json" }

// Where a file is copied before the copy replaces it.
pub fn Folders.spare(self) -> Path { "{@work()}/spare" }

// It's there from just before a decision is recorded until that's been carried out.
pub fn Folders.decision_mark(self, serial: Int) -> Path { "{@work()}/decided-{serial}" }

// The checked copy of a held file, which is what a decision hands on.
pub fn Folders.decided_copy(self, serial: Int) -> Path { "{@work()}/decided-{serial}.usage" }

// Returns the serial that a name in work/ belongs to, if it's a decision's.
pub fn decided_serial(work_name: Str) -> Int? {
  (try work_name.strip_prefix("decided-")).trim_suffix(".usage").parse_digits(10)
}

// Where a file is read, before it goes to its folder.
pub fn Folders.work_file(self, serial: Int, name: Str) -> Path {
  "{@work()}/{numbered(serial, name)}"
}

pub fn Folders.create(self) {
  for folder in [@inbox(), @work(), @closed()] { io.make_folders(folder) }
}

// Where a file is going, and the name that it has in that folder until it's handed on.
pub data Destination { folder: Path, name: Text, hidden_name: Text }

pub fn Destination.path(self) -> Path { "{@folder}/{@name}" }
pub fn Destination.hidden(self) -> Path { "{@folder}/{@hidden_name}" }

// Billing may put a dot before a name itself, so a dot alone doesn't show that a file is still
// ours.
fn for_billing(folder: Path, name: Str) -> Destination {
  Destination { folder, name, hidden_name: ".{name}.intake-pending" }
}

fn set_aside(folder: Path, serial: Int, delivered_name: Str) -> Destination {
  name = numbered(serial, delivered_name)
  Destination { folder, name, hidden_name: ".{name}" }
}

pub fn Folders.destination(self, arrival: Arrival) -> Destination {
  match arrival.outcome {
    :accepted(accepted) => @accepted_destination(accepted)
    :resent(_) => set_aside("{@top}/resent", arrival.serial, arrival.name)
    :unlisted(_) | :listed(_) => @held_destination(arrival.serial, arrival.name)
  }
}

pub fn Folders.held_destination(self, serial: Int, name: Str) -> Destination {
  set_aside(@held(), serial, name)
}

// Where a decision sends a held file.
pub fn Folders.decided_destination(self, decision: Decision) -> Destination {
  match decision.ruling {
    :dismissed => set_aside("{@top}/dismissed", decision.serial, decision.name)
    :released(accepted) => @accepted_destination(accepted)
    :corrected(correction) =>
      for_billing(@adjustments(correction.day), usage_name(correction.original, decision.serial))
  }
}

fn Folders.accepted_destination(self, accepted: Accepted) -> Destination {
  folder = if accepted.is_late { @adjustments(accepted.day) } else { @out(accepted.day) }
  for_billing(folder, usage_name(accepted.usage))
}

pub fn Folders.totals_destination(self, day: Date) -> Destination {
  for_billing(@closed(), "{day}.json")
}

pub fn notice_destination(correction: Destination) -> Destination {
  for_billing(correction.folder, "{correction.name.trim_suffix(".usage")}.json")
}

// An accepted file is named by what's in it, since the name that it came with means nothing. A
// correction has the original's name, with its own serial added.
pub fn usage_name(original: Usage, correction: Int? = none) -> Text {
  start = times.format(original.file.period.from).replace("-", "").replace(":", "")
  version: Text = if correction is some(serial) { "_c{serial}" } else { "" }
  "{original.exchange}_{start}_{original.file.number}{version}.usage"
}

pub fn numbered(serial: Int, name: Str) -> Text { "{serial.zero_pad(8)}-{name}" }

// Undoes `numbered`.
pub fn split_serial(numbered_name: Str) -> (Int, Str)? {
  (digits, name) = numbered_name.cut('-')
  (try digits.parse_digits(10), try name)
}

// Returns a delivered name in a form that's safe to print, and leaves room for a serial.
pub fn plain_name(name: Str) -> Text {
  var plain = ""
  for byte in name.bytes.first_items(200) {
    plain.push(if byte.is_letter() or byte.is_digit() or byte is '.' | '-' { byte } else { '_' })
  }

  plain
}

expect split_serial(numbered(7, "a-1")) == (7, "a-1")
expect plain_name("a b\n\u{1b}é-1.dat") == "a_b____-1.dat"
expect plain_name("x".repeat(255)).size == 200
