// The text that people and other programs read.
import csv
import json { Json }
import time { Date }
import unicode
import ./calendar { Day }
import ./events { Accepted, Arrival, Closing, Correction, Decision, Event, Held, Total }
import ./folders
import ./ledger { Ledger }
import ./times { Second }
import ./usage { Usage }

pub fn describe(event: Event) -> Text {
  match event {
    :enrolled(enrollment) => {
      numbers = "{enrollment.counter.first}-{enrollment.counter.last}"
      "{enrollment.exchange} enrolled from {times.format(enrollment.since)}, with numbers {numbers}"
    }
    :renumbered(renumbering) => {
      numbers = "{renumbering.counter.first}-{renumbering.counter.last}"
      from: Text = if renumbering.since is some(since) { " from {times.format(since)}" } else { "" }
      "{renumbering.exchange} has numbers {numbers}{from}"
    }
    :retired(retirement) => "{retirement.exchange} retires at {times.format(retirement.until)}"
    :redated(redating) =>
      "{redating.exchange}'s latest term starts at {times.format(redating.since)}"
    :limited(limit) => "{limit.exchange}'s longest period is {times.format_length(limit.seconds)}"
    :slack_set(setting) => "{setting.exchange}'s slack is {setting.seconds}s"
    :arrived(arrival) => "#{arrival.serial} {arrival.name}: {describe_outcome(arrival)}"
    :decided(decision) =>
      "#{decision.serial} {describe_ruling(decision)}, by {decision.by}: {decision.reason}"
    :waived(waiver) => "{waiver.exchange} waived for {waiver.day} by {waiver.by}: {waiver.reason}"
    :closed(closing) => "{closing.day.date} closed with {sum_of(closing.totals)}"
  }
}

pub fn waiting(date: Date, files: Size) -> Text {
  "{date} is waiting for {files.with_noun("file", "files")} in the inbox to settle"
}

fn describe_outcome(arrival: Arrival) -> Text {
  match arrival.outcome {
    :accepted(accepted) => describe_accepted(accepted)
    :resent(found) => "{describe_usage(found)} is a resend"
    :unlisted(reason) | :listed(Held { reason, .. }) => "held, because {reason}"
  }
}

fn describe_ruling(decision: Decision) -> Text {
  match decision.ruling {
    :dismissed => "is dismissed"
    :released(accepted) => "is released, and {describe_accepted(accepted)}"
    :corrected(correction) =>
      "corrects {describe_usage(correction.original)}, and adjusts {correction.day}"
  }
}

fn describe_accepted(accepted: Accepted) -> Text {
  fate = if accepted.is_late { "adjusts" } else { "is billed in" }
  "{describe_usage(accepted.usage)} {fate} {accepted.day}"
}

fn describe_usage(found: Usage) -> Text {
  "{found.exchange} file {found.file.number} ({found.file.period.text()})"
}

fn amount(files: Int, records: Int) -> Text {
  "{files.with_noun("file", "files")} and {records.with_noun("record", "records")}"
}

fn sum_of(totals: [Total]) -> Text {
  amount(totals.sum(total => total.files), totals.sum(total => total.records))
}

data DayTotals { day: Date, from: Text, to: Text, files: Int, records: Int, exchanges: List<Total> }
DayTotals is Json

// What billing is given when a day closes.
pub fn totals_json(closing: Closing) -> Text {
  totals = DayTotals {
    day: closing.day.date,
    from: times.format(closing.day.from),
    to: times.format(closing.day.to),
    files: closing.totals.sum(total => total.files),
    records: closing.totals.sum(total => total.records),
    exchanges: closing.totals,
  }

  "{json.encode(totals)}\n"
}

data Notice { replaces: Text, records_before: Size, records_after: Size }
Notice is Json

// What billing is given just before a correction.
pub fn notice_json(correction: Correction) -> Text {
  Correction { original, previous, records_before, records_after, .. } = correction
  notice = Notice {
    replaces: folders.usage_name(original, previous),
    records_before,
    records_after,
  }

  "{json.encode(notice)}\n"
}

// A day's totals for each exchange, and then its adjustments.
pub fn day(known: Ledger, date: Date) -> Text {
  report = if known.closings.first_where(closing => closing.day.date == date) is some(closing) {
    "{date} is closed, with {sum_of(closing.totals)}\n{totals_table(closing.totals)}"
      + later_breaks(known, closing)
  } else if date < known.open_day {
    "{date} is before the first billing day\n"
  } else {
    bounds = known.day(date)
    totals = known.totals(bounds)
    "{date} is open, with {sum_of(totals)} so far\n{totals_table(totals)}"
      + keeping_open(known, bounds)
  }

  report + adjustments(known, date)
}

// A correction counts as one file, and as the difference that it makes in records.
fn adjustments(known: Ledger, date: Date) -> Text {
  var lines = List<Text>(), records = 0
  for accepted in known.adjustments {
    if accepted.day != date { continue }
    found = accepted.usage
    lines.push("{describe_usage(found)} has {found.file.records.with_noun("record", "records")}\n")
    records += found.file.records
  }

  for decision in known.decisions {
    :corrected(correction) = decision.ruling else continue
    if correction.day != date { continue }
    Correction { original, records_before, records_after, .. } = correction
    change = "from {records_before.with_commas()} to {records_after.with_noun("record", "records")}"
    lines.push("{describe_usage(original)} is corrected by #{decision.serial}, {change}\n")
    records += records_after - records_before
  }

  if lines.is_empty() {
    ""
  } else {
    "Adjustments, of {amount(lines.size, records)}\n{lines.join("")}"
  }
}

fn keeping_open(known: Ledger, bounds: Day) -> Text {
  serials = known.listed().filter(file => file.starts_in(bounds)).map(file => "#{file.serial}")
  if serials.is_empty() { "" } else { "Kept open for a decision on {serials.join(", ")}\n" }
}

// These can only be in a ledger that an earlier version wrote.
fn later_breaks(known: Ledger, closing: Closing) -> Text {
  var lines = ""
  for name, exchange in known.exchanges {
    if exchange.is_unbroken(closing.day) or closing.was_broken(name) { continue }
    lines.add("{name}'s run has since been broken by retire or renumber\n")
  }

  lines
}

fn totals_table(totals: [Total]) -> Text {
  var rows: List<List<Text>> = [["exchange", "files", "records", "run"]]
  for total in totals {
    run = match (total.is_unbroken, total.waiver) {
      (true, _) => "unbroken"
      (false, some(waiver)) => "waived by {waiver.by}: {waiver.reason}"
      (false, none) => "incomplete"
    }

    rows.push([total.exchange, "{total.files}", "{total.records}", run])
  }

  unicode.format_table(rows, [:left, :right, :right])
}

// What to request again, with a row for each hole.
pub fn holes_csv(known: Ledger, now: Second) -> Text {
  var rows = csv.Writer.for_programs(',', line_ending: :lf)
  rows.write_row(["exchange", "kind", "from", "to", "previous", "next", "missing"])
  days = known.open_days(now)
  for name, exchange in known.exchanges {
    for hole in exchange.holes_to_request(days, now) {
      to = if hole.kind is :awaited { "" } else { times.format(hole.to) }
      rows.write_row([
        name,
        hole.kind.name,
        times.format(hole.from),
        to,
        number_cell(hole.previous),
        number_cell(hole.next),
        hole.missing_text(),
      ])
    }
  }

  rows.take_text()
}

fn number_cell(number: Int?) -> Text {
  if number is some(known) { "{known}" } else { "" }
}

// The held files that await a decision.
pub fn held_csv(known: Ledger) -> Text {
  var rows = csv.Writer.for_programs(',', line_ending: :lf)
  rows.write_row(["serial", "exchange", "number", "from", "to", "records", "reason"])
  for held in known.listed() {
    stated: List<Text> = if held.contents?.usage is some(Usage { exchange, file }) {
      (from, to) = (times.format(file.period.from), times.format(file.period.to))
      [exchange, "{file.number}", from, to, "{file.records}"]
    } else {
      ["", "", "", "", ""]
    }

    rows.write_row(["{held.serial}"] + stated + [held.reason])
  }

  rows.take_text()
}

// Where every file has gone, and how far each exchange has got.
pub fn status(known: Ledger, now: Second) -> Text {
  var rows: List<List<Text>> = [
    ["exchange", "files", "wraps", "resets", "holes", "latest", "up to"],
  ]
  var accepted = 0
  days = known.open_days(now)
  for name, exchange in known.exchanges {
    files = exchange.sequence.files
    accepted += files.size
    latest: List<Text> = if files.last() is some(file) {
      ["{file.number}", times.format(file.period.to)]
    } else {
      []
    }

    counts = [
      files.size,
      exchange.count_links(:wrap, known.open_day),
      exchange.count_links(:reset, known.open_day),
      exchange.holes_to_request(days, now).size,
    ]
    rows.push([name] + counts.map(count => "{count}") + latest)
  }

  late = known.adjustments.size
  corrected = known.decisions.count(decision => decision.ruling is :corrected(_))
  dismissed = known.decisions.count(decision => decision.ruling is :dismissed)
  fates = [
    "{(accepted - late).with_commas()} billed",
    "{(late + corrected).with_commas()} in adjustments",
    "{known.resent_count.with_commas()} resent",
    "{known.held_count.with_commas()} held",
    "{dismissed.with_commas()} dismissed",
  ]
  "The first open day is {known.open_day}\n"
    + "{known.arrival_count.with_noun("file", "files")} received: {fates.join(", ")}\n"
    + unicode.format_table(rows, [:left, :right, :right, :right, :right, :right])
}
