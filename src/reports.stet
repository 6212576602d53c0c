// The text that people read.
import ./events { Arrival, Event }
import ./times
import ./usage { Usage }

pub fn describe(event: Event) -> Text {
  match event {
    :enrolled(enrollment) => {
      numbers = "{enrollment.counter.first}-{enrollment.counter.last}"
      "{enrollment.exchange} enrolled from {times.format(enrollment.since)}, with numbers {numbers}"
    }
    :arrived(arrival) => "#{arrival.serial} {arrival.name}: {describe_outcome(arrival)}"
    :waived(waiver) => "{waiver.exchange} waived for {waiver.day} by {waiver.by}: {waiver.reason}"
    :closed(closing) => {
      files = closing.totals.sum(total => total.files)
      records = closing.totals.sum(total => total.records)
      "{closing.day.date} closed with {amount(files, records)}"
    }
  }
}

fn describe_outcome(arrival: Arrival) -> Text {
  match arrival.outcome {
    :accepted(accepted) => {
      fate = if accepted.is_late { "adjusts" } else { "is billed in" }
      "{describe_usage(accepted.usage)} {fate} {accepted.day}"
    }
    :resent(found) => "{describe_usage(found)} is a resend"
    :held(reason) => "held, because {reason}"
  }
}

fn describe_usage(found: Usage) -> Text {
  "{found.exchange} file {found.file.number} ({found.file.period.text()})"
}

fn amount(files: Int, records: Int) -> Text {
  "{files.with_noun("file", "files")} and {records.with_noun("record", "records")}"
}
