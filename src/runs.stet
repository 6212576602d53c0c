// How each file connects to the one before it, and whether a run of them is unbroken.
part proofs/runs

import ./sequence { Sequence }
import ./slack { SlackSeconds }
import ./times { Period, Second }
import ./usage { FileNumber, UsageFile }

// An exchange numbers its files from `first` to `last`, and then starts again.
pub data Counter { first: FileNumber, last: FileNumber }
  where first < last, "the first number has to be below the last"

pub fn Counter.has(self, number: FileNumber) -> Bool { @first <= number <= @last }

// The counters that an exchange has had. A change overrides all that were made before it, from its
// own time on.
pub type Counters { original: Counter, changes: List<Change> = [] }
data Change { since: Second, counter: Counter }

pub fn Counters.new(original: Counter) -> Counters {
  claim every second: Second { result.at(second) == original }

  Counters { original }
}

// Returns the counter of a file that starts at that second.
pub fn Counters.at(self, second: Second) -> Counter {
  @changes.last_where(change => change.since <= second)?.counter else @original
}

// With no time, the change is for all time.
pub fn Counters.changed_to(self, counter: Counter, since: Second?) -> Counters {
  claim every second: Second {
    result.at(second) == if since is some(start) and second < start { @at(second) } else { counter }
  }

  start = since else return Counters.new(counter)
  Counters { ..self, changes: copy @changes + [Change { since: start, counter }] }
}

pub fn Counters.allows(self, file: UsageFile) -> Bool { @at(file.period.from).has(file.number) }

pub table Link | is_unbroken: Bool {
  next         | true
  wrap         | true
  reset        | true   // The counter started again, and no time is missing.
  skip         | false  // No time is missing, but the number is wrong.
  gap          | false  // Some time is missing, and isn't forgiven.
}

// Says how a file connects to the one that's before it in the sequence. The counter is the later
// file's.
pub fn Counter.link(self, before: UsageFile, after: UsageFile, slack: SlackSeconds) -> Link {
  seconds_missing = after.period.from - before.period.to
  if seconds_missing > slack { return :gap }
  if after.number == before.number + 1 { return :next }
  if before.number == @last and after.number == @first { return :wrap }

  // However short the time is, these numbers can't show that no file was lost in it.
  if seconds_missing > 0 { return :gap }
  if after.number == @first { :reset } else { :skip }
}

// Every second of the span is in some file, or is forgiven. Wherever one file gives way to another
// inside it, the number goes up by one, or is the first of the later file's counter.
pub spec fn is_unbroken_run(
  files: [UsageFile],
  counters: Counters,
  slack: Int,
  from: Int,
  to: Int,
) -> Bool {
  (every second in from..to {
    is_covered(files, second) or is_forgiven(files, counters, slack, second)
  })
    and every before in files {
      every after in files {
        if before.period.to == after.period.from and from < after.period.from < to {
          after.number == before.number + 1 or after.number == counters.at(after.period.from).first
        }
      }
    }
}

pub spec fn is_covered(files: [UsageFile], second: Int) -> Bool {
  any file in files { file.period.from <= second < file.period.to }
}

// The second is between two neighbors, which are within the slack of each other.
pub spec fn is_forgiven(files: [UsageFile], counters: Counters, slack: Int, second: Int) -> Bool {
  any before in files {
    any after in files {
      before.period.to <= second < after.period.from
        and after.period.from - before.period.to <= slack
        and is_next_number(counters.at(after.period.from), before.number, after.number)
        and every other in files {
          other.period.to <= before.period.to or after.period.from <= other.period.from
        }
    }
  }
}

pub spec fn is_next_number(counter: Counter, before: Int, after: Int) -> Bool {
  after == before + 1 or (before == counter.last and after == counter.first)
}

// The run is made of the files that `belongs` picks.
pub fn is_unbroken(
  sequence: Sequence,
  counters: Counters,
  slack: SlackSeconds,
  span: Period,
  belongs: fn(UsageFile) -> Bool,
) -> Bool {
  claim result
    == is_unbroken_run(sequence.files.filter(belongs), counters, slack, span.from, span.to)

  files = sequence.files
  start = files.partition_point(file => file.period.from <= span.from)
  var latest = files[..start].last_where(belongs) else return false

  for at in start..files.size {
    invariant every earlier in 0..at {
      if belongs(files[earlier]) { files[earlier].period.to <= latest.period.to }
    }

    invariant every later in at..files.size { latest.period.to <= files[later].period.from }
    invariant is_unbroken_run(
      files.filter(belongs),
      counters,
      slack,
      span.from,
      min(latest.period.to, span.to),
    )

    if span.to <= latest.period.to { break }
    next = files[at]
    if not belongs(next) { continue }
    proof link_decides_run(files.filter(belongs), counters, slack, span, latest, next)
    if not counters.at(next.period.from).link(latest, next, slack).is_unbroken { return false }
    latest = next
  }

  proof if latest.period.to < span.to {
    no_run_after_files(files.filter(belongs), counters, slack, span)
  }

  span.to <= latest.period.to
}
