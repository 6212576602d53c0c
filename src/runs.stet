// How each file connects to the one before it, and whether a run of them is unbroken.
import ./sequence { Sequence }
import ./times { Period }
import ./usage { FileNumber, UsageFile }

// An exchange numbers its files from `first` to `last`, and then starts again.
pub data Counter { first: FileNumber, last: FileNumber }
  where first < last, "the first number has to be below the last"

pub fn Counter.has(self, number: FileNumber) -> Bool { @first <= number <= @last }

pub table Link | is_unbroken: Bool {
  next         | true
  wrap         | true
  reset        | true   // The counter started again, and no time is missing.
  skip         | false  // No time is missing, but the number is wrong.
  gap          | false  // Some time is missing, whatever the numbers say.
}

// Says how a file connects to the one that's before it in the sequence.
pub fn Counter.link(self, before: UsageFile, after: UsageFile) -> Link {
  if before.period.to != after.period.from { return :gap }
  if after.number == before.number + 1 { return :next }
  if after.number != @first { return :skip }
  if before.number == @last { :wrap } else { :reset }
}

// Every second of the span is in some file. Wherever one file gives way to another inside it, the
// number goes up by one or starts again.
pub spec fn is_unbroken_run(files: [UsageFile], counter: Counter, from: Int, to: Int) -> Bool {
  (every second in from..to { is_covered(files, second) }) and every before in files {
    every after in files {
      if before.period.to == after.period.from and from < after.period.from < to {
        after.number == before.number + 1 or after.number == counter.first
      }
    }
  }
}

pub spec fn is_covered(files: [UsageFile], second: Int) -> Bool {
  any file in files { file.period.from <= second < file.period.to }
}

pub fn is_unbroken(sequence: Sequence, counter: Counter, span: Period) -> Bool {
  claim result == is_unbroken_run(sequence.files, counter, span.from, span.to)

  files = sequence.files
  start = sequence.position(span.from)
  if start == files.size or files[start].period.from > span.from { return false }

  var at = start
  while files[at].period.to < span.to {
    if at + 1 == files.size or not counter.link(files[at], files[at + 1]).is_unbroken {
      return false
    }

    at += 1
  }

  true
}

pub spec fn keeps_runs(before: Sequence, after: Sequence) -> Bool {
  every counter: Counter {
    every from: Int {
      every to: Int {
        if is_unbroken_run(before.files, counter, from, to) {
          is_unbroken_run(after.files, counter, from, to)
        }
      }
    }
  }
}

// An unbroken run has no room in it for another file.
pub proof fn more_files_break_no_run(before: Sequence, after: Sequence) {
  require every file in before.files { after.files.has(file) }

  claim keeps_runs(before, after)

  prove every file in after.files {
    if is_covered(before.files, file.period.from) or is_covered(before.files, file.period.to - 1) {
      before.files.has(file)
    }
  }
}
