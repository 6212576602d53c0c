// Why following the links finds just the unbroken runs, and which new files can't break one.
part of runs

pub spec fn are_apart(files: [UsageFile]) -> Bool {
  every one in files {
    every other in files {
      one == other or not sequence.share_time(one.period, other.period)
    }
  }
}

proof fn no_run_after_files(files: [UsageFile], counters: Counters, slack: Int, span: Period) {
  require every file in files { file.period.to < span.to }

  claim not is_unbroken_run(files, counters, slack, span.from, span.to)
}

// A run that has reached one file goes on through its neighbor exactly if their link is unbroken.
proof fn link_decides_run(
  files: [UsageFile],
  counters: Counters,
  slack: SlackSeconds,
  span: Period,
  before: UsageFile,
  after: UsageFile,
) {
  require are_apart(files) and files.has(before) and files.has(after)
  require before.period.to <= after.period.from
  require every other in files {
    other.period.to <= before.period.to or after.period.from <= other.period.from
  }

  require before.period.to < span.to and span.from < after.period.from
  require is_unbroken_run(files, counters, slack, span.from, before.period.to)

  claim if counters.at(after.period.from).link(before, after, slack).is_unbroken {
    is_unbroken_run(files, counters, slack, span.from, min(after.period.to, span.to))
  } else {
    not is_unbroken_run(files, counters, slack, span.from, span.to)
  }
}

// An unbroken run only has room for another file in time that it forgives.
pub proof fn more_files_break_no_run(
  before: [UsageFile],
  after: [UsageFile],
  counters: Counters,
  later_counters: Counters,
  slack: Int,
  from: Int,
  to: Int,
) {
  require are_apart(after)
  require every file in before {
    after.has(file) and later_counters.at(file.period.from) == counters.at(file.period.from)
  }

  require every file in after {
    before.has(file) or file.period.length() > slack or file.period.to >= to + slack
  }

  require is_unbroken_run(before, counters, slack, from, to)

  claim is_unbroken_run(after, later_counters, slack, from, to)

  prove every file in after {
    if from < to and from < file.period.to and file.period.from < to { before.has(file) }
  }
}
