// Says where a run is broken, and what to ask the exchange for.
import ./runs { Counter, Counters }
import ./slack { SlackSeconds }
import ./times { Period, Second }
import ./usage { FileNumber, UsageFile }

pub type Kind =
  | start    // The first file doesn't reach back far enough.
  | gap      // Numbers and time are both missing.
  | silence  // Time is missing but no number is: the exchange was idle, or a whole lap is lost.
  | restart  // The counter started again in the missing time, so there's no telling what came last.
  | skip     // The number is wrong, though no time is missing.
  | awaited  // Nothing later has come yet.

pub data Numbers { first: FileNumber, last: FileNumber }

pub data Hole {
  kind: Kind,
  from: Second,
  to: Second,  // A skip's is the same as its `from`.
  previous: FileNumber? = none,
  next: FileNumber? = none,
  missing: List<Numbers> = [],  // Only those that are known. There may be more.
}

pub fn Hole.breaks(self, span: Period) -> Bool { @from < span.to and span.from < @to }

// Whether two spans found the same hole. One at either end of the sequence reaches as far as its
// span does, so its times may differ.
pub fn Hole.is_same_as(self, other: Hole) -> Bool {
  @kind == other.kind and (@kind is :start | :awaited or @from == other.from)
}

// As in "98-99 1".
pub fn Hole.missing_text(self) -> Text {
  @missing
    .map(run => if run.first == run.last { "{run.first}" } else { "{run.first}-{run.last}" })
    .join(" ")
}

// Returns the holes that break the span, in order. The files have to be in order too.
pub fn find(
  files: [UsageFile],
  counters: Counters,
  slack: SlackSeconds,
  span: Period,
) -> List<Hole> {
  (some(first), some(last)) = (files.first(), files.last())
    else return [Hole { kind: :awaited, from: span.from, to: span.to }]

  var found = List<Hole>()
  if span.from < first.period.from {
    found.push(Hole { kind: :start, from: span.from, to: first.period.from, next: first.number })
  }

  start = files.partition_point(file => file.period.to <= span.from)
  for at in max(start, 1)..files.size {
    if files[at - 1].period.to >= span.to { break }
    counter = counters.at(files[at].period.from)
    if between(counter, files[at - 1], files[at], slack) is some(hole) and hole.breaks(span) {
      found.push(hole)
    }
  }

  if last.period.to < span.to {
    found.push(Hole { kind: :awaited, from: last.period.to, to: span.to, previous: last.number })
  }

  found
}

fn between(counter: Counter, before: UsageFile, after: UsageFile, slack: SlackSeconds) -> Hole? {
  link = counter.link(before, after, slack)
  if link.is_unbroken { return none }

  (previous, next) = (before.number, after.number)

  // If the range has changed in between, the counter may not be able to go on from that number.
  can_go_on = counter.first - 1 <= previous <= counter.last
  has_restarted =
    not can_go_on or (next <= previous and not could_have_wrapped(counter, before, after))
  missing = if has_restarted {
    numbers(counter.first, next - 1)
  } else if next > previous {
    numbers(previous + 1, next - 1)
  } else {
    numbers(previous + 1, counter.last) + numbers(counter.first, next - 1)
  }

  kind: Kind = if link is :skip {
    :skip
  } else if has_restarted {
    :restart
  } else if missing.is_empty() {
    :silence
  } else {
    :gap
  }

  Hole { kind, from: before.period.to, to: after.period.from, previous, next, missing }
}

// A lower number is taken for a wrap if the files up to the counter's end, and on from its start,
// would fit in the missing time at twice the neighbors' pace. This guess only words the request.
// The hole is a hole either way.
fn could_have_wrapped(counter: Counter, before: UsageFile, after: UsageFile) -> Bool {
  files_missing = (counter.last - before.number) + (after.number - counter.first)
  seconds_missing = after.period.from - before.period.to
  seconds_per_file = max(before.period.length(), after.period.length())
  before.number == counter.last or files_missing <= (2 * seconds_missing).ceil_div(seconds_per_file)
}

fn numbers(first: Int, last: Int) -> List<Numbers> {
  if first <= last { [Numbers { first, last }] } else { [] }
}
