// What one exchange owes for a billing day, and what it has delivered.
import time { Date }
import ./calendar { Day }
import ./events { Accepted, Waiver }
import ./holes { Hole }
import ./runs { Counters, Link, is_unbroken_run }
import ./sequence { Sequence }
import ./times { Length, Period, Second }
import ./usage { UsageFile }

pub data Exchange {
  counters: Counters,
  since: Second,
  until: Second? = none,
  limit: Length = 26 * 3600,  // The longest period that a new file may state.
  sequence: Sequence,
  waivers: Map<Date, Waiver> = Map(),
  // What was decided of each of its files, which says the folder that it was handed on to.
  accepted: ProofOnly<List<Accepted>> = proof_only([]),
}

// Returns the time that the exchange's run has to cover, or none if it wasn't in service that day.
// It includes the next day's first second, since the run has to go past midnight.
pub fn Exchange.owed(self, day: Day) -> Period? {
  from = max(day.from, @since)
  to = if @until is some(end) { min(end, day.to + 1) } else { day.to + 1 }
  if @since < day.to and from < to { Period { from, to } } else { none }
}

pub spec fn Exchange.serves(self, second: Int) -> Bool {
  @since <= second and if @until is some(end) { second < end }
}

// An exchange that retires by midnight only has to run until it retires.
pub spec fn Exchange.runs_past_midnight(self, day: Day) -> Bool {
  end = if @until is some(retired) and retired <= day.to { retired } else { day.to + 1 }
  @since >= day.to or is_unbroken_run(@sequence.files, @counters, max(day.from, @since), end)
}

pub fn Exchange.is_unbroken(self, day: Day) -> Bool {
  claim result == @runs_past_midnight(day)

  span = @owed(day) else return true
  runs.is_unbroken(@sequence, @counters, span)
}

// Returns the holes that break one of these days, which are in order, unless that day is waived.
// The next file isn't asked for until a day that's over is waiting for it.
pub fn Exchange.holes_to_request(self, days: [Day], now: Second) -> List<Hole> {
  var found = List<Hole>()
  for day in days {
    if @waivers.has(day.date) { continue }
    span = @owed(day) else continue
    for hole in holes.find(@sequence, @counters, span) {
      if hole.kind is :awaited and now < day.to { continue }
      if found.last() is some(last) and last.is_same_as(hole) { continue }
      found.push(hole)
    }
  }

  found
}

pub fn Exchange.count_links(self, link: Link) -> Size {
  files = @sequence.files
  var count: Size = 0
  for at in 1..files.size {
    if @counters.at(files[at].period.from).link(files[at - 1], files[at]) == link { count += 1 }
  }

  count
}

// A file counts in the day that its period starts in.
pub fn Exchange.files_of(self, day: Day) -> [UsageFile] {
  claim result == @sequence.files.filter(file => day.from <= file.period.from < day.to)

  files = @sequence.files
  first = files.partition_point(file => file.period.from < day.from)
  end = files.partition_point(file => file.period.from < day.to)
  files[first..end]
}

// Returns the files that were handed on for that day, and not for an adjustment to it.
pub spec fn Exchange.billed_in(self, date: Date) -> [UsageFile] {
  @accepted.filter(entry => entry.day == date and not entry.is_late).map(entry => entry.usage.file)
}
