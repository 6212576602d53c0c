// What one exchange owes for a billing day, and what it has delivered.
import time { Date }
import ./calendar { Day }
import ./events { Accepted, Waiver }
import ./holes { Hole }
import ./runs { Counters, Link, is_next_number, is_unbroken_run }
import ./sequence { Sequence, share_time }
import ./service { Service, Term }
import ./slack { Slack, max_slack }
import ./times { Length, Period, Second }
import ./usage { UsageFile, same_records }

// How much of a released file, at each end, accepted files may cover already. It's in seconds.
const max_clock_step = 60

// A correction of an accepted file.
pub data Version { serial: Int, file: UsageFile }

pub data Exchange {
  counters: Counters,
  service: Service,
  limit: Length = 26 * 3600,  // The longest period that a new file may state.
  slack: Slack,
  sequence: Sequence,
  // For each file that was released, its period in the sequence and the one that it states.
  stated: Map<Period, Period> = Map(),
  // The later versions of each file that has any, oldest first, by its period in the sequence.
  corrections: Map<Period, List<Version>> = Map(),
  // For each file that may lie in time that a closed day was forgiven, its period and the day that
  // was the first open one when it was accepted.
  open_day_when_accepted: Map<Period, Date> = Map(),
  waivers: Map<Date, Waiver> = Map(),
  // What was decided of each of its files, which says the folder that it was handed on to.
  accepted: ProofOnly<List<Accepted>> = proof_only([]),
}

pub fn Exchange.owes(self, day: Day) -> Bool {
  @service.terms.any(term => term.owed(day) is not none)
}

// Each term has a run of its own.
pub spec fn Exchange.runs_past_midnight(self, day: Day) -> Bool {
  every term in @service.terms { @term_runs(term, day) }
}

pub spec fn Exchange.term_runs(self, term: Term, day: Day) -> Bool {
  (from, to) = (max(day.from, term.since), run_end(term, day))
  term.since >= day.to
    or is_unbroken_run(@run_of(term, day.date), @counters, @slack.on(day.date), from, to)
}

// A term that ends by midnight only has to run until it ends.
pub spec fn run_end(term: Term, day: Day) -> Int {
  if term.until is some(retired) and retired <= day.to { retired } else { day.to + 1 }
}

// The second is between two files of one term. They're within that day's slack of each other, and
// never over a minute apart, and their numbers leave no room for a lost file.
pub spec fn Exchange.excuses(self, second: Int, date: Date) -> Bool {
  any before in @sequence.files {
    any after in @sequence.files {
      before.period.to <= second < after.period.from
        and after.period.from - before.period.to <= min(@slack.on(date), 60)
        and is_next_number(@counters.at(after.period.from), before.number, after.number)
        and any term in @service.terms { term.meets(before.period) and term.meets(after.period) }
    }
  }
}

pub spec fn Exchange.run_of(self, term: Term, date: Date) -> [UsageFile] {
  @sequence.files.filter(file => @counts_for(file, term, date))
}

pub spec fn Exchange.counts_for(self, file: UsageFile, term: Term, date: Date) -> Bool {
  Period { from, to } = file.period
  term.since < to
    and (if term.until is some(end) { from < end })
    and if @open_day_when_accepted.get(file.period) is some(open_day) {
      open_day <= date or to - from > @slack.on(date)
    }
}

// Forgiven time has room for a file, whose number could break the run. So a day that has closed
// leaves out any later file that's short enough to fit there.
fn Exchange.is_in_run(self, file: UsageFile, term: Term, date: Date) -> Bool {
  claim result == @counts_for(file, term, date)

  is_left_out = file.period.length() <= @slack.on(date)
    and @open_day_when_accepted.get(file.period) is some(open_day)
    and date < open_day
  term.meets(file.period) and not is_left_out
}

// Notes the first open day as a file is accepted, unless it ends too late to lie in time that a
// closed day was forgiven.
pub fn Exchange.note_open_day(edit self, period: Period, open_day: Date, open_from: Second) {
  if period.to <= open_from + max_slack { @open_day_when_accepted[period] = open_day }
}

pub fn Exchange.is_unbroken(self, day: Day) -> Bool {
  claim result == @runs_past_midnight(day)

  @service.terms.all(term => {
    span = term.owed(day) else return true
    runs.is_unbroken(
      @sequence,
      @counters,
      @slack.on(day.date),
      span,
      file => @is_in_run(file, term, day.date),
    )
  })
}

// Returns the holes that break one of these days, which are in order, unless that day is waived.
// The next file isn't asked for until a day that's over is waiting for it.
pub fn Exchange.holes_to_request(self, days: [Day], now: Second) -> List<Hole> {
  @service.terms.flat_map(term => @holes_in(term, days, now))
}

fn Exchange.holes_in(self, term: Term, days: [Day], now: Second) -> List<Hole> {
  files = term.files_among(@sequence.files)
  var found = List<Hole>()
  for day in days {
    if @waivers.has(day.date) { continue }
    span = term.owed(day) else continue
    for hole in holes.find(files, @counters, @slack.on(day.date), span) {
      if hole.kind is :awaited and now < day.to { continue }
      if found.last() is some(last) and last.is_same_as(hole) { continue }
      found.push(hole)
    }
  }

  found
}

// A term's first file has no link to the term before it. Every link is judged by that day's slack.
pub fn Exchange.count_links(self, link: Link, date: Date) -> Size {
  seconds = @slack.on(date)
  var count: Size = 0
  for term in @service.terms {
    files = term.files_among(@sequence.files)
    for at in 1..files.size {
      counter = @counters.at(files[at].period.from)
      if counter.link(files[at - 1], files[at], seconds) == link { count += 1 }
    }
  }

  count
}

// Some version of the accepted file has this one's records.
pub spec fn Exchange.has_version(self, accepted: UsageFile, file: UsageFile) -> Bool {
  same_records(accepted, file)
    or (@corrections.get(accepted.period) is some(versions)
      and any version in versions { same_records(version.file, file) })
}

// The version of an accepted file that billing has now.
pub spec fn Exchange.latest_version(self, accepted: UsageFile) -> UsageFile {
  if @corrections.get(accepted.period) is some(versions) and not versions.is_empty() {
    versions[versions.size - 1].file
  } else {
    accepted
  }
}

// The accepted file has this period, or stated it before it was released for a part of it.
pub spec fn Exchange.has_period(self, accepted: UsageFile, period: Period) -> Bool {
  accepted.period == period
    or (@stated.get(accepted.period) == period and share_time(accepted.period, period))
}

pub spec fn Exchange.has_original_of(self, file: UsageFile) -> Bool {
  any accepted in @sequence.files {
    @has_period(accepted, file.period) and @has_version(accepted, file)
  }
}

// A released file's copies and corrections are recognized by either of its periods.
fn Exchange.is_known_by(self, accepted: UsageFile, period: Period) -> Bool {
  accepted.period == period or @stated.get(accepted.period) == period
}

// Returns the accepted file that has this period.
pub fn Exchange.file_for(self, period: Period) -> UsageFile? {
  claim (result is not none) == any accepted in @sequence.files { @has_period(accepted, period) }
  claim if result is some(accepted) {
    @sequence.files.has(accepted) and @has_period(accepted, period)
  }

  @sequence.overlapping(period).first_where(accepted => @is_known_by(accepted, period))
}

// Whether any version of the accepted file has this one's records.
fn Exchange.has_records_of(self, accepted: UsageFile, file: UsageFile) -> Bool {
  same_records(accepted, file)
    or (@corrections.get(accepted.period) is some(versions)
      and versions.any(version => same_records(version.file, file)))
}

pub fn Exchange.is_resend(self, file: UsageFile) -> Bool {
  claim result == @has_original_of(file)

  @sequence.overlapping(file.period).any(accepted => {
    @is_known_by(accepted, file.period) and @has_records_of(accepted, file)
  })
}

pub fn Exchange.add_version(edit self, original: UsageFile, version: Version) {
  claim identical(self, Exchange { ..old self, corrections: @corrections })
  claim @has_version(original, version.file)
  claim every file: UsageFile {
    @latest_version(file)
      == if file.period == original.period { version.file } else { (old self).latest_version(file) }
  }

  claim every file: UsageFile {
    if (old self).has_original_of(file) { @has_original_of(file) }
  }

  @corrections.get_or_insert(original.period, []).push(version)
}

// Searches every version of the accepted files that this one overlaps, and returns the earliest
// file whose calls it would bill again.
pub fn Exchange.overlapped_file_with_records_of(self, file: UsageFile) -> UsageFile? {
  claim (result is not none)
    == (file.records > 0 and any accepted in @sequence.files {
      share_time(accepted.period, file.period) and @has_version(accepted, file)
    })

  if file.records == 0 { return none }
  @sequence.overlapping(file.period).first_where(accepted => @has_records_of(accepted, file))
}

// Searches the latest version of every accepted file but `original`, on any day, and returns the
// earliest file that has this one's calls.
pub fn Exchange.any_other_file_with_records_of(
  self,
  file: UsageFile,
  original: UsageFile,
) -> UsageFile? {
  claim (result is not none)
    == (file.records > 0 and any accepted in @sequence.files {
      accepted != original and same_records(@latest_version(accepted), file)
    })

  if file.records == 0 { return none }
  @sequence.files.first_where(accepted => {
    latest = @corrections.get(accepted.period)?.last()?.file else accepted
    accepted != original and same_records(latest, file)
  })
}

// Returns what's left of the period, if accepted files cover no more of it than a step of the
// exchange's clock would explain. Otherwise it returns the whole period.
pub fn Exchange.without_clock_step(self, period: Period) -> Period {
  stretch = @sequence.uncovered(period) else return period
  covered = max(stretch.from - period.from, period.to - stretch.to)
  if covered <= max_clock_step { stretch } else { period }
}

// A file counts in the day that its period starts in.
pub fn Exchange.files_of(self, day: Day) -> [UsageFile] {
  claim result == @sequence.files.filter(file => day.from <= file.period.from < day.to)

  files = @sequence.files
  first = files.partition_point(file => file.period.from < day.from)
  end = files.partition_point(file => file.period.from < day.to)
  files[first..end]
}

// Returns the files that were handed on for that day, and not for an adjustment to it.
pub spec fn Exchange.billed_in(self, date: Date) -> [UsageFile] {
  @accepted.filter(entry => entry.day == date and not entry.is_late).map(entry => entry.usage.file)
}
