// Why each event leaves every file in its own day, and every closed day's totals right.
part of ledger

// Only an arrival or a release adds a file, and if that isn't late then its day is still open.
proof fn open_day_keeps_books(before: Ledger, event: Event, after: Ledger) {
  require identical(after.calendar, before.calendar) and after.closings == before.closings
  require after.open_day == before.open_day and after.open_from == before.open_from
  require every name, exchange in after.exchanges {
    if before.exchanges.get(name) is some(earlier) {
      changes_only_by(event, name, earlier, exchange)
    } else {
      exchange.accepted.is_empty()
    }
  }

  require if accepted_by(event) is some(entry) {
    before.is_in_day(entry.usage.file.period.from, entry.day)
      and entry.is_late == (entry.usage.file.period.from < before.open_from)
  }

  require before.days_are_right()

  claim after.days_are_right()
  claim if before.totals_are_right() { after.totals_are_right() }

  prove every name, exchange in after.exchanges {
    every closing in after.closings {
      exchange.billed_in(closing.day.date)
        == if before.exchanges.get(name) is some(earlier) {
          earlier.billed_in(closing.day.date)
        } else {
          []
        }
    }
  } by {
    if before.exchanges.get(name) is some(earlier) {
      closed_day_gains_no_file(event, name, earlier, exchange, closing.day.date)
    }
  }
}

proof fn closed_day_gains_no_file(
  event: Event,
  name: Str,
  before: Exchange,
  after: Exchange,
  date: Date,
) {
  require changes_only_by(event, name, before, after)
  require if accepted_for(event, name) is some(entry) { entry.is_late or entry.day != date }

  claim after.billed_in(date) == before.billed_in(date)
}

proof fn closing_keeps_books(before: Ledger, closing: Closing, after: Ledger) {
  require identical(after.calendar, before.calendar)
    and identical(after.exchanges, before.exchanges)
  require after.closings == before.closings + [closing]
  require before.open_day.plus_days(1) == after.open_day and after.open_from == closing.day.to
  require closing.day.date == before.open_day and closing.day.from == before.open_from
  require before.calendar.end_of(before.open_day) == closing.day.to
  require every name, exchange in before.exchanges {
    adds_up(closing.totals, name, exchange.files_of(closing.day))
  }

  require before.days_are_right()

  claim after.days_are_right()
  claim if before.totals_are_right() { after.totals_are_right() }

  prove every name, exchange in before.exchanges {
    adds_up(closing.totals, name, exchange.billed_in(closing.day.date))
  } by {
    same_files(exchange, closing.day)
  }
}

// The files that were handed on for a day are the ones that start in it, in another order.
proof fn same_files(exchange: Exchange, day: Day) {
  require is_permutation(exchange.sequence.files, exchange.accepted.map(entry => entry.usage.file))
  require every entry in exchange.accepted {
    (entry.day == day.date and not entry.is_late)
      == (day.from <= entry.usage.file.period.from < day.to)
  }

  claim is_permutation(exchange.files_of(day), exchange.billed_in(day.date))
}

spec fn needs_no_check(event: Event) -> Bool {
  event is not :renumbered(_) | :retired(_) | :closed(_)
}

// A term only begins, or has its start moved, within the open days, and the slack only changes for
// them. A new file either has no room in a closed day's run, or is left out of it.
proof fn open_days_keep_closings(before: Ledger, event: Event, after: Ledger) {
  require needs_no_check(event)
  require after.closings == before.closings and before.closings_stand()
  require every name, exchange in after.exchanges {
    if before.exchanges.get(name) is some(earlier) {
      changes_only_by(event, name, earlier, exchange)
        and starts_are_open(earlier, exchange, before.open_from)
        and keeps_ranges(earlier, exchange)
        and notes_open_days(earlier, exchange, before.open_day, before.open_from)
        and every date: Date {
          if date < before.open_day { exchange.slack.on(date) == earlier.slack.on(date) }
        }
    } else {
      every term in exchange.service.terms { before.open_from <= term.since }
    }
  }

  claim after.closings_stand()

  prove every closing in after.closings {
    every name, exchange in after.exchanges { stands(closing, name, exchange) }
  } by {
    if before.exchanges.get(name) is some(earlier) {
      open_term_keeps_run(
        event, name, earlier, exchange, closing.day, before.open_day, before.open_from,
      )
    }
  }
}

spec fn starts_are_open(before: Exchange, after: Exchange, open_from: Second) -> Bool {
  every at, term in after.service.terms {
    if before.service.terms.get(at) is some(earlier) {
      term.since == earlier.since or open_from <= min(term.since, earlier.since)
    } else {
      open_from <= term.since
    }
  }
}

spec fn keeps_ranges(before: Exchange, after: Exchange) -> Bool {
  every second: Second {
    before.service.latest().has_ended(second)
      or after.counters.at(second) == before.counters.at(second)
  }
}

proof fn open_term_keeps_run(
  event: Event,
  name: Str,
  before: Exchange,
  after: Exchange,
  day: Day,
  open_day: Date,
  open_from: Second,
) {
  require needs_no_check(event)
  require changes_only_by(event, name, before, after) and starts_are_open(before, after, open_from)
  require keeps_ranges(before, after)
  require notes_open_days(before, after, open_day, open_from)
  require after.slack.on(day.date) == before.slack.on(day.date)
  require day.date < open_day and day.to <= open_from

  claim if before.runs_past_midnight(day) { after.runs_past_midnight(day) }

  prove every term in before.service.terms {
    if before.term_runs(term, day) { after.term_runs(term, day) }
  } by {
    term_keeps_run(before, after, term, day, open_day, open_from)
  }
}

proof fn term_keeps_run(
  before: Exchange,
  after: Exchange,
  term: Term,
  day: Day,
  open_day: Date,
  open_from: Second,
) {
  require every file in before.sequence.files {
    after.sequence.files.has(file)
      and if term.meets(file.period) {
        after.counters.at(file.period.from) == before.counters.at(file.period.from)
      }
  }

  require notes_open_days(before, after, open_day, open_from)
  require after.slack.on(day.date) == before.slack.on(day.date)
  require day.date < open_day and day.to <= open_from
  require before.term_runs(term, day)

  claim after.term_runs(term, day)

  if term.since < day.to {
    runs.more_files_break_no_run(
      before.run_of(term, day.date),
      after.run_of(term, day.date),
      before.counters,
      after.counters,
      before.slack.on(day.date),
      max(day.from, term.since),
      run_end(term, day),
    )
  }
}

spec fn leaves_nothing_out(exchange: Exchange, day: Day) -> Bool {
  every second in day.from..day.to {
    if exchange.service.serves(second) {
      is_covered(exchange.sequence.files, second) or exchange.excuses(second, day.date)
    }
  }
}

proof fn run_leaves_nothing_out(exchange: Exchange, day: Day) {
  require exchange.runs_past_midnight(day)

  claim leaves_nothing_out(exchange, day)
}

// What the ledger itself has decided is never refused.
pub fn admits_own_judgment(take known: Ledger, found: Contents, now: Second, name: Str) {
  claim succeeds

  outcome = known.outcome_of(found, now)
  known.admit(:arrived(Arrival { serial: known.arrival_count + 1, name, outcome }))
}

pub fn admits_own_closing(take known: Ledger, now: Second) {
  claim succeeds

  offered = known.closing(now) catch _ { none }
  if offered is some(closing) { known.admit(:closed(closing)) }
}

// However many days have closed without it, a retired exchange can be enrolled again.
pub fn admits_return(take known: Ledger, exchange: usage.ExchangeName, counter: runs.Counter) {
  require known.exchanges.get(exchange) is some(retired)
    and retired.service.latest().until is not none

  claim succeeds

  known.admit(:enrolled(Enrollment { exchange, counter, since: known.earliest_start(exchange) }))
}

// A listed file can always be dismissed, so none has to keep its day open for good.
pub fn admits_dismissal(take known: Ledger, serial: Int, by: events.RecordedStatement) {
  claim succeeds

  name = (known.listed_file(serial).name) catch _ { return }
  known.admit(:decided(Decision { serial, name, ruling: :dismissed, by, reason: by }))
}

// An enrolled exchange's slack can always be raised or lowered, whatever days have closed on it.
pub fn admits_slack(take known: Ledger, setting: SlackSetting) {
  require known.exchanges.has(setting.exchange)

  claim succeeds

  known.admit(:slack_set(setting))
}

// A file is accepted for the same day, or is a resend, or is held, whatever the slack.
pub fn slack_changes_no_fate(
  take known: Ledger,
  setting: SlackSetting,
  found: Usage,
  now: Second,
) -> Bool {
  claim if succeeds { result }

  before = known.judge(found, now)
  known.set_slack(setting)
  after = known.judge(found, now)
  if before is :hold(_) { after is :hold(_) } else { after == before }
}

// With no slack nothing is forgiven, and no accepted file is left out of a run.
pub proof fn no_slack_changes_no_run(exchange: Exchange, term: Term, day: Day) {
  require exchange.slack.on(day.date) == 0 and term.since < day.to

  spec from = max(day.from, term.since)
  spec to = run_end(term, day)
  spec files = exchange.sequence.files
  claim every second: Int { not runs.is_forgiven(files, exchange.counters, 0, second) }
  claim exchange.term_runs(term, day) == runs.is_unbroken_run(files, exchange.counters, 0, from, to)
}

// A release is noted under a period that no earlier file has, so it changes how none is recognized.
proof fn stated_keeps_originals(before: Exchange, after: Exchange, placed: times.Period) {
  require every file in before.sequence.files {
    after.sequence.files.has(file) and not share_time(file.period, placed)
  }

  require every other: times.Period {
    other == placed or after.stated.get(other) == before.stated.get(other)
  }

  require identical(after.corrections, before.corrections)

  claim every file: UsageFile {
    if before.has_original_of(file) { after.has_original_of(file) }
  }
}
