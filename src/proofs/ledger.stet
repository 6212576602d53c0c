// Why each event leaves every file in its own day, and every closed day's totals right.
part of ledger

// Only an arrival or a release adds a file, and if that isn't late then its day is still open.
proof fn open_day_keeps_books(before: Ledger, event: Event, after: Ledger) {
  require identical(after.calendar, before.calendar) and after.closings == before.closings
  require after.open_day == before.open_day and after.open_from == before.open_from
  require every name, exchange in after.exchanges {
    if before.exchanges.get(name) is some(earlier) {
      changes_only_by(event, name, earlier, exchange)
    } else {
      exchange.accepted.is_empty()
    }
  }

  require if accepted_by(event) is some(entry) {
    before.is_in_day(entry.usage.file.period.from, entry.day)
      and entry.is_late == (entry.usage.file.period.from < before.open_from)
  }

  require before.days_are_right()

  claim after.days_are_right()
  claim if before.totals_are_right() { after.totals_are_right() }

  prove every name, exchange in after.exchanges {
    every closing in after.closings {
      exchange.billed_in(closing.day.date)
        == if before.exchanges.get(name) is some(earlier) {
          earlier.billed_in(closing.day.date)
        } else {
          []
        }
    }
  } by {
    if before.exchanges.get(name) is some(earlier) {
      closed_day_gains_no_file(event, name, earlier, exchange, closing.day.date)
    }
  }
}

proof fn closed_day_gains_no_file(
  event: Event,
  name: Str,
  before: Exchange,
  after: Exchange,
  date: Date,
) {
  require changes_only_by(event, name, before, after)
  require if accepted_for(event, name) is some(entry) { entry.is_late or entry.day != date }

  claim after.billed_in(date) == before.billed_in(date)
}

proof fn closing_keeps_books(before: Ledger, closing: Closing, after: Ledger) {
  require identical(after.calendar, before.calendar)
    and identical(after.exchanges, before.exchanges)
  require after.closings == before.closings + [closing]
  require before.open_day.plus_days(1) == after.open_day and after.open_from == closing.day.to
  require closing.day.date == before.open_day and closing.day.from == before.open_from
  require before.calendar.end_of(before.open_day) == closing.day.to
  require every name, exchange in before.exchanges {
    adds_up(closing.totals, name, exchange.files_of(closing.day))
  }

  require before.days_are_right()

  claim after.days_are_right()
  claim if before.totals_are_right() { after.totals_are_right() }

  prove every name, exchange in before.exchanges {
    adds_up(closing.totals, name, exchange.billed_in(closing.day.date))
  } by {
    same_files(exchange, closing.day)
  }
}

// The files that were handed on for a day are the ones that start in it, in another order.
proof fn same_files(exchange: Exchange, day: Day) {
  require is_permutation(exchange.sequence.files, exchange.accepted.map(entry => entry.usage.file))
  require every entry in exchange.accepted {
    (entry.day == day.date and not entry.is_late)
      == (day.from <= entry.usage.file.period.from < day.to)
  }

  claim is_permutation(exchange.files_of(day), exchange.billed_in(day.date))
}

// What the ledger itself has decided is never refused.
pub fn admits_own_judgment(take known: Ledger, found: Contents, now: Second, name: Str) {
  claim succeeds

  outcome = known.outcome_of(found, now)
  known.admit(:arrived(Arrival { serial: known.arrivals + 1, name, outcome }))
}

pub fn admits_own_closing(take known: Ledger, now: Second) {
  claim succeeds

  offered = known.closing(now) catch _ { none }
  if offered is some(closing) { known.admit(:closed(closing)) }
}

// However many days have closed without it, a retired exchange can be enrolled again.
pub fn admits_return(take known: Ledger, exchange: usage.ExchangeName, counter: runs.Counter) {
  require known.exchanges.get(exchange) is some(retired)
    and retired.service.latest().until is not none

  claim succeeds

  known.admit(:enrolled(Enrollment { exchange, counter, since: known.earliest_start(exchange) }))
}
