// Finds each billing day's bounds and totals, takes waivers for it, and closes it.
part of ledger

// Returns the bounds of a day that's still open, or is yet to come.
pub fn Ledger.day(self, date: Date) -> Day {
  if date < @open_day { fail Refusal.day_closed }
  from = if date == @open_day {
    @open_from
  } else {
    @calendar.start_of(date) else fail Refusal.out_of_range
  }

  Day { date, from, to: @calendar.end_of(date) else fail Refusal.out_of_range }
}

// Returns the days that have begun and aren't closed, in order.
pub fn Ledger.open_days(self, now: Second) -> List<Day> {
  @open_day.through(@calendar.day_of(now)).map(date => @day(date))
}

// A closed day has the bounds that it was closed with, even if the zone's rules have changed since.
// Any later second is in the first open day that hasn't ended by then.
pub spec fn Ledger.is_in_day(self, second: Second, date: Date) -> Bool {
  if second < @open_from {
    date < @open_day and every closing in @closings {
      (closing.day.date == date) == (closing.day.from <= second < closing.day.to)
    }
  } else {
    @open_day <= date and not @calendar.has_ended(date, second) and every earlier: Date {
      if @open_day <= earlier < date { @calendar.has_ended(earlier, second) }
    }
  }
}

fn Ledger.day_of(self, second: Second) -> Date {
  claim @is_in_day(second, result)

  if second < @open_from {
    if @closings.last_where(closed => closed.day.from <= second < closed.day.to) is some(closing) {
      return closing.day.date
    }

    first_day = @closings.first()?.day.date else @open_day
    shown = @calendar.day_of(second)
    return if shown < first_day { shown } else { calendar.day_before(first_day) }
  }

  var date = @open_day
  while @calendar.has_ended(date, second) {
    invariant @open_day <= date and every earlier: Date {
      if @open_day <= earlier < date { @calendar.has_ended(earlier, second) }
    }

    date = calendar.day_after(date)
  }

  date
}

pub fn Ledger.totals(self, day: Day) -> List<Total> {
  claim every total in result { @exchanges.has(total.exchange) }
  claim every name, exchange in @exchanges {
    exchange.runs_past_midnight(day) != shows_break(result, name)
  }

  claim every name, exchange in @exchanges { adds_up(result, name, exchange.files_of(day)) }

  // Billing is shown the waiver that excuses a broken run, and the watcher waits on seeing it.
  claim every total in result { @shows_its_waiver(total, day.date) }

  var totals = List<Total>()
  for name, exchange in @exchanges {
    invariant every total in totals {
      @exchanges.has(total.exchange) and not _rest.has(total.exchange)
    }

    invariant every total in totals { @shows_its_waiver(total, day.date) }
    invariant every done, known in @exchanges {
      _rest.has(done) or known.runs_past_midnight(day) != shows_break(totals, done)
    }

    invariant every done, known in @exchanges {
      _rest.has(done) or adds_up(totals, done, known.files_of(day))
    }

    files = exchange.files_of(day)
    if files.is_empty() and not exchange.owes(day) { continue }
    is_unbroken = exchange.is_unbroken(day)
    waiver = if is_unbroken { none } else { exchange.waivers.get(day.date) }
    records = files.sum(file => file.records)
    totals.push(Total { exchange: name, files: files.size, records, is_unbroken, waiver })
  }

  totals
}

// The totals give this exchange just these files and their records, in one row at most.
spec fn adds_up(totals: [Total], name: Str, files: [UsageFile]) -> Bool {
  rows = totals.count(total => total.exchange == name)
  (rows == 1 or (rows == 0 and files.is_empty())) and every total in totals {
    if total.exchange == name {
      total.files == files.size and total.records == files.sum(file => file.records)
    }
  }
}

spec fn shows_break(totals: [Total], name: Str) -> Bool {
  any total in totals { total.exchange == name and not total.is_unbroken }
}

spec fn Ledger.shows_its_waiver(self, total: Total, date: Date) -> Bool {
  @exchanges.get(total.exchange) is some(exchange)
    and total.waiver == if total.is_unbroken { none } else { exchange.waivers.get(date) }
}

// A waiver can only be for holes that its author can already see, so the day has to be over.
pub fn Ledger.check_waiver(self, waiver: Waiver, now: Second) {
  claim if succeeds { @calendar.has_ended(waiver.day, now) }

  exchange = @exchange(waiver.exchange)
  day = @day(waiver.day)
  if now < day.to { fail Refusal.day_not_over }
  if exchange.is_unbroken(day) { fail Refusal.nothing_to_waive }
}

fn Ledger.waive(edit self, waiver: Waiver) {
  if waiver.day < @open_day { fail Refusal.day_closed }
  edit exchange = @exchanges.get(waiver.exchange) else fail Refusal.not_enrolled
  if exchange.waivers.has(waiver.day) { fail Refusal.waived_twice }
  exchange.waivers[waiver.day] = waiver
}

pub spec fn Ledger.is_accounted_for(self, day: Day) -> Bool {
  every _, exchange in @exchanges {
    exchange.runs_past_midnight(day) or exchange.waivers.has(day.date)
  }
}

fn Ledger.can_close(self, day: Day) -> Bool {
  claim result == @is_accounted_for(day)

  @exchanges.all((_, exchange) => exchange.is_unbroken(day) or exchange.waivers.has(day.date))
}

fn Ledger.is_kept_open(self, day: Day) -> Bool {
  claim result == any serial, file in @undecided {
    @is_listed(serial)
      and file.contents is some(contents)
      and day.from <= contents.usage.file.period.from < day.to
  }

  @undecided.any((_, file) => file.starts_in(day) and @needs_decision(file))
}

// Returns the closing of the earliest open day, if that day is ready. Until an exchange is
// enrolled nothing is, or the days would run past an operator who's still setting up.
pub fn Ledger.closing(self, now: Second) -> Closing? {
  claim if @calendar.end_of(@open_day) is not none { succeeds }
  claim if succeeds {
    day = @day(@open_day)
    (result is not none)
      == (day.to <= now
        and not @exchanges.is_empty()
        and @is_accounted_for(day)
        and not @is_kept_open(day))
  }

  claim if succeeds and result is some(closing) {
    closing.day == @day(@open_day) and closing.totals == @totals(closing.day)
  }

  day = @day(@open_day)
  if now < day.to or @exchanges.is_empty() or not @can_close(day) or @is_kept_open(day) {
    return none
  }

  Closing { day, totals: @totals(day) }
}

fn Ledger.check_closing(self, closing: Closing) {
  if closing.day != @day(@open_day) { fail Refusal.out_of_turn }
}

fn Ledger.close(edit self, closing: Closing) {
  day = closing.day
  if day.date != @open_day or day.from != @open_from { fail Refusal.out_of_turn }
  if not @can_close(day) { fail Refusal.incomplete }
  if @is_kept_open(day) { fail Refusal.kept_open }
  if closing.totals != @totals(day) { fail Refusal.out_of_turn }
  prove every _, exchange in @exchanges {
    if exchange.runs_past_midnight(day) { leaves_nothing_out(exchange, day) }
  } by {
    run_leaves_nothing_out(exchange, day)
  }

  @open_day = calendar.day_after(day.date)
  @open_from = day.to
  @closings.push(closing)
}

// By all that's known now, no exchange has a broken run on a closed day, unless it has a waiver and
// the day's totals say so.
pub spec fn Ledger.closings_stand(self) -> Bool {
  every closing in @closings {
    every name, exchange in @exchanges { stands(closing, name, exchange) }
  }
}

spec fn stands(closing: Closing, name: Str, exchange: Exchange) -> Bool {
  if shows_break(closing.totals, name) {
    exchange.waivers.has(closing.day.date)
  } else {
    exchange.runs_past_midnight(closing.day)
  }
}

pub spec fn Ledger.days_are_right(self) -> Bool {
  every _, exchange in @exchanges {
    every entry in exchange.accepted { @is_in_day(entry.usage.file.period.from, entry.day) }
  }
}

pub spec fn Ledger.totals_are_right(self) -> Bool {
  every closing in @closings {
    every name, exchange in @exchanges {
      adds_up(closing.totals, name, exchange.billed_in(closing.day.date))
    }
  }
}
