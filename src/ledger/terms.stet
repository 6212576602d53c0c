// Changes an exchange's terms: when it's in service, its counter's range, its limit and its slack.
part of ledger

// Returns the earliest time that an exchange can be enrolled from.
pub fn Ledger.earliest_start(self, name: Str) -> Second {
  retirement = @exchanges.get(name)?.service.latest().until else return @open_from
  max(retirement, @open_from)
}

fn Ledger.enroll(edit self, enrollment: Enrollment) {
  Enrollment { exchange: name, counter, since } = enrollment
  if edit @exchanges.get(name) is some(exchange) {
    retirement = exchange.service.latest().until else fail Refusal.enrolled_twice
    if since < @open_from { fail Refusal.day_closed }
    exchange.service = exchange.service.resumed_at(since) else fail Refusal.terms_overlap
    exchange.counters = exchange.counters.changed_to(counter, retirement)
  } else {
    if since < @open_from { fail Refusal.day_closed }
    @exchanges[name] = Exchange {
      counters: Counters.new(counter),
      service: Service.new(since),
      slack: Slack.new(),
      sequence: Sequence.new(),
    }
  }
}

fn Ledger.check_renumbering(self, renumbering: Renumbering) {
  Renumbering { exchange: name, counter, since } = renumbering
  counters = @exchange(name).counters.changed_to(counter, since)
  @check_closed_days(name, Exchange { ..@exchange(name), counters })
}

fn Ledger.renumber(edit self, renumbering: Renumbering) {
  edit exchange = @exchanges.get(renumbering.exchange) else fail Refusal.not_enrolled
  counters = exchange.counters.changed_to(renumbering.counter, renumbering.since)
  if not exchange.sequence.files.all(file => counters.allows(file)) { fail Refusal.numbers_in_use }
  exchange.counters = counters
}

fn Ledger.check_retirement(self, retirement: Retirement) {
  Retirement { exchange: name, until } = retirement
  retired = retired_service(@exchange(name), until)
  @check_closed_days(name, Exchange { ..@exchange(name), service: retired })
}

fn Ledger.retire(edit self, retirement: Retirement) {
  edit exchange = @exchanges.get(retirement.exchange) else fail Refusal.not_enrolled
  exchange.service = retired_service(exchange, retirement.until)
}

// Retiring an exchange before its latest file would hide any holes in between.
fn retired_service(exchange: Exchange, until: Second) -> Service {
  if exchange.sequence.files.last() is some(file) and until < file.period.to {
    fail Refusal.retired_early
  }

  exchange.service.with_latest(exchange.service.latest().since, until)
    else fail Refusal.retired_early
}

// A closed day can't be waived and has no holes listed, so a break in it would never be explained.
fn Ledger.check_closed_days(self, name: Str, changed: Exchange) {
  claim if succeeds and @exchanges.get(name) is some(current) {
    every closing in @closings {
      if not shows_break(closing.totals, name) and current.runs_past_midnight(closing.day) {
        changed.runs_past_midnight(closing.day)
      }
    }
  }

  exchange = @exchange(name)
  for closing in @closings {
    would_break = exchange.is_unbroken(closing.day) and not changed.is_unbroken(closing.day)
    if would_break and not closing.was_broken(name) { fail Refusal.breaks_closed }
  }
}

fn Ledger.redate(edit self, redating: Redating) {
  edit exchange = @exchanges.get(redating.exchange) else fail Refusal.not_enrolled
  Term { since, until } = exchange.service.latest()
  if since < @open_from { fail Refusal.term_closed }
  if redating.since < @open_from { fail Refusal.day_closed }
  moved = exchange.service.with_latest(redating.since, until) else fail Refusal.outside_term
  for file in exchange.sequence.files {
    if exchange.service.serves_some_of(file.period) and not moved.serves_some_of(file.period) {
      fail Refusal.strands_file
    }
  }

  exchange.service = moved
}

fn Ledger.set_limit(edit self, limit: Limit) {
  edit exchange = @exchanges.get(limit.exchange) else fail Refusal.not_enrolled
  exchange.limit = limit.seconds
}

fn Ledger.set_slack(edit self, setting: SlackSetting) {
  edit exchange = @exchanges.get(setting.exchange) else fail Refusal.not_enrolled
  exchange.slack = exchange.slack.changed_to(setting.seconds, @open_day)
}
