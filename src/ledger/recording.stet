// The only two ways to change the ledger. A new event goes through `admit`, which refuses any that
// would break a rule. One that's on record goes straight to `apply`, which has to take all that any
// version of this program has admitted. So a new rule belongs in a check that only `admit` calls.
part of ledger

// Applies an event that's about to be recorded.
pub fn Ledger.admit(edit self, event: Event) {
  // So all of `apply`'s claims hold here too, and a later run that replays the event agrees.
  claim if succeeds { identical(self, (old self).after(event)) } else { identical(self, old self) }
  claim if succeeds and event is :arrived(arrival) { arrival.outcome is not :unlisted(_) }
  claim if succeeds and event is :decided(decision) and decision.ruling is not :dismissed {
    (old self).is_fair(decision)
  }

  // A correction never gives billing the very records that it already has of that exchange's.
  claim if succeeds and event is :decided(decision) and decision.ruling is :corrected(_) {
    (old @undecided).get(decision.serial)?.contents?.usage is some(found)
      and not (old self).is_billed_already(found)
  }

  match event {
    :renumbered(renumbering) => @check_renumbering(renumbering)
    :retired(retirement) => @check_retirement(retirement)
    :arrived(arrival) => @check_arrival(arrival)
    :decided(decision) => @check_ruling(decision)
    :closed(closing) => @check_closing(closing)
    :enrolled(_) | :redated(_) | :limited(_) | :slack_set(_) | :waived(_) => {}
  }

  spec before = self
  @apply(event)
  proof if before.closings_stand() and needs_no_check(event) {
    open_days_keep_closings(before, event, self)
  }

  proof if event is :retired(Retirement { exchange: name, until }) {
    earlier = before.exchanges[name]
    prove identical(@exchanges[name], Exchange {
      ..earlier,
      service: retired_service(earlier, until),
    })

    prove every other, exchange in @exchanges {
      other == name or identical(exchange, before.exchanges[other])
    }
  }

  prove if before.closings_stand() { @closings_stand() } by { cases event }

  proof if before.days_are_right() {
    if event is :closed(closing) {
      closing_keeps_books(before, closing, self)
    } else {
      open_day_keeps_books(before, event, self)
    }
  }
}

fn Ledger.after(self, event: Event) -> Ledger {
  var next = copy self
  next.apply(event)
  next
}

pub fn Ledger.apply(edit self, event: Event) {
  // A file is only recorded as accepted if its period is new, and as late if its day is closed.
  claim if succeeds and accepted_by(event) is some(accepted) {
    (old self).is_new_period(accepted.usage)
      and @has_accepted(accepted.usage.exchange, accepted.usage.file)
      and accepted.is_late == (accepted.usage.file.period.from < @open_from)
  }

  // No waiver appears unless it's the one being recorded, for that very exchange and day.
  claim every name, exchange in @exchanges {
    every date, _ in exchange.waivers {
      ((old @exchanges).get(name) is some(before) and before.waivers.has(date))
        or (event is :waived(waiver) and waiver.exchange == name and waiver.day == date)
    }
  }

  // The adjustments are just the late files, once each.
  claim if succeeds {
    if accepted_by(event) is some(accepted) and accepted.is_late {
      @adjustments == old @adjustments + [accepted]
    } else {
      @adjustments == old @adjustments
    }
  }

  // A retirement never cuts off a file that's been accepted, and so can't hide a hole before it.
  claim if succeeds and event is :retired(retirement) {
    @exchanges.get(retirement.exchange) is some(exchange)
      and every file in exchange.sequence.files { file.period.to <= retirement.until }
  }

  // No event puts an accepted file's number out of range.
  claim every name, before in old @exchanges {
    every file in before.sequence.files {
      if before.counters.allows(file) {
        @exchanges.get(name) is some(after) and after.counters.allows(file)
      }
    }
  }

  // Nor does one leave such a file wholly out of service.
  claim every name, before in old @exchanges {
    every file in before.sequence.files {
      if before.service.serves_some_of(file.period) {
        @exchanges.get(name) is some(after) and after.service.serves_some_of(file.period)
      }
    }
  }

  claim if fails { identical(self, old self) }

  // Only a closing moves the days on.
  claim identical(@calendar, old @calendar)
  claim if succeeds {
    if event is :closed(closing) {
      @closings == old @closings + [closing]
        and (old @open_day).plus_days(1) == @open_day
        and @open_from == closing.day.to
        and identical(@exchanges, old @exchanges)
        and every name, exchange in @exchanges {
          adds_up(closing.totals, name, exchange.files_of(closing.day))
        }
    } else {
      @closings == old @closings and @open_day == old @open_day and @open_from == old @open_from
    }
  }

  claim if succeeds and event is :enrolled(enrollment) { @open_from <= enrollment.since }

  // Only a decision gives a file another version or period, and so makes more files resends.
  claim every name, exchange in @exchanges {
    event is :decided(_)
      or if (old @exchanges).get(name) is some(before) {
        identical(exchange.stated, before.stated)
          and identical(exchange.corrections, before.corrections)
      } else {
        exchange.stated.is_empty() and exchange.corrections.is_empty()
      }
  }

  // An exchange has no slack until its own is set, and that changes it for just the open days.
  claim if succeeds {
    every name, exchange in @exchanges {
      every date: Date {
        exchange.slack.on(date)
          == if event is :slack_set(own) and own.exchange == name and @open_day <= date {
            own.seconds
          } else {
            (old @exchanges).get(name)?.slack.on(date) else 0
          }
      }
    }
  }

  // These two are what `admit` needs, to show that closed days' runs stay unbroken.
  claim if succeeds {
    every name, before in old @exchanges {
      @exchanges.get(name) is some(after) and notes_open_days(before, after, @open_day, @open_from)
    }
  }

  claim if succeeds and event is :renumbered(_) | :retired(_) {
    every name, before in old @exchanges {
      @exchanges.get(name) is some(after) and identical(after, Exchange {
        ..before,
        counters: after.counters,
        service: after.service,
      })
    }
  }

  // Every file that's held is kept for a decision, and only one that's listed gets one.
  claim if succeeds and event is :arrived(arrival) and arrival.outcome is :listed(held) {
    @undecided.get(arrival.serial) is some(file) and file.contents == held.contents
  }

  claim if succeeds and event is :decided(decision) {
    (old self).is_listed(decision.serial) and @decisions == old @decisions + [decision]
  }

  // An exchange appears only by its own enrollment, on the terms given there and with no files.
  claim every name, exchange in @exchanges {
    (old @exchanges).has(name)
      or (event is :enrolled(enrollment)
        and enrollment.exchange == name
        and exchange.counters == Counters.new(enrollment.counter)
        and exchange.service.terms == [Term { since: enrollment.since }]
        and exchange.limit == 26 * 3600
        and exchange.sequence.files.is_empty())
  }

  claim if succeeds and event is :enrolled(enrollment) { @exchanges.has(enrollment.exchange) }

  // It then stays enrolled, and only its own events change it.
  claim if succeeds {
    every name, before in old @exchanges {
      @exchanges.get(name) is some(after) and changes_only_by(event, name, before, after)
    }
  }

  match event {
    :enrolled(enrollment) => @enroll(enrollment)
    :renumbered(renumbering) => @renumber(renumbering)
    :retired(retirement) => @retire(retirement)
    :redated(redating) => @redate(redating)
    :limited(limit) => @set_limit(limit)
    :slack_set(setting) => @set_slack(setting)
    :arrived(arrival) => @note_arrival(arrival)
    :decided(decision) => @decide(decision)
    :waived(waiver) => @waive(waiver)
    :closed(closing) => @close(closing)
  }
}

// All that an event may do to the exchange with this name.
spec fn changes_only_by(event: Event, name: Str, before: Exchange, after: Exchange) -> Bool {
  (earlier, latest) =
    (before.service.terms[..before.service.terms.size - 1], before.service.latest())
  terms = match event {
    :enrolled(own) if own.exchange == name => earlier + [latest, Term { since: own.since }]
    :retired(own) if own.exchange == name => earlier + [Term { ..latest, until: own.until }]
    :redated(own) if own.exchange == name => earlier + [Term { ..latest, since: own.since }]
    else => before.service.terms
  }

  counters = match event {
    :enrolled(own) if own.exchange == name => before.counters.changed_to(own.counter, latest.until)
    :renumbered(own) if own.exchange == name => before.counters.changed_to(own.counter, own.since)
    else => before.counters
  }

  limit = if event is :limited(own) and own.exchange == name { own.seconds } else { before.limit }
  accepted = if accepted_for(event, name) is some(own) {
    before.accepted + [own]
  } else {
    before.accepted
  }

  after.service.terms == terms
    and after.accepted == accepted
    and after.counters == counters
    and after.limit == limit
    and (every date, waiver in before.waivers { after.waivers.get(date) == waiver })
    and every file: UsageFile {
      after.sequence.files.has(file)
        == (before.sequence.files.has(file) or accepted_for(event, name)?.usage.file == file)
    }
}

spec fn accepted_for(event: Event, name: Str) -> Accepted? {
  accepted = try accepted_by(event)
  if accepted.usage.exchange == name { accepted } else { none }
}

// A file joins its exchange's run as it arrives, or as it's released.
spec fn accepted_by(event: Event) -> Accepted? {
  match event {
    :arrived(Arrival { outcome: :accepted(accepted), .. }) => accepted
    :decided(Decision { ruling: :released(accepted), .. }) => accepted
    else => none
  }
}
