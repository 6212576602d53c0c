// All that's known about the exchanges, their files and the billing days. It uses no ports. A new
// event goes through `admit`, which refuses any that would break a rule. One that's on record goes
// straight to `apply`, which has to take all that any version of this program has admitted.
part ledger/arrivals, ledger/held, ledger/terms, ledger/days, proofs/ledger

import time { Date }
import ./calendar { Calendar, Day }
import ./events {
  Accepted, Arrival, Closing, Correction, Decision, Enrollment, Event, Held, Limit, Opening,
  Outcome, Redating, Renumbering, Retirement, Ruling, SlackSetting, Total, Waiver,
}
import ./exchange { Exchange, Version, run_end }
import ./runs { Counters, is_covered }
import ./sequence { Sequence, share_time }
import ./service { Service, Term }
import ./slack { Slack }
import ./times { Second }
import ./usage { Contents, Usage, UsageFile, same_records }

pub type Ledger {
  pub readonly calendar: Calendar,
  pub readonly exchanges: Map<Text, Exchange> = Map(),
  pub readonly open_day: Date,     // This is the earliest day that isn't closed,
  pub readonly open_from: Second,  // and this is when it began.
  pub readonly closings: List<Closing> = [],
  pub readonly adjustments: List<Accepted> = [],
  pub readonly arrival_count: Size = 0,
  pub readonly resent_count: Size = 0,
  pub readonly held_count: Size = 0,
  pub readonly undecided: Map<Int, Undecided> = Map(),
  pub readonly decisions: List<Decision> = [],
  pub readonly last_arrival: Arrival? = none,
}
  // No exchange is ever dropped, and nor is a term. Its start only moves within the open days.
  claim every method {
    every name, exchange in old @exchanges {
      @exchanges.get(name) is some(kept)
        and kept.service.terms.size >= exchange.service.terms.size
        and every at, term in exchange.service.terms {
          since = kept.service.terms[at].since
          since == term.since or min(since, term.since) >= old @open_from
        }
    }
  }

  // An accepted file is never forgotten, so it's recognized however late it's resent.
  claim every method {
    every name, exchange in old @exchanges {
      every file in exchange.sequence.files { @has_accepted(name, file) }
    }
  }

  // Nor is any version of one, or either period of one that was released.
  claim every method {
    every found: Usage {
      if (old self).has_handed_on(found) { @has_handed_on(found) }
    }
  }

  // A held file gets one decision at most.
  claim every serial, file in @undecided { file.serial == serial and serial <= @arrival_count }
  claim every decision in @decisions {
    decision.serial <= @arrival_count and not @undecided.has(decision.serial)
  }

  claim every later in 0..@decisions.size {
    every earlier in 0..later { @decisions[earlier].serial != @decisions[later].serial }
  }

  // It's kept as it was held until it has that decision, which is then kept for good.
  claim every method {
    every serial, file in old @undecided {
      @undecided.get(serial) == file or @decisions.last()?.serial == serial
    }
  }

  claim every method {
    @decisions.size >= old @decisions.size
      and every at, decision in old @decisions { @decisions[at] == decision }
  }

  // No held file is left to hide real calls in a closed day, unless they've been handed on.
  claim every method {
    every _, file in old @undecided {
      if file.contents is some(contents)
          and old @open_from <= contents.usage.file.period.from < @open_from {
        (old self).has_handed_on(contents.usage)
      }
    }
  }

  // A closed day's totals never change.
  claim every method {
    @closings.size >= old @closings.size
      and every at, closing in old @closings { @closings[at] == closing }
  }

  // So a file that starts in a closed day is late.
  claim every closing in @closings {
    closing.day.to <= @open_from and closing.day.date < @open_day
  }

  // No date is closed twice, and no second is in two closed days.
  claim every later in 0..@closings.size {
    every earlier in 0..later {
      @closings[earlier].day.date < @closings[later].day.date
        and @closings[earlier].day.to <= @closings[later].day.from
    }
  }

  // An exchange that's enrolled later is in no closed day's totals.
  claim every closing in @closings {
    every total in closing.totals { @exchanges.has(total.exchange) }
  }

  // Time only becomes closed if every exchange has accounted for it.
  claim every method {
    if @open_from != old @open_from or @closings.size != old @closings.size {
      @closings.last() is some(closing)
        and closing.day.date == old @open_day
        and closing.day.from == old @open_from
        and closing.day.to == @open_from
        and (old self).is_accounted_for(closing.day)
    }
  }

  // Nobody finds out later that some of a closed day was never delivered, forgiven or waived.
  claim every method {
    every _, exchange in old @exchanges {
      exchange.waivers.has(old @open_day) or every second in (old @open_from)..@open_from {
        if exchange.service.serves(second) {
          is_covered(exchange.sequence.files, second) or exchange.excuses(second, old @open_day)
        }
      }
    }
  }

  // What a closing says of each exchange's run is true when it's made, and stays true.
  claim every pub method except [apply] {
    if (old self).closings_stand() { @closings_stand() }
  }

  // Only a day that has closed leaves a file out of its run.
  claim every _, exchange in @exchanges {
    every _, date in exchange.open_day_when_accepted { date <= @open_day }
  }

  // An exchange's sequence has just the files that were accepted for it, once each.
  claim every _, exchange in @exchanges {
    is_permutation(exchange.sequence.files, exchange.accepted.map(entry => entry.usage.file))
      and every entry in exchange.accepted {
        if entry.is_late { entry.usage.file.period.from < @open_from }
      }
  }

  // No accepted file starts after a retirement, so the next term's range applies to none of them.
  claim every _, exchange in @exchanges {
    every file in exchange.sequence.files {
      not exchange.service.latest().has_ended(file.period.from)
    }
  }

  // A closed day's totals are those of exactly the files that were ever handed on for it.
  claim every pub method except [apply] {
    if (old self).days_are_right() {
      @days_are_right() and if (old self).totals_are_right() { @totals_are_right() }
    }
  }

pub table Refusal  | message: Str {
  unknown_zone     | "that isn't a time zone's name, such as Europe/London or UTC"
  out_of_range     | "that day is too far in the past or the future"
  bad_time         | "a time has to be a whole second in the years 1970 to 9998"
  enrolled_twice   | "that exchange is enrolled already"
  terms_overlap    | "that's before the exchange retired"
  not_enrolled     | "that exchange isn't enrolled"
  numbers_in_use   | "that exchange has sent a number outside that range"
  retired_early    | "that's before the exchange last entered service, or before its latest file ends"
  term_closed      | "that term started before the first open day"
  outside_term     | "that's before the previous term's retirement, or after this term's"
  strands_file     | "that would leave an accepted file out of service"
  breaks_closed    | "that would break the exchange's run on a day that has closed without a waiver"
  day_closed       | "that's before the first open day"
  out_of_turn      | "it doesn't follow from the entries before it"
  covered_already  | "some of that period is covered already"
  not_listed       | "that isn't the serial of a file that awaits a decision"
  no_period        | "that file wasn't read as whole and well-formed, so it can only be dismissed"
  no_original      | "no accepted file has that file's exchange and period"
  day_not_over     | "that day isn't over yet"
  nothing_to_waive | "that exchange's run is unbroken on that day"
  waived_twice     | "that exchange has a waiver for that day already"
  incomplete       | "an exchange has a broken run and no waiver"
  kept_open        | "a file that starts in that day awaits a decision"
}

pub fn opening(zone: Str, first_day: Date) -> Opening {
  days = Calendar.of_zone(zone) else fail Refusal.unknown_zone
  Opening { zone, first_day, from: days.start_of(first_day) else fail Refusal.out_of_range }
}

pub fn Ledger.new(start: Opening) -> Ledger {
  claim if succeeds {
    result.closings_stand() and result.days_are_right() and result.totals_are_right()
  }

  days = Calendar.of_zone(start.zone) else fail Refusal.unknown_zone
  Ledger { calendar: days, open_day: start.first_day, open_from: start.from }
}

fn Ledger.exchange(self, name: Str) -> read Exchange {
  @exchanges.get(name) else fail Refusal.not_enrolled
}

// Applies an event that's about to be recorded.
pub fn Ledger.admit(edit self, event: Event) {
  // So all of `apply`'s claims hold here too, and a later run that replays the event agrees.
  claim if succeeds { identical(self, (old self).after(event)) } else { identical(self, old self) }
  claim if succeeds and event is :arrived(arrival) { arrival.outcome is not :unlisted(_) }
  claim if succeeds and event is :decided(decision) and decision.ruling is not :dismissed {
    (old self).is_fair(decision)
  }

  // A correction never gives billing the very records that it already has of that exchange's.
  claim if succeeds and event is :decided(decision) and decision.ruling is :corrected(_) {
    (old @undecided).get(decision.serial)?.contents?.usage is some(found)
      and not (old self).is_billed_already(found)
  }

  match event {
    :renumbered(renumbering) => @check_renumbering(renumbering)
    :retired(retirement) => @check_retirement(retirement)
    :arrived(arrival) => @check_arrival(arrival)
    :decided(decision) => @check_ruling(decision)
    :closed(closing) => @check_closing(closing)
    :enrolled(_) | :redated(_) | :limited(_) | :slack_set(_) | :waived(_) => {}
  }

  spec before = self
  @apply(event)
  proof if before.closings_stand() and needs_no_check(event) {
    open_days_keep_closings(before, event, self)
  }

  proof if event is :retired(Retirement { exchange: name, until }) {
    earlier = before.exchanges[name]
    prove identical(@exchanges[name], Exchange {
      ..earlier,
      service: retired_service(earlier, until),
    })

    prove every other, exchange in @exchanges {
      other == name or identical(exchange, before.exchanges[other])
    }
  }

  prove if before.closings_stand() { @closings_stand() } by { cases event }

  proof if before.days_are_right() {
    if event is :closed(closing) {
      closing_keeps_books(before, closing, self)
    } else {
      open_day_keeps_books(before, event, self)
    }
  }
}

fn Ledger.after(self, event: Event) -> Ledger {
  var next = copy self
  next.apply(event)
  next
}

// All that an event may do to the exchange with this name.
spec fn changes_only_by(event: Event, name: Str, before: Exchange, after: Exchange) -> Bool {
  (earlier, latest) =
    (before.service.terms[..before.service.terms.size - 1], before.service.latest())
  terms = match event {
    :enrolled(own) if own.exchange == name => earlier + [latest, Term { since: own.since }]
    :retired(own) if own.exchange == name => earlier + [Term { ..latest, until: own.until }]
    :redated(own) if own.exchange == name => earlier + [Term { ..latest, since: own.since }]
    else => before.service.terms
  }

  counters = match event {
    :enrolled(own) if own.exchange == name => before.counters.changed_to(own.counter, latest.until)
    :renumbered(own) if own.exchange == name => before.counters.changed_to(own.counter, own.since)
    else => before.counters
  }

  limit = if event is :limited(own) and own.exchange == name { own.seconds } else { before.limit }
  accepted = if accepted_for(event, name) is some(own) {
    before.accepted + [own]
  } else {
    before.accepted
  }

  after.service.terms == terms
    and after.accepted == accepted
    and after.counters == counters
    and after.limit == limit
    and (every date, waiver in before.waivers { after.waivers.get(date) == waiver })
    and every file: UsageFile {
      after.sequence.files.has(file)
        == (before.sequence.files.has(file) or accepted_for(event, name)?.usage.file == file)
    }
}

spec fn accepted_for(event: Event, name: Str) -> Accepted? {
  accepted = try accepted_by(event)
  if accepted.usage.exchange == name { accepted } else { none }
}

// A file joins its exchange's run as it arrives, or as it's released.
spec fn accepted_by(event: Event) -> Accepted? {
  match event {
    :arrived(Arrival { outcome: :accepted(accepted), .. }) => accepted
    :decided(Decision { ruling: :released(accepted), .. }) => accepted
    else => none
  }
}

pub fn Ledger.apply(edit self, event: Event) {
  // A file is only recorded as accepted if its period is new, and as late if its day is closed.
  claim if succeeds and accepted_by(event) is some(accepted) {
    (old self).is_new_period(accepted.usage)
      and @has_accepted(accepted.usage.exchange, accepted.usage.file)
      and accepted.is_late == (accepted.usage.file.period.from < @open_from)
  }

  // No waiver appears unless it's the one being recorded, for that very exchange and day.
  claim every name, exchange in @exchanges {
    every date, _ in exchange.waivers {
      ((old @exchanges).get(name) is some(before) and before.waivers.has(date))
        or (event is :waived(waiver) and waiver.exchange == name and waiver.day == date)
    }
  }

  // The adjustments are just the late files, once each.
  claim if succeeds {
    if accepted_by(event) is some(accepted) and accepted.is_late {
      @adjustments == old @adjustments + [accepted]
    } else {
      @adjustments == old @adjustments
    }
  }

  // A retirement never cuts off a file that's been accepted, and so can't hide a hole before it.
  claim if succeeds and event is :retired(retirement) {
    @exchanges.get(retirement.exchange) is some(exchange)
      and every file in exchange.sequence.files { file.period.to <= retirement.until }
  }

  // No event puts an accepted file's number out of range.
  claim every name, before in old @exchanges {
    every file in before.sequence.files {
      if before.counters.allows(file) {
        @exchanges.get(name) is some(after) and after.counters.allows(file)
      }
    }
  }

  // Nor does one leave such a file wholly out of service.
  claim every name, before in old @exchanges {
    every file in before.sequence.files {
      if before.service.serves_some_of(file.period) {
        @exchanges.get(name) is some(after) and after.service.serves_some_of(file.period)
      }
    }
  }

  claim if fails { identical(self, old self) }

  // Only a closing moves the days on.
  claim identical(@calendar, old @calendar)
  claim if succeeds {
    if event is :closed(closing) {
      @closings == old @closings + [closing]
        and (old @open_day).plus_days(1) == @open_day
        and @open_from == closing.day.to
        and identical(@exchanges, old @exchanges)
        and every name, exchange in @exchanges {
          adds_up(closing.totals, name, exchange.files_of(closing.day))
        }
    } else {
      @closings == old @closings and @open_day == old @open_day and @open_from == old @open_from
    }
  }

  claim if succeeds and event is :enrolled(enrollment) { @open_from <= enrollment.since }

  // Only a decision gives a file another version or period, and so makes more files resends.
  claim every name, exchange in @exchanges {
    event is :decided(_)
      or if (old @exchanges).get(name) is some(before) {
        identical(exchange.stated, before.stated)
          and identical(exchange.corrections, before.corrections)
      } else {
        exchange.stated.is_empty() and exchange.corrections.is_empty()
      }
  }

  // An exchange has no slack until its own is set, and that changes it for just the open days.
  claim if succeeds {
    every name, exchange in @exchanges {
      every date: Date {
        exchange.slack.on(date)
          == if event is :slack_set(own) and own.exchange == name and @open_day <= date {
            own.seconds
          } else {
            (old @exchanges).get(name)?.slack.on(date) else 0
          }
      }
    }
  }

  // These two are what `admit` needs, to show that closed days' runs stay unbroken.
  claim if succeeds {
    every name, before in old @exchanges {
      @exchanges.get(name) is some(after) and notes_open_days(before, after, @open_day, @open_from)
    }
  }

  claim if succeeds and event is :renumbered(_) | :retired(_) {
    every name, before in old @exchanges {
      @exchanges.get(name) is some(after) and identical(after, Exchange {
        ..before,
        counters: after.counters,
        service: after.service,
      })
    }
  }

  // Every file that's held is kept for a decision, and only one that's listed gets one.
  claim if succeeds and event is :arrived(arrival) and arrival.outcome is :listed(held) {
    @undecided.get(arrival.serial) is some(file) and file.contents == held.contents
  }

  claim if succeeds and event is :decided(decision) {
    (old self).is_listed(decision.serial) and @decisions == old @decisions + [decision]
  }

  // An exchange appears only by its own enrollment, on the terms given there and with no files.
  claim every name, exchange in @exchanges {
    (old @exchanges).has(name)
      or (event is :enrolled(enrollment)
        and enrollment.exchange == name
        and exchange.counters == Counters.new(enrollment.counter)
        and exchange.service.terms == [Term { since: enrollment.since }]
        and exchange.limit == 26 * 3600
        and exchange.sequence.files.is_empty())
  }

  claim if succeeds and event is :enrolled(enrollment) { @exchanges.has(enrollment.exchange) }

  // It then stays enrolled, and only its own events change it.
  claim if succeeds {
    every name, before in old @exchanges {
      @exchanges.get(name) is some(after) and changes_only_by(event, name, before, after)
    }
  }

  match event {
    :enrolled(enrollment) => @enroll(enrollment)
    :renumbered(renumbering) => @renumber(renumbering)
    :retired(retirement) => @retire(retirement)
    :redated(redating) => @redate(redating)
    :limited(limit) => @set_limit(limit)
    :slack_set(setting) => @set_slack(setting)
    :arrived(arrival) => @note_arrival(arrival)
    :decided(decision) => @decide(decision)
    :waived(waiver) => @waive(waiver)
    :closed(closing) => @close(closing)
  }
}
