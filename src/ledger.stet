// All that's known about the exchanges, their files and the billing days. It uses no ports. This
// file has the state, what's always true of it, and the refusals. Each job has a part in ledger/,
// and ledger/recording passes each event to the part that it's for.
part ledger/arrivals, ledger/held, ledger/terms, ledger/days, ledger/recording, proofs/ledger

import time { Date }
import ./calendar { Calendar, Day }
import ./events {
  Accepted, Arrival, Closing, Correction, Decision, Enrollment, Event, Held, Limit, Opening,
  Outcome, Redating, Renumbering, Retirement, Ruling, SlackSetting, Total, Waiver,
}
import ./exchange { Exchange, Version, run_end }
import ./runs { Counters, is_covered }
import ./sequence { Sequence, share_time }
import ./service { Service, Term }
import ./slack { Slack }
import ./times { Second }
import ./usage { Contents, Usage, UsageFile, same_records }

pub type Ledger {
  pub readonly calendar: Calendar,
  pub readonly exchanges: Map<Text, Exchange> = Map(),
  pub readonly open_day: Date,     // This is the earliest day that isn't closed,
  pub readonly open_from: Second,  // and this is when it began.
  pub readonly closings: List<Closing> = [],
  pub readonly adjustments: List<Accepted> = [],
  pub readonly arrival_count: Size = 0,
  pub readonly resent_count: Size = 0,
  pub readonly held_count: Size = 0,
  pub readonly undecided: Map<Int, Undecided> = Map(),
  pub readonly decisions: List<Decision> = [],
  pub readonly last_arrival: Arrival? = none,
}
  // No exchange is ever dropped, and nor is a term. Its start only moves within the open days.
  claim every method {
    every name, exchange in old @exchanges {
      @exchanges.get(name) is some(kept)
        and kept.service.terms.size >= exchange.service.terms.size
        and every at, term in exchange.service.terms {
          since = kept.service.terms[at].since
          since == term.since or min(since, term.since) >= old @open_from
        }
    }
  }

  // An accepted file is never forgotten, so it's recognized however late it's resent.
  claim every method {
    every name, exchange in old @exchanges {
      every file in exchange.sequence.files { @has_accepted(name, file) }
    }
  }

  // Nor is any version of one, or either period of one that was released.
  claim every method {
    every found: Usage {
      if (old self).has_handed_on(found) { @has_handed_on(found) }
    }
  }

  // A held file gets one decision at most.
  claim every serial, file in @undecided { file.serial == serial and serial <= @arrival_count }
  claim every decision in @decisions {
    decision.serial <= @arrival_count and not @undecided.has(decision.serial)
  }

  claim every later in 0..@decisions.size {
    every earlier in 0..later { @decisions[earlier].serial != @decisions[later].serial }
  }

  // It's kept as it was held until it has that decision, which is then kept for good.
  claim every method {
    every serial, file in old @undecided {
      @undecided.get(serial) == file or @decisions.last()?.serial == serial
    }
  }

  claim every method {
    @decisions.size >= old @decisions.size
      and every at, decision in old @decisions { @decisions[at] == decision }
  }

  // No held file is left to hide real calls in a closed day, unless they've been handed on.
  claim every method {
    every _, file in old @undecided {
      if file.contents is some(contents)
          and old @open_from <= contents.usage.file.period.from < @open_from {
        (old self).has_handed_on(contents.usage)
      }
    }
  }

  // A closed day's totals never change.
  claim every method {
    @closings.size >= old @closings.size
      and every at, closing in old @closings { @closings[at] == closing }
  }

  // So a file that starts in a closed day is late.
  claim every closing in @closings {
    closing.day.to <= @open_from and closing.day.date < @open_day
  }

  // No date is closed twice, and no second is in two closed days.
  claim every later in 0..@closings.size {
    every earlier in 0..later {
      @closings[earlier].day.date < @closings[later].day.date
        and @closings[earlier].day.to <= @closings[later].day.from
    }
  }

  // An exchange that's enrolled later is in no closed day's totals.
  claim every closing in @closings {
    every total in closing.totals { @exchanges.has(total.exchange) }
  }

  // Time only becomes closed if every exchange has accounted for it.
  claim every method {
    if @open_from != old @open_from or @closings.size != old @closings.size {
      @closings.last() is some(closing)
        and closing.day.date == old @open_day
        and closing.day.from == old @open_from
        and closing.day.to == @open_from
        and (old self).is_accounted_for(closing.day)
    }
  }

  // Nobody finds out later that some of a closed day was never delivered, forgiven or waived.
  claim every method {
    every _, exchange in old @exchanges {
      exchange.waivers.has(old @open_day) or every second in (old @open_from)..@open_from {
        if exchange.service.serves(second) {
          is_covered(exchange.sequence.files, second) or exchange.excuses(second, old @open_day)
        }
      }
    }
  }

  // What a closing says of each exchange's run is true when it's made, and stays true.
  claim every pub method except [apply] {
    if (old self).closings_stand() { @closings_stand() }
  }

  // Only a day that has closed leaves a file out of its run.
  claim every _, exchange in @exchanges {
    every _, date in exchange.open_day_when_accepted { date <= @open_day }
  }

  // An exchange's sequence has just the files that were accepted for it, once each.
  claim every _, exchange in @exchanges {
    is_permutation(exchange.sequence.files, exchange.accepted.map(entry => entry.usage.file))
      and every entry in exchange.accepted {
        if entry.is_late { entry.usage.file.period.from < @open_from }
      }
  }

  // No accepted file starts after a retirement, so the next term's range applies to none of them.
  claim every _, exchange in @exchanges {
    every file in exchange.sequence.files {
      not exchange.service.latest().has_ended(file.period.from)
    }
  }

  // A closed day's totals are those of exactly the files that were ever handed on for it.
  claim every pub method except [apply] {
    if (old self).days_are_right() {
      @days_are_right() and if (old self).totals_are_right() { @totals_are_right() }
    }
  }

pub table Refusal  | message: Str {
  unknown_zone     | "that isn't a time zone's name, such as Europe/London or UTC"
  out_of_range     | "that day is too far in the past or the future"
  bad_time         | "a time has to be a whole second in the years 1970 to 9998"
  enrolled_twice   | "that exchange is enrolled already"
  terms_overlap    | "that's before the exchange retired"
  not_enrolled     | "that exchange isn't enrolled"
  numbers_in_use   | "that exchange has sent a number outside that range"
  retired_early    | "that's before the exchange last entered service, or before its latest file ends"
  term_closed      | "that term started before the first open day"
  outside_term     | "that's before the previous term's retirement, or after this term's"
  strands_file     | "that would leave an accepted file out of service"
  breaks_closed    | "that would break the exchange's run on a day that has closed without a waiver"
  day_closed       | "that's before the first open day"
  out_of_turn      | "it doesn't follow from the entries before it"
  covered_already  | "some of that period is covered already"
  not_listed       | "that isn't the serial of a file that awaits a decision"
  no_period        | "that file wasn't read as whole and well-formed, so it can only be dismissed"
  no_original      | "no accepted file has that file's exchange and period"
  day_not_over     | "that day isn't over yet"
  nothing_to_waive | "that exchange's run is unbroken on that day"
  waived_twice     | "that exchange has a waiver for that day already"
  incomplete       | "an exchange has a broken run and no waiver"
  kept_open        | "a file that starts in that day awaits a decision"
}

pub fn opening(zone: Str, first_day: Date) -> Opening {
  days = Calendar.of_zone(zone) else fail Refusal.unknown_zone
  Opening { zone, first_day, from: days.start_of(first_day) else fail Refusal.out_of_range }
}

pub fn Ledger.new(start: Opening) -> Ledger {
  claim if succeeds {
    result.closings_stand() and result.days_are_right() and result.totals_are_right()
  }

  days = Calendar.of_zone(start.zone) else fail Refusal.unknown_zone
  Ledger { calendar: days, open_day: start.first_day, open_from: start.from }
}

fn Ledger.exchange(self, name: Str) -> read Exchange {
  @exchanges.get(name) else fail Refusal.not_enrolled
}
