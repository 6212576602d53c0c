// All that's known about the exchanges, their files and the billing days. It uses no ports, and
// only changes in `apply`, which refuses any event that would break a rule.
import time { Date }
import ./calendar { Calendar }
import ./events { Accepted, Arrival, Enrollment, Event, Opening, Outcome }
import ./runs { Counter }
import ./sequence { Sequence, share_time }
import ./times { Second }
import ./usage { Usage, UsageFile }

// How far an exchange's clock may run ahead of ours, in seconds. Without a limit, one file that
// claimed to run until 2099 would hide every gap, and shut out every real file, until then.
const max_clock_lead = 3600

pub data Exchange { counter: Counter, since: Second, sequence: Sequence }

pub type Ledger {
  pub readonly calendar: Calendar,
  pub readonly exchanges: Map<Text, Exchange> = Map(),
  pub readonly open_day: Date,     // This is the earliest day that isn't closed,
  pub readonly open_from: Second,  // and this is when it began.
  pub readonly adjustments: List<Accepted> = [],
  pub readonly arrivals: Size = 0,
  pub readonly last_arrival: Arrival? = none,
}
  // An accepted file is never forgotten, so it's recognized however late it's resent.
  claim every method {
    every name, exchange in old @exchanges {
      every file in exchange.sequence.files { @has_accepted(name, file) }
    }
  }

pub table Refusal | message: Str {
  unknown_zone    | "that isn't a time zone's name, such as Europe/London or UTC"
  out_of_range    | "that day is outside the years 1970 to 9998"
  enrolled_twice  | "that exchange is enrolled already"
  not_enrolled    | "that exchange isn't enrolled"
  day_closed      | "that's before the first open day"
  out_of_turn     | "it doesn't follow from the entries before it"
  covered_already | "some of that period is covered already"
}

pub fn opening(zone: Str, first_day: Date) -> Opening {
  days = Calendar.of_zone(zone) else fail Refusal.unknown_zone
  Opening { zone, first_day, from: days.start_of(first_day) else fail Refusal.out_of_range }
}

pub fn Ledger.new(start: Opening) -> Ledger {
  days = Calendar.of_zone(start.zone) else fail Refusal.unknown_zone
  Ledger { calendar: days, open_day: start.first_day, open_from: start.from }
}

pub spec fn Ledger.has_accepted(self, name: Str, file: UsageFile) -> Bool {
  @exchanges.get(name) is some(exchange) and exchange.sequence.files.has(file)
}

// The exchange is enrolled, and none of its accepted files shares a second with this one.
pub spec fn Ledger.is_new_period(self, found: Usage) -> Bool {
  @exchanges.get(found.exchange) is some(exchange)
    and every file in exchange.sequence.files { not share_time(file.period, found.file.period) }
}

// Decides what becomes of a whole, well-formed file.
pub fn Ledger.judge(self, found: Usage, now: Second) -> Outcome {
  // A file is a resend if its period and records have been accepted before, under any number.
  claim (result is :resent(_))
    == (@exchanges.get(found.exchange) is some(exchange) and any file in exchange.sequence.files {
      file.period == found.file.period and file.digest == found.file.digest
    })

  // Whether a number has been used before plays no part in accepting a file.
  claim (result is :accepted(_))
    == (@is_new_period(found)
      and @exchanges.get(found.exchange) is some(exchange)
      and exchange.counter.first <= found.file.number <= exchange.counter.last
      and exchange.since < found.file.period.to <= now + 3600)
  claim if result is :accepted(accepted) {
    accepted.usage == found and accepted.is_late == (found.file.period.from < @open_from)
  }

  UsageFile { number, period, digest, .. } = found.file
  exchange = @exchanges.get(found.exchange) else return :held("{found.exchange} isn't enrolled")
  if exchange.sequence.overlap(period) is some(earlier) {
    if earlier.period != period {
      return :held("it overlaps file {earlier.number}, which covers {earlier.period.text()}")
    }

    if earlier.digest == digest { return :resent(found) }
    return :held("file {earlier.number} covers the same period with other records")
  }

  if not exchange.counter.has(number) {
    return :held("{found.exchange}'s numbers don't include {number}")
  }

  if period.to <= exchange.since { return :held("{found.exchange} wasn't in service then") }
  if period.to > now + max_clock_lead { return :held("its period ends in the future") }

  day = @calendar.day_of(period.from)
  :accepted(Accepted { usage: found, day, is_late: period.from < @open_from })
}

pub fn Ledger.apply(edit self, event: Event) {
  // A file is only recorded as accepted if its period is new, and as late if its day is closed.
  claim if succeeds and event is :arrived(arrival) and arrival.outcome is :accepted(accepted) {
    (old self).is_new_period(accepted.usage)
      and @has_accepted(accepted.usage.exchange, accepted.usage.file)
      and accepted.is_late == (accepted.usage.file.period.from < @open_from)
  }

  match event {
    :enrolled(enrollment) => @enroll(enrollment)
    :arrived(arrival) => @note_arrival(arrival)
  }
}

fn Ledger.enroll(edit self, enrollment: Enrollment) {
  Enrollment { exchange, counter, since } = enrollment
  if @exchanges.has(exchange) { fail Refusal.enrolled_twice }
  if since < @open_from { fail Refusal.day_closed }
  @exchanges[exchange] = Exchange { counter, since, sequence: Sequence.new() }
}

fn Ledger.note_arrival(edit self, arrival: Arrival) {
  if arrival.serial != @arrivals + 1 { fail Refusal.out_of_turn }
  if arrival.outcome is :accepted(accepted) { @accept(accepted) }
  @arrivals += 1
  @last_arrival = arrival
}

fn Ledger.accept(edit self, accepted: Accepted) {
  file = accepted.usage.file
  if accepted.is_late != (file.period.from < @open_from) { fail Refusal.out_of_turn }
  edit exchange = @exchanges.get(accepted.usage.exchange) else fail Refusal.not_enrolled
  if not exchange.sequence.add(file) { fail Refusal.covered_already }
  if accepted.is_late { @adjustments.push(accepted) }
}
