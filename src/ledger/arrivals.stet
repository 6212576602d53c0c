// Judges each file as it arrives, and adds an accepted one to its exchange's sequence.
part of ledger

// How far an exchange's clock may run ahead of ours, in seconds. Without a limit, one file that
// claimed to run until 2099 would hide every gap, and shut out every real file, until then.
const max_clock_lead = 3600

// How long before its exchange entered service a file may start, in seconds. It's billed in the day
// that it starts in, so a clock that was still at 1970 would send real calls there.
const max_head_start = 86_400

// What's to be done with a file that has just arrived.
pub type Verdict = accept(Accepted) | resend | hold(reason: Text)

// Why a whole, well-formed file can't be accepted, released or taken as a correction.
pub data Misfit { reason: Text }

pub spec fn Ledger.has_accepted(self, name: Str, file: UsageFile) -> Bool {
  @exchanges.get(name) is some(exchange) and exchange.sequence.files.has(file)
}

// A file with this exchange, this period and these records has been accepted, released or taken as
// a correction.
pub spec fn Ledger.has_handed_on(self, found: Usage) -> Bool {
  @exchanges.get(found.exchange) is some(exchange) and exchange.has_original_of(found.file)
}

// The exchange is enrolled, and none of its accepted files shares a second with this one.
pub spec fn Ledger.is_new_period(self, found: Usage) -> Bool {
  @exchanges.get(found.exchange) is some(exchange)
    and every file in exchange.sequence.files { not share_time(file.period, found.file.period) }
}

// Decides what becomes of a whole, well-formed file.
pub fn Ledger.judge(self, found: Usage, now: Second) -> Verdict {
  // A file is a resend if its period and records have been accepted before, under any number.
  claim (result is :resend) == @has_handed_on(found)

  // Whether a number has been used before plays no part in accepting a file. The hour and the day
  // are written out so that a slip in a constant can't change this claim too.
  claim (result is :accept(_))
    == (@is_new_period(found)
      and @exchanges.get(found.exchange) is some(exchange)
      and exchange.counters.at(found.file.period.from).first <= found.file.number
      and found.file.number <= exchange.counters.at(found.file.period.from).last
      and found.file.period.to <= now + 3600
      and found.file.period.length() <= exchange.limit
      and any term in exchange.service.terms {
        term.since < found.file.period.to
          and term.since - 24 * 3600 <= found.file.period.from
          and if term.until is some(end) { found.file.period.from < end }
      })

  claim if result is :accept(accepted) {
    accepted.usage == found
      and accepted.is_late == (found.file.period.from < @open_from)
      and @is_in_day(found.file.period.from, accepted.day)
  }

  // Whatever a file states, it can't account for more of an exchange's time than its limit.
  claim if result is :accept(accepted) {
    @exchanges.get(accepted.usage.exchange) is some(exchange)
      and accepted.usage.file.period.to <= accepted.usage.file.period.from + exchange.limit
  }

  if @is_resend(found) { return :resend }
  Verdict.accept(@fit(found, now)) catch misfit { :hold(misfit.reason) }
}

fn Ledger.is_resend(self, found: Usage) -> Bool {
  @exchanges.get(found.exchange) is some(exchange) and exchange.is_resend(found.file)
}

// Finds the day of a file for a new period, or fails with the reason to hold it.
fn Ledger.fit(self, found: Usage, now: Second) -> Accepted {
  UsageFile { number, period, .. } = found.file
  exchange = @exchanges.get(found.exchange)
    else fail Misfit { reason: "{found.exchange} isn't enrolled" }
  if exchange.sequence.overlap(period) is some(earlier) {
    if exchange.file_for(period) is some(same) {
      fail Misfit { reason: "file {same.number} covers the same period with other records" }
    }

    fail Misfit {
      reason: "it overlaps file {earlier.number}, which covers {earlier.period.text()}",
    }
  }

  if not exchange.counters.allows(found.file) {
    fail Misfit { reason: "{found.exchange}'s numbers don't include {number}" }
  }

  term = exchange.service.terms.first_where(term => term.meets(period))
    else fail Misfit { reason: "{found.exchange} wasn't in service then" }
  if period.from < term.since - max_head_start {
    fail Misfit {
      reason: "its period starts over 24 hours before {found.exchange} entered service",
    }
  }

  if period.to > now + max_clock_lead { fail Misfit { reason: "its period ends in the future" } }
  if period.length() > exchange.limit {
    limit = times.format_length(exchange.limit)
    fail Misfit { reason: "its period is longer than {found.exchange}'s limit of {limit}" }
  }

  day = @day_of(period.from)
  Accepted { usage: found, day, is_late: period.from < @open_from }
}

// Returns what to record of a whole, well-formed file.
pub fn Ledger.outcome_of(self, contents: Contents, now: Second) -> Outcome {
  claim match @judge(contents.usage, now) {
    :accept(accepted) => result == :accepted(accepted)
    :resend => result == :resent(contents.usage)
    :hold(_) => result is :listed(held) and held.contents == contents
  }

  match @judge(contents.usage, now) {
    :accept(accepted) => :accepted(accepted)
    :resend => :resent(contents.usage)
    :hold(reason) => :listed(Held { reason, contents })
  }
}

fn Ledger.check_arrival(self, arrival: Arrival) {
  match arrival.outcome {
    :accepted(accepted) => @check_day(accepted)
    :unlisted(_) => fail Refusal.out_of_turn  // It could never get a decision.
    :resent(_) | :listed(_) => {}
  }
}

fn Ledger.check_day(self, accepted: Accepted) {
  if accepted.day != @day_of(accepted.usage.file.period.from) { fail Refusal.out_of_turn }
}

fn Ledger.note_arrival(edit self, arrival: Arrival) {
  Arrival { serial, name, outcome } = arrival
  if serial != @arrival_count + 1 { fail Refusal.out_of_turn }
  match outcome {
    :accepted(accepted) => @accept(accepted)
    :resent(_) => @resent_count += 1
    :unlisted(_) => @held_count += 1
    :listed(Held { reason, contents }) => {
      @undecided[serial] = Undecided { serial, name, reason, contents }
      @held_count += 1
    }
  }

  @arrival_count += 1
  @last_arrival = arrival
}

fn Ledger.accept(edit self, accepted: Accepted) {
  claim every name, before in old @exchanges {
    @exchanges.get(name) is some(after) and notes_open_days(before, after, @open_day, @open_from)
  }

  file = accepted.usage.file
  if accepted.is_late != (file.period.from < @open_from) { fail Refusal.out_of_turn }
  edit exchange = @exchanges.get(accepted.usage.exchange) else fail Refusal.not_enrolled
  if exchange.service.latest().has_ended(file.period.from) { fail Refusal.out_of_turn }
  if not exchange.sequence.add(file) { fail Refusal.covered_already }
  exchange.note_open_day(file.period, @open_day, @open_from)
  exchange.accepted = proof_only(exchange.accepted + [accepted])
  if accepted.is_late { @adjustments.push(accepted) }
}

// Each new file that could lie in a closed day's forgiven time is noted, and no other note changes.
spec fn notes_open_days(
  before: Exchange,
  after: Exchange,
  open_day: Date,
  open_from: Second,
) -> Bool {
  every file in after.sequence.files {
    if before.sequence.files.has(file) {
      after.open_day_when_accepted.get(file.period)
        == before.open_day_when_accepted.get(file.period)
    } else {
      file.period.to > open_from + 60 or after.open_day_when_accepted.get(file.period) == open_day
    }
  }
}
